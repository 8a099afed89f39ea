#!/bin/sh
# Adds this package to a new project, as README.md says to, and releases programs that use it.
set -eu

package=$PWD
scratch=$(mktemp -d)
trap 'rm -rf "$scratch"' EXIT
cd "$scratch"
stet new app tool empty > /dev/null
cd app
stet add "$package" scooter/mailboxes > /dev/null

# A proof that's left to a user's release is searched for afresh, for their room and their calls. It
# may be found for the programs below and not for theirs, so a release mustn't need any.
release() {
  if ! stet release "$@" > said 2>&1 || grep -q '^Proved  *[0-9]* claim' said; then
    cat said
    echo "The release failed, or had to prove some of the package's claims."
    exit 1
  fi
}

# Releases the program on standard input, which then has to print the arguments, one to a line.
expect_release() {
  cat > src/main.stet
  release
  out/main > printed
  printf '%s\n' "$@" | diff - printed
}

# README.md's first example.
awk '/^```/ { fences += 1; next } fences == 1' "$package/README.md" |
  expect_release '0x400 replaced' '0x010 sent' '0x400 sent'

imports='import scooter/mailboxes { Driver, Full, Settings, Ticket }
import scooter/mailboxes/can { Controller, Errors, Frame, Id, Mailbox, MailboxStatus }'

# A controller of the user's own.
controller='type Registers { loads: Int = 0 }

Registers is Controller {
  fn load(edit self, _mailbox: Mailbox, _frame: Frame) { @loads += 1 }
  fn withdraw(self, _mailbox: Mailbox) {}
  fn status(self, _mailbox: Mailbox) -> MailboxStatus { :sent }
  fn errors(self) -> Errors { Errors {} }
  fn restart(self) {}
}'

send='_ = driver.send(Frame(Id.standard(0x400), [1]), :reading, deadline: 1s)'
cancel='_ = driver.cancel(Ticket(0))'
send_record='_ = driver.send_record(Id.standard(0x600), [[1]])'
service='_ = with Controller = edit registers { driver.service(0s) }'

# Takes a driver's room, and then the calls to make.
function_body() {
  echo '  var registers = Registers {}'
  echo "  var driver = Driver<$1>(Settings { last_critical: Id.standard(0x0ff) })"
  shift
  printf '  %s\n' "$@"
}

# Takes the same, and writes a program that prints how many frames were loaded.
program() {
  printf '%s\n\n' "$imports" "$controller"
  printf 'fn main() {\n%s\n  Console.print("{registers.loads}")\n}\n' "$(function_body "$@")"
}

for room in 1 8 100 4096 65536; do
  program $room "$send" "$cancel" "$send_record" "$service" | expect_release 1
  for call in "$send" "$cancel" "$send_record" "$service"; do
    program $room "$call" | expect_release 0
  done
done

# A library for C that wraps the driver.
{
  printf '%s\n\n' "$imports" "$controller"
  echo 'export fn count_loads() -> Int fails Full {'
  function_body 32 "$send" "$cancel" "$send_record" "$service" 'registers.loads'
  echo '}'
} > src/wrapper.stet
release src/wrapper.stet --lib c -o dist
