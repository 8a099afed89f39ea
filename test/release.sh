#!/bin/sh
# Adds this package to a new project, as README.md says to, and releases programs that use it.
set -eu

package=$PWD
scratch=$(mktemp -d)
trap 'rm -rf "$scratch"' EXIT
cd "$scratch"
stet new app tool empty > /dev/null
cd app
stet add "$package" scooter/mailboxes > /dev/null

# Releases the program on standard input, which then has to print the arguments, one to a line.
expect_release() {
  cat > src/main.stet
  stet release
  out/main > printed
  printf '%s\n' "$@" | diff - printed
}

# README.md's first example.
awk '/^```/ { fences += 1; next } fences == 1' "$package/README.md" |
  expect_release '0x400 replaced' '0x010 sent' '0x400 sent'
