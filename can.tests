test "an identifier keeps its number and its format" (short: StandardNumber, long: ExtendedNumber) {
  expect Id.standard(short).number() == short and not Id.standard(short).is_extended()
  expect Id.extended(long).number() == long and Id.extended(long).is_extended()
}

test "the lower standard identifier wins" (a: StandardNumber, b: StandardNumber) {
  expect (Id.standard(a) < Id.standard(b)) == (a < b)
}

test "the lower extended identifier wins" (a: ExtendedNumber, b: ExtendedNumber) {
  expect (Id.extended(a) < Id.extended(b)) == (a < b)
}

test "between formats the first 11 bits decide, and a standard identifier wins a tie" {
  expect Id.extended((0x123 << 18) - 1) < Id.standard(0x123)
  expect Id.standard(0x123) < Id.extended(0x123 << 18)
}

expect "{Id.standard(0x10)} {Id.extended(0x10)}" == "0x010 0x00000010"

test "a frame keeps a payload of any size up to eight" {
  payload = "scooters".bytes[..each(0..=8)]
  expect Frame(Id.standard(1), payload).payload() == payload
}
