test "a time reads back from its text" (written: Instant) {
  expect Instant.read("{written}") == written
}

test "no digit of a time is dropped" {
  expect Instant.read("1970-01-01T11:00:01.000000002+11:00") == Instant(1_000_000_002)
  expect Instant.read("1969-12-31T23:59:59.999999999000Z") == Instant(-1)
  expect Instant.read("1970-01-01T00:00:00.{"0".repeat(each(9..=12))}1Z") is none
}

test "the first and last times are read in any zone" {
  local = each("0000-01-01T00:00:00", "9999-12-31T23:59:59.999999999")
  zone = each("Z", "+23:59", "-23:59")
  expect Instant.read("{local}{zone}") is not none
}
