expect read_iso("1") == 1
expect read_iso("1000000") == 1_000_000
expect read_power(each("1", "1/1")) == 1
expect read_power("1/3") == 3
expect read_power("1/1024") == 1024

test "an ISO is a whole number in its range" {
  source = each("", "0", "1000001", "-1", "+1", "100.5", "100.0", "1e2", "18446744073709551716")
  expect read_iso(source) is none
}

test "a power is 1 or 1/N" {
  source = each("", "0", "2", "0.5", "1/", "1/0", "1/1025", "1/-2", "1/2.5", "2/4", "11/2", "1/2/2")
  expect read_power(source) is none
}
