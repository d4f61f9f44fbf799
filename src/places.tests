test "each count of places in a reading gives three more in the answer, up to 18" {
  places = each(0..=18)
  last_digit = number.read("1e-{places}")
  column: List<Number> = [20 * one, 7 * one + last_digit, 0]
  expect last_place(column) == max(last_digit / 1000, 1)
}
