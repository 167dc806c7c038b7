fn number(word: Str) -> Number { parse(word) else panic("not a number") }

test "numbers are ordered by value, however they're spelled" {
  // Each group is one number, and is less than the next.
  groups = [
    "-1e9223372036854775807",
    "-10 -1e1 -10.00",
    "-9.5",
    "-0.001 -1E-03",
    "0 -0 0.0 0e99",
    "1e-9223372036854775808",
    "0.1",
    "0.10000000000000000001",
    "1 01 1.0 0.1e+1 100e-2",
    "18446744073709551614",
    "18446744073709551615",
  ]
  (left, right) = (each(0..groups.size), each(0..groups.size))
  for a in groups[left].words() {
    for b in groups[right].words() {
      expect number(a).is_less_than(number(b)) == (left < right)
      expect (number(a) == number(b)) == (left == right)
    }
  }
}

test "scaled numbers compare as integers do" (a: i16, b: i16) {
  (a_places, b_places) = (each(0..3), each(0..3))
  (x, y) = (number("{a}e-{a_places}"), number("{b}e-{b_places}"))
  (scaled_x, scaled_y) = (Int(a) * 10.pow(b_places), Int(b) * 10.pow(a_places))
  expect x.is_less_than(y) == (scaled_x < scaled_y)
  expect (x == y) == (scaled_x == scaled_y)
}

test "other words aren't numbers" {
  expect parse(each("", "-", "--1", "+1", "1.", ".5", "1.2.3", "1e", "e1", "1e1E1", "0x1f")) is none
}
