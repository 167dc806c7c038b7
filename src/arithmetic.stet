// What a number's spelling means in exact arithmetic, which never runs, and the proof that parsed
// numbers compare by that meaning.
part of number

// The number `sign` × `digits` × 10^`power`. So -1.50e3 is -1 × 150 × 10^1.
pub spec data Reading { sign: Int, digits: [u8], power: Int }

pub spec fn reading(word: [u8]) -> Reading {
  is_negative = word.starts_with("-")
  unsigned = if is_negative { word[1..] } else { word }
  (mantissa, power) = unsigned.cut(if word.has('E') { 'E' } else { 'e' })
  (whole, fraction) = mantissa.cut('.')
  Reading {
    sign: if is_negative { -1 } else { 1 },
    digits: whole + (fraction else []),
    power: (if power is some(written) { parsed_int(written) else 0 } else { 0 })
      - (fraction else []).size,
  }
}

// How many times 10^`unit` it is, where `unit` is at most its power.
pub spec fn Reading.in_units(self, unit: Int) -> Int {
  @sign * value_of_digits(@digits, 10) * Int(10).power(@power - unit)
}

// `left` minus `right`, in a unit that's small enough to make both of them whole.
pub spec fn difference(left: [u8], right: [u8]) -> Int {
  unit = min(reading(left).power, reading(right).power)
  reading(left).in_units(unit) - reading(right).in_units(unit)
}

// **Numbers compare exactly,** however long they are and however they're spelled.
pub proof fn compares_exactly(x: Number, left: [u8], y: Number, right: [u8]) {
  require x.is_form_of(reading(left)) and y.is_form_of(reading(right))

  claim (x == y) == (difference(left, right) == 0)
  claim x.is_less_than(y) == (difference(left, right) < 0)

  unit = min(reading(left).power, reading(right).power)
  form_keeps_value(x, reading(left), unit)
  form_keeps_value(y, reading(right), unit)
  nearer_zero_is_smaller(x, y, unit)
  nearer_zero_is_smaller(y, x, unit)
}

// ## The proof

spec fn are_digits(bytes: [u8]) -> Bool {
  every byte in bytes { '0' <= byte <= '9' }
}

// Whether this number is that reading without the zeros at either end of its digits.
pub spec fn Number.is_form_of(self, spelled: Reading) -> Bool {
  digits = spelled.digits
  start = digits.skip(0, "0")
  end = start + @digits.size
  are_digits(digits)
    and end <= digits.size
    and @digits.bytes == digits[start..end]
    and (every at in end..digits.size { digits[at] == '0' })
    and (@sign == 0 or @sign == spelled.sign and @exponent == spelled.power + digits.size - start)
}

// What some digits are worth when the first of them is `places` places before the point.
spec fn worth(digits: [u8], places: Int) -> Int {
  decreases digits.size

  if digits.size == 0 { return 0 }
  digit_of(digits[0]) * Int(10).power(places - 1) + worth(digits[1..], places - 1)
}

spec fn Number.magnitude(self, unit: Int) -> Int { worth(@digits.bytes, @exponent - unit) }

spec fn Number.is_whole_in(self, unit: Int) -> Bool {
  @sign == 0 or @digits.size <= @exponent - unit
}

proof fn worth_of_join(front: [u8], back: [u8], places: Int) {
  decreases front.size

  claim worth(front + back, places) == worth(front, places) + worth(back, places - front.size)

  if front.size > 0 { worth_of_join(front[1..], back, places - 1) }
}

proof fn worth_is_value(digits: [u8], power: Int) {
  require power >= 0
  decreases digits.size

  claim worth(digits, digits.size + power) == value_of_digits(digits, 10) * Int(10).power(power)

  if digits.size > 0 {
    (front, back) = (digits[..digits.size - 1], digits[digits.size - 1..])
    worth_of_join(front, back, digits.size + power)
    worth_is_value(front, power + 1)
  }
}

proof fn zeros_are_worthless(zeros: [u8], places: Int) {
  require every byte in zeros { byte == '0' }
  decreases zeros.size

  claim worth(zeros, places) == 0

  if zeros.size > 0 { zeros_are_worthless(zeros[1..], places - 1) }
}

proof fn worth_is_bounded(digits: [u8], places: Int) {
  require are_digits(digits) and digits.size <= places
  decreases digits.size

  claim 0 <= worth(digits, places) < Int(10).power(places)
  claim if digits.size > 0 and digits[0] != '0' {
    worth(digits, places) >= Int(10).power(places - 1)
  }

  if digits.size > 0 { worth_is_bounded(digits[1..], places - 1) }
}

// Digits that sort later as a text are worth more, unless they only add zeros.
proof fn later_is_worth_more(earlier: [u8], later: [u8], places: Int) {
  require are_digits(earlier) and earlier.size <= places
  require are_digits(later) and later.size <= places
  require earlier.less(later) and later[later.size - 1] != '0'
  decreases later.size

  claim worth(earlier, places) < worth(later, places)

  worth_is_bounded(later[1..], places - 1)
  if earlier.size == 0 {
    if later[0] == '0' { later_is_worth_more(earlier, later[1..], places - 1) }
  } else if earlier[0] == later[0] {
    later_is_worth_more(earlier[1..], later[1..], places - 1)
  } else {
    worth_is_bounded(earlier[1..], places - 1)
    scaling_keeps_order(digit_of(earlier[0]), digit_of(later[0]), Int(10).power(places - 1))
  }
}

proof fn form_keeps_value(form: Number, spelled: Reading, unit: Int) {
  require form.is_form_of(spelled) and unit <= spelled.power

  claim form.is_whole_in(unit)
  claim spelled.in_units(unit) == form.sign * form.magnitude(unit)
  claim form.sign == 0 or form.magnitude(unit) > 0

  digits = spelled.digits
  start = digits.skip(0, "0")
  end = start + form.digits.size
  places = digits.size + spelled.power - unit
  worth_is_value(digits, spelled.power - unit)

  // The digits are some zeros, the form's own digits, and some more zeros.
  prove digits == digits[..start] + (form.digits.bytes + digits[end..])
  worth_of_join(digits[..start], form.digits.bytes + digits[end..], places)
  zeros_are_worthless(digits[..start], places)
  zeros_are_worthless(digits[end..], places - end)
  worth_is_bounded(form.digits.bytes, places - start)
}

proof fn nearer_zero_is_smaller(x: Number, y: Number, unit: Int) {
  require x.is_whole_in(unit) and y.is_whole_in(unit)

  claim if x.sign != 0 and y.sign != 0 and x.is_nearer_zero_than(y) {
    x.magnitude(unit) < y.magnitude(unit)
  }

  if x.sign != 0 and y.sign != 0 and x.is_nearer_zero_than(y) {
    (x_places, y_places) = (x.exponent - unit, y.exponent - unit)
    if x_places == y_places {
      later_is_worth_more(x.digits.bytes, y.digits.bytes, x_places)
    } else {
      worth_is_bounded(x.digits.bytes, x_places)
      power_grows_with_exponent(10, x_places, y_places - 1)
    }
  }
}
