// Numbers as a trace spells them, such as -12, 0.5 or 1e-07. They're compared exactly, since a
// float would take two different 64-bit addresses or ids for the same one.
part arithmetic

// The number `sign` × 0.`digits` × 10^`exponent`. The digits neither begin nor end with 0, and zero
// has none, so each number has just one form.
pub type Number { sign: Int, exponent: i128, digits: Text }
  claim are_digits(@digits.bytes)
  claim if @digits.is_empty() {
    @sign == 0 and @exponent == 0
  } else {
    @sign is -1 | 1 and @digits[0] != '0' and @digits[@digits.size - 1] != '0'
  }

fn is_digits(text: Str) -> Bool {
  not text.is_empty() and text.bytes.all(byte => byte.is_digit())
}

pub fn parse(word: Str) -> Number? {
  claim if result is some(parsed) { parsed.is_form_of(reading(word.bytes)) }

  (mantissa, power) = word.trim_prefix("-").cut(if word.has('E') { 'E' } else { 'e' })
  (whole, fraction) = mantissa.cut('.')
  if not is_digits(whole) or not is_digits(fraction else "0") { return none }
  scale = try (power else "0").to_int()

  all_digits = whole + (fraction else "")
  leading_zeros = all_digits.bytes.skip(0, "0")
  if leading_zeros == all_digits.size { return Number { sign: 0, exponent: 0, digits: "" } }

  Number {
    sign: if word.starts_with("-") { -1 } else { 1 },
    exponent: i128(scale) + whole.size - leading_zeros,
    digits: all_digits.trim_chars("0"),
  }
}

pub fn Number.is_less_than(self, other: Number) -> Bool {
  if @sign != other.sign { return @sign < other.sign }
  if @sign > 0 { @is_nearer_zero_than(other) } else { other.is_nearer_zero_than(self) }
}

fn Number.is_nearer_zero_than(self, other: Number) -> Bool {
  if @exponent != other.exponent { @exponent < other.exponent } else { @digits < other.digits }
}
