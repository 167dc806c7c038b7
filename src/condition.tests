import ./helpers { loaded }
import ./refusal { Refusal }

fn parsed(text: Str) -> Condition { parse(syntax.split_words(text)) }

fn is_true(text: Str) -> Bool {
  run = """
    set ::n 9
    call main a:1 outer=1
    call f a:5 n=2 or=2.0 name="a and b" done=false
    """
  parsed(text).holds(loaded(run).trace, 3)
}

test "each operator compares numbers as usual" {
  (a, b) = (each(-1..=1), each(-1..=1))
  expect is_true("{a} == {b}") == (a == b) and is_true("{a} != {b}") == (a != b)
  expect is_true("{a} < {b}") == (a < b) and is_true("{a} <= {b}") == (a <= b)
  expect is_true("{a} > {b}") == (a > b) and is_true("{a} >= {b}") == (a >= b)
}

test "each operator compares texts by their bytes" {
  ascending = [`""`, `"Bob"`, `"an"`, `"ann"`, `"anna"`, `"bob"`, `"z"`, `"é"`]
  (left, right) = (each(0..ascending.size), each(0..ascending.size))
  (a, b) = (ascending[left], ascending[right])
  expect is_true("{a} == {b}") == (left == right) and is_true("{a} != {b}") == (left != right)
  expect is_true("{a} < {b}") == (left < right) and is_true("{a} <= {b}") == (left <= right)
  expect is_true("{a} > {b}") == (left > right) and is_true("{a} >= {b}") == (left >= right)
}

test "truth values and null are equal only to themselves, and have no order" {
  (a, b) = (each("true", "false", "null"), each("true", "false", "null", "0", `""`))
  expect is_true("{a} == {b}") == (a == b) and is_true("{a} != {b}") == (a != b)
  expect is_true("{a} <= {b}") == (a == b) and is_true("{a} >= {b}") == (a == b)
  expect not is_true("{a} < {b} or {a} > {b}")
}

expect is_true(`n == or and ::n > n and name == "a and b" and done != true`)
expect is_true("n == 2 or n == 3 and n == 4")
expect is_true("n == 4 and n == 3 or n == 2")
expect not is_true("n == 2 and n == 3 or n == 4")

test "values of different kinds are only unequal, and an unset variable compares with nothing" {
  symbol = each(Operator.all).symbol
  expect is_true("n {symbol} \"2\"") == (symbol == "!=")
  expect not is_true("outer {symbol} 1") and not is_true("null {symbol} missing")
}

test "a condition is shown as it was written" {
  text = `a == 1.50 and ::b != "x y" or 3 <= c`
  expect "{parsed(text)}" == text
}

test "a malformed condition is refused" {
  text = each("", "n", "n==1", "n = 1", "n == 1 and", "n == 1 && n == 2", "(a == b)", "n+1 == 2")
  expect parsed(text) fails Refusal { code: :syntax, .. }
}

test "a condition's size is limited" {
  longest = List.filled_by(max_comparisons, n => "n == {n}").join(" or ")
  expect is_true(longest)
  expect parsed("{longest} or n == 0") fails Refusal { code: :limit, .. }
}
