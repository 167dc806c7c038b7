// What a variable can hold, which is written as in JSON.
import ./number
import ./quoted { Quoted }
import ./refusal { refuse }

// A number is kept as it was spelled, so that it's shown as it was recorded.
pub type Value = number(Spelling) | text(Quoted) | boolean(Bool) | null

pub type Spelling = Text where number.parse(it) is not none

pub fn try_parse(word: Str) -> Value? {
  // **Spelling.** Every number is accepted, and keeps each character that it was written with.
  claim if result is some(:number(spelling)) { spelling == word }
  claim if number.parse(word) is not none { result is some(:number(_)) }

  match word {
    "null" => :null
    "true" => :boolean(true)
    "false" => :boolean(false)
    _ if word.starts_with(`"`) => :text(try quoted.parse(word))
    _ if number.parse(word) is not none => :number(word)
    else => none
  }
}

pub fn parse(word: Str) -> Value {
  try_parse(word) else refuse(:syntax, "expected a number, a quoted text, true, false or null")
}

pub Value is Shown {
  fn text(self) -> Text {
    match self {
      :number(spelling) => spelling
      :text(text) => "{text}"
      :boolean(truth) => "{truth}"
      :null => "null"
    }
  }
}

// `different` is for values that have no order, such as a number and a text.
pub type Order = less | equal | greater | different

pub fn compare(left: Value, right: Value) -> Order {
  claim never panics
  claim terminates

  claim (result is :equal) == are_equal(left, right)
  claim (result is :less) == is_below(left, right)
  claim (result is :greater) == is_below(right, left)

  match (left, right) {
    (:number(a), :number(b)) => {
      (x, y) = (exact(a), exact(b))
      proof number.compares_exactly(x, a.bytes, y, b.bytes)
      if x == y { :equal } else if x.is_less_than(y) { :less } else { :greater }
    }
    (:text(a), :text(b)) => {
      if a == b { :equal } else if a.bytes < b.bytes { :less } else { :greater }
    }
    else => if left == right { :equal } else { :different }
  }
}

fn exact(spelling: Spelling) -> number.Number {
  number.parse(spelling) else panic("a number's spelling is checked when it's read")
}

// ## What a comparison means. These mustn't call `compare`, which they judge.

pub spec fn are_equal(left: Value, right: Value) -> Bool {
  match (left, right) {
    (:number(a), :number(b)) => number.difference(a.bytes, b.bytes) == 0
    else => left == right
  }
}

// Only two numbers or two texts have an order.
pub spec fn is_below(left: Value, right: Value) -> Bool {
  match (left, right) {
    (:number(a), :number(b)) => number.difference(a.bytes, b.bytes) < 0
    (:text(a), :text(b)) => a.bytes.less(b.bytes)
    else => false
  }
}
