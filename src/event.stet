// One line of a trace: what the recorded program did at one step.
import ./refusal { refuse }
import ./syntax { Location, parse_count, parse_location }

pub data Call { function: Text, location: Location }

// Calls are boxed to keep the other events small.
pub type Event = call(Box<Call>) | line(Int) | returned

pub fn parse(words: [Str]) -> Event {
  match words {
    ["call", function, location] =>
      :call(Box.of(Call { function, location: parse_location(location) }))
    ["line", line] => :line(parse_count(line))
    ["return"] => :returned
    else => refuse(:syntax, "expected `call FUNCTION FILE:LINE`, `line LINE` or `return`")
  }
}

// An event is shown as a trace would have it.
pub Event is Shown {
  fn text(self) -> Text {
    match self {
      :call(call) => "call {call.function} {call.location}"
      :line(line) => "line {line}"
      :returned => "return"
    }
  }
}
