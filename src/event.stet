// One line of a trace: what the recorded program did at one step.
import ./refusal { refuse }
import ./syntax { Location, Name, parse_count, parse_location, parse_name }
import ./value { Value }

pub data Argument { name: Text, value: Value }
pub data Call { function: Text, location: Location, arguments: List<Argument> }

pub data Exception { type_name: Text, carried: Value? }

// Calls and exceptions are boxed to keep the other events small.
pub type Event =
  | call(Box<Call>)
  | line(Int)
  | set(name: Name, value: Value)
  | returned(Value?)
  | thrown(Box<Exception>)
  | unwound
  | caught
  | rethrown(thrown: Int)

pub fn parse_line(line: [u8]) -> Event { parse(syntax.split_words(line)) }

// Whether a line begins with an event's name, whether or not the rest of it is right.
pub fn has_name_at_start(line: [u8]) -> Bool {
  line.words().first()?.utf8()
    is some("call" | "line" | "set" | "return" | "throw" | "unwind" | "catch" | "rethrow")
}

fn parse(words: [Str]) -> Event {
  match words {
    ["call", function, location, ..] => {
      arguments = parse_arguments(words[3..])
      :call(Box.of(Call { function, location: parse_location(location), arguments }))
    }
    ["line", line] => :line(parse_count(line))
    ["set", name, written] => :set(parse_name(name), value.parse(written))
    ["return"] => :returned(none)
    ["return", answer] => :returned(value.parse(answer))
    ["throw", type_name] => :thrown(Box.of(Exception { type_name, carried: none }))
    ["throw", type_name, carried] =>
      :thrown(Box.of(Exception { type_name, carried: value.parse(carried) }))
    ["unwind"] => :unwound
    ["catch"] => :caught
    ["rethrow", thrown] => :rethrown(parse_count(thrown))
    else => refuse(
      :syntax,
      "expected call FUNCTION FILE:LINE [NAME=VALUE]..., line LINE, set NAME VALUE, "
        + "return [VALUE], throw TYPE [VALUE], unwind, catch or rethrow STEP",
    )
  }
}

fn parse_arguments(words: [Str]) -> List<Argument> {
  arguments = words.map(word => parse_argument(word))
  if arguments.size > 1 and Set.of(arguments.map(each => each.name)).size < arguments.size {
    refuse(:bad_trace, "two arguments have the same name")
  }

  arguments
}

fn parse_argument(word: Str) -> Argument {
  (spelling, some(written)) = word.cut('=') else refuse(:syntax, "expected NAME=VALUE, not {word}")
  name = parse_name(spelling)
  if name.is_global { refuse(:bad_trace, "an argument can't be global") }
  Argument { name: name.text, value: value.parse(written) }
}

// An event is shown as a trace would have it.
pub Event is Shown {
  fn text(self) -> Text {
    match self {
      :call(call) => {
        arguments = call.arguments.map(argument => " {argument.name}={argument.value}").join("")
        "call {call.function} {call.location}{arguments}"
      }
      :line(line) => "line {line}"
      :set(name, written) => "set {name} {written}"
      :returned(some(answer)) => "return {answer}"
      :returned(none) => "return"
      :thrown(exception) => "throw {exception.value}"
      :unwound => "unwind"
      :caught => "catch"
      :rethrown(thrown) => "rethrow {thrown}"
    }
  }
}

pub Exception is Shown {
  fn text(self) -> Text {
    if @carried is some(carried) { "{@type_name} {carried}" } else { @type_name }
  }
}
