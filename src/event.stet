// One line of a trace: what the recorded program did at one step.
import ./refusal { refuse }
import ./syntax { Location, Name, first_word, parse_count, parse_location, parse_name }
import ./value { Value }

pub data Argument { name: Text, value: Value }
pub data Call { function: Text, location: Location, arguments: List<Argument> }

pub data Exception { type_name: Text, carried: Value? }

// Calls and exceptions are boxed to keep the other events small.
pub type Event =
  | call(Box<Call>)
  | line(Int)
  | set(name: Name, value: Value)
  | returned(Value?)
  | thrown(Box<Exception>)
  | unwound
  | caught
  | rethrown(thrown: Int)

pub fn parse_line(line: [u8]) -> Event { parse(syntax.split_words(line)) }

type Kind = call | line | set | returned | thrown | unwound | caught | rethrown

// Parsing goes by this too, so no event can be missing from it.
table kind_named(name: Str) -> Kind? {
  "call"    => :call
  "line"    => :line
  "set"     => :set
  "return"  => :returned
  "throw"   => :thrown
  "unwind"  => :unwound
  "catch"   => :caught
  "rethrow" => :rethrown
  else      => none
}

// Whether a line begins with an event's name, whether or not the rest of it is right.
pub fn has_name_at_start(line: [u8]) -> Bool {
  first_word(line) is some(word) and kind_named(word) is not none
}

fn parse(words: [Str]) -> Event {
  kind = kind_named(words.first() else "") else refuse_with_usage()
  match (kind, words[1..]) {
    (:call, [function, location, ..]) => {
      arguments = parse_arguments(words[3..])
      :call(Box.of(Call { function, location: parse_location(location), arguments }))
    }
    (:line, [line]) => :line(parse_count(line))
    (:set, [name, written]) => :set(parse_name(name), value.parse(written))
    (:returned, []) => :returned(none)
    (:returned, [answer]) => :returned(value.parse(answer))
    (:thrown, [type_name]) => :thrown(Box.of(Exception { type_name, carried: none }))
    (:thrown, [type_name, carried]) =>
      :thrown(Box.of(Exception { type_name, carried: value.parse(carried) }))
    (:unwound, []) => :unwound
    (:caught, []) => :caught
    (:rethrown, [thrown]) => :rethrown(parse_count(thrown))
    else => refuse_with_usage()
  }
}

fn refuse_with_usage() -> never {
  refuse(
    :syntax,
    "expected call FUNCTION FILE:LINE [NAME=VALUE]..., line LINE, set NAME VALUE, "
      + "return [VALUE], throw TYPE [VALUE], unwind, catch or rethrow STEP",
  )
}

fn parse_arguments(words: [Str]) -> List<Argument> {
  arguments = words.map(word => parse_argument(word))
  if arguments.size > 1 and Set.of(arguments.map(each => each.name)).size < arguments.size {
    refuse(:bad_trace, "two arguments have the same name")
  }

  arguments
}

fn parse_argument(word: Str) -> Argument {
  (spelling, some(written)) = word.cut('=') else refuse(:syntax, "expected NAME=VALUE, not {word}")
  name = parse_name(spelling)
  if name.is_global { refuse(:bad_trace, "an argument can't be global") }
  Argument { name: name.text, value: value.parse(written) }
}

// An event is shown as a trace would have it.
pub Event is Shown {
  fn text(self) -> Text {
    match self {
      :call(call) => {
        arguments = call.arguments.map(argument => " {argument.name}={argument.value}").join("")
        "call {call.function} {call.location}{arguments}"
      }
      :line(line) => "line {line}"
      :set(name, written) => "set {name} {written}"
      :returned(some(answer)) => "return {answer}"
      :returned(none) => "return"
      :thrown(exception) => "throw {exception.value}"
      :unwound => "unwind"
      :caught => "catch"
      :rethrown(thrown) => "rethrow {thrown}"
    }
  }
}

pub Exception is Shown {
  fn text(self) -> Text {
    if @carried is some(carried) { "{@type_name} {carried}" } else { @type_name }
  }
}
