// Where a travel has to stop. That depends only on the step, so it's the same in both directions.
import ./condition { Condition }
import ./event { Exception }
import ./refusal { refuse }
import ./syntax { Location, Name, parse_location, parse_name }
import ./trace { Trace, holdings_match_replay, is_change, named, running_holds }

pub type Site =
  | line(Location)
  | call(function: Text)
  | change(Name)
  | thrown(TypePattern)
  | uncaught(TypePattern)
  | caught(TypePattern)

// An exception's type as the trace spells it, or `*` for any.
pub data TypePattern { text: Text }

fn TypePattern.matches(self, exception: Exception) -> Bool {
  @text == "*" or @text == exception.type_name
}

pub data Breakpoint { site: Site, condition: Condition? }

pub const usage = "break (line FILE:LINE | call FUNCTION | change NAME | "
  + "throw TYPE | uncaught TYPE | catch TYPE) [if CONDITION]"

pub fn parse(words: [Str]) -> Breakpoint {
  match words {
    [_, _] => Breakpoint { site: parse_site(words), condition: none }
    [_, _, "if", ..] => Breakpoint {
      site: parse_site(words[..2]),
      condition: condition.parse(words[3..]),
    }
    else => refuse(:syntax, "expected {usage}")
  }
}

fn parse_site(words: [Str]) -> Site {
  match words {
    ["line", location] => :line(parse_location(location))
    ["call", function] => :call(function)
    ["change", name] => :change(parse_name(name))
    ["throw", text] => :thrown(TypePattern { text })
    ["uncaught", text] => :uncaught(TypePattern { text })
    ["catch", text] => :caught(TypePattern { text })
    else => refuse(:syntax, "expected {usage}")
  }
}

pub Breakpoint is Shown {
  fn text(self) -> Text {
    site: Text = match @site {
      :line(location) => "line {location}"
      :call(function) => "call {function}"
      :change(name) => "change {name}"
      :thrown(pattern) => "throw {pattern.text}"
      :uncaught(pattern) => "uncaught {pattern.text}"
      :caught(pattern) => "catch {pattern.text}"
    }

    if @condition is some(required) { "{site} if {required}" } else { site }
  }
}

// Roughly how much work it takes to test at one step.
pub fn Breakpoint.work(self) -> Int { 1 + (@condition?.comparison_count() else 0) }

// What a breakpoint means, in terms of a replay of the trace.
pub spec fn Breakpoint.should_stop(self, trace: Trace, step: Int) -> Bool {
  @site.is_reached(trace, step)
    and if @condition is some(required) { required.is_true(trace, step) } else { true }
}

spec fn Site.is_reached(self, trace: Trace, step: Int) -> Bool {
  if not 0 < step <= trace.events.size { return false }
  (event, place) = (trace.events[step - 1], trace.places[step])
  match self {
    :line(location) => {
      event is :line(_) | :call(_)
        and place.line == location.line
        and trace.events.get(place.frame - 1) is some(:call(call))
        and call.location.file == location.file
    }
    :call(function) => event is :call(call) and call.function == function
    :change(name) => is_change(trace, named(trace, name, place.frame, step), step)
    :thrown(pattern) => is_throw_of(pattern, trace, step)
    :uncaught(pattern) => is_throw_of(pattern, trace, step) and trace.is_uncaught(step)
    :caught(pattern) =>
      event is :caught and is_throw_of(pattern, trace, running_holds(trace.events, step - 1))
  }
}

spec fn is_throw_of(pattern: TypePattern, trace: Trace, step: Int) -> Bool {
  trace.events.get(step - 1) is some(:thrown(exception))
    and (pattern.text == "*" or pattern.text == exception.type_name)
}

pub fn Breakpoint.is_hit(self, trace: Trace, step: Int) -> Bool {
  require 0 <= step <= trace.last_step()

  claim result == @should_stop(trace, step)

  proof if step > 0 { holdings_match_replay(trace, step - 1) }
  @site.is_at(trace, step) and (@condition?.holds(trace, step) else true)
}

fn Site.is_at(self, trace: Trace, step: Int) -> Bool {
  if step == 0 { return false }
  place = trace.places[step]
  match (self, trace.events[step - 1]) {
    (:line(location), :line(_) | :call(_)) => {
      place.line == location.line and trace.call_of(place.frame).location.file == location.file
    }
    (:call(function), :call(call)) => call.function == function
    (:change(name), :set(_, _) | :call(_)) => {
      trace.changes_at(trace.resolve(name, place.frame, step), step)
    }
    (_, :thrown(_) | :caught) => @is_at_exception(trace, step)
    else => false
  }
}

// As arms of the match above, these slowed the testing of other breakpoints by up to half.
fn Site.is_at_exception(self, trace: Trace, step: Int) -> Bool {
  match (self, trace.events[step - 1]) {
    (:thrown(pattern), :thrown(exception)) => pattern.matches(exception.value)
    (:uncaught(pattern), :thrown(exception)) => {
      pattern.matches(exception.value) and trace.fate_of(step).is_uncaught()
    }
    (:caught(pattern), :caught) => pattern.matches(trace.exception_of(trace.places[step - 1].held))
    else => false
  }
}
