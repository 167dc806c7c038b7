// What a trace means: the plain replay of its events from the start, which never runs. The claims
// in trace.stet say that its indexes give the same answers.
part of trace

// ## The stack

pub spec data OpenCall { call: Int, line: Int }

// The calls that are open at a step, innermost first.
pub spec fn replayed_stack(events: [Event], step: Int) -> [OpenCall] {
  if not 0 < step <= events.size { return [] }
  before = replayed_stack(events, step - 1)
  match events[step - 1] {
    :call(call) => [OpenCall { call: step, line: call.location.line }] + before
    _ if before.is_empty() => before
    :line(line) => [OpenCall { call: before[0].call, line }] + before[1..]
    :set(_, _) | :thrown(_) | :caught | :rethrown(_) => before
    :returned(_) | :unwound => before[1..]
  }
}

// Whether two places are the same but for the exception that's held.
pub spec fn Place.is_at(self, other: Place) -> Bool {
  @frame == other.frame and @depth == other.depth and @line == other.line
}

// How the place at a step follows from its event and the earlier places.
spec fn follows(places: [Place], step: Int, event: Event) -> Bool {
  if not 0 < step < places.size { return false }
  (before, now) = (places[step - 1], places[step])
  match event {
    :call(call) => now.frame == step
      and now.depth == before.depth + 1
      and now.line == call.location.line
      and now.held == no_exception
    :line(line) => before.frame != outside
      and now.frame == before.frame
      and now.depth == before.depth
      and now.line == line
      and now.held == before.held
    :set(_, _) => now == before
    :returned(_) => outside < before.frame < step and now == places[before.frame - 1]
    :thrown(_) => before.frame != outside and now.is_at(before) and now.held == step
    :unwound => outside < before.frame < step
      and now.is_at(places[before.frame - 1])
      and now.held == if now.frame == outside { no_exception } else { before.held }
    :caught => now.is_at(before) and now.held == no_exception
    :rethrown(thrown) => before.frame != outside and now.is_at(before) and now.held == thrown
  }
}

// The stack at a step is its own frame, on top of the stack from just before that frame's call.
pub proof fn stack_matches_replay(trace: Trace, step: Int) {
  require 0 <= step <= trace.events.size
  decreases step

  spec place = trace.places[step]
  spec stack = replayed_stack(trace.events, step)
  claim place.depth == stack.size
  claim if place.frame == outside {
    stack.is_empty()
  } else {
    stack
      == [OpenCall { call: place.frame, line: place.line }]
        + replayed_stack(trace.events, place.frame - 1)
  }

  if step > 0 {
    stack_matches_replay(trace, step - 1)
    before = trace.places[step - 1].frame
    if before != outside { stack_matches_replay(trace, before - 1) }
  }
}

// From a frame's call until it returns, only it and the calls inside it run.
pub proof fn frames_nest(trace: Trace, step: Int, earlier: Int) {
  require 0 <= step <= trace.events.size
  require trace.places[step].frame <= earlier <= step
  decreases step

  claim trace.places[earlier].frame >= trace.places[step].frame

  if earlier < step {
    inner = trace.places[step - 1].frame
    if earlier >= inner {
      frames_nest(trace, step - 1, earlier)
    } else {
      frames_nest(trace, inner - 1, earlier)
    }
  }
}

// Whether a frame has been called by `step`, and hasn't returned.
pub spec fn is_open(trace: Trace, frame: Int, step: Int) -> Bool {
  outside < frame <= step < trace.places.size
    and every earlier in frame..step + 1 { trace.places[earlier].frame >= frame }
}

// While a frame is open, the stack is deeper than that frame just when a later call is running.
pub proof fn later_calls_are_deeper(trace: Trace, frame: Int, step: Int) {
  require is_open(trace, frame, step)
  decreases step

  spec own_depth = trace.places[frame - 1].depth + 1
  claim trace.places[step].depth >= own_depth
  claim (trace.places[step].depth == own_depth) == (trace.places[step].frame == frame)

  running = trace.places[step].frame
  stack_matches_replay(trace, step)
  stack_matches_replay(trace, running - 1)
  if running > frame { later_calls_are_deeper(trace, frame, running - 1) }
}

// The frame that's running at a step is open there.
pub proof fn running_is_open(trace: Trace, step: Int) {
  require 0 <= step <= trace.events.size and trace.places[step].frame != outside

  spec frame = trace.places[step].frame
  claim is_open(trace, frame, step)

  prove every earlier in frame..step + 1 { trace.places[earlier].frame >= frame } by {
    frames_nest(trace, step, earlier)
  }
}

// One step either way, an open frame is still open, or else its caller is running.
pub proof fn leaves_only_to_caller(trace: Trace, frame: Int, from: Int, to: Int) {
  require is_open(trace, frame, from)
  require 0 <= to <= trace.events.size and from - 1 <= to <= from + 1

  claim is_open(trace, frame, to) or trace.places[to].is_at(trace.places[frame - 1])
}

// ## Values

// What an event writes to a variable, where `frame` is the one that's running after it.
pub spec fn written(event: Event, frame: Int, variable: Variable) -> Value? {
  match event {
    :call(call) if variable.frame == frame => {
      (try call.arguments.first_where(each => each.name == variable.name)).value
    }
    :set(name, value)
      if name.text == variable.name
        and variable.frame == (if name.is_global { outside } else { frame }) => value
    else => none
  }
}

pub spec fn replayed_value(trace: Trace, variable: Variable, step: Int) -> Value? {
  if not 0 < step <= trace.events.size { return none }
  written(trace.events[step - 1], trace.places[step].frame, variable)
    else replayed_value(trace, variable, step - 1)
}

// The variable that a name means in a frame.
pub spec fn named(trace: Trace, name: Name, frame: Int, step: Int) -> Variable {
  local = Variable { frame, name: name.text }
  is_local = not name.is_global and replayed_value(trace, local, step) is not none
  if is_local { local } else { Variable { frame: outside, name: name.text } }
}

// A variable keeps its value over steps that aren't among its writes.
proof fn value_is_kept(trace: Trace, variable: Variable, from: Int, to: Int) {
  require 0 <= from <= to <= trace.events.size
  require every step in from + 1..to + 1 { not trace.writes.has(variable, step) }
  decreases to

  claim replayed_value(trace, variable, to) == replayed_value(trace, variable, from)

  if from < to { value_is_kept(trace, variable, from, to - 1) }
}

pub spec fn is_change(trace: Trace, variable: Variable, step: Int) -> Bool {
  replayed_value(trace, variable, step) != replayed_value(trace, variable, step - 1)
}
