// A recorded run. Step n is the moment just after its nth event, and step 0 is before the first.
//
// A frame is identified by the step of the call that opened it, which tells recursive calls apart.
// So a frame's caller is whichever frame was running one step before that. Likewise, an
// exception is identified by the step of its throw.
part replay, unwinding

import ./event { Call, Event, Exception }
import ./fates { Fate, Fates }
import ./page { Page }
import ./refusal { refuse }
import ./syntax { Name }
import ./value { Value }
import ./writes { Variable, Writes }

// The frame that's "running" while no call is open. The global variables belong to it.
pub const outside = 0

// What a frame holds while it has no exception. An optional would make every place larger.
pub const no_exception = 0

// Where the program is at one step, and the exception that the running frame holds.
pub data Place { frame: Int, depth: Int, line: Int, held: Int = no_exception }

pub type Trace {
  pub readonly events: List<Event> = [],
  pub readonly places: List<Place> = [Place { frame: outside, depth: 0, line: 0 }],  // by step
  pub readonly fates: Fates = Fates.new(),
  writes: Writes = Writes.new(),
}
  claim @places.size == @events.size + 1
  claim @places[0].frame == outside and @places[0].depth == 0 and @places[0].held == no_exception
  claim every step in 0..@places.size { outside <= @places[step].frame <= step }
  claim every step in 1..@places.size { follows(@places, step, @events[step - 1]) }

  claim is_possible_run(@events, @events.size)

  // **Fates.** `fates` has exactly the exceptions that were thrown, and what last happened to each.
  claim every thrown: Int {
    @fates.recorded(thrown) == replayed_fate(@events, thrown, @events.size)
  }

  // `writes` has exactly the steps that write each variable.
  claim every variable: Variable {
    every step: Int {
      @writes.has(variable, step)
        == (0 < step < @places.size
          and written(@events[step - 1], @places[step].frame, variable) is not none)
    }
  }

pub fn Trace.new() -> Trace { Trace {} }

pub fn Trace.last_step(self) -> Int { @events.size }

pub fn Trace.append(edit self, take event: Event) {
  claim succeeds == (old self).can_happen(old event)
  claim @events == if succeeds { old @events + [old event] } else { old @events }

  @refuse_if_impossible(event)

  before = @places[@last_step()]
  proof holdings_match_replay(self, @events.size)
  proof if before.frame != outside { holdings_match_replay(self, before.frame - 1) }
  proof past_is_kept(@events, event, @events.size)
  prove every thrown: Int {
    if thrown != no_exception {
      replayed_holdings(@events, @events.size).count(held => held == thrown)
        == if @fates.recorded(thrown) is some(:held) { 1 } else { 0 }
    }
  } by {
    if thrown != no_exception { has_one_holder(@events, thrown, @events.size) }
  }

  step = @last_step() + 1
  place = match event {
    :call(call) => Place { frame: step, depth: before.depth + 1, line: call.location.line }
    :line(line) => Place { ..before, line }
    :set(_, _) => before
    :returned(_) => @places[before.frame - 1]
    :thrown(_) => Place { ..before, held: step }
    :unwound => {
      caller = @places[before.frame - 1]
      if caller.frame == outside { caller } else { Place { ..caller, held: before.held } }
    }
    :caught => Place { ..before, held: no_exception }
    :rethrown(thrown) => Place { ..before, held: thrown }
  }

  record_fates(edit @fates, @places, event)
  @writes.record(written_by(event, place.frame), step)
  @places.push(place)
  @events.push(event)
}

fn Trace.refuse_if_impossible(self, event: Event) {
  claim succeeds == @can_happen(event)

  proof holdings_match_replay(self, @events.size)
  proof if event is :rethrown(thrown) and thrown != no_exception {
    has_one_holder(@events, thrown, @events.size)
  }

  place = @places[@last_step()]
  if place.frame == outside and needs_open_call(event) { refuse(:bad_trace, "no call is open") }

  match event {
    :returned(_) => if place.held != no_exception {
      refuse(:bad_trace, "the running call holds exception {place.held}")
    }
    :unwound | :caught => if place.held == no_exception {
      refuse(:bad_trace, "the running call holds no exception")
    }
    :rethrown(thrown) => {
      fate = @fates.get(thrown) else refuse(:bad_trace, "step {thrown} isn't an earlier throw")
      if fate is :held { refuse(:bad_trace, "an open call holds exception {thrown}") }
    }
    :call(_) | :line(_) | :set(_, _) | :thrown(_) => {}
  }
}

fn needs_open_call(event: Event) -> Bool {
  match event {
    :call(_) => false
    :set(name, _) => not name.is_global
    :line(_) | :returned(_) | :thrown(_) | :unwound | :caught | :rethrown(_) => true
  }
}

// The variables that an event writes, where `frame` is the one that's running after it.
fn written_by(event: Event, frame: Int) -> List<Variable> {
  claim every variable: Variable {
    result.has(variable) == (written(event, frame, variable) is not none)
  }

  match event {
    :call(call) => call.arguments.map(argument => Variable { frame, name: argument.name })
    :set(name, _) => [
      Variable { frame: if name.is_global { outside } else { frame }, name: name.text },
    ]
    :line(_) | :returned(_) | :thrown(_) | :unwound | :caught | :rethrown(_) => []
  }
}

// Records what the next event does to exceptions. `places` ends just before it.
fn record_fates(edit fates: Fates, places: [Place], event: Event) {
  proved require every thrown: Int {
    if fates.recorded(thrown) is not none { thrown < places.size }
  }

  step = places.size
  before = places[step - 1]
  match event {
    :thrown(_) => {
      if before.held != no_exception { fates.set(before.held, :replaced(step)) }
      fates.add(step)
    }
    :unwound => {
      caller = places[before.frame - 1]
      if caller.held != no_exception { fates.set(caller.held, :replaced(step)) }
      if caller.frame == outside { fates.set(before.held, :escaped) }
    }
    :caught => fates.set(before.held, :caught(step))
    :rethrown(thrown) => {
      if before.held != no_exception { fates.set(before.held, :replaced(step)) }
      fates.set(thrown, :held)
    }
    :call(_) | :line(_) | :set(_, _) | :returned(_) => {}
  }
}

// ## Frames

pub fn Trace.call_of(self, frame: Int) -> read Call {
  :call(call) = @events[frame - 1] else panic("a frame is the step of a call")
  call.value
}

// Returns up to `count` of the frames that are open at `step`, innermost first, after the first
// `offset`. Each is given as the latest step at which it was running, whose place has the frame,
// its line and its exception.
pub fn Trace.stack(self, step: Int, offset: Int, count: Int) -> Page<Int> {
  require 0 <= step <= @last_step() and offset >= 0 and count >= 0

  // **The stack** has the calls and lines that replaying the trace from its start would give.
  spec replayed = replayed_stack(@events, step)
  claim replayed.size == @places[step].depth and result.total == replayed.size
  claim result.items.size == (replayed.size - offset).clamp(0, count)
  claim every index, at in result.items {
    0 < at <= step
      and @places[at].frame == replayed[offset + index].call
      and @places[at].line == replayed[offset + index].line
  }

  // **Holding.** Each of those calls holds the exception that a replay would give it.
  spec holdings = replayed_holdings(@events, step)
  claim holdings.size == replayed.size
    and every index, at in result.items { @places[at].held == holdings[offset + index] }

  var steps = List<Int>(), at = step, level = 0
  proof stack_matches_replay(self, step)
  proof holdings_match_replay(self, step)
  while @places[at].frame != outside and steps.size < count {
    invariant 0 <= at <= step and 0 <= level <= replayed.size
    invariant steps.size == max(level - offset, 0) and steps.size <= count
    invariant replayed[level..] == replayed_stack(@events, at)
    invariant level <= holdings.size and holdings[level..] == replayed_holdings(@events, at)

    proof stack_matches_replay(self, at)
    proof holdings_match_replay(self, at)
    if level >= offset { steps.push(at) }
    at = @places[at].frame - 1
    level += 1
  }

  proof stack_matches_replay(self, at)
  Page { items: steps, total: @places[step].depth }
}

// ## Exceptions

// Returns the exception that the step's event caught or unwound, or else the one that the running
// call holds.
pub fn Trace.exception_at(self, step: Int) -> Int? {
  require 0 <= step <= @last_step()

  claim (result else no_exception)
    == if @events.get(step - 1) is some(:caught | :unwound) {
      running_holds(@events, step - 1)
    } else {
      running_holds(@events, step)
    }

  claim result != no_exception

  proof holdings_match_replay(self, step)
  is_given_up = step > 0 and @events[step - 1] is :caught | :unwound
  held = @places[if is_given_up { step - 1 } else { step }].held
  if held == no_exception { none } else { held }
}

pub fn Trace.exception_of(self, thrown: Int) -> read Exception {
  :thrown(exception) = @events[thrown - 1] else panic("an exception is the step of a throw")
  exception.value
}

pub fn Trace.fate_of(self, thrown: Int) -> Fate {
  claim replayed_fate(@events, thrown, @events.size) == result

  @fates.get(thrown) else panic("an exception is the step of a throw")
}

// ## Variables

// Returns none if the variable hasn't been written by `step`.
pub fn Trace.value_at(self, variable: Variable, step: Int) -> read Value? {
  from self
  require 0 <= step <= @last_step()

  // **A value** is the one that replaying the trace from its start would give.
  claim result == replayed_value(self, variable, step)

  latest = @writes.latest(variable, step)
  proof value_is_kept(self, variable, latest else 0, step)
  match @events[(try latest) - 1] {
    :set(_, value) => value
    :call(call) => (try call.arguments.first_where(each => each.name == variable.name)).value
    else => panic("only a call or a set writes a variable")
  }
}

// Returns the variable that a name means in a frame at `step`. That's the frame's own if it has one
// by then, and otherwise the global one.
pub fn Trace.resolve(self, name: Name, frame: Int, step: Int) -> Variable {
  require 0 <= step <= @last_step()

  claim result == named(self, name, frame, step)

  local = Variable { frame, name: name.text }
  if not name.is_global and @value_at(local, step) is not none { return local }
  Variable { frame: outside, name: name.text }
}

// The variables that a frame has at `step`, oldest first.
pub spec fn Trace.all_variables(self, frame: Int, step: Int) -> [Variable] {
  require 0 <= step <= @last_step()

  claim every variable: Variable {
    result.has(variable)
      == (variable.frame == frame and replayed_value(self, variable, step) is not none)
  }

  prove every variable: Variable {
    @writes.is_written_by(variable, step) == (replayed_value(self, variable, step) is not none)
  }

  @writes.all_variables(frame, step)
}

// Returns up to `count` of those, after the first `offset`.
pub fn Trace.variables(self, frame: Int, step: Int, offset: Int, count: Int) -> Page<Variable> {
  require 0 <= step <= @last_step() and offset >= 0 and count >= 0

  spec all = @all_variables(frame, step)
  claim result.total == all.size and result.items == all[min(offset, all.size)..].first_items(count)

  @writes.variables(frame, step, offset, count)
}

// A variable's first write changes it. Writing the value that it already has doesn't.
pub fn Trace.changes_at(self, variable: Variable, step: Int) -> Bool {
  require 0 <= step <= @last_step()

  claim result == is_change(self, variable, step)

  step > 0 and @value_at(variable, step) != @value_at(variable, step - 1)
}

// Returns the latest step before `step` that changed the variable.
pub fn Trace.last_change(self, variable: Variable, step: Int) -> Int? {
  require 0 <= step <= @last_step()

  // **The last change** did change the variable, and no step between it and this one has.
  claim if result is some(change) { 0 < change < step and is_change(self, variable, change) }
  claim every later in (result else 0) + 1..step { not is_change(self, variable, later) }

  var limit = step
  while @writes.latest(variable, limit - 1) is some(write) {
    invariant 0 <= limit <= step
    invariant every later in limit..step { not is_change(self, variable, later) }

    if @changes_at(variable, write) { return write }
    limit = write
  }

  none
}
