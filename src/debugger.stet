// One programmer's trace, and her position in it. The position is only a step's number. All that
// she sees there is looked up in the trace, so it can't depend on how she arrived.
part arrival

import ./breakpoint { Breakpoint }
import ./refusal { refuse }
import ./syntax { Name }
import ./trace {
  Trace, is_open, later_calls_are_deeper, leaves_only_to_caller, named, outside, replayed_stack,
  running_is_open, stack_matches_replay,
}
import ./travel { Direction, Stop, Stride, Travel, is_skipped, past_skipped }
import ./writes { Variable }

pub const max_breakpoints = 256
pub const max_watches = 256
pub const max_skips = 256

pub data Numbered { id: Int, breakpoint: Breakpoint }

pub type Debugger {
  pub readonly trace: Trace = Trace.new(),
  pub readonly step: Int = 0,
  pub readonly travel: Travel? = none,
  pub readonly breakpoints: List<Numbered> = [],
  pub readonly last_id: Int = 0,
  pub readonly watches: List<Name> = [],
  pub readonly skips: Set<Text> = Set(),  // the files to pass over, in the order added
}
  claim 0 <= @step <= @trace.events.size

  // No two breakpoints have the same id, and no name is watched twice.
  claim every at, each in @breakpoints {
    each.id <= @last_id and every earlier in 0..at { @breakpoints[earlier].id < each.id }
  }
  claim every at, name in @watches {
    every earlier in 0..at { @watches[earlier] != name }
  }

  // A travel that's under way hasn't met a reason to stop, in this slice or any earlier one.
  claim if @travel is some(travel) {
    0 <= travel.from <= @trace.events.size
      and travel.frame == @trace.places[travel.from].frame
      and (if travel.direction is :forward { travel.from <= @step } else { @step <= travel.from })
      and is_clear(@trace, @breakpoints, @skips, travel, @step + travel.direction.delta)
      and is_on_course(@trace, @skips, travel, @step)
  }

// Whether nothing should have stopped a travel before it got to `to`.
spec fn is_clear(
  trace: Trace,
  breakpoints: [Numbered],
  skips: Set<Text>,
  travel: Travel,
  to: Int,
) -> Bool {
  every step in 0..trace.places.size {
    if travel.passes(step, to) {
      not travel.is_destination(trace, skips, step) and not has_hit(trace, breakpoints, step)
    }
  }
}

spec fn has_hit(trace: Trace, breakpoints: [Numbered], step: Int) -> Bool {
  any each in breakpoints { each.breakpoint.should_stop(trace, step) }
}

pub fn Debugger.new() -> Debugger { Debugger {} }

pub fn Debugger.has_trace(self) -> Bool { @trace.last_step() > 0 }

pub fn Debugger.is_traveling(self) -> Bool { @travel is not none }

// Breakpoints, watches and skips are kept, since it's likely another run of the same program.
pub fn Debugger.load(edit self, take trace: Trace) {
  require not @is_traveling()

  @step = 0
  @trace = trace
}

pub fn Debugger.go_to(edit self, step: Int) {
  require not @is_traveling()

  if not 0 <= step <= @trace.last_step() {
    refuse(:missing, "the last step is {@trace.last_step()}")
  }

  @step = step
}

pub fn Debugger.go_to_failure(edit self) {
  require not @is_traveling()

  @step = @trace.fates.last_uncaught() else refuse(:missing, "no exception is uncaught")
}

// ## Looking

// Level 0 is the innermost frame. It's there even when no call is open, for looking at globals.
pub fn Debugger.frame(self, level: Int) -> Int {
  spec calls = replayed_stack(@trace.events, @step)
  claim succeeds == (level == 0 or 0 < level < calls.size)
  claim if succeeds {
    result == if calls.is_empty() { outside } else { calls[level].call }
  }

  proof stack_matches_replay(@trace, @step)
  if level == 0 { return @trace.places[@step].frame }
  caller = @trace.stack(@step, offset: level, count: 1).items.first()
    else refuse(:missing, "there's no frame {level}")
  @trace.places[caller].frame
}

pub spec fn Debugger.has_level(self, level: Int) -> Bool {
  level == 0 or 0 < level < replayed_stack(@trace.events, @step).size
}

// The variable that a name means at a level of the replayed stack.
pub spec fn Debugger.meaning(self, name: Name, level: Int) -> Variable {
  open_call = replayed_stack(@trace.events, @step).get(level)
  named(@trace, name, if open_call is some(found) { found.call } else { outside }, @step)
}

pub fn Debugger.variable(self, name: Name, level: Int) -> Variable {
  claim succeeds == @has_level(level)
  claim if succeeds { result == @meaning(name, level) }

  @trace.resolve(name, @frame(level), @step)
}

pub fn Debugger.watch(edit self, name: Name) {
  if @watches.has(name) { return }
  if @watches.size >= max_watches { refuse(:limit, "a session can have {max_watches} watches") }
  @watches.push(name)
}

pub fn Debugger.unwatch(edit self, name: Name) {
  index = @watches.find(name) else refuse(:missing, "{name} isn't watched")
  _ = @watches.remove(index)
}

// ## Breakpoints

// Returns its id.
pub fn Debugger.add_breakpoint(edit self, take breakpoint: Breakpoint) -> Int {
  require not @is_traveling()

  if @breakpoints.size >= max_breakpoints {
    refuse(:limit, "a session can have {max_breakpoints} breakpoints")
  }

  @last_id += 1
  @breakpoints.push(Numbered { id: @last_id, breakpoint })
  @last_id
}

pub fn Debugger.delete_breakpoint(edit self, id: Int) {
  require not @is_traveling()

  index = @breakpoints.find_where(each => each.id == id)
    else refuse(:missing, "there's no breakpoint {id}")
  _ = @breakpoints.remove(index)
}

spec fn Debugger.are_hits(self, ids: [Int], step: Int) -> Bool {
  every id: Int {
    ids.has(id)
      == any each in @breakpoints { each.id == id and each.breakpoint.should_stop(@trace, step) }
  }
}

fn Debugger.hits_at(self, step: Int) -> List<Int> {
  require 0 <= step <= @trace.last_step()

  claim @are_hits(result, step)
  claim result.is_empty() == not has_hit(@trace, @breakpoints, step)

  @breakpoints.filter_map(each => if each.breakpoint.is_hit(@trace, step) { each.id } else { none })
}

// ## Skipping

pub fn Debugger.skip(edit self, file: Str) {
  require not @is_traveling()

  if @skips.has(file) { return }
  if @skips.size >= max_skips { refuse(:limit, "a session can skip {max_skips} files") }
  @skips.add(file)
}

pub fn Debugger.unskip(edit self, file: Str) {
  require not @is_traveling()

  if not @skips.has(file) { refuse(:missing, "{file} isn't skipped") }
  @skips.retain(each => each != file)  // swap_remove would change the order.
}

fn Debugger.skips_frame(self, frame: Int) -> Bool {
  frame != outside and @skips.has(@trace.call_of(frame).location.file)
}

// ## Traveling

pub fn Debugger.depart(edit self, stride: Stride, direction: Direction) {
  frame = @trace.places[@step].frame
  proof if frame != outside { running_is_open(@trace, @step) }
  @travel = Travel { stride, direction, from: @step, frame, leaving: frame }
}

// Travels at most `max_steps`, and returns why it stopped, or none if it's still traveling.
pub fn Debugger.advance(edit self, max_steps: Size) -> Stop? {
  require @is_traveling()

  claim identical(self, Debugger { ..old self, step: @step, travel: @travel })
  claim if result is none { @is_still_on(old @travel) } else { @travel is none }

  claim (@step - old @step).abs() <= max_steps

  // **Stopping.** A travel stops at the nearest step that has a reason, and gives that reason.
  claim old @travel is some(travel) and match result {
    some(stop) => @is_right_stop(travel, stop)
    none => @step == old @step + max_steps * travel.direction.delta
  }

  // **Stepping over** a call, either way, ends in the very frame that it started from, and not in
  // another call of the same function.
  claim if old @travel is some(travel) and result == :arrived and is_over_call(@trace, travel) {
    @trace.places[@step].frame == @trace.places[travel.from].frame
  }

  // And it never goes past a step of that frame.
  claim if old @travel is some(travel) and travel.stride is :over {
    every step, place in @trace.places {
      if travel.passes(step, @step) { place.frame != @trace.places[travel.from].frame }
    }
  }

  // **`step` misses nothing:** each step that it passes is in a call whose file is on the list. So
  // with an empty list, it goes one step.
  claim if old @travel is some(travel) and travel.stride is :into {
    every step in 0..@trace.places.size {
      if travel.passes(step, @step) {
        is_skipped(@trace, @skips, replayed_stack(@trace.events, step))
      }
    }
  }

  claim if old @travel is some(travel)
      and travel.stride is :into
      and result == :arrived
      and @skips.is_empty() {
    @step == travel.from + (if travel.direction is :forward { 1 } else { -1 })
  }

  // **Arriving.** `step` ends in no skipped call, `finish` ends in the nearest caller that isn't
  // skipped, and `next` ends there or in this call. All the calls further out are as they were.
  claim if old @travel is some(travel) and result == :arrived {
    is_right_arrival(@trace, @skips, travel, @step)
  }

  proof if @travel is some(begun) { own_steps_end_next(@trace, @skips, begun) }
  for taken in 0..max_steps {
    invariant identical(self, Debugger { ..old self, step: @step, travel: @travel })
    invariant @is_still_on(old @travel)
    invariant @travel is some(travel) and @step == old @step + taken * travel.direction.delta

    if @take_step() is some(stop) {
      proof if old @travel is some(begun) and stop is :arrived and is_over_call(@trace, begun) {
        steps_over_call(self, begun)
      }

      return stop
    }
  }

  none
}

fn Debugger.take_step(edit self) -> Stop? {
  require @is_traveling()

  claim identical(self, Debugger { ..old self, step: @step, travel: @travel })
  claim if result is none { @is_still_on(old @travel) } else { @travel is none }

  claim old @travel is some(travel) and match result {
    some(stop) => @is_right_stop(travel, stop)
    none => @step == old @step + travel.direction.delta
  }

  claim if old @travel is some(travel) and result == :arrived {
    is_right_arrival(@trace, @skips, travel, @step)
  }

  // Taking the travel out and putting it back at each step would slow every move.
  travel = @travel else panic("only a travel takes steps")
  next = @step + travel.direction.delta
  if next < 0 { return @stop_at(@step, :start) }
  if next > @trace.last_step() { return @stop_at(@step, :end) }

  proof frames_tell_arrival(@trace, @skips, travel, next)
  proof stack_matches_replay(@trace, next)
  hits = @hits_at(next)
  if not hits.is_empty() { return @stop_at(next, :breakpoints(hits)) }

  frame = @trace.places[next].frame
  if travel.may_end_in(frame) {
    if travel.stays_in(frame) or not @skips_frame(frame) { return @stop_at(next, :arrived) }
    @travel = Travel { ..travel, leaving: frame }
  }

  @step = next
  none
}

fn Debugger.stop_at(edit self, step: Int, take stop: Stop) -> Stop {
  require 0 <= step <= @trace.last_step()

  @travel = none
  @step = step
  stop
}

// Whether that travel is under way, however far out it has got since.
pub spec fn Debugger.is_still_on(self, earlier: Travel?) -> Bool {
  earlier is some(begun)
    and @travel is some(travel)
    and travel == Travel { ..begun, leaving: travel.leaving }
}

pub spec fn Debugger.is_right_stop(self, travel: Travel, stop: Stop) -> Bool {
  is_ahead = if travel.direction is :forward { travel.from < @step } else { @step < travel.from }
  match stop {
    :breakpoints(ids) => {
      is_ahead
        and is_clear(@trace, @breakpoints, @skips, travel, @step)
        and has_hit(@trace, @breakpoints, @step)
        and @are_hits(ids, @step)
    }
    :arrived => {
      is_ahead
        and is_clear(@trace, @breakpoints, @skips, travel, @step)
        and not has_hit(@trace, @breakpoints, @step)
        and travel.is_destination(@trace, @skips, @step)
    }
    :start => travel.direction is :backward
      and @step == 0
      and is_clear(@trace, @breakpoints, @skips, travel, -1)
    :end => travel.direction is :forward
      and @step == @trace.events.size
      and is_clear(@trace, @breakpoints, @skips, travel, @step + 1)
    :interrupted => false
  }
}

// Whether it's a `next` whose first step goes into a call, by its start or by its end.
spec fn is_over_call(trace: Trace, travel: Travel) -> Bool {
  travel.stride is :over and match travel.direction {
    :forward => trace.events.get(travel.from) is some(:call(_))
    :backward => trace.events.get(travel.from - 1) is some(:returned(_) | :unwound)
  }
}

spec fn is_right_arrival(trace: Trace, skips: Set<Text>, travel: Travel, step: Int) -> Bool {
  (before, now) = (replayed_stack(trace.events, travel.from), replayed_stack(trace.events, step))
  is_in_caller = before.size > 0 and now == past_skipped(trace, skips, before[1..])
  is_in_same_call = now.size == before.size
    and (before.is_empty() or now[0].call == before[0].call and now[1..] == before[1..])
  match travel.stride {
    :into => not is_skipped(trace, skips, now)
    :over => is_in_same_call or is_in_caller
    :out => is_in_caller
    :onward => false
  }
}

pub fn Debugger.interrupt(edit self) {
  if not @is_traveling() { refuse(:not_traveling, "there's nothing to interrupt") }
  @travel = none
}
