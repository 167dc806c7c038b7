// Carries out `step`, `next`, `finish` and `continue`. right_stop.stet defines the terms that the
// claims here use, and arrival.stet has the lemmas that prove them.
part of debugger

pub fn Debugger.depart(edit self, stride: Stride, direction: Direction) {
  frame = @trace.places[@step].frame
  proof if frame != outside { running_is_open(@trace, @step) }
  @travel = Travel { stride, direction, from: @step, frame, leaving: frame }
}

pub fn Debugger.interrupt(edit self) {
  if not @is_traveling() { refuse(:not_traveling, "there's nothing to interrupt") }
  @travel = none
}

// Travels at most `max_steps`, and returns why it stopped, or none if it's still traveling.
pub fn Debugger.advance(edit self, max_steps: Size) -> Stop? {
  require @is_traveling()

  claim identical(self, Debugger { ..old self, step: @step, travel: @travel })
  claim if result is none { @is_still_on(old @travel) } else { @travel is none }

  claim (@step - old @step).abs() <= max_steps

  // **Stopping.** A travel stops at the nearest step that has a reason, and gives that reason.
  claim old @travel is some(travel) and match result {
    some(stop) => @is_right_stop(travel, stop)
    none => @step == old @step + max_steps * travel.direction.delta
  }

  // **Stepping over** a call, either way, ends in the very frame that it started from, and not in
  // another call of the same function.
  claim if old @travel is some(travel) and result == :arrived and is_over_call(@trace, travel) {
    @trace.places[@step].frame == @trace.places[travel.from].frame
  }

  // And it never goes past a step of that frame.
  claim if old @travel is some(travel) and travel.stride is :over {
    every step, place in @trace.places {
      if passes(travel, step, @step) { place.frame != @trace.places[travel.from].frame }
    }
  }

  // **`step` misses nothing:** each step that it passes is in a call whose file is on the list. So
  // with an empty list, it goes one step.
  claim if old @travel is some(travel) and travel.stride is :into {
    every step in 0..@trace.places.size {
      if passes(travel, step, @step) {
        is_skipped(@trace, @skips, replayed_stack(@trace.events, step))
      }
    }
  }

  claim if old @travel is some(travel)
      and travel.stride is :into
      and result == :arrived
      and @skips.is_empty() {
    @step == travel.from + (if travel.direction is :forward { 1 } else { -1 })
  }

  // **Arriving.** `step` ends in no skipped call, `finish` ends in the nearest caller that isn't
  // skipped, and `next` ends there or in this call. All the calls further out are as they were.
  claim if old @travel is some(travel) and result == :arrived {
    is_right_arrival(@trace, @skips, travel, @step)
  }

  proof if @travel is some(begun) { own_steps_end_next(@trace, @skips, begun) }
  for taken in 0..max_steps {
    invariant identical(self, Debugger { ..old self, step: @step, travel: @travel })
    invariant @is_still_on(old @travel)
    invariant @travel is some(travel) and @step == old @step + taken * travel.direction.delta

    if @take_step() is some(stop) {
      proof if old @travel is some(begun) and stop is :arrived and is_over_call(@trace, begun) {
        steps_over_call(self, begun)
      }

      return stop
    }
  }

  none
}

fn Debugger.take_step(edit self) -> Stop? {
  require @is_traveling()

  claim identical(self, Debugger { ..old self, step: @step, travel: @travel })
  claim if result is none { @is_still_on(old @travel) } else { @travel is none }

  claim old @travel is some(travel) and match result {
    some(stop) => @is_right_stop(travel, stop)
    none => @step == old @step + travel.direction.delta
  }

  claim if old @travel is some(travel) and result == :arrived {
    is_right_arrival(@trace, @skips, travel, @step)
  }

  travel = @travel else panic("only a travel takes steps")
  next = @step + travel.direction.delta
  if next < 0 { return @stop_at(@step, :start) }
  if next > @trace.last_step() { return @stop_at(@step, :end) }

  proof frames_tell_arrival(@trace, @skips, travel, next)
  proof stack_matches_replay(@trace, next)
  hits = @hits_at(next)
  if not hits.is_empty() { return @stop_at(next, :breakpoints(hits)) }

  frame = @trace.places[next].frame
  if travel.may_end_in(frame) {
    if travel.stays_in(frame) or not @skips_frame(frame) { return @stop_at(next, :arrived) }
    @travel = Travel { ..travel, leaving: frame }
  }

  @step = next
  none
}

fn Debugger.stop_at(edit self, step: Int, take stop: Stop) -> Stop {
  require 0 <= step <= @trace.last_step()

  @travel = none
  @step = step
  stop
}

fn Debugger.hits_at(self, step: Int) -> List<Int> {
  require 0 <= step <= @trace.last_step()

  claim @are_hits(result, step)
  claim result.is_empty() == not has_hit(@trace, @breakpoints, step)

  @breakpoints.filter_map(each => if each.breakpoint.is_hit(@trace, step) { each.id } else { none })
}

fn Debugger.skips_frame(self, frame: Int) -> Bool {
  frame != outside and @skips.has(@trace.call_of(frame).location.file)
}

// Whether that travel is under way, however far out it has got since.
pub spec fn Debugger.is_still_on(self, earlier: Travel?) -> Bool {
  earlier is some(begun)
    and @travel is some(travel)
    and travel == Travel { ..begun, leaving: travel.leaving }
}
