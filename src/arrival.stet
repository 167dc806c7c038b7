// The lemmas behind moves.stet's claims about where a travel arrives. They're only for the prover.
part of debugger

// Whether a `next` or a `finish` is still within the call that it's leaving, and only skipped calls
// lie between that and the caller that it's headed for.
spec fn is_on_course(trace: Trace, skips: Set<Text>, travel: Travel, step: Int) -> Bool {
  if travel.stride is :into | :onward { return true }
  if travel.frame == outside { return travel.leaving == outside }

  is_open(trace, travel.leaving, step)
    and past_skipped(trace, skips, replayed_stack(trace.events, travel.leaving - 1))
      == past_skipped(trace, skips, replayed_stack(trace.events, travel.frame - 1))
}

// A travel only looks at frames' numbers and files, which tell it what the replayed stack would.
proof fn frames_tell_arrival(trace: Trace, skips: Set<Text>, travel: Travel, to: Int) {
  spec places = trace.places

  require 0 <= travel.from < places.size and travel.frame == places[travel.from].frame
  require 0 <= to < places.size and is_on_course(trace, skips, travel, to - travel.direction.delta)

  spec frame = places[to].frame
  spec is_passed =
    not travel.stays_in(frame) and is_skipped(trace, skips, replayed_stack(trace.events, to))
  claim is_destination(trace, skips, travel, to) == (travel.may_end_in(frame) and not is_passed)
  claim if not travel.may_end_in(frame) {
    is_on_course(trace, skips, travel, to)
  } else if is_passed {
    is_on_course(trace, skips, Travel { ..travel, leaving: frame }, to)
  } else {
    is_right_arrival(trace, skips, travel, to)
  }

  stack_matches_replay(trace, travel.from)
  stack_matches_replay(trace, to)
  if frame != outside { running_is_open(trace, to) }
  if travel.stride is :over | :out and travel.frame != outside {
    stack_matches_replay(trace, travel.leaving - 1)
    leaves_only_to_caller(trace, travel.leaving, to - travel.direction.delta, to)
    if is_open(trace, travel.leaving, to) { later_calls_are_deeper(trace, travel.leaving, to) }
  }
}

// `next` is complete at any step of the frame that it left from.
proof fn own_steps_end_next(trace: Trace, skips: Set<Text>, travel: Travel) {
  require 0 <= travel.from < trace.places.size

  claim every step, place in trace.places {
    if travel.stride is :over and place.frame == trace.places[travel.from].frame {
      is_destination(trace, skips, travel, step)
    }
  } by {
    stack_matches_replay(trace, step)
    stack_matches_replay(trace, travel.from)
  }
}

// A `next` whose first step goes into a call can't get further out than its own frame without
// coming to a step of that frame.
proof fn comes_back_first(trace: Trace, travel: Travel, to: Int) {
  spec places = trace.places

  require 0 <= travel.from < places.size and travel.frame == places[travel.from].frame
  require is_over_call(trace, travel) and 0 <= to < places.size
  require if travel.direction is :forward { travel.from < to } else { to < travel.from }
  require every step, place in places {
    if passes(travel, step, to) { place.frame != travel.frame }
  }

  require travel.frame != outside
  decreases (to - travel.from).abs()

  claim is_open(trace, travel.frame, to)

  spec previous = to - travel.direction.delta
  if previous == travel.from {
    running_is_open(trace, travel.from)
  } else {
    comes_back_first(trace, travel, previous)
  }
}

proof fn steps_over_call(debugger: Debugger, travel: Travel) {
  spec (trace, skips, step) = (debugger.trace, debugger.skips, debugger.step)

  require 0 <= travel.from < trace.places.size and travel.frame == trace.places[travel.from].frame
  require debugger.is_right_stop(travel, :arrived) and is_over_call(trace, travel)

  claim trace.places[step].frame == travel.frame

  stack_matches_replay(trace, travel.from)
  stack_matches_replay(trace, step)
  if travel.frame != outside {
    own_steps_end_next(trace, skips, travel)
    comes_back_first(trace, travel, step)
    later_calls_are_deeper(trace, travel.frame, step)
    stack_matches_replay(trace, travel.frame - 1)
  }
}
