// The lemmas behind debugger.stet's claims about where a travel arrives.
part of debugger

// A travel only looks at frames' numbers, which tell it what the replayed stack would.
proof fn frames_tell_arrival(
  trace: Trace,
  breakpoints: [Numbered],
  skips: Set<Text>,
  travel: Travel,
  to: Int,
) {
  spec places = trace.places

  require 0 <= travel.from < places.size and travel.frame == places[travel.from].frame
  require 0 <= to < places.size and is_clear(trace, breakpoints, skips, travel, to)
  require if travel.direction is :forward { travel.from <= to } else { to <= travel.from }

  claim travel.may_end_in(places[to].frame) == travel.is_destination(trace, skips, to)
  claim if travel.stride is :over | :out { trace.stays_as_deep(travel.from, to) }

  prove every step in 0..places.size {
    places[step].depth == replayed_stack(trace.events, step).size
  } by {
    stack_matches_replay(trace, step)
  }

  if travel.stride is :over | :out { frames_rank_as_depths(trace, travel.from, to) }
}

// `next` is complete at any step of the frame that it left from.
proof fn own_steps_end_next(trace: Trace, skips: Set<Text>, travel: Travel) {
  require 0 <= travel.from < trace.places.size

  claim every step, place in trace.places {
    if travel.stride is :over and place.frame == trace.places[travel.from].frame {
      travel.is_destination(trace, skips, step)
    }
  } by {
    stack_matches_replay(trace, step)
    stack_matches_replay(trace, travel.from)
  }
}

proof fn arrives_rightly(debugger: Debugger, travel: Travel) {
  spec (trace, skips, step) = (debugger.trace, debugger.skips, debugger.step)

  require 0 <= travel.from < trace.places.size and travel.frame == trace.places[travel.from].frame
  require debugger.is_right_stop(travel, :arrived)

  claim is_right_arrival(trace, skips, travel, step)
  claim if is_over_call(trace, travel) { trace.places[step].frame == travel.frame }

  if travel.stride is :over | :out {
    frames_tell_arrival(trace, debugger.breakpoints, skips, travel, step)
    frames_rank_as_depths(trace, travel.from, step)
    stack_matches_replay(trace, travel.from)
    stack_matches_replay(trace, step)
    if travel.frame != outside { stack_matches_replay(trace, travel.frame - 1) }
  }
}
