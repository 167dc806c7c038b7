// What it means for a travel to stop in the right place, in terms of a replay of the trace. None of
// this runs. The claims in moves.stet say that a travel does stop there.
part of debugger

// A travel stops at the nearest step that has a reason, and gives that reason. A breakpoint comes
// before an arrival. An interruption can come anywhere, so the claims allow for it separately.
pub spec fn Debugger.is_right_stop(self, travel: Travel, stop: Stop) -> Bool {
  is_ahead = if travel.direction is :forward { travel.from < @step } else { @step < travel.from }
  match stop {
    :breakpoints(ids) => {
      is_ahead
        and is_clear(@trace, @breakpoints, @skips, travel, @step)
        and has_hit(@trace, @breakpoints, @step)
        and @are_hits(ids, @step)
    }
    :arrived => {
      is_ahead
        and is_clear(@trace, @breakpoints, @skips, travel, @step)
        and not has_hit(@trace, @breakpoints, @step)
        and is_destination(@trace, @skips, travel, @step)
    }
    :start => travel.direction is :backward
      and @step == 0
      and is_clear(@trace, @breakpoints, @skips, travel, -1)
    :end => travel.direction is :forward
      and @step == @trace.events.size
      and is_clear(@trace, @breakpoints, @skips, travel, @step + 1)
    :interrupted => false
  }
}

// Whether nothing should have stopped a travel before it got to `to`.
spec fn is_clear(
  trace: Trace,
  breakpoints: [Numbered],
  skips: Set<Text>,
  travel: Travel,
  to: Int,
) -> Bool {
  every step in 0..trace.places.size {
    if passes(travel, step, to) {
      not is_destination(trace, skips, travel, step) and not has_hit(trace, breakpoints, step)
    }
  }
}

// Whether the travel goes through `step` on its way to `to`. Neither end counts.
spec fn passes(travel: Travel, step: Int, to: Int) -> Bool {
  if travel.direction is :forward { travel.from < step < to } else { to < step < travel.from }
}

// ## Breakpoints

spec fn has_hit(trace: Trace, breakpoints: [Numbered], step: Int) -> Bool {
  any each in breakpoints { each.breakpoint.should_stop(trace, step) }
}

// Whether these are the ids of just the breakpoints that stop a travel at that step.
spec fn Debugger.are_hits(self, ids: [Int], step: Int) -> Bool {
  every id: Int {
    ids.has(id)
      == any each in @breakpoints { each.id == id and each.breakpoint.should_stop(@trace, step) }
  }
}

// ## Arriving

// Where a travel is complete, in terms of a replay of the trace.
spec fn is_destination(trace: Trace, skips: Set<Text>, travel: Travel, step: Int) -> Bool {
  (before, now) = (replayed_stack(trace.events, travel.from), replayed_stack(trace.events, step))
  is_out = before.size > 0 and now.size <= past_skipped(trace, skips, before[1..]).size
  match travel.stride {
    :into => not is_skipped(trace, skips, now)
    :over => is_out or now.first()?.call == before.first()?.call
    :out => is_out
    :onward => false
  }
}

// The whole stack that a travel has to arrive with.
spec fn is_right_arrival(trace: Trace, skips: Set<Text>, travel: Travel, step: Int) -> Bool {
  (before, now) = (replayed_stack(trace.events, travel.from), replayed_stack(trace.events, step))
  is_in_caller = before.size > 0 and now == past_skipped(trace, skips, before[1..])
  is_in_same_call = now.size == before.size
    and (before.is_empty() or now[0].call == before[0].call and now[1..] == before[1..])
  match travel.stride {
    :into => not is_skipped(trace, skips, now)
    :over => is_in_same_call or is_in_caller
    :out => is_in_caller
    :onward => false
  }
}

// Whether it's a `next` whose first step goes into a call, by its start or by its end.
spec fn is_over_call(trace: Trace, travel: Travel) -> Bool {
  travel.stride is :over and match travel.direction {
    :forward => trace.events.get(travel.from) is some(:call(_))
    :backward => trace.events.get(travel.from - 1) is some(:returned(_) | :unwound)
  }
}

// Whether the innermost of these calls is in a file on the list.
spec fn is_skipped(trace: Trace, skips: Set<Text>, calls: [OpenCall]) -> Bool {
  calls.size > 0
    and trace.events.get(calls[0].call - 1) is some(:call(call))
    and skips.has(call.location.file)
}

// What's left of a stack from its innermost call that isn't skipped.
spec fn past_skipped(trace: Trace, skips: Set<Text>, calls: [OpenCall]) -> [OpenCall] {
  claim result.size <= calls.size and not is_skipped(trace, skips, result)

  if is_skipped(trace, skips, calls) { past_skipped(trace, skips, calls[1..]) } else { calls }
}
