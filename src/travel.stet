// The ways to move through a trace, and where each of them is headed.
import ./trace { OpenCall, Trace, replayed_stack }

pub table Direction | delta: Int {
  forward           | 1
  backward          | -1
}

pub type Stride = into | over | out | onward

// A move that's under way. `frame` is the one that was running at the step `from`.
pub data Travel { stride: Stride, direction: Direction, from: Int, frame: Int }

// Whether the travel is complete when it reaches a step where `frame` is running. Frames are
// numbered in the order of their calls, so in either direction a greater one is inside a call that
// was made from this frame, and a lesser one is further out.
pub fn Travel.has_arrived(self, frame: Int) -> Bool {
  match @stride {
    :into => true
    :over => frame <= @frame
    :out => frame < @frame
    :onward => false
  }
}

// Whether the innermost of these calls is in a file on the list.
pub spec fn is_skipped(trace: Trace, skips: Set<Text>, calls: [OpenCall]) -> Bool {
  calls.size > 0
    and trace.events.get(calls[0].call - 1) is some(:call(call))
    and skips.has(call.location.file)
}

// Where a travel is complete, in terms of a replay of the trace.
pub spec fn Travel.is_destination(self, trace: Trace, skips: Set<Text>, step: Int) -> Bool {
  (before, now) = (replayed_stack(trace.events, @from), replayed_stack(trace.events, step))
  match @stride {
    :into => not is_skipped(trace, skips, now)
    :over => now.size <= before.size
    :out => now.size < before.size
    :onward => false
  }
}

// Whether the travel goes through `step` on its way to `to`. Neither end counts.
pub spec fn Travel.passes(self, step: Int, to: Int) -> Bool {
  if @direction is :forward { @from < step < to } else { to < step < @from }
}

// Why a travel stopped. `start` and `end` mean that it ran out of trace.
pub type Stop = breakpoints(ids: List<Int>) | arrived | start | end | interrupted
