// The ways to move through a trace, and where each of them is headed.
import ./trace { OpenCall, Trace, replayed_stack }

pub table Direction | delta: Int {
  forward           | 1
  backward          | -1
}

pub type Stride = into | over | out | onward

// A move that's under way. `frame` is the one that was running at the step `from`. `leaving` begins
// as that too, and then is the last skipped call that the move would have ended in.
pub data Travel { stride: Stride, direction: Direction, from: Int, frame: Int, leaving: Int }

// Whether the travel is complete at a step where `frame` is running, unless that's skipped. Frames
// are numbered in the order of their calls, so until a frame is left, in either direction, a
// greater one is inside a call that was made from it, and the first lesser one is its caller.
pub fn Travel.may_end_in(self, frame: Int) -> Bool {
  match @stride {
    :into => true
    :over => frame < @leaving or frame == @frame
    :out => frame < @leaving
    :onward => false
  }
}

// `next` stops in the call that it left from even if that's skipped, since stepping over a call has
// to come back to the same frame.
pub fn Travel.stays_in(self, frame: Int) -> Bool { @stride is :over and frame == @frame }

// Whether the innermost of these calls is in a file on the list.
pub spec fn is_skipped(trace: Trace, skips: Set<Text>, calls: [OpenCall]) -> Bool {
  calls.size > 0
    and trace.events.get(calls[0].call - 1) is some(:call(call))
    and skips.has(call.location.file)
}

// What's left of a stack from its innermost call that isn't skipped.
pub spec fn past_skipped(trace: Trace, skips: Set<Text>, calls: [OpenCall]) -> [OpenCall] {
  claim result.size <= calls.size and not is_skipped(trace, skips, result)

  if is_skipped(trace, skips, calls) { past_skipped(trace, skips, calls[1..]) } else { calls }
}

// Where a travel is complete, in terms of a replay of the trace.
pub spec fn Travel.is_destination(self, trace: Trace, skips: Set<Text>, step: Int) -> Bool {
  (before, now) = (replayed_stack(trace.events, @from), replayed_stack(trace.events, step))
  is_out = before.size > 0 and now.size <= past_skipped(trace, skips, before[1..]).size
  match @stride {
    :into => not is_skipped(trace, skips, now)
    :over => is_out or now.first()?.call == before.first()?.call
    :out => is_out
    :onward => false
  }
}

// Whether the travel goes through `step` on its way to `to`. Neither end counts.
pub spec fn Travel.passes(self, step: Int, to: Int) -> Bool {
  if @direction is :forward { @from < step < to } else { to < step < @from }
}

// Why a travel stopped. `start` and `end` mean that it ran out of trace.
pub type Stop = breakpoints(ids: List<Int>) | arrived | start | end | interrupted
