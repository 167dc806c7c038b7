// The ways to move through a trace, and where each of them is headed.

pub table Direction | delta: Int {
  forward           | 1
  backward          | -1
}

pub type Stride = into | over | out | onward

// A move that's under way. `frame` is the one that was running at the step `from`. `leaving` begins
// as that too, and then is the last skipped call that the move would have ended in.
pub data Travel { stride: Stride, direction: Direction, from: Int, frame: Int, leaving: Int }

// Whether the travel is complete at a step where `frame` is running, unless that's skipped. Frames
// are numbered in the order of their calls, so until a frame is left, in either direction, a
// greater one is inside a call that was made from it, and the first lesser one is its caller.
pub fn Travel.may_end_in(self, frame: Int) -> Bool {
  match @stride {
    :into => true
    :over => frame < @leaving or frame == @frame
    :out => frame < @leaving
    :onward => false
  }
}

// `next` stops in the call that it left from even if that's skipped, since stepping over a call has
// to come back to the same frame.
pub fn Travel.stays_in(self, frame: Int) -> Bool { @stride is :over and frame == @frame }

// Why a travel stopped. `start` and `end` mean that it ran out of trace.
pub type Stop = breakpoints(ids: List<Int>) | arrived | start | end | interrupted
