// A recorded run. Step n is the moment just after its nth event, and step 0 is before the first.
//
// A frame is identified by the step of the call that opened it, which tells recursive calls apart.
// So a frame's caller is whichever frame was running one step before that.
import ./event { Call, Event }
import ./refusal { refuse }

// The frame that's "running" while no call is open.
pub const outside = 0

// Where the program is at one step.
pub data Place { frame: Int, depth: Int, line: Int }

pub type Trace {
  pub readonly events: List<Event> = [],
  pub readonly places: List<Place> = [Place { frame: outside, depth: 0, line: 0 }],  // by step
}

pub fn Trace.new() -> Trace { Trace {} }

pub fn Trace.last_step(self) -> Int { @events.size }

pub fn Trace.append(edit self, take event: Event) {
  before = @places[@last_step()]
  if before.frame == outside and event is not :call(_) { refuse(:bad_trace, "no call is open") }

  @places.push(match event {
    :call(call) => Place {
      frame: @last_step() + 1,
      depth: before.depth + 1,
      line: call.location.line,
    }
    :line(line) => Place { ..before, line }
    :returned => @places[before.frame - 1]
  })

  @events.push(event)
}

pub fn Trace.call_of(self, frame: Int) -> read Call {
  :call(call) = @events[frame - 1] else panic("a frame is the step of a call")
  call.value
}

// Returns the frames that are open at `step`, innermost first. Each is given as the latest step at
// which it was running, whose place has both the frame and its line.
pub fn Trace.stack(self, step: Int) -> List<Int> {
  var steps = List<Int>(), at = step
  while @places[at].frame != outside {
    steps.push(at)
    at = @places[at].frame - 1
  }

  steps
}
