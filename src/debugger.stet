// One programmer's trace, and her position in it. The position is only a step's number. All that
// she sees there is looked up in the trace, so it can't depend on how she arrived.
import ./breakpoint { Breakpoint }
import ./refusal { refuse }
import ./syntax { Name }
import ./trace { Trace }
import ./travel { Direction, Stop, Stride, Travel }
import ./writes { Variable }

pub const max_breakpoints = 256
pub const max_watches = 256

pub data Numbered { id: Int, breakpoint: Breakpoint }

pub type Debugger {
  pub readonly trace: Trace = Trace.new(),
  pub readonly step: Int = 0,
  pub readonly travel: Travel? = none,
  pub readonly breakpoints: List<Numbered> = [],
  last_id: Int = 0,
  pub readonly watches: List<Name> = [],
}

pub fn Debugger.new() -> Debugger { Debugger {} }

pub fn Debugger.has_trace(self) -> Bool { @trace.last_step() > 0 }

pub fn Debugger.is_traveling(self) -> Bool { @travel is not none }

// Breakpoints and watches are kept, since the new trace is likely another run of the same program.
pub fn Debugger.load(edit self, take trace: Trace) {
  @step = 0
  @trace = trace
}

pub fn Debugger.go_to(edit self, step: Int) {
  if not 0 <= step <= @trace.last_step() {
    refuse(:missing, "the last step is {@trace.last_step()}")
  }

  @step = step
}

// ## Looking

// Level 0 is the innermost frame. It's there even when no call is open, for looking at globals.
pub fn Debugger.frame(self, level: Int) -> Int {
  if level == 0 { return @trace.places[@step].frame }
  caller = @trace.stack(@step).get(level) else refuse(:missing, "there's no frame {level}")
  @trace.places[caller].frame
}

pub fn Debugger.variable(self, name: Name, level: Int) -> Variable {
  @trace.resolve(name, @frame(level), @step)
}

pub fn Debugger.watch(edit self, name: Name) {
  if @watches.has(name) { return }
  if @watches.size >= max_watches { refuse(:limit, "a session can have {max_watches} watches") }
  @watches.push(name)
}

pub fn Debugger.unwatch(edit self, name: Name) {
  index = @watches.find(name) else refuse(:missing, "{name} isn't watched")
  _ = @watches.remove(index)
}

// ## Breakpoints

// Returns its id.
pub fn Debugger.add_breakpoint(edit self, take breakpoint: Breakpoint) -> Int {
  if @breakpoints.size >= max_breakpoints {
    refuse(:limit, "a session can have {max_breakpoints} breakpoints")
  }

  @last_id += 1
  @breakpoints.push(Numbered { id: @last_id, breakpoint })
  @last_id
}

pub fn Debugger.delete_breakpoint(edit self, id: Int) {
  index = @breakpoints.find_where(each => each.id == id)
    else refuse(:missing, "there's no breakpoint {id}")
  _ = @breakpoints.remove(index)
}

fn Debugger.hits_at(self, step: Int) -> List<Int> {
  @breakpoints.filter_map(each => if each.breakpoint.is_hit(@trace, step) { each.id } else { none })
}

// ## Traveling

pub fn Debugger.depart(edit self, stride: Stride, direction: Direction) {
  @travel = Travel { stride, direction, from: @step, frame: @trace.places[@step].frame }
}

// Travels at most `max_steps`, and returns why it stopped, or none if it's still traveling.
pub fn Debugger.advance(edit self, max_steps: Int) -> Stop? {
  for _ in 0..max_steps {
    if @take_step() is some(stop) {
      @travel = none
      return stop
    }
  }

  none
}

fn Debugger.take_step(edit self) -> Stop? {
  travel = @travel else panic("only a travel takes steps")
  next = @step + travel.direction.delta
  if next < 0 { return :start }
  if next > @trace.last_step() { return :end }

  @step = next
  hits = @hits_at(next)
  if not hits.is_empty() { return :breakpoints(hits) }
  if travel.has_arrived(@trace.places[next].frame) { :arrived } else { none }
}

pub fn Debugger.interrupt(edit self) {
  if not @is_traveling() { refuse(:not_traveling, "there's nothing to interrupt") }
  @travel = none
}
