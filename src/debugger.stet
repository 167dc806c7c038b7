// One programmer's trace, and her position in it. The position is only a step's number. All that
// she sees there is looked up in the trace, so it can't depend on how she arrived.
import ./refusal { refuse }
import ./syntax { Name }
import ./trace { Trace, Variable }

pub type Debugger { pub readonly trace: Trace = Trace.new(), pub readonly step: Int = 0 }

pub fn Debugger.new() -> Debugger { Debugger {} }

pub fn Debugger.has_trace(self) -> Bool { @trace.last_step() > 0 }

pub fn Debugger.load(edit self, take trace: Trace) {
  @step = 0
  @trace = trace
}

pub fn Debugger.go_to(edit self, step: Int) {
  if not 0 <= step <= @trace.last_step() {
    refuse(:missing, "the last step is {@trace.last_step()}")
  }

  @step = step
}

// Level 0 is the innermost frame. It's there even when no call is open, for looking at globals.
pub fn Debugger.frame(self, level: Int) -> Int {
  if level == 0 { return @trace.places[@step].frame }
  caller = @trace.stack(@step).get(level) else refuse(:missing, "there's no frame {level}")
  @trace.places[caller].frame
}

pub fn Debugger.variable(self, name: Name, level: Int) -> Variable {
  @trace.resolve(name, @frame(level), @step)
}
