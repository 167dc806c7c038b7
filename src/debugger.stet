// One programmer's trace, and her position in it. The position is only a step's number. All that
// she sees there is looked up in the trace, so it can't depend on how she arrived.
import ./refusal { refuse }
import ./trace { Trace }

pub type Debugger { pub readonly trace: Trace = Trace.new(), pub readonly step: Int = 0 }

pub fn Debugger.new() -> Debugger { Debugger {} }

pub fn Debugger.has_trace(self) -> Bool { @trace.last_step() > 0 }

pub fn Debugger.load(edit self, take trace: Trace) {
  @step = 0
  @trace = trace
}

pub fn Debugger.go_to(edit self, step: Int) {
  if not 0 <= step <= @trace.last_step() {
    refuse(:missing, "the last step is {@trace.last_step()}")
  }

  @step = step
}
