// Builds a trace from the lines between `upload` and `end`.
import ./event
import ./refusal { Refusal, refuse }
import ./trace { Trace }

pub data Limits { steps: Int = 1_000_000, arguments: Int = 1_000_000, bytes: Int = 64 << 20 }

// After a bad line, the rest are dropped. The client is only told at `end`, so that it gets one
// reply, and no line of its trace is taken for a request.
pub type Upload {
  limits: Limits,
  pub readonly trace: Trace = Trace.new(),
  arguments: Int = 0,
  bytes: Int = 0,
  refusal: Refusal? = none,
}

pub fn Upload.new(limits: Limits = Limits {}) -> Upload { Upload { limits } }

pub fn Upload.is_refused(self) -> Bool { @refusal is not none }

pub fn Upload.add_line(edit self, line: [u8]) {
  // A line adds just its own event, or else the whole upload is refused.
  claim @is_refused() == ((old self).is_refused() or not (old self).can_take(line))
  claim if not @is_refused() {
    event.parse_line(line) returns next and @trace.events == old @trace.events + [next]
  }

  // It counts toward the limits once, so that it can't get a later line refused too soon.
  claim if not @is_refused() and event.parse_line(line) returns next {
    @bytes == old @bytes + line.size + 1 and @arguments == old @arguments + argument_count(next)
  }

  claim @limits == old @limits

  if not @is_refused() {
    @append(line) catch refusal { @abandon(refusal) }
  }
}

spec fn Upload.can_take(self, line: [u8]) -> Bool {
  event.parse_line(line) returns next
    and @trace.can_happen(next)
    and @bytes + line.size + 1 <= @limits.bytes
    and @trace.events.size + 1 <= @limits.steps
    and @arguments + argument_count(next) <= @limits.arguments
}

spec fn argument_count(next: event.Event) -> Int {
  if next is :call(call) { call.arguments.size } else { 0 }
}

fn Upload.append(edit self, line: [u8]) {
  @bytes += line.size + 1
  if @bytes > @limits.bytes { refuse(:limit, "a trace can have {@limits.bytes} bytes") }
  if @trace.last_step() >= @limits.steps {
    refuse(:limit, "a trace can have {@limits.steps} steps")
  }

  next = event.parse_line(line)
  if next is :call(call) { @arguments += call.arguments.size }
  if @arguments > @limits.arguments {
    refuse(:limit, "a trace can have {@limits.arguments} arguments")
  }

  @trace.append(next)
}

// Refuses the upload because of its next line, unless it's refused already.
pub fn Upload.abandon(edit self, refusal: Refusal) {
  claim @is_refused()

  if @is_refused() { return }
  @refusal = Refusal { ..refusal, message: "line {@trace.last_step() + 1}: {refusal.message}" }
  @trace = Trace.new()
}

pub fn Upload.finish(take self) -> Trace {
  if @refusal is some(refusal) { fail refusal }
  take @trace
}
