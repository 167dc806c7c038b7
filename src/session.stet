// Carries out requests. Nothing here waits, so its tests need no network.
import ./debugger { Debugger, Numbered }
import ./refusal { Refusal, refuse }
import ./report
import ./request { Request }
import ./trace { Trace }
import ./travel { Stop }
import ./upload { Upload }

// How far a travel goes before the server looks for an interruption, if it has no breakpoints to
// test. With them it goes less far, so that a slice takes about as long.
pub const steps_per_slice = 4096

// What the connection has to do next.
pub type Action = reply(Text) | read_upload | close

pub fn respond(edit debugger: Debugger, request: Request) -> Action {
  // **Traveling.** Every request but an interruption is refused, and that ends the travel in place.
  spec was_traveling = old debugger.is_traveling()
  claim (was_traveling and request is not :interrupt) == fails Refusal { code: :traveling, .. }
  claim if was_traveling and request is :interrupt {
    succeeds and not debugger.is_traveling() and debugger.step == old debugger.step
  }

  // A refused request changes nothing, and nor does looking.
  claim if fails or request is :query(_) { identical(debugger, old debugger) }

  // No request changes the trace, and only `goto` and `failure` change the step by itself.
  claim identical(debugger.trace, old debugger.trace)
  claim if succeeds and request is :go_to(step) {
    debugger.step == step
  } else if succeeds and request is :go_to_failure {
    is_failure(debugger.trace, debugger.step)
  } else {
    debugger.step == old debugger.step
  }

  // A move sets out from the current step, in the way that was asked.
  claim if not was_traveling and request is :move(stride, direction) {
    debugger.travel is some(travel)
      and travel.stride == stride
      and travel.direction == direction
      and travel.from == debugger.step
  }

  // What she's shown is the answer to the query that she sent.
  claim if not was_traveling and request is :query(query) {
    if report.answer(debugger, query) returns text { succeeds and result == :reply(text) }
  }

  // A jump or an interruption shows where she is now, and a new breakpoint is given its own id.
  claim if succeeds and request is :go_to(_) | :go_to_failure {
    result == :reply(report.answer(debugger, :position))
  }

  claim if succeeds and request is :interrupt {
    result == :reply("ok\n{report.stop_notice(debugger, :interrupted)}")
  }

  claim if succeeds and request is :add_breakpoint(_) {
    result == :reply("ok breakpoint {debugger.last_id}\n")
  }

  // Only a move starts a travel.
  claim if succeeds and request is not :move(_, _) { not debugger.is_traveling() }

  // Only `quit` ends the session, and only `upload` has the next lines taken for a trace.
  claim if succeeds {
    (result is :close) == (request is :quit) and (result is :read_upload) == (request is :upload)
  }

  // **Breakpoints, watches and skips.** A request adds or removes just the one that it names.
  claim if succeeds { has_right_breakpoints(old debugger, request, debugger) }
  claim if succeeds { has_right_watches(old debugger, request, debugger) }
  claim if succeeds { has_right_skips(old debugger, request, debugger) }

  // And none is refused without a reason.
  claim if not was_traveling and request is not :query(_) {
    succeeds == is_possible(old debugger, request)
  }

  if debugger.is_traveling() and request is not :interrupt {
    refuse(:traveling, "only interrupt is accepted until the travel stops")
  }

  match request {
    :upload => :read_upload
    :query(query) => :reply(report.answer(debugger, query))
    :go_to(step) => {
      debugger.go_to(step)
      :reply(report.answer(debugger, :position))
    }
    :go_to_failure => {
      debugger.go_to_failure()
      :reply(report.answer(debugger, :position))
    }
    :move(stride, direction) => {
      debugger.depart(stride, direction)
      :reply("ok traveling\n")
    }
    :interrupt => {
      debugger.interrupt()
      :reply("ok\n{report.stop_notice(debugger, :interrupted)}")
    }
    :add_breakpoint(breakpoint) => :reply("ok breakpoint {debugger.add_breakpoint(breakpoint)}\n")
    :delete_breakpoint(id) => {
      debugger.delete_breakpoint(id)
      :reply("ok\n")
    }
    :watch(name) => {
      debugger.watch(name)
      :reply("ok\n")
    }
    :unwatch(name) => {
      debugger.unwatch(name)
      :reply("ok\n")
    }
    :skip(file) => {
      debugger.skip(file)
      :reply("ok\n")
    }
    :unskip(file) => {
      debugger.unskip(file)
      :reply("ok\n")
    }
    :quit => :close
  }
}

// Whether a step is the throw of the uncaught exception that was thrown last.
spec fn is_failure(trace: Trace, step: Int) -> Bool {
  trace.is_uncaught(step) and every other: Int {
    if trace.is_uncaught(other) { other <= step }
  }
}

spec fn has_right_breakpoints(before: Debugger, request: Request, after: Debugger) -> Bool {
  if request is :add_breakpoint(breakpoint) {
    return after.last_id == before.last_id + 1
      and after.breakpoints == before.breakpoints + [Numbered { id: after.last_id, breakpoint }]
  }

  after.last_id == before.last_id
    and if request is :delete_breakpoint(id) {
      after.breakpoints == before.breakpoints.filter(each => each.id != id)
    } else {
      after.breakpoints == before.breakpoints
    }
}

spec fn has_right_watches(before: Debugger, request: Request, after: Debugger) -> Bool {
  match request {
    :watch(name) if not before.watches.has(name) => after.watches == before.watches + [name]
    :unwatch(name) => after.watches == before.watches.filter(each => each != name)
    else => after.watches == before.watches
  }
}

spec fn has_right_skips(before: Debugger, request: Request, after: Debugger) -> Bool {
  (earlier, now) = (before.skips.keys(), after.skips.keys())
  match request {
    :skip(file) if not before.skips.has(file) => now == earlier + [file]
    :unskip(file) => now == earlier.filter(each => each != file)
    else => now == earlier
  }
}

// Whether a stopped session can carry out a request. The limits are those in README.md.
spec fn is_possible(debugger: Debugger, request: Request) -> Bool {
  match request {
    :go_to(step) => 0 <= step <= debugger.trace.events.size
    :go_to_failure => any thrown: Int { debugger.trace.is_uncaught(thrown) }
    :interrupt => false
    :add_breakpoint(_) => debugger.breakpoints.size < 256
    :delete_breakpoint(id) => any each in debugger.breakpoints { each.id == id }
    :watch(name) => debugger.watches.has(name) or debugger.watches.size < 256
    :unwatch(name) => debugger.watches.has(name)
    :skip(file) => debugger.skips.has(file) or debugger.skips.size < 256
    :unskip(file) => debugger.skips.has(file)
    :upload | :query(_) | :move(_, _) | :quit => true
  }
}

// Returns the reply.
pub fn finish_upload(edit debugger: Debugger, take upload: Upload) -> Text {
  claim if (old upload).is_refused() {
    identical(debugger, old debugger)
  } else {
    debugger.step == 0 and debugger.trace.events == (old upload).trace.events
  }

  // Breakpoints, watches and skips stay.
  claim debugger.breakpoints == old debugger.breakpoints
    and debugger.last_id == old debugger.last_id
  claim debugger.watches == old debugger.watches
  claim identical(debugger.skips, old debugger.skips)

  trace = upload.finish() catch refusal { return refusal.line() }
  debugger.load(trace)
  "ok {debugger.trace.last_step()} steps\n"
}

// Takes a travel one slice further, and returns the notice to send if it stopped.
pub fn travel_on(edit debugger: Debugger) -> Text? {
  require debugger.is_traveling()

  // She's told of a stop just when the travel ends, and is given the right reason.
  claim succeeds and (result is none) == debugger.is_traveling()
  claim if succeeds and result is some(notice) and old debugger.travel is some(travel) {
    any stop: Stop {
      debugger.is_right_stop(travel, stop) and notice == report.stop_notice(debugger, stop)
    }
  }

  claim if succeeds and result is none { debugger.is_still_on(old debugger.travel) }

  // **A slice** always gets somewhere, and an interruption never waits for more than 4,096 tests
  // and one more step.
  claim debugger.step != old debugger.step or not debugger.is_traveling()
  claim ((debugger.step - old debugger.step).abs() - 1) * tests_per_step(old debugger.breakpoints)
    < 4096

  work_per_step = 1 + debugger.breakpoints.sum(each => each.breakpoint.work())
  stop = try debugger.advance(steps_per_slice.ceil_div(work_per_step))
  report.stop_notice(debugger, stop)
}

// At each step, a travel may test whether it has arrived, each breakpoint, and each comparison.
spec fn tests_per_step(breakpoints: [Numbered]) -> Int {
  1 + breakpoints.sum(each => match each.breakpoint.condition {
    some(required) => 1 + required.alternatives.sum(group => group.size)
    none => 1
  })
}
