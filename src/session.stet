// Carries out requests. Nothing here waits, so its tests need no network.
import ./debugger { Debugger }
import ./refusal { refuse }
import ./report
import ./request { Request }
import ./upload { Upload }

// How far a travel goes before the server looks for an interruption, if it has no breakpoints to
// test. With them it goes less far, so that a slice takes about as long.
pub const steps_per_slice = 4096

// What the connection has to do next.
pub type Action = reply(Text) | read_upload | close

pub fn respond(edit debugger: Debugger, request: Request) -> Action {
  if debugger.is_traveling() and request is not :interrupt {
    refuse(:traveling, "only interrupt is accepted until the travel stops")
  }

  match request {
    :upload => :read_upload
    :query(query) => :reply(report.answer(debugger, query))
    :go_to(step) => {
      debugger.go_to(step)
      :reply(report.answer(debugger, :position))
    }
    :move(stride, direction) => {
      debugger.depart(stride, direction)
      :reply("ok traveling\n")
    }
    :interrupt => {
      debugger.interrupt()
      :reply("ok\n{report.stop_notice(debugger, :interrupted)}")
    }
    :add_breakpoint(breakpoint) => :reply("ok breakpoint {debugger.add_breakpoint(breakpoint)}\n")
    :delete_breakpoint(id) => {
      debugger.delete_breakpoint(id)
      :reply("ok\n")
    }
    :watch(name) => {
      debugger.watch(name)
      :reply("ok\n")
    }
    :unwatch(name) => {
      debugger.unwatch(name)
      :reply("ok\n")
    }
    :quit => :close
  }
}

// Returns the reply.
pub fn finish_upload(edit debugger: Debugger, take upload: Upload) -> Text {
  trace = upload.finish() catch refusal { return refusal.line() }
  debugger.load(trace)
  "ok {debugger.trace.last_step()} steps\n"
}

// Takes a travel one slice further, and returns the notice to send if it stopped.
pub fn travel_on(edit debugger: Debugger) -> Text? {
  work_per_step = 1 + debugger.breakpoints.sum(each => each.breakpoint.work())
  stop = try debugger.advance(steps_per_slice.ceil_div(work_per_step))
  report.stop_notice(debugger, stop)
}
