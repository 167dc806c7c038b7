// Carries out requests. Nothing here waits, so its tests need no network.
import ./debugger { Debugger }
import ./report
import ./request { Request }
import ./upload { Upload }

// What the connection has to do next.
pub type Action = reply(Text) | read_upload | close

pub fn respond(edit debugger: Debugger, request: Request) -> Action {
  match request {
    :upload => :read_upload
    :query(query) => :reply(report.answer(debugger, query))
    :go_to(step) => {
      debugger.go_to(step)
      :reply(report.answer(debugger, :position))
    }
    :quit => :close
  }
}

// Returns the reply.
pub fn finish_upload(edit debugger: Debugger, take upload: Upload) -> Text {
  trace = upload.finish() catch refusal { return refusal.line() }
  debugger.load(trace)
  "ok {debugger.trace.last_step()} steps\n"
}
