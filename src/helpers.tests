// Drives a session as talk.stet does, but without a network.
import ./debugger { Debugger }
import ./request
import ./session
import ./upload { Upload }

pub fn loaded(trace: Str) -> Debugger {
  var debugger = Debugger.new(), upload = Upload.new()
  for line in trace.lines() { upload.add_line(line) }
  expect session.finish_upload(edit debugger, upload) == "ok {trace.lines().size} steps\n"
  debugger
}

// Returns the reply's lines, with " | " between them.
pub fn ask(edit debugger: Debugger, line: Str) -> Text {
  action = session.respond(edit debugger, request.parse(line)) catch refusal {
    return refusal.line().trim_end()
  }

  :reply(reply) = action else panic("`{line}` needs a connection")
  reply.lines().join(" | ")
}
