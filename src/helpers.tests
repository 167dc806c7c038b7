// Drives a session as talk.stet does, but without a network.
import ./debugger { Debugger }
import ./request
import ./session
import ./upload { Upload }

pub fn loaded(trace: Str) -> Debugger {
  var debugger = Debugger.new(), upload = Upload.new()
  for line in trace.lines() { upload.add_line(line) }
  expect session.finish_upload(edit debugger, upload) == "ok {trace.lines().size} steps\n"
  debugger
}

// Returns the reply's lines, with " | " between them.
pub fn ask(edit debugger: Debugger, line: Str) -> Text {
  action = session.respond(edit debugger, request.parse(line)) catch refusal {
    return refusal.line().trim_end()
  }

  :reply(reply) = action else panic("`{line}` needs a connection")
  reply.lines().join(" | ")
}

// Makes a move, and returns the step where it stopped and the reason, as in "8 arrived".
pub fn stop_after(edit debugger: Debugger, move: Str) -> Text {
  expect ask(edit debugger, move) == "ok traveling"
  loop {
    notice = session.travel_on(edit debugger) else continue
    last_line = notice.lines().last() else panic("a notice isn't empty")
    return "{debugger.step} {last_line.trim_prefix("stopped ")}"
  }
}
