// Drives a session as talk.stet does, but without a network.
import ./debugger { Debugger }
import ./request
import ./session
import ./upload { Upload }

// Returns the reply.
pub fn send_trace(edit debugger: Debugger, trace: Str) -> Text {
  var upload = Upload.new()
  for line in trace.lines() { upload.add_line(line) }
  session.finish_upload(edit debugger, upload).trim_end()
}

pub fn loaded(trace: Str) -> Debugger {
  var debugger = Debugger.new()
  expect send_trace(edit debugger, trace) == "ok {trace.lines().size} steps"
  debugger
}

// Returns the reply's lines, with " | " between them.
pub fn ask(edit debugger: Debugger, line: Str) -> Text {
  action = session.respond(edit debugger, request.parse(line)) catch refusal {
    return refusal.line().trim_end()
  }

  :reply(reply) = action else panic("`{line}` needs a connection")
  reply.lines().join(" | ")
}

// Makes a move, and returns the lines of the notice that ends it, with " | " between them.
pub fn notice_after(edit debugger: Debugger, move: Str) -> Text {
  expect ask(edit debugger, move) == "ok traveling"
  loop {
    if session.travel_on(edit debugger) is some(notice) { return notice.lines().join(" | ") }
  }
}

// Makes a move, and returns the step where it stopped and the reason, as in "8 arrived".
pub fn stop_after(edit debugger: Debugger, move: Str) -> Text {
  notice = notice_after(edit debugger, move)
  reason = notice.cut_text(" | stopped ").1 else panic("a notice ends with a reason")
  "{debugger.step} {reason}"
}
