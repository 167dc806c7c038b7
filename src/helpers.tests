// Drives a session as talk.stet does, but without a network.
import ./debugger { Debugger }
import ./request
import ./session
import ./upload { Upload }

// A run that handles one exception, and dies of another after a cleanup and a rethrow.
pub const failed_run = """
  call main a:1
  call get a:10 k="x"
  throw KeyError "x"
  unwind
  catch
  line 2
  call div a:20 n=1
  line 21
  call div a:20 n=0
  throw Zero "by 0"
  unwind
  call close a:30
  return
  unwind
  catch
  rethrow 10
  unwind
  """

// The rows of those two exceptions.
pub const handled_row = `exception 3 caught 5 KeyError "x"`
pub const fatal_row = `exception 10 uncaught Zero "by 0"`

// Returns the reply.
pub fn send_trace(edit debugger: Debugger, trace: Str) -> Text {
  var upload = Upload.new()
  for line in trace.lines() { upload.add_line(line) }
  session.finish_upload(edit debugger, upload).trim_end()
}

pub fn loaded(trace: Str) -> Debugger {
  var debugger = Debugger.new()
  expect send_trace(edit debugger, trace) == "ok {trace.lines().size} steps"
  debugger
}

// A session with that trace, which skips these files. They have commas between them.
pub fn skipping(files: Str, trace: Str) -> Debugger {
  var debugger = loaded(trace)
  for file in files.split(',') { expect ask(edit debugger, "skip {file}") == "ok" }

  debugger
}

// Returns the reply's lines, with " | " between them.
pub fn ask(edit debugger: Debugger, line: Str) -> Text {
  action = session.respond(edit debugger, request.parse(line)) catch refusal {
    return refusal.line().trim_end()
  }

  :reply(reply) = action else panic("`{line}` needs a connection")
  reply.lines().join(" | ")
}

// Makes a move, and returns the lines of the notice that ends it, with " | " between them.
pub fn notice_after(edit debugger: Debugger, move: Str) -> Text {
  expect ask(edit debugger, move) == "ok traveling"
  loop {
    if session.travel_on(edit debugger) is some(notice) { return notice.lines().join(" | ") }
  }
}

// Makes a move, and returns the step where it stopped and the reason, as in "8 arrived".
pub fn stop_after(edit debugger: Debugger, move: Str) -> Text {
  notice = notice_after(edit debugger, move)
  reason = notice.cut_text(" | stopped ").1 else panic("a notice ends with a reason")
  "{debugger.step} {reason}"
}

// The same, for a move that sets out from that step.
pub fn stop_from(edit debugger: Debugger, from: Int, move: Str) -> Text {
  _ = ask(edit debugger, "goto {from}")
  stop_after(edit debugger, move)
}
