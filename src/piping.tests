// Scripts that are sent whole, by a client who then closes her sending side.
import server/scenarios
import ./client { errors_in, in_brief, long_upload, pipe, send, slow_session }
import ./main { with_server }

with scenarios

const late_change = long_upload(20_000, ending: "set x 1\nline 3\n")
const long_search = "{late_change}watch x\nbreak change x\ncontinue\n"
const search_begun: List<Str> = ["ok 20003 steps", "ok", "ok breakpoint 1", "ok traveling"]

const search_stop: List<Str> = [
  "at 20002 depth 1 in main a.c:2",
  "event set x 1",
  "watch x 1",
  "stopped breakpoint 1",
]

test "a piped script gets the stop of a long travel" {
  with_server(() => {
    expect pipe(long_search).lines() == search_begun + search_stop
    expect pipe("{late_change}goto 20003\ncontinue back\n").lines().last_items(3)
      == ["ok traveling", "at 0 depth 0", "stopped start"]
    expect pipe("{long_search}print x\n").lines()
      == search_begun
        + ["error traveling only interrupt is accepted until the travel stops"]
        + search_stop
  })
}

// What a script may have in it.
table Command | lines: Str {
  onward      | "continue\n"
  back        | "continue back\n"
  out         | "finish\n"
  one_step    | "step\n"
  interrupt   | "interrupt\n"
  jump        | "goto 200\n"
  look        | "where\n"
  typo        | "wher\n"
  bad_upload  | "upload\nreturn\nend\n"
  mistyped    | "upload trace.txt\nline 2\n"
  quit        | "quit\n"
}

type Commands = List<Command> where it.size <= 10

test "closing the sending side changes no reply, and each travel gets one stop" (
  commands: Commands,
) {
  script = slow_session + commands.map(command => command.lines).join("")
  with_server(() => {
    replies = pipe(script)
    expect replies == send("open", script)

    var is_traveling = false
    for row in replies.lines() {
      if row == "ok traveling" or row.starts_with("stopped ") {
        expect is_traveling == row.starts_with("stopped ")
        is_traveling = not is_traveling
      }
    }

    expect not is_traveling
  })
}

test "a line or an upload that's unfinished when the input ends gets one error" {
  (script, error) =
    each(("upload\ncall f a:1\n", "syntax"), ("where", "syntax"), ("upload\nreturn\n", "bad_trace"))
  with_server(() => { expect in_brief(pipe(script)) == error })
}

test "wherever the input ends in a request or an upload, it gets one error and isn't carried out" {
  whole = each("where\r\n", "upload\ncall f a:1\r\nend\r\n")
  with_server(() => {
    expect pipe("").is_empty()
    for size in 1..whole.size { expect in_brief(pipe(whole[..size])) == "syntax" }
  })
}

// Ways for a script to end, and the codes of their errors while stopped and while traveling.
const endings: List<(Text, Text, Text)> = [
  ("interrupt", "syntax", "syntax"),
  ("wher", "syntax", "syntax"),
  (" ", "syntax", "syntax"),
  ("x".repeat(4096), "syntax", "syntax"),
  ("{"x".repeat(4096)}\r", "syntax", "syntax"),
  ("x".repeat(4097), "limit", "limit"),
  ("x".repeat(9000), "limit", "limit"),
  ("upload\ncall g b:1\nen", "syntax", "traveling"),
  ("upload\nreturn\nen", "bad_trace", "traveling"),
  ("upload\n{"x".repeat(9000)}", "limit", "traveling"),
  ("upload trace.txt\n", "syntax", "syntax"),
  ("upload trace.txt\ncall g b:1\nend", "syntax", "syntax"),
  ("upload trace.txt\n{" ".repeat(9000)}where", "syntax / limit", "syntax / limit"),
  ("upload trace.txt\nx{" ".repeat(9000)}where", "syntax", "syntax"),
  ("upload trace.txt\nend\nwher", "syntax / syntax", "syntax / syntax"),
  ("upload trace.txt\ninterrupt", "syntax / syntax", "syntax / syntax"),
]

test "however a script ends, it gets the errors that it earned, and its travel's stop" {
  is_traveling = each(false, true)
  start = slow_session + if is_traveling { "continue\n" } else { "" }
  with_server(() => {
    usual = send("open", start)
    for (ending, when_stopped, when_traveling) in endings {
      replies = pipe(start + ending)
      expect errors_in(replies) == if is_traveling { when_traveling } else { when_stopped }
      expect replies.lines().filter(row => not row.starts_with("error ")) == usual.lines()
    }
  })
}
