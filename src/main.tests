// These tests run the real main on a simulated network and clock.
import tasks
import server/scenarios { checkpoint, send_sigterm, wait, write_bytes }
import ./client {
  errors_in, in_brief, long_upload, on_line_2, pipe, run_script, send, slow_session, too_long,
  upload_long_trace,
}
import ./session { steps_per_slice }

with scenarios

fn with_server(scenario: fn()) {
  scenarios.run(main, settings: ["--listen", "127.0.0.1:8090"], scenario)
}

test "an upload gets one reply, at its end" {
  with_server(() => {
    expect send("a", "upload\r\ncall main a.c:1\r\nli") == ""
    expect send("a", "ne 2\r\nend\r\n") == "ok 2 steps\n"
    expect send("a", "upload\nreturn\nupload\nend\n") == "error bad_trace line 1: no call is open\n"
    expect send("a", "upload\n{"x".repeat(9000)}\nend\n")
      == "error limit line 1: a line can have 4096 bytes\n"
  })
}

test "a bad upload is told of its first bad line, even if a later one is too long" {
  with_server(() => {
    expect send("a", "upload\ncall f a.c:1\nreturn\nreturn\n{"x".repeat(9000)}\n  end \nwhere\n")
      == "error bad_trace line 3: no call is open\nat 0 depth 0\nok\n"
  })
}

test "a stranger's line closes the connection" {
  with_server(() => {
    reply = write_bytes("a", "HELO there\nupload\nend\n", 1s)
    expect reply.bytes().starts_with("error unknown ")
    expect reply.is_closed()
  })
}

test "a stranger's line closes the connection even if it can't be split into words" {
  with_server(() => {
    line = each(concat([[0xff, 0xfe]]), concat([[0, 1], "ping"]), concat([`{"id: 1}`]))
    reply = write_bytes("a", concat([line, "\nwhere\n"]), 1s)
    expect reply.bytes().starts_with("error unknown ") and reply.is_closed()
  })
}

test "a mistyped request doesn't close the connection, even without a trace" {
  with_server(() => {
    expect send("a", "\tbreak\tcall \"f\nwhere\n")
      == "error syntax a quote isn't closed\nat 0 depth 0\nok\n"
  })
}

test "a mistake or a bad upload doesn't cost a programmer her session" {
  with_server(() => {
    expect send("a", "upload\ncall main a.c:1\nend\ngoto 1\n").ends_with("\nok\n")
    position = send("a", "where\n")
    expect send("a", "wher\n").starts_with("error unknown ")
    expect send("a", "{"x".repeat(9000)}\n") == too_long
    expect send("a", "upload\ncall f b.c:1\njump\nend\n").starts_with("error syntax line 2: ")
    expect send("a", "where\n") == position

    reply = write_bytes("a", "quit\n", 1s)
    expect reply.bytes() == "ok bye\n" and reply.is_closed()
  })
}

test "a mistake doesn't cost her the breakpoints after she has uploaded an empty trace" {
  with_server(() => {
    _ = send("a", "upload\ncall main a.c:1\nend\nbreak call main\nupload\nend\n")
    expect send("a", "wher\nbreakpoints\n")
      .ends_with("\nbreakpoint 1 call main\nok 1 breakpoints\n")
  })
}

test "a new trace starts at step 0, and keeps the breakpoints" {
  with_server(() => {
    _ = send("a", "upload\ncall f a.c:1\nline 2\nend\nbreak call g\ngoto 2\n")
    expect send("a", "upload\ncall g b.c:5\nend\ncontinue\n")
      == "ok 1 steps\nok traveling\nat 1 depth 1 in g b.c:5\nevent call g b.c:5\nstopped breakpoint 1\n"
  })
}

test "a new trace keeps the watches" {
  with_server(() => {
    _ = send("a", "watch x\nupload\ncall f a.c:1 x=1\nend\nwatch ::y\n")
    expect send("a", "upload\ncall g b.c:5 x=2\nend\ngoto 1\n")
      == "ok 1 steps\nat 1 depth 1 in g b.c:5\nevent call g b.c:5 x=2\nwatch x 2\nwatch ::y unset\nok\n"
  })
}

test "an upload that's cut off affects nobody else" {
  with_server(() => {
    expect send("a", "upload\ncall f a.c:1\nend\n") == "ok 1 steps\n"
    expect send("b", "upload\ncall g b.c:1\nli") == ""
    scenarios.close("b")
    expect send("a", "goto 1\n") == "at 1 depth 1 in f a.c:1\nevent call f a.c:1\nok\n"
  })
}

test "a client with a trace may be silent for hours, even in the middle of an upload" {
  with_server(() => {
    for name in ["thinker", "stalled"] {
      expect send(name, "upload\ncall main a.c:1\nend\n") == "ok 1 steps\n"
    }

    expect send("stalled", "upload\ncall main a.c:1\n") == ""
    expect send("stranger", "where\n") == "at 0 depth 0\nok\n"
    wait(2m)
    expect send("stranger", "") == "bye idle\n"
    wait(7h)
    expect send("stalled", "") == ""
    expect send("thinker", "where\n") == "at 0 depth 0\nok\n"
    wait(9h)
    expect send("thinker", "") == "bye idle\n"
    expect send("stalled", "") == "bye idle\n"
  })
}

// She has a trace and a breakpoint, and her recorder pauses in the middle of the next upload.
fn pause_second_upload() {
  _ = send("a", "upload\ncall f a:1\nset x 1\nend\nbreak change x\ngoto 2\n")
  expect send("a", "upload\ncall g b:1\n") == ""
  wait(7h)
}

test "a pause in an upload costs her neither the new trace nor her breakpoints" {
  with_server(() => {
    pause_second_upload()
    expect send("a", "set x 5\nline 2\nend\n") == "ok 3 steps\n"
    expect send("a", "continue\n")
      == "ok traveling\nat 2 depth 1 in g b:1\nevent set x 5\nstopped breakpoint 1\n"
  })
}

test "a pause in a bad upload, or in a request, doesn't cost her the old trace" {
  with_server(() => {
    pause_second_upload()
    rows = send("a", "oops\nend\n").lines()
    expect rows.size == 1 and rows[0].starts_with("error syntax line 2: ")
    expect send("a", "print") == ""
    wait(7h)
    expect send("a", " x\n") == "ok 1\n"
  })
}

test "a first upload may pause for 8 hours, but an empty one earns no more time" {
  with_server(() => {
    for name in ["slow", "gone"] { expect send(name, "upload\ncall f a:1\n") == "" }
    wait(7h)
    expect send("slow", "end\n") == "ok 1 steps\n"
    wait(2h)
    expect send("gone", "") == "bye idle\n"

    expect send("empty", "upload\nend\n") == "ok 0 steps\n"
    wait(2m)
    expect send("empty", "") == "bye idle\n"
  })
}

// A session, in parts. Each has how long the client may be silent after any byte of it.
const allowed_silences: List<(Text, Duration)> = [
  ("watch x\nupload trace.txt\nline 2\nend\nupload", 1m),
  ("\nend", 8h),
  ("\nwhere\nupload", 1m),
  ("\njump\nline 2\nend", 8h),
  ("\nwhere\nupload\r", 1m),
  ("\ncall f a:1 x=1\r\nend\nstep\nupload x\nreturn\nend\nprint x\nupload\nend\nwhere\n", 8h),
]

test "wherever a client pauses, it changes nothing within her limit, and gets a goodbye past it" {
  pause = each(55s, 65s, 8h - 5s, 8h + 5s)
  script = allowed_silences.map(((text, _)) => text).join("")
  limits = allowed_silences.flat_map(((text, limit)) => List.filled(text.size, limit))
  with_server(() => {
    unpaused = send("unpaused", script)
    early_replies = tasks.map_index(script.size, at => send("client-{at}", script[..at + 1]))
    wait(pause)
    _ = tasks.map_index(script.size, at => {
      if pause < limits[at] {
        expect early_replies[at] + send("client-{at}", script[at + 1..]) == unpaused
      } else {
        expect send("client-{at}", "") == "bye idle\n"
      }
    })
  })
}

// A scene has no memory limit, so main would never be full.
fn serve_one_client() -> u8 {
  _ = listener.serve(
    "127.0.0.1",
    8090,
    listener.Options { ..talk.options, max_connections: 1 },
    _ => {},
    connection => talk.handle_connection(edit connection),
    talk.send_goodbye,
  )
  0
}

// What a client sends between her pauses, and her last reply.
const paused_sessions: List<(List<Text>, Text)> = [
  (["upload\n", "call f", " a:1\n", "end\n"], "ok 1 steps\n"),
  (["upload\ncall f a:1\nend\npr", "int", " x", "\n"], "ok unset\n"),
  (["upload\ncall f a:1\nend\n{"x".repeat(9000)}", "x", "x", "\n"], too_long),
]

test "pauses don't add up, and don't cost her a place on a server that's full" {
  (parts, reply) = each(paused_sessions)
  scenarios.run(serve_one_client, () => {
    for at, text in parts[..parts.size - 1] {
      _ = send("a", text)
      wait(7h)
      expect send("newcomer-{at}", "where\n") == "bye full\n"
    }

    expect send("a", parts[parts.size - 1]) == reply
  })
}

test "whatever she uploads, a typo never ends her session, and nor does a pause after a trace" {
  bodies = ["call main a.c:1\n", "", "jump\n"]
  uploads = [each(bodies), each(bodies), each(bodies)]
  has_had_trace = uploads.has(bodies[0])
  is_mistaken = each(false, true)
  with_server(() => {
    expect send("a", "watch x\n") == "ok\n"
    for body in uploads { _ = send("a", "upload\n{body}end\n") }
    if is_mistaken { _ = send("a", "wher\n") } else { wait(2m) }
    expect (send("a", "unwatch x\n") == "ok\n") == (is_mistaken or has_had_trace)
  })
}

test "a long travel refuses other requests, and can be interrupted" {
  with_server(() => {
    _ = upload_long_trace("a")
    position = on_line_2(2 * steps_per_slice)
    expect send("a", "continue\nstack\ninterrupt\nwhere\n")
      == "ok traveling\nerror traveling only interrupt is accepted until the travel stops\n"
        + "ok\n{position}stopped interrupted\n{position}ok\n"
  })
}

test "a step through a long skipped call is one travel, and can be interrupted" {
  with_server(() => {
    last_step = upload_long_trace("a")
    expect send("a", "skip a.c\nstep\nunskip a.c\ninterrupt\n")
      == "ok\nok traveling\nerror traveling only interrupt is accepted until the travel stops\n"
        + "ok\n{on_line_2(2 * steps_per_slice)}stopped interrupted\n"
    expect send("a", "step\n") == "ok traveling\n{on_line_2(last_step)}stopped end\n"
    expect send("b", "skips\n") == "ok 0 files\n"
  })
}

test "half of a request doesn't hold up a travel" {
  with_server(() => {
    position = on_line_2(upload_long_trace("a"))
    expect send("a", "continue\nwhe") == "ok traveling\n{position}stopped end\n"
    expect send("a", "re\n") == "{position}ok\n"
  })
}

test "a line that's too long is refused during a travel, which can still be interrupted" {
  with_server(() => {
    _ = upload_long_trace("a")
    reply = send("a", "continue\n{"x".repeat(4097)}\ninterrupt\n")
    expect reply.starts_with("ok traveling\n{too_long}ok\nat ")
    expect reply.ends_with("\nstopped interrupted\n")
  })
}

test "half of a line that's too long doesn't hold up a travel, and no part of it is a request" {
  with_server(() => {
    position = on_line_2(upload_long_trace("a"))
    padding = " ".repeat(each(4092, 4097, 4098, 4099, 20_000))
    expect send("a", "continue\n{padding}") == "ok traveling\n{position}stopped end\n"
    expect send("a", "where\r\nwhere\n") == "{too_long}{position}ok\n"
  })
}

test "a line can have 4,096 bytes and its ending, even in two parts during a travel" {
  with_server(() => {
    position = on_line_2(upload_long_trace("a"))
    longest = "where".pad_start(4096)
    expect send("a", "continue\n{longest}\r") == "ok traveling\n{position}stopped end\n"
    expect send("a", "\n{longest}\n {longest}\n") == "{position}ok\n{position}ok\n{too_long}"
  })
}

test "a client with a trace has 8 hours to finish a line, even one that it began during a travel" {
  with_server(() => {
    position = on_line_2(upload_long_trace("a"))
    unfinished = each("whe", "x".repeat(9000))
    expect send("a", "continue\n{unfinished}") == "ok traveling\n{position}stopped end\n"
    wait(8h - 10s)
    expect send("a", "") == ""
    wait(20s)
    expect send("a", "") == "bye idle\n"
  })
}

// What a file that's uploaded may have in it.
table Content | line: Str {
  call        | "call g b.c:1 x=1"
  indented    | "  line 2"
  write       | `set ::x "end"`
  leave       | "return"
  blank       | ""
  prose       | "Traceback (most recent call last):"
  unclosed    | `set x "`
}

type Piece = content(Content) | overlong
type Pieces = List<Piece> where it.size <= 20

fn body_of(pieces: [Piece]) -> Text {
  lines = pieces.map(piece => match piece {
    :content(content) => "{content.line}\n"
    :overlong => "{"x".repeat(9000)}\n"
  })

  lines.join("")
}

// Each way for an upload to be refused, and how its reply begins.
const refused_uploads: List<(Text, Text)> = [
  ("continue\nupload\n", "error traveling "),
  ("upload trace.txt\n", "error syntax "),
  ("upload \"trace.txt\n", "error syntax "),
  ("upload\njump\n", "error syntax line 1: "),
]

test "a refused upload gets one reply, whatever is in it, and the session goes on" (
  pieces: Pieces,
) {
  with_server(() => {
    last_step = upload_long_trace("a")
    for (start, refusal) in refused_uploads {
      _ = send("a", "goto 2\n")
      reply = send("a", "{start}{body_of(pieces)}end\n")
      is_travel = start.starts_with("continue")
      position = on_line_2(if is_travel { last_step } else { 2 })
      (error, rest) = reply.trim_prefix("ok traveling\n").cut('\n')
      expect error.starts_with(refusal)
      expect rest == if is_travel { "{position}stopped end\n" } else { "" }
      expect send("a", "line 2\n").starts_with("error unknown ")
      expect send("a", "where\n") == "{position}ok\n"
    }
  })
}

test "someone who is refused an upload can go on without sending its end" {
  with_server(() => {
    _ = upload_long_trace("a")
    expect send("a", "continue\nupload\ncall g b.c:1\ninterrupt\n")
      .ends_with("stops\nok\n{on_line_2(2 * steps_per_slice)}stopped interrupted\n")
    expect send("a", "upload trace.txt\ngoto\n")
      == "error syntax expected upload\nerror syntax expected goto STEP\n"
    expect send("a", "wher\n").starts_with("error unknown ")
  })
}

const short_upload = "upload / call main app:1 / end"
const at_start = "at 0 depth 0 / ok"

test "a request that's too long ends the dropping of a refused upload, and an event doesn't" {
  long = "f".repeat(5000)
  with_server(() => {
    expect run_script("a", "{short_upload} / upload x / break call {long} / wehre / where")
      == "ok 1 steps / syntax / limit / unknown / {at_start}"
    expect run_script("b", "{short_upload} / upload x / call {long} a:1 / oops / end / where")
      == "ok 1 steps / syntax / {at_start}"
  })
}

test "a misspelled upload gets one error, and she keeps her session" {
  start = each("uplaod / ", "Upload / ", "")
  trace = "call main app:1 / {List.filled_by(1000, n => "set total {n}").join(" / ")} / end"
  with_server(() => {
    expect run_script("a", "{short_upload} / break call main / {start}{trace} / breakpoints")
      == "ok 1 steps / ok breakpoint 1 / unknown / breakpoint 1 call main / ok 1 breakpoints"
  })
}

test "typos still get their replies" {
  with_server(() => {
    expect run_script("a", "{short_upload} / wehre / wher / where")
      == "ok 1 steps / unknown / unknown / {at_start}"
    lines = "uplaod / call f a:1 /   line 2 / oops / return / end / line 3"
    expect run_script("b", "{short_upload} / {lines} / where")
      == "ok 1 steps / unknown / unknown / unknown / {at_start}"
  })
}

test "a slip before her first trace is only refused" {
  with_server(() => {
    expect run_script("a", "skip a / break call f /  / wach x / {short_upload} / skips")
      == "ok / ok breakpoint 1 / unknown / unknown / ok 1 steps / skip a / ok 1 files"
    expect run_script("b", "upload / line 1 / end / help / where")
      == "bad_trace / unknown / {at_start}"
  })
}

test "before any request, a blank line is only refused, and any other closes the connection" {
  (script, replies, is_closed) = each(
    ("\nwhere\n", "unknown / {at_start}", false),
    ("hello\nwhere\n", "unknown", true),
    ("\nhello\nwhere\n", "unknown / unknown", true),
  )
  with_server(() => {
    reply = write_bytes("a", script, 1s)
    expect in_brief(reply.bytes().utf8_lossy()) == replies
    expect reply.is_closed() == is_closed
  })
}

const late_change = long_upload(20_000, ending: "set x 1\nline 3\n")
const long_search = "{late_change}watch x\nbreak change x\ncontinue\n"
const search_begun: List<Str> = ["ok 20003 steps", "ok", "ok breakpoint 1", "ok traveling"]

const search_stop: List<Str> = [
  "at 20002 depth 1 in main a.c:2",
  "event set x 1",
  "watch x 1",
  "stopped breakpoint 1",
]

test "a piped script gets the stop of a long travel" {
  with_server(() => {
    expect pipe(long_search).lines() == search_begun + search_stop
    expect pipe("{late_change}goto 20003\ncontinue back\n").lines().last_items(3)
      == ["ok traveling", "at 0 depth 0", "stopped start"]
    expect pipe("{long_search}print x\n").lines()
      == search_begun
        + ["error traveling only interrupt is accepted until the travel stops"]
        + search_stop
  })
}

test "a line or an upload that's unfinished when the input ends gets one error" {
  (script, error) =
    each(("upload\ncall f a:1\n", "syntax"), ("where", "syntax"), ("upload\nreturn\n", "bad_trace"))
  with_server(() => { expect in_brief(pipe(script)) == error })
}

// What a script may have in it.
table Command | lines: Str {
  onward      | "continue\n"
  back        | "continue back\n"
  out         | "finish\n"
  one_step    | "step\n"
  interrupt   | "interrupt\n"
  jump        | "goto 200\n"
  look        | "where\n"
  typo        | "wher\n"
  bad_upload  | "upload\nreturn\nend\n"
  mistyped    | "upload trace.txt\nline 2\n"
  quit        | "quit\n"
}

type Commands = List<Command> where it.size <= 10

test "closing the sending side changes no reply, and each travel gets one stop" (
  commands: Commands,
) {
  script = slow_session + commands.map(command => command.lines).join("")
  with_server(() => {
    replies = pipe(script)
    expect replies == send("open", script)

    var is_traveling = false
    for row in replies.lines() {
      if row == "ok traveling" or row.starts_with("stopped ") {
        expect is_traveling == row.starts_with("stopped ")
        is_traveling = not is_traveling
      }
    }

    expect not is_traveling
  })
}

test "wherever the input ends in a request or an upload, it gets one error and isn't carried out" {
  whole = each("where\r\n", "upload\ncall f a:1\r\nend\r\n")
  with_server(() => {
    expect pipe("").is_empty()
    for size in 1..whole.size { expect in_brief(pipe(whole[..size])) == "syntax" }
  })
}

// Ways for a script to end, and the codes of their errors while stopped and while traveling.
const endings: List<(Text, Text, Text)> = [
  ("interrupt", "syntax", "syntax"),
  ("wher", "syntax", "syntax"),
  (" ", "syntax", "syntax"),
  ("x".repeat(4096), "syntax", "syntax"),
  ("{"x".repeat(4096)}\r", "syntax", "syntax"),
  ("x".repeat(4097), "limit", "limit"),
  ("x".repeat(9000), "limit", "limit"),
  ("upload\ncall g b:1\nen", "syntax", "traveling"),
  ("upload\nreturn\nen", "bad_trace", "traveling"),
  ("upload\n{"x".repeat(9000)}", "limit", "traveling"),
  ("upload trace.txt\n", "syntax", "syntax"),
  ("upload trace.txt\ncall g b:1\nend", "syntax", "syntax"),
  ("upload trace.txt\n{" ".repeat(9000)}where", "syntax / limit", "syntax / limit"),
  ("upload trace.txt\nx{" ".repeat(9000)}where", "syntax", "syntax"),
  ("upload trace.txt\nend\nwher", "syntax / syntax", "syntax / syntax"),
  ("upload trace.txt\ninterrupt", "syntax / syntax", "syntax / syntax"),
]

test "however a script ends, it gets the errors that it earned, and its travel's stop" {
  is_traveling = each(false, true)
  start = slow_session + if is_traveling { "continue\n" } else { "" }
  with_server(() => {
    usual = send("open", start)
    for (ending, when_stopped, when_traveling) in endings {
      replies = pipe(start + ending)
      expect errors_in(replies) == if is_traveling { when_traveling } else { when_stopped }
      expect replies.lines().filter(row => not row.starts_with("error ")) == usual.lines()
    }
  })
}

// The server holds about 4 KB of a line, so some of these sizes cut through the first word.
const indents = [0, 2, 4094, 9000]
const tail_sizes = [0, 4091, 4092, 4093, 4094, 4095, 4096, 4097, 4098, 20_000]

test "after an upload that's refused at once, just the lines that name a request are answered" {
  (start, refusal) = each(("upload x\n", "syntax"), ("continue\nupload\n", "traveling"))
  (word, is_request) = each(("goto", true), ("gotos", false), ("xgoto", false), ("call", false))
  ending = each("\n", "")
  with_server(() => {
    for indent in indents {
      for tail_size in tail_sizes {
        line = " ".repeat(indent) + word + " goto".repeat(4000).first_bytes(tail_size)
        answer = if line.size > 4096 { "limit" } else { "syntax" }
        expect errors_in(pipe(slow_session + start + line + ending))
          == if is_request { "{refusal} / {answer}" } else { refusal }
      }
    }
  })
}

// What a line begins with, or is.
type Role = request | event | end | other

// Lines that a client may send. `reply` is what each gets if it isn't dropped.
table Line     | role: Role | reply: Str   | sent: Text {
  query        | :request   | "ok 0 files" | " skips"
  bad_query    | :request   | "syntax"     | `goto "`
  long_query   | :request   | "limit"      | "break call {"f".repeat(9000)}"
  good_upload  | :request   | "ok 1 steps" | "upload\ncall f a:1\nend"
  bad_upload   | :request   | "bad_trace"  | "upload\nreturn\nend"
  upload_x     | :request   | "syntax"     | "upload x"
  long_upload  | :request   | "limit"      | "upload {"x".repeat(5000)}"
  call         | :event     | "unknown"    | "call f a:1"
  indented     | :event     | "unknown"    | "\t line 2"
  bad_set      | :event     | "unknown"    | `set x "`
  leave        | :event     | "unknown"    | "return\r"
  throw        | :event     | "unknown"    | "throw A"
  unwind       | :event     | "unknown"    | "unwind"
  catch_it     | :event     | "unknown"    | "catch"
  rethrow      | :event     | "unknown"    | "rethrow 1"
  long_call    | :event     | "limit"      | "call {"f".repeat(9000)} a:1"
  deep_line    | :event     | "limit"      | "{" ".repeat(9000)}line 2"
  end          | :end       | "unknown"    | " end "
  typo         | :other     | "unknown"    | "uplaod"
  almost_event | :other     | "unknown"    | "calls f a:1"
  almost_end   | :other     | "unknown"    | "end x"
  blank        | :other     | "unknown"    | ""
  spaces       | :other     | "unknown"    | " \t"
  long_typo    | :other     | "limit"      | "x".repeat(9000)
  long_end     | :other     | "limit"      | "end{" ".repeat(5000)}"
}

type Lines = List<Line> where it.size <= 30

fn text_of(lines: [Line]) -> Text { lines.map(line => "{line.sent}\n").join("") }

// The replies that README.md promises.
fn replies_to(lines: [Line]) -> List<Str> {
  line = lines.first() else return []
  var rest = lines[1..]
  if line is :upload_x { rest = past_dropped(rest, each => each.role is not :request) }
  if line.reply == "unknown" { rest = past_dropped(rest, each => each.role is :event) }
  [line.reply] + replies_to(rest)
}

fn past_dropped(lines: [Line], is_dropped: fn(Line) -> Bool) -> [Line] {
  at = lines.find_where(line => line.role is :end or not is_dropped(line)) else return []
  if lines[at].role is :end { lines[at + 1..] } else { lines[at..] }
}

test "whatever lines she sends, only what follows a refused upload or a typo is dropped" (
  lines: Lines,
) {
  with_server(() => {
    expect in_brief(pipe("upload\ncall f a:1\nend\n{text_of(lines)}"))
      == (["ok 1 steps"] + replies_to(lines)).join(" / ")
  })
}

// The same, for a client who hasn't named a request yet.
fn replies_to_stranger(lines: [Line]) -> List<Str> {
  line = lines.first() else return []
  if line.role is :request { return replies_to(lines) }
  if line.reply == "unknown" and not line.sent.is_blank() { return [line.reply] }
  [line.reply] + replies_to_stranger(lines[1..])
}

test "a line closes the connection only if it's unknown, isn't blank, and comes before any request" (
  lines: Lines,
) {
  with_server(() => {
    for first in Line.all {
      script = [first] + lines
      expect in_brief(pipe(text_of(script))) == replies_to_stranger(script).join(" / ")
    }
  })
}

test "a misspelled upload gets one error during a travel too, and even if it's unfinished" {
  start = slow_session + each("", "continue\n") + "uplaod\n"
  events = text_of(Line.all.filter(line => line.role is :event))
  (ending, errors) = each(
    ("end\ngoto\n", "unknown / syntax"),
    ("end", "unknown"),
    ("line", "unknown"),
    ("call {"f".repeat(9000)}", "unknown"),
    ("lin", "unknown / syntax"),
    ("goto", "unknown / syntax"),
  )
  with_server(() => { expect errors_in(pipe(start + events + ending)) == errors })
}

test "a web page's request gets no reply, though it looks like input that has ended" {
  with_server(() => {
    reply = write_bytes("a", "POST / HTTP/1.1\r\nwhere\r\n\r\nwhere", 1s)
    expect reply.bytes() == "" and reply.is_closed()
  })
}

test "clients that travel at once don't affect each other" {
  with_server(() => {
    last_step = upload_long_trace("a")
    _ = upload_long_trace("b")
    _ = send("b", "goto {last_step}\n")
    replies = simulate(
      only: [],
      () => tasks.map(
        [("a", "continue\n"), ("b", "continue back\n"), ("c", "interrupt\n")],
        ((name, line)) => send(name, line),
      ),
    )
    expect replies == [
      "ok traveling\n{on_line_2(last_step)}stopped end\n",
      "ok traveling\nat 0 depth 0\nstopped start\n",
      "error not_traveling there's nothing to interrupt\n",
    ]
  })
}

test "clients that upload at once each get their own trace" {
  with_server(() => {
    replies = simulate(only: [], () => tasks.map_index(3, n => {
      _ = send("client-{n}", "upload\ncall f a.c:1 n={n}\n")
      send("client-{n}", "end\nstep\nprint n\n")
    }))

    for n, reply in replies { expect reply.ends_with("stopped arrived\nok {n}\n") }
  })
}

test "a client never sees another's breakpoints, watches or step, even after it has left" {
  with_server(() => {
    _ = send("a", "upload\ncall f a.c:1\nend\nbreak call f\nwatch x\ngoto 1\n")
    if each(false, true) { scenarios.close("a") }
    expect send("b", "where\nbreakpoints\nbreak call g\n")
      == "at 0 depth 0\nok\nok 0 breakpoints\nok breakpoint 1\n"
  })
}

test "a shutdown doesn't wait for an idle client" {
  with_server(() => {
    expect send("a", "upload\nend\n") == "ok 0 steps\n"
    since = checkpoint()
    send_sigterm()
    expect since.exit_codes() == [0]
    elapsed_ms = checkpoint().at - since.at
    expect elapsed_ms < 1000
    expect send("a", "") == "bye shutdown\n"
  })
}

test "a shutdown says goodbye to a client who is in the middle of a line or an upload" {
  with_server(() => {
    expect send("a", each("whe", "upload\ncall f a.c:1\n")) == ""
    since = checkpoint()
    send_sigterm()
    expect since.exit_codes() == [0]
    elapsed_ms = checkpoint().at - since.at
    expect elapsed_ms <= 4000
    expect send("a", "") == "bye shutdown\n"
  })
}
