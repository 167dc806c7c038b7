// These tests run the real main on a simulated network and clock.
import tasks
import server/scenarios { checkpoint, send_sigterm, wait, write_bytes }
import ./client {
  errors_in, in_brief, long_upload, on_line_2, pipe, run_script, send, slow_session, too_long,
  upload_long_trace,
}
import ./session { steps_per_slice }

with scenarios

pub fn with_server(scenario: fn()) {
  scenarios.run(main, settings: ["--listen", "127.0.0.1:8090"], scenario)
}

test "an upload gets one reply, at its end" {
  with_server(() => {
    expect send("a", "upload\r\ncall main a.c:1\r\nli") == ""
    expect send("a", "ne 2\r\nend\r\n") == "ok 2 steps\n"
    expect send("a", "upload\nreturn\nupload\nend\n") == "error bad_trace line 1: no call is open\n"
    expect send("a", "upload\n{"x".repeat(9000)}\nend\n")
      == "error limit line 1: a line can have 4096 bytes\n"
  })
}

test "a bad upload is told of its first bad line, even if a later one is too long" {
  with_server(() => {
    expect send("a", "upload\ncall f a.c:1\nreturn\nreturn\n{"x".repeat(9000)}\n  end \nwhere\n")
      == "error bad_trace line 3: no call is open\nat 0 depth 0\nok\n"
  })
}

test "a new trace starts at step 0, and keeps the breakpoints" {
  with_server(() => {
    _ = send("a", "upload\ncall f a.c:1\nline 2\nend\nbreak call g\ngoto 2\n")
    expect send("a", "upload\ncall g b.c:5\nend\ncontinue\n")
      == "ok 1 steps\nok traveling\nat 1 depth 1 in g b.c:5\nevent call g b.c:5\nstopped breakpoint 1\n"
  })
}

test "a new trace keeps the watches" {
  with_server(() => {
    _ = send("a", "watch x\nupload\ncall f a.c:1 x=1\nend\nwatch ::y\n")
    expect send("a", "upload\ncall g b.c:5 x=2\nend\ngoto 1\n")
      == "ok 1 steps\nat 1 depth 1 in g b.c:5\nevent call g b.c:5 x=2\nwatch x 2\nwatch ::y unset\nok\n"
  })
}

test "an upload that's cut off affects nobody else" {
  with_server(() => {
    expect send("a", "upload\ncall f a.c:1\nend\n") == "ok 1 steps\n"
    expect send("b", "upload\ncall g b.c:1\nli") == ""
    scenarios.close("b")
    expect send("a", "goto 1\n") == "at 1 depth 1 in f a.c:1\nevent call f a.c:1\nok\n"
  })
}

test "a client with a trace may be silent for hours, even in the middle of an upload" {
  with_server(() => {
    for name in ["thinker", "stalled"] {
      expect send(name, "upload\ncall main a.c:1\nend\n") == "ok 1 steps\n"
    }

    expect send("stalled", "upload\ncall main a.c:1\n") == ""
    expect send("stranger", "where\n") == "at 0 depth 0\nok\n"
    wait(2m)
    expect send("stranger", "") == "bye idle\n"
    wait(7h)
    expect send("stalled", "") == ""
    expect send("thinker", "where\n") == "at 0 depth 0\nok\n"
    wait(9h)
    expect send("thinker", "") == "bye idle\n"
    expect send("stalled", "") == "bye idle\n"
  })
}

// She has a trace and a breakpoint, and her recorder pauses in the middle of the next upload.
fn pause_second_upload() {
  _ = send("a", "upload\ncall f a:1\nset x 1\nend\nbreak change x\ngoto 2\n")
  expect send("a", "upload\ncall g b:1\n") == ""
  wait(7h)
}

test "a pause in an upload costs her neither the new trace nor her breakpoints" {
  with_server(() => {
    pause_second_upload()
    expect send("a", "set x 5\nline 2\nend\n") == "ok 3 steps\n"
    expect send("a", "continue\n")
      == "ok traveling\nat 2 depth 1 in g b:1\nevent set x 5\nstopped breakpoint 1\n"
  })
}

test "a pause in a bad upload, or in a request, doesn't cost her the old trace" {
  with_server(() => {
    pause_second_upload()
    rows = send("a", "oops\nend\n").lines()
    expect rows.size == 1 and rows[0].starts_with("error syntax line 2: ")
    expect send("a", "print") == ""
    wait(7h)
    expect send("a", " x\n") == "ok 1\n"
  })
}

test "a first upload may pause for 8 hours, but an empty one earns no more time" {
  with_server(() => {
    for name in ["slow", "gone"] { expect send(name, "upload\ncall f a:1\n") == "" }
    wait(7h)
    expect send("slow", "end\n") == "ok 1 steps\n"
    wait(2h)
    expect send("gone", "") == "bye idle\n"

    expect send("empty", "upload\nend\n") == "ok 0 steps\n"
    wait(2m)
    expect send("empty", "") == "bye idle\n"
  })
}

// A session, in parts. Each has how long the client may be silent after any byte of it.
const allowed_silences: List<(Text, Duration)> = [
  ("watch x\nupload trace.txt\nline 2\nend\nupload", 1m),
  ("\nend", 8h),
  ("\nwhere\nupload", 1m),
  ("\njump\nline 2\nend", 8h),
  ("\nwhere\nupload\r", 1m),
  ("\ncall f a:1 x=1\r\nend\nstep\nupload x\nreturn\nend\nprint x\nupload\nend\nwhere\n", 8h),
]

test "wherever a client pauses, it changes nothing within her limit, and gets a goodbye past it" {
  pause = each(55s, 65s, 8h - 5s, 8h + 5s)
  script = allowed_silences.map(((text, _)) => text).join("")
  limits = allowed_silences.flat_map(((text, limit)) => List.filled(text.size, limit))
  with_server(() => {
    unpaused = send("unpaused", script)
    early_replies = tasks.map_index(script.size, at => send("client-{at}", script[..at + 1]))
    wait(pause)
    _ = tasks.map_index(script.size, at => {
      if pause < limits[at] {
        expect early_replies[at] + send("client-{at}", script[at + 1..]) == unpaused
      } else {
        expect send("client-{at}", "") == "bye idle\n"
      }
    })
  })
}

// A scene has no memory limit, so main would never be full.
fn serve_one_client() -> u8 {
  _ = listener.serve(
    "127.0.0.1",
    8090,
    listener.Options { ..talk.options, max_connections: 1 },
    _ => {},
    connection => talk.handle_connection(edit connection),
    talk.send_goodbye,
  )
  0
}

// What a client sends between her pauses, and her last reply.
const paused_sessions: List<(List<Text>, Text)> = [
  (["upload\n", "call f", " a:1\n", "end\n"], "ok 1 steps\n"),
  (["upload\ncall f a:1\nend\npr", "int", " x", "\n"], "ok unset\n"),
  (["upload\ncall f a:1\nend\n{"x".repeat(9000)}", "x", "x", "\n"], too_long),
]

test "pauses don't add up, and don't cost her a place on a server that's full" {
  (parts, reply) = each(paused_sessions)
  scenarios.run(serve_one_client, () => {
    for at, text in parts[..parts.size - 1] {
      _ = send("a", text)
      wait(7h)
      expect send("newcomer-{at}", "where\n") == "bye full\n"
    }

    expect send("a", parts[parts.size - 1]) == reply
  })
}

test "whatever she uploads, a typo never ends her session, and nor does a pause after a trace" {
  bodies = ["call main a.c:1\n", "", "jump\n"]
  uploads = [each(bodies), each(bodies), each(bodies)]
  has_had_trace = uploads.has(bodies[0])
  is_mistaken = each(false, true)
  with_server(() => {
    expect send("a", "watch x\n") == "ok\n"
    for body in uploads { _ = send("a", "upload\n{body}end\n") }
    if is_mistaken { _ = send("a", "wher\n") } else { wait(2m) }
    expect (send("a", "unwatch x\n") == "ok\n") == (is_mistaken or has_had_trace)
  })
}

test "a long travel refuses other requests, and can be interrupted" {
  with_server(() => {
    _ = upload_long_trace("a")
    position = on_line_2(2 * steps_per_slice)
    expect send("a", "continue\nstack\ninterrupt\nwhere\n")
      == "ok traveling\nerror traveling only interrupt is accepted until the travel stops\n"
        + "ok\n{position}stopped interrupted\n{position}ok\n"
  })
}

test "a step through a long skipped call is one travel, and can be interrupted" {
  with_server(() => {
    last_step = upload_long_trace("a")
    expect send("a", "skip a.c\nstep\nunskip a.c\ninterrupt\n")
      == "ok\nok traveling\nerror traveling only interrupt is accepted until the travel stops\n"
        + "ok\n{on_line_2(2 * steps_per_slice)}stopped interrupted\n"
    expect send("a", "step\n") == "ok traveling\n{on_line_2(last_step)}stopped end\n"
    expect send("b", "skips\n") == "ok 0 files\n"
  })
}

test "half of a request doesn't hold up a travel" {
  with_server(() => {
    position = on_line_2(upload_long_trace("a"))
    expect send("a", "continue\nwhe") == "ok traveling\n{position}stopped end\n"
    expect send("a", "re\n") == "{position}ok\n"
  })
}

test "a line that's too long is refused during a travel, which can still be interrupted" {
  with_server(() => {
    _ = upload_long_trace("a")
    reply = send("a", "continue\n{"x".repeat(4097)}\ninterrupt\n")
    expect reply.starts_with("ok traveling\n{too_long}ok\nat ")
    expect reply.ends_with("\nstopped interrupted\n")
  })
}

test "half of a line that's too long doesn't hold up a travel, and no part of it is a request" {
  with_server(() => {
    position = on_line_2(upload_long_trace("a"))
    padding = " ".repeat(each(4092, 4097, 4098, 4099, 20_000))
    expect send("a", "continue\n{padding}") == "ok traveling\n{position}stopped end\n"
    expect send("a", "where\r\nwhere\n") == "{too_long}{position}ok\n"
  })
}

test "a line can have 4,096 bytes and its ending, even in two parts during a travel" {
  with_server(() => {
    position = on_line_2(upload_long_trace("a"))
    longest = "where".pad_start(4096)
    expect send("a", "continue\n{longest}\r") == "ok traveling\n{position}stopped end\n"
    expect send("a", "\n{longest}\n {longest}\n") == "{position}ok\n{position}ok\n{too_long}"
  })
}

test "a client with a trace has 8 hours to finish a line, even one that it began during a travel" {
  with_server(() => {
    position = on_line_2(upload_long_trace("a"))
    unfinished = each("whe", "x".repeat(9000))
    expect send("a", "continue\n{unfinished}") == "ok traveling\n{position}stopped end\n"
    wait(8h - 10s)
    expect send("a", "") == ""
    wait(20s)
    expect send("a", "") == "bye idle\n"
  })
}

const late_change = long_upload(20_000, ending: "set x 1\nline 3\n")
const long_search = "{late_change}watch x\nbreak change x\ncontinue\n"
const search_begun: List<Str> = ["ok 20003 steps", "ok", "ok breakpoint 1", "ok traveling"]

const search_stop: List<Str> = [
  "at 20002 depth 1 in main a.c:2",
  "event set x 1",
  "watch x 1",
  "stopped breakpoint 1",
]

test "a piped script gets the stop of a long travel" {
  with_server(() => {
    expect pipe(long_search).lines() == search_begun + search_stop
    expect pipe("{late_change}goto 20003\ncontinue back\n").lines().last_items(3)
      == ["ok traveling", "at 0 depth 0", "stopped start"]
    expect pipe("{long_search}print x\n").lines()
      == search_begun
        + ["error traveling only interrupt is accepted until the travel stops"]
        + search_stop
  })
}

test "a line or an upload that's unfinished when the input ends gets one error" {
  (script, error) =
    each(("upload\ncall f a:1\n", "syntax"), ("where", "syntax"), ("upload\nreturn\n", "bad_trace"))
  with_server(() => { expect in_brief(pipe(script)) == error })
}

// What a script may have in it.
table Command | lines: Str {
  onward      | "continue\n"
  back        | "continue back\n"
  out         | "finish\n"
  one_step    | "step\n"
  interrupt   | "interrupt\n"
  jump        | "goto 200\n"
  look        | "where\n"
  typo        | "wher\n"
  bad_upload  | "upload\nreturn\nend\n"
  mistyped    | "upload trace.txt\nline 2\n"
  quit        | "quit\n"
}

type Commands = List<Command> where it.size <= 10

test "closing the sending side changes no reply, and each travel gets one stop" (
  commands: Commands,
) {
  script = slow_session + commands.map(command => command.lines).join("")
  with_server(() => {
    replies = pipe(script)
    expect replies == send("open", script)

    var is_traveling = false
    for row in replies.lines() {
      if row == "ok traveling" or row.starts_with("stopped ") {
        expect is_traveling == row.starts_with("stopped ")
        is_traveling = not is_traveling
      }
    }

    expect not is_traveling
  })
}

test "wherever the input ends in a request or an upload, it gets one error and isn't carried out" {
  whole = each("where\r\n", "upload\ncall f a:1\r\nend\r\n")
  with_server(() => {
    expect pipe("").is_empty()
    for size in 1..whole.size { expect in_brief(pipe(whole[..size])) == "syntax" }
  })
}

// Ways for a script to end, and the codes of their errors while stopped and while traveling.
const endings: List<(Text, Text, Text)> = [
  ("interrupt", "syntax", "syntax"),
  ("wher", "syntax", "syntax"),
  (" ", "syntax", "syntax"),
  ("x".repeat(4096), "syntax", "syntax"),
  ("{"x".repeat(4096)}\r", "syntax", "syntax"),
  ("x".repeat(4097), "limit", "limit"),
  ("x".repeat(9000), "limit", "limit"),
  ("upload\ncall g b:1\nen", "syntax", "traveling"),
  ("upload\nreturn\nen", "bad_trace", "traveling"),
  ("upload\n{"x".repeat(9000)}", "limit", "traveling"),
  ("upload trace.txt\n", "syntax", "syntax"),
  ("upload trace.txt\ncall g b:1\nend", "syntax", "syntax"),
  ("upload trace.txt\n{" ".repeat(9000)}where", "syntax / limit", "syntax / limit"),
  ("upload trace.txt\nx{" ".repeat(9000)}where", "syntax", "syntax"),
  ("upload trace.txt\nend\nwher", "syntax / syntax", "syntax / syntax"),
  ("upload trace.txt\ninterrupt", "syntax / syntax", "syntax / syntax"),
]

test "however a script ends, it gets the errors that it earned, and its travel's stop" {
  is_traveling = each(false, true)
  start = slow_session + if is_traveling { "continue\n" } else { "" }
  with_server(() => {
    usual = send("open", start)
    for (ending, when_stopped, when_traveling) in endings {
      replies = pipe(start + ending)
      expect errors_in(replies) == if is_traveling { when_traveling } else { when_stopped }
      expect replies.lines().filter(row => not row.starts_with("error ")) == usual.lines()
    }
  })
}

test "clients that travel at once don't affect each other" {
  with_server(() => {
    last_step = upload_long_trace("a")
    _ = upload_long_trace("b")
    _ = send("b", "goto {last_step}\n")
    replies = simulate(
      only: [],
      () => tasks.map(
        [("a", "continue\n"), ("b", "continue back\n"), ("c", "interrupt\n")],
        ((name, line)) => send(name, line),
      ),
    )
    expect replies == [
      "ok traveling\n{on_line_2(last_step)}stopped end\n",
      "ok traveling\nat 0 depth 0\nstopped start\n",
      "error not_traveling there's nothing to interrupt\n",
    ]
  })
}

test "clients that upload at once each get their own trace" {
  with_server(() => {
    replies = simulate(only: [], () => tasks.map_index(3, n => {
      _ = send("client-{n}", "upload\ncall f a.c:1 n={n}\n")
      send("client-{n}", "end\nstep\nprint n\n")
    }))

    for n, reply in replies { expect reply.ends_with("stopped arrived\nok {n}\n") }
  })
}

test "a client never sees another's breakpoints, watches or step, even after it has left" {
  with_server(() => {
    _ = send("a", "upload\ncall f a.c:1\nend\nbreak call f\nwatch x\ngoto 1\n")
    if each(false, true) { scenarios.close("a") }
    expect send("b", "where\nbreakpoints\nbreak call g\n")
      == "at 0 depth 0\nok\nok 0 breakpoints\nok breakpoint 1\n"
  })
}

test "a shutdown doesn't wait for an idle client" {
  with_server(() => {
    expect send("a", "upload\nend\n") == "ok 0 steps\n"
    since = checkpoint()
    send_sigterm()
    expect since.exit_codes() == [0]
    elapsed_ms = checkpoint().at - since.at
    expect elapsed_ms < 1000
    expect send("a", "") == "bye shutdown\n"
  })
}

test "a shutdown says goodbye to a client who is in the middle of a line or an upload" {
  with_server(() => {
    expect send("a", each("whe", "upload\ncall f a.c:1\n")) == ""
    since = checkpoint()
    send_sigterm()
    expect since.exit_codes() == [0]
    elapsed_ms = checkpoint().at - since.at
    expect elapsed_ms <= 4000
    expect send("a", "") == "bye shutdown\n"
  })
}
