// How long a client may be silent, and that a shorter pause changes nothing.
import tasks
import server/listener
import server/scenarios { wait }
import ./client { on_line_2, send, too_long, upload_long_trace }
import ./main { with_server }
import ./talk

with scenarios

test "a client with a trace may be silent for hours, even in the middle of an upload" {
  with_server(() => {
    for name in ["thinker", "stalled"] {
      expect send(name, "upload\ncall main a.c:1\nend\n") == "ok 1 steps\n"
    }

    expect send("stalled", "upload\ncall main a.c:1\n") == ""
    expect send("traceless", "where\n") == "at 0 depth 0\nok\n"
    wait(2m)
    expect send("traceless", "") == "bye idle\n"
    wait(7h)
    expect send("stalled", "") == ""
    expect send("thinker", "where\n") == "at 0 depth 0\nok\n"
    wait(9h)
    expect send("thinker", "") == "bye idle\n"
    expect send("stalled", "") == "bye idle\n"
  })
}

test "a client with a trace has 8 hours to finish a line, even one that it began during a travel" {
  with_server(() => {
    position = on_line_2(upload_long_trace("a"))
    unfinished = each("whe", "x".repeat(9000))
    expect send("a", "continue\n{unfinished}") == "ok traveling\n{position}stopped end\n"
    wait(8h - 10s)
    expect send("a", "") == ""
    wait(20s)
    expect send("a", "") == "bye idle\n"
  })
}

// She has a trace and a breakpoint, and her recorder pauses in the middle of the next upload.
fn pause_second_upload() {
  _ = send("a", "upload\ncall f a:1\nset x 1\nend\nbreak change x\ngoto 2\n")
  expect send("a", "upload\ncall g b:1\n") == ""
  wait(7h)
}

test "a pause in an upload costs her neither the new trace nor her breakpoints" {
  with_server(() => {
    pause_second_upload()
    expect send("a", "set x 5\nline 2\nend\n") == "ok 3 steps\n"
    expect send("a", "continue\n")
      == "ok traveling\nat 2 depth 1 in g b:1\nevent set x 5\nstopped breakpoint 1\n"
  })
}

test "a pause in a bad upload, or in a request, doesn't cost her the old trace" {
  with_server(() => {
    pause_second_upload()
    rows = send("a", "oops\nend\n").lines()
    expect rows.size == 1 and rows[0].starts_with("error syntax line 2: ")
    expect send("a", "print") == ""
    wait(7h)
    expect send("a", " x\n") == "ok 1\n"
  })
}

test "a first upload may pause for 8 hours, but an empty one earns no more time" {
  with_server(() => {
    for name in ["slow", "gone"] { expect send(name, "upload\ncall f a:1\n") == "" }
    wait(7h)
    expect send("slow", "end\n") == "ok 1 steps\n"
    wait(2h)
    expect send("gone", "") == "bye idle\n"

    expect send("empty", "upload\nend\n") == "ok 0 steps\n"
    wait(2m)
    expect send("empty", "") == "bye idle\n"
  })
}

test "once she has had a trace she may pause, whatever she uploads, and a typo never ends her session" {
  bodies = ["call main a.c:1\n", "", "jump\n"]
  uploads = [each(bodies), each(bodies), each(bodies)]
  has_had_trace = uploads.has(bodies[0])
  is_mistaken = each(false, true)
  with_server(() => {
    expect send("a", "watch x\n") == "ok\n"
    for body in uploads { _ = send("a", "upload\n{body}end\n") }
    if is_mistaken { _ = send("a", "wher\n") } else { wait(2m) }
    expect (send("a", "unwatch x\n") == "ok\n") == (is_mistaken or has_had_trace)
  })
}

// A session, in parts. Each has how long the client may be silent after any byte of it.
const allowed_silences: List<(Text, Duration)> = [
  ("watch x\nupload trace.txt\nline 2\nend\nupload", 1m),
  ("\nend", 8h),
  ("\nwhere\nupload", 1m),
  ("\njump\nline 2\nend", 8h),
  ("\nwhere\nupload\r", 1m),
  ("\ncall f a:1 x=1\r\nend\nstep\nupload x\nreturn\nend\nprint x\nupload\nend\nwhere\n", 8h),
]

test "wherever a client pauses, it changes nothing within her limit, and gets a goodbye past it" {
  pause = each(55s, 65s, 8h - 5s, 8h + 5s)
  script = allowed_silences.map(((text, _)) => text).join("")
  limits = allowed_silences.flat_map(((text, limit)) => List.filled(text.size, limit))
  with_server(() => {
    unpaused = send("unpaused", script)
    early_replies = tasks.map_index(script.size, at => send("client-{at}", script[..at + 1]))
    wait(pause)
    _ = tasks.map_index(script.size, at => {
      if pause < limits[at] {
        expect early_replies[at] + send("client-{at}", script[at + 1..]) == unpaused
      } else {
        expect send("client-{at}", "") == "bye idle\n"
      }
    })
  })
}

// A scene has no memory limit, so main would never be full.
fn serve_one_client() -> u8 {
  _ = listener.serve(
    "127.0.0.1",
    8090,
    listener.Options { ..talk.options, max_connections: 1 },
    _ => {},
    connection => talk.handle_connection(edit connection),
    talk.send_goodbye,
  )
  0
}

// What a client sends between her pauses, and her last reply.
const paused_sessions: List<(List<Text>, Text)> = [
  (["upload\n", "call f", " a:1\n", "end\n"], "ok 1 steps\n"),
  (["upload\ncall f a:1\nend\npr", "int", " x", "\n"], "ok unset\n"),
  (["upload\ncall f a:1\nend\n{"x".repeat(9000)}", "x", "x", "\n"], too_long),
]

test "pauses don't add up, and don't cost her a place on a server that's full" {
  (parts, reply) = each(paused_sessions)
  scenarios.run(serve_one_client, () => {
    for at, text in parts[..parts.size - 1] {
      _ = send("a", text)
      wait(7h)
      expect send("newcomer-{at}", "where\n") == "bye full\n"
    }

    expect send("a", parts[parts.size - 1]) == reply
  })
}
