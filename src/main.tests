// These tests run the real main on a simulated network and clock. So do those in screen.tests,
// silence.tests and piping.tests.
import tasks
import server/scenarios { checkpoint, send_sigterm }
import ./client { on_line_2, send, too_long, upload_long_trace }
import ./session { steps_per_slice }

with scenarios

pub fn with_server(scenario: fn()) {
  scenarios.run(main, settings: ["--listen", "127.0.0.1:8090"], scenario)
}

// ## Uploads

test "an upload gets one reply, at its end" {
  with_server(() => {
    expect send("a", "upload\r\ncall main a.c:1\r\nli") == ""
    expect send("a", "ne 2\r\nend\r\n") == "ok 2 steps\n"
    expect send("a", "upload\nreturn\nupload\nend\n") == "error bad_trace line 1: no call is open\n"
    expect send("a", "upload\n{"x".repeat(9000)}\nend\n")
      == "error limit line 1: a line can have 4096 bytes\n"
  })
}

test "a bad upload is told of its first bad line, even if a later one is too long" {
  with_server(() => {
    expect send("a", "upload\ncall f a.c:1\nreturn\nreturn\n{"x".repeat(9000)}\n  end \nwhere\n")
      == "error bad_trace line 3: no call is open\nat 0 depth 0\nok\n"
  })
}

test "a new trace starts at step 0, and keeps the breakpoints" {
  with_server(() => {
    _ = send("a", "upload\ncall f a.c:1\nline 2\nend\nbreak call g\ngoto 2\n")
    expect send("a", "upload\ncall g b.c:5\nend\ncontinue\n")
      == "ok 1 steps\nok traveling\nat 1 depth 1 in g b.c:5\nevent call g b.c:5\nstopped breakpoint 1\n"
  })
}

test "a new trace keeps the watches" {
  with_server(() => {
    _ = send("a", "watch x\nupload\ncall f a.c:1 x=1\nend\nwatch ::y\n")
    expect send("a", "upload\ncall g b.c:5 x=2\nend\ngoto 1\n")
      == "ok 1 steps\nat 1 depth 1 in g b.c:5\nevent call g b.c:5 x=2\nwatch x 2\nwatch ::y unset\nok\n"
  })
}

// ## What arrives during a travel

test "a long travel refuses other requests, and can be interrupted" {
  with_server(() => {
    _ = upload_long_trace("a")
    position = on_line_2(2 * steps_per_slice)
    expect send("a", "continue\nstack\ninterrupt\nwhere\n")
      == "ok traveling\nerror traveling only interrupt is accepted until the travel stops\n"
        + "ok\n{position}stopped interrupted\n{position}ok\n"
  })
}

test "a step through a long skipped call is one travel, and can be interrupted" {
  with_server(() => {
    last_step = upload_long_trace("a")
    expect send("a", "skip a.c\nstep\nunskip a.c\ninterrupt\n")
      == "ok\nok traveling\nerror traveling only interrupt is accepted until the travel stops\n"
        + "ok\n{on_line_2(2 * steps_per_slice)}stopped interrupted\n"
    expect send("a", "step\n") == "ok traveling\n{on_line_2(last_step)}stopped end\n"
    expect send("b", "skips\n") == "ok 0 files\n"
  })
}

test "half of a request doesn't hold up a travel" {
  with_server(() => {
    position = on_line_2(upload_long_trace("a"))
    expect send("a", "continue\nwhe") == "ok traveling\n{position}stopped end\n"
    expect send("a", "re\n") == "{position}ok\n"
  })
}

test "a line that's too long is refused during a travel, which can still be interrupted" {
  with_server(() => {
    _ = upload_long_trace("a")
    reply = send("a", "continue\n{"x".repeat(4097)}\ninterrupt\n")
    expect reply.starts_with("ok traveling\n{too_long}ok\nat ")
    expect reply.ends_with("\nstopped interrupted\n")
  })
}

test "half of a line that's too long doesn't hold up a travel, and no part of it is a request" {
  with_server(() => {
    position = on_line_2(upload_long_trace("a"))
    padding = " ".repeat(each(4092, 4097, 4098, 4099, 20_000))
    expect send("a", "continue\n{padding}") == "ok traveling\n{position}stopped end\n"
    expect send("a", "where\r\nwhere\n") == "{too_long}{position}ok\n"
  })
}

test "a line can have 4,096 bytes and its ending, even in two parts during a travel" {
  with_server(() => {
    position = on_line_2(upload_long_trace("a"))
    longest = "where".pad_start(4096)
    expect send("a", "continue\n{longest}\r") == "ok traveling\n{position}stopped end\n"
    expect send("a", "\n{longest}\n {longest}\n") == "{position}ok\n{position}ok\n{too_long}"
  })
}

// ## Several clients

test "an upload that's cut off affects nobody else" {
  with_server(() => {
    expect send("a", "upload\ncall f a.c:1\nend\n") == "ok 1 steps\n"
    expect send("b", "upload\ncall g b.c:1\nli") == ""
    scenarios.close("b")
    expect send("a", "goto 1\n") == "at 1 depth 1 in f a.c:1\nevent call f a.c:1\nok\n"
  })
}

test "clients that travel at once don't affect each other" {
  with_server(() => {
    last_step = upload_long_trace("a")
    _ = upload_long_trace("b")
    _ = send("b", "goto {last_step}\n")
    replies = simulate(
      only: [],
      () => tasks.map(
        [("a", "continue\n"), ("b", "continue back\n"), ("c", "interrupt\n")],
        ((name, line)) => send(name, line),
      ),
    )
    expect replies == [
      "ok traveling\n{on_line_2(last_step)}stopped end\n",
      "ok traveling\nat 0 depth 0\nstopped start\n",
      "error not_traveling there's nothing to interrupt\n",
    ]
  })
}

test "clients that upload at once each get their own trace" {
  with_server(() => {
    replies = simulate(only: [], () => tasks.map_index(3, n => {
      _ = send("client-{n}", "upload\ncall f a.c:1 n={n}\n")
      send("client-{n}", "end\nstep\nprint n\n")
    }))

    for n, reply in replies { expect reply.ends_with("stopped arrived\nok {n}\n") }
  })
}

test "a client never sees another's breakpoints, watches or step, even after it has left" {
  with_server(() => {
    _ = send("a", "upload\ncall f a.c:1\nend\nbreak call f\nwatch x\ngoto 1\n")
    if each(false, true) { scenarios.close("a") }
    expect send("b", "where\nbreakpoints\nbreak call g\n")
      == "at 0 depth 0\nok\nok 0 breakpoints\nok breakpoint 1\n"
  })
}

// ## Shutting down

test "a shutdown doesn't wait for an idle client" {
  with_server(() => {
    expect send("a", "upload\nend\n") == "ok 0 steps\n"
    since = checkpoint()
    send_sigterm()
    expect since.exit_codes() == [0]
    elapsed_ms = checkpoint().at - since.at
    expect elapsed_ms < 1000
    expect send("a", "") == "bye shutdown\n"
  })
}

test "a shutdown says goodbye to a client who is in the middle of a line or an upload" {
  with_server(() => {
    expect send("a", each("whe", "upload\ncall f a.c:1\n")) == ""
    since = checkpoint()
    send_sigterm()
    expect since.exit_codes() == [0]
    elapsed_ms = checkpoint().at - since.at
    expect elapsed_ms <= 4000
    expect send("a", "") == "bye shutdown\n"
  })
}
