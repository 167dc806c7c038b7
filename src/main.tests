// These tests run the real main on a simulated network and clock.
import server/scenarios { checkpoint, send_sigterm, wait, write_bytes }

with scenarios

fn with_server(scenario: fn()) {
  scenarios.run(main, settings: ["--listen", "127.0.0.1:8090"], scenario)
}

// Sends text on the named connection, which stays open, and returns what arrives within a second.
fn send(connection: Str, text: Str) -> Text {
  write_bytes(connection, text, 1s).bytes().utf8_lossy()
}

test "an upload gets one reply, at its end" {
  with_server(() => {
    expect send("a", "upload\r\ncall main a.c:1\r\nli") == ""
    expect send("a", "ne 2\r\nend\r\n") == "ok 2 steps\n"
    expect send("a", "upload\nreturn\nupload\nend\n") == "error bad_trace line 1: no call is open\n"
    expect send("a", "upload\n{"x".repeat(9000)}\nend\n")
      == "error limit line 1: a line can have 4096 bytes\n"
  })
}

test "a stranger's line closes the connection" {
  with_server(() => {
    reply = write_bytes("a", "HELO there\nupload\nend\n", 1s)
    expect reply.bytes().starts_with("error unknown ")
    expect reply.is_closed()
  })
}

test "a mistake or a bad upload doesn't cost a programmer her session" {
  with_server(() => {
    expect send("a", "upload\ncall main a.c:1\nend\ngoto 1\n").ends_with("\nok\n")
    position = send("a", "where\n")
    expect send("a", "wher\n").starts_with("error unknown ")
    expect send("a", "{"x".repeat(9000)}\n") == "error limit a line can have 4096 bytes\n"
    expect send("a", "upload\ncall f b.c:1\njump\nend\n").starts_with("error syntax line 2: ")
    expect send("a", "where\n") == position

    reply = write_bytes("a", "quit\n", 1s)
    expect reply.bytes() == "ok bye\n" and reply.is_closed()
  })
}

test "only a client with a trace may think for hours, and not in the middle of an upload" {
  with_server(() => {
    for name in ["thinker", "stalled"] {
      expect send(name, "upload\ncall main a.c:1\nend\n") == "ok 1 steps\n"
    }

    expect send("stalled", "upload\ncall main a.c:1\n") == ""
    expect send("stranger", "where\n") == "at 0 depth 0\nok\n"
    wait(2m)
    expect send("stranger", "") == "bye idle\n"
    expect send("stalled", "") == "bye idle\n"
    wait(7h)
    expect send("thinker", "where\n") == "at 0 depth 0\nok\n"
    wait(9h)
    expect send("thinker", "") == "bye idle\n"
  })
}

test "a shutdown doesn't wait for an idle client" {
  with_server(() => {
    expect send("a", "upload\nend\n") == "ok 0 steps\n"
    since = checkpoint()
    send_sigterm()
    expect since.exit_codes() == [0]
    elapsed_ms = checkpoint().at - since.at
    expect elapsed_ms < 1000
    expect send("a", "") == "bye shutdown\n"
  })
}
