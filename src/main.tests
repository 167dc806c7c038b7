// These tests run the real main on a simulated network and clock.
import server/scenarios { checkpoint, send_sigterm, write_bytes }

with scenarios

fn with_server(scenario: fn()) {
  scenarios.run(main, settings: ["--listen", "127.0.0.1:8090"], scenario)
}

// Sends text on the named connection, which stays open, and returns what arrives within a second.
fn send(connection: Str, text: Str) -> Text {
  write_bytes(connection, text, 1s).bytes().utf8_lossy()
}

test "an upload gets one reply, at its end" {
  with_server(() => {
    expect send("a", "upload\r\ncall main a.c:1\r\nli") == ""
    expect send("a", "ne 2\r\nend\r\n") == "ok 2 steps\n"
    expect send("a", "upload\nreturn\nupload\nend\n") == "error bad_trace line 1: no call is open\n"
    expect send("a", "upload\n{"x".repeat(9000)}\nend\n")
      == "error limit line 1: a line can have 4096 bytes\n"
  })
}

test "a stranger's line closes the connection" {
  with_server(() => {
    reply = write_bytes("a", "HELO there\nupload\nend\n", 1s)
    expect reply.bytes().starts_with("error unknown ")
    expect reply.is_closed()
  })
}

test "a shutdown doesn't wait for an idle client" {
  with_server(() => {
    expect send("a", "upload\nend\n") == "ok 0 steps\n"
    since = checkpoint()
    send_sigterm()
    expect since.exit_codes() == [0]
    elapsed_ms = checkpoint().at - since.at
    expect elapsed_ms < 1000
    expect send("a", "") == "bye shutdown\n"
  })
}
