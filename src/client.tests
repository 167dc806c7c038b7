// What the tests that run the real main share: a client, and some things for it to send.
import tasks
import server/scenarios { write_bytes }
import ./session { steps_per_slice }

// ## Sending

// Sends text on the named connection, which stays open, and returns what arrives within a second.
pub fn send(connection: Str, text: Str) -> Text {
  write_bytes(connection, text, 1s).bytes().utf8_lossy()
}

// Sends text on a new connection, closes the sending side, and returns what arrives. The server
// then has to close the connection, without a reset.
pub fn pipe(text: Str) -> Text {
  :ok(socket) = Net.connect("127.0.0.1", 8090) else panic("couldn't connect")
  expect Net.write(socket, text) is :sent
  Net.shutdown(socket)
  var received = List<u8>()
  loop {
    outcome = tasks.limit_waits(1s, () => Net.read(socket, edit received, 4096))
    if outcome is :ok(_) { continue }
    expect outcome is :closed
    return received.utf8_lossy()
  }
}

// Sends lines that have " / " between them, and returns the replies in brief.
pub fn run_script(connection: Str, script: Str) -> Text {
  in_brief(send(connection, script.replace(" / ", "\n") + "\n"))
}

// ## Replies

fn error_code(row: Str) -> Str? { (try row.strip_prefix("error ")).cut(' ').0 }

// Puts " / " between rows, and shows an error by its code alone.
pub fn in_brief(replies: Str) -> Text {
  replies.lines().map(row => error_code(row) else row).join(" / ")
}

// The same, with only the errors.
pub fn errors_in(replies: Str) -> Text {
  replies.lines().filter_map(row => error_code(row)).join(" / ")
}

pub const too_long = "error limit a line can have 4096 bytes\n"

// ## Traces

// An upload of one call, which reaches line 2 so many times and then goes on with `ending`.
pub fn long_upload(times: Int, ending: Str = "") -> Text {
  "upload\ncall main a.c:1\n{"line 2\n".repeat(times)}{ending}end\n"
}

pub fn on_line_2(step: Int) -> Text { "at {step} depth 1 in main a.c:2\nevent line 2\n" }

// Uploads a trace that takes a few slices to cross, and returns its last step.
pub fn upload_long_trace(connection: Str) -> Int {
  last_step = 3 * steps_per_slice + 1
  expect send(connection, long_upload(last_step - 1)) == "ok {last_step} steps\n"
  last_step
}

// The breakpoint never holds, but makes this small trace take six slices to cross.
pub const slow_session =
  "{long_upload(380)}watch n\n" + "break call main if {List.filled(60, "n == -1").join(" or ")}\n"
