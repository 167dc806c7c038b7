// What the scripts share: the built server, a client, and the largest inputs.
import exec
import net
import server/listener { Connection }

pub const max_steps = 1_000_000

// Runs `scenario` against a server with that much memory. The server then has to stop cleanly.
pub fn with_server(port: net.Port, memory: Str, scenario: fn()) {
  program = Env.get("PROGRAM") else panic("PROGRAM isn't set")
  command = exec.any_program(program, ["--listen", "127.0.0.1:{port}"])
  env: List<exec.Variable> = [exec.Variable { name: "STET_MEMORY", value: memory }]
  :started(server) = exec.start(command, exec.Start { output: :pipe, error: :inherit, env })
    else panic("the server didn't start")
  if Exec.stream(server, :output)?.next() is none { panic("the server didn't start") }

  scenario()
  if exec.stop(server, :term, 10s) is not :exited(0) { panic("the server didn't stop cleanly") }
}

pub unique type Client { pub socket: net.Conn, connection: Connection }

pub fn Client.new(port: net.Port) -> Client {
  socket = net.connect("127.0.0.1", port) catch e { panic("couldn't connect: {e}") }
  connection = listener.wrap_outgoing(socket.id(), 60s)
  Client { socket, connection }
}

pub fn Client.row(edit self) -> Text {
  @connection.read_line(8192).utf8_lossy() catch e { panic("no reply: {e}") }
}

// Reads a reply or a notice, and returns its last line.
pub fn Client.last_line(edit self) -> Text {
  loop {
    line = @row()
    if line.cut(' ').0 is "ok" | "error" | "stopped" | "bye" { return line }
  }
}

pub fn Client.receive(edit self, expected: Str) {
  line = @last_line()
  if not line.starts_with(expected) { panic("expected `{expected}`, but got `{line}`") }
}

pub fn Client.receive_rows(edit self, rows: [Str]) {
  for expected in rows {
    row = @row()
    if row != expected { panic("expected `{expected}`, but got `{row}`") }
  }
}

// The server has to close the connection, without a reset and with nothing more to say.
pub fn Client.expect_end(edit self) {
  line = @connection.read_line(8192) catch reason {
    if reason is :closed { return }
    panic("the connection wasn't closed: {reason}")
  }

  panic("expected the end, but got `{line.utf8_lossy()}`")
}

pub fn Client.send(edit self, text: Str) {
  @connection.send(text) catch e { panic("couldn't send: {e}") }
}

pub fn Client.ask(edit self, request: Str, expected: Str) {
  @send("{request}\n")
  @receive(expected)
}

pub fn Client.travel(edit self, move: Str, expected: Str) {
  @ask(move, "ok traveling")
  @receive(expected)
}

// Sends all the requests, and then reads their replies.
pub fn Client.add_breakpoints(edit self, requests: Str) {
  @send(requests)
  for _ in requests.lines() { @receive("ok breakpoint") }
}

// A run that overflowed its stack. It has as many steps and arguments as a trace can.
pub fn runaway_recursion() -> Text {
  List.filled_by(max_steps, n => "call f a.c:1 n={n}\n").join("")
}

// Each throw replaces the last, in as many steps as a trace can have, and nearly as many bytes.
pub fn most_exceptions() -> Text {
  "call main a.c:1\n" + "throw Error \"{"x".repeat(52)}\"\n".repeat(max_steps - 1)
}

// Its name is nearly as long as a line can be.
pub fn long_file(n: Int) -> Text { "{"f".repeat(4080)}{n.zero_pad(3)}" }

// Requests for breakpoints that never hold, and that make all their comparisons at each call of
// `f`.
pub fn slow_breakpoints(count: Int, comparisons: Int) -> Text {
  "break call f if {List.filled(comparisons, "n == -1").join(" or ")}\n".repeat(count)
}

// Connects, uploads so many calls of `f`, and sets those breakpoints.
pub fn searcher(port: net.Port, calls: Int, breakpoints: Str) -> Client {
  var client = Client.new(port)
  client.ask(upload_of_calls(calls), "ok {calls} steps")
  client.add_breakpoints(breakpoints)
  client
}

pub fn upload_of_calls(calls: Int) -> Text { "upload\n{"call f a.c:1 n=0\n".repeat(calls)}end" }
