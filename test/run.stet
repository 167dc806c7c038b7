// Tries the built server for what a simulation can't show: real sockets, the largest traces, and
// what arrives in the middle of a travel.
import net
import settings
import ./harness {
  Client, long_file, max_steps, most_exceptions, runaway_recursion, searcher, slow_breakpoints,
  upload_of_calls, with_server,
}

fn browse_deepest_stack(edit client: Client) {
  trace = runaway_recursion()
  client.ask("upload\n{trace}return\nend", "error limit line 1000001: ")
  client.ask("upload\n{trace}end", "ok 1000000 steps")
  client.travel("next", "stopped end")
  client.ask("stack 999950", "ok 50 of 1000000 frames")
  client.ask("print n 999992", "ok 7")
  client.ask("changed n 999992", "ok step 8 from unset to 7")
  client.ask("break call f if n == 3", "ok breakpoint 1")
  client.travel("continue back", "stopped breakpoint 1")
  client.ask("print n", "ok 3")
}

// They leave room for just one more.
const slowest_breakpoints = slow_breakpoints(255, comparisons: 64)

// With all these breakpoints, crossing the deepest stack would take many minutes.
fn interrupt_slowest_travel(edit client: Client, edit other: Client) {
  client.add_breakpoints(slowest_breakpoints)
  client.ask("continue", "ok traveling")
  started = Clock.monotonic()
  other.ask("where", "ok")
  client.ask("stack", "error traveling")
  client.ask("interrupt", "ok")
  client.receive("stopped interrupted")
  if Clock.monotonic() - started > 5s { panic("the travel held up requests") }

  client.ask("print n", "ok ")
}

// She sends all of the upload before she reads, so a reply to each line would block both sides.
fn upload_while_traveling(edit client: Client) {
  client.ask("continue", "ok traveling")
  client.ask("upload\n{runaway_recursion()}end", "error traveling")
  client.ask("interrupt", "ok")
  client.receive("stopped interrupted")
}

// The same goes for an upload whose first line is misspelled, or left out.
fn misspell_upload(edit client: Client) {
  for start in ["uplaod\n", "Upload\n", ""] {
    client.ask("{start}{runaway_recursion()}end", "error unknown")
    client.ask("breakpoints", "ok 256 breakpoints")
  }
}

// This trace has as many steps as a trace can, and nearly as many bytes.
fn browse_most_variables(edit client: Client) {
  padding = "x".repeat(44)
  sets = List.filled_by(max_steps - 1, n => "set variable{n} \"{padding}\"\n").join("")
  client.ask("upload\ncall main a.c:1\n{sets}end", "ok 1000000 steps")
  client.travel("finish", "stopped end")
  client.ask("locals 0 999900", "ok 99 of 999999 variables")
  client.ask("globals", "ok 0 of 0 variables")
  client.ask("changed variable0", "ok step 2 from unset")
}

fn browse_most_exceptions(edit client: Client) {
  client.ask("upload\n{most_exceptions()}end", "ok 1000000 steps")
  client.ask("break uncaught *", "ok breakpoint")
  client.travel("continue", "stopped breakpoint")
  client.ask("exceptions 999900", "ok 99 of 999999 exceptions")
  client.travel("continue back", "stopped start")
  client.ask("failure", "ok")
  client.ask("exceptions", "ok 100 of 999999 exceptions")
}

// Every call of a deep recursion holds an exception, and the innermost rethrows its own many times.
// Searching the stack at each rethrow would take minutes.
fn browse_most_holders(edit client: Client) {
  calls = max_steps / 5
  descent = "call f a.c:1\nthrow Error\n".repeat(calls)
  rethrows = "catch\nrethrow {2 * calls}\n".repeat(calls)
  client.ask("upload\n{descent}{rethrows}{"unwind\n".repeat(calls)}end", "ok 1000000 steps")
  client.travel("next", "stopped breakpoint")
  client.ask("stack", "ok 100 of {calls} frames")
  client.ask("failure", "ok")
  client.ask("exceptions", "ok 100 of {calls} exceptions")
}

// With a full list, each move crosses the longest trace, and then the deepest stack.
fn cross_largest_library(edit client: Client) {
  for n in 0..256 { client.ask("skip {long_file(n)}", "ok") }

  client.ask("skips", "ok 256 files")
  library = "call f {long_file(255)}:1\n{"line 2\n".repeat(max_steps - 3)}return\n"
  client.ask("upload\ncall main a.c:1 n=7\n{library}end", "ok 1000000 steps")
  for move in ["step", "step", "step back"] {
    client.travel(move, "stopped arrived")
    client.ask("print n", "ok 7")
  }

  client.ask("unskip {long_file(0)}", "ok")
  client.ask("skip a.c", "ok")
  client.ask("upload\n{runaway_recursion()}end", "ok 1000000 steps")
  for move in ["step back", "next back", "finish back"] {
    client.travel("step", "stopped end")
    client.travel(move, "stopped arrived")
    client.ask("stack", "ok 0 of 0 frames")
  }
}

// Connects, and starts a travel that would take minutes.
fn traveler(port: net.Port) -> Client {
  var client = searcher(port, calls: 50_000, slowest_breakpoints)
  client.ask("continue", "ok traveling")
  client
}

// The travel would take minutes, and the server can't tell whether its client is still there.
fn pipe_slow_travel(port: net.Port) {
  var client = Client.new(port)
  client.send("{upload_of_calls(200_000)}\n{slow_breakpoints(100, comparisons: 60)}continue\n")
  Net.shutdown(client.socket)
  client.receive("ok 200000 steps")
  for _ in 0..100 { client.receive("ok breakpoint") }
  client.receive("ok traveling")

  started = Clock.monotonic()
  position = client.row()
  if not (position.trim_prefix("at ").cut(' ').0.to_int() is some(step) and 0 < step < 200_000) {
    panic("expected a position short of the end, but got `{position}`")
  }

  client.receive("stopped interrupted")
  elapsed = Clock.monotonic() - started
  if not 9s <= elapsed <= 13s { panic("the travel was interrupted after {elapsed}") }
  client.expect_end()
}

// The line takes many slices to arrive, and its last word mustn't be taken for a request.
fn flood_while_traveling(port: net.Port) {
  var client = traveler(port)
  client.send(" ".repeat(100_000))
  client.ask("interrupt", "error limit ")
  client.ask("interrupt", "ok")
  client.receive("stopped interrupted")
}

// Each traveler gets a goodbye without delay, even one who has sent half of a request, or has
// closed her sending side.
fn shut_down_while_traveling(port: net.Port) {
  var clients = List<Client>(), signaled = Clock.monotonic()
  with_server(port, "300M", () => {
    for unfinished in ["", "whe"] {
      var client = traveler(port)
      client.send(unfinished)
      clients.push(client)
    }

    piped = traveler(port)
    Net.shutdown(piped.socket)
    clients.push(piped)

    // Once a later client has had a reply, the server has read what those three sent.
    _ = traveler(port)
    signaled = Clock.monotonic()
  })

  // The listener would give up on its sessions after about 3.5 s.
  if Clock.monotonic() - signaled > 3s { panic("the travels held up the shutdown") }
  for edit client in clients {
    client.receive("bye shutdown")
    client.expect_end()
  }
}

fn main() {
  port = settings.port("PORT") else panic("PORT isn't set")
  with_server(port, "3G", () => {
    var client = Client.new(port), other = Client.new(port)
    browse_most_variables(edit other)
    browse_deepest_stack(edit client)
    interrupt_slowest_travel(edit client, edit other)
    upload_while_traveling(edit client)
    misspell_upload(edit client)
  })

  with_server(port, "3G", () => {
    var client = Client.new(port)
    browse_most_exceptions(edit client)
    browse_most_holders(edit client)
  })

  with_server(port, "3G", () => {
    var client = Client.new(port)
    cross_largest_library(edit client)
  })

  with_server(port, "300M", () => {
    pipe_slow_travel(port)
    flood_while_traveling(port)
  })

  shut_down_while_traveling(port)
}
