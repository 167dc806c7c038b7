// Tries the built server when it's short of memory, which a simulation can't show.
import net
import settings
import ./harness { Client, long_file, most_exceptions, runaway_recursion, with_server }

fn survive_short_memory(edit client: Client) {
  client.ask("upload\ncall main a.c:1 n=5\nend", "ok 1 steps")
  client.ask("goto 1", "ok")
  client.ask("upload\n{runaway_recursion()}end", "error full ")
  client.ask("upload\n{most_exceptions()}end", "error full ")
  client.ask("print n", "ok 5")
  client.ask("upload\ncall main a.c:1\nreturn\nend", "ok 2 steps")
}

fn recursion_with_texts(steps: Int) -> Text {
  List.filled_by(steps / 2, n => "call f a.c:1 n={2 * n}\nset x \"{"x".repeat(30)}\"\n").join("")
}

// The shorter trace fits in 340 MB, so long as the refused one isn't still counted against it.
fn retry_with_shorter_trace(edit client: Client) {
  too_long = recursion_with_texts(500_000)
  shorter = recursion_with_texts(420_000)
  client.send("upload\n{too_long}end\nupload\n{shorter}end\n")
  client.receive("error full ")
  client.receive("ok 420000 steps")
}

// One of these traces fits in 400 MB, but the old one counts until the new one has been accepted.
fn make_room_with_empty_upload(edit client: Client) {
  upload = "upload\n{List.filled_by(300_000, n => "call f a:1 n={n}\n").join("")}end"
  client.ask(upload, "ok 300000 steps")
  client.ask("break call f", "ok breakpoint 1")
  client.ask(upload, "error full ")
  client.send("goto 1\n")
  client.receive_rows(["at 1 depth 1 in f a:1", "event call f a:1 n=0", "ok"])

  client.send("upload\nend\n{upload}\nbreakpoints\n")
  client.receive_rows(["ok 0 steps", "ok 300000 steps", "breakpoint 1 call f", "ok 1 breakpoints"])
}

// Of a megabyte each. That's more than the sockets hold, so the server is left with one.
const unread_replies = 16

// The requests that set the largest breakpoints, watches and skips.
fn largest_lists() -> List<Text> {
  condition = List.filled(64, "{"a".repeat(27)} == {"b".repeat(27)}").join(" or ")
  List.filled_by(256, n => n).flat_map(n => [
    "break call f if {condition}",
    "watch {"v".repeat(4000)}{n}",
    "skip {long_file(n)}",
  ])
}

fn fill_lists(edit client: Client) {
  for request in largest_lists() { client.ask(request, "ok") }
}

// Connects, and makes the server hold all that it can without a trace: full lists, and a reply that
// isn't read. Returns none if the server is full.
fn hoarder(port: net.Port) -> Client? {
  var client = Client.new(port)
  client.send("breakpoints\n")
  if client.last_line() == "bye full" { return none }

  fill_lists(edit client)
  client.send("breakpoints\n".repeat(unread_replies))
  client
}

// Her trace takes nearly all the memory that traces may have, and then the others take all they
// can.
fn survive_crowd(port: net.Port, sessions: Int) {
  var client = Client.new(port), crowd = List<Client>()
  trace = runaway_recursion()
  client.send("upload\n{trace}end\n")
  steps = client.last_line().trim_prefix("error full line ").cut(':').0.to_int()
    else panic("the upload wasn't refused")
  kept = steps * 9 / 10
  client.ask("upload\n{trace.lines()[..kept].join("\n")}\nend", "ok {kept} steps")
  client.ask("goto {kept}", "ok")

  while hoarder(port) is some(next) { crowd.push(next) }
  if crowd.size + 1 < sessions { panic("only {crowd.size} others were let in") }
  client.ask("stack", "ok 100 of {kept} frames")
  for edit other in crowd {
    for _ in 0..unread_replies { other.receive("ok 256 breakpoints") }
  }
}

fn padded_name(n: Int, size: Int) -> Text { "v{n}".pad_end(size, 'x') }

// Her trace only just fits, and then she and some others fill their lists.
fn list_variables(port: net.Port, count: Int, name_size: Int, others: Int, is_local: Bool) {
  (start, scope, listing) = if is_local {
    ("call main a:1\n", "", "locals 0")
  } else {
    ("", "::", "globals")
  }

  sets = List.filled_by(count, n => "set {scope}{padded_name(n, name_size)} 1\n").join("")
  steps = count + start.lines().size
  var client = Client.new(port), crowd = List.filled_by(others, _ => Client.new(port))
  client.ask("upload\n{start}{sets}end", "ok {steps} steps")
  client.ask("goto {steps}", "ok")
  fill_lists(edit client)
  for edit other in crowd { fill_lists(edit other) }

  client.ask(listing, "ok 100 of {count} variables")
  client.send("{listing} {count - 50}\n")
  for n in count - 50..count {
    if client.row() != "var {padded_name(n, name_size)} 1" { panic("row {n} is wrong") }
  }

  client.receive("ok 50 of {count} variables")
}

// Returns whether the next request was carried out. Otherwise it has to have been for lack of
// memory.
fn is_answered(edit client: Client) -> Bool {
  line = client.last_line()
  if line == "ok traveling" { client.receive("stopped ") }
  if line.starts_with("error full ") { return false }
  if not line.starts_with("ok") { panic("expected `ok` or `error full`, but got `{line}`") }
  true
}

const with_long_replies: List<Text> = [
  "goto 1",
  "where",
  "step",
  "next back",
  "stack",
  "locals",
  "globals",
  "exceptions",
  "print x",
  "changed x",
  "breakpoints",
  "skips",
]

// There may be no room for both the trace and everyone's lists, but nobody loses a session.
fn survive_any_request(port: net.Port, steps: Int, others: Int) {
  var clients = List.filled_by(1 + others, _ => Client.new(port))
  for edit other in clients[1..] { other.ask("upload\ncall f a:1\nline 2\nend", "ok") }

  sets = List.filled_by(steps - 1, n => "set v{n} 1\n").join("")
  clients[0].ask("upload\ncall f a:1\n{sets}end", "ok {steps} steps")
  requests = largest_lists() + with_long_replies
  var breakpoints = List<Int>()
  for edit client in clients {
    client.send(requests.join("\n") + "\n")
    breakpoints.push(
      requests.count(sent => is_answered(edit client) and sent.starts_with("break "))
    )
  }

  // Making room is never refused, and a breakpoint that was refused wasn't set.
  for at, count in breakpoints {
    for id in 1..=count { clients[at].ask("delete {id}", "ok") }
    clients[at].ask("delete {count + 1}", "error missing")
  }

  for edit client in clients { client.ask("quit", "ok bye") }
}

fn main() {
  port = settings.port("PORT") else panic("PORT isn't set")
  with_server(port, "300M", () => {
    var client = Client.new(port)
    survive_short_memory(edit client)
  })

  with_server(port, "340M", () => {
    var client = Client.new(port)
    retry_with_shorter_trace(edit client)
  })

  with_server(port, "400M", () => {
    var client = Client.new(port)
    make_room_with_empty_upload(edit client)
  })

  for (memory, sessions) in [("200M", 3), ("400M", 6)] {
    with_server(port, memory, () => survive_crowd(port, sessions))
  }

  // What `stet build` makes has room for 5,750 and 450,000, but a script's build has a little less.
  for is_local in [false, true] {
    with_server(port, "100M", () => list_variables(port, 5720, 4000, others: 0, is_local))
    with_server(port, "512M", () => list_variables(port, 435_000, 130, others: 7, is_local))
  }

  // The last trace's indexes grow just as it ends, which takes it past half of the memory.
  for (memory, steps, others) in [("16M", 16_000, 0), ("32M", 45_000, 0), ("144M", 262_145, 1)] {
    with_server(port, memory, () => survive_any_request(port, steps, others))
  }
}
