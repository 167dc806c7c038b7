// Tries a piped search on the built server, while other clients take most of its time.
import net
import settings
import ./harness { Client, with_server }

// Alone, the search takes well under a second. A larger one could need its 10 seconds on a slow
// machine, so it's the number of others that makes it last longer than that.
const steps = 150_000
const others = 45

fn search(calls: Int, breakpoints: Int) -> Text {
  breakpoint = "break call f if {List.filled(12, "n == -1").join(" or ")}\n"
  "upload\n{"call f a:1 n=0\n".repeat(calls)}end\n{breakpoint.repeat(breakpoints)}"
}

fn prepared(port: net.Port, calls: Int, breakpoints: Int) -> Client {
  var client = Client.new(port)
  client.send(search(calls, breakpoints))
  for _ in 0..=breakpoints { client.receive("ok ") }

  client
}

fn main() {
  port = settings.port("PORT") else panic("PORT isn't set")
  with_server(port, "4G", () => {
    var piped = prepared(port, steps, breakpoints: 1)
    var crowd = List.filled_by(others, _ => prepared(port, calls: 2000, breakpoints: 256))
    for edit other in crowd { other.ask("continue", "ok traveling") }

    piped.send("continue\n")
    Net.shutdown(piped.socket)
    piped.receive("ok traveling")
    piped.receive("stopped end")
    piped.expect_end()
  })
}
