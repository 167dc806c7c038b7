// Tries a piped search on the built server, while other clients take most of its time.
import settings
import ./harness { searcher, slow_breakpoints, with_server }

// Alone, the search takes well under a second. A larger one could need its 10 seconds on a slow
// machine, so it's the number of others that makes it last longer than that.
const steps = 150_000
const others = 45

fn main() {
  port = settings.port("PORT") else panic("PORT isn't set")
  with_server(port, "4G", () => {
    var piped = searcher(port, steps, slow_breakpoints(1, comparisons: 12))
    var crowd =
      List.filled_by(others, _ => searcher(port, 2000, slow_breakpoints(256, comparisons: 12)))
    for edit other in crowd { other.ask("continue", "ok traveling") }

    piped.send("continue\n")
    Net.shutdown(piped.socket)
    piped.receive("ok traveling")
    piped.receive("stopped end")
    piped.expect_end()
  })
}
