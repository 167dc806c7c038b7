// In a scene, a travel takes no time, so nothing can happen in the middle of one. These tests
// begin with a traveling session, and a connection on which something has already happened.
import clock { FakeClock }
import fake_net
import ./helpers { ask, loaded }
import ./session { steps_per_slice }

with fake_net

// `scenario` gets the client's socket, and the server's connection and session.
fn while_traveling(scenario: fn(net.Conn, edit listener.Connection, edit Debugger)) {
  :ok(server) = Net.listen("127.0.0.1", 8090) else panic("couldn't listen")
  :ok(client) = Net.connect("127.0.0.1", 8090) else panic("couldn't connect")
  :ok(accepted) = Net.accept(server) else panic("couldn't accept")
  var connection = listener.wrap_outgoing(accepted.id(), 60s)
  var debugger = loaded("call main a.c:1\n" + "line 2\n".repeat(5 * steps_per_slice))
  expect ask(edit debugger, "continue") == "ok traveling"
  scenario(client, edit connection, edit debugger)
}

fn travel(edit connection: listener.Connection, edit debugger: Debugger) {
  var reader = LineReader.new()
  _ = travel_until_line(edit connection, edit debugger, edit reader)
}

test "a travel sees the input end, once what was sent has been taken in" {
  // One read follows each slice, and takes in up to 4 KB.
  (unfinished, slices) = each(("", 1), ("whe", 2), ("x".repeat(4097), 3))
  while_traveling((client, edit connection, edit debugger) => {
    _ = Net.write(client, unfinished)
    Net.shutdown(client)
    _ = tasks.sleep(1s)
    expect travel(edit connection, edit debugger) fails listener.EndReason.closed
    expect debugger.step == slices * steps_per_slice
  })
}

test "once the input has ended, a travel has 10 seconds" {
  // This clock moves on at each reading, and so once during each slice.
  (tick_ms, slices) = each((4999, 3), (5000, 2))
  while_traveling((_, edit connection, edit debugger) => {
    with Clock = FakeClock { step: tick_ms } {
      expect finish_travel(edit connection, edit debugger)
        == "at {slices * steps_per_slice} depth 1 in main a.c:2\nevent line 2\nstopped interrupted\n"
    }
  })
}

// Finishes the travel while another session takes these turns on the core, and returns its notice.
fn finish_beside(
  edit connection: listener.Connection,
  edit debugger: Debugger,
  turns: [Duration],
) -> Text {
  tasks.all(
    () => finish_travel(edit connection, edit debugger),
    () => {
      for turn in turns {
        Timer.block_core(turn)
        _ = tasks.sleep(0s)
      }
    },
  ).0
}

test "waiting for another session doesn't use up a travel's 10 seconds" {
  while_traveling((_, edit connection, edit debugger) => {
    expect finish_beside(edit connection, edit debugger, [6s, 6s, 6s, 6s])
      .ends_with("\nstopped end\n")
  })
}

type Turn = Int where 0 <= it <= 20_000  // in milliseconds

test "a travel whose input has ended stops in the same place, whatever other sessions do" (
  turns: [Turn],
) {
  // Each reading of the clock takes this long, which stands for the travel's own work.
  (tick_ms, stop) = each((0, "end"), (1000, "end"), (3400, "interrupted"))
  var notices = List<Text>()
  for waits in [List<Duration>(), turns.map(ms => Duration.from_ms(ms))] {
    while_traveling((_, edit connection, edit debugger) => {
      with Clock = FakeClock { step: tick_ms } {
        notices.push(finish_beside(edit connection, edit debugger, waits))
      }
    })
  }

  expect notices[0].ends_with("\nstopped {stop}\n") and notices[1] == notices[0]
}

test "a travel ends with the slice in which it was canceled, as a shutdown" {
  while_traveling((_, edit connection, edit debugger) => {
    _ = tasks.within(0s, () => {
      expect travel(edit connection, edit debugger) fails listener.EndReason.draining
    })

    expect debugger.step == steps_per_slice
  })
}
