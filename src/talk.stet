// Handles one connection: it reads each request, and sends the reply.
import net
import tasks
import server/listener
import ./debugger { Debugger }
import ./line { Line, too_long }
import ./line_reader { LineReader }
import ./memory
import ./refusal { Refusal }
import ./report
import ./request
import ./screen { Screen, Verdict }
import ./session { Action }
import ./travel { Stop }
import ./upload_reader { read_upload }

// How long a client may be silent if she has had a trace or is uploading one, and if not.
const long_silence = 8h
const short_silence = 60s

// How much time a travel may take after the input has ended, since its client may have left.
const unattended_time = 10s

pub const options: listener.Options = listener.Options {
  ..memory.listener_options,
  idle_timeout: short_silence,
  read_timeout: short_silence,
  shutdown_timeout: 4s,
}

pub fn handle_connection(edit connection: listener.Connection) {
  run_session(edit connection) catch Refusal(_) { panic("a travel can always be stopped") }
}

fn run_session(edit connection: listener.Connection) {
  var debugger = Debugger.new(), reader = LineReader.new(), screen = Screen.new()
  answer_requests(
    edit connection,
    edit debugger,
    edit reader,
    edit screen,
  ) catch listener.EndReason.closed {
    refuse_unfinished_line(edit connection, edit reader, edit screen)
  }

  // She may have closed only her sending side, and still be reading.
  if debugger.is_traveling() {
    connection.send(finish_travel(edit connection, edit debugger))
  }
}

// ## Requests

fn answer_requests(
  edit connection: listener.Connection,
  edit debugger: Debugger,
  edit reader: LineReader,
  edit screen: Screen,
) {
  // **Hanging up.** The server only does that after `quit`, or when the screen turns a client away.
  // So no refusal ends the session of a client who has named a request.
  claim if succeeds {
    not screen.has_seen_request and last Screen.judge returned :turn_away
      or last session.respond returned :close
  }

  var has_had_trace = false
  loop {
    connection.mark_idle()  // A shutdown doesn't wait for a connection that is between requests.
    if travel_until_line(edit connection, edit debugger, edit reader) is some(notice) {
      connection.send(notice)
      continue
    }

    (line, verdict) = read_past_dropped(edit connection, edit reader, edit screen)
    if verdict is :drop { continue }

    action = carry_out(edit debugger, line) catch refusal {
      connection.send(refusal.line())
      if verdict is :turn_away { return }
      screen.note_refusal(line, refusal)
      continue
    }

    match action {
      :reply(text) => connection.send(text)
      :read_upload => {
        set_patience(edit connection, is_patient: true)
        upload = read_upload(edit connection, edit reader)
        connection.send(session.finish_upload(edit debugger, upload))
        has_had_trace = has_had_trace or debugger.has_trace()
        set_patience(edit connection, is_patient: has_had_trace)
      }
      :close => return connection.send("ok bye\n")
    }
  }
}

// Returns the next line that isn't dropped. So that a travel can go on, it returns a dropped one
// if no more have arrived, or if that one was too long.
fn read_past_dropped(
  edit connection: listener.Connection,
  edit reader: LineReader,
  edit screen: Screen,
) -> (Line, Verdict) {
  loop {
    line = reader.read(edit connection)
    verdict = screen.judge(line)
    if verdict is not :drop or line is :overlong(_) or not connection.buffered().has('\n') {
      return (line, verdict)
    }
  }
}

fn carry_out(edit debugger: Debugger, line: Line) -> Action {
  :whole(bytes) = line else fail too_long
  asked = request.parse(bytes)
  if not memory.has_room_for_request(debugger, asked) { fail memory.shortage }
  session.respond(edit debugger, asked)
}

// Answers the line that the input ended in, unless it's one to drop.
fn refuse_unfinished_line(
  edit connection: listener.Connection,
  edit reader: LineReader,
  edit screen: Screen,
) {
  if connection.buffered().is_empty() { return }
  line = reader.read_unfinished(edit connection)
  if screen.judge(line) is :drop { return }
  connection.send(line.refusal_as_unfinished("a line feed").line())
}

// Sets how long the client may be silent, both between requests and in the middle of one.
fn set_patience(edit connection: listener.Connection, is_patient: Bool) {
  silence = if is_patient { long_silence } else { short_silence }
  connection.idle_timeout = silence
  connection.read_timeout = silence

  // A full listener would add up her pauses in one request, and give her place to a newcomer.
  connection.evict_when_full = if is_patient { :never } else { options.evict_when_full }
}

// ## Travels

// Goes on with any travel until a whole line has arrived. Returns its notice if it stops first.
fn travel_until_line(
  edit connection: listener.Connection,
  edit debugger: Debugger,
  edit reader: LineReader,
) -> Text? {
  // **Between slices,** the input is always looked at, and no slice follows a whole request.
  claim before session.travel_on(_) {
    LineReader.has_line_ready.calls.size == session.travel_on.calls.size
      and every LineReader.has_line_ready returned has_line { not has_line }
  }

  while debugger.is_traveling() {
    if session.travel_on(edit debugger) is some(notice) { return notice }
    give_way()
    if reader.has_line_ready(edit connection) { break }
  }

  none
}

// Goes on with a travel whose input has ended, and returns the notice of its stop.
fn finish_travel(edit connection: listener.Connection, edit debugger: Debugger) -> Text {
  require debugger.is_traveling()

  // **Once the input has ended,** a travel still stops where it should, unless it's interrupted.
  claim if fails {
    fails listener.EndReason.draining or fails listener.EndReason.aborted
  }

  claim if succeeds and old debugger.travel is some(travel) {
    not debugger.is_traveling() and any stop: Stop {
      (stop is :interrupted or debugger.is_right_stop(travel, stop))
        and result == report.stop_notice(debugger, stop)
    }
  }

  connection.flush()
  connection.mark_idle()

  // Only its own slices count, since other sessions may take any time between them.
  var spent = 0s
  while spent < unattended_time {
    invariant debugger.is_still_on(old debugger.travel)

    started = Clock.monotonic()
    if session.travel_on(edit debugger) is some(notice) { return notice }
    spent += Clock.monotonic() - started
    give_way()
  }

  debugger.interrupt()
  report.stop_notice(debugger, :interrupted)
}

// Lets other sessions run between slices, and ends this one if the server is shutting down.
fn give_way() {
  // A shutdown doesn't cancel a session that has half of a request until it may be too late for
  // the goodbye. Nothing else cancels one, and failing with `aborted` would lose the goodbye too.
  if not tasks.yield_now() or listener.is_draining() { fail listener.EndReason.draining }
}

// ## Goodbyes

// The listener calls this whenever a connection ends, unless handle_connection returned normally.
pub fn send_goodbye(socket: net.Conn, reason: listener.EndReason) {
  match reason {
    :full => _ = Net.write(socket, "bye full\n")
    :draining => _ = Net.write(socket, "bye shutdown\n")
    :idle => _ = Net.write(socket, "bye idle\n")
    :too_long | :stopped(_) | :closed | :aborted => {}
  }
}
