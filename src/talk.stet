// Handles one connection: it reads each request, and sends the reply.
import net
import tasks
import server/listener
import ./debugger { Debugger }
import ./line { Line, too_long }
import ./line_reader { LineReader }
import ./memory
import ./refusal { Refusal }
import ./report
import ./request
import ./screen { Screen }
import ./session { Action }
import ./travel { Stop }
import ./upload_reader { read_upload }

// How long a client may be silent if she has had a trace or is uploading one, and if not.
const programmer_silence = 8h
const stranger_silence = 60s

// How much time a travel may take after the input has ended, since its client may have left.
const unattended_time = 10s

pub const options: listener.Options = listener.Options {
  ..memory.listener_options,
  idle_timeout: stranger_silence,
  read_timeout: stranger_silence,
  shutdown_timeout: 4s,
}

// What's remembered of the input.
type Input { reader: LineReader = LineReader.new(), screen: Screen = Screen.new() }

pub fn handle_connection(edit connection: listener.Connection) {
  var debugger = Debugger.new(), input = Input {}
  answer_requests(edit connection, edit debugger, edit input) catch :closed {
    refuse_unfinished_line(edit connection, edit input)
  }

  // She may have closed only her sending side, and still be reading.
  if debugger.is_traveling() {
    notice = finish_travel(edit connection, edit debugger) catch Refusal(_) {
      panic("a travel can always be stopped")
    }

    connection.send(notice)
  }
}

fn answer_requests(
  edit connection: listener.Connection,
  edit debugger: Debugger,
  edit input: Input,
) {
  // **Hanging up.** The server only does that after `quit`, or on a foreigner. So no refusal ends
  // the session of a client who has named a request.
  claim if succeeds {
    input.screen.client is :foreigner or last session.respond returned :close
  }

  var has_had_trace = false
  loop {
    action = next_action(edit connection, edit debugger, edit input) catch Refusal(refusal) {
      connection.send(refusal.line())
      if input.screen.client is :foreigner { return }
      continue
    }

    match action {
      none => {}
      some(:reply(text)) => connection.send(text)
      some(:read_upload) => {
        set_patience(edit connection, is_patient: true)
        connection.send(
          session.finish_upload(edit debugger, read_upload(edit connection, edit input.reader))
        )
        input.screen.note_upload_read()
        has_had_trace = has_had_trace or debugger.has_trace()
        set_patience(edit connection, is_patient: has_had_trace)
      }
      some(:close) => return connection.send("ok bye\n")
    }
  }
}

// Sets how long the client may be silent, both between requests and in the middle of one.
fn set_patience(edit connection: listener.Connection, is_patient: Bool) {
  silence = if is_patient { programmer_silence } else { stranger_silence }
  connection.idle_timeout = silence
  connection.read_timeout = silence

  // A full listener would add up her pauses in one request, and give her place to a newcomer.
  connection.evict_when_full = if is_patient { :never } else { options.evict_when_full }
}

// Waits for a request and carries it out, or returns a notice if a travel stops first. It returns
// none if the lines that came were all dropped.
fn next_action(
  edit connection: listener.Connection,
  edit debugger: Debugger,
  edit input: Input,
) -> Action? {
  // **Between slices,** the input is always looked at, and no slice follows a whole request.
  claim before session.travel_on(_) {
    LineReader.has_line_ready.calls.size == session.travel_on.calls.size
      and every LineReader.has_line_ready returned has_line { not has_line }
  }

  connection.mark_idle()  // A shutdown doesn't wait for a connection that is between requests.
  while debugger.is_traveling() {
    if session.travel_on(edit debugger) is some(notice) { return :reply(notice) }
    give_way()
    if input.reader.has_line_ready(edit connection) { break }
  }

  :whole(bytes) = (try read_admitted_line(edit connection, edit input)) else fail too_long
  asked = request.parse(bytes)
  if not memory.has_room_for_request(debugger, asked) { fail memory.shortage }
  session.respond(edit debugger, asked)
}

// Returns the next line to answer, or none once it has dropped all the lines that have arrived.
fn read_admitted_line(edit connection: listener.Connection, edit input: Input) -> Line? {
  loop {
    line = input.reader.read(edit connection)
    if input.screen.admits(line) { return line }
    if line is :overlong(_) or not connection.buffered().has('\n') { return none }
  }
}

// Lets other sessions run between slices, and ends this one if the server is shutting down.
fn give_way() {
  // A shutdown doesn't cancel a session that has half of a request until it may be too late for
  // the goodbye. Nothing else cancels one, and failing with `aborted` would lose the goodbye too.
  if not tasks.yield_now() or listener.is_draining() { fail listener.EndReason.draining }
}

// Answers the line that the input ended in, unless it's one to drop.
fn refuse_unfinished_line(edit connection: listener.Connection, edit input: Input) {
  if connection.buffered().is_empty() { return }
  line = input.reader.read_unfinished(edit connection)
  if input.screen.admits(line) {
    connection.send(line.refusal_as_unfinished("a line feed").line())
  }
}

// Goes on with a travel whose input has ended, and returns the notice of its stop.
fn finish_travel(edit connection: listener.Connection, edit debugger: Debugger) -> Text {
  require debugger.is_traveling()

  // **Once the input has ended,** a travel still stops where it should, unless it's interrupted.
  claim if fails {
    fails listener.EndReason.draining or fails listener.EndReason.aborted
  }

  claim if succeeds and old debugger.travel is some(travel) {
    not debugger.is_traveling() and any stop: Stop {
      (stop is :interrupted or debugger.is_right_stop(travel, stop))
        and result == report.stop_notice(debugger, stop)
    }
  }

  connection.flush()
  connection.mark_idle()

  // Only its own slices count, since other sessions may take any time between them.
  var spent = 0s
  while spent < unattended_time {
    invariant debugger.is_still_on(old debugger.travel)

    started = Clock.monotonic()
    if session.travel_on(edit debugger) is some(notice) { return notice }
    spent += Clock.monotonic() - started
    give_way()
  }

  debugger.interrupt()
  report.stop_notice(debugger, :interrupted)
}

// The listener calls this whenever a connection ends, unless handle_connection returned normally.
pub fn send_goodbye(socket: net.Conn, reason: listener.EndReason) {
  match reason {
    :full => _ = Net.write(socket, "bye full\n")
    :draining => _ = Net.write(socket, "bye shutdown\n")
    :idle => _ = Net.write(socket, "bye idle\n")
    :too_long | :stopped(_) | :closed | :aborted => {}
  }
}
