// Handles one connection: it reads each request, and sends the reply.
import net
import tasks
import server/listener
import ./debugger { Debugger }
import ./event { Event }
import ./memory
import ./refusal { Refusal }
import ./report
import ./request
import ./screen { Screen }
import ./session { Action }
import ./travel { Stop }
import ./upload { Upload }

pub const max_line_size = 4096

// This much without a line feed is too long, even if it ends with a carriage return.
const overlong_size = max_line_size + 2

const overlong = Refusal { code: :limit, message: "a line can have {max_line_size} bytes" }

// How long a client may be silent if she has had a trace or is uploading one, and if not.
const programmer_silence = 8h
const stranger_silence = 60s

// How much time a travel may take after the input has ended, since its client may have left.
const unattended_time = 10s

const never_woken = tasks.Notify.new()

pub const options: listener.Options = listener.Options {
  ..memory.listener_options,
  idle_timeout: stranger_silence,
  read_timeout: stranger_silence,
  shutdown_timeout: 4s,
}

// What's remembered of the input. `opening` is how the current line began, if it's too long to
// keep.
type Input { screen: Screen = Screen.new(), opening: List<u8> = [] }

pub fn handle_connection(edit connection: listener.Connection) {
  var debugger = Debugger.new(), input = Input {}
  answer_requests(edit connection, edit debugger, edit input) catch :closed {
    refuse_unfinished_line(edit connection, edit input)
  }

  // She may have closed only her sending side, and still be reading.
  if debugger.is_traveling() {
    notice = finish_travel(edit connection, edit debugger) catch Refusal(_) {
      panic("a travel can always be stopped")
    }

    connection.send(notice)
  }
}

fn answer_requests(
  edit connection: listener.Connection,
  edit debugger: Debugger,
  edit input: Input,
) {
  // **Hanging up.** The server only does that after `quit`, or on a foreigner. So no refusal ends
  // the session of a client who has named a request.
  claim if succeeds {
    input.screen.client is :foreigner or last session.respond returned :close
  }

  var has_had_trace = false
  loop {
    action = next_action(edit connection, edit debugger, edit input) catch Refusal(refusal) {
      connection.send(refusal.line())
      if input.screen.client is :foreigner { return }
      continue
    }

    match action {
      none => {}
      some(:reply(text)) => connection.send(text)
      some(:read_upload) => {
        set_patience(edit connection, is_patient: true)
        connection.send(session.finish_upload(edit debugger, read_upload(edit connection)))
        input.screen.note_upload_read()
        has_had_trace = has_had_trace or debugger.has_trace()
        set_patience(edit connection, is_patient: has_had_trace)
      }
      some(:close) => return connection.send("ok bye\n")
    }
  }
}

// Sets how long the client may be silent, both between requests and in the middle of one.
fn set_patience(edit connection: listener.Connection, is_patient: Bool) {
  silence = if is_patient { programmer_silence } else { stranger_silence }
  connection.idle_timeout = silence
  connection.read_timeout = silence

  // A full listener would add up her pauses in one request, and give her place to a newcomer.
  connection.evict_when_full = if is_patient { :never } else { options.evict_when_full }
}

// Waits for a request and carries it out, or returns a notice if a travel stops first. It returns
// none if the lines that came were all dropped.
fn next_action(
  edit connection: listener.Connection,
  edit debugger: Debugger,
  edit input: Input,
) -> Action? {
  // **Between slices,** the input is always looked at, and no slice follows a whole request.
  claim before session.travel_on(_) {
    has_whole_line.calls.size == session.travel_on.calls.size
      and every has_whole_line returned has_line { not has_line }
  }

  connection.mark_idle()  // A shutdown doesn't wait for a connection that is between requests.
  while debugger.is_traveling() {
    if session.travel_on(edit debugger) is some(notice) { return :reply(notice) }
    give_way()
    if has_whole_line(edit connection, edit input.opening) { break }
  }

  line = try read_admitted_line(edit connection, edit input)
  asked = request.parse(line)
  if not memory.has_room_for_request(debugger, asked) { fail memory.shortage }
  session.respond(edit debugger, asked)
}

// Lets other sessions run between slices, and ends this one if the server is shutting down.
fn give_way() {
  // A shutdown doesn't cancel a session that has half of a request until it may be too late for
  // the goodbye. Nothing else cancels one, and failing with `aborted` would lose the goodbye too.
  if not tasks.yield_now() or listener.is_draining() { fail listener.EndReason.draining }
}

// Answers the line that the input ended in, unless it's one to drop.
fn refuse_unfinished_line(edit connection: listener.Connection, edit input: Input) {
  if connection.buffered().is_empty() { return }
  add_to_opening(edit input.opening, connection.buffered())
  refusal = drop_unfinished(edit connection, "a line feed")
  if input.screen.admits(input.opening, is_overlong: refusal == overlong) {
    connection.send(refusal.line())
  }
}

// Goes on with a travel whose input has ended, and returns the notice of its stop.
fn finish_travel(edit connection: listener.Connection, edit debugger: Debugger) -> Text {
  require debugger.is_traveling()

  // **Once the input has ended,** a travel still stops where it should, unless it's interrupted.
  claim if fails {
    fails listener.EndReason.draining or fails listener.EndReason.aborted
  }

  claim if succeeds and old debugger.travel is some(travel) {
    not debugger.is_traveling() and any stop: Stop {
      (stop is :interrupted or debugger.is_right_stop(travel, stop))
        and result == report.stop_notice(debugger, stop)
    }
  }

  connection.flush()
  connection.mark_idle()

  // Only its own slices count, since other sessions may take any time between them.
  var spent = 0s
  while spent < unattended_time {
    invariant debugger.is_still_on(old debugger.travel)

    started = Clock.monotonic()
    if session.travel_on(edit debugger) is some(notice) { return notice }
    spent += Clock.monotonic() - started
    give_way()
  }

  debugger.interrupt()
  report.stop_notice(debugger, :interrupted)
}

// Returns the next line to answer, or none once it has dropped all the lines that have arrived.
fn read_admitted_line(edit connection: listener.Connection, edit input: Input) -> List<u8>? {
  loop {
    line = read_line(edit connection, edit input.opening) catch Refusal(refusal) {
      if input.screen.admits(replace(edit input.opening, []), is_overlong: true) { fail refusal }
      return none
    }

    if input.screen.admits(line, is_overlong: false) { return line }
    if not connection.buffered().has('\n') { return none }
  }
}

// Takes in what has arrived, without waiting for more.
fn has_whole_line(edit connection: listener.Connection, edit opening: List<u8>) -> Bool {
  // A line that never ends can't fill the memory, and is never cut down to a size that's allowed.
  claim if succeeds { result == connection.buffered().has('\n') }
  claim if succeeds and not result { connection.buffered_size() <= overlong_size }
  claim if succeeds and connection.consumed != old connection.consumed {
    connection.buffered_size() > max_line_size + "\r".size
  }

  _ = connection.wait_for_more_input_or(never_woken, 0s, () => false)
  if connection.buffered().has('\n') { return true }

  // Waiting for the end of an overlong line would hold up the travel.
  drop_excess(edit connection, edit opening)
  false
}

// Keeps only enough of an unfinished line to have it refused if it's too long.
fn drop_excess(edit connection: listener.Connection, edit opening: List<u8>) {
  excess = connection.buffered_size() - overlong_size
  if excess > 0 {
    add_to_opening(edit opening, connection.buffered()[..excess])
    connection.skip(excess)
  }
}

// Adds the next part of a line. The indent is left out, so that there's room for the first word.
fn add_to_opening(edit opening: List<u8>, part: [u8]) {
  opening.extend(if opening.is_empty() { part.trim_start() } else { part })
  opening.truncate(max_line_size)
}

// A line that's too long is skipped and refused, and `opening` is left with its start. One that the
// input ends in is left in the buffer.
fn read_line(edit connection: listener.Connection, edit opening: List<u8>) -> List<u8> {
  connection.read_line(max_line_size) catch :too_long {
    // If the input ended inside skip_line, nothing more could be sent.
    while not connection.buffered().has('\n') {
      drop_excess(edit connection, edit opening)
      connection.fill_buffer()
    }

    add_to_opening(edit opening, connection.buffered().cut('\n').0)
    connection.skip_line()
    fail overlong
  }
}

// Drops the line that the input ended in, and returns why it's refused.
fn drop_unfinished(edit connection: listener.Connection, expected: Str) -> Refusal {
  line = connection.buffered()
  is_overlong = (line.strip_suffix("\r") else line).size > max_line_size
  connection.skip(line.size)
  if is_overlong { return overlong }
  Refusal { code: :syntax, message: "expected {expected}, but the input ended" }
}

fn read_upload(edit connection: listener.Connection) -> Upload {
  // **An accepted upload** has an event for each line that was read before the last, and no other.
  claim if succeeds and not result.is_refused() {
    read_line.calls.size == result.trace.events.size + 1 and were_sent(result.trace.events)
  }

  // Accepted or not, it's read up to the first `end`. If the input ends first, it's refused.
  claim if succeeds {
    if read_line failed listener.EndReason.closed {
      result.is_refused()
    } else {
      last read_line returned line and line.trim() == "end"
    }
  }

  claim before read_line(_) {
    every read_line returned earlier { earlier.trim() != "end" }
  }

  var upload = Upload.new(), unused_opening = List<u8>()
  loop {
    invariant if not upload.is_refused() {
      read_line.calls.size == upload.trace.events.size and were_sent(upload.trace.events)
    }

    line = read_line(edit connection, edit unused_opening) catch failure {
      match failure {
        Refusal(refusal) => upload.abandon(refusal)
        listener.EndReason(:closed) => break
        listener.EndReason(reason) => fail reason
      }

      continue
    }

    if line.trim() == "end" { return upload }
    if not upload.is_refused() and not memory.has_room_for_traces() {
      upload.abandon(memory.shortage)
      _ = tasks.sleep(memory.reclaim_time)
    }

    upload.add_line(line)
  }

  upload.abandon(drop_unfinished(edit connection, "end and a line feed"))
  upload
}

// Whether the first lines that were read spell these events.
spec fn were_sent(events: [Event]) -> Bool {
  events.size <= read_line.calls.size and every at, recorded in events {
    read_line.calls[at].result is some(line)
      and event.parse_line(line) returns sent
      and sent == recorded
  }
}

// The listener calls this whenever a connection ends, unless handle_connection returned normally.
pub fn send_goodbye(socket: net.Conn, reason: listener.EndReason) {
  match reason {
    :full => _ = Net.write(socket, "bye full\n")
    :draining => _ = Net.write(socket, "bye shutdown\n")
    :idle => _ = Net.write(socket, "bye idle\n")
    :too_long | :stopped(_) | :closed | :aborted => {}
  }
}
