// Cuts a connection's input into lines, and never holds much more than one line's worth.
import tasks
import server/listener { Connection }
import ./line { Line, max_line_size }

// This much without a line feed is too long, even if it ends with a carriage return.
const overlong_size = max_line_size + 2

const never_woken = tasks.Notify.new()

// `opening` is how the current line began, if it's too long and its start has left the buffer.
pub type LineReader { opening: List<u8> = [] }

pub fn LineReader.new() -> LineReader { LineReader {} }

// Waits for the next line. If the input ends first, what came of it is left for `read_unfinished`.
pub fn LineReader.read(edit self, edit connection: Connection) -> Line {
  bytes = connection.read_line(max_line_size) catch :too_long {
    // If the input ended inside skip_line, nothing more could be sent.
    while not connection.buffered().has('\n') {
      @drop_excess(edit connection)
      connection.fill_buffer()
    }

    line = @finish_overlong(connection.buffered().cut('\n').0)
    connection.skip_line()
    return line
  }

  :whole(bytes)
}

// Returns the line that the input ended in, which may be empty.
pub fn LineReader.read_unfinished(edit self, edit connection: Connection) -> Line {
  rest = connection.buffered()
  bytes = rest.strip_suffix("\r") else rest
  line: Line = if bytes.size > max_line_size { @finish_overlong(rest) } else { :whole(bytes) }
  connection.skip(rest.size)
  line
}

// Takes in what has arrived, without waiting for more.
pub fn LineReader.has_line_ready(edit self, edit connection: Connection) -> Bool {
  // A line that never ends can't fill the memory, and is never cut down to a size that's allowed.
  claim if succeeds { result == connection.buffered().has('\n') }
  claim if succeeds and not result { connection.buffered_size() <= overlong_size }
  claim if succeeds and connection.consumed != old connection.consumed {
    connection.buffered_size() > max_line_size + "\r".size
  }

  _ = connection.wait_for_more_input_or(never_woken, 0s, () => false)
  if connection.buffered().has('\n') { return true }

  // Waiting for the end of an overlong line would hold up the travel.
  @drop_excess(edit connection)
  false
}

// Keeps only enough of an unfinished line to have it refused if it's too long.
fn LineReader.drop_excess(edit self, edit connection: Connection) {
  excess = connection.buffered_size() - overlong_size
  if excess > 0 {
    @add_to_opening(connection.buffered()[..excess])
    connection.skip(excess)
  }
}

// Returns the overlong line that ends with `last_part`, and starts afresh for the next one.
fn LineReader.finish_overlong(edit self, last_part: [u8]) -> Line {
  @add_to_opening(last_part)
  :overlong(replace(edit @opening, []))
}

// The indent is left out, so that there's room for the first word.
fn LineReader.add_to_opening(edit self, part: [u8]) {
  @opening.extend(if @opening.is_empty() { part.trim_start() } else { part })
  @opening.truncate(max_line_size)
}
