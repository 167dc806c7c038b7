// Decides how many sessions fit in memory, and when a request or an upload gets `error full`.
//
// The runtime ends a session that takes the server past 65% of its memory limit, or 75% if there's
// room for only one session. That would lose its trace and breakpoints, so the server stays below:
// - Traces may take half of the memory.
// - The sessions' lists and unread replies may take an eighth.
// - A request is refused if its reply might come within 1% of where the runtime steps in.
import runtime
import server/listener
import ./debugger { Debugger, max_watches }
import ./line { max_line_size }
import ./page { page_size }
import ./refusal { Refusal }
import ./request { Query, Request }

const max_percent_for_traces = 50
const max_percent_for_replies = 64
const max_percent_for_only_session = 74

// The most that a session holds besides its trace: breakpoints, watches, skips and an unread reply.
const memory_per_session = 8 << 20

// A row is at most a line and a few words, and is held three times over while its reply is built.
const memory_per_row = 3 * (max_line_size + 64)

// The listener fills half of the memory with sessions, so each counts four times to make that an
// eighth.
pub const listener_options: listener.Options = listener.Options {
  files_per_connection: 0,
  memory_per_connection: 4 * memory_per_session,
}

// The runtime needs a moment to take back what a large upload has freed. An upload that follows
// within about 0.1 s can be charged for all of that as well, and be refused though it fits.
pub const reclaim_time = 1s

pub const shortage = Refusal { code: :full, message: "the server is short of memory" }

// An upload asks this at each of its lines.
pub fn has_room_for_traces() -> Bool { not would_pass(max_percent_for_traces, bytes: 0) }

pub fn has_room_for_request(debugger: Debugger, request: Request) -> Bool {
  rows = rows_needed(debugger, request) else return true
  bytes = rows * memory_per_row
  not would_pass(max_percent_for_replies, bytes)
    or listener_options.effective_max_connections() == 1
      and not would_pass(max_percent_for_only_session, bytes)
}

// Whether so many more bytes would take the server past that much of its memory limit.
fn would_pass(percent: Int, bytes: Int) -> Bool {
  runtime.read(:memory) is some(used)
    and runtime.read(:memory_limit) is some(limit)
    and used + bytes > limit / 100 * percent
}

// How many rows there has to be memory for, or none if the request mustn't be refused for lack of
// it.
fn rows_needed(debugger: Debugger, request: Request) -> Int? {
  // She can always stop a travel, make room or leave.
  claim if request is :interrupt | :delete_breakpoint(_) | :unwatch(_) | :unskip(_) | :quit {
    result is none
  }

  if debugger.is_traveling() { return none }
  match request {
    :query(query) => max_rows(debugger, query)
    :go_to(_) | :go_to_failure | :move(_, _) => rows_in_stop(debugger.watches.size)
    // A list only grows while that leaves room for anyone's stop, which can't be refused.
    :add_breakpoint(_) | :watch(_) | :skip(_) => rows_in_stop(max_watches)
    // An upload is checked at each line.
    :upload | :interrupt | :delete_breakpoint(_) | :unwatch(_) | :unskip(_) | :quit => none
  }
}

// The most rows that the answer to a query can have, with its last line.
fn max_rows(debugger: Debugger, query: Query) -> Int {
  match query {
    :position => rows_in_stop(debugger.watches.size)
    :stack(_) | :locals(_, _) | :globals(_) | :exceptions(_) => page_size + 1
    // `changed` has a position, its event, and a last line whose two values count as two rows.
    // `print` has just one row, but is asked for the same room.
    :last_change(_, _) | :print(_, _) => 4
    :breakpoints => debugger.breakpoints.size + 1
    :skips => debugger.skips.size + 1
  }
}

// Besides the watches, there are the position, its event, its exception and the last line.
fn rows_in_stop(watches: Int) -> Int { watches + 4 }
