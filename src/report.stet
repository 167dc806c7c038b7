// Words what the debugger has to show. A reply is some rows, and then a last line that ends it.
import ./debugger { Debugger }
import ./request { Query }
import ./trace { Trace }

const page_size = 100

pub fn answer(debugger: Debugger, query: Query) -> Text {
  (trace, step) = (debugger.trace, debugger.step)
  match query {
    :position => "{position_rows(debugger)}ok\n"
    :stack(skip) => {
      callers = trace.stack(step)
      page(
        callers.size,
        skip,
        "frames",
        level => "frame {level} {source_at(trace, callers[level])}",
      )
    }
  }
}

// The rows that are shown at each stop.
pub fn position_rows(debugger: Debugger) -> Text {
  (trace, step) = (debugger.trace, debugger.step)
  depth = trace.places[step].depth
  var rows = "at {step} depth {depth}"
  if depth > 0 { rows.add(" in {source_at(trace, step)}") }
  rows.add("\n")
  if step > 0 { rows.add("event {trace.events[step - 1]}\n") }
  rows
}

// The function that's running at a step, and its line. A call has to be open.
fn source_at(trace: Trace, step: Int) -> Text {
  place = trace.places[step]
  call = trace.call_of(place.frame)
  "{call.function} {call.location.file}:{place.line}"
}

// Lists one page of `total` rows, since a stack that overflowed can have a million.
fn page(total: Int, skip: Int, noun: Str, row: fn(Int) -> Text) -> Text {
  count = (total - skip).clamp(0, page_size)
  var text = ""
  for index in skip..skip + count { text.add("{row(index)}\n") }
  "{text}ok {count} of {total} {noun}\n"
}
