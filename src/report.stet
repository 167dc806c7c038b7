// Words what the debugger has to show. A reply is some rows, and then a last line that ends it.
import ./debugger { Debugger }
import ./page { Page, page_size }
import ./refusal { refuse }
import ./request { Query }
import ./syntax { Name }
import ./trace { Trace, is_change, no_exception, outside, replayed_fate, replayed_value }
import ./travel { Stop }
import ./value { Value }
import ./writes { Variable }

pub fn answer(debugger: Debugger, query: Query) -> Text {
  // **Names.** A reply is about the variable that the name means in the frame that was asked for.
  claim if query is :print(name, level) {
    succeeds == debugger.has_level(level)
      and if succeeds { result == "ok {shown(value_meant(debugger, name, level))}\n" }
  }

  claim if query is :last_change(name, level) {
    succeeds == debugger.has_level(level)
      and if succeeds {
        result == change_reply(debugger.trace, debugger.meaning(name, level), debugger.step)
      }
  }

  claim if query is :position { succeeds and result == stop_rows(debugger) + "ok\n" }

  (trace, step) = (debugger.trace, debugger.step)
  match query {
    :position => "{stop_rows(debugger)}ok\n"
    :stack(offset) => {
      frames = trace.stack(step, offset, page_size)
      listing(frames, "frames", (index, at) => frame_row(trace, offset + index, at))
    }
    :locals(level, offset) => {
      frame = debugger.frame(level)
      if frame == outside { refuse(:missing, "no call is open") }
      variables_page(debugger, frame, offset)
    }
    :globals(offset) => variables_page(debugger, outside, offset)
    :print(name, level) => "ok {shown_value(trace, debugger.variable(name, level), step)}\n"
    :last_change(name, level) => change_reply(trace, debugger.variable(name, level), step)
    :exceptions(offset) => {
      throws = trace.fates.throws(step, offset, page_size)
      listing(throws, "exceptions", (_, thrown) => exception_row(trace, thrown))
    }
    :breakpoints => {
      rows = debugger.breakpoints.map(each => "breakpoint {each.id} {each.breakpoint}\n")
      "{rows.join("")}ok {rows.size} breakpoints\n"
    }
    :skips => {
      rows = debugger.skips.map(file => "skip {file}\n")
      "{rows.join("")}ok {rows.size} files\n"
    }
  }
}

spec fn value_meant(debugger: Debugger, name: Name, level: Int) -> Value? {
  replayed_value(debugger.trace, debugger.meaning(name, level), debugger.step)
}

fn change_reply(trace: Trace, variable: Variable, step: Int) -> Text {
  require 0 <= step <= trace.last_step()

  claim if every earlier in 1..step { not is_change(trace, variable, earlier) } {
    result == "ok never\n"
  }

  claim every at in 1..step {
    if is_change(trace, variable, at)
        and every later in at + 1..step { not is_change(trace, variable, later) } {
      (from, to) = (replayed_value(trace, variable, at - 1), replayed_value(trace, variable, at))
      result == "{position_rows(trace, at)}ok step {at} from {shown(from)} to {shown(to)}\n"
    }
  }

  change = trace.last_change(variable, step) else return "ok never\n"
  before = shown_value(trace, variable, change - 1)
  after = shown_value(trace, variable, change)
  "{position_rows(trace, change)}ok step {change} from {before} to {after}\n"
}

// What a client is sent when a travel ends.
pub fn stop_notice(debugger: Debugger, stop: Stop) -> Text {
  claim succeeds and result.starts_with(stop_rows(debugger))

  reason: Text = match stop {
    :breakpoints(ids) => "breakpoint {ids.map(id => "{id}").join(" ")}"
    :arrived => "arrived"
    :start => "start"
    :end => "end"
    :interrupted => "interrupted"
  }

  "{stop_rows(debugger)}stopped {reason}\n"
}

// The current position, its exception, and the watched variables.
fn stop_rows(debugger: Debugger) -> Text {
  claim succeeds
    and result.bytes
      == position_rows(debugger.trace, debugger.step).bytes
        + exception_row_at(debugger.trace, debugger.step).bytes
        + debugger.watches.flat_map(name => watch_row(debugger, name).bytes)

  var rows = position_rows(debugger.trace, debugger.step)
  rows.add(exception_row_at(debugger.trace, debugger.step))
  for name in debugger.watches { rows.add(watch_row(debugger, name)) }

  rows
}

fn watch_row(debugger: Debugger, name: Name) -> Text {
  claim succeeds and result == "watch {name} {shown(value_meant(debugger, name, 0))}\n"

  "watch {name} {shown_value(debugger.trace, debugger.variable(name, 0), debugger.step)}\n"
}

// Says where a step is, and what happened there.
fn position_rows(trace: Trace, step: Int) -> Text {
  depth = trace.places[step].depth
  var rows = "at {step} depth {depth}"
  if depth > 0 { rows.add(" in {source_at(trace, step)}") }
  rows.add("\n")
  if step > 0 { rows.add("event {trace.events[step - 1]}\n") }
  rows
}

// It's empty if the step has no exception.
fn exception_row_at(trace: Trace, step: Int) -> Text {
  claim result
    == if trace.exception_at(step) is some(thrown) {
      exception_row(trace, thrown) + "\n"
    } else {
      ""
    }

  thrown = trace.exception_at(step) else return ""
  "{exception_row(trace, thrown)}\n"
}

fn exception_row(trace: Trace, thrown: Int) -> Text {
  claim trace.events.get(thrown - 1) is some(:thrown(exception))
    and replayed_fate(trace.events, thrown, trace.events.size) is some(fate)
    and result == "exception {thrown} {fate} {exception.value}"

  "exception {thrown} {trace.fate_of(thrown)} {trace.exception_of(thrown)}"
}

// `step` is the latest at which the frame was running.
fn frame_row(trace: Trace, level: Int, step: Int) -> Text {
  held = trace.places[step].held
  var row = "frame {level} {source_at(trace, step)}"
  if held != no_exception { row.add(" holding {held}") }
  row
}

// The function that's running at a step, and its line. A call has to be open.
fn source_at(trace: Trace, step: Int) -> Text {
  place = trace.places[step]
  call = trace.call_of(place.frame)
  "{call.function} {call.location.file}:{place.line}"
}

fn shown_value(trace: Trace, variable: Variable, step: Int) -> Text {
  shown(trace.value_at(variable, step))
}

fn shown(found: read Value?) -> Text {
  if found is some(held) { "{held}" } else { "unset" }
}

fn variables_page(debugger: Debugger, frame: Int, offset: Int) -> Text {
  variables = debugger.trace.variables(frame, debugger.step, offset, page_size)
  listing(variables, "variables", (_, variable) => {
    "var {variable.name} {shown_value(debugger.trace, variable, debugger.step)}"
  })
}

// `row` is given each item, after its index in the page.
fn listing<T>(page: Page<T>, noun: Str, row: fn(Int, T) -> Text) -> Text {
  var text = ""
  for index, item in page.items { text.add("{row(index, item)}\n") }
  "{text}ok {page.items.size} of {page.total} {noun}\n"
}
