import ./debugger { max_breakpoints }
import ./helpers {
  ask, failed_run, fatal_row, handled_row, loaded, notice_after, send_trace, stop_after, stop_from,
}
import ./session

const run = """
  call main a:1
  line 10
  call f b:10 n=1
  line 11
  set n 1
  call f b:10 n=0
  line 11
  set ::n 5
  return
  set n 2
  return
  line 11
  """

// The steps at which `continue` stops, which have to be the same on the way back.
fn stops(breakpoint: Str) -> List<Int> {
  var debugger = loaded(run + "\nreturn"), forward = List<Int>(), backward = List<Int>()
  expect ask(edit debugger, "break {breakpoint}") == "ok breakpoint 1"
  while stop_after(edit debugger, "continue").ends_with(" breakpoint 1") {
    forward.push(debugger.step)
  }

  while stop_after(edit debugger, "continue back").ends_with(" breakpoint 1") {
    backward.push(debugger.step)
  }

  expect backward.reversed() == forward
  forward
}

expect stops("line b:11") == [4, 7]
expect stops("line b:10") == [3, 6]
expect stops("line a:10") == [2]
expect stops("line c:10").is_empty()
expect stops("call f") == [3, 6]
expect stops("change n") == [3, 6, 10]
expect stops("change ::n") == [8]
expect stops("line b:11 if n == 0") == [7]
expect stops("call f if n > 0") == [3]
expect stops("change n if ::n == 5") == [10]
expect stops("line a:11 if n == 5") == [12]

test "files and functions match only as they're spelled, quotes included" {
  site = each(`call "f"`, "call F", "call ma", `line "b":11`, "line ./b:11", "line B:11")
  expect stops(site).is_empty()
}

test "a breakpoint cuts any move short, and is reported even where the move would have ended" {
  var debugger = loaded(run)
  _ = ask(edit debugger, "break line b:11")
  for (from, move, stop) in [
    (2, "next", "4 breakpoint 1"),
    (5, "next", "7 breakpoint 1"),
    (9, "next back", "7 breakpoint 1"),
    (4, "finish", "7 breakpoint 1"),
    (3, "step", "4 breakpoint 1"),
    (4, "step", "5 arrived"),
  ] {
    expect (from, move, stop_from(edit debugger, from, move)) == (from, move, stop)
  }
}

test "a stop names every breakpoint that it hit, and a deleted one's number isn't used again" {
  var debugger = loaded(run)
  for site in ["call f", "line a:10", "line b:10", "call g"] {
    _ = ask(edit debugger, "break {site}")
  }

  expect ask(edit debugger, "delete 2") == "ok"
  expect ask(edit debugger, "delete 4") == "ok"
  expect ask(edit debugger, "delete 4") == "error missing there's no breakpoint 4"
  expect ask(edit debugger, "break change ::n if n > 1") == "ok breakpoint 5"
  expect ask(edit debugger, "breakpoints")
    == "breakpoint 1 call f | breakpoint 3 line b:10 | breakpoint 5 change ::n if n > 1 | ok 3 breakpoints"
  expect stop_after(edit debugger, "continue") == "3 breakpoint 1 3"
}

test "breakpoints are limited, and the more there are, the shorter a slice of travel is" {
  var debugger = loaded("call f a:1\n".repeat(100))
  for _ in 0..max_breakpoints { expect ask(edit debugger, "break call g").starts_with("ok ") }
  expect ask(edit debugger, "break call g").starts_with("error limit ")
  _ = ask(edit debugger, "continue")
  expect session.travel_on(edit debugger) is none
  expect 0 < debugger.step < 100
}

test "the more comparisons a condition has, the shorter a slice of travel is" {
  var debugger = loaded("call f a:1 n=1\n".repeat(100))
  condition = List.filled(32, "n == 1 and n == 2").join(" or ")
  expect ask(edit debugger, "break call f if {condition}") == "ok breakpoint 1"
  _ = ask(edit debugger, "continue")
  expect session.travel_on(edit debugger) is none
  expect 0 < debugger.step <= 64
}

test "a travel stops at throws and catches, but not at a rethrow, whichever way it goes" {
  var debugger = loaded(failed_run)
  for site in ["throw *", "uncaught *", "catch Zero"] { _ = ask(edit debugger, "break {site}") }
  expect notice_after(edit debugger, "continue")
    == `at 3 depth 2 in get a:10 | event throw KeyError "x" | `
      + "{handled_row} | stopped breakpoint 1"
  expect stop_after(edit debugger, "continue") == "10 breakpoint 1 2"
  expect notice_after(edit debugger, "continue")
    == "at 15 depth 1 in main a:2 | event catch | {fatal_row} | stopped breakpoint 3"
  expect stop_after(edit debugger, "continue") == "17 end"
  expect stop_after(edit debugger, "continue back") == "15 breakpoint 3"
  expect stop_after(edit debugger, "continue back") == "10 breakpoint 1 2"
}

test "a breakpoint on exceptions takes a condition, is listed, and stays through an upload" {
  var debugger = loaded(failed_run)
  for site in ["throw * if n == 0", "uncaught KeyError"] { _ = ask(edit debugger, "break {site}") }
  expect stop_after(edit debugger, "continue") == "10 breakpoint 1"
  expect ask(edit debugger, "breakpoints")
    == "breakpoint 1 throw * if n == 0 | breakpoint 2 uncaught KeyError | ok 2 breakpoints"
  expect ask(edit debugger, "break {each("throw", "uncaught", "catch")}")
    .starts_with("error syntax ")

  _ = send_trace(edit debugger, failed_run.lines()[..4].join("\n"))
  expect stop_after(edit debugger, "continue") == "3 breakpoint 2"
}

test "a type matches only as it's spelled, and only a bare * is a wildcard, and only for types" {
  var debugger = loaded(failed_run)
  site = each(`throw "Zero"`, "throw zero", "uncaught Z*", `catch "*"`, "call *")
  expect ask(edit debugger, "break {site}") == "ok breakpoint 1"
  expect stop_after(edit debugger, "continue") == "17 end"
}
