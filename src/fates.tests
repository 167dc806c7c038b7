import ./helpers { ask, failed_run, fatal_row, handled_row, loaded, send_trace }

const replacements = """
  call f a:1
  throw A
  call g a:5
  throw B 1
  catch
  throw C
  unwind
  throw D
  """

test "exceptions are listed latest first, each with its fate in the whole trace" {
  var debugger = loaded(replacements)
  expect ask(edit debugger, "failure")
    == "at 8 depth 1 in f a:1 | event throw D | exception 8 uncaught D | ok"
  expect ask(edit debugger, "exceptions")
    == "exception 8 uncaught D | exception 6 replaced 8 C | exception 4 caught 5 B 1 | "
      + "exception 2 replaced 7 A | ok 4 of 4 exceptions"
  expect ask(edit debugger, "exceptions 3") == "exception 2 replaced 7 A | ok 1 of 4 exceptions"

  _ = ask(edit debugger, "goto 4")
  expect ask(edit debugger, "stack")
    == "frame 0 g a:5 holding 4 | frame 1 f a:1 holding 2 | ok 2 of 2 frames"
  expect ask(edit debugger, "exceptions")
    == "exception 4 caught 5 B 1 | exception 2 replaced 7 A | ok 2 of 2 exceptions"
}

test "exceptions are listed a page at a time" {
  var debugger = loaded("call f a:1\n" + "throw A\n".repeat(101))
  _ = ask(edit debugger, "goto 102")
  expect ask(edit debugger, "exceptions")
    .ends_with("exception 3 replaced 4 A | ok 100 of 101 exceptions")
  expect ask(edit debugger, "exceptions 100") == "exception 2 replaced 3 A | ok 1 of 101 exceptions"
  expect ask(edit debugger, "exceptions 9223372036854775807") == "ok 0 of 101 exceptions"
  expect ask(edit debugger, "exceptions 1 2") == "error syntax expected exceptions [SKIP]"
}

// Returns the first exception's row, where the trace goes on with `lines` after its throw.
fn row_after(lines: [Str]) -> Text {
  var debugger = loaded("call f a:1\nthrow A\n{lines.join("\n")}")
  _ = ask(edit debugger, "goto 2")
  ask(edit debugger, "exceptions").trim_suffix(" | ok 1 of 1 exceptions")
}

test "a rethrow undoes a catch, a replacement or an escape, and the fate is what happens last" {
  expect row_after(["catch", "call g a:5", "rethrow 2"]) == "exception 2 uncaught A"
  expect row_after(["catch", "rethrow 2", "catch"]) == "exception 2 caught 5 A"
  expect row_after(["throw B", "rethrow 2"]) == "exception 2 uncaught A"
  expect row_after(["unwind", "call g a:5", "rethrow 2", "catch"]) == "exception 2 caught 6 A"
  expect row_after(["call g a:5", "throw B", "catch", "return", "rethrow 4"])
    == "exception 2 replaced 7 A"
}

test "`failure` goes to where the uncaught exception was first thrown" {
  var debugger = loaded(failed_run)
  _ = ask(edit debugger, "watch n")
  expect ask(edit debugger, "failure")
    == `at 10 depth 3 in div a:20 | event throw Zero "by 0" | ` + "{fatal_row} | watch n 0 | ok"
  expect ask(edit debugger, "stack")
    == "frame 0 div a:20 holding 10 | frame 1 div a:21 | frame 2 main a:2 | ok 3 of 3 frames"
  expect ask(edit debugger, "exceptions") == "{fatal_row} | {handled_row} | ok 2 of 2 exceptions"
}

test "of several uncaught exceptions, the failure is the one thrown last, not rethrown last" {
  var debugger = loaded("call f a:1\nthrow A\ncatch\nthrow B\ncall g a:5\nrethrow 2")
  expect ask(edit debugger, "failure").starts_with("at 4 ")
}

test "a run that catches every exception has no failure" {
  var debugger = loaded(failed_run.lines()[..15].join("\n"))
  _ = ask(edit debugger, "goto 10")
  expect ask(edit debugger, "failure") == "error missing no exception is uncaught"
  expect ask(edit debugger, "where")
    == `at 10 depth 3 in div a:20 | event throw Zero "by 0" | exception 10 caught 15 Zero "by 0" | ok`
}

test "an impossible upload names its line, and leaves the failure where it was" {
  var debugger = loaded(failed_run)
  for trace in [
    "throw A",
    "call f a:1\ncatch",
    "call f a:1\nthrow A\nreturn",
    "call f a:1\nrethrow 1",
    "call f a:1\nthrow A\ncall g a:5\nunwind",
    "call f a:1\nthrow A\ncall g a:5\nrethrow 2",
  ] {
    expect send_trace(edit debugger, trace)
      .starts_with("error bad_trace line {trace.lines().size}: ")
    expect ask(edit debugger, "failure").starts_with("at 10 ")
  }
}
