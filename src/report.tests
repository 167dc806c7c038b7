import ./helpers { ask, failed_run, fatal_row, loaded, notice_after, stop_after }
import ./session

const nested = """
  call main app.py:1
  line 2
  call walk tree.py:10
  line 11
  call walk tree.py:10
  return
  return
  return
  """

test "each frame shows the line that it has reached" {
  var debugger = loaded(nested)
  expect ask(edit debugger, "where") == "at 0 depth 0 | ok"
  expect ask(edit debugger, "stack") == "ok 0 of 0 frames"
  expect ask(edit debugger, "goto 5")
    == "at 5 depth 3 in walk tree.py:10 | event call walk tree.py:10 | ok"
  expect ask(edit debugger, "stack")
    == "frame 0 walk tree.py:10 | frame 1 walk tree.py:11 | frame 2 main app.py:2 | ok 3 of 3 frames"
}

test "a return's step is back in the caller" {
  var debugger = loaded(nested)
  expect ask(edit debugger, "goto 7") == "at 7 depth 1 in main app.py:2 | event return | ok"
  expect ask(edit debugger, "goto 8") == "at 8 depth 0 | event return | ok"
  expect ask(edit debugger, "goto 9") == "error missing the last step is 8"
  expect debugger.step == 8
}

test "a deep stack is listed a page at a time" {
  var debugger = loaded("call main a:1\n" + "call f a:5\n".repeat(100))
  _ = ask(edit debugger, "goto 101")
  expect ask(edit debugger, "stack").ends_with("frame 99 f a:5 | ok 100 of 101 frames")
  expect ask(edit debugger, "stack 100") == "frame 100 main a:1 | ok 1 of 101 frames"
  expect ask(edit debugger, "stack 9223372036854775807") == "ok 0 of 101 frames"
}

const scopes = """
  set ::x "global"
  call f a:1 n=2
  set x 20
  call f a:1 n=1
  set ::calls 2
  set n 0
  return
  call g a:9
  """

test "each call has its own variables, which exist once they're written" {
  var debugger = loaded(scopes)
  _ = ask(edit debugger, "goto 6")
  expect ask(edit debugger, "locals") == "var n 0 | ok 1 of 1 variables"
  expect ask(edit debugger, "locals 1") == "var n 2 | var x 20 | ok 2 of 2 variables"
  expect ask(edit debugger, "locals 1 1") == "var x 20 | ok 1 of 2 variables"
  expect ask(edit debugger, "locals 2") == "error missing there's no frame 2"
  expect ask(edit debugger, "globals") == `var x "global" | var calls 2 | ok 2 of 2 variables`

  _ = ask(edit debugger, "goto 2")
  expect ask(edit debugger, "locals") == "var n 2 | ok 1 of 1 variables"
  expect ask(edit debugger, "globals") == `var x "global" | ok 1 of 1 variables`

  _ = ask(edit debugger, "goto 8")
  expect ask(edit debugger, "print n") == "ok unset"
  expect ask(edit debugger, "print n 1") == "ok 2"
}

test "variables are listed a page at a time, in the order of their first writes" {
  sets = List.filled_by(102, n => "set v{n} {n}\n").join("")
  var debugger = loaded("call f a:1\n{sets}set v0 7")
  _ = ask(edit debugger, "goto 104")
  rows = List.filled_by(99, n => "var v{n + 1} {n + 1}").join(" | ")
  expect ask(edit debugger, "locals") == "var v0 7 | {rows} | ok 100 of 102 variables"
  expect ask(edit debugger, "locals 0 100") == "var v100 100 | var v101 101 | ok 2 of 102 variables"

  _ = ask(edit debugger, "goto 102")
  largest = Int.max_value()
  expect ask(edit debugger, "locals 0 100") == "var v100 100 | ok 1 of 101 variables"
  expect ask(edit debugger, "locals 0 {largest}") == "ok 0 of 101 variables"
  expect ask(edit debugger, "globals {largest}") == "ok 0 of 0 variables"
  expect ask(edit debugger, "locals {largest}").starts_with("error missing ")
}

test "a local hides a global, but only in its own frame" {
  var debugger = loaded(scopes)
  _ = ask(edit debugger, "goto 4")
  expect ask(edit debugger, "print x") == `ok "global"`
  expect ask(edit debugger, "print x 1") == "ok 20"
  expect ask(edit debugger, "print ::x 1") == `ok "global"`

  _ = ask(edit debugger, "goto 1")
  expect ask(edit debugger, "print x") == `ok "global"`
  expect ask(edit debugger, "locals") == "error missing no call is open"
}

const rewrites = """
  call f a:1 n=2
  set n 3
  set n 3
  call f a:1 n=7
  set ::total 1
  return
  set n 4
  """

test "the last change skips other frames' variables, and writes of the same value" {
  var debugger = loaded(rewrites)
  _ = ask(edit debugger, "goto 6")
  expect ask(edit debugger, "changed n")
    == "at 2 depth 1 in f a:1 | event set n 3 | ok step 2 from 2 to 3"
  expect ask(edit debugger, "changed total").ends_with("ok step 5 from unset to 1")
  expect ask(edit debugger, "changed other") == "ok never"
  expect debugger.step == 6

  _ = ask(edit debugger, "goto 5")
  expect ask(edit debugger, "changed n").ends_with("ok step 4 from unset to 7")
  expect ask(edit debugger, "changed n 1").ends_with("ok step 2 from 2 to 3")
}

test "the same number in another spelling is a change, though a condition calls the two equal" {
  var debugger = loaded("call f a:1 n=1\nset n 1.0\nset n 1.0\nline 2")
  _ = ask(edit debugger, "goto 4")
  expect ask(edit debugger, "print n") == "ok 1.0"
  expect ask(edit debugger, "changed n")
    == "at 2 depth 1 in f a:1 | event set n 1.0 | ok step 2 from 1 to 1.0"

  _ = ask(edit debugger, "break change n if n == 1")
  expect stop_after(edit debugger, "continue back") == "2 breakpoint 1"
}

// Python writes such escapes for a file name that isn't UTF-8, and JavaScript for a cut emoji.
test "texts that differ only in half of a surrogate pair are different" {
  var debugger =
    loaded([`call f a:1 path="\udc80.txt"`, `set path "\udc81.txt"`, "line 2"].join("\n"))
  _ = ask(edit debugger, "goto 3")
  expect ask(edit debugger, "changed path").ends_with(`ok step 2 from "\udc80.txt" to "\udc81.txt"`)

  _ = ask(edit debugger, `break line a:1 if path != "\udc81.txt"`)
  expect stop_after(edit debugger, "continue back") == "1 breakpoint 1"
}

test "asking again from each answer walks back through a variable's changes" {
  var debugger = loaded(rewrites)
  for (step, answer) in [(7, "step 2 from 2 to 3"), (2, "step 1 from unset to 2"), (1, "never")] {
    _ = ask(edit debugger, "goto {step}")
    expect ask(edit debugger, "changed n").ends_with("ok {answer}")
  }
}

test "watched variables are shown at each stop, as the running frame sees them" {
  var debugger = loaded(rewrites)
  for name in ["n", "::total", "n"] { expect ask(edit debugger, "watch {name}") == "ok" }
  expect ask(edit debugger, "goto 4").ends_with("n=7 | watch n 7 | watch ::total unset | ok")

  _ = ask(edit debugger, "finish")
  expect session.travel_on(edit debugger)
    == "at 6 depth 1 in f a:1\nevent return\nwatch n 3\nwatch ::total 1\nstopped arrived\n"

  expect ask(edit debugger, "unwatch n") == "ok"
  expect ask(edit debugger, "unwatch n") == "error missing n isn't watched"
  expect ask(edit debugger, "where").ends_with("event return | watch ::total 1 | ok")
}

test "a stop shows the exception that left the last call, but not one that a caller holds" {
  var debugger = loaded(failed_run)
  expect notice_after(edit debugger, "continue")
    == "at 17 depth 0 | event unwind | {fatal_row} | stopped end"
  expect ask(edit debugger, "goto 12") == "at 12 depth 3 in close a:30 | event call close a:30 | ok"
  expect ask(edit debugger, "stack")
    == "frame 0 close a:30 | frame 1 div a:21 holding 10 | frame 2 main a:2 | ok 3 of 3 frames"
  _ = ask(edit debugger, "goto 2")
  expect ask(edit debugger, "exceptions") == "ok 0 of 0 exceptions"
}

test "the exception's row comes before the watches, and `changed` never shows it" {
  var debugger = loaded("call f a:1\nthrow A\nset x 1\nunwind\nset ::y 2")
  _ = ask(edit debugger, "watch x")
  expect ask(edit debugger, "goto 3")
    == "at 3 depth 1 in f a:1 | event set x 1 | exception 2 uncaught A | watch x 1 | ok"
  expect ask(edit debugger, "goto 5") == "at 5 depth 0 | event set ::y 2 | watch x unset | ok"

  debugger = loaded("call f a:1\nthrow A\nset x 1\nline 2")
  _ = ask(edit debugger, "goto 4")
  expect ask(edit debugger, "changed x")
    == "at 3 depth 1 in f a:1 | event set x 1 | ok step 3 from unset to 1"
}
