// What the list of skipped files does to moves.
import ./helpers { ask, loaded, notice_after, send_trace, skipping, stop_after, stop_from }

// `app` sorts with a callback, and then fails to load something.
const library_run = """
  call main app:1
  line 2
  call sort lib:10 n=2
  call merge lib:20
  call key app:8 x=1
  return 1
  line 21
  call key app:8 x=2
  return 2
  return
  return
  line 3
  call load lib:30
  call read io:5
  throw Bad "x"
  unwind
  unwind
  """

test "step passes over a library, and stops in its callbacks, either way" {
  var debugger = skipping("lib", "")
  _ = send_trace(edit debugger, library_run)
  for line in ["watch x", "goto 2"] { _ = ask(edit debugger, line) }

  expect notice_after(edit debugger, "step")
    == "at 5 depth 4 in key app:8 | event call key app:8 x=1 | watch x 1 | stopped arrived"
  for step in [8, 11] { expect stop_after(edit debugger, "step") == "{step} arrived" }
  for step in [8, 5, 2] {
    expect stop_after(edit debugger, "step back") == "{step} arrived"
  }
}

test "step goes by the list as it is now" {
  var debugger = skipping("lib", library_run)
  expect stop_from(edit debugger, 12, "step") == "14 arrived"
  for line in ["skip io", "goto 12"] { _ = ask(edit debugger, line) }

  expect notice_after(edit debugger, "step")
    == `at 17 depth 1 in main app:3 | event unwind | exception 15 uncaught Bad "x" | stopped arrived`
  _ = ask(edit debugger, "unskip lib")
  expect stop_after(edit debugger, "step back") == "16 arrived"
}

test "step may run out of trace, but never skips a step with no open call" {
  var debugger = skipping("lib, io", library_run.lines()[..14].join("\n"))
  _ = ask(edit debugger, "goto 12")
  expect notice_after(edit debugger, "step")
    == "at 14 depth 3 in read io:5 | event call read io:5 | stopped end"
  _ = ask(edit debugger, "skip app")
  expect notice_after(edit debugger, "step back") == "at 0 depth 0 | stopped arrived"
}

test "a file is skipped only if it's spelled as in the trace" {
  files = ["lib", `"lib"`, "Lib", "li", "lib:1", `"my lib"`, `C:\lib`, "*", "f"]
  (listed, called) = (each(files), each(files))
  var debugger = skipping(listed, "call f {called}:1\nreturn")
  expect stop_after(edit debugger, "step") == "{if listed == called { 2 } else { 1 }} arrived"
}

test "continue, goto, failure, changed and stack take no notice of the list" {
  var debugger = skipping("lib, io", library_run), plain = loaded(library_run)
  for line in ["failure", "stack", "goto 7", "changed n 1", "break call read"] {
    expect ask(edit debugger, line) == ask(edit plain, line)
  }

  for move in ["continue", "continue", "continue back", "continue back"] {
    expect notice_after(edit debugger, move) == notice_after(edit plain, move)
  }
}

test "skipping a file that's named by a number has nothing to do with a page's offset" {
  var debugger = skipping("1", "call main app:1\ncall f 1:5\nthrow A\ncall g 1:9")
  _ = ask(edit debugger, "goto 4")
  expect ask(edit debugger, "stack 1")
    == "frame 1 f 1:5 holding 3 | frame 2 main app:1 | ok 2 of 3 frames"
  expect ask(edit debugger, "skips") == "skip 1 | ok 1 files"
  expect notice_after(edit debugger, "finish back")
    == "at 1 depth 1 in main app:1 | event call main app:1 | stopped arrived"
}

test "next and finish go on outward, past further callbacks, either way" {
  var debugger = skipping("lib", library_run)
  move = each("next", "finish")
  _ = ask(edit debugger, "goto 5")
  expect notice_after(edit debugger, move)
    == "at 11 depth 1 in main app:2 | event return | stopped arrived"
  expect stop_from(edit debugger, 8, "{move} back") == "2 arrived"
}

test "a failure in a library is one move from the code that called it" {
  var debugger = skipping("lib, io", library_run)
  expect ask(edit debugger, "failure").starts_with("at 15 ")
  expect ask(edit debugger, "stack")
    == "frame 0 read io:5 holding 15 | frame 1 load lib:30 | frame 2 main app:3 | ok 3 of 3 frames"
  expect stop_after(edit debugger, each("finish back", "step back")) == "12 arrived"
  expect stop_from(edit debugger, 15, "finish") == "17 arrived"
}

test "next stays in a skipped call that it starts in, until that call ends" {
  var debugger = skipping("lib, io", library_run)
  _ = ask(edit debugger, "goto 4")
  for step in [6, 7, 9, 11] { expect stop_after(edit debugger, "next") == "{step} arrived" }

  _ = ask(edit debugger, "goto 9")
  for step in [7, 6, 4, 2] {
    expect stop_after(edit debugger, "next back") == "{step} arrived"
  }

  expect stop_from(edit debugger, 13, "next") == "16 arrived"
  expect stop_after(edit debugger, "next back") == "13 arrived"
}

test "with every caller skipped, a move ends where no call is open, or with the trace" {
  var debugger = skipping("app, lib", library_run)
  move = each("next", "finish")
  expect stop_from(edit debugger, 5, move) == "17 end"
  expect stop_from(edit debugger, 8, "{move} back") == "0 arrived"
  _ = send_trace(edit debugger, "{library_run}\nunwind\ncall later other:1")
  expect stop_from(edit debugger, 5, move) == "18 arrived"
}

test "a breakpoint in a skipped call stops any move" {
  var debugger = skipping("lib", library_run)
  _ = ask(edit debugger, "break line lib:21")
  move = each("step", "next", "finish", "continue")
  expect stop_from(edit debugger, 5, move) == "7 breakpoint 1"
  expect stop_from(edit debugger, 8, "{move} back") == "7 breakpoint 1"
}
