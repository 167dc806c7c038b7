import ./helpers { ask, loaded }

const nested = """
  call main app.py:1
  line 2
  call walk tree.py:10
  line 11
  call walk tree.py:10
  return
  return
  return
  """

test "each frame shows the line that it has reached" {
  var debugger = loaded(nested)
  expect ask(edit debugger, "where") == "at 0 depth 0 | ok"
  expect ask(edit debugger, "stack") == "ok 0 of 0 frames"
  expect ask(edit debugger, "goto 5")
    == "at 5 depth 3 in walk tree.py:10 | event call walk tree.py:10 | ok"
  expect ask(edit debugger, "stack")
    == "frame 0 walk tree.py:10 | frame 1 walk tree.py:11 | frame 2 main app.py:2 | ok 3 of 3 frames"
}

test "a return's step is back in the caller" {
  var debugger = loaded(nested)
  expect ask(edit debugger, "goto 7") == "at 7 depth 1 in main app.py:2 | event return | ok"
  expect ask(edit debugger, "goto 8") == "at 8 depth 0 | event return | ok"
  expect ask(edit debugger, "goto 9") == "error missing the last step is 8"
  expect debugger.step == 8
}

test "a deep stack is listed a page at a time" {
  var debugger = loaded("call main a:1\n" + "call f a:5\n".repeat(100))
  _ = ask(edit debugger, "goto 101")
  expect ask(edit debugger, "stack").ends_with("frame 99 f a:5 | ok 100 of 101 frames")
  expect ask(edit debugger, "stack 100") == "frame 100 main a:1 | ok 1 of 101 frames"
  expect ask(edit debugger, "stack 9223372036854775807") == "ok 0 of 101 frames"
}

test "a mistyped request is told how to write it" {
  var debugger = loaded(nested)
  expect ask(edit debugger, "goto") == "error syntax expected goto STEP"
  expect ask(edit debugger, "goto -1") == "error syntax expected a whole number, not -1"
  expect ask(edit debugger, "jump 3").starts_with("error unknown the requests are upload, ")
}
