import ./helpers { ask, failed_run, fatal_row, loaded, notice_after, stop_after, stop_from }

const recursive = """
  call main a:1
  call f a:10 n=2
  line 11
  call f a:10 n=1
  line 11
  call f a:10 n=0
  return 1
  return 1
  line 12
  return 2
  call crash a:20
  line 21
  """

test "each move stops where it should" {
  var debugger = loaded(recursive)
  for (from, move, stop) in [
    (3, "step", "4 arrived"),
    (4, "step back", "3 arrived"),
    (3, "next", "8 arrived"),
    (8, "next", "9 arrived"),
    (9, "next", "10 arrived"),
    (8, "next back", "3 arrived"),
    (4, "next back", "3 arrived"),
    (4, "finish", "8 arrived"),
    (7, "finish back", "3 arrived"),
    (11, "step", "12 arrived"),
    (1, "step back", "0 arrived"),
    (5, "continue", "12 end"),
    (5, "continue back", "0 start"),
    (10, "next", "12 end"),
    (12, "step", "12 end"),
    (0, "step back", "0 start"),
    (0, "finish", "12 end"),
  ] {
    expect (from, move, stop_from(edit debugger, from, move)) == (from, move, stop)
  }
}

test "a travel goes a slice at a time, and an interruption leaves it where it has reached" {
  var debugger = loaded(recursive)
  expect ask(edit debugger, "interrupt") == "error not_traveling there's nothing to interrupt"
  expect ask(edit debugger, "continue") == "ok traveling"
  expect debugger.advance(2) is none and debugger.advance(1) is none
  expect ask(edit debugger, "interrupt")
    == "ok | at 3 depth 2 in f a:11 | event line 11 | stopped interrupted"
  expect stop_after(edit debugger, "next") == "8 arrived"
}

test "while traveling, every other request is refused" {
  var debugger = loaded(recursive)
  _ = ask(edit debugger, "continue")
  before = copy debugger
  line = each(
    "where",
    "stack",
    "locals",
    "print n",
    "changed n",
    "exceptions",
    "goto 1",
    "failure",
    "step",
    "upload",
    "quit",
    "break call f",
    "delete 1",
    "breakpoints",
    "watch n",
    "unwatch n",
    "skip a",
    "unskip a",
    "skips",
  )
  expect ask(edit debugger, line).starts_with("error traveling ")
  expect debugger == before
}

test "stepping over a recursive call that's unwound comes back to the same frame, either way" {
  var debugger = loaded("""
    call f a:1 n=2
    throw Old
    call f a:1 n=1
    call f a:1 n=0
    throw New
    unwind
    unwind
    line 2
    """)
  _ = ask(edit debugger, "goto 2")
  expect stop_after(edit debugger, "next") == "7 arrived"
  expect ask(edit debugger, "print n") == "ok 2"
  expect ask(edit debugger, "stack") == "frame 0 f a:1 holding 5 | ok 1 of 1 frames"
  expect stop_after(edit debugger, "next back") == "2 arrived"
  expect ask(edit debugger, "stack") == "frame 0 f a:1 holding 2 | ok 1 of 1 frames"
}

test "a move that ends at an unwind shows the exception" {
  var debugger = loaded(failed_run)
  _ = ask(edit debugger, "goto 8")
  expect notice_after(edit debugger, "next")
    == "at 11 depth 2 in div a:21 | event unwind | {fatal_row} | stopped arrived"
  expect ask(edit debugger, "print n") == "ok 1"
  expect notice_after(edit debugger, "next back")
    == "at 8 depth 2 in div a:21 | event line 21 | stopped arrived"
  expect notice_after(edit debugger, "finish")
    == "at 14 depth 1 in main a:2 | event unwind | {fatal_row} | stopped arrived"
}
