import ./debugger { Debugger }
import ./helpers { ask }

test "a mistyped request is told how to write it" {
  var debugger = Debugger.new()
  expect ask(edit debugger, "goto") == "error syntax expected goto STEP"
  expect ask(edit debugger, "goto -1") == "error syntax expected a whole number, not -1"
  expect ask(edit debugger, "jump 3").starts_with("error unknown the requests are upload, ")
}

test "skip and unskip take one file, and skips takes none" {
  var debugger = Debugger.new()
  line = each("skip", "skip a b", `skip "a`, "unskip", "unskip a b", "skips 1")
  expect ask(edit debugger, line).starts_with("error syntax ")
  expect ask(edit debugger, "skips") == "ok 0 files"
}
