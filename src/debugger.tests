// The lists of watches and of skipped files.
import ./helpers { ask, failed_run, loaded, send_trace, skipping }

test "unwatch removes just the name that it's given" {
  var debugger = loaded("")
  for name in ["a", "::n", "n", "z"] { _ = ask(edit debugger, "watch {name}") }
  expect ask(edit debugger, "unwatch n") == "ok"
  expect ask(edit debugger, "where")
    == "at 0 depth 0 | watch a unset | watch ::n unset | watch z unset | ok"
}

test "watches are limited" {
  var debugger = loaded("call f a:1 n=2")
  for index in 0..max_watches { expect ask(edit debugger, "watch v{index}") == "ok" }
  expect ask(edit debugger, "watch n").starts_with("error limit ")
  expect ask(edit debugger, "watch v0") == "ok"
}

test "the list of skipped files has each once, in the order added" {
  var debugger = skipping(`lib, "my lib", lib`, "")
  expect ask(edit debugger, "skips") == `skip lib | skip "my lib" | ok 2 files`
  expect ask(edit debugger, "unskip io") == "error missing io isn't skipped"
  for line in ["skip io", "unskip lib", "skip lib"] { expect ask(edit debugger, line) == "ok" }

  expect ask(edit debugger, "skips") == `skip "my lib" | skip io | skip lib | ok 3 files`
}

test "a session can skip 256 files" {
  var debugger = skipping(`lib, "my lib"`, "")
  for n in 0..254 { expect ask(edit debugger, "skip file{n}") == "ok" }

  expect ask(edit debugger, "skip io") == "error limit a session can skip 256 files"
  expect ask(edit debugger, "skip lib") == "ok"
  expect ask(edit debugger, "skips").ends_with("skip file253 | ok 256 files")
  expect ask(edit debugger, "unskip lib") == "ok"
  expect ask(edit debugger, "skip io") == "ok"
}

test "files can be skipped before any upload, and stay skipped through one" {
  var debugger = Debugger.new()
  expect ask(edit debugger, "skip lib") == "ok"
  _ = send_trace(edit debugger, each(failed_run, "", "jump"))
  expect ask(edit debugger, "skips") == "skip lib | ok 1 files"
}
