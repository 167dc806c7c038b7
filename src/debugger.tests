// The list of skipped files, and what it does to moves.
import ./helpers { ask, loaded, send_trace }

// `app` sorts with a callback, and then fails to load something.
const library_run = """
  call main app:1
  line 2
  call sort lib:10 n=2
  call merge lib:20
  call key app:8 x=1
  return 1
  line 21
  call key app:8 x=2
  return 2
  return
  return
  line 3
  call load lib:30
  call read io:5
  throw Bad "x"
  unwind
  unwind
  """

fn skipping(files: Str, trace: Str = library_run) -> Debugger {
  var debugger = loaded(trace)
  for file in files.split(',') { expect ask(edit debugger, "skip {file}") == "ok" }

  debugger
}

test "the list has each file once, in the order added" {
  var debugger = skipping(`lib, "my lib", lib`)
  expect ask(edit debugger, "skips") == `skip lib | skip "my lib" | ok 2 files`
  expect ask(edit debugger, "unskip io") == "error missing io isn't skipped"
  for line in ["skip io", "unskip lib", "skip lib"] { expect ask(edit debugger, line) == "ok" }

  expect ask(edit debugger, "skips") == `skip "my lib" | skip io | skip lib | ok 3 files`
}

test "skip and unskip take one file, and skips takes none" {
  var debugger = Debugger.new()
  line = each("skip", "skip a b", `skip "a`, "unskip", "unskip a b", "skips 1")
  expect ask(edit debugger, line).starts_with("error syntax ")
  expect ask(edit debugger, "skips") == "ok 0 files"
}

test "the list holds 256 files" {
  var debugger = skipping(`lib, "my lib"`)
  for n in 0..254 { expect ask(edit debugger, "skip file{n}") == "ok" }

  expect ask(edit debugger, "skip io") == "error limit a session can skip 256 files"
  expect ask(edit debugger, "skip lib") == "ok"
  expect ask(edit debugger, "skips").ends_with("skip file253 | ok 256 files")
  expect ask(edit debugger, "unskip lib") == "ok"
  expect ask(edit debugger, "skip io") == "ok"
}

test "the list can be made before any upload, and stays through one" {
  var debugger = Debugger.new()
  expect ask(edit debugger, "skip lib") == "ok"
  _ = send_trace(edit debugger, each(library_run, "", "jump"))
  expect ask(edit debugger, "skips") == "skip lib | ok 1 files"
}
