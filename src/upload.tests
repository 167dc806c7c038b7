fn outcome(text: Str, limits: Limits = Limits {}) -> Text {
  var upload = Upload.new(limits)
  for line in text.lines() { upload.add_line(line) }
  trace = upload.finish() catch refusal { return refusal.line().trim_end() }
  "{trace.last_step()} steps"
}

expect outcome("") == "0 steps"
expect outcome("call f a:1\nreturn\ncall g a:5\n  line 6") == "4 steps"
expect outcome("set ::x 1\nset x 1") == "error bad_trace line 2: no call is open"
expect outcome("line 1") == "error bad_trace line 1: no call is open"
expect outcome("call f a:1\nreturn\nreturn\njump") == "error bad_trace line 3: no call is open"
expect outcome("call f a:1\n\nreturn").starts_with("error syntax line 2: ")

test "a trace can reach each limit, but not pass it" {
  text = "call f a:1 x=1\ncall f a:1 x=2\n"
  expect outcome(text, Limits { steps: 2, arguments: 2, bytes: text.size }) == "2 steps"
  expect outcome(text, Limits { steps: 1 }).starts_with("error limit line 2: ")
  expect outcome(text, Limits { arguments: 1 }).starts_with("error limit line 2: ")
  expect outcome(text, Limits { bytes: text.size - 1 }).starts_with("error limit line 2: ")
}

// These are the limits in README.md.
expect Limits {} == Limits { steps: 1_000_000, arguments: 1_000_000, bytes: 64 * 1024 * 1024 }

test "an exception's events need an open call" {
  start = each("", "call f a:1\nthrow A\nunwind\n")
  expect outcome(start + each("throw A", "unwind", "catch", "rethrow 2"))
    == "error bad_trace line {start.lines().size + 1}: no call is open"
}

test "only a call that holds an exception can be unwound or catch, and it can't return" {
  for start in [
    "call f a:1\n",
    "call f a:1\nthrow A\ncatch\n",
    "call f a:1\nthrow A\ncall g a:5\n",
  ] {
    step = start.lines().size + 1
    expect outcome(start + "return") == "{step} steps"
    expect outcome(start + each("unwind", "catch"))
      == "error bad_trace line {step}: the running call holds no exception"
  }

  expect outcome("call f a:1\ncall g a:5\nthrow A\nunwind\nreturn")
    == "error bad_trace line 5: the running call holds exception 3"
}

test "only an earlier throw can be rethrown" {
  step = each(0, 1, 3, 4, 5, 6, 7, Int.max_value())
  expect outcome("call f a:1\nthrow A\ncatch\nrethrow 2\ncatch\nrethrow {step}\nthrow B")
    == "error bad_trace line 6: step {step} isn't an earlier throw"
}

test "an exception can't be rethrown while any open call holds it" {
  calls = each(0, 1, 2)
  expect outcome("call f a:1\nthrow A\n{"call f a:1\n".repeat(calls)}rethrow 2")
    == "error bad_trace line {calls + 3}: an open call holds exception 2"
}
