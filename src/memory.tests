import tasks
import ./helpers { ask, loaded }
import ./report

test "no query takes more memory for there being many frames, variables or exceptions" {
  count = 100_000
  trace = each(
    "call f a:1 n=1\n".repeat(count),
    "call f a:1\n" + List.filled_by(count, n => "set v{n} 1\n").join(""),
    "call f a:1\n" + List.filled_by(count, n => "set ::v{n} 1\n").join(""),
    "call f a:1\n" + "throw A\n".repeat(count),
  )
  var debugger = loaded(trace)
  debugger.go_to(count)
  for name in ["stack", "locals", "locals 0", "globals", "exceptions", "print n", "changed n"] {
    for number in [0, 1, count - 1] {
      :query(query) = request.parse("{name} {number}") else panic("expected a query")
      expect tasks.isolated(limits: tasks.Limits { memory: 64 << 10 }, () => {
        report.answer(debugger, query) catch refusal { refusal.line() }
      }).size < 4000
    }
  }
}

test "no reply is larger than the rows that memory is checked for" {
  long = "x".repeat(2000)
  calls = "call {long} {long}:1\nthrow {long} \"{long}\"\n".repeat(101)
  sets = List.filled_by(256, n => "set {long}{n} \"{long}\"\nset ::{long}{n} \"{long}\"\n")
  changes = "set y \"{long}{long}\"\nset y \"y{long}{long}\"\n"
  var debugger = loaded(calls + sets.join("") + changes + "line 2")
  for n in 0..256 {
    for line in ["watch {long}{n}", "skip {long}{long}{n}", "break call {long}{long}"] {
      expect ask(edit debugger, line).starts_with("ok")
    }
  }

  line = each(
    "goto 716",
    "failure",
    "where",
    "stack",
    "locals",
    "globals",
    "exceptions",
    "print y",
    "changed y",
    "breakpoints",
    "skips",
  )
  debugger.go_to(debugger.trace.last_step())
  rows = rows_needed(debugger, request.parse(line)) else panic("it has to be checked")
  reply = ask(edit debugger, line)
  expect reply.split_text(" | ").size <= rows and 4000 < reply.size <= 4096 * rows
}
