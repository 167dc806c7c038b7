// Compares whole sessions with a plain model, which keeps a full copy of the stack and of every
// variable at every step. It was written from the protocol, and shares no code with the server.
import sim
import ./helpers { ask, loaded, notice_after, send_trace }

// With so few names, values and lines, they often coincide.
type Word = x | y
type Small = Int where 0 <= it <= 2

// Values of the same kind are ordered by their rank.
table Sample | spelling: Str | kind: Str | rank: Int {
  zero       | "0"           | "number"  | 0
  one        | "1"           | "number"  | 1
  one_again  | "1.0"         | "number"  | 1
  two        | "2"           | "number"  | 2
  ten        | "1e1"         | "number"  | 10
  numeral    | `"1"`         | "text"    | 0
  ann        | `"ann"`       | "text"    | 1
  bob        | `"bob"`       | "text"    | 2
  yes        | "true"        | "true"    | 0
  nothing    | "null"        | "null"    | 0
}

// A name, with or without `::` before it.
data Mention { word: Word, is_global: Bool }

fn Mention.spelling(self) -> Text {
  if @is_global { "::{@word}" } else { "{@word}" }
}

type Happening =
  | call(Word, x: Sample?, y: Sample?)
  | line(Small)
  | set(Mention, Sample)
  | leave(Sample?)
  | throw(Word, Sample?)
  | unwind
  | handle
  | rethrow(back: Small)  // 0 is the latest exception

data Frame { id: Int, function: Word, line: Int, locals: Map<Word, Sample>, held: Int? = none }

data Snapshot {
  stack: List<Frame> = [],
  globals: Map<Word, Sample> = Map(),
  event: Text = "",
  fates: Map<Int, Text> = Map(),  // of the exceptions so far, if the trace ended here
  given_up: Int? = none,          // the exception that this event caught or unwound
}

// Gives the running call an exception, at the step `id`.
fn Snapshot.hold(edit self, thrown: Int, id: Int) {
  if @stack[0].held is some(earlier) { @fates[earlier] = "replaced {id}" }
  @stack[0].held = thrown
  @fates[thrown] = "uncaught"
}

fn Snapshot.recent_throw(self, back: Int) -> Int? { @fates.keys().get(@fates.size - 1 - back) }

// Returns none for something that can't happen next.
fn Snapshot.after(self, happening: Happening, id: Int) -> Snapshot? {
  var next = Snapshot { ..self, given_up: none }
  match happening {
    :call(function, x, y) => {
      var frame = Frame { id, function, line: 0, locals: Map() }
      next.event = "call {function} {function}.c:0"
      for (name, argument) in [(Word.y, y), (Word.x, x)] {
        value = argument else continue
        frame.locals[name] = value
        next.event.add(" {name}={value.spelling}")
      }

      next.stack.insert(0, frame)
    }
    :set(name, value) if name.is_global => {
      next.globals[name.word] = value
      next.event = "set ::{name.word} {value.spelling}"
    }
    _ if @stack.is_empty() => return none
    :set(name, value) => {
      next.stack[0].locals[name.word] = value
      next.event = "set {name.word} {value.spelling}"
    }
    :line(line) => {
      next.stack[0].line = line
      next.event = "line {line}"
    }
    :leave(answer) => {
      if @stack[0].held is not none { return none }
      _ = next.stack.remove(0)
      next.event = if answer is some(value) { "return {value.spelling}" } else { "return" }
    }
    :throw(kind, carried) => {
      next.hold(id, id)
      next.event = if carried is some(value) {
        "throw {kind} {value.spelling}"
      } else {
        "throw {kind}"
      }
    }
    :unwind => {
      passed = try next.stack.remove(0).held
      if not next.stack.is_empty() { next.hold(passed, id) }
      next.given_up = passed
      next.event = "unwind"
    }
    :handle => {
      handled = try next.stack[0].held.take()
      next.fates[handled] = "caught {id}"
      next.given_up = handled
      next.event = "catch"
    }
    :rethrow(back) => {
      thrown = try @recent_throw(back)
      if @stack.any(frame => frame.held == thrown) { return none }
      next.hold(thrown, id)
      next.event = "rethrow {thrown}"
    }
  }

  next
}

// The id of the frame whose variable `name` means at a level of the stack, or none for a global.
fn Snapshot.owner(self, name: Mention, level: Int) -> Int? {
  frame = try @stack.get(level)
  if frame.locals.has(name.word) and not name.is_global { frame.id } else { none }
}

fn Snapshot.value(self, name: Word, owner: Int?) -> Sample? {
  id = owner else return @globals.get(name)
  (try @stack.first_where(frame => frame.id == id)).locals.get(name)
}

fn Snapshot.visible(self, name: Mention, level: Int = 0) -> Sample? {
  @value(name.word, @owner(name, level))
}

fn shown(value: Sample?) -> Text { value?.spelling else "unset" }

fn Frame.source(self) -> Text { "{@function} {@function}.c:{@line}" }

type Term = variable(Mention) | constant(Sample)

table Relation | symbol: Str {
  same         | "=="
  other        | "!="
  below        | "<"
  up_to        | "<="
  above        | ">"
  from         | ">="
}

// `is_or` says which word joins it to the check before it.
data Check { is_or: Bool, left: Term, relation: Relation, right: Term }

type Checks = List<Check> where it.size <= 3

fn Term.spelling(self) -> Text {
  match self {
    :variable(name) => name.spelling()
    :constant(value) => value.spelling
  }
}

fn Snapshot.evaluate(self, term: Term) -> Sample? {
  match term {
    :variable(name) => @visible(name)
    :constant(value) => value
  }
}

fn Snapshot.passes(self, check: Check) -> Bool {
  (some(left), some(right)) = (@evaluate(check.left), @evaluate(check.right)) else return false
  if left.kind != right.kind { return check.relation is :other }
  match check.relation {
    :same => left.rank == right.rank
    :other => left.rank != right.rank
    :below => left.rank < right.rank
    :up_to => left.rank <= right.rank
    :above => left.rank > right.rank
    :from => left.rank >= right.rank
  }
}

fn Snapshot.satisfies(self, checks: [Check]) -> Bool {
  var holds = true
  for index, check in checks {
    if index > 0 and check.is_or {
      if holds { return true }
      holds = true
    }

    holds = holds and @passes(check)
  }

  holds
}

// Where an exception's type is none, it's written `*`.
type Spot =
  | line(file: Word, line: Small)
  | call(Word)
  | change(Mention)
  | throw(Word?)
  | uncaught(Word?)
  | handle(Word?)

data Trap { spot: Spot, checks: Checks }

fn Trap.spelling(self) -> Text {
  var text: Text = match @spot {
    :line(file, line) => "line {file}.c:{line}"
    :call(function) => "call {function}"
    :change(name) => "change {name.spelling()}"
    :throw(kind) => "throw {kind?.name else "*"}"
    :uncaught(kind) => "uncaught {kind?.name else "*"}"
    :handle(kind) => "catch {kind?.name else "*"}"
  }

  for index, check in @checks {
    text.add(if index == 0 { " if" } else if check.is_or { " or" } else { " and" })
    text.add(" {check.left.spelling()} {check.relation.symbol} {check.right.spelling()}")
  }

  text
}

type Move = step | next | finish | run_on

fn Move.request(self, is_back: Bool) -> Text {
  word: Text = if self is :run_on { "continue" } else { @name }
  if is_back { "{word} back" } else { word }
}

// A trap's id is its position, counting from 1. One that's deleted leaves a gap.
data Model {
  run: List<Snapshot>,
  traps: List<Trap?>,
  watches: List<Mention> = [],
  skips: List<Word> = [],  // Each function has a file of its own.
  step: Int = 0,
}

fn Model.new(happenings: [Happening], traps: [Trap]) -> Model {
  var run: List<Snapshot> = [Snapshot {}]
  for happening in happenings {
    if run[run.size - 1].after(happening, run.size) is some(next) { run.push(next) }
  }

  Model { run, traps: traps.map(trap => some(trap)) }
}

fn Model.trace(self) -> Text { @run[1..].map(snapshot => "{snapshot.event}\n").join("") }

fn Model.debugger(self) -> Debugger {
  var debugger = loaded(@trace())
  for trap in @traps.filter_map(kept => kept) {
    expect ask(edit debugger, "break {trap.spelling()}").starts_with("ok ")
  }

  for file in @skips { expect ask(edit debugger, "skip {file}.c") == "ok" }

  debugger
}

fn Model.is_change(self, name: Word, owner: Int?, step: Int) -> Bool {
  step > 0 and @run[step].value(name, owner) != @run[step - 1].value(name, owner)
}

fn Model.is_throw(self, kind: Word?, step: Int) -> Bool {
  @run[step].event.starts_with("throw {kind?.name else ""}")
}

fn Model.is_hit(self, trap: Trap, step: Int) -> Bool {
  now = @run[step]
  is_there = match trap.spot {
    :line(file, line) =>
      now.event.cut(' ').0 is "call" | "line" and now.stack[0].source() == "{file} {file}.c:{line}"
    :call(function) => now.event.starts_with("call {function} ")
    :change(name) => @is_change(name.word, now.owner(name, 0), step)
    :throw(kind) => @is_throw(kind, step)
    :uncaught(kind) => @is_throw(kind, step) and @fate(step) == "uncaught"
    :handle(kind) =>
      now.event == "catch" and now.given_up is some(thrown) and @is_throw(kind, thrown)
  }

  is_there and now.satisfies(trap.checks)
}

fn Model.is_skipped(self, step: Int) -> Bool {
  @run[step].stack.first() is some(frame) and @skips.has(frame.function)
}

// Returns the step where a move ends, and why.
fn Model.travel(self, from: Int, move: Move, delta: Int) -> (Int, Text) {
  calls = @run[from].stack
  own = calls.first()?.id
  caller = calls.first_where(frame => frame.id != own and not @skips.has(frame.function))?.id
  var step = from
  while @run.get(step + delta) is some(now) {
    step += delta
    var hits = ""
    for index, kept in @traps {
      if kept is some(trap) and @is_hit(trap, step) { hits.add(" {index + 1}") }
    }

    if hits != "" { return (step, "breakpoint{hits}") }

    running = now.stack.first()?.id
    is_done = match move {
      :step => not @is_skipped(step)
      :next => running == own or running == caller
      :finish => running != own and running == caller
      :run_on => false
    }

    if is_done { return (step, "arrived") }
  }

  (step, if delta > 0 { "end" } else { "start" })
}

fn listing(variables: Map<Word, Sample>) -> Text {
  rows = variables.map((name, value) => "var {name} {value.spelling} | ")
  "{rows.join("")}ok {rows.size} of {rows.size} variables"
}

// The `at` and `event` rows.
fn Model.position(self, step: Int) -> Text {
  now = @run[step]
  source: Text = if now.stack.first() is some(frame) { " in {frame.source()}" } else { "" }
  event: Text = if step > 0 { " | event {now.event}" } else { "" }
  "at {step} depth {now.stack.size}{source}{event}"
}

fn Model.fate(self, thrown: Int) -> Text { @run[@run.size - 1].fates[thrown] }

fn Model.exception_row(self, thrown: Int) -> Text {
  "exception {thrown} {@fate(thrown)} {@run[thrown].event.trim_prefix("throw ")}"
}

// The position, and its exception if it has one.
fn Model.situation(self, step: Int) -> Text {
  now = @run[step]
  thrown = (now.given_up else now.stack.first()?.held) else return @position(step)
  "{@position(step)} | {@exception_row(thrown)}"
}

fn Model.last_change(self, mention: Mention, level: Int, step: Int) -> Text {
  (name, owner) = (mention.word, @run[step].owner(mention, level))
  for earlier in reverse 0..step {
    if @is_change(name, owner, earlier) {
      (before, after) = (@run[earlier - 1].value(name, owner), @run[earlier].value(name, owner))
      return "{@position(earlier)} | ok step {earlier} from {shown(before)} to {shown(after)}"
    }
  }

  "ok never"
}

// Compares the stack, with what each frame holds, and the list of exceptions.
fn Model.expect_same_exceptions(self, edit debugger: Debugger, step: Int) {
  now = @run[step]
  var frames = ""
  for level, frame in now.stack {
    holding: Text = if frame.held is some(thrown) { " holding {thrown}" } else { "" }
    frames.add("frame {level} {frame.source()}{holding} | ")
  }

  expect ask(edit debugger, "stack") == "{frames}ok {now.stack.size} of {now.stack.size} frames"

  rows = now.fates.keys().reversed().map(thrown => "{@exception_row(thrown)} | ")
  expect ask(edit debugger, "exceptions")
    == "{rows.join("")}ok {rows.size} of {rows.size} exceptions"
}

fn Model.expect_same_view(self, edit debugger: Debugger, step: Int) {
  @expect_same_exceptions(edit debugger, step)

  now = @run[step]
  for level, frame in now.stack {
    expect ask(edit debugger, "locals {level}") == listing(frame.locals)
  }

  expect ask(edit debugger, "globals") == listing(now.globals)
  for level in 0..max(now.stack.size, 1) {
    for word in Word.all {
      for name in [Mention { word, is_global: false }, Mention { word, is_global: true }] {
        asked = "{name.spelling()} {level}"
        expect ask(edit debugger, "print {asked}") == "ok {shown(now.visible(name, level))}"
        expect ask(edit debugger, "changed {asked}") == @last_change(name, level, step)
      }
    }
  }

  beyond = max(now.stack.size, 1)
  for query in ["locals", "print x", "changed ::y"] {
    expect ask(edit debugger, "{query} {beyond}") == "error missing there's no frame {beyond}"
  }
}

type Run = List<Happening> where it.size <= 60
type Traps = List<Trap> where it.size <= 3
type Skips = List<Word> where it.size <= 2

test "a wandering session stops where the model does, and shows what it does" (
  run: Run,
  traps: Traps,
  moves: List<(Move, Bool)>,
) {
  model = Model.new(run, traps)
  var debugger = model.debugger(), step = Sim.below(model.run.size)
  expect ask(edit debugger, "goto {step}") == "{model.situation(step)} | ok"
  model.expect_same_view(edit debugger, step)

  for (move, is_back) in moves.first_items(12) {
    (stop, reason) = model.travel(step, move, if is_back { -1 } else { 1 })
    expect notice_after(edit debugger, move.request(is_back))
      == "{model.situation(stop)} | stopped {reason}"
    step = stop
    model.expect_same_view(edit debugger, step)
  }
}

type Deed =
  | travel(Move, is_back: Bool)
  | interrupt_after(Move, is_back: Bool, steps: Small)
  | jump(u8)
  | failure
  | add(Trap)
  | delete(id: Small)
  | watch(Mention)
  | unwatch(Mention)
  | skip(Word)
  | unskip(Word)
  | upload(Run)
  | spoiled_upload(Run)

type Deeds = List<Deed> where it.size <= 30

// The current position, its exception, and the watched variables.
fn Model.stop_rows(self) -> Text {
  rows = @watches.map(name => " | watch {name.spelling()} {shown(@run[@step].visible(name))}")
  @situation(@step) + rows.join("")
}

fn Model.breakpoint_rows(self) -> Text {
  var rows = List<Text>()
  for index, kept in @traps {
    if kept is some(trap) { rows.push("breakpoint {index + 1} {trap.spelling()} | ") }
  }

  "{rows.join("")}ok {rows.size} breakpoints"
}

fn Model.skip_rows(self) -> Text {
  "{@skips.map(file => "skip {file}.c | ").join("")}ok {@skips.size} files"
}

// Does the same in the model and in the debugger, and compares the replies.
fn Model.perform(edit self, edit debugger: Debugger, deed: Deed) {
  match deed {
    :travel(move, is_back) => {
      (stop, reason) = @travel(@step, move, if is_back { -1 } else { 1 })
      @step = stop
      expect notice_after(edit debugger, move.request(is_back))
        == "{@stop_rows()} | stopped {reason}"
    }
    :interrupt_after(move, is_back, steps) => {
      delta = if is_back { -1 } else { 1 }
      if (@travel(@step, move, delta).0 - @step).abs() <= steps { return }
      expect ask(edit debugger, move.request(is_back)) == "ok traveling"
      expect debugger.advance(steps) is none
      @step += steps * delta
      expect ask(edit debugger, "interrupt") == "ok | {@stop_rows()} | stopped interrupted"
    }
    :jump(pick) => {
      step = Int(pick) % (@run.size + 1)
      reply = ask(edit debugger, "goto {step}")
      if step < @run.size {
        @step = step
        expect reply == "{@stop_rows()} | ok"
      } else {
        expect reply == "error missing the last step is {step - 1}"
      }
    }
    :failure => {
      reply = ask(edit debugger, "failure")
      throws = @run[@run.size - 1].fates.keys()
      if throws.filter(each => @fate(each) == "uncaught").max() is some(thrown) {
        @step = thrown
        expect reply == "{@stop_rows()} | ok"
      } else {
        expect reply == "error missing no exception is uncaught"
      }
    }
    :add(trap) => {
      @traps.push(trap)
      expect ask(edit debugger, "break {trap.spelling()}") == "ok breakpoint {@traps.size}"
    }
    :delete(id) => {
      reply = ask(edit debugger, "delete {id}")
      if @traps.get(id - 1) is some(some(_)) {
        @traps[id - 1] = none
        expect reply == "ok"
      } else {
        expect reply == "error missing there's no breakpoint {id}"
      }
    }
    :watch(name) => {
      _ = @watches.push_unique(name)
      expect ask(edit debugger, "watch {name.spelling()}") == "ok"
    }
    :unwatch(name) => {
      reply = ask(edit debugger, "unwatch {name.spelling()}")
      expect reply
        == if @watches.has(name) { "ok" } else { "error missing {name.spelling()} isn't watched" }
      @watches.retain(each => each != name)
    }
    :skip(file) => {
      _ = @skips.push_unique(file)
      expect ask(edit debugger, "skip {file}.c") == "ok"
    }
    :unskip(file) => {
      expect ask(edit debugger, "unskip {file}.c")
        == if @skips.has(file) { "ok" } else { "error missing {file}.c isn't skipped" }
      @skips.retain(each => each != file)
    }
    :upload(run) => {
      @run = Model.new(run, []).run
      @step = 0
      expect send_trace(edit debugger, @trace()) == "ok {@run.size - 1} steps"
    }
    :spoiled_upload(run) => {
      other = Model.new(run, [])
      expect send_trace(edit debugger, "{other.trace()}jump\n{other.trace()}")
        .starts_with("error syntax line {other.run.size}: ")
    }
  }
}

test "a session that also changes its breakpoints, watches and trace agrees with the model" (
  run: Run,
  traps: Traps,
  deeds: Deeds,
) {
  var model = Model.new(run, traps)
  var debugger = model.debugger()
  for deed in deeds {
    model.perform(edit debugger, deed)
    expect ask(edit debugger, "where") == "{model.stop_rows()} | ok"
    expect ask(edit debugger, "breakpoints") == model.breakpoint_rows()
    expect ask(edit debugger, "skips") == model.skip_rows()
  }

  model.expect_same_view(edit debugger, model.step)
}

test "a move from any step stops at the same place, however it's sliced" (
  run: Run,
  traps: Traps,
  skips: Skips,
) {
  model = Model { ..Model.new(run, traps), skips }
  var debugger = model.debugger()
  for from in 0..model.run.size {
    for move in Move.all {
      for delta in [1, -1] {
        debugger.go_to(from)
        _ = ask(edit debugger, move.request(delta < 0))
        while debugger.is_traveling() { _ = debugger.advance(1 + from % 3) }
        expect debugger.step == model.travel(from, move, delta).0
      }
    }
  }
}

// Continues to the end and back to the start, with a breakpoint at that spot.
fn Model.sweep(edit self, edit debugger: Debugger, spot: Spot) {
  @perform(edit debugger, :add(Trap { spot, checks: [] }))
  @perform(edit debugger, :jump(0))
  while @step < @run.size - 1 { @perform(edit debugger, :travel(:run_on, false)) }
  while @step > 0 { @perform(edit debugger, :travel(:run_on, true)) }
}

// Tries every way to go on from `run` for that many more steps.
fn explore(run: [Happening], steps: Int) {
  var model = Model.new(run, [])
  var debugger = model.debugger()
  model.perform(edit debugger, :failure)
  if steps == 0 {
    for step in 1..=run.size {
      expect ask(edit debugger, "goto {step}") == "{model.situation(step)} | ok"
      model.expect_same_exceptions(edit debugger, step)
    }

    for spot in [Spot.uncaught(none), :handle(:x), :throw(:y)] { model.sweep(edit debugger, spot) }
    return
  }

  now = model.run[run.size]
  kind = Word.all[now.fates.size % 2]
  choices: List<(Happening, Text)> = [
    (:call(:x, none, none), "call x x.c:0"),
    (:leave(none), "return"),
    (:throw(kind, none), "throw {kind}"),
    (:unwind, "unwind"),
    (:handle, "catch"),
    (:rethrow(0), "rethrow {now.recent_throw(0) else 0}"),
    (:rethrow(1), "rethrow {now.recent_throw(1) else 1}"),
  ]
  for (happening, line) in choices {
    if now.after(happening, run.size + 1) is none {
      expect send_trace(edit debugger, model.trace() + line)
        .starts_with("error bad_trace line {run.size + 1}: ")
    } else {
      explore(run + [happening], steps - 1)
    }
  }
}

test "every short run of calls and exceptions is refused, or shown and crossed as in the model" {
  explore([], 7)
}

// Tries every move from every step, on every way to go on with calls and returns.
fn explore_skipping(run: [Happening], steps: Int) {
  var model = Model { ..Model.new(run, []), skips: [:x] }
  if model.run.size <= run.size { return }  // The last return can't happen.
  if steps > 0 {
    for next in [Happening.call(:x, none, none), :call(:y, none, none), :leave(none)] {
      explore_skipping(run + [next], steps - 1)
    }

    return
  }

  var debugger = model.debugger()
  for from in 0..=run.size {
    for move in Move.all {
      for is_back in [false, true] {
        model.perform(edit debugger, :jump(u8(from)))
        model.perform(edit debugger, :travel(move, is_back))
      }
    }
  }
}

test "every short run of skipped and other calls is crossed as in the model" {
  explore_skipping([], 7)
}

const vocabulary = """
  step next finish continue back interrupt goto where stack locals globals print changed watch unwatch
  break line call change if and or == < delete breakpoints x ::x x.c:0 0 1 9223372036854775807 "a"
  exceptions failure throw uncaught catch * skip unskip skips x.c
  """

test "any words get a reply, and a refusal changes nothing" (run: Run, lines: List<List<u8>>) {
  words = vocabulary.words().list()
  var debugger = Model.new(run, []).debugger()
  for picks in lines {
    before = copy debugger
    line = picks.map(pick => words[pick % words.size]).join(" ")
    if ask(edit debugger, line).starts_with("error ") { expect debugger == before }
    if debugger.is_traveling() { _ = debugger.advance(2) }
  }
}
