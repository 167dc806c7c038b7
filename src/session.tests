// Compares whole sessions with a plain model, which keeps a full copy of the stack and of every
// variable at every step. It was written from the protocol, and shares no code with the server.
import sim
import ./helpers { ask, loaded, stop_after }

// With so few names, values and lines, they often coincide.
type Word = x | y
type Small = Int where 0 <= it <= 2

type Happening =
  | call(Word, argument: Small?)
  | line(Small)
  | set(Word, is_global: Bool, value: Small)
  | leave

data Frame { id: Int, function: Word, line: Int, locals: Map<Word, Int> }
data Snapshot { stack: List<Frame> = [], globals: Map<Word, Int> = Map(), event: Text = "" }

// Returns none for something that can't happen outside of a call.
fn Snapshot.after(self, happening: Happening, id: Int) -> Snapshot? {
  var next = copy self
  match happening {
    :call(function, argument) => {
      var frame = Frame { id, function, line: 0, locals: Map() }
      next.event = "call {function} {function}.c:0"
      if argument is some(number) {
        frame.locals[:x] = number
        next.event.add(" x={number}")
      }

      next.stack.insert(0, frame)
    }
    :set(name, true, number) => {
      next.globals[name] = number
      next.event = "set ::{name} {number}"
    }
    _ if @stack.is_empty() => return none
    :set(name, false, number) => {
      next.stack[0].locals[name] = number
      next.event = "set {name} {number}"
    }
    :line(line) => {
      next.stack[0].line = line
      next.event = "line {line}"
    }
    :leave => {
      _ = next.stack.remove(0)
      next.event = "return"
    }
  }

  next
}

// The id of the frame whose variable `name` means at a level of the stack, or none for a global.
fn Snapshot.owner(self, name: Word, level: Int) -> Int? {
  frame = try @stack.get(level)
  if frame.locals.has(name) { frame.id } else { none }
}

fn Snapshot.value(self, name: Word, owner: Int?) -> Int? {
  id = owner else return @globals.get(name)
  (try @stack.first_where(frame => frame.id == id)).locals.get(name)
}

fn Snapshot.visible(self, name: Word) -> Int? { @value(name, @owner(name, 0)) }

fn shown(value: Int?) -> Text {
  if value is some(number) { "{number}" } else { "unset" }
}

fn Frame.source(self) -> Text { "{@function} {@function}.c:{@line}" }

type Spot = line(file: Word, line: Small) | call(Word) | change(Word)

// The condition is that x is less than `x_below`.
data Trap { spot: Spot, x_below: Small? }

fn Trap.request(self) -> Text {
  spot: Text = match @spot {
    :line(file, line) => "line {file}.c:{line}"
    :call(function) => "call {function}"
    :change(name) => "change {name}"
  }

  if @x_below is some(bound) { "break {spot} if x < {bound}" } else { "break {spot}" }
}

type Move = step | next | finish | run_on

fn Move.request(self, is_back: Bool) -> Text {
  word: Text = if self is :run_on { "continue" } else { @name }
  if is_back { "{word} back" } else { word }
}

data Model { run: List<Snapshot>, traps: List<Trap> }

fn Model.new(happenings: [Happening], traps: [Trap]) -> Model {
  var run: List<Snapshot> = [Snapshot {}]
  for happening in happenings {
    if run[run.size - 1].after(happening, run.size) is some(next) { run.push(next) }
  }

  Model { run, traps: copy traps }
}

fn Model.debugger(self) -> Debugger {
  var debugger = loaded(@run[1..].map(snapshot => snapshot.event).join("\n"))
  for trap in @traps { expect ask(edit debugger, trap.request()).starts_with("ok ") }
  debugger
}

fn Model.is_change(self, name: Word, owner: Int?, step: Int) -> Bool {
  step > 0 and @run[step].value(name, owner) != @run[step - 1].value(name, owner)
}

fn Model.is_caught(self, trap: Trap, step: Int) -> Bool {
  now = @run[step]
  is_there = match trap.spot {
    :line(file, line) =>
      now.event.cut(' ').0 is "call" | "line" and now.stack[0].source() == "{file} {file}.c:{line}"
    :call(function) => now.event.starts_with("call {function} ")
    :change(name) => @is_change(name, now.owner(name, 0), step)
  }

  bound = trap.x_below else return is_there
  is_there and now.visible(:x) is some(x) and x < bound
}

// Returns the step where a move ends, and why.
fn Model.travel(self, from: Int, move: Move, delta: Int) -> (Int, Text) {
  depth = @run[from].stack.size
  var step = from
  while @run.get(step + delta) is some(now) {
    step += delta
    var caught = ""
    for index, trap in @traps {
      if @is_caught(trap, step) { caught.add(" {index + 1}") }
    }

    if caught != "" { return (step, "breakpoint{caught}") }

    is_done = match move {
      :step => true
      :next => now.stack.size <= depth
      :finish => now.stack.size < depth
      :run_on => false
    }

    if is_done { return (step, "arrived") }
  }

  (step, if delta > 0 { "end" } else { "start" })
}

fn listing(variables: Map<Word, Int>) -> Text {
  rows = variables.map((name, value) => "var {name} {value} | ")
  "{rows.join("")}ok {rows.size} of {rows.size} variables"
}

fn Model.last_change(self, name: Word, level: Int, step: Int) -> Text {
  owner = @run[step].owner(name, level)
  for earlier in reverse 0..step {
    if @is_change(name, owner, earlier) {
      (before, after) = (@run[earlier - 1].value(name, owner), @run[earlier].value(name, owner))
      return "ok step {earlier} from {shown(before)} to {shown(after)}"
    }
  }

  "ok never"
}

fn Model.expect_same_view(self, edit debugger: Debugger, step: Int) {
  now = @run[step]
  var frames = ""
  for level, frame in now.stack {
    frames.add("frame {level} {frame.source()} | ")
    expect ask(edit debugger, "locals {level}") == listing(frame.locals)
  }

  expect ask(edit debugger, "stack") == "{frames}ok {now.stack.size} of {now.stack.size} frames"
  expect ask(edit debugger, "globals") == listing(now.globals)
  for level in 0..max(now.stack.size, 1) {
    for name in Word.all {
      value = now.value(name, now.owner(name, level))
      expect ask(edit debugger, "print {name} {level}") == "ok {shown(value)}"
      expect ask(edit debugger, "changed {name} {level}").ends_with(@last_change(name, level, step))
    }
  }
}

type Run = List<Happening> where it.size <= 60
type Traps = List<Trap> where it.size <= 3

test "a wandering session stops where the model does, and shows what it does" (
  run: Run,
  traps: Traps,
  moves: List<(Move, Bool)>,
) {
  model = Model.new(run, traps)
  var debugger = model.debugger(), step = Sim.below(model.run.size)
  _ = ask(edit debugger, "goto {step}")
  model.expect_same_view(edit debugger, step)

  for (move, is_back) in moves.first_items(12) {
    (stop, reason) = model.travel(step, move, if is_back { -1 } else { 1 })
    expect stop_after(edit debugger, move.request(is_back)) == "{stop} {reason}"
    step = stop
    model.expect_same_view(edit debugger, step)
  }
}

test "a move from any step stops at the same place, however it's sliced" (run: Run, traps: Traps) {
  model = Model.new(run, traps)
  var debugger = model.debugger()
  for from in 0..model.run.size {
    for move in Move.all {
      for delta in [1, -1] {
        debugger.go_to(from)
        _ = ask(edit debugger, move.request(delta < 0))
        while debugger.is_traveling() { _ = debugger.advance(1 + from % 3) }
        expect debugger.step == model.travel(from, move, delta).0
      }
    }
  }
}

const vocabulary = """
  step next finish continue back interrupt goto where stack locals globals print changed watch unwatch
  break line call change if and or == < delete breakpoints x ::x x.c:0 0 1 9223372036854775807 "a"
  """

test "any words get a reply, and a refusal changes nothing" (run: Run, lines: List<List<u8>>) {
  words = vocabulary.words().list()
  var debugger = Model.new(run, []).debugger()
  for picks in lines {
    before = copy debugger
    line = picks.map(pick => words[pick % words.size]).join(" ")
    if ask(edit debugger, line).starts_with("error ") { expect debugger == before }
    if debugger.is_traveling() { _ = debugger.advance(2) }
  }
}
