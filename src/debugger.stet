// One programmer's trace, her position in it, and her lists of watches, breakpoints and skipped
// files. The position is only a step's number. All that she sees there is looked up in the trace,
// so it can't depend on how she arrived. How she travels is in moves.stet.
part moves, right_stop, arrival

import ./breakpoint { Breakpoint }
import ./refusal { refuse }
import ./syntax { Name }
import ./trace {
  OpenCall, Trace, is_open, later_calls_are_deeper, leaves_only_to_caller, named, outside,
  replayed_stack, running_is_open, stack_matches_replay,
}
import ./travel { Direction, Stop, Stride, Travel }
import ./writes { Variable }

pub const max_breakpoints = 256
pub const max_watches = 256
pub const max_skips = 256

pub data Numbered { id: Int, breakpoint: Breakpoint }

pub type Debugger {
  pub readonly trace: Trace = Trace.new(),
  pub readonly step: Int = 0,
  pub readonly travel: Travel? = none,
  pub readonly breakpoints: List<Numbered> = [],
  pub readonly last_id: Int = 0,
  pub readonly watches: List<Name> = [],
  pub readonly skips: Set<Text> = Set(),  // the files to pass over, in the order added
}
  claim 0 <= @step <= @trace.events.size

  // No two breakpoints have the same id, and no name is watched twice.
  claim every at, each in @breakpoints {
    each.id <= @last_id and every earlier in 0..at { @breakpoints[earlier].id < each.id }
  }
  claim every at, name in @watches {
    every earlier in 0..at { @watches[earlier] != name }
  }

  // A travel that's under way hasn't met a reason to stop, in this slice or any earlier one.
  claim if @travel is some(travel) {
    0 <= travel.from <= @trace.events.size
      and travel.frame == @trace.places[travel.from].frame
      and (if travel.direction is :forward { travel.from <= @step } else { @step <= travel.from })
      and is_clear(@trace, @breakpoints, @skips, travel, @step + travel.direction.delta)
      and is_on_course(@trace, @skips, travel, @step)
  }

pub fn Debugger.new() -> Debugger { Debugger {} }

pub fn Debugger.has_trace(self) -> Bool { @trace.last_step() > 0 }

pub fn Debugger.is_traveling(self) -> Bool { @travel is not none }

// Breakpoints, watches and skips are kept, since it's likely another run of the same program.
pub fn Debugger.load(edit self, take trace: Trace) {
  require not @is_traveling()

  @step = 0
  @trace = trace
}

pub fn Debugger.go_to(edit self, step: Int) {
  require not @is_traveling()

  if not 0 <= step <= @trace.last_step() {
    refuse(:missing, "the last step is {@trace.last_step()}")
  }

  @step = step
}

pub fn Debugger.go_to_failure(edit self) {
  require not @is_traveling()

  @step = @trace.fates.last_uncaught() else refuse(:missing, "no exception is uncaught")
}

// ## Looking

// Level 0 is the innermost frame. It's there even when no call is open, for looking at globals.
pub fn Debugger.frame(self, level: Int) -> Int {
  spec calls = replayed_stack(@trace.events, @step)
  claim succeeds == (level == 0 or 0 < level < calls.size)
  claim if succeeds {
    result == if calls.is_empty() { outside } else { calls[level].call }
  }

  proof stack_matches_replay(@trace, @step)
  if level == 0 { return @trace.places[@step].frame }
  caller = @trace.stack(@step, offset: level, count: 1).items.first()
    else refuse(:missing, "there's no frame {level}")
  @trace.places[caller].frame
}

pub spec fn Debugger.has_level(self, level: Int) -> Bool {
  level == 0 or 0 < level < replayed_stack(@trace.events, @step).size
}

// The variable that a name means at a level of the replayed stack.
pub spec fn Debugger.meaning(self, name: Name, level: Int) -> Variable {
  open_call = replayed_stack(@trace.events, @step).get(level)
  named(@trace, name, if open_call is some(found) { found.call } else { outside }, @step)
}

pub fn Debugger.variable(self, name: Name, level: Int) -> Variable {
  claim succeeds == @has_level(level)
  claim if succeeds { result == @meaning(name, level) }

  @trace.resolve(name, @frame(level), @step)
}

// ## Watches

pub fn Debugger.watch(edit self, name: Name) {
  if @watches.has(name) { return }
  if @watches.size >= max_watches { refuse(:limit, "a session can have {max_watches} watches") }
  @watches.push(name)
}

pub fn Debugger.unwatch(edit self, name: Name) {
  index = @watches.find(name) else refuse(:missing, "{name} isn't watched")
  _ = @watches.remove(index)
}

// ## Breakpoints

// Returns its id.
pub fn Debugger.add_breakpoint(edit self, take breakpoint: Breakpoint) -> Int {
  require not @is_traveling()

  if @breakpoints.size >= max_breakpoints {
    refuse(:limit, "a session can have {max_breakpoints} breakpoints")
  }

  @last_id += 1
  @breakpoints.push(Numbered { id: @last_id, breakpoint })
  @last_id
}

pub fn Debugger.delete_breakpoint(edit self, id: Int) {
  require not @is_traveling()

  index = @breakpoints.find_where(each => each.id == id)
    else refuse(:missing, "there's no breakpoint {id}")
  _ = @breakpoints.remove(index)
}

// ## Skipped files

pub fn Debugger.skip(edit self, file: Str) {
  require not @is_traveling()

  if @skips.has(file) { return }
  if @skips.size >= max_skips { refuse(:limit, "a session can skip {max_skips} files") }
  @skips.add(file)
}

pub fn Debugger.unskip(edit self, file: Str) {
  require not @is_traveling()

  if not @skips.has(file) { refuse(:missing, "{file} isn't skipped") }
  @skips.retain(each => each != file)  // swap_remove would change the order.
}
