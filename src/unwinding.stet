// What a trace's exceptions mean: a plain replay, like that in replay.stet, which never runs.
part of trace

// ## Holding

// The exception that each open call holds at a step, innermost first.
pub spec fn replayed_holdings(events: [Event], step: Int) -> [Int] {
  if not 0 < step <= events.size { return [] }
  before = replayed_holdings(events, step - 1)
  match events[step - 1] {
    :call(_) => [no_exception] + before
    _ if before.is_empty() => before
    :line(_) | :set(_, _) => before
    :returned(_) => before[1..]
    :thrown(_) => [step] + before[1..]
    :unwound => if before.size == 1 { [] } else { [before[0]] + before[2..] }
    :caught => [no_exception] + before[1..]
    :rethrown(thrown) => [thrown] + before[1..]
  }
}

// The exception that the running call holds.
pub spec fn running_holds(events: [Event], step: Int) -> Int {
  replayed_holdings(events, step).first() else no_exception
}

// Whether `thrown` is the step of a throw, at or before `step`.
spec fn is_thrown_by(events: [Event], thrown: Int, step: Int) -> Bool {
  0 < thrown <= step <= events.size and events[thrown - 1] is :thrown(_)
}

// Whether an event can follow a step. While no call is open, only a call or a global's write can.
spec fn can_follow(events: [Event], step: Int, event: Event) -> Bool {
  holdings = replayed_holdings(events, step)
  match event {
    :call(_) => true
    :set(name, _) if name.is_global => true
    _ if holdings.is_empty() => false
    :line(_) | :set(_, _) | :thrown(_) => true
    :returned(_) => holdings[0] == no_exception
    :unwound | :caught => holdings[0] != no_exception
    :rethrown(thrown) => is_thrown_by(events, thrown, step) and not holdings.has(thrown)
  }
}

pub spec fn Trace.can_happen(self, event: Event) -> Bool {
  can_follow(@events, @events.size, event)
}

// Whether each event up to `step` could happen.
spec fn is_possible_run(events: [Event], step: Int) -> Bool {
  if not 0 < step <= events.size { return step == 0 }
  is_possible_run(events, step - 1) and can_follow(events, step - 1, events[step - 1])
}

// What's held at a step is its own frame's exception, on top of what was held just before that
// frame's call.
pub proof fn holdings_match_replay(trace: Trace, step: Int) {
  require 0 <= step <= trace.events.size
  decreases step

  spec place = trace.places[step]
  spec holdings = replayed_holdings(trace.events, step)
  claim if place.frame == outside {
    holdings.is_empty() and place.held == no_exception
  } else {
    holdings == [place.held] + replayed_holdings(trace.events, place.frame - 1)
  }

  if step > 0 {
    holdings_match_replay(trace, step - 1)
    before = trace.places[step - 1].frame
    if before != outside { holdings_match_replay(trace, before - 1) }
  }
}

// ## Fates

// What has last happened to an exception by `step`, or none if it hasn't been thrown.
pub spec fn replayed_fate(events: [Event], thrown: Int, step: Size) -> Fate? {
  if not is_thrown_by(events, thrown, step) { return none }
  if step == thrown { return :held }

  before = replayed_holdings(events, step - 1)
  is_running = before.size > 0 and before[0] == thrown
  match events[step - 1] {
    :rethrown(again) if again == thrown => :held
    :thrown(_) | :rethrown(_) if is_running => :replaced(step)
    :caught if is_running => :caught(step)
    :unwound if is_running and before.size == 1 => :escaped
    :unwound if before.size > 1 and before[1] == thrown => :replaced(step)
    else => replayed_fate(events, thrown, step - 1)
  }
}

// Whether a step throws an exception that's uncaught in the whole trace.
pub spec fn Trace.is_uncaught(self, thrown: Int) -> Bool {
  replayed_fate(@events, thrown, @events.size) is some(:held | :escaped)
}

// An exception has one holder while its fate says that it's held, and otherwise none.
proof fn has_one_holder(events: [Event], thrown: Int, step: Size) {
  require is_possible_run(events, step) and thrown != no_exception
  decreases step

  claim replayed_holdings(events, step).count(held => held == thrown)
    == if replayed_fate(events, thrown, step) is some(:held) { 1 } else { 0 }

  if step > 0 { has_one_holder(events, thrown, step - 1) }
}

// Whether a step takes an exception from its holder, and doesn't pass it to a caller or out of the
// outermost call.
spec fn is_dropped(events: [Event], thrown: Int, step: Int) -> Bool {
  (before, now) = (replayed_holdings(events, step - 1), replayed_holdings(events, step))
  before.has(thrown) and not now.has(thrown) and not now.is_empty()
}

// A fate agrees with who holds the exception, judged without the rules in `replayed_fate`.
pub proof fn fate_is_final(events: [Event], thrown: Int, step: Size) {
  require is_possible_run(events, step) and is_thrown_by(events, thrown, step)
  decreases step

  spec fate = replayed_fate(events, thrown, step)

  // **An uncaught exception** was rethrown after every time that it was dropped.
  claim if fate is some(:held | :escaped) {
    every at in thrown + 1..step + 1 {
      if is_dropped(events, thrown, at) {
        any later in at + 1..step + 1 { events[later - 1] is :rethrown(again) and again == thrown }
      }
    }
  }

  // **Any other** was dropped at the step that its fate names, and no call has held it since.
  claim fate is not none
  claim if fate is some(:caught(at) | :replaced(at)) {
    thrown < at <= step
      and is_dropped(events, thrown, at)
      and (fate is some(:caught(_))) == (events[at - 1] is :caught)
      and every later in at..step + 1 { not replayed_holdings(events, later).has(thrown) }
  }

  has_one_holder(events, thrown, step)
  has_one_holder(events, thrown, step - 1)
  if step > thrown { fate_is_final(events, thrown, step - 1) }
}

// A further event doesn't change the replay of the earlier ones.
proof fn past_is_kept(events: [Event], next: Event, step: Size) {
  require step <= events.size
  decreases step

  spec longer = events + [next]
  claim replayed_holdings(longer, step) == replayed_holdings(events, step)
  claim is_possible_run(longer, step) == is_possible_run(events, step)
  claim every thrown: Int {
    replayed_fate(longer, thrown, step) == replayed_fate(events, thrown, step)
  }

  if step > 0 { past_is_kept(events, next, step - 1) }
}
