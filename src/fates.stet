// An index of a trace's exceptions, with what has last happened to each.
import ./page { Page }

// `held` and `escaped` are both uncaught. One that has escaped left the outermost call.
pub type Fate = held | escaped | caught(step: Int) | replaced(step: Int)

pub fn Fate.is_uncaught(self) -> Bool { self is :held | :escaped }

pub Fate is Shown {
  fn text(self) -> Text {
    match self {
      :held | :escaped => "uncaught"
      :caught(step) => "caught {step}"
      :replaced(step) => "replaced {step}"
    }
  }
}

// `thrown` is the step of the exception's throw.
pub data Entry { thrown: Int, fate: Fate }

pub type Fates { entries: List<Entry> = [] }
  // The entries are in the order of their throws.
  claim every at, entry in @entries {
    every earlier in 0..at { @entries[earlier].thrown < entry.thrown }
  }

pub spec fn Fates.recorded(self, thrown: Int) -> Fate? {
  @entries.first_where(entry => entry.thrown == thrown)?.fate
}

pub fn Fates.new() -> Fates { Fates {} }

// Adds an exception that has just been thrown.
pub fn Fates.add(edit self, thrown: Int) {
  proved require every other: Int {
    if @recorded(other) is not none { other < thrown }
  }

  claim every each: Int {
    @recorded(each) == if each == thrown { :held } else { (old self).recorded(each) }
  }

  prove every entry in @entries { @recorded(entry.thrown) is not none }
  @entries.push(Entry { thrown, fate: :held })
}

pub fn Fates.set(edit self, thrown: Int, fate: Fate) {
  claim every each: Int {
    @recorded(each) == if each == thrown { fate } else { (old self).recorded(each) }
  }

  claim (old self).recorded(thrown) is not none

  index = @index_of(thrown) else panic("only an exception that was thrown has a fate")
  @entries[index].fate = fate
}

// Returns none if that step isn't a throw.
pub fn Fates.get(self, thrown: Int) -> Fate? {
  claim result == @recorded(thrown)

  @entries[try @index_of(thrown)].fate
}

// How many exceptions were thrown at or before `step`.
fn Fates.count_by(self, step: Int) -> Int {
  claim 0 <= result <= @entries.size
  claim every at, entry in @entries { (at < result) == (entry.thrown <= step) }

  @entries.partition_point(entry => entry.thrown <= step)
}

// Returns up to `count` of the throws at or before `step`, latest first, after the first `offset`.
pub fn Fates.throws(self, step: Int, offset: Int, count: Int) -> Page<Int> {
  require offset >= 0 and count >= 0

  total = @count_by(step)
  rest = total - offset
  items = List.filled_by(rest.clamp(0, count), index => @entries[rest - 1 - index].thrown)
  Page { items, total }
}

// Returns the step of the latest throw whose exception is uncaught.
pub fn Fates.last_uncaught(self) -> Int? {
  claim if result is some(thrown) { @recorded(thrown) is some(:held | :escaped) }
  claim every other: Int {
    if @recorded(other) is some(:held | :escaped) { result is some(thrown) and other <= thrown }
  }

  @entries.last_where(entry => entry.fate.is_uncaught())?.thrown
}

fn Fates.index_of(self, thrown: Int) -> Int? {
  index = @count_by(thrown) - 1
  if index >= 0 and @entries[index].thrown == thrown { index } else { none }
}
