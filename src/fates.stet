// An index of a trace's exceptions, with what has last happened to each.

// `held` and `escaped` are both uncaught. One that has escaped left the outermost call.
pub type Fate = held | escaped | caught(step: Int) | replaced(step: Int)

pub fn Fate.is_uncaught(self) -> Bool { self is :held | :escaped }

pub Fate is Shown {
  fn text(self) -> Text {
    match self {
      :held | :escaped => "uncaught"
      :caught(step) => "caught {step}"
      :replaced(step) => "replaced {step}"
    }
  }
}

// `thrown` is the step of the exception's throw.
pub data Entry { thrown: Int, fate: Fate }

// The entries are in the order of their throws.
pub type Fates { pub readonly entries: List<Entry> = [] }

pub fn Fates.new() -> Fates { Fates {} }

// Adds an exception that has just been thrown.
pub fn Fates.add(edit self, thrown: Int) { @entries.push(Entry { thrown, fate: :held }) }

pub fn Fates.set(edit self, thrown: Int, fate: Fate) {
  index = @index_of(thrown) else panic("only an exception that was thrown has a fate")
  @entries[index].fate = fate
}

// Returns none if that step isn't a throw.
pub fn Fates.get(self, thrown: Int) -> Fate? { @entries[try @index_of(thrown)].fate }

// How many exceptions were thrown at or before `step`.
pub fn Fates.count_by(self, step: Int) -> Int {
  @entries.partition_point(entry => entry.thrown <= step)
}

// Returns the step of the latest throw whose exception is uncaught.
pub fn Fates.last_uncaught(self) -> Int? {
  @entries.last_where(entry => entry.fate.is_uncaught())?.thrown
}

fn Fates.index_of(self, thrown: Int) -> Int? {
  index = @count_by(thrown) - 1
  if index >= 0 and @entries[index].thrown == thrown { index } else { none }
}
