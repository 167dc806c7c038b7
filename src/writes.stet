// An index of the steps at which each variable is written.

pub data Variable { frame: Int, name: Text }

pub type Writes { steps: Map<Variable, List<Int>> = Map() }
  claim every _, steps in @steps { steps.size > 0 and steps.is_sorted() }

pub fn Writes.new() -> Writes { Writes {} }

pub spec fn Writes.has(self, variable: Variable, step: Int) -> Bool {
  @steps.get(variable) is some(steps) and steps.has(step)
}

pub spec fn Writes.is_written_by(self, variable: Variable, step: Int) -> Bool {
  @steps.get(variable) is some(steps) and any write in steps { write <= step }
}

pub fn Writes.record(edit self, variables: [Variable], step: Int) {
  proved require every each: Variable {
    every at: Int {
      if @has(each, at) { at < step }
    }
  }

  claim every each: Variable {
    every at: Int {
      @has(each, at) == ((old self).has(each, at) or (variables.has(each) and at == step))
    }
  }

  for variable in variables { @record_one(variable, step) }
}

fn Writes.record_one(edit self, variable: Variable, step: Int) {
  proved require every other: Int {
    if @has(variable, other) { other <= step }
  }

  claim every each: Variable {
    every at: Int {
      @has(each, at) == ((old self).has(each, at) or (each == variable and at == step))
    }
  }

  @steps.get_or_insert(variable, []).push(step)
}

// Returns the variable's latest write at or before `step`.
pub fn Writes.latest(self, variable: Variable, step: Int) -> Int? {
  claim if result is some(write) { write <= step and @has(variable, write) }
  claim every other: Int {
    if other <= step and @has(variable, other) { result is some(write) and other <= write }
  }

  steps = try @steps.get(variable)
  count = steps.partition_point(write => write <= step)
  if count == 0 { none } else { steps[count - 1] }
}

// A frame's variables that have been written by `step`, oldest first.
pub spec fn Writes.all_variables(self, frame: Int, step: Int) -> [Variable] {
  claim every each: Variable {
    result.has(each) == (each.frame == frame and @is_written_by(each, step))
  }

  @steps.keys().filter(each => each.frame == frame and @is_written_by(each, step))
}

// Returns up to `count` of those, after the first `skip`, and how many there are in all. There may
// be no room for a copy of every name.
pub fn Writes.variables(
  self,
  frame: Int,
  step: Int,
  skip: Int,
  count: Int,
) -> (List<Variable>, Int) {
  require skip >= 0 and count >= 0

  spec all = @all_variables(frame, step)
  claim result.1 == all.size and result.0 == all[min(skip, all.size)..].first_items(count)

  var found = List<Variable>(), total = 0
  for at in 0..@steps.size {
    spec seen =
      @steps.keys()[..at].filter(each => each.frame == frame and @is_written_by(each, step))

    invariant total == seen.size and found == seen[min(skip, total)..].first_items(count)

    variable = @steps.key_at(at)
    if variable.frame == frame and @steps.value_at(at)[0] <= step {
      if total >= skip and found.size < count { found.push(variable) }
      total += 1
    }
  }

  (found, total)
}
