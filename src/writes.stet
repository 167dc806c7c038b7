// An index of the steps at which each variable is written.
import ./page { Page }

pub data Variable { frame: Int, name: Text }

pub type Writes { steps: Map<Variable, List<Int>> = Map() }
  claim every _, steps in @steps { steps.size > 0 and steps.is_sorted() }

pub fn Writes.new() -> Writes { Writes {} }

pub spec fn Writes.has(self, variable: Variable, step: Int) -> Bool {
  @steps.get(variable) is some(steps) and steps.has(step)
}

pub spec fn Writes.is_written_by(self, variable: Variable, step: Int) -> Bool {
  @steps.get(variable) is some(steps) and any write in steps { write <= step }
}

pub fn Writes.record(edit self, variables: [Variable], step: Int) {
  proved require every each: Variable {
    every at: Int {
      if @has(each, at) { at < step }
    }
  }

  claim every each: Variable {
    every at: Int {
      @has(each, at) == ((old self).has(each, at) or (variables.has(each) and at == step))
    }
  }

  for variable in variables { @record_one(variable, step) }
}

fn Writes.record_one(edit self, variable: Variable, step: Int) {
  proved require every other: Int {
    if @has(variable, other) { other <= step }
  }

  claim every each: Variable {
    every at: Int {
      @has(each, at) == ((old self).has(each, at) or (each == variable and at == step))
    }
  }

  @steps.get_or_insert(variable, []).push(step)
}

// Returns the variable's latest write at or before `step`.
pub fn Writes.latest(self, variable: Variable, step: Int) -> Int? {
  claim if result is some(write) { write <= step and @has(variable, write) }
  claim every other: Int {
    if other <= step and @has(variable, other) { result is some(write) and other <= write }
  }

  steps = try @steps.get(variable)
  count = steps.partition_point(write => write <= step)
  if count == 0 { none } else { steps[count - 1] }
}

// A frame's variables that have been written by `step`, oldest first.
pub spec fn Writes.all_variables(self, frame: Int, step: Int) -> [Variable] {
  claim every each: Variable {
    result.has(each) == (each.frame == frame and @is_written_by(each, step))
  }

  @steps.keys().filter(each => each.frame == frame and @is_written_by(each, step))
}

// Returns up to `count` of those, after the first `offset`.
pub fn Writes.variables(self, frame: Int, step: Int, offset: Int, count: Int) -> Page<Variable> {
  require offset >= 0 and count >= 0

  spec all = @all_variables(frame, step)
  claim result.total == all.size and result.items == all[min(offset, all.size)..].first_items(count)

  var found = List<Variable>(), total = 0
  for at in 0..@steps.size {
    spec seen =
      @steps.keys()[..at].filter(each => each.frame == frame and @is_written_by(each, step))

    invariant total == seen.size and found == seen[min(offset, total)..].first_items(count)

    variable = @steps.key_at(at)
    if variable.frame == frame and @steps.value_at(at)[0] <= step {
      if total >= offset and found.size < count { found.push(variable) }
      total += 1
    }
  }

  Page { items: found, total }
}
