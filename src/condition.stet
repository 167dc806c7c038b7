// A breakpoint's condition, such as `n <= 1 and name == "root" or done == true`.
import ./refusal { refuse }
import ./syntax { Name, parse_name }
import ./trace { Trace, named, replayed_value }
import ./value { Order, Value, are_equal, is_below }

const max_comparisons = 64

pub table Operator | symbol: Str {
  equal            | "=="
  not_equal        | "!="
  less             | "<"
  at_most          | "<="
  greater          | ">"
  at_least         | ">="
}

table accepts(operator: Operator, order: Order) -> Bool {
  :equal or :at_most or :at_least     | :equal     => true
  :not_equal or :less or :at_most     | :less      => true
  :not_equal or :greater or :at_least | :greater   => true
  :not_equal                          | :different => true
  _                                   | _          => false
}

pub type Operand = variable(Name) | constant(Value)

pub data Comparison { left: Operand, operator: Operator, right: Operand }

// It holds if all the comparisons of any one alternative do.
pub data Condition { alternatives: List<List<Comparison>> }

// ## Reading and showing

pub fn parse(words: [Str]) -> Condition {
  if words.size % 4 != 3 { refuse_shape() }
  if words.size > 4 * max_comparisons {
    refuse(:limit, "a condition can have {max_comparisons} comparisons")
  }

  var alternatives = List<List<Comparison>>(), group = List<Comparison>()
  for at in 0..words.size by 4 {
    operator = Operator.all.first_where(each => each.symbol == words[at + 1]) else refuse_shape()
    group.push(Comparison {
      left: parse_operand(words[at]),
      operator,
      right: parse_operand(words[at + 2]),
    })

    match words.get(at + 3) {
      some("and") => {}
      some("or") | none => alternatives.push(replace(edit group, []))
      else => refuse_shape()
    }
  }

  Condition { alternatives }
}

fn refuse_shape() -> never {
  refuse(:syntax, "expected comparisons such as `n <= 1`, with spaces, joined by `and` or `or`")
}

fn parse_operand(word: Str) -> Operand {
  if value.try_parse(word) is some(constant) { return :constant(constant) }
  :variable(parse_name(word))
}

Operand is Shown {
  fn text(self) -> Text {
    match self {
      :variable(name) => "{name}"
      :constant(constant) => "{constant}"
    }
  }
}

Comparison is Shown {
  fn text(self) -> Text { "{@left} {@operator.symbol} {@right}" }
}

pub Condition is Shown {
  fn text(self) -> Text {
    @alternatives.map(group => group.map(comparison => "{comparison}").join(" and ")).join(" or ")
  }
}

// ## Testing

pub fn Condition.comparison_count(self) -> Int { @alternatives.sum(group => group.size) }

// Names are looked up in the frame that's running at `step`.
pub fn Condition.holds(self, trace: Trace, step: Int) -> Bool {
  require 0 <= step <= trace.last_step()

  claim result == @is_true(trace, step)

  @alternatives.any(group => group.all(comparison => comparison.holds(trace, step)))
}

// No comparison holds for a variable that isn't set, not even `!=`.
fn Comparison.holds(self, trace: Trace, step: Int) -> Bool {
  require 0 <= step <= trace.last_step()

  claim result == @is_true(trace, step)

  left = @left.value_at(trace, step) else return false
  right = @right.value_at(trace, step) else return false
  accepts(@operator, value.compare(left, right))
}

fn Operand.value_at(self, trace: Trace, step: Int) -> read Value? {
  match self {
    :variable(name) => trace.value_at(trace.resolve(name, trace.places[step].frame, step), step)
    :constant(constant) => constant
  }
}

// ## What a condition means, in terms of a replay of the trace

pub spec fn Condition.is_true(self, trace: Trace, step: Int) -> Bool {
  any group in @alternatives {
    every comparison in group { comparison.is_true(trace, step) }
  }
}

spec fn Comparison.is_true(self, trace: Trace, step: Int) -> Bool {
  @left.replayed(trace, step) is some(left)
    and @right.replayed(trace, step) is some(right)
    and match @operator {
      :equal => are_equal(left, right)
      :not_equal => not are_equal(left, right)
      :less => is_below(left, right)
      :at_most => is_below(left, right) or are_equal(left, right)
      :greater => is_below(right, left)
      :at_least => is_below(right, left) or are_equal(left, right)
    }
}

spec fn Operand.replayed(self, trace: Trace, step: Int) -> Value? {
  match self {
    :variable(name) =>
      replayed_value(trace, named(trace, name, (try trace.places.get(step)).frame, step), step)
    :constant(constant) => constant
  }
}
