// Parses a line into a request.
import ./breakpoint { Breakpoint }
import ./refusal { refuse }
import ./syntax { Name, first_word, parse_count, parse_name }
import ./travel { Direction, Stride }

// A request that only looks. A `level` is a frame's number in the stack, where 0 is the innermost.
// An `offset` is how many rows of a list come before the page that's wanted.
pub type Query =
  | position
  | stack(offset: Int)
  | locals(level: Int, offset: Int)
  | globals(offset: Int)
  | print(name: Name, level: Int)
  | last_change(name: Name, level: Int)
  | exceptions(offset: Int)
  | breakpoints
  | skips

pub type Request =
  | upload
  | query(Query)
  | go_to(step: Int)
  | go_to_failure
  | move(Stride, Direction)
  | interrupt
  | add_breakpoint(Breakpoint)
  | delete_breakpoint(id: Int)
  | watch(Name)
  | unwatch(Name)
  | skip(file: Text)
  | unskip(file: Text)
  | quit

// How each request is written. Each begins with the request's name.
const usages: List<Text> = [
  "upload",
  "step [back]",
  "next [back]",
  "finish [back]",
  "continue [back]",
  "interrupt",
  "goto STEP",
  "failure",
  "where",
  "stack [SKIP]",
  "locals [FRAME [SKIP]]",
  "globals [SKIP]",
  "print NAME [FRAME]",
  "changed NAME [FRAME]",
  "exceptions [SKIP]",
  breakpoint.usage,
  "delete BREAKPOINT",
  "breakpoints",
  "watch NAME",
  "unwatch NAME",
  "skip FILE",
  "unskip FILE",
  "skips",
  "quit",
]

pub fn parse(line: [u8]) -> Request {
  words = syntax.split_words(line) catch refusal {
    // Another protocol's bytes aren't a mistyped request.
    if not has_name_at_start(line) { refuse_as_unknown() }
    fail refusal
  }

  match words {
    ["upload"] => :upload
    [name] if stride_named(name) is some(stride) => :move(stride, :forward)
    [name, "back"] if stride_named(name) is some(stride) => :move(stride, :backward)
    ["interrupt"] => :interrupt
    ["goto", step] => :go_to(parse_count(step))
    ["failure"] => :go_to_failure
    ["where"] => :query(:position)
    ["stack"] | ["stack", _] => :query(:stack(count_at(words, 1)))
    ["locals", ..] if words.size <= 3 => :query(:locals(count_at(words, 1), count_at(words, 2)))
    ["globals"] | ["globals", _] => :query(:globals(count_at(words, 1)))
    ["print", name] | ["print", name, _] => :query(:print(parse_name(name), count_at(words, 2)))
    ["changed", name] | ["changed", name, _] =>
      :query(:last_change(parse_name(name), count_at(words, 2)))
    ["exceptions"] | ["exceptions", _] => :query(:exceptions(count_at(words, 1)))
    ["break", ..] => :add_breakpoint(breakpoint.parse(words[1..]))
    ["delete", id] => :delete_breakpoint(parse_count(id))
    ["breakpoints"] => :query(:breakpoints)
    ["watch", name] => :watch(parse_name(name))
    ["unwatch", name] => :unwatch(parse_name(name))
    ["skip", file] => :skip(file)
    ["unskip", file] => :unskip(file)
    ["skips"] => :query(:skips)
    ["quit"] => :quit
    else => refuse_with_usage(words.first() else "")
  }
}

// Whether a line begins with a request's name, whether or not the rest of it is right.
pub fn has_name_at_start(line: [u8]) -> Bool {
  first_word(line) is some(word) and usage_of(word) is not none
}

table stride_named(name: Str) -> Stride? {
  "step"     => :into
  "next"     => :over
  "finish"   => :out
  "continue" => :onward
  else       => none
}

// An optional number, which is 0 if it's left out.
fn count_at(words: [Str], index: Int) -> Int { parse_count(words.get(index) else return 0) }

fn name_in(usage: Str) -> Str { usage.cut(' ').0 }

fn usage_of(name: Str) -> Text? { usages.first_where(usage => name_in(usage) == name) }

fn refuse_with_usage(name: Str) -> never {
  if usage_of(name) is some(usage) { refuse(:syntax, "expected {usage}") }
  refuse_as_unknown()
}

fn refuse_as_unknown() -> never {
  refuse(:unknown, "the requests are {usages.map(usage => name_in(usage)).join(", ")}")
}
