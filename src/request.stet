// Parses a line into a request.
import ./refusal { refuse }
import ./syntax { parse_count }

// A request that only looks.
pub type Query = position | stack(skip: Int)

pub type Request = upload | query(Query) | go_to(step: Int) | quit

// How each request is written. Each begins with the request's name.
const usages: List<Text> = [
  "upload",
  "goto STEP",
  "where",
  "stack [SKIP]",
  "quit",
]

pub fn parse(line: [u8]) -> Request {
  words = syntax.split_words(line)
  match words {
    ["upload"] => :upload
    ["goto", step] => :go_to(parse_count(step))
    ["where"] => :query(:position)
    ["stack"] => :query(:stack(0))
    ["stack", skip] => :query(:stack(parse_count(skip)))
    ["quit"] => :quit
    else => refuse_with_usage(words.first() else "")
  }
}

fn name_in(usage: Str) -> Str { usage.cut(' ').0 }

fn refuse_with_usage(name: Str) -> never {
  if usages.first_where(usage => name_in(usage) == name) is some(usage) {
    refuse(:syntax, "expected {usage}")
  }

  refuse(:unknown, "the requests are {usages.map(usage => name_in(usage)).join(", ")}")
}
