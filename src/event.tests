import ./refusal { Refusal }

test "an event is shown as it was written" {
  line = each(
    `call "operator ()" "my file.c":3 a=1 b="x = y"`,
    "call f a.c:0",
    "line 7",
    "set self.größe[0] -1.5",
    "set ::total null",
    "return",
    "return true",
    "throw KeyError",
    `throw "Not Found" "no such key"`,
    "unwind",
    "catch",
    "rethrow 3",
  )
  expect "{parse(syntax.split_words(line))}" == line
  expect has_name_at_start(line)
}

test "a malformed event is refused" {
  line = each(
    "call f",
    "call f a.c:1 x",
    "call f a.c:1 x=1 x=2",
    "call f a.c:1 ::x=1",
    "set x",
    "set x y",
    "set 1x 1",
    "set x+1 1",
    "set null 1",
    "set :: 1",
    "return 1 2",
    "throw",
    "throw A oops",
    "throw A 1 2",
    "unwind 1",
    "catch A",
    "rethrow",
    "rethrow -1",
  )
  expect parse(syntax.split_words(line)) fails Refusal { .. }
}
