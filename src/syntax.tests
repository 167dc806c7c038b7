import ./refusal { Refusal }

expect split_words("  call\tf  a.c:1 ").join("|") == "call|f|a.c:1"
expect split_words(`a="x y" "\" \\" z`).join("|") == `a="x y"|"\" \\"|z`
expect split_words(" ").is_empty()
expect split_words(`"a\"`) fails Refusal { code: :syntax, .. }
expect split_words("a\rb") fails Refusal { code: :syntax, .. }
expect split_words([0xff]) fails Refusal { code: :syntax, .. }

expect parse_location(`C:\src\a.c:12`) == Location { file: `C:\src\a.c`, line: 12 }

test "a location needs a file and a line number" {
  word = each("a.c", ":1", "a.c:", "a.c:-1", "a.c:+1", "a.c:99999999999999999999")
  expect parse_location(word) fails Refusal { code: :syntax, .. }
}

test "any bytes are refused, or split into words that aren't empty" (bytes: List<u8>) {
  words = split_words(bytes) catch _ { return }
  expect words.all(word => not word.is_empty())
}

test "a name is shown as it was written" {
  word = each("x", "::x", "_", "$1", "@a.b[0]", "größe", "名前", "nullable", "True")
  expect "{parse_name(word)}" == word
}

test "a name can't look like a value or an expression" {
  word = each("", "1x", ".x", "[0]", "true", "false", "null", "-x", "a:b", "f(x)", "::x y")
  expect parse_name(each("", "::") + word) fails Refusal { code: :syntax, .. }
}
