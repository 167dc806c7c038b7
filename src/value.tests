test "a value is shown as it was written" {
  word =
    each("null", "true", "false", "-1.50e3", "1.0", "-0", "007", "1E+02", `""`, `"a \"b\" é\n"`)
  expect "{parse(word)}" == word
}

test "any text is shown on one line, and reads back" (text: Text) {
  shown = "{Value.text(text)}"
  expect shown.bytes.all(byte => byte >= ' ')
  expect parse(shown) == :text(text)
}

test "other words aren't values" {
  expect try_parse(each("", "None", "[1]", `"a"b`, `"a""b"`, `"\q"`)) is none
}

expect compare(parse("9"), parse("10")) == :less
expect compare(parse("1.0"), parse("1")) == :equal
expect compare(parse(`"9"`), parse(`"10"`)) == :greater
expect compare(parse(`"\u00e9"`), parse(`"é"`)) == :equal
expect compare(parse(`"1"`), parse("1")) == :different
expect compare(parse("true"), parse("false")) == :different
expect compare(parse("null"), parse("null")) == :equal
