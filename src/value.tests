import json

test "a value is shown as it was written" {
  word =
    each("null", "true", "false", "-1.50e3", "1.0", "-0", "007", "1E+02", `""`, `"a \"b\" é\n"`)
  expect "{parse(word)}" == word
}

test "any text is shown on one line, and reads back" (text: Text) {
  shown = "{parse(json.quote(text))}"
  expect shown.bytes.all(byte => byte >= ' ')
  expect parse(shown) is :text(held) and held.bytes == text.bytes
}

// A JSON text is any list of UTF-16 units. These are the edges of each kind, and what escapes are
// made of.
const samples: List<u16> = [
  0, 0x0a, 0x22, 0x5c, 0x75, 0x64, 0x38, 0x30, 0xe9, 0xd7ff, 0xd800, 0xd83d, 0xdbff, 0xdc00, 0xde00,
  0xdfff, 0xe000, 0xfffd, 0xffff,
]

type Pick = sample(u8) | any_unit(u16)

fn units_of(picks: [Pick]) -> List<u16> {
  picks.map(pick => match pick {
    :sample(index) => samples[index % samples.size]
    :any_unit(unit) => unit
  })
}

fn escaped(units: [u16]) -> Text { `"` + units.map(unit => `\u` + unit.hex(4)).join("") + `"` }

// Escapes only what it has to.
fn spelled_plainly(units: [u16]) -> Text {
  var word = `"`
  for point in code_points(units) {
    if point >= 0x20 and Char.of(u32(point)) is some(character) {
      if character is '"' | '\\' { word.push('\\') }
      word.push_char(character)
    } else {
      word.add(`\u` + point.hex(4).upper_ascii())
    }
  }

  word + `"`
}

// Half of a pair stands for itself.
fn code_points(units: [u16]) -> List<Int> {
  var points = List<Int>()
  for unit in units {
    if unit is 0xdc00..=0xdfff and points.last() is some(high) and high is 0xd800..=0xdbff {
      points[points.size - 1] = 0x10000 + (high - 0xd800) * 0x400 + (Int(unit) - 0xdc00)
    } else {
      points.push(unit)
    }
  }

  points
}

test "texts compare by their code points, and are the same only if those are" (
  start: List<Pick>,
  left: List<Pick>,
  right: List<Pick>,
) {
  (a, b) = (units_of(start + left), units_of(start + right))
  (x, y) = (parse(escaped(a)), parse(spelled_plainly(b)))
  expect (x == y) == (a == b)
  expect (compare(x, y) is :less) == (code_points(a) < code_points(b))
}

test "any JSON text is one value however it's spelled, and is shown as that value" (
  picks: List<Pick>,
) {
  recorded = parse(escaped(units_of(picks)))
  expect parse(spelled_plainly(units_of(picks))) == recorded
  expect parse("{recorded}") == recorded
  expect "{recorded}".bytes.all(byte => byte >= ' ')
}

test "other words aren't values" {
  expect try_parse(each("", "None", "[1]", `"a"b`, `"a""b"`, `"\q"`)) is none
  expect try_parse(each(`"\ud800`, `"\ud800\"`, `"\ud800""b"`, `"\q\ud800"`, `"\ud800\u12"`))
    is none
}

expect "{parse(`"\\ud800\ud83d\ude00\uD83D\\\ud83d"`)}" == `"\\ud800😀\ud83d\\\ud83d"`

expect compare(parse("9"), parse("10")) == :less
expect compare(parse("1.0"), parse("1")) == :equal
expect compare(parse(`"9"`), parse(`"10"`)) == :greater
expect compare(parse(`"\u00e9"`), parse(`"é"`)) == :equal
expect compare(parse(`"1"`), parse("1")) == :different
expect compare(parse("true"), parse("false")) == :different
expect compare(parse("null"), parse("null")) == :equal
