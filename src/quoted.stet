// A text that's written in double quotes, as in JSON.
//
// JSON can have half of a surrogate pair, such as `\udc80` in a file name that isn't UTF-8. A Text
// can't hold one, and the json package would read them all as U+FFFD.
import json

// The bytes are UTF-8, in which a half has the three bytes that its number would give it. So they
// sort as the code points do.
pub type Quoted { pub readonly bytes: List<u8> }

const escape_size = `\ud800`.size

pub fn parse(word: Str) -> Quoted? {
  inside = try (try word.bytes.strip_prefix(`"`)).strip_suffix(`"`)
  if not json.has_lone_surrogate(word) { return Quoted { bytes: try unescape(word) } }

  // The parts between the halves are read as texts of their own.
  var bytes = List<u8>(), start = 0, at = 0
  while at < inside.size {
    match (surrogate_at(inside, at), surrogate_at(inside, at + escape_size)) {
      (some(0xd800..=0xdbff), some(0xdc00..=0xdfff)) => at += 2 * escape_size
      (some(half), _) => {
        bytes.extend(try unescape(concat([`"`, inside[start..at], `"`])))
        bytes.extend([0xed, u8(0x80 | ((half >> 6) & 0x3f)), u8(0x80 | (half & 0x3f))])
        at += escape_size
        start = at
      }
      (none, _) => at += if inside[at] == '\\' { 2 } else { 1 }
    }
  }

  bytes.extend(try unescape(concat([`"`, inside[start..], `"`])))
  Quoted { bytes }
}

// The surrogate whose escape begins at `at`, if one does.
fn surrogate_at(bytes: [u8], at: Int) -> Int? {
  digits = try (try bytes.slice(at, at + escape_size)).strip_prefix(`\u`)
  unit = Int(try digits.parse_digits(16))
  if unit is 0xd800..=0xdfff { unit } else { none }
}

fn unescape(word: [u8]) -> List<u8>? { (try json.try_decode<Text>(try word.utf8())).into_bytes() }

pub Quoted is Shown {
  fn text(self) -> Text {
    var inside = "", start = 0
    for at, byte in @bytes {
      if byte == 0xed and @bytes[at + 1] >= 0xa0 {
        half = 0xd000 | (Int(@bytes[at + 1] & 0x3f) << 6) | Int(@bytes[at + 2] & 0x3f)
        inside.add("{escape(@bytes[start..at])}\\u{half.hex(4)}")
        start = at + 3
      }
    }

    "\"{inside}{escape(@bytes[start..])}\""
  }
}

fn escape(part: [u8]) -> Text {
  in_quotes = json.quote(part.utf8() else panic("the bytes between halves are UTF-8"))
  in_quotes[1..in_quotes.size - 1]
}
