// The pieces that requests and traces are both written with.
import ./refusal { refuse }

// Splits a line at its spaces and tabs, except for those in double quotes. A word keeps its quotes
// and backslashes.
pub fn split_words(bytes: [u8]) -> List<Str> {
  line = bytes.utf8() else refuse(:syntax, "a line must be UTF-8")
  var words = List<Str>(), start = 0, is_quoted = false, is_escaped = false
  for at, byte in line.bytes {
    if not is_quoted and byte is ' ' | '\t' {
      if start < at { words.push(line[start..at]) }
      start = at + 1
    } else if byte < ' ' {
      // Words are sent back in replies, where a carriage return could pass for a line's end.
      refuse(:syntax, "a line can't hold a control character")
    } else if is_escaped {
      is_escaped = false
    } else if byte == '"' {
      is_quoted = not is_quoted
    } else {
      is_escaped = is_quoted and byte == '\\'
    }
  }

  if is_quoted { refuse(:syntax, "a quote isn't closed") }
  if start < line.size { words.push(line[start..]) }
  words
}

// Unlike `split_words`, this reads no further, so the rest of the line may be malformed or missing.
pub fn first_word(line: [u8]) -> Str? { (try line.words().first()).utf8() }

pub fn parse_count(word: Str) -> Int {
  if word.bytes.all(byte => byte.is_digit()) and word.to_int() is some(count) { return count }
  refuse(:syntax, "expected a whole number, not {word}")
}

// A line of the recorded program's source.
pub data Location { file: Text, line: Int }

pub Location is Shown {
  fn text(self) -> Text { "{@file}:{@line}" }
}

pub fn parse_location(word: Str) -> Location {
  (file, some(line)) = word.cut_last(':') else refuse(:syntax, "expected FILE:LINE, not {word}")
  if file.is_empty() { refuse(:syntax, "expected FILE:LINE, not {word}") }
  Location { file, line: parse_count(line) }
}

// A variable's name. It's global if it was written as `::name`.
pub data Name { text: Text, is_global: Bool }

pub Name is Shown {
  fn text(self) -> Text {
    if @is_global { "::{@text}" } else { @text }
  }
}

const name_punctuation = ascii_set("_.$@[]")

// Operators and parentheses are left out, so that `x+1` in a condition is refused, and isn't taken
// for a variable that's never set.
fn is_name_byte(byte: u8) -> Bool {
  byte.is_letter() or byte.is_digit() or byte >= 0x80 or name_punctuation.has(byte)
}

pub fn parse_name(word: Str) -> Name {
  text = word.trim_prefix("::")
  looks_like_value = text is "true" | "false" | "null" or text.get(0) is some('0'..='9' | '.' | '[')
  if text.is_empty() or looks_like_value or not text.bytes.all(byte => is_name_byte(byte)) {
    refuse(:syntax, "expected a variable's name, not {word}")
  }

  Name { text, is_global: word.starts_with("::") }
}
