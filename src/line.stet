// One line of a client's input, without its ending.
import ./refusal { Refusal }

pub const max_line_size = 4096

pub const too_long = Refusal { code: :limit, message: "a line can have {max_line_size} bytes" }

// Of a line that's too long, only its `opening` is kept, which begins with its first word.
pub type Line = whole(List<u8>) | overlong(opening: List<u8>)

// What's kept of the line, which is enough to tell how it begins.
pub fn Line.start(self) -> [u8] {
  match self {
    :whole(bytes) | :overlong(bytes) => bytes
  }
}

pub fn Line.ends_upload(self) -> Bool { self is :whole(bytes) and bytes.trim() == "end" }

// Why the line is refused, if the input ended in it.
pub fn Line.refusal_as_unfinished(self, expected: Str) -> Refusal {
  if self is :overlong(_) { return too_long }
  Refusal { code: :syntax, message: "expected {expected}, but the input ended" }
}
