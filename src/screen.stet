// Decides which lines are answered. The trace behind an upload that was refused at once is dropped,
// since a reply to each line would block a client who sends them all before she reads.
import ./request

pub type Screen { is_in_upload: Bool = false }

pub fn Screen.new() -> Screen { Screen {} }

// Whether the next line is answered. Of one that's too long, only the start is needed.
pub fn Screen.admits(edit self, line: [u8], is_overlong: Bool) -> Bool {
  // **A request** is always answered, since she may never send the `end` of an upload.
  claim if request.name_at_start(line) is not none { result }

  if request.name_at_start(line) is some(name) {
    @is_in_upload = name == "upload" and not is_overlong
    return true
  }

  if not @is_in_upload { return true }
  @is_in_upload = is_overlong or line.trim() != "end"
  false
}

// The last line began an upload that wasn't refused at once, so none of its trace is left to drop.
pub fn Screen.note_upload_read(edit self) { @is_in_upload = false }
