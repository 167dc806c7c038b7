// Decides which lines are answered, and which clients are turned away. The trace behind an upload
// that was refused at once or misspelled is dropped, since a reply to each line would block a
// client who sends them all before she reads.
import ./event
import ./line { Line }
import ./request

// What's dropped, up to and including an `end`. After a typo it's only events, since she may not
// have meant to upload anything.
type Dropping = nothing | events | all_but_requests

// A programmer has named a request. A foreigner sent something else first, and so may be speaking
// some other protocol.
pub type Client = newcomer | programmer | foreigner

pub type Screen { pub readonly client: Client = :newcomer, dropping: Dropping = :nothing }

pub fn Screen.new() -> Screen { Screen {} }

// Whether the next line is answered.
pub fn Screen.admits(edit self, line: Line) -> Bool {
  // **A request** is always answered, since she may never send the `end` of an upload.
  spec is_request = request.name_at_start(line.start()) is not none
  claim if is_request { result }

  // **Turning away.** That never happens once she has named a request, or for a blank line.
  claim if is_request or old @client is :programmer { @client is :programmer }
  claim if line.start().trim().is_empty() and old @client is not :foreigner {
    @client is not :foreigner
  }

  if request.name_at_start(line.start()) is some(name) {
    @client = :programmer
    @dropping = if name == "upload" and line is :whole(_) { :all_but_requests } else { :nothing }
    return true
  }

  if @client is not :programmer {
    if line is :whole(_) and not line.start().trim().is_empty() { @client = :foreigner }
    return true
  }

  is_end = line.ends_upload()
  is_dropped = match @dropping {
    :nothing => false
    :events => is_end or event.has_name_at_start(line.start())
    :all_but_requests => true
  }

  if is_dropped {
    if is_end { @dropping = :nothing }
    return false
  }

  // It gets `error unknown`, unless it's too long.
  @dropping = if line is :overlong(_) { :nothing } else { :events }
  true
}

// The last line began an upload that wasn't refused at once, so none of its trace is left to drop.
pub fn Screen.note_upload_read(edit self) { @dropping = :nothing }
