// Decides which lines are answered, and which clients are turned away. The trace behind an upload
// that was refused at once or misspelled is dropped, since a reply to each line would block a
// client who sends them all before she reads.
import ./event
import ./line { Line }
import ./refusal { Refusal }
import ./request

// What to do with a line. To turn a client away is to refuse the line and then hang up.
pub type Verdict = answer | drop | turn_away

// What's dropped, up to and including an `end`. After a typo it's only events, since she may not
// have meant to upload anything.
type Dropping = nothing | events | all_but_requests

pub type Screen { pub readonly has_seen_request: Bool = false, dropping: Dropping = :nothing }

pub fn Screen.new() -> Screen { Screen {} }

// Takes in the client's next line. That can end the dropping, but never starts it.
pub fn Screen.judge(edit self, line: Line) -> Verdict {
  // **A request** is always answered, since she may never send the `end` of an upload.
  spec is_request = request.has_name_at_start(line.start())
  claim if is_request { result is :answer }

  // **Turning away.** That never happens once she has named a request, or for a blank line.
  claim @has_seen_request == (is_request or old @has_seen_request)
  claim if @has_seen_request or line.start().trim().is_empty() { result is not :turn_away }

  if request.has_name_at_start(line.start()) {
    @has_seen_request = true
    @dropping = :nothing
    return :answer
  }

  if not @has_seen_request {
    return if may_be_other_protocol(line) { :turn_away } else { :answer }
  }

  is_end = line.ends_upload()
  is_dropped = match @dropping {
    :nothing => false
    :events => is_end or event.has_name_at_start(line.start())
    :all_but_requests => true
  }

  if is_end or not is_dropped { @dropping = :nothing }
  if is_dropped { :drop } else { :answer }
}

// Starts dropping, if a trace may follow this line that was just refused.
pub fn Screen.note_refusal(edit self, line: Line, refusal: Refusal) {
  claim @has_seen_request == old @has_seen_request

  if refusal.code is :unknown {
    @dropping = :events
  } else if line is :whole(bytes) and bytes.words().first() is some(word) and word == "upload" {
    @dropping = :all_but_requests
  }
}

// A line that's blank or too long is no sign of one.
fn may_be_other_protocol(line: Line) -> Bool {
  line is :whole(bytes) and not bytes.trim().is_empty()
}
