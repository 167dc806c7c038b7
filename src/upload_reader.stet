// Reads the lines that follow an `upload`, up to its `end`.
import tasks
import server/listener
import ./event { Event }
import ./line { too_long }
import ./line_reader { LineReader }
import ./memory
import ./upload { Upload }

pub fn read_upload(edit connection: listener.Connection, edit reader: LineReader) -> Upload {
  // **An accepted upload** has an event for each line that was read before the last, and no other.
  claim if succeeds and not result.is_refused() {
    LineReader.read.calls.size == result.trace.events.size + 1 and were_sent(result.trace.events)
  }

  // Accepted or not, it's read up to the first `end`. If the input ends first, it's refused.
  claim if succeeds {
    if LineReader.read failed listener.EndReason.closed {
      result.is_refused()
    } else {
      last LineReader.read returned :whole(bytes) and bytes.trim() == "end"
    }
  }

  claim before LineReader.read(_) {
    every LineReader.read returned earlier {
      not (earlier is :whole(bytes) and bytes.trim() == "end")
    }
  }

  var upload = Upload.new()
  loop {
    invariant if not upload.is_refused() {
      LineReader.read.calls.size == upload.trace.events.size and were_sent(upload.trace.events)
    }

    line = reader.read(edit connection) catch :closed { break }
    if line.ends_upload() { return upload }
    :whole(bytes) = line else {
      upload.abandon(too_long)
      continue
    }

    if not upload.is_refused() and not memory.has_room_for_traces() {
      upload.abandon(memory.shortage)
      _ = tasks.sleep(memory.reclaim_time)
    }

    upload.add_line(bytes)
  }

  upload.abandon(
    reader.read_unfinished(edit connection).refusal_as_unfinished("end and a line feed")
  )
  upload
}

// Whether the first lines that were read spell these events.
spec fn were_sent(events: [Event]) -> Bool {
  events.size <= LineReader.read.calls.size and every at, recorded in events {
    LineReader.read.calls[at].result is some(:whole(bytes))
      and event.parse_line(bytes) returns sent
      and sent == recorded
  }
}
