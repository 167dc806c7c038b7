// Handles one connection: it reads each request, and sends the reply.
import net
import tasks
import server/listener
import ./refusal { Refusal }
import ./upload { Upload }

const max_line_size = 4096

pub const options: listener.Options = listener.Options {
  shutdown_timeout: 4s,
  files_per_connection: 0,
}

fn line_too_long() -> Refusal {
  Refusal { code: :limit, message: "a line can have {max_line_size} bytes" }
}

pub fn handle_connection(edit connection: listener.Connection) {
  loop {
    connection.mark_idle()  // A shutdown doesn't wait for a connection that is between requests.
    line = connection.read_line(max_line_size)

    // A bad line closes the connection, since the client may be speaking some other protocol.
    if line != "upload" {
      return connection.send(Refusal { code: :unknown, message: "that isn't a request" }.line())
    }

    trace = read_upload(edit connection).finish() catch Refusal(refusal) {
      connection.send(refusal.line())
      continue
    }

    connection.send("ok {trace.last_step()} steps\n")
  }
}

fn read_upload(edit connection: listener.Connection) -> Upload {
  var upload = Upload.new()
  loop {
    line = connection.read_line(max_line_size) catch :too_long {
      connection.skip_line()
      upload.abandon(line_too_long())
      continue
    }

    if line.trim() == "end" { return upload }
    upload.add_line(line)
  }
}

// The listener calls this whenever a connection ends, unless handle_connection returned normally.
pub fn send_goodbye(socket: net.Conn, reason: listener.EndReason) {
  match reason {
    :full => _ = Net.write(socket, "bye full\n")
    :draining => _ = Net.write(socket, "bye shutdown\n")
    :idle => _ = Net.write(socket, "bye idle\n")
    :too_long | :stopped(_) | :closed | :aborted => {}
  }
}
