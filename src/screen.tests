// Typos and refused uploads: which lines are dropped, and which close the connection.
import server/scenarios { write_bytes }
import ./client {
  errors_in, in_brief, on_line_2, pipe, run_script, send, slow_session, too_long, upload_long_trace,
}
import ./main { with_server }
import ./session { steps_per_slice }

with scenarios

const short_upload = "upload / call main app:1 / end"
const at_start = "at 0 depth 0 / ok"

// What a line begins with, or is.
type Role = request | event | end | other

// Lines that a client may send. `reply` is what each gets if it isn't dropped.
table Sample    | role: Role | reply: Str   | sent: Text {
  query         | :request   | "ok 0 files" | " skips"
  bad_query     | :request   | "syntax"     | `goto "`
  long_query    | :request   | "limit"      | "break call {"f".repeat(9000)}"
  good_upload   | :request   | "ok 1 steps" | "upload\ncall f a:1\nend"
  bad_upload    | :request   | "bad_trace"  | "upload\nreturn\nend"
  upload_x      | :request   | "syntax"     | "upload x"
  long_upload_x | :request   | "limit"      | "upload {"x".repeat(5000)}"
  call          | :event     | "unknown"    | "call f a:1 x=1"
  indented      | :event     | "unknown"    | "\t line 2"
  write         | :event     | "unknown"    | `set ::x "end"`
  bad_set       | :event     | "unknown"    | `set x "`
  leave         | :event     | "unknown"    | "return\r"
  throw         | :event     | "unknown"    | "throw A"
  unwind        | :event     | "unknown"    | "unwind"
  catch_it      | :event     | "unknown"    | "catch"
  rethrow       | :event     | "unknown"    | "rethrow 1"
  long_call     | :event     | "limit"      | "call {"f".repeat(9000)} a:1"
  deep_line     | :event     | "limit"      | "{" ".repeat(9000)}line 2"
  end           | :end       | "unknown"    | " end "
  typo          | :other     | "unknown"    | "uplaod"
  prose         | :other     | "unknown"    | "Traceback (most recent call last):"
  almost_event  | :other     | "unknown"    | "calls f a:1"
  almost_end    | :other     | "unknown"    | "end x"
  blank         | :other     | "unknown"    | ""
  spaces        | :other     | "unknown"    | " \t"
  long_typo     | :other     | "limit"      | "x".repeat(9000)
  long_end      | :other     | "limit"      | "end{" ".repeat(5000)}"
}

type Samples = List<Sample> where it.size <= 30

fn text_of(lines: [Sample]) -> Text { lines.map(line => "{line.sent}\n").join("") }

// ## Hanging up

test "another protocol's line closes the connection" {
  with_server(() => {
    reply = write_bytes("a", "HELO there\nupload\nend\n", 1s)
    expect reply.bytes().starts_with("error unknown ")
    expect reply.is_closed()
  })
}

test "another protocol's line closes the connection even if it can't be split into words" {
  with_server(() => {
    line = each(concat([[0xff, 0xfe]]), concat([[0, 1], "ping"]), concat([`{"id: 1}`]))
    reply = write_bytes("a", concat([line, "\nwhere\n"]), 1s)
    expect reply.bytes().starts_with("error unknown ") and reply.is_closed()
  })
}

test "before any request, a blank line is only refused, and any other closes the connection" {
  (script, replies, is_closed) = each(
    ("\nwhere\n", "unknown / {at_start}", false),
    ("hello\nwhere\n", "unknown", true),
    ("\nhello\nwhere\n", "unknown / unknown", true),
    ("\ncall f a:1\nwhere\n", "unknown / unknown", true),
  )
  with_server(() => {
    reply = write_bytes("a", script, 1s)
    expect in_brief(reply.bytes().utf8_lossy()) == replies
    expect reply.is_closed() == is_closed
  })
}

test "a web page's request gets no reply, though it looks like input that has ended" {
  with_server(() => {
    reply = write_bytes("a", "POST / HTTP/1.1\r\nwhere\r\n\r\nwhere", 1s)
    expect reply.bytes() == "" and reply.is_closed()
  })
}

test "a mistyped request doesn't close the connection, even as the first line" {
  with_server(() => {
    expect send("a", "\tbreak\tcall \"f\nwhere\n")
      == "error syntax a quote isn't closed\nat 0 depth 0\nok\n"
  })
}

test "once she has named a request, even one that's refused, a slip is only refused" {
  with_server(() => {
    expect run_script("a", "skip a / break call f /  / wach x / {short_upload} / skips")
      == "ok / ok breakpoint 1 / unknown / unknown / ok 1 steps / skip a / ok 1 files"
    expect run_script("b", "upload / line 1 / end / help / where")
      == "bad_trace / unknown / {at_start}"
  })
}

test "a typo, a line that's too long or a bad upload leaves her where she was" {
  with_server(() => {
    expect send("a", "upload\ncall main a.c:1\nend\ngoto 1\n").ends_with("\nok\n")
    position = send("a", "where\n")
    expect send("a", "wher\n").starts_with("error unknown ")
    expect send("a", "{"x".repeat(9000)}\n") == too_long
    expect send("a", "upload\ncall f b.c:1\njump\nend\n").starts_with("error syntax line 2: ")
    expect send("a", "where\n") == position

    reply = write_bytes("a", "quit\n", 1s)
    expect reply.bytes() == "ok bye\n" and reply.is_closed()
  })
}

test "a typo leaves her breakpoints as they were, and so does an empty upload" {
  with_server(() => {
    _ = send("a", "upload\ncall main a.c:1\nend\nbreak call main\nupload\nend\n")
    expect send("a", "wher\nbreakpoints\n")
      .ends_with("\nbreakpoint 1 call main\nok 1 breakpoints\n")
  })
}

// ## Dropping

test "typos still get their replies" {
  with_server(() => {
    expect run_script("a", "{short_upload} / wehre / wher / where")
      == "ok 1 steps / unknown / unknown / {at_start}"
    lines = "uplaod / call f a:1 /   line 2 / oops / return / end / line 3"
    expect run_script("b", "{short_upload} / {lines} / where")
      == "ok 1 steps / unknown / unknown / unknown / {at_start}"
  })
}

test "a misspelled upload gets one error, and she keeps her session" {
  start = each("uplaod / ", "Upload / ", "")
  trace = "call main app:1 / {List.filled_by(1000, n => "set total {n}").join(" / ")} / end"
  with_server(() => {
    expect run_script("a", "{short_upload} / break call main / {start}{trace} / breakpoints")
      == "ok 1 steps / ok breakpoint 1 / unknown / breakpoint 1 call main / ok 1 breakpoints"
  })
}

test "a misspelled upload gets one error during a travel too, and even if it's unfinished" {
  start = slow_session + each("", "continue\n") + "uplaod\n"
  events = text_of(Sample.all.filter(line => line.role is :event))
  (ending, errors) = each(
    ("end\ngoto\n", "unknown / syntax"),
    ("end", "unknown"),
    ("line", "unknown"),
    ("call {"f".repeat(9000)}", "unknown"),
    ("lin", "unknown / syntax"),
    ("goto", "unknown / syntax"),
  )
  with_server(() => { expect errors_in(pipe(start + events + ending)) == errors })
}

// Each way for an upload to be refused, and how its reply begins.
const refused_uploads: List<(Text, Text)> = [
  ("continue\nupload\n", "error traveling "),
  ("upload trace.txt\n", "error syntax "),
  ("upload \"trace.txt\n", "error syntax "),
  ("upload\njump\n", "error syntax line 1: "),
]

test "a refused upload gets one reply, whatever is in it, and the session goes on" (
  lines: Samples,
) {
  body = text_of(lines.filter(line => line.role is :event | :other))
  with_server(() => {
    last_step = upload_long_trace("a")
    for (start, refusal) in refused_uploads {
      _ = send("a", "goto 2\n")
      reply = send("a", "{start}{body}end\n")
      is_travel = start.starts_with("continue")
      position = on_line_2(if is_travel { last_step } else { 2 })
      (error, rest) = reply.trim_prefix("ok traveling\n").cut('\n')
      expect error.starts_with(refusal)
      expect rest == if is_travel { "{position}stopped end\n" } else { "" }
      expect send("a", "line 2\n").starts_with("error unknown ")
      expect send("a", "where\n") == "{position}ok\n"
    }
  })
}

test "someone who is refused an upload can go on without sending its end" {
  with_server(() => {
    _ = upload_long_trace("a")
    expect send("a", "continue\nupload\ncall g b.c:1\ninterrupt\n")
      .ends_with("stops\nok\n{on_line_2(2 * steps_per_slice)}stopped interrupted\n")
    expect send("a", "upload trace.txt\ngoto\n")
      == "error syntax expected upload\nerror syntax expected goto STEP\n"
    expect send("a", "wher\n").starts_with("error unknown ")
  })
}

test "a request that's too long ends the dropping of a refused upload, and an event doesn't" {
  long = "f".repeat(5000)
  with_server(() => {
    expect run_script("a", "{short_upload} / upload x / break call {long} / wehre / where")
      == "ok 1 steps / syntax / limit / unknown / {at_start}"
    expect run_script("b", "{short_upload} / upload x / call {long} a:1 / oops / end / where")
      == "ok 1 steps / syntax / {at_start}"
  })
}

test "a request ends the dropping, and so does an `end` that's alone on its line" {
  with_server(() => {
    reply = write_bytes("a", "upload\ncall main app:1\nend\nuplaod\nline 2\nquit\nwhere\n", 1s)
    expect in_brief(reply.bytes().utf8_lossy()) == "ok 1 steps / unknown / ok bye"
    expect reply.is_closed()

    lines = "upload x / end x / End / uplaod /  end  / line 2"
    expect run_script("b", "{short_upload} / {lines} / where")
      == "ok 1 steps / syntax / unknown / {at_start}"
  })
}

test "one long line's start is never taken for another's" {
  long = "f".repeat(5000)
  lines = "upload / where {long} / end / uplaod / call {long} a:1 / goto {long} / line 2 / {long} / line 3"
  with_server(() => {
    expect run_script("a", "{short_upload} / {lines} / where")
      == "ok 1 steps / limit / unknown / limit / unknown / limit / unknown / {at_start}"
  })
}

// The server holds about 4 KB of a line, so some of these sizes cut through the first word.
const indents = [0, 2, 4094, 9000]
const tail_sizes = [0, 4091, 4092, 4093, 4094, 4095, 4096, 4097, 4098, 20_000]

test "after an upload that's refused at once, just the lines that name a request are answered" {
  (start, refusal) = each(("upload x\n", "syntax"), ("continue\nupload\n", "traveling"))
  (word, is_request) = each(("goto", true), ("gotos", false), ("xgoto", false), ("call", false))
  ending = each("\n", "")
  with_server(() => {
    for indent in indents {
      for tail_size in tail_sizes {
        line = " ".repeat(indent) + word + " goto".repeat(4000).first_bytes(tail_size)
        answer = if line.size > 4096 { "limit" } else { "syntax" }
        expect errors_in(pipe(slow_session + start + line + ending))
          == if is_request { "{refusal} / {answer}" } else { refusal }
      }
    }
  })
}

// ## A plain model of both

// The replies that README.md promises.
fn replies_to(lines: [Sample]) -> List<Str> {
  line = lines.first() else return []
  var rest = lines[1..]
  if line is :upload_x { rest = past_dropped(rest, each => each.role is not :request) }
  if line.reply == "unknown" { rest = past_dropped(rest, each => each.role is :event) }
  [line.reply] + replies_to(rest)
}

fn past_dropped(lines: [Sample], is_dropped: fn(Sample) -> Bool) -> [Sample] {
  at = lines.find_where(line => line.role is :end or not is_dropped(line)) else return []
  if lines[at].role is :end { lines[at + 1..] } else { lines[at..] }
}

test "whatever lines she sends, only what follows a refused upload or a typo is dropped" (
  lines: Samples,
) {
  with_server(() => {
    expect in_brief(pipe("upload\ncall f a:1\nend\n{text_of(lines)}"))
      == (["ok 1 steps"] + replies_to(lines)).join(" / ")
  })
}

// The same, for a client who hasn't named a request yet.
fn replies_to_newcomer(lines: [Sample]) -> List<Str> {
  line = lines.first() else return []
  if line.role is :request { return replies_to(lines) }
  if line.reply == "unknown" and not line.sent.is_blank() { return [line.reply] }
  [line.reply] + replies_to_newcomer(lines[1..])
}

test "a line closes the connection only if it's unknown, isn't blank, and comes before any request" (
  lines: Samples,
) {
  with_server(() => {
    for first in Sample.all {
      script = [first] + lines
      expect in_brief(pipe(text_of(script))) == replies_to_newcomer(script).join(" / ")
    }
  })
}
