# Recorded Run Debugger

This is a TCP server for finding out why a program failed, after it has run. You upload a trace of the run, which lists its calls, lines, variable changes and exceptions, and then you move through it forward or backward. You can set conditional breakpoints, watch variables, browse the stack at each stop, ask which earlier step last changed a variable, and follow an exception to where it was thrown.

## Finding a failure
Build the server and start it, from this folder:

```bash
stet build
tmp/main --listen 127.0.0.1:7000
```

Once it says that it's listening, open bash in the same folder in another terminal, and save this trace. The run handles one exception, and then dies of another.

```bash
cat > tmp/run.trace <<'EOF'
call main app.py:1
call get app.py:10 key="x"
throw KeyError "x"
unwind
catch
line 2
call divide app.py:20 by=0
throw Zero "by 0"
unwind
catch
rethrow 8
unwind
EOF
```

The server speaks in lines of text, so bash itself can be the client. These commands connect, upload the file, send five more requests, and print the replies:

```bash
exec 3<>/dev/tcp/127.0.0.1/7000
{ echo upload; cat tmp/run.trace; echo end; } >&3
printf '%s\n' failure stack 'print by' exceptions quit >&3
cat <&3
```

```text
ok 12 steps
at 8 depth 2 in divide app.py:20
event throw Zero "by 0"
exception 8 uncaught Zero "by 0"
ok
frame 0 divide app.py:20 holding 8
frame 1 main app.py:2
ok 2 of 2 frames
ok 0
exception 8 uncaught Zero "by 0"
exception 3 caught 5 KeyError "x"
ok 2 of 2 exceptions
ok bye
```

Each of these replies ends with a line that begins with `ok`. `failure` passed over the exception that was handled, and went to step 8, where the fatal one was first thrown. `stack` shows that `main` had called `divide`, and `print by` shows that `by` was 0. From there, `changed by` or `next back` would lead toward the cause, and `break catch Zero` and `continue` would find who caught the exception on its way out.

Each connection has its own session, which ends with it. There's no sign-in or encryption, so listen on the loopback address or a network that you trust. Ctrl-C stops the server.

## Tracking down a value
To type requests one at a time, use any TCP client, such as `nc 127.0.0.1 7000`. From here on, `>` marks what you send:

    > upload
    > call main app.py:1
    > set ::budget 3
    > line 2
    > call spend app.py:10 n=2
    > set ::budget 1
    > line 12
    > call spend app.py:10 n=1
    > set ::budget 0
    > return "done"
    > return "done"
    > line 3
    > call divide app.py:20 by=0
    > end
    ok 12 steps
    > watch budget
    ok
    > continue
    ok traveling
    at 12 depth 2 in divide app.py:20
    event call divide app.py:20 by=0
    watch budget 0
    stopped end
    > changed budget
    at 8 depth 3 in spend app.py:10
    event set ::budget 0
    ok step 8 from 1 to 0
    > break call spend if n == 1 and budget < 2
    ok breakpoint 1
    > continue back
    ok traveling
    at 7 depth 3 in spend app.py:10
    event call spend app.py:10 n=1
    watch budget 1
    stopped breakpoint 1
    > stack
    frame 0 spend app.py:10
    frame 1 spend app.py:12
    frame 2 main app.py:2
    ok 3 of 3 frames
    > print n 1
    ok 2
    > quit
    ok bye

## Skipping a library
Name the files that you don't want to read. `step` then passes over their calls, but still stops where they call your code, and `finish` goes all the way out:

    > upload
    > call main app.py:1
    > call sort lib.py:10
    > call merge lib.py:20
    > call key app.py:8 x=1
    > return 1
    > call key app.py:8 x=2
    > return 2
    > return
    > return
    > end
    ok 9 steps
    > skip lib.py
    ok
    > goto 1
    at 1 depth 1 in main app.py:1
    event call main app.py:1
    ok
    > step
    ok traveling
    at 4 depth 4 in key app.py:8
    event call key app.py:8 x=1
    stopped arrived
    > finish
    ok traveling
    at 9 depth 1 in main app.py:1
    event return
    stopped arrived

## Traces
A trace has one event on each line, which may be indented. Step n is the moment just after its nth line, and step 0 is before the first. So a call's step is inside the new frame, and a return's is back in the caller. A trace may end with calls still open.

| Event | Meaning |
|-|-|
| `call FUNCTION FILE:LINE [NAME=VALUE]...` | A call begins at that line, with those arguments |
| `line LINE` | The running call reaches a line of its file |
| `set NAME VALUE` | One of its variables is written, or with `::NAME` a global one |
| `return [VALUE]` | It returns |
| `throw TYPE [VALUE]` | It holds a new exception, which is known by this step |
| `unwind` | It ends, and its exception passes to its caller, if there is one |
| `catch` | It catches its exception, and no longer holds it |
| `rethrow STEP` | It holds the exception that was thrown at STEP, which no open call may be holding |

A value is a number, a quoted text, `true`, `false` or `null`, as in JSON. Record anything else as a text. A name has letters, digits and `_ . $ @ [ ]`, as in `self.items[0]`. If a function, a file or a type has a space in it, put it in double quotes.

A call starts with no exception, and holds one at most: another replaces it. It needs one to `unwind` or `catch`. While it holds one, it may go on with lines, sets and calls, but can't `return`.

## Requests
Each request gets one reply, whose last line begins with `ok` or `error`. Parts in brackets are optional.

| Request | What it does |
|-|-|
| `upload`, the trace, and `end` | Replaces the trace, and goes to step 0. Breakpoints, watches and skipped files stay |
| `step [back]` | Travels one step, into any call |
| `next [back]` | Travels to the nearest step of this frame, over any call, or to the caller if there's none |
| `finish [back]` | Travels out to the caller: just after this call, or just before it |
| `continue [back]` | Travels until a breakpoint |
| `interrupt` | Stops a travel at the step that it has reached |
| `goto STEP` | Jumps straight there, whatever breakpoints lie between |
| `failure` | Jumps to the latest `throw` whose exception is uncaught |
| `where` | Shows the position, its exception and the watched variables |
| `stack [SKIP]` | Lists the frames, with `holding STEP` on each that holds an exception. Frame 0 is the innermost, and is the default FRAME |
| `locals [FRAME [SKIP]]`, `globals [SKIP]` | Lists variables. Like `stack`, they show 100 rows, after skipping SKIP |
| `print NAME [FRAME]` | Shows a value, or `unset` |
| `changed NAME [FRAME]` | Shows the last earlier step that changed a variable, or `never` |
| `exceptions [SKIP]` | Lists those thrown at or before this step, latest first, 100 at a time |
| `watch NAME`, `unwatch NAME` | Shows a variable at each stop, or no longer does |
| `break line FILE:LINE [if CONDITION]` | Stops at a `line` or `call` event on that line |
| `break call FUNCTION [if CONDITION]` | Stops at a call of the function |
| `break change NAME [if CONDITION]` | Stops where the variable that NAME means in the running frame changes |
| `break throw TYPE [if CONDITION]` | Stops at a `throw` of that type, but not a `rethrow`. Here and in the next two, `*` is any type |
| `break uncaught TYPE [if CONDITION]` | Does the same, but only if that exception is uncaught |
| `break catch TYPE [if CONDITION]` | Stops at each `catch` of an exception of that type |
| `breakpoints`, `delete ID` | Lists breakpoints, or removes one |
| `skip FILE`, `unskip FILE` | Has `step`, `next` and `finish` pass over a file's calls, or no longer |
| `skips` | Lists the skipped files, in the order added |
| `quit` | Closes the connection |

**Names.** A name means the frame's own variable if it has one by then, and otherwise the global one. `::NAME` always means the global one.

**Conditions** are comparisons of names and values by `==`, `!=`, `<`, `<=`, `>` or `>=`, with spaces around each. Join them with `and` and `or`, of which `and` binds tighter. Numbers are compared exactly, and texts by their bytes. Values of different kinds are only `!=`, and no comparison holds for a variable that's unset.

**Exceptions** are shown as `exception STEP FATE TYPE [VALUE]`. The fate is what last happens to one in the whole trace, wherever you stand: `caught N` or `replaced N` at step N, or `uncaught` if it left the outermost call or is still held at the end. A stop, `where`, `goto` and `failure` show the one that the step's event caught or unwound, or else the one that the running call holds, if any.

**Traveling.** The four moves reply `ok traveling`. Until the travel stops, every request but `interrupt` is refused. You're then sent the position, its exception, the watched variables, and one of `stopped breakpoint ID...`, `stopped arrived`, `stopped start`, `stopped end` or `stopped interrupted`. A breakpoint stops any of the four, but not at the step that it leaves from.

**Skipping.** A call is skipped if its file is on the list, spelled as in the trace. A step with no open call never is. In either direction, and all in one travel:
- `step` goes on to the nearest step whose running call isn't skipped, which may be in a callback.
- `next` and `finish` go on outward to the nearest caller that isn't skipped, past any further callbacks.
- A breakpoint, `goto` or `failure` can still put you in a skipped call. There, `next` goes through that call's own steps as usual, and `step` or `finish` takes you back to your code.

**Piped scripts.** You can send a whole script, close your sending side, and read until the server closes.
- So long as you keep reading, every request gets its reply, in order, and every `ok traveling` is followed by one stop, or by a `bye`.
- Replies that fill the socket and stay unread for a minute end your session. That happens if you send megabytes of requests before you read, so read a long script's replies as you send it.
- A travel gets up to 10 more seconds after the server sees the input end. Only the time spent on it counts, and not its waits for other sessions. If it needs longer, it ends with `stopped interrupted`, so keep your sending side open for such a search.
- Requests don't wait for a travel. An `interrupt` ends it, and any other that's read during it gets `error traveling`, even `print` or `quit`. So make the move your last line, and `watch` the variables that you want beforehand: the stop shows their values.
- End each line with a line feed, and each upload with `end`. One that's unfinished when the input ends isn't carried out. It gets one `error syntax`, or the error that it had already earned.

**Errors** are `error CODE MESSAGE`, and change nothing. The code is `unknown` (not a request), `syntax`, `bad_trace` (an event that can't happen), `missing` (no such step, frame, breakpoint, watch, skipped file or failure), `limit`, `full` (the server is short of memory), `traveling` or `not_traveling`. When the server ends a session, it sends `bye idle`, `bye full` or `bye shutdown`.

**Typos.** A line that gets `error unknown` may be a misspelled `upload`. So the lines that follow are dropped without a reply while each begins with an event's name, up to and including an `end`. Any other line ends that, and is treated as usual, so two typos in a row get two errors. The rule has a limit: each blank line or other non-event in such a trace still gets an error. With many thousands of those, read as you send, as for a long piped script.

Once any of your lines has begun with a request's name, a line that isn't a request is only refused. Before that, it also closes the connection, unless it's blank or too long, since you may be speaking another protocol. That includes a misspelled `upload`.

**Silence.** Once you've had a trace, you may be silent for 8 hours anywhere: between requests, in a line or in an upload. So may anyone within an upload, unless its `upload` line was refused. Otherwise you have a minute, and a bad or empty upload doesn't count as a trace. A longer silence gets `bye idle`.

**Limits.** A line has up to 4,096 bytes. A trace has up to a million steps, a million arguments and 64 MiB. A session has up to 256 breakpoints of 64 comparisons each, 256 watches and 256 skipped files. The largest traces load in a second or two, and take 130 to 500 MB each.

**Memory.** You can set the server's memory, as in `STET_MEMORY=4G`.
- There's room for a session for each 64 MB of it, and a further client gets `bye full`.
- Uploads are refused while the server is using over half of it.
- Your old trace still counts while you upload a new one, so even the same trace may get `error full` the second time. To make room, first upload an empty trace, which is just `upload` and `end`. Your breakpoints, watches and skipped files stay.
- Any request that there's no memory for gets `error full`, except that you can always `interrupt`, `delete`, `unwatch`, `unskip` or `quit`.

## What's proved
`stet prove` proves these rules for every trace and every request, once their lines have been parsed. They stop short of the network and of the replies' wording, and the next section lists what they leave out. Where a rule says when a request is refused, it may also get `error full`. "A replay" is a plain run through the trace from its start (src/replay.stet and src/unwinding.stet).
- **Stack and values.** The stack at a step, each variable's value, and which variables a frame has are what a replay gives, on every page. So they don't depend on how you arrived.
- **Names.** `print`, `changed` and each watch show the variable that the name means in the frame that was asked for. `print` and `changed` are refused only for a frame that isn't there, or while traveling. Every stop shows every watch, in order.
- **Last change.** `changed` names the last step before the current one that changed the variable, or says `never` if no earlier step did. The two values are those from just before and after that step.
- **Exceptions.** Which call holds which exception at a step is what a replay gives, and no two calls hold the same one. Each fate is also what a replay gives. An exception that was caught or replaced is uncaught only if it was rethrown afterward, and no call holds one after the step that its fate names. A stop shows the right exception, with its fate.
- **Failure.** `failure` goes to the `throw` of the uncaught exception with the highest step. It's refused only if there's none, or while traveling.
- **Breakpoints.** A travel never passes a breakpoint whose condition holds, in either direction, and stops for one only if it does hold. The stop has exactly those that were hit. So `break uncaught *` stops at the `throw` of each uncaught exception that a travel reaches, and nowhere else.
- **Conditions.** Each operator compares numbers as exact arithmetic does, however they're spelled, and texts by their bytes. Comparing two values can't fail. A number keeps its spelling when it's read.
- **Moves.** In either direction, unless a breakpoint, an interruption or an end of the trace comes first:
  - `step` goes to the nearest step whose running call isn't skipped. So it misses no step in a file that you haven't listed, and with an empty list it goes one step.
  - `finish` goes to the nearest step in the first caller that isn't skipped, or with no open call if there's no such caller.
  - `next` goes to the nearest step in this call, even if that's skipped, or else where `finish` would. Over a call, it comes back to the very frame that it left, however the calls recurse, and whether they return or are unwound.
  - After `next` or `finish`, the calls further out are still at the same lines.
- **Traveling.** Every request but `interrupt` is refused, and `interrupt` ends the travel where it is. A travel always makes progress, and pauses within one step of every 4,096 tests, counting each step, breakpoint and comparison.
- **After the input has ended.** If a travel goes on, it ends at its right stop or as interrupted, unless the server shuts down or the connection breaks.
- **Changes to a session.** `break`, `delete`, `watch`, `unwatch`, `skip` and `unskip` add or remove just the one that they name, and no id is used again. A stopped session refuses them, and `goto`, only if what they name is missing or a limit has been reached. A refused request or upload changes nothing in the session, and only `quit` asks to end it.
- **Uploads.** An upload is read up to its first `end`, and is refused if the input ends before that, or if one of its events can't happen. If it's accepted, the trace has the event of each line, in order, and no other, and the breakpoints, watches and skipped files stay.
- **Typos.** A line that begins with a request's name is never chosen for dropping. Once you've sent one, you're never taken to be speaking another protocol, and a blank line never has that effect. The server only decides to hang up on a client that seems to be speaking one, or after `quit`.

Some claims assume that the functions which read a value or word a reply don't crash or hang. Indexes and arithmetic are checked at run time, where a failure would end only that session.

## What's only tested
Everything else is only tested. All of the rules above depend on the first four items.
- **The network.** This includes reading your lines, sending the replies, pauses and timeouts, the errors for unfinished input, shutdown, and keeping sessions apart.
- **Parsing.** This includes which words are numbers, how a quoted text is read, and how a condition's words are grouped.
- **The wording and paging of replies.** This includes the `at` and `event` rows, the rows of `stack`, `locals`, `globals`, `breakpoints` and `skips`, a frame's `holding`, which rows `exceptions` lists, and how a quoted text is shown.
- **Memory.** Only tests check when a request or an upload gets `error full`, and how many sessions fit.
- **Traveling.** Only tests check that your `interrupt` is read in a travel's pauses, and how soon.
- **After the input has ended.** Only tests check that a travel does go on, gets its 10 seconds, and sends just one stop.
- **Uploads.** Only tests check that a good upload is accepted, up to the limits above, and which line an error names.
- **Typos.** Only tests check how a line's first word is found, which other lines are dropped, and that nothing else breaks the connection after a refusal.

`stet test --scripts` runs the tests. These are the broadest:
- src/session.tests compares generated sessions, and short runs of calls and exceptions in every order, with a plain model.
- src/screen.tests compares mixes of requests, events and typos with another model.
- src/piping.tests and src/silence.tests compare piped or paused sessions with ones that are neither.
- test/run.stet runs the built server on the largest traces, and interrupts, ends the input and shuts down in the middle of a travel.
- test/memory.stet fills the built server with traces and clients, and test/sharing.stet pipes a search while others travel.
