# Reviews

## 2027-01-06, at a0361e3
One bug. All that follows was seen on the built server.

### Bug: a misspelled `upload` can lose the session
**Input.** Send these lines, and read their replies:

    upload
    call main app:1
    end
    break call main
    skip lib

Then send a second trace with the request misspelled, and read only once it's all sent: `uplaod`, `call main app:1`, the lines `set total 0` to `set total 299998`, and `end`. That's 300,000 steps, and 5 MB. Then send `where`.

**Right answer.** One error, and then `at 0 depth 0` and `ok`. NOTES.md says that an `upload` that's mistyped is refused at once, and that the lines after it are dropped without a reply. Its rule 6 says that a refused request leaves the session as it was. `upload x` does just that, even before a million steps.

**What it did.** Each line of the trace got its own `error unknown`, until both sides were blocked. After 61 seconds the connection was reset with no `bye`, and the first trace, the breakpoint and the skipped file were lost. `Upload` before a million steps did the same. A shorter trace keeps the session, but gets an error for each line: 5 for 3 steps, and 100,002 for 100,000. The size that blocks depends on the sockets' buffers.

### For the owner to decide
README.md or NOTES.md allows each of these, or is silent, but each could hurt a user.
1. **A very long piped script is cut off.** After an upload, a million `goto`s that were sent before any reading got about 5,700 replies, and a reset after a minute. NOTES.md has that limit on unread replies, but "Piped scripts" in README.md promises every reply, and doesn't mention it.
2. **With a file skipped, a piped `step` can get the next request refused.** `step` and `step` over a 5,000-step library call gave `error traveling` for the second. So whether a script works depends on how long the library ran.
3. **A slip in a name is accepted, and silently does nothing.** `break line app:2 if done == True` passed that line while `done` was `true`, since `True` is a variable's name. `skip "lib"` got `ok`, and `step` then stopped in `lib`.
4. **`break change x` passes a change of the global `x`** that's made in a call with its own `x`. The travel ran to the end, where `watch x` showed the new value.
5. **Silent strangers can fill the server.** At `STET_MEMORY=200M`, three clients sent only `upload`. After 70 seconds, a fourth still got `bye full`. They're allowed 8 hours.
6. **A trace that fits can't always be uploaded again.** At `STET_MEMORY=400M`, a trace of 300,000 calls was accepted, and then got `error full` each time that the same session sent it. At 1G, uploading an empty trace first made room for one that had been refused, which README.md doesn't suggest.
7. **`next` in a skipped call stays in it.** That's still the open question in NOTES.md.
8. **Listing all of a very deep stack is slow.** With a million frames, one page took 11 ms, so all 10,000 took 107 seconds.

### Tried, with no bug found
- 450,000 random requests over 6,000 traces, against a separate model written from the documents. They mixed every move in both directions with skipped files, recursion, exceptions, all six kinds of breakpoint, conditions, watches, queries and a second upload. Every reply agreed.
- Odd numbers, escapes, halves of surrogate pairs, odd file names, CRLF, bytes that aren't UTF-8, the largest counts, unfinished lines, an upload inside an upload, and the limits on a line, a condition and a trace's steps.
- A million steps, both deep and flat. An upload took about a second, and a move or a query at most 0.15 s, with no more than one breakpoint.
- Requests, a second client, an interruption and the end of the input during a travel with 256 breakpoints. An `interrupt` behind 17 MB waited 2.3 s.
- Up to four large uploads at once, at nine memory limits from 150M to 4G. No session was lost.
- A shutdown with clients that were idle, in a line and in an upload. Each got `bye shutdown`.

The 8 hours of silence weren't tried.

## 2027-01-07, at 5747550
One more bug. The code hasn't changed since the review above, so its bug is still open. All that follows was seen on the built server.

### Bug: `globals` or `locals` can lose a session whose trace only just fits
**Input.** Start the server with `STET_MEMORY=100M`. As its only client, upload 5,750 lines `set ::NAME 1`, where the names are `v0` to `v5749`, each padded with `x` to 4,000 bytes. That gets `ok 5750 steps`. Then send `goto 5750` and `globals`.

With shorter names, it takes other clients:
1. At `STET_MEMORY=512M`, upload 450,000 such lines with names of 130 bytes, and send `goto 450000`.
2. Seven more clients each fill their lists as `hoarder` in test/run.stet does, but leave no reply unread. They upload nothing, and are refused nothing.
3. The first client sends `globals`. Without the other seven, that works.

**Right answer.** 100 rows, and `ok 100 of 5750 variables`, or of 450000. The trace was accepted, and every request gets a reply. NOTES.md says that there's room for everyone's largest breakpoints, watches and skipped files, and its rule 6 says that nobody else's session affects what I see. At worst it should be an `error full`, which changes nothing.

**What it did.** It reset the connection, with no reply and no `bye`, so the trace and the rest of the session were lost. That happened in three runs of three, for each input, though `where` had just worked. The other clients kept their sessions. `locals` did the same in the second case, with the variables set in a call.

It also happened with 50-byte names (524,289 of them, at 400M with five other clients), and with 1,000-byte names and just one other client (50,000, at 256M). The log then has `task stopped: Memory`. Each trace that failed was close to the most that its server would accept. It wasn't seen without `STET_MEMORY`, on a machine with 24 GB.

### For the owner to decide
The numbers go on from the list above.

9. **Other clients can cut a piped search short.** A script with a million steps, a breakpoint of 12 comparisons and a `continue` took 2.5 s alone, and got `stopped end`. While four other clients traveled, it got `stopped interrupted` at step 862,885. Rule 2 allows that after 10 seconds, but rule 6 says that nobody else's session affects what I see.
10. **A blank line ends a script that has no trace yet.** `skip a`, `break call f`, a blank line and then an upload got `error unknown` for the blank line, and the connection was closed. A byte-order mark before the first `upload` did the same. The error lists the requests, and doesn't say what was wrong.
11. **`changed` can say `never` of a name whose value has just changed.** After `set ::x 1`, `call main a:1`, `set ::x 2` and `set x 3`, `changed x` at step 4 got `ok never`, since `x` is by then the new local.
12. **A request that's too long gets no reply after a refused upload.** After `upload x`, a `break call` of 5,000 bytes was dropped, and so was a mistyped request after it. NOTES.md says that a line which begins with a request's name ends the dropping.
13. **A very slow reader is cut off.** With 8 MB of replies waiting, a client that read 1 KB each second was reset, though it never paused for a minute. At 20 KB a second, it got them all. The limit is the listener's.

### Tried, with no bug found
- A real run of Python's `tomllib`, `difflib` and `ast`, with generators and callbacks. At each of its 3,854 steps, the event, the stack, the locals, and `step` both ways with the libraries skipped agreed with the recorder.
- With no file skipped, `next` and `continue` over a million steps took about 11 ms, as they did before the ticket.
- Six shapes of the largest traces, each browsed at twelve memory limits. An upload of nearly all that fits, straight after a bad one, an empty one or another connection's. Memory came back after interleaved uploads, and after 300 resets in uploads, lines, travels and replies.
- Up to 50 seconds of piped slow queries, which held up another client for 0.3 s at most. With eight clients traveling, an `interrupt` took at most 12 ms.
- Pauses of 75 seconds in an upload and in a line, on a full server that was short of memory. Travels of 130 seconds, with and without half a line waiting.
- The number of sessions at ten memory limits, a restart on the same port after a kill, a megabyte of requests behind `quit`, Windows paths, and variables named `and`, `or` and `if`.

The 8 hours of silence weren't tried.
