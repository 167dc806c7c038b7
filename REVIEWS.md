# Reviews

## 2027-01-06, at a0361e3
One bug. All that follows was seen on the built server.

### Bug: a misspelled `upload` can lose the session
**Input.** Send these lines, and read their replies:

    upload
    call main app:1
    end
    break call main
    skip lib

Then send a second trace with the request misspelled, and read only once it's all sent: `uplaod`, `call main app:1`, the lines `set total 0` to `set total 299998`, and `end`. That's 300,000 steps, and 5 MB. Then send `where`.

**Right answer.** One error, and then `at 0 depth 0` and `ok`. NOTES.md says that an `upload` that's mistyped is refused at once, and that the lines after it are dropped without a reply. Its rule 6 says that a refused request leaves the session as it was. `upload x` does just that, even before a million steps.

**What it did.** Each line of the trace got its own `error unknown`, until both sides were blocked. After 61 seconds the connection was reset with no `bye`, and the first trace, the breakpoint and the skipped file were lost. `Upload` before a million steps did the same. A shorter trace keeps the session, but gets an error for each line: 5 for 3 steps, and 100,002 for 100,000. The size that blocks depends on the sockets' buffers.

### For the owner to decide
README.md or NOTES.md allows each of these, or is silent, but each could hurt a user.
1. **A very long piped script is cut off.** After an upload, a million `goto`s that were sent before any reading got about 5,700 replies, and a reset after a minute. NOTES.md has that limit on unread replies, but "Piped scripts" in README.md promises every reply, and doesn't mention it.
2. **With a file skipped, a piped `step` can get the next request refused.** `step` and `step` over a 5,000-step library call gave `error traveling` for the second. So whether a script works depends on how long the library ran.
3. **A slip in a name is accepted, and silently does nothing.** `break line app:2 if done == True` passed that line while `done` was `true`, since `True` is a variable's name. `skip "lib"` got `ok`, and `step` then stopped in `lib`.
4. **`break change x` passes a change of the global `x`** that's made in a call with its own `x`. The travel ran to the end, where `watch x` showed the new value.
5. **Silent strangers can fill the server.** At `STET_MEMORY=200M`, three clients sent only `upload`. After 70 seconds, a fourth still got `bye full`. They're allowed 8 hours.
6. **A trace that fits can't always be uploaded again.** At `STET_MEMORY=400M`, a trace of 300,000 calls was accepted, and then got `error full` each time that the same session sent it. At 1G, uploading an empty trace first made room for one that had been refused, which README.md doesn't suggest.
7. **`next` in a skipped call stays in it.** That's still the open question in NOTES.md.
8. **Listing all of a very deep stack is slow.** With a million frames, one page took 11 ms, so all 10,000 took 107 seconds.

### Tried, with no bug found
- 450,000 random requests over 6,000 traces, against a separate model written from the documents. They mixed every move in both directions with skipped files, recursion, exceptions, all six kinds of breakpoint, conditions, watches, queries and a second upload. Every reply agreed.
- Odd numbers, escapes, halves of surrogate pairs, odd file names, CRLF, bytes that aren't UTF-8, the largest counts, unfinished lines, an upload inside an upload, and the limits on a line, a condition and a trace's steps.
- A million steps, both deep and flat. An upload took about a second, and a move or a query at most 0.15 s, with no more than one breakpoint.
- Requests, a second client, an interruption and the end of the input during a travel with 256 breakpoints. An `interrupt` behind 17 MB waited 2.3 s.
- Up to four large uploads at once, at nine memory limits from 150M to 4G. No session was lost.
- A shutdown with clients that were idle, in a line and in an upload. Each got `bye shutdown`.

The 8 hours of silence weren't tried.
