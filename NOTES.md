# Notes

## Open questions
- Is an event that follows a blank line dropped, if I have yet to name a request? One rule drops the events after any `error unknown`, and another closes the connection at any line but a blank one. For now, it gets `error unknown` and the connection closes, as it always has, since I have nothing to lose by then.

## What must always hold
1. The stack and the values that I see at a step are those of the run at that step, however I got there.
2. Stepping over a call, even one that's recursive or unwound, brings me back to the frame that I was in, either way, unless a breakpoint, the end of the trace or an interruption comes first. Only I can interrupt, until the travel has taken 10 seconds of its own after my input has ended.
3. Traveling either way stops at the nearest breakpoint whose condition holds. It never passes one, and never stops for one whose condition doesn't hold.
4. While the server is traveling, only an interruption has any effect, and an interruption does stop it.
5. The step that I'm told last changed a variable did change it, and no step since has. A variable of the same name in another call is never mistaken for it.
6. A request that's refused, even an upload that goes wrong halfway, leaves my session as it was. Nobody else's session affects what I see, except that it can use up the memory, and so get me `error full`.
7. If I'm told `ok traveling` and keep reading, I get exactly one stop or a `bye`, whether or not I've closed my sending side.
8. A pause that's within the limits on silence changes nothing in what an upload or a request does.
9. `failure` and `break uncaught` take me to where an exception was first thrown, and never to one that ends up caught or replaced. `break uncaught *` misses none.
10. Which call holds which exception at a step is as in the run, however I got there, even in recursion.
11. `step` misses no step of my own code, in either direction, even where a skipped library calls it.
12. With no file skipped, `step` goes one step, and `next` and `finish` go no further out than the caller. They're no slower for there being a list.
13. After an upload that's refused at once, or misspelled, no line that begins with a request's name goes unanswered. But a misspelling before any request still closes the connection.
14. Once I've named a request, nothing that's refused ends my session, and no request ends it for lack of memory.
15. Waiting for other sessions never gets my travel interrupted.
16. In a skipped call, `next` stops at that call's own steps. `step` never arrives in a skipped call, even the one that it left from.

## Other rules
- A connection may be silent for 8 hours anywhere once it has a trace, and within any upload that wasn't refused at once, even after a bad line. Otherwise it has a minute. Each pause counts by itself, and a client that has the 8 hours keeps its place on a full server.
- A line that's too long never closes the connection, and counts as naming a request if it begins with one's name. A line of only white space is blank.
- Before any upload, a session has an empty trace, and can already set breakpoints and watches, and skip files. For the limits on silence, it has a trace from its first accepted upload that isn't empty, whatever it uploads later.
- A bad upload is read to its `end`, and gets one error that names its first bad line. A blank line is bad, so that steps and lines have the same numbers.
- An `upload` that has more words after it, or is sent while traveling, is refused at once. The lines after it are dropped without a reply, up to its `end` or the next line that begins with a request's name.
- A line begins with its first word, however long the line or its indent is. One that's too long is never taken for an `upload` or an `end`.
- A travel goes a few thousand steps, or fewer with breakpoints, between the requests that it reads. So a request that's sent right behind a short move is carried out after the stop. An `interrupt` that comes too late gets `error not_traveling`.
- Part of a line never holds up a travel, however long it is. But a travel reads only 4 KB at a time, so an `interrupt` behind megabytes of input can wait for seconds.
- A client that leaves its replies unread for a minute, once they fill the socket, loses its session.
- The server sees the input end only once it has read all that came before, and a travel's 10 seconds count from then. A connection that's known to be broken ends at once.
- A line without its line feed is unfinished, even if it's `end` or only spaces. During a travel, its error is sent as soon as the end of the input is seen, and so before the stop.
- After an upload that was refused at once, or an `error unknown`, an unfinished line is dropped just if it would be with its line feed. Otherwise it gets its own error.
- A shutdown ends a travel at once, with `bye shutdown` and no stop.
- There's a session for each 64 MB of memory, which keeps room for everyone's largest breakpoints, watches and list of skipped files. That room can fall short with under 64 MB in all, or when a trace's last steps took it well past half of the memory.
- A request gets `error full` if its largest possible reply might take the server past 64% of its memory, or 74% where there's room for only one session. `break`, `watch` and `skip` need room for a stop with 256 watches. A move is refused before it sets out, so its stop never is.
- An upload that's refused for lack of memory is held up for a second before its `error full`, so that the memory it took doesn't count against the client's next try.
- A trace lasts as long as its connection.
- Files, functions and exceptions' types match only if they're spelled as in the trace, quotes included. Only a bare `*` means any type, so a type that's spelled that way can't be singled out. A breakpoint, a watch or a `skip` that names something the trace never mentions is accepted.
- A breakpoint in a skipped call still stops any move, as rule 3 says.
- All of the word after `skip` is the file, so `skip lib:10` names a file `lib:10`, and not `lib`.
- A file that's skipped twice keeps its place in `skips`. One that's removed and added again goes last.
- A watch only shows its variable at each stop, and never stops a travel.
- The current step isn't an earlier step. On a step that changes `x`, `changed x` names the change before that one.
- `break change x` ignores the global `x` while a local `x` hides it. `break change ::x` doesn't.
- Writing the value that a variable already has is no change.
- A variable's first write, including an argument, is a change. So is a write of the same number in another spelling, such as 1.0 after 1, though the two are `==` in a condition.
- A number's exponent has to fit in 64 bits.
- A text is the same value however it's escaped. Half of a surrogate pair, such as `\udc80`, is kept, is shown as an escape, and sorts by its number among the characters.
- A condition sees the values just after the step's event, in the frame that's running then.
- A name can't begin with a digit, `.` or `[`, or be `true`, `false` or `null`. Any character outside ASCII counts as a letter.
- Breakpoint ids aren't used again within a session.
- An exception that was replaced, or that left the outermost call, can be rethrown like one that was caught. Its fate is then whatever happens to it last.
- Nothing holds an exception that has left the outermost call, so its row is shown at that `unwind` and not at the steps after it.
