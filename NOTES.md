# Notes

## Open questions
There are none.

## What must always hold
1. The stack, the values and the exception that each call holds are those of the run at that step, however I got there, even in recursion.
2. Stepping over a call, even one that's recursive or unwound, brings me back to the frame that I was in, either way, unless a breakpoint, the end of the trace or an interruption comes first. Only I can interrupt, until the travel has taken 10 seconds of its own after my input has ended. Waiting for other sessions never counts toward those.
3. Traveling either way stops at the nearest breakpoint whose condition holds. It never passes one, and never stops for one whose condition doesn't hold.
4. While the server is traveling, only an interruption has any effect, and an interruption does stop it.
5. The step that I'm told last changed a variable did change it, and no step since has. A variable of the same name in another call is never mistaken for it.
6. A request that's refused, even an upload that goes wrong halfway, leaves my session as it was. Once I've named a request, no refusal ends my session, and nor does a request that there's no memory for. Nobody else's session affects what I see, except that it can use up the memory, and so get me `error full`.
7. If I'm told `ok traveling` and keep reading, I get exactly one stop or a `bye`, whether or not I've closed my sending side.
8. A pause that's within the limits on silence changes nothing in what an upload or a request does.
9. `failure` and `break uncaught` take me to where an exception was first thrown, and never to one that ends up caught or replaced. `break uncaught *` misses none.
10. In either direction, `step` misses no step of my own code, even where a skipped library calls it, and never arrives in a skipped call, even the one that it left from. In a skipped call, `next` stops at that call's own steps. With no file skipped, `step` goes one step, `next` and `finish` go no further out than the caller, and none of them is slower for there being a list.
11. After an upload that's refused at once, or misspelled, no line that begins with a request's name goes unanswered. But a misspelling before any request closes the connection.

## Other rules
### Lines and uploads
- A line begins with its first word, however long the line or its indent is, and one of only white space is blank. A line that's too long names a request if it begins with one's name, but is never taken for an `upload` or an `end`.
- Before any request has been named, an event closes the connection, even after a blank line.
- A bad upload is read to its `end`, and gets one error that names its first bad line. A blank line is bad, so that steps and lines have the same numbers.
- An `upload` that has more words after it, or is sent while traveling, is refused at once. The lines after it are dropped without a reply, up to its `end` or the next line that begins with a request's name. There, and after an `error unknown`, an unfinished line is dropped just if it would be with its line feed.
- A line without its line feed is unfinished, even if it's `end` or only spaces. During a travel, its error is sent as soon as the end of the input is seen, and so before the stop.
- Before any upload, a session has an empty trace, and can already set breakpoints and watches, and skip files.

### Silence and memory
- Each pause counts by itself, and a client that has the 8 hours keeps its place on a full server. It has them within an upload even after a bad line, and anywhere from its first accepted upload that isn't empty, whatever it uploads later.
- The 64 MB for each session keeps room for everyone's largest breakpoints, watches and list of skipped files. That room can fall short with under 64 MB in all, or when a trace's last steps took it well past half of the memory.
- A request gets `error full` if its largest possible reply might take the server past 64% of its memory, or 74% where there's room for only one session. `break`, `watch` and `skip` need room for a stop with 256 watches. A move is refused before it sets out, so its stop never is. An upload's `error full` is held up for a second, so that the memory it took doesn't count against the client's next try.

### Traveling
- A travel goes a few thousand steps, or fewer with breakpoints, between the requests that it reads. So a request that's sent right behind a short move is carried out after the stop. An `interrupt` that comes too late gets `error not_traveling`.
- Part of a line never holds up a travel, however long it is. But a travel reads only 4 KB at a time, so an `interrupt` behind megabytes of input can wait for seconds, and the server sees the input end only once it has read all that came before.
- A shutdown ends a travel at once, with `bye shutdown` and no stop. A connection that's known to be broken also ends at once.

### Breakpoints, watches and skipped files
- Files, functions and exceptions' types match only if they're spelled as in the trace, quotes included. Only a bare `*` means any type, so a type that's spelled that way can't be singled out. A breakpoint, a watch or a `skip` that names something the trace never mentions is accepted.
- `break change x` ignores the global `x` while a local `x` hides it. `break change ::x` doesn't.
- A condition sees the values just after the step's event, in the frame that's running then.
- A watch never stops a travel.
- All of the word after `skip` is the file, so `skip lib:10` names a file `lib:10`, and not `lib`. A file that's skipped twice keeps its place in `skips`, and one that's removed and added again goes last.

### Variables and exceptions
- A variable's first write, including an argument, is a change, and writing the value that it already has isn't. The same number in another spelling, such as 1.0 after 1, is a change, though the two are `==` in a condition.
- The current step isn't an earlier step. On a step that changes `x`, `changed x` names the change before that one.
- A name can't begin with a digit, `.` or `[`, or be `true`, `false` or `null`. Any character outside ASCII counts as a letter.
- A number's exponent has to fit in 64 bits.
- A text is the same value however it's escaped. Half of a surrogate pair, such as `\udc80`, is kept, is shown as an escape, and sorts by its number among the characters.
- An exception that was replaced, or that left the outermost call, can be rethrown like one that was caught. Nothing holds one that has left the outermost call, so its row is shown at that `unwind` and not at the steps after it.
