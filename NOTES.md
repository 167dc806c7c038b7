# Notes

## Open questions
- **Does a watched variable stop the travel?** The spec names only breakpoints as stopping it, so a watch is just shown at each stop. To stop where a variable changes, there's a kind of breakpoint.
- **Is the current step an "earlier step"?** We say no. On a step that changes `x`, asking what last changed `x` names the change before that one, so that asking again and again walks back through its history.
- **Is writing the value that a variable already has a change?** We say no.
- **Should a trace outlive its connection?** The spec has one programmer and doesn't mention saving or sharing, so it doesn't.

## What must always hold
1. The stack and the values that I see at a step are those of the run at that step, however I got there.
2. Stepping over a call, even a recursive one, brings me back to the frame that I was in, unless a breakpoint, my own interruption or the end of the trace comes first.
3. Traveling either way stops at the nearest breakpoint whose condition holds. It never passes one, and never stops for one whose condition doesn't hold.
4. While the server is traveling, only an interruption has any effect, and an interruption does stop it.
5. The step that I'm told last changed a variable did change it, and no step since has. A variable of the same name in another call is never mistaken for it.
6. A request that's refused, even an upload that goes wrong halfway, leaves my session as it was. Nobody else's session affects what I see.
