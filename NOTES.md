# Notes

## Open questions
There are none.

## Rules that must always hold
1. Every caller is counted exactly once, as waiting, talking, finished, abandoned or turned away.
2. A donor who was answered, or who booked a ring-back, is never treated as a hang-up when patience is estimated, however that ends.
3. A second of holding that fewer than five callers have reached has no say in the forecast's idea of patience.
4. The short script is chosen only when predicted losses cross the limit, and a call's script never changes before the call ends.
5. Donors on hold are answered in the order that they first rang, so one who was cut off never holds behind someone who has yet to be answered.
6. While a donor is on hold, no volunteer is left ready and no ring-back starts.
7. What's said in a call goes to the other person in that call, and to nobody else.
8. Only a volunteer can take calls, and only a producer can start an appeal or see the figures.
9. A server that has started can sign in with every token that it was given.
10. A connection that's refused, or that ends, never ends anyone else's hold, or a call that it isn't in. Nor does a donor ever lose their connection because their volunteer lost theirs.
11. No donor is left for more than 30 s with a volunteer whose link is dead.
12. Once a volunteer's `hangup` has reached the server, that call is never cut off, unless the volunteer was flooding the server.
13. A booked donor stays on the list until they're reached or missed three times, is never dialed after that, and is never with two volunteers at once.
14. Every donor who was told `booked`, and is still on the list at a shutdown, is in the last list that producers are sent.
15. A booked number is shown only to the volunteer who's to dial it and to producers, and is never logged.

## Other rules
These are the ones that neither SPEC.md nor README.md gives.

**Connections**
- There's no limit on the connections from one address, since a gateway carries everyone's. When they run out, a newcomer takes the place of one that has sent nothing for 5 s.
- A connection that's refused with `error overloaded` hasn't said who it is, so it isn't counted as a caller. Those who have been let in leave room for newcomers, but a burst can outrun that room.
- Silence never ends a hold, a call or a ring-back, unless it lasts 60 s partway through a line.
- A client who is partway through an overlong line is sent nothing until that line ends.
- Only volunteers' links are watched. A volunteer is dropped once their system has left a probe or some data unanswered for 12 s. A donor's or a producer's dead link can take many minutes to notice.
- A client whose task is stopped, as for using too much memory, loses the lines that had yet to be carried out.

**Falling behind**
- Once a listener has 16 KB of unsent lines, more speech is refused with `error not-delivered`.
- A volunteer whose system has had no room for data for 12 s is dropped, even if they're reading slowly, and their `hangup` works until then. A system makes room in large steps: over loopback, one who read 10 KB a second under a flood of speech was dropped, and one who read 20 KB wasn't.
- Any client who takes nothing for 60 s is dropped. The lines that have arrived from them are carried out first, for up to 2 s.
- A donor or a volunteer is flooding the server once the replies to their own lines take their unsent lines to 32 KB, which takes some 700 refusals beyond what the network holds. Their lines then wait until they read, or until their connection ends. A producer's lines wait whenever they're behind.

**Calls and appeals**
- Callers before the first appeal belong to appeal 0, and there may be 1,000 appeals after it.
- Speech and appeals' names can't be empty, or have control characters or marks that change the direction of text.
- A call goes to whoever has been ready for longest, and to a reserve only if no other volunteer is ready.
- Repeating `ready` or `reserve` doesn't restart a volunteer's wait.

**Cut-offs**
- Since donors hold in the order that they first rang, one who is cut off may be told `holding 1` when another already was.
- Lines and drops take effect in the order that the server reads them. That decides whether a donor who gives up just as their volunteer drops has finished or abandoned. It also means that a `say` or a `hangup` that crosses with `cut-off` applies to the new call.
- A donor who was cut off loses their priority if they book. The booking takes its usual turn, behind everyone on hold.

**Ring-backs**
- Exactly one space comes between `ringback` and its number. A volunteer's `ringback` gets `error bad-command`, whatever its number.
- Nothing limits one client's bookings, or checks whose number they give. So anyone on hold can make false bookings, or learn from `error already-booked` that a number is on the list. Stopping that is the gateway's job.
- A donor whose number is on the list may ring again. They're a new caller, and the booking stays.
- A booking that falls due again keeps its turn, by when its donor rang.
- A volunteer's `ready` only gets a `dial` if one is left after those who have been ready for longer have theirs.
- A ring-back that has started goes on when a donor rings.

**The forecast**
- A caller who is turned away says nothing about patience.
- Holds are measured in whole seconds. Someone who was answered or booked in the same second as a hang-up was at risk for it.
- The whole curve ends at the longest hold so far, or at an hour.
- A donor who was cut off can outlast a curve that has fallen to zero. They're then taken to give up at the average rate.
- In the average rate, a longer hold counts as far as the start of the last second that five have reached.
- A call takes the mean of its script's calls, plus the mean gap before `ready`. Each first guess counts as five calls, and the gap's is 0.
- The gap counts even after a ring-back or a call that was too short to be timed, so `long-seconds` and `short-seconds` can move then.
- A call that's under way is always expected to last at least a quarter of the mean more.
- On duty means ready, talking, dialing, summoned, or within 30 s of the end of a call or a ring-back. With nobody on duty, everyone on hold is predicted lost.
- The limit is compared with how many of those now on hold would hang up if every call got the long script, rounded to a hundredth. It's crossed when they're strictly over it.
- A report's `predicted` assumes the script that the next call would get.

**Reserves**
- A volunteer is a reserve from `reserve` until they send `pause`.
- Once a second, the fewest reserves are summoned with whom the short script would keep to the limit, if each takes 15 s to come. Whoever has stood by for longest goes first. If no number would keep to the limit, they're summoned until one is on their way for each caller on hold, and no summons ever goes beyond that.
- If someone holds and nobody is on duty, a reserve is summoned whatever the limit.
- Only a reserve who was last told `standing-by` can be summoned. After a call or a missed summons, they have to send `ready` or `reserve` first. Answering a summons with `reserve` puts them behind the others.
- A reserve who doesn't answer in 30 s is told `paused`. One who is ready for 60 s with no call is told `standing-by`.

**Starting**
- Several volunteers may share a token, and one token may have both roles.
- All of Unicode's white space counts as white space in a token, so a no-break space stops the server.
- A full line, the volunteers and a donor for each have to fit in seven eighths of the connections that the machine allows. The server exits with 2 if that leaves no room for a volunteer, or if `--max-waiting` is over three quarters of those connections.

**Stopping**
- During a shutdown, `closing` comes after `bad-number` and `in-a-call` in the order of a booking's refusals, and before the other two.
- Speech that's relayed during a shutdown may not arrive before `closing`.
- A producer's last list comes as their connection ends, which may be over 3 s after the signal if a client is partway through a line or behind with their reading. They then have 5 s more to take it. One who is still behind with an earlier reply by then doesn't get it.
- A ring-back that's under way is in that list, with `dialing=no` if its volunteer's connection ended first.
- The log gives the number of bookings left even if it's 0.
