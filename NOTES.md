# Notes

## Open questions
- **Has a volunteer who reads slowly under a long flood "stopped taking what's sent"?** They're taken to have, once their system has had no room for 12 s. It makes room in large steps, so the server can't tell them from one who reads nothing. Over loopback, one who read 10 KB a second was dropped, and one who read 20 KB wasn't. Their `hangup` works until then.

## Rules that must always hold
1. Every caller is counted exactly once, as waiting, talking, finished, abandoned or turned away.
2. A donor who was answered, or who booked a ring-back, is never treated as a hang-up when patience is estimated, however that ends.
3. The short script is chosen only when predicted losses cross the limit.
4. A call's script never changes before the call ends.
5. Donors on hold are answered in the order that they rang, and nobody holds while a volunteer is ready.
6. What's said in a call reaches the other person in that call, and nobody else.
7. Only a volunteer can take calls, and only a producer can start an appeal or see the figures.
8. A second of holding that fewer than five callers have reached has no say in the forecast's idea of patience.
9. A server that has started can sign in with every token that it was given.
10. A connection that's refused, or that ends, never ends anyone else's hold, or a call that it isn't in.
11. A booked donor stays on the list until they're reached or missed three times, is never dialed after that, and is never with two volunteers at once.
12. No ring-back starts while a donor is on hold.
13. A booked number is shown only to the volunteer who's to dial it and to producers, and is never logged.
14. A donor never loses their connection because a volunteer lost theirs.
15. A donor who was cut off never waits on hold behind someone who has yet to be answered.
16. No donor is left for more than 30 s with a volunteer whose link is dead.
17. Once a volunteer's `hangup` has reached the server, that call is never cut off, unless the volunteer was flooding the server.
18. Every donor who was told `booked`, and is still on the list at a shutdown, is in the last list that producers are sent.

## Other rules
**Callers**
- A connection becomes a caller when it sends `call`. One that's refused with `error overloaded` hasn't said who it is, so it isn't counted. Those who have been let in leave room for newcomers, but a burst can outrun that room.
- The gateway is trusted to stop abuse. Anyone who reaches the port can fill the line, skew the curve, make false bookings, or use more memory than a connection is budgeted.
- There's no limit on the connections from one address, since a gateway carries everyone's. When they run out, a newcomer takes the place of one that has sent nothing for 5 s.
- Callers before the first appeal belong to appeal 0. A caller stays in the appeal that they rang during.
- A caller who is turned away says nothing about patience.
- Silence never ends a hold or a call, unless it lasts 60 s partway through a line. Blocking the server's writes for that long ends one too, and a volunteer's sooner.
- A client who is dropped for blocking writes first has the lines that have arrived carried out, for up to 2 s. One whose task is stopped, as for using too much memory, doesn't.
- A client who is partway through an overlong line is sent nothing until that line ends.
- Speech and appeals' names can't be empty, or have control characters or marks that change the direction of text.
- If a listener has 16 KB of unsent lines, more speech is refused with `error not-delivered`. The listener stays connected.
- A donor or a volunteer is flooding the server once the replies to their own lines take their outbox to 32 KB, which takes some 700 refusals beyond what the network holds. Their lines then wait until they read, or until their connection ends. A producer's lines wait whenever they're behind.

**Volunteers**
- A volunteer has to send `ready` after each call, so that late words for one donor can't reach the next.
- A call goes to whoever has been ready for longest, and to a reserve only if no other volunteer is ready.
- Repeating `ready` or `reserve` doesn't restart a volunteer's wait.
- Several volunteers may share a token. Up to 1,000 may be signed in (see Starting), and there may be 1,000 appeals after appeal 0.

**Cut-offs**
- Any end of a volunteer's connection during a call is a cut-off, including a timeout.
- A volunteer's connection ends once their system has left a probe or some data unanswered for 12 s, or has had no room for data for that long.
- Only volunteers' links are watched in this way. A donor's or a producer's dead link can take many minutes to notice.
- Donors who were cut off hold in the order that they first rang, whichever was cut off first. So one may be told `holding 1` when another already was.
- If a donor gives up just as their volunteer drops, whichever the server reads first decides whether they've finished or abandoned.
- A hold after a cut-off doesn't count toward patience, either as time at risk or as a hang-up.
- A donor who was cut off loses their priority if they book. The booking takes its usual turn, behind everyone on hold.
- A donor's line belongs to the call that they're in when the server reads it. So a `say` or a `hangup` that crosses with `cut-off` applies to the new call.

**Ring-backs**
- One space comes between `ringback` and its number. A line that's too long or isn't UTF-8 is refused like any other, and not as a bad number.
- A volunteer's `ringback` gets `error bad-command`, whatever its number.
- A donor whose number is on the list may ring again. They're a new caller, and the booking stays.
- A booking that falls due again keeps its turn, by when its donor rang.
- A volunteer's `ready` only gets a `dial` if one is left after those who have been ready for longer have theirs.
- A ring-back that has started goes on when a donor rings. Silence never ends one.
- The gap before `ready` counts after a ring-back, as after any call. So `long-seconds` and `short-seconds` can move then, though the ring-back's own length counts toward neither.
- `error already-booked` goes to anyone on hold who gives a number that's on the list, even if they guessed it.
- Nothing limits one client's bookings, or checks whose number they give. Stopping false bookings is the gateway's job.

**Stopping**
- During a shutdown, a donor on hold who sends `ringback` with a well-formed number gets `closing`, even if it would have been refused. A bad number, or a donor in a call, is refused as usual.
- A producer's last list comes as their connection ends, which may be over 3 s after the signal if a client is partway through a line or behind with their reading. They then have 5 s more to take it. One who is still behind with an earlier reply by then doesn't get it.
- A ring-back that's under way is in that list, with `dialing=no` if its volunteer's connection ended first.
- The log gives the number of bookings left even if it's 0.

**The forecast**
- Holds are measured in whole seconds. Someone who was answered or booked in the same second as a hang-up was at risk for it.
- The whole curve ends at the longest hold so far, or at an hour.
- A donor who was cut off can outlast a curve that has fallen to zero. They're then taken to give up at the average rate.
- In the average rate, a longer hold counts as far as the start of the last second that five have reached.
- A call takes the mean of its script's calls, plus the mean gap before `ready`. Each first guess counts as five calls, and the gap's is 0.
- A call that's shorter than a tenth of its script's first guess doesn't count toward that mean. It has still finished, and its hold and the gap after it count.
- A call that's under way is always expected to last at least a quarter of the mean more.
- On duty means ready, talking, dialing, summoned, or within 30 s of the end of a call or a ring-back. With nobody on duty, everyone on hold is predicted lost.
- The limit is a number of predicted hang-ups: how many of those now on hold would hang up if every call got the long script. It's crossed when they're strictly over it.
- Predicted losses are rounded to a hundredth before they're compared with the limit.
- A report's `predicted` assumes the script that the next call would get.

**Reserves**
- The short script comes before the reserves, who are summoned when it isn't enough.
- Once a second, the fewest reserves are summoned with whom the short script would keep to the limit, if each takes 15 s to come. Whoever has stood by for longest goes first, and a summons never takes those on their way above the number on hold.
- If no number of reserves would keep to the limit, one is summoned for each caller on hold, while there are any.
- If someone holds and nobody is on duty, a reserve is summoned whatever the limit.
- Only a reserve who was last told `standing-by` can be summoned. After a call or a missed summons, they have to send `ready` or `reserve` first. Answering a summons with `reserve` puts them behind the others.
- A reserve who doesn't answer in 30 s is told `paused`. One who is ready for 60 s with no call is told `standing-by`.
- A volunteer is a reserve from `reserve` until they send `pause`.

**Starting**
- Nothing survives a restart.
- One token may have both roles.
- All of Unicode's white space counts as white space in a token, so a no-break space stops the server.
- The server exits with 2 if `--max-waiting` is over three quarters of the connections that the machine allows, or leaves no room for a volunteer.
- A full line, the volunteers and a donor for each have to fit in seven eighths of those connections. If that allows fewer than 1,000 volunteers, the server logs how many, and refuses any more.
