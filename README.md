# Telethon Patience Line

A waiting line for a telethon's donors, served over TCP. It pairs donors with volunteers and carries their conversations. It learns how long donors will hold, by the Kaplan-Meier method, and predicts how many of those in line will hang up. When that's over a limit, new calls get the short script, and if that isn't enough, it summons reserve volunteers. A donor who can't wait may leave a number, to be rung back once the line is quiet. One whose volunteer is cut off goes back to the front of the line. Producers see each appeal's estimated losses.

## Running it
Build it with `stet build`, and start it with a token for each volunteer and producer. Use random tokens of 16 bytes or more. If one has white space in it or is over 1,000 bytes, the server exits with 2 before it listens. Its message names the variable and the token's owner, and never shows the token.

    export VOLUNTEER_TOKENS=ann:ann-0123456789abcdef PRODUCER_TOKENS=pat:pat-0123456789abcdef
    tmp/main --listen 127.0.0.1:7000

Then connect from three terminals, with `nc 127.0.0.1 7000` or the like. You type the lines marked `>`.

    A donor                  A volunteer
    > call                   > volunteer ann-0123456789abcdef
    holding 1                paused
                             > ready
    answered ann             call 1 long
    > say Twenty dollars     heard Twenty dollars
                             > hangup
    ended                    ended

    A producer
    > producer pat-0123456789abcdef
    ok
    > report
    appeal 0 calls=1 waiting=0 talking=0 finished=1 abandoned=0 turned-away=0 predicted=0.00 losses=0.00 booked=0 won-back=0 name=Before the first appeal
    end

| Option | Default | What it sets |
|-|-|-|
| `--limit` | 1 | The number of predicted hang-ups above which the short script is used |
| `--max-waiting` | 1000 | New callers are turned away while this many or more are on hold. Up to 10,000 |
| `--patience` | 2m | A first guess at how long donors hold on average |
| `--long-call`, `--short-call` | 2m, 45s | First guesses at how long each script takes |
| `--retry` | 5m | How long a booking waits to be dialed again, from 1s to 1h |

A lone donor never crosses the default limit, so they bring no reserve while a volunteer is on duty. A `--limit` below 1 lets one donor bring a reserve.

Up to 1,000 volunteers may sign in. If the machine's limits on open files and memory can't hold that many calls beside a full line, the server takes fewer volunteers, and logs how many when it starts.

Everything is kept in memory, so a restart begins a new evening. **Keep a producer connected while you stop the server,** and save what they're sent, or the booked donors' numbers are lost. Once a shutdown has begun, no booking is granted, and that donor gets `closing`. If the list isn't empty, each producer is sent it, as `ringbacks` gives it, just before `closing`. The log says how many bookings were left, and never their numbers. Stopping can take up to 9 s if a producer is slow to read.

Connections aren't encrypted, and anyone who can reach the port can fill the line or skew the curve. So put it behind a phone gateway or a TLS proxy that you trust.

## The protocol
Each message is a line of UTF-8, and a client's may have up to 1,024 bytes. The first says who is there.

| Who | Sends | Is told |
|-|-|-|
| A donor | `call`, first | `holding PLACE`, and `answered NAME` when their turn comes, which may be at once. If the line is full, `busy` |
| | `ringback PHONE`, while on hold | `booked`, and their connection closes |
| | Nothing, if their volunteer drops | `cut-off`, and then `holding PLACE` or `answered NAME` |
| A volunteer | `volunteer TOKEN`, first | `paused` |
| | `ready`, for each call | `ready` if nobody is holding, and then `call NUMBER long` or `call NUMBER short`. For a ring-back, `dial NUMBER PHONE` |
| | `no-answer`, while dialing | `ended` |
| | `pause` | `paused` |
| | `reserve` | `standing-by`, and `summoned` when they're needed. They accept with `ready` |
| Either | `say TEXT` | Nothing. The other person gets `heard TEXT` |
| | `hangup` | `ended`, as is the other person. A donor's connection then closes |
| A producer | `producer TOKEN`, first | `ok` |
| | `appeal NAME` | `on-air NUMBER`. Donors who ring from then on belong to that appeal |
| | `report` | A row for each appeal, and `end` |
| | `status` | A row with the staffing and each script's predicted losses, and `end` |
| | `curve` | A row for each second of holding in which someone hung up, and `end` |
| | `ringbacks` | A row for each booking on the list, by caller's number, and `end` |

A donor who drops their connection has hung up. **Volunteers: send `hangup` before you leave.** Otherwise your donor is put back in line, even if their pledge was complete. Whole lines that have reached the server are carried out, in order, before their sender's connection counts as ended. Only `ended` shows that a `hangup` did reach it. A `hangup` takes effect within a second, however much its sender has yet to read, though a client who floods the server without reading is made to wait.

In a report, `predicted` is how many of the appeal's waiting callers are expected to hang up, and `losses` adds those who abandoned or were turned away. In the curve, `holding` is the share of donors who would outlast that second.

A refusal is `error` and a word. The connection stays open after `bad-command`, `too-long`, `in-a-call`, `not-in-a-call`, `not-delivered`, `bad-number`, `already-booked`, `too-many-ringbacks`, `not-dialing` and `too-many-appeals`. It closes after `bad-greeting`, `bad-token`, `try-later`, `too-many-volunteers` and `overloaded`. A shutdown sends `closing`.

## Cut-offs
If a volunteer's connection ends during a call without their `hangup`, the donor is told `cut-off` and stays connected. They're answered at once if a volunteer is ready. Otherwise they hold ahead of everyone who has yet to be answered, even if the line is full, and the others on hold are sent nothing. This can happen any number of times.

A volunteer's connection counts as ended within 30 s of their link dying, whatever they were doing. A break of 5 s or less ends nothing, and nor does silence on a live link. Clients send nothing for this, since it's done with TCP's own probes. A volunteer who stops taking what's sent to them may be dropped as early. There are limits:
- A donor who gives up before the dead link is noticed still shows as finished.
- The server only sees the link as far as a proxy or a gateway, which has to notice its own dead links and close those connections.
- It needs Linux's TCP options. If they can't be set, the server logs that when a volunteer signs in.

A donor who is cut off keeps their number and their appeal, and is waiting in `report` and `status`. They may book a ring-back, or give up and be counted as abandoned. The next volunteer gets a new call, with its script chosen as usual, and the broken call counts toward neither script's mean length.

## Ring-backs
PHONE is an optional `+` and then 7 to 15 digits, and is compared exactly as written. A booking frees the donor's place in line. It's refused with the first of these that applies: `bad-number`, `in-a-call` if they've been answered, `already-booked` if that number is on the list, and `too-many-ringbacks` if 10,000 are.

A booking is due at once. When nobody is on hold, the due booking whose donor rang first goes to the volunteer who has been ready for longest, and never to a reserve. Its `dial` replaces the `ready` reply, or comes within a second of the booking falling due. The volunteer dials on their own phone, and uses the long script. Meanwhile their `say` gets `not-delivered`, and `ready`, `pause` and `reserve` get `in-a-call`.

| If the volunteer | Then |
|-|-|
| Sends `hangup` | The donor was reached, and has finished |
| Sends `no-answer` | That's a miss, and the booking is due again after `--retry`. At the third miss, the donor has abandoned |
| Loses their connection | The booking is due again after `--retry`, with no miss counted |

In `report` and `status`, a booked donor is waiting, or talking while they're dialed. `booked` is how many of the waiting have booked, and a report's `won-back` is how many of the finished were reached by a ring-back. A row of `ringbacks` looks like `ringback 1 appeal=0 missed=0 dialing=no phone=+15550100`.

## How it predicts
A hang-up shows how patient one donor was. Someone who was answered, booked a ring-back or is still holding counts as at risk for as long as they held, and never as a hang-up. Only a donor's first hold counts, so one who gives up after a cut-off isn't on the curve. But they add to predicted losses while they hold, as if they'd begun at the cut-off. The forecast plays the line forward through the volunteers on duty, at the call lengths seen so far, and adds up each caller's chance of giving up before their turn. It doesn't count donors who have yet to ring, or who have booked. A volunteer who's dialing counts as in a long call, but ring-backs don't count toward either script's mean length. Nor does a call that's shorter than a tenth of its script's first guess, such as a test call or a wrong number. NOTES.md has the finer rules.

So that one long hold can't speak for a whole surge, the forecast only goes by the curve up to the end of the last second in which five or more holds were at risk. Beyond that, donors are taken to give up at the average rate, even one who has already held for longer. That rate is the hang-ups over the time held in those same seconds, with `--patience` counted as one more donor. With fewer than five holds in all, the forecast goes by `--patience` alone. Scripts, summonses, `status` and `report` all use this forecast. No hold is forgotten: a later second comes into use as soon as five have reached it, and `curve` shows the whole estimate, however few were at risk.

In a simulated evening of 360 donors and ten volunteers, the long script alone lost 230 of them. Switching scripts lost 151, and with twenty reserves as well, 27.

## What's proved
These hold whatever order things happen in. They have three gaps in common:
- They begin once the server has read and understood a line, or has noticed that a connection ended. That it reads every line which has reached it, and how soon it notices a dead link, are only tested.
- They say which notices the server draws up. That those are then queued and sent is only tested. Speech is proved as far as the listener's queue of unsent lines, which is called their outbox.
- They take the time that they're given as right, and trust Stet's libraries to check a token and commit a change. They say nothing of how soon things happen, or of a change that panics, which is dropped whole.

**Counting callers**
- Each `call` that's read as a first line counts one caller, who is turned away exactly when the line is full. In each appeal, the waiting, talking, finished, abandoned and turned away add up to those who rang, and no caller is both waiting and talking.
- A `hangup`, or the end of a donor's connection, makes just one caller leave, if any: that caller, or the one whom that volunteer was talking to. They're counted in their own appeal, as abandoned if they were on hold and as finished if they were in a call. Everyone else stays where they were, and nothing else makes a caller leave, apart from the end of a ring-back.
- Each command from a donor or a volunteer is carried out, for the connection that sent it. That a producer's commands are carried out is only tested.
- When a connection ends, its caller or volunteer is disconnected, and nobody else is. One that's refused, or that's a producer's, disconnects nobody. If the server has to stop a connection, as after a panic, this is only tested.

**Patience**
- The record of patience has as many hang-ups as there are callers who abandoned their first hold. The end of a call, a ring-back or a hold after a cut-off changes nothing in it.
- A caller who is answered, books or hangs up on their first hold is at risk for as long as they held, up to an hour. Only the one who hangs up is a hang-up, in the last second of their hold.
- The curve that the forecast is given is the Kaplan-Meier estimate from that record and everyone still on their first hold, with each step rounded up to a billionth. It has exactly the seconds of the first hour that five or more holds have reached, and the average rate that the forecast is given is worked out from that curve and `--patience` alone.

**Scripts and pairing**
- A new call gets the short script exactly when the forecast's losses are over the limit. A call keeps its script and its volunteer until it ends. Its donor only gets a new call if that volunteer has gone.
- A `call` notice only goes to the volunteer in that call, and has that call's script. None is sent to a volunteer who was in a call already.
- Of those on hold, the caller who is answered is the one who rang first, and nobody holds while a volunteer is ready.
- A volunteer who isn't in a call or dialing and sends `ready` gets the first caller in line. If there's none, they get a ring-back or are ready. If they send `pause` they're paused, and if they send `reserve` they're standing by.
- A summons never takes the reserves on their way above the number on hold.
- A call that's timed counts toward its own script's mean length exactly when it lasted at least a tenth of that script's first guess. So neither mean ever falls below that tenth. Which calls are timed, and how long they lasted, is only tested.

**Cut-offs**
- When a volunteer's connection ends during a call, their donor begins to hold at that moment or has a new call, with the same number and appeal. Nobody else moves, and nobody is counted as having left.
- That donor's notices are `cut-off`, and then either `holding` with their true place or `answered`. The only other notice is the new volunteer's `call`.
- The end of a volunteer's connection never marks a donor's connection to be closed. That it then stays open is only tested.
- A donor who was cut off is never on hold behind someone who has yet to be answered.

**Ring-backs**
- Before a shutdown, a donor's `ringback` with a well-formed number is granted exactly when they're on hold, that number isn't on the list, and fewer than 10,000 are. They're then due at once, in their own appeal. Otherwise nothing in the line changes, and only a donor on the list is told `booked`.
- No command adds to the list if the listener has just said that a shutdown has begun. That the donor then gets `closing`, and that producers are sent the list, is only tested.
- A booking stays on the list, with its number, until the volunteer who's dialing it sends `hangup`, or sends `no-answer` for its third miss. The donor is then counted as finished and won back, or as abandoned, and is never on the list or dialed again. After an earlier miss or a dropped connection, it's due again after the retry time, and only the miss is counted.
- A booking and a volunteer always agree that one is being dialed by the other, so no donor is with two volunteers.
- A ring-back only starts when nobody is on hold and its booking is due, and never with a reserve. Each time that ring-backs are handed out, none is left due while a volunteer who isn't a reserve is ready. That a volunteer counts as a reserve from `reserve` until `pause` is only tested.
- A `dial` notice only goes to the volunteer who has that booking, and has its number. A booked number is only turned back into text for a notice, or for `ringbacks`, which only a producer's connection can ask for.

**Privacy and roles**
- A caller and a volunteer always agree that they're talking to each other. Speech is added to the other person's outbox, unless they're 16 KB behind or their connection is ending. The words make no difference to the line or to anyone else's outbox, and a connection only reads its own outbox.
- A connection only becomes a volunteer or a producer once its token has been accepted against that role's tokens. A caller's `ready`, `pause` or `reserve` changes nothing in the line, and only a producer's connection starts an appeal or asks for figures.

## What's checked at run time
The ranges of the options, each token's size and that it has no white space, and that speech and appeals' names have no control characters. Indexes, sums and lookups that aren't proved safe have guards. If one fails, that ends one connection, or one review of the reserves.

## What's only tested
- The sum that gives the average rate, and the step from that and the curve to predicted losses. The proof about scripts takes the losses as they come. They're compared with a plain version, and with simulated queues.
- What else the forecast goes by: the options, the lengths of calls, the gap before `ready`, and who is on duty. Also which volunteer gets a call, how many reserves are summoned and when they're stood down. A plain model checks every notice, `status`, `report` and `ringbacks` over generated evenings.
- That a broken call isn't timed, and that a shutdown sends a donor in a call nothing but `closing`.
- Which booking goes to which volunteer, that it goes within a second, that `--retry` sets the retry time, and which refusal is given.
- Parsing, reading each role's tokens, that every token which is accepted can sign in, the text of notices and reports, that each notice reaches its connection, and that speech and phone numbers aren't logged.
- Timeouts, the limits on volunteers, appeals and wrong tokens, leaving enough connections to count every donor, running out of them, a connection's task being stopped, and several people acting at once.
- That a dead link is noticed within 30 s and a break of 5 s ends nothing, that lines sent just before leaving are carried out, and that someone who is behind with their reading can hang up. Scripts try these on real sockets, and need Linux and Python. slow/long_silence.sh adds five minutes of silence.
- That a surge of donors joins the line in the order that they rang. The proofs begin once a `call` has been read.
- The largest sizes together: 10,000 on hold, 10,000 bookings, 1,000 volunteers and 1,000 appeals, and a cut-off of all 1,000 calls, which leaves 11,000 on hold. The server is then stopped with a full list. A call then takes about a millisecond. That script needs about 19,000 open files, and skips itself on a machine with fewer.

Memory is measured by hand. At the largest sizes, it depends on the order in which people arrive and on how much they send. The peak was about 180 MB resident with callers ringing one at a time, and 335 MB when they all rang at once. A full list of bookings adds about 1 MB, and 1,000 cut-offs beside a full line about 30 MB. It reached 420 MB when every caller sent a line of 60 KB, or a flood of commands. The server budgets 64 KB for each connection, in half of its memory limit. That isn't a cap: a client who floods it and never reads can hold about 180 KB, besides the kernel's buffers. If enough do that to reach the limit, connections are ended and counted as hang-ups. In trials, only those who were flooding were ended.
