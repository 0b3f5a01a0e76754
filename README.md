# Telethon Patience Line

Every on-air appeal sends a wave of donors to a telethon's volunteers, and donors who hold for too long hang up. This program is a waiting line that tries to keep them. It's a TCP server that pairs donors with volunteers and carries their conversations.

As the evening goes on, it learns how long donors will hold, by the Kaplan-Meier method, and predicts how many of those in line will hang up. When that's over a limit, it asks volunteers to use a short script for new calls. If that isn't enough, it summons reserve volunteers. A donor who can't wait may leave a number, to be rung back once the line is quiet, and one whose volunteer is cut off goes back to the front of the line. The show's producers can see each appeal's estimated losses.

## Running an evening
Build the server, and start it with a token for each volunteer and producer.

    stet build
    export VOLUNTEER_TOKENS=ann:ann-0123456789abcdef PRODUCER_TOKENS=pat:pat-0123456789abcdef
    tmp/main --listen 127.0.0.1:7000

Once it says that it's listening, open three more terminals: one for a producer, one for a volunteer and one for a donor. Connect each with `nc 127.0.0.1 7000` or the like. Then take these steps in order. A connection is closed if it sends no first line for a minute.

| Step | Who | Types | And is told | Meanwhile |
|-|-|-|-|-|
| 1 | The producer | `producer pat-0123456789abcdef` | `ok` | |
| 2 | The volunteer | `volunteer ann-0123456789abcdef` | `paused` | |
| 3 | The producer | `appeal The new ward` | `on-air 1` | |
| 4 | The donor | `call` | `holding 1` | |
| 5 | The volunteer | `ready` | `call 1 long` | The donor is told `answered ann` |
| 6 | The donor | `say Twenty dollars` | | The volunteer is told `heard Twenty dollars` |
| 7 | The volunteer | `hangup` | `ended` | The donor is told `ended` |

If the producer now types `report`, it shows that one donor rang during the appeal, and finished their call.

    appeal 0 calls=0 waiting=0 talking=0 finished=0 abandoned=0 turned-away=0 predicted=0.00 losses=0.00 booked=0 won-back=0 name=Before the first appeal
    appeal 1 calls=1 waiting=0 talking=0 finished=1 abandoned=0 turned-away=0 predicted=0.00 losses=0.00 booked=0 won-back=0 name=The new ward
    end

To end the evening, send the server SIGTERM. Everyone who is still connected is told `closing`.

### Before a real evening
Use random tokens of 16 bytes or more, and put commas between people, as in `ann:TOKEN,bo:TOKEN`. If a token has white space in it or is over 1,000 bytes, the server exits with 2 before it listens. Its message names the variable and the token's owner, and never shows the token.

Connections aren't encrypted, and anyone who can reach the port can fill the line or skew the curve. So put it behind a phone gateway or a TLS proxy that you trust.

Everything is kept in memory, so a restart begins a new evening. **Keep a producer connected while you stop the server,** and save what they're sent, or the booked donors' numbers are lost. Once a shutdown has begun, no booking is granted, and that donor gets `closing`. If the list isn't empty, each producer is sent it, as `ringbacks` gives it, just before `closing`. The log says how many bookings were left, and never their numbers. Stopping can take up to 9 s if a producer is slow to read.

### Options and limits
| Option | Default | What it sets |
|-|-|-|
| `--limit` | 1 | The number of predicted hang-ups above which the short script is used |
| `--max-waiting` | 1000 | New callers are turned away while this many or more are on hold. Up to 10,000 |
| `--patience` | 2m | A first guess at how long donors hold on average |
| `--long-call`, `--short-call` | 2m, 45s | First guesses at how long each script takes |
| `--retry` | 5m | How long a booking waits to be dialed again, from 1s to 1h |

A lone donor never crosses the default limit, so they bring no reserve while a volunteer is on duty. A `--limit` below 1 lets one donor bring a reserve.

Up to 1,000 volunteers may sign in. If the machine's limits on open files and memory can't hold that many calls beside a full line, the server takes fewer volunteers, and logs how many when it starts.

Memory is measured by hand. At the largest sizes, it depends on the order in which people arrive and on how much they send. The peak was about 180 MB resident with callers ringing one at a time, and 335 MB when they all rang at once. A full list of bookings adds about 1 MB, and 1,000 cut-offs beside a full line about 30 MB. It reached 420 MB when every caller sent a line of 60 KB, or a flood of commands. The server budgets 64 KB for each connection, in half of its memory limit. That isn't a cap: a client who floods it and never reads can hold about 180 KB, besides the kernel's buffers. If enough do that to reach the limit, connections are ended and counted as hang-ups. In trials, only those who were flooding were ended.

## The protocol
Each message is a line of UTF-8, and a client's may have up to 1,024 bytes. A line only counts once its ending has arrived. A connection's first line says who is there.

| Who | Sends | Is told |
|-|-|-|
| A donor | `call`, first | `holding PLACE`, and `answered NAME` when their turn comes, which may be at once. If the line is full, `busy` |
| | `ringback PHONE`, while on hold | `booked`, and their connection closes |
| | Nothing, if their volunteer drops | `cut-off`, and then `holding PLACE` or `answered NAME` |
| A volunteer | `volunteer TOKEN`, first | `paused` |
| | `ready`, for each call | `ready` if nobody is holding, and then `call NUMBER long` or `call NUMBER short`. For a ring-back, `dial NUMBER PHONE` |
| | `no-answer`, while dialing | `ended` |
| | `pause` | `paused` |
| | `reserve` | `standing-by`, and `summoned` when they're needed. They accept with `ready` |
| Either | `say TEXT` | Nothing. The other person gets `heard TEXT` |
| | `hangup` | `ended`, as is the other person. A donor's connection then closes |
| A producer | `producer TOKEN`, first | `ok` |
| | `appeal NAME` | `on-air NUMBER`. Donors who ring from then on belong to that appeal |
| | `report` | A row for each appeal, and `end` |
| | `status` | A row with the staffing and each script's predicted losses, and `end` |
| | `curve` | A row for each second of holding in which someone hung up, and `end` |
| | `ringbacks` | A row for each booking on the list, by caller's number, and `end` |

A volunteer sends `ready` after each call, so that late words for one donor can't reach the next.

A donor who drops their connection has hung up. **Volunteers: send `hangup` before you leave.** Otherwise your donor is put back in line, even if their pledge was complete. Whole lines that have reached the server are carried out, in order, before their sender's connection counts as ended. Only `ended` shows that a `hangup` did reach it. A `hangup` takes effect within a second, however much its sender has yet to read, though a client who floods the server without reading is made to wait.

In a report, `predicted` is how many of the appeal's waiting callers are expected to hang up, and `losses` adds those who abandoned or were turned away. In the curve, `holding` is the share of donors who would outlast that second.

A refusal is `error` and a word. The connection stays open after `bad-command`, `too-long`, `in-a-call`, `not-in-a-call`, `not-delivered`, `bad-number`, `already-booked`, `too-many-ringbacks`, `not-dialing` and `too-many-appeals`. It closes after `bad-greeting`, `bad-token`, `try-later`, `too-many-volunteers` and `overloaded`. A shutdown sends `closing`.

## Cut-offs
If a volunteer's connection ends during a call without their `hangup`, the donor is told `cut-off` and stays connected. They're answered at once if a volunteer is ready. Otherwise they hold ahead of everyone who has yet to be answered, even if the line is full, and the others on hold are sent nothing. This can happen any number of times.

A volunteer's connection counts as ended within 30 s of their link dying, whatever they were doing. A break of 5 s or less ends nothing, and nor does silence on a live link. Clients send nothing for this, since it's done with TCP's own probes. A volunteer who stops taking what's sent to them may be dropped as early. There are limits:
- A donor who gives up before the dead link is noticed still shows as finished.
- The server only sees the link as far as a proxy or a gateway, which has to notice its own dead links and close those connections.
- It needs Linux's TCP options. If they can't be set, the server logs that when a volunteer signs in.

A donor who is cut off keeps their number and their appeal, and is waiting in `report` and `status`. They may book a ring-back, or give up and be counted as abandoned. The next volunteer gets a new call, with its script chosen as usual, and the broken call counts toward neither script's mean length.

## Ring-backs
PHONE is an optional `+` and then 7 to 15 digits, and is compared exactly as written. A booking frees the donor's place in line. It's refused with the first of these that applies: `bad-number`, `in-a-call` if they've been answered, `already-booked` if that number is on the list, and `too-many-ringbacks` if 10,000 are.

A booking is due at once. When nobody is on hold, the due booking whose donor rang first goes to the volunteer who has been ready for longest, and never to a reserve. Its `dial` replaces the `ready` reply, or comes within a second of the booking falling due. The volunteer dials on their own phone, and uses the long script. Meanwhile their `say` gets `not-delivered`, and `ready`, `pause` and `reserve` get `in-a-call`.

| If the volunteer | Then |
|-|-|
| Sends `hangup` | The donor was reached, and has finished |
| Sends `no-answer` | That's a miss, and the booking is due again after `--retry`. At the third miss, the donor has abandoned |
| Loses their connection | The booking is due again after `--retry`, with no miss counted |

In `report` and `status`, a booked donor is waiting, or talking while they're dialed. `booked` is how many of the waiting have booked, and a report's `won-back` is how many of the finished were reached by a ring-back. A row of `ringbacks` looks like `ringback 1 appeal=0 missed=0 dialing=no phone=+15550100`.

## How it predicts
A hang-up shows how patient one donor was. Someone who was answered, booked a ring-back or is still holding counts as at risk for as long as they held, and never as a hang-up. Only a donor's first hold counts, so one who gives up after a cut-off isn't on the curve. But they add to predicted losses while they hold, as if they'd begun at the cut-off. The forecast plays the line forward through the volunteers on duty, at the call lengths seen so far, and adds up each caller's chance of giving up before their turn. It doesn't count donors who have yet to ring, or who have booked. A volunteer who's dialing counts as in a long call, but ring-backs don't count toward either script's mean length. Nor does a call that's shorter than a tenth of its script's first guess, such as a test call or a wrong number. NOTES.md has the finer rules.

So that one long hold can't speak for a whole surge, the forecast only goes by the curve up to the end of the last second in which five or more holds were at risk. Beyond that, donors are taken to give up at the average rate, even one who has already held for longer. That rate is the hang-ups over the time held in those same seconds, with `--patience` counted as one more donor. With fewer than five holds in all, the forecast goes by `--patience` alone. Scripts, summonses, `status` and `report` all use this forecast. No hold is forgotten: a later second comes into use as soon as five have reached it, and `curve` shows the whole estimate, however few were at risk.

In a simulated evening of 360 donors and ten volunteers, the long script alone lost 230 of them. Switching scripts lost 151, and with twenty reserves as well, 27.

## What's proved
`stet prove` shows that the following hold, whatever order things happen in.

The proofs are about the server's decisions. They begin once it has read and understood a line, or has noticed that a connection ended. They end when it has drawn up its notices, or has added speech to the listener's queue of unsent lines. They take the time that they're given as right, and trust Stet's libraries to check a token and commit a change. They say nothing of how soon things happen, or of a change that panics, which is dropped whole.

**Every caller is counted exactly once.** Each `call` counts one caller, who is turned away exactly when the line is full. In each appeal, the waiting, talking, finished, abandoned and turned away add up to those who rang. A `hangup`, or the end of a donor's connection, makes only the donor concerned leave. They've abandoned if they were on hold, and finished if they were in a call. Nothing else makes a caller leave, apart from the end of a ring-back.

**Donors are answered in turn.** The donor who is answered is the one on hold who rang first, and nobody holds while a volunteer is ready. A volunteer who is free and sends `ready` gets that donor if there is one, and `pause` and `reserve` do as they say. A summons never takes the reserves on their way above the number on hold.

**Only real hang-ups count against patience.** Each donor's first hold is recorded for as long as it lasted, up to an hour, and it's a hang-up only if they gave up during it. Calls, ring-backs and holds after a cut-off change nothing in that record. The forecast is given the Kaplan-Meier estimate from the record and from those still on their first hold, for exactly the seconds that five or more holds have reached. Its average rate depends only on that curve and `--patience`.

**The short script is chosen exactly when the forecast's losses are over the limit.** A call keeps its script and its volunteer until it ends. Only that volunteer is told of the call, with the right script, and never while they're in another. When a call is timed, it counts toward its script's mean length exactly if it lasted a tenth of the first guess or more, so neither mean falls below that tenth.

**A donor who is cut off is kept.** They go straight back on hold or into a new call, with the same number and appeal, and never hold behind someone who has yet to be answered. Their notices are `cut-off` and then their true place or `answered`. Nobody else moves or is counted as having left, and no donor's connection is marked to be closed.

**No booking is lost.** A well-formed `ringback` is granted exactly when the donor is on hold, the number isn't on the list, the list has room and the server hasn't just been told that it's stopping. Only a donor on the list is told `booked`. They stay on it until they're reached or missed three times, and are never dialed after that. After an earlier miss or a volunteer's drop, they're due again after the retry time.

**Ring-backs take their turn.** One only starts when it's due and nobody is on hold, never with a reserve, and never with two volunteers at once. Each time that they're handed out, none is left due while a volunteer who could dial it is ready.

**Words and numbers stay private.** Speech is queued for the other person in the call, unless they're 16 KB behind or their connection is ending. What's said makes no difference to the line or to what anyone else is sent. A booked number is only written out in a `dial` for the volunteer who has that booking, or in the list for a producer.

**Each connection acts only for itself.** It only becomes a volunteer or a producer with one of that role's tokens. A donor can't take calls, and only a producer can start an appeal or ask for figures. Each command from a donor or a volunteer is carried out for the connection that sent it, and a connection only reads its own queue. When it ends, its own donor or volunteer is disconnected, and nobody else is.

## What's only tested
`stet test --scripts` checks the rest, in three ways.

**The forecast's figures, and the choices that follow from them,** are compared with plain versions over generated evenings, and with simulated queues. That covers the sum that gives the average rate, and the step from the curve to predicted losses. It covers what else the forecast goes by, such as who is on duty, which calls are timed and how long they lasted. It also covers which volunteer gets a call or a booking, which refusal is given, who counts as a reserve, when reserves are summoned and stood down, and the text of every notice and report.

**Everything between the network and those decisions** is tried by running the real server on a simulated network and clock, often with several people acting at once. That covers reading the options, the tokens and each line, carrying out producers' commands, sending each notice, and logging no speech or phone number. It covers all timing, such as timeouts and dialing within a second of `--retry`, and the limits on volunteers, appeals, wrong tokens and connections. It also covers a connection that the server has to stop, that a donor's connection stays open after a cut-off, and what everyone is sent at a shutdown, including the producers' last list.

**What only real sockets can show** is tried by the scripts in test/, which need Python and mostly Linux. They check that a dead link is noticed within 30 s, and that a break of 5 s ends nothing. They check that lines sent just before leaving are carried out, that someone who is behind with their reading can hang up, and that a surge of donors joins the line in the order that they rang. slow/long_silence.sh, which is run by hand, adds five minutes of silence.

One script runs the largest sizes together: 10,000 on hold, 10,000 bookings, 1,000 volunteers and 1,000 appeals. It cuts off all 1,000 calls, which leaves 11,000 on hold, and ends by stopping the server with a full list. A call takes about a millisecond at that size. The script needs about 19,000 open files, and skips itself on a machine with fewer.

## What's checked at run time
The server checks the ranges of the options, each token's size and that it has no white space, and that speech and appeals' names have no control characters. Indexes, sums and lookups that aren't proved safe have guards. If one fails, that ends one connection, or one round of reviewing the reserves or handing out ring-backs.
