# Telethon Patience Line

A waiting line for a telethon's donors, served over TCP. It pairs donors with volunteers and carries their conversations. It learns how long donors will hold, by the Kaplan-Meier method, and predicts how many of those in line will hang up. When that's over a limit, new calls get the short script, and if that isn't enough, it summons reserve volunteers. Producers see each appeal's estimated losses.

## Running it
Build it with `stet build`, and start it with a token for each volunteer and producer. Use random tokens of at least 16 bytes.

    export VOLUNTEER_TOKENS=ann:ann-0123456789abcdef PRODUCER_TOKENS=pat:pat-0123456789abcdef
    tmp/main --listen 127.0.0.1:7000

Then connect from three terminals, with `nc 127.0.0.1 7000` or the like. You type the lines marked `>`.

    A donor                  A volunteer
    > call                   > volunteer ann-0123456789abcdef
    holding 1                paused
                             > ready
    answered ann             call 1 long
    > say Twenty dollars     heard Twenty dollars
                             > hangup
    ended                    ended

    A producer
    > producer pat-0123456789abcdef
    ok
    > report
    appeal 0 calls=1 waiting=0 talking=0 finished=1 abandoned=0 turned-away=0 predicted=0.00 losses=0.00 name=Before the first appeal
    end

| Option | Default | What it sets |
|-|-|-|
| `--limit` | 1 | The number of predicted hang-ups above which the short script is used |
| `--max-waiting` | 1000 | How many may hold, up to 10,000. Further callers are turned away |
| `--patience` | 2m | A first guess at how long donors hold on average |
| `--long-call`, `--short-call` | 2m, 45s | First guesses at how long each script takes |

Everything is kept in memory, so a restart begins a new evening. Connections aren't encrypted, and anyone who can reach the port can fill the line or skew the curve. So put it behind a phone gateway or a TLS proxy that you trust.

## The protocol
Each message is a line of UTF-8, and a client's may have up to 1,024 bytes. The first says who is there.

| Who | Sends | Is told |
|-|-|-|
| A donor | `call`, first | `holding PLACE`, and `answered NAME` when their turn comes, which may be at once. If the line is full, `busy` |
| A volunteer | `volunteer TOKEN`, first | `paused` |
| | `ready`, for each call | `ready` if nobody is holding, and then `call NUMBER long` or `call NUMBER short` |
| | `pause` | `paused` |
| | `reserve` | `standing-by`, and `summoned` when they're needed. They accept with `ready` |
| Either | `say TEXT` | Nothing. The other person gets `heard TEXT` |
| | `hangup` | `ended`, as is the other person. A donor's connection then closes |
| A producer | `producer TOKEN`, first | `ok` |
| | `appeal NAME` | `on-air NUMBER`. Donors who ring from then on belong to that appeal |
| | `report` | A row for each appeal, and `end` |
| | `status` | A row with the staffing and each script's predicted losses, and `end` |
| | `curve` | A row for each second of holding in which someone hung up, and `end` |

Dropping the connection is the same as hanging up. In a report, `predicted` is how many of the appeal's waiting callers are expected to hang up, and `losses` adds those who abandoned or were turned away. In the curve, `holding` is the share of donors who would outlast that second.

A refusal is `error` and a word. The connection stays open after `bad-command`, `too-long`, `in-a-call`, `not-in-a-call`, `not-delivered` and `too-many-appeals`. It closes after `bad-greeting`, `bad-token`, `try-later`, `too-many-volunteers` and `overloaded`. A shutdown sends `closing`.

## How it predicts
A hang-up shows how patient one donor was. Someone who was answered, or is still holding, counts as at risk for as long as they held, and never as a hang-up. The forecast plays the line forward through the volunteers on duty, at the call lengths seen so far, and adds up each caller's chance of giving up before their turn. It doesn't count donors who have yet to ring. NOTES.md has the finer rules.

In a simulated evening of 360 donors and ten volunteers, the long script alone lost 230 of them. Switching scripts lost 151, and with twenty reserves as well, 30.

## What's proved
These hold for the line's own state, whatever order things happen in.
- In each appeal, the waiting, talking, finished, abandoned and turned away add up to those who rang, and no caller is both waiting and talking. One who leaves while on hold has abandoned, and one who leaves after being answered has finished.
- The record of patience has as many hang-ups as there are callers who abandoned, and the end of a call changes nothing in it. The curve never rises, and only falls in a second in which a hang-up was recorded. The function that works it out follows the Kaplan-Meier formula for the counts that it's given, rounded up to a billionth.
- A new call gets the short script exactly when the forecast's losses are over the limit, and that's the script in the volunteer's notice. A call keeps its script and its volunteer until it ends.
- The caller who is answered is the one who rang first. Nobody holds while a volunteer is ready, and a caller is only turned away when the line is full.
- A caller and a volunteer always agree that they're talking to each other, and the relay only addresses speech to the speaker's partner.

## What's only tested
- That the forecast's losses are accurate, and that it's given the right holds and volunteers. It's compared with simulated queues, and the curve with a textbook's sample and with simulated donors.
- The counts that go into the curve: that each hold is under the right second, and that those still holding are at risk.
- When reserves are summoned and stood down.
- Tokens and roles, parsing, the text of notices and reports, and that each notice reaches its connection.
- That a connection's end is always accounted for, even when several people act at once.
- The largest sizes together: 10,000 on hold, 1,000 volunteers and 1,000 appeals. The server then takes about 170 MB, and a millisecond for each call.
