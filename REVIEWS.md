# Reviews

## 2027-01-07, after cut-offs (cc75882)
I ran the built server over loopback, and tried:
- Either side closing or resetting just as the other speaks, hangs up or books. Lines that are cut short, slow, overlong or at the limit, and odd speech and phone numbers.
- A volunteer's link going dead, the 60 s timeout and the reserves' timers in real time, and a shutdown with 900 calls under way.
- A random crowd of 178,040 callers with 7,787 cut-offs. `report` and `curve` matched what the donors had been told.
- 10,000 on hold with 10,000 bookings, 1,000 appeals and 900 reserves, 5,000 cut-offs of one donor, and 60 MB of speech in one call. Nothing was slow or lost.

I didn't try running out of memory.

### Bug: a volunteer's `hangup` is sometimes lost if they leave straight after it
**Input.** A donor is in a call with `ann`, and sends `say Twenty dollars`. `ann`'s client hasn't read it yet. 2 ms later, with no pause between these steps, the donor sends `say Goodbye`, `ann` sends `hangup`, and `ann` closes her socket. The donor closes theirs after the next line that they get. It's a race, so repeat it.

**Right answer.** The donor gets `ended`, and has finished. The ticket says that a `hangup` from either side finishes a call, and that a cut-off is an end "without their `hangup`".

**What it did.** In 1,000 tries on an idle server, 76 donors got `cut-off`, and `report` had `finished=924 abandoned=76` and `losses=76.00`. So a donor whose pledge was complete is put back in line, and counted as lost when they leave. In a run where a producer asked for a `report` of 51 appeals just before `say Goodbye`, it was 213 in 1,000.

It never happened in 1,000 tries where `ann` had read the first line, or in 1,000 where she waited for `ended`. README.md tells volunteers to wait for it, but the ticket only asks them to send `hangup`.

### For the owner to decide
1. **How long may a donor be left with a volunteer whose link has gone dead?** NOTES.md says that silence never ends a call, and nothing sets a time for this. I made `ann`'s socket drop every packet, as lost Wi-Fi would, while `bo` was ready. A donor who said nothing got `cut-off` after 193 s. One who said `hello?` got it after 939 s, nearly 16 minutes, and no error before that. If `ann` was only ready when her link died, the next donor got `answered ann`, and then nothing for 943 s. A donor who gave up after 30 s was counted as `finished=1`, with `losses=0.00`, which is the unseen loss that the ticket describes. A gateway that closes dead links quickly would prevent it.
2. **Words meant for one volunteer can reach the next** (open in NOTES.md). `ann` dropped while `bo` was ready, and the donor sent `say my card is 4111` before reading `cut-off`. `bo` heard it.
3. **A donor who is cut off and books goes behind new callers** (open in NOTES.md). Donor 1 was cut off and booked, donor 2 rang, and the next `ready` got `call 2 long`. The ticket says that they never wait behind someone who has yet to be answered, but no ring-back may start while anyone holds.
4. **A donor who is partway through an overlong line isn't told of a cut-off** (a rule in NOTES.md). After 2,000 bytes with no line ending, they got neither `cut-off` nor `answered bo` until they ended the line, though `bo` already had their call.

## 2027-01-07, a second look (bfcc944)
The code hasn't changed since the review above, so its bug and questions still stand. I ran the built server over loopback, and tried what that review didn't:
- 25 settings of the tokens, odd values for the options, and speech in other scripts.
- Floods under a memory limit of 16 to 200 MB, with other people talking, ringing and booking meanwhile. In one run, 31 of those who were flooding were dropped. Nobody else was, and the counts were right.
- Listeners who read slowly, donors who book and leave without reading, and saving 10,000 bookings over a half-closed connection.
- A burst of 12,000 calls, which were all held in order or turned away, and then 7,000 hang-ups at once.
- The forecast after test calls and misdials, stopping the server during a booking, and restarting it on the same port.

### Bug: a volunteer who is behind with their reading can't hang up
**Input.** `ann` is in a call, and `bo` is ready. `ann`'s client reads 100 bytes each second throughout, and never closes. For 6 s, the donor sends `say` and 1,000 letters every millisecond. About 420 of those lines are accepted, and the rest are refused. At 8 s, `ann` sends `hangup`.

**Right answer.** The donor gets `ended` at once, and has finished. The ticket says that a `hangup` from either side finishes a call. NOTES.md lets the server drop a client who blocks its writes for 60 s, but her `hangup` came long before that.

**What it did.** In 3 tries of 3, `report` still had `talking=1` 30 s after the `hangup`. At 60 s the donor got `cut-off` and `answered bo`, and `bo` got `call 1 long`. So the caller whom `ann` hung up on went straight to the next volunteer.

When she read 1,000 bytes a second, the `hangup` took 40 s or more in 5 tries of 5, and was lost in a run with a faster flood. At 10,000 bytes a second it took about 1 s. It needs a flood, which the gateway is trusted to stop, so it's less likely than the bug above.

### For the owner to decide
1. **Should test calls and wrong numbers count toward a script's length?** They can hide a surge, as one long hold once did. With two volunteers ready and five reserves, five donors rang. `status` had `script=short` and `long-losses=2.00`, and a reserve was summoned. After 20 test calls that were each answered and ended at once, the same surge gave `script=long`, `long-losses=0.65` and `long-seconds=24`, and nobody was summoned. The short script then also seems the slower one, and is still chosen: ten donors gave `script=short`, with `long-losses=2.65` and `short-losses=3.37`.
2. **Should donors who are lost one at a time bring a reserve?** At the default limit of 1, a lone donor can never cross it. With one volunteer in a call and a reserve standing by, ten donors each rang, held for 3 s and gave up. `status` had `long-losses=1.00` for the last, `report` had `abandoned=10`, and the reserve was never summoned. This follows the rules in NOTES.md.
3. **How is the list of ring-backs to be saved without losing any?** README.md says to save it before stopping, but nothing stops new bookings in between. I saved an empty list and sent SIGTERM while a donor was partway through a `ringback` line. They finished it 0.3 s later and got `booked`, and the server exited with 0 and no warning.
4. **Should one token be allowed in both roles?** With `ann`'s token in `PRODUCER_TOKENS` too, the server started without a word, and that token could read `ringbacks`. A token that's repeated within one variable is refused.
