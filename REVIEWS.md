# Reviews

## 2027-01-07, after cut-offs (cc75882)
I ran the built server over loopback, and tried:
- Either side closing or resetting just as the other speaks, hangs up or books. Lines that are cut short, slow, overlong or at the limit, and odd speech and phone numbers.
- A volunteer's link going dead, the 60 s timeout and the reserves' timers in real time, and a shutdown with 900 calls under way.
- A random crowd of 178,040 callers with 7,787 cut-offs. `report` and `curve` matched what the donors had been told.
- 10,000 on hold with 10,000 bookings, 1,000 appeals and 900 reserves, 5,000 cut-offs of one donor, and 60 MB of speech in one call. Nothing was slow or lost.

I didn't try running out of memory.

### Bug: a volunteer's `hangup` is sometimes lost if they leave straight after it
**Input.** A donor is in a call with `ann`, and sends `say Twenty dollars`. `ann`'s client hasn't read it yet. 2 ms later, with no pause between these steps, the donor sends `say Goodbye`, `ann` sends `hangup`, and `ann` closes her socket. The donor closes theirs after the next line that they get. It's a race, so repeat it.

**Right answer.** The donor gets `ended`, and has finished. The ticket says that a `hangup` from either side finishes a call, and that a cut-off is an end "without their `hangup`".

**What it did.** In 1,000 tries on an idle server, 76 donors got `cut-off`, and `report` had `finished=924 abandoned=76` and `losses=76.00`. So a donor whose pledge was complete is put back in line, and counted as lost when they leave. In a run where a producer asked for a `report` of 51 appeals just before `say Goodbye`, it was 213 in 1,000.

It never happened in 1,000 tries where `ann` had read the first line, or in 1,000 where she waited for `ended`. README.md tells volunteers to wait for it, but the ticket only asks them to send `hangup`.

### For the owner to decide
1. **How long may a donor be left with a volunteer whose link has gone dead?** NOTES.md says that silence never ends a call, and nothing sets a time for this. I made `ann`'s socket drop every packet, as lost Wi-Fi would, while `bo` was ready. A donor who said nothing got `cut-off` after 193 s. One who said `hello?` got it after 939 s, nearly 16 minutes, and no error before that. If `ann` was only ready when her link died, the next donor got `answered ann`, and then nothing for 943 s. A donor who gave up after 30 s was counted as `finished=1`, with `losses=0.00`, which is the unseen loss that the ticket describes. A gateway that closes dead links quickly would prevent it.
2. **Words meant for one volunteer can reach the next** (open in NOTES.md). `ann` dropped while `bo` was ready, and the donor sent `say my card is 4111` before reading `cut-off`. `bo` heard it.
3. **A donor who is cut off and books goes behind new callers** (open in NOTES.md). Donor 1 was cut off and booked, donor 2 rang, and the next `ready` got `call 2 long`. The ticket says that they never wait behind someone who has yet to be answered, but no ring-back may start while anyone holds.
4. **A donor who is partway through an overlong line isn't told of a cut-off** (a rule in NOTES.md). After 2,000 bytes with no line ending, they got neither `cut-off` nor `answered bo` until they ended the line, though `bo` already had their call.
