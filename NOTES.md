# Notes

## Open questions
SPEC.md is a brief, so these were decided without the owner.
- **What is "the limit"?** It's taken to be a number of callers: how many of those now on hold are expected to hang up if every call gets the long script. "Cross" means strictly more.
- **Which comes first, the short script or the reserves?** The short script. Reserves are summoned when that isn't enough.
- **Should anything survive a restart?** Nothing does, since the brief doesn't ask for it.

## Rules that must always hold
1. Every caller is counted exactly once, as waiting, talking, finished, abandoned or turned away.
2. A donor who was answered is never treated as a hang-up when patience is estimated, however the call ends.
3. The short script is chosen only when predicted losses cross the limit.
4. A call's script never changes before the call ends.
5. Donors are answered in the order that they rang, and nobody holds while a volunteer is ready.
6. What's said in a call reaches the other person in that call, and nobody else.
7. Only a volunteer can take calls, and only a producer can start an appeal or see the figures.
