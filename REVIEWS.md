# Reviews

## 2027-01-08, of 8d4225f

Tried on the built relay, over TCP:
- 529,000 random dials, hang-ups and changes of capacity and priority, with the rates, warnings and history checked independently. No link was overfilled, no refusal changed anything, and no suspended call could have been spared on its own.
- Most of the ticket's cases, the quotas' edges, odd numbers and text, cut and overlong lines, strangers, callers who dial or answer at once, and the timeouts.
- Restarts after signals and during a long step, a second relay on the same data, a disk that refuses writes, and data that's cut short, replaced in use or reached through a link. Nothing that `HISTORY` had shown was lost silently.
- Floods against a slow reader, and up to 72,000 calls.

Below, center and shelter are listed with 64, and depot with 48 and priority 2, as in sites.json. In the floods, center reads 8,000 bytes a second, which is its link's capacity, through an 8 KB receive buffer, and keeps sending `PING`.

### Bugs, worst first

1. **One lesser site can make a running urgent call's words 50 seconds late, and get them refused.**
   - Input: shelter sends `DIAL center 4 56 56`, depot sends `DIAL center 1 1 1`, and center answers both. For five minutes, shelter sends a 648-byte `SAY` line ten times a second, which is 52 kbit/s. Ten times a second, depot alternates `PRIORITY 2 2` and `PRIORITY 2 1` until it's refused.
   - Right: shelter's words are accepted, and arrive within a few seconds. README.md says that such a reader falls only a fixed amount behind on one site's notices, and that notices don't get a speaker refused. None of its cases of late words applies.
   - Seen: the words were 10 s late after 30 s, 32 s late after two minutes, and 50 s late after four. 574 of the 3,030 lines were refused. With depot quiet, none was late or refused. Rule 9 holds to the letter, since the notices alone would fit the link.

2. **A caller who is 8 MB behind isn't disconnected until they've read it all, and can do nothing meanwhile.**
   - Input: depot sends `DIAL center 1 1 1`, shelter sends `DIAL center 4 32 32`, and center answers both. An operator sends `CAPACITY shelter 0`. Depot alternates `PRIORITY 1 2` and `PRIORITY 1 1`, 1,200,000 times in all, which takes 5 s. The operator sends `CAPACITY shelter 64`, and center sends `DIAL shelter 5 8 8`.
   - Right: center is disconnected during the flood, as NOTES.md says, so shelter gets `ENDED 2 disconnected` and center can sign in again.
   - Seen: five minutes later, center was still connected, and its calls still held their rates. Shelter's `SAY` got `too_fast`, and center's priority-5 dial hadn't been run. Once center was allowed to read at full speed, that stale dial rang, and `BYE too_slow` came after 12 MB. At its link's capacity, that's 25 minutes.

3. **Two equal calls are disturbed where one would do.**
   - Input: shelter sends `DIAL center 1 48 16`, depot sends `DIAL center 1 16 16`, and clinic (listed with 64) sends `DIAL center 5 48 48`.
   - Right: only call 1 is suspended, which frees all 48. SPEC.md asks for the least disruption, and NOTES.md says "Among equals, as few calls as possible are disturbed". The relay does just that if the first two dials are swapped.
   - Seen: `SLOWED 1 16` and `SUSPENDED 2 0`. `CAPACITY center 16` in place of the last dial does the same. At least 164 of 40,028 random displacing dials were like this.

4. **Of two calls that are alike, the older is displaced if it has the same two ends as the urgent one.**
   - Input: shelter sends `DIAL center 1 32 32`, depot sends the same, and shelter (allowed 5 here) sends `DIAL center 5 32 32`.
   - Right: call 2 is suspended. Only center's link is short, the two have the same priority and rates, and NOTES.md says "of two that are alike, the newer one is". If "alike" also means the same ends, NOTES.md should say so.
   - Seen: `SUSPENDED 1 0 BY 3 shelter center 5`. Slowing picks the older call too. If clinic dials the urgent call, call 2 goes.

### Known gaps that could hurt, for the owner to decide

README.md or NOTES.md names each of these, and each was seen.
- **A routine site can make an urgent call ring out unheard.** With no urgent call running, depot sent 50,000 `PRIORITY` changes in 0.3 s. Shelter's `DIAL center 4 32 32` then ended with `no_answer`, and its `RING` reached center after 81 s.
- **A suspended urgent call has no protection from notices.** After the same flood during a fade, its `RESUMED` and its first words were 81 s late. The larger flood in bug 2 ended it, though "a change of priority ends no call".
- **A notice counts once, however many callers get it.** With eight callers at center and a priority-4 call running, depot's changes to one ringing call sent a steady 256 kbit/s to that 64 kbit/s site.
- **Several sites can flood together.** Eight made an urgent call's short lines 215 s late within five minutes.
- **A lowered call keeps what it took.** After `DIAL center 4 64 8`, another site's `DIAL center 5 56 56` and its `PRIORITY 2 1`, the priority-4 call stays at 8, and the priority-1 call at 56.
- **A call can stay slowed while its equal resumes in that room.** One at priority 3 went from 32 to 28, and was told that a priority-5 dial did it, though its only full link was one that the dial didn't cross.
- **Rule 10's exception ignores changes of priority.** One site's raised call suspended 1,536 others. It ended together with an older call from another site, which had disturbed nobody, when their answerer left. That other site's next dial got `too_fast`.
- **A long step stops everyone.** One `PRIORITY` took 0.1 s with 2,000 calls, 5 s with 20,000, and 183 s with 72,000.
- **An operator's flood loses history.** 300 changes at once, with 1,280 calls, lost 114,299 of 384,300 entries.
- **A crash can undo a `CAPACITY` that got `OK`.** After an immediate SIGKILL or SIGHUP, the link restarted at its full capacity.
