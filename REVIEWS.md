# Reviews

## 2027-01-08, of 8d4225f

Bugs 1 and 4 have since been fixed, and changes of priority are now paced, so the floods of them below are refused.

Tried on the built relay, over TCP:
- 529,000 random dials, hang-ups and changes of capacity and priority, with the rates, warnings and history checked independently. No link was overfilled, no refusal changed anything, and no suspended call could have been spared on its own.
- Most of the ticket's cases, the quotas' edges, odd numbers and text, cut and overlong lines, strangers, callers who dial or answer at once, and the timeouts.
- Restarts after signals and during a long step, a second relay on the same data, a disk that refuses writes, and data that's cut short, replaced in use or reached through a link. Nothing that `HISTORY` had shown was lost silently.
- Floods against a slow reader, and up to 72,000 calls.

Below, center and shelter are listed with 64, and depot with 48 and priority 2, as in sites.json. In the floods, center reads 8,000 bytes a second, which is its link's capacity, through an 8 KB receive buffer, and keeps sending `PING`.

### Bugs, worst first

1. **One lesser site can make a running urgent call's words 50 seconds late, and get them refused.**
   - Input: shelter sends `DIAL center 4 56 56`, depot sends `DIAL center 1 1 1`, and center answers both. For five minutes, shelter sends a 648-byte `SAY` line ten times a second, which is 52 kbit/s. Ten times a second, depot alternates `PRIORITY 2 2` and `PRIORITY 2 1` until it's refused.
   - Right: shelter's words are accepted, and arrive within a few seconds. README.md says that such a reader falls only a fixed amount behind on one site's notices, and that notices don't get a speaker refused. None of its cases of late words applies.
   - Seen: the words were 10 s late after 30 s, 32 s late after two minutes, and 50 s late after four. 574 of the 3,030 lines were refused. With depot quiet, none was late or refused. Rule 9 holds to the letter, since the notices alone would fit the link.

2. **A caller who is 8 MB behind isn't disconnected until they've read it all, and can do nothing meanwhile.**
   - Input: depot sends `DIAL center 1 1 1`, shelter sends `DIAL center 4 32 32`, and center answers both. An operator sends `CAPACITY shelter 0`. Depot alternates `PRIORITY 1 2` and `PRIORITY 1 1`, 1,200,000 times in all, which takes 5 s. The operator sends `CAPACITY shelter 64`, and center sends `DIAL shelter 5 8 8`.
   - Right: center is disconnected during the flood, as NOTES.md says, so shelter gets `ENDED 2 disconnected` and center can sign in again.
   - Seen: five minutes later, center was still connected, and its calls still held their rates. Shelter's `SAY` got `too_fast`, and center's priority-5 dial hadn't been run. Once center was allowed to read at full speed, that stale dial rang, and `BYE too_slow` came after 12 MB. At its link's capacity, that's 25 minutes.

3. **Two equal calls are disturbed where one would do.**
   - Input: shelter sends `DIAL center 1 48 16`, depot sends `DIAL center 1 16 16`, and clinic (listed with 64) sends `DIAL center 5 48 48`.
   - Right: only call 1 is suspended, which frees all 48. SPEC.md asks for the least disruption, and NOTES.md says "Among equals, as few calls as possible are disturbed". The relay does just that if the first two dials are swapped.
   - Seen: `SLOWED 1 16` and `SUSPENDED 2 0`. `CAPACITY center 16` in place of the last dial does the same. At least 164 of 40,028 random displacing dials were like this.

4. **Of two calls that are alike, the older is displaced if it has the same two ends as the urgent one.**
   - Input: shelter sends `DIAL center 1 32 32`, depot sends the same, and shelter (allowed 5 here) sends `DIAL center 5 32 32`.
   - Right: call 2 is suspended. Only center's link is short, the two have the same priority and rates, and NOTES.md says "of two that are alike, the newer one is". If "alike" also means the same ends, NOTES.md should say so.
   - Seen: `SUSPENDED 1 0 BY 3 shelter center 5`. Slowing picks the older call too. If clinic dials the urgent call, call 2 goes.

### Known gaps that could hurt, for the owner to decide

README.md or NOTES.md names each of these, and each was seen.
- **A routine site can make an urgent call ring out unheard.** With no urgent call running, depot sent 50,000 `PRIORITY` changes in 0.3 s. Shelter's `DIAL center 4 32 32` then ended with `no_answer`, and its `RING` reached center after 81 s.
- **A suspended urgent call has no protection from notices.** After the same flood during a fade, its `RESUMED` and its first words were 81 s late. The larger flood in bug 2 ended it, though "a change of priority ends no call".
- **A notice counts once, however many callers get it.** With eight callers at center and a priority-4 call running, depot's changes to one ringing call sent a steady 256 kbit/s to that 64 kbit/s site.
- **Several sites can flood together.** Eight made an urgent call's short lines 215 s late within five minutes.
- **A lowered call keeps what it took.** After `DIAL center 4 64 8`, another site's `DIAL center 5 56 56` and its `PRIORITY 2 1`, the priority-4 call stays at 8, and the priority-1 call at 56.
- **A call can stay slowed while its equal resumes in that room.** One at priority 3 went from 32 to 28, and was told that a priority-5 dial did it, though its only full link was one that the dial didn't cross.
- **Rule 10's exception ignores changes of priority.** One site's raised call suspended 1,536 others. It ended together with an older call from another site, which had disturbed nobody, when their answerer left. That other site's next dial got `too_fast`.
- **A long step stops everyone.** One `PRIORITY` took 0.1 s with 2,000 calls, 5 s with 20,000, and 183 s with 72,000.
- **An operator's flood loses history.** 300 changes at once, with 1,280 calls, lost 114,299 of 384,300 entries.
- **A crash can undo a `CAPACITY` that got `OK`.** After an immediate SIGKILL or SIGHUP, the link restarted at its full capacity.

## 2027-01-08, of 35ca6c0

Bugs 1 to 4 have since been fixed.

The code is the same as in the review above, so this one looked elsewhere. Tried on the built relay, over TCP:
- 431,000 random steps, judged by NOTES.md's rules on who is slowed, resumed and sped up first, on growth into owed room, and on which cause is named. Small boards were compared with every set that could have been suspended. Bugs 2 and 3 came from this. The order of restoring held, and no call grew into owed room.
- Speech against a hearer who is slow or has stopped, both ends talking at their full rate, 250 speakers at once, redialing for a fresh allowance, and other scripts and emoji.
- Half-sent lines while words arrive, a half-closed connection, words during a shutdown, and the timeouts during a five-minute step. Nobody who kept sending `PING` was dropped in that step.
- 255 callers at one site flooding listings, typos or refused dials. Another site's `PING` never took over 9 ms, and no entry was lost.
- A history of 6 million entries, killed and read back. It restarted in 0.1 s, and had no gap.
- Odd tokens and sites files, and the longest names.

The sites are those of sites.json, with clinic listed at 64 and priority 5 where it's named. Every call is answered unless it says otherwise. A slow reader has an 8 KB receive buffer, and keeps sending `PING`.

### Bugs, worst first

1. **A speaker isn't held back when the hearer is 64 KB behind, so routine talk can make an urgent call ring out unheard.** It takes no flood.
   - Input: depot sends `DIAL center 1 48 16`, and then five 1,000-byte lines a second, which is within its rate. Center reads 2,000 bytes a second, as if its link had faded to 16. After two minutes depot stops, an operator sends `CAPACITY center 16`, and shelter sends `DIAL center 4 16 16`. Center answers as soon as it sees the `RING`.
   - Right: depot gets `too_fast` once center is about 64 KB behind, as NOTES.md says. The `RING` then arrives within about 40 s, in time to be answered.
   - Seen: all 600 lines got `OK`, which left center 360 KB behind. Shelter got `ENDED 2 no_answer`, and the `RING` reached center three minutes after the dial. It was the same with 1,400-byte TCP segments.
   - Also seen: a hearer who read nothing at all, with default buffers, was still connected after 500 s, where NOTES.md says a minute. Their speaker had got `OK` for all 3.8 MB, and no warning.

2. **A priority-5 call loses half its rate to a priority-2 call, and doesn't get it back when the fade ends.**
   - Input: center sends `DIAL depot 5 32 8`, and depot sends `DIAL center 2 16 16`. Shelter sends `DIAL depot 4 16 16`, which suspends call 2, and then `DIAL center 1 32 32`. Center sends `CAPACITY center 48`, and then `CAPACITY center 64`.
   - Right: the fade either slows call 1 and leaves call 4 running, or suspends call 4 and leaves call 1 alone. Each is enough, and either way call 1 ends at 32. SPEC.md says that a call is never displaced by one of lower priority, and rule 2 says so of a step's net effect.
   - Seen: it does both, with `SLOWED 1 16 BY LINK center`, `RESUMED 2 16` and `SUSPENDED 4 0 BY 2 depot center 2`. The link that's blamed then has 16 free, and what holds call 1 down is call 2, on depot's link. After the fade, calls 2 and 4 have their full rates, and call 1 stays at 16.
   - A dial does it too: make call 1 priority 4, and replace the fade with clinic's `DIAL center 5 16 16` and its hang-up. The review above saw this between equals, which NOTES.md allows. README.md also allows a lesser call to resume where a call was slowed to spare another, but here nobody is spared.

3. **25 calls are suspended where one would do.**
   - Input: shelter sends `DIAL center 2 8 8`, and depot sends `DIAL center 2 32 32`. Shelter sends `DIAL center 1 1 1` 24 times, and then `DIAL center 4 32 32`.
   - Right: only call 2 is suspended. Only center's link is short, and one priority-2 call has to go either way. SPEC.md asks for the least disruption and a small set. The relay does just that if clinic makes the last dial.
   - Seen: call 1 and all 24 routine calls are suspended, whichever of the first two dials comes first. README.md admits that the set may not be the smallest across priorities. This resembles bug 4 above, which only picked the wrong one of two.

4. **A shutdown drops words that got `OK`, though the hearer is reading.** The window is short.
   - Input: shelter sends `DIAL center 4 64 64`, waits a second, and sends 500 lines of `SAY 1 hello` at once, which its allowance covers. The relay gets SIGTERM a millisecond later.
   - Right: each line is refused or is heard before `BYE shutdown`. NOTES.md says that words that are accepted still arrive.
   - Seen: words were lost in 40 of 40 runs. In the first, 330 lines got `OK`, and center heard 139. With a single line, none was lost in 150 runs.

5. **The relay starts with a token that can never sign in.** This is minor.
   - Input: center's token in TOKENS is `center correct horse battery staple`, and center sends `HELLO center` with it.
   - Right: center signs in, or the relay refuses to start and says why, as it does for a site with no token.
   - Seen: it starts with no warning about the token, and center gets `BYE hello_first`.

### Gaps that could hurt, for the owner to decide

Each was seen, and none is in the list above.
- **A link that's down for two minutes ends its calls.** Its callers can't send `PING` over it. After `CAPACITY shelter 0` and silence from shelter, its suspended priority-4 call got `ENDED 1 disconnected` at 120 s. Rule 11 holds only to the letter.
- **Replies aren't counted in any rate.** Both ends of a 64 kbit/s call talked at that rate, and read at their links' capacity. After five minutes their words were 5 s late with 160-byte lines, and 21 s late with 40-byte lines, and still falling behind.
- **Each new call brings a free line.** Eight callers at depot kept dialing at a rate of 1, saying 1,000 bytes and hanging up. They sent 12 kbit/s where they held at most 8, and a priority-4 call's words stayed 5 s late.
- **One step can be over 8 MB of notices.** With 64-byte site names, a priority-5 dial suspended 54,272 calls. Their answerer, who was reading at full speed, got `BYE too_slow` and never the `RING`, and all those calls ended.
- **A long step uses up a ringing call's minute.** During a 324 s step with 76,800 calls, a priority-5 call between two other sites was answered 2 s after its dial. It got `no_such_call` and `no_answer`.
- **Right-to-left text can be refused.** Hebrew with U+200F, or Arabic between U+2067 and U+2069, gets `ERR syntax`. README.md mentions only control characters.
