# Notes

## Rules that always hold
They hold for the net effect of each *step*: a dial, a hang-up, or a change of capacity or priority, with all that it sets off.
1. The rates granted on a link never add up to more than the capacity that it has now.
2. My call is never slowed or suspended for one of equal or lower priority.
3. Nobody is disturbed unless the new call then fits, and a call is never told that the links are busy while lesser calls hold the room it needs.
4. My call is suspended only if slowing wasn't enough, or clashes with rule 9, and never if it could have been spared on its own.
5. While my call runs, it has at least its minimum rate and at most its preferred one.
6. My call gets its place back as soon as lesser calls can make room, and its rate as soon as there's free room.
7. If my call is displaced, I'm told, and the record says by whom, or by which link.
8. A call of my priority or less that's dialed while I'm displaced takes none of the room that I'm owed, except to reach its minimum.
9. My call is never slowed in a step that resumes a lesser call in room that mine could have kept.
10. A change of capacity or priority never ends my call.
11. If nobody was displaced, and links fade and come back to what they were, with no call dialed or ended meanwhile, every call has its old rate again.
12. The priority of a call that I dialed changes only when I ask, and never to more than my site may dial at.
13. One site's dials at a lesser priority, or changes to one, can't keep sending notices to my running call's link faster than it can carry them. My own dial is never refused for the notices of another site or another priority, except when several calls end together (see "Counts of notices").
14. A speaker is held back once I'm 64 KB behind on words of their priority and above.
15. If my words got `OK`, a hearer who keeps up gets them, even in a shutdown.

## Other rules

### Giving way
- **Only for a minimum.** A call disturbs others only for its minimum, and nobody is slowed just so that another call can speed up. So a call that's lowered keeps its rate until a more urgent one needs it for a minimum, even if a slowed call is owed that room.
- **Who is slowed.** The lowest priority is slowed first, down to its minimums, before the next is touched. Among equals, as few calls as possible are slowed. Of two that are alike, the newer gives way.
- **Who is suspended.** If only one link is short, and no other call resumes, as few calls as possible are suspended of the highest priority, then of the next, and so on, whichever site dialed. A call is never suspended to spare lesser ones, however many, but a lesser call keeps running if suspending it too wouldn't have helped.
- **Sparing.** Room that's freed during a step goes first to the calls that the step has slowed or suspended. If only some can be spared by slowing others, the most urgent are, and then the smallest. Only calls below the least urgent *starter* that outranks the spared call are slowed for it. A starter is a call that starts or resumes on its link in that step, and a fall in that link's capacity counts as one that's more urgent than any call.
- **Keeping a rate.** A slowed call *could have kept* room if a lesser call resumed on one of its links, and both would have room were no lesser call resumed or above its minimum. It then keeps its rate, even where slowing it a little would spare one more call, and the waiting call goes on waiting. Only calls that every such waiting call outranks are suspended for that, so it stays slowed for the others. For the rest of that step, neither it nor a more urgent call on the same link is slowed to spare a lesser one, though an equal may be. A call may stay slowed while its equal resumes.

### Getting room
- **A new call's rate.** On each of its links, take the room that's free for it, and subtract all that's owed there to calls of its own priority or above. It gets the smaller amount, but at least its minimum and at most its preferred rate. Later, it grows only into room that no displaced call is owed.
- **Resuming.** Returning room resumes suspended calls before it speeds up slowed ones. Each goes by priority, and then by age. A suspended call has the rights of a new one, so it slows or suspends lesser calls in order to resume, even in the step in which a change of priority puts it above them. It waits for as long as its callers stay on the line.

### What callers are told
- **Warnings.** Callers and the history get only the net effect of each step. A warning is sent in the step that slows or suspends the call, so it gives no time to finish.
- **Which cause is named.** If two calls that start in one step both leave a third short, the less urgent is named, and among equals the newer. If a fall in capacity and a call that resumes both do, a suspended call is told `BY LINK` if it wouldn't fit on that link even had nobody resumed. Otherwise the resuming call is named.
- **Signing in late.** A caller who signs in while a call is ringing gets its `RING` with the rate that it has then, which is 0 if it's suspended.
- **Which refusal.** A `PRIORITY` with several faults gets the first of `syntax`, `bad_priority`, `no_such_call`, `not_allowed`, `too_many_calls` and `too_fast`. A `CAPACITY` gets the first of `syntax`, `not_allowed`, `no_such_site` and `bad_rate`. A `DIAL` gets any other refusal before `too_fast`, `too_many_calls` or `busy`. A number too large for 64 bits is malformed.
- **Asking for no change.** A `PRIORITY` or `CAPACITY` that asks for what's already so gets `OK`, and sends no notice.
- **Listings.** Every signed-in caller can list all the links, calls and history.

### Holding back floods
- **Paces.** Each site has three allowances at each priority, and a command that finds one spent gets `too_fast`. None makes it wait more than a fifth of a second. Refused commands, and asking for the priority that a call already has, don't count.
  - It may dial 256 calls at once, and then five a second. A dial that alters more than 32 rates counts as several, in proportion, and each rate that's altered by a change to that priority counts as a 32nd of a dial.
  - It may change calls to that priority 256 times at once, and then five times a second, whether or not that alters a rate.
  - Those dials and changes may alter about 8,192 rates at once, and then 160 a second. This holds back only a change of priority that would alter a rate.
- **Counts of notices.** There's a count for each dialing site, priority and link. While one is over 16,384 bytes, and its link has a running call of higher priority, answered or not, that site's dials at that priority and changes to it get `too_fast`. A call that's being lowered isn't counted as more urgent than itself.
  - It holds the bytes of the notices that those dials and changes, and those calls' endings, send over that link, newlines included. What an `ANSWER`, a sign-in or a change of capacity sends isn't counted.
  - When several calls end together, each `ENDED` counts for its own call. The other notices all count for the call whose dial altered the most rates, and among equals the oldest.
  - It drains at a quarter of the capacity that its link has at each moment, down to zero. It has no upper limit, and grows even while the link has no more urgent call.
- **Being behind on words.** A hearer is behind on all the words that their machine hasn't acknowledged, though up to 4 KB that's partly written may be missed. Words count at the priority that their call had when they were said.

### Links, the history and restarts
- **A link at 0.** A link that's listed with 0 is down, like one that's set to 0. A stalled caller's time starts again when their link goes down or comes back.
- **Saved capacities.** A link's saved setting lasts until an operator changes that link's capacity. It applies again if its site is taken off the list and later put back, or is listed with less and later with more.
- **What's recorded.** The history is kept forever. It has the rates that a change of priority alters, but not the change itself, and never what's said. A shutdown ends all the calls together, so it adds nothing.
- **A disk that's behind.** If 100,000 entries are waiting for the disk, later ones are lost, apart from the newest, and the latest change of each link's capacity. Each loss is logged.
- **Call numbers.** After a restart, a call's number may be used again, unless it's in the history.
