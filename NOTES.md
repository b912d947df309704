# Notes

## Open questions
- **Where rules 4 and 16 clash, must the urgent call keep all of its rate?** It does, even if slowing it a little would spare one more call without letting the waiting one in. But it stays slowed for calls that the waiting one doesn't outrank, since slowing really does spare those.

## Rules that always hold
They hold for the net effect of each *step*: a dial, a hang-up, or a change of capacity or priority, with all that it sets off.
1. The rates granted on a link never add up to more than the capacity that it has now.
2. My call is never slowed or suspended for one of equal or lower priority.
3. Nobody is disturbed unless the new call then fits, and a call is never told that the links are busy while lesser calls hold the room it needs.
4. My call is suspended only if slowing wasn't enough, or clashes with rule 16, and never if it could have been spared on its own.
5. While my call runs, it has at least its minimum rate and at most its preferred one.
6. My call gets its place back as soon as lesser calls can make room, and its rate as soon as there's free room.
7. If my call is displaced, I'm told, and the record says by whom, or by which link.
8. A call of my priority or less that's dialed while I'm displaced takes none of the room that I'm owed, except to reach its minimum.
9. One site's lesser dialing, or its changing calls to a lesser priority, can't keep sending notices to my running call's link faster than that link can carry them.
10. My dial is never refused for the notices that another site's calls, or calls of another priority, set off. The one exception is when several calls end together. Their changes all count for the call whose dial changed the most others, and among equals the oldest.
11. A change of capacity never ends my call, and suspends it only as rule 4 allows, and if lesser calls can't make room for it.
12. If nobody was displaced, and links fade and come back to what they were, with no call dialed or ended meanwhile, every call has its old rate again.
13. Only I can change the priority of a call that I dialed, and never to more than my site may dial at.
14. A change of priority ends no call, and changes no other call's priority.
15. A speaker is held back once I'm 64 KB behind on words of their priority and above.
16. My call is never slowed in a step that resumes a lesser call in room that mine could have kept.
17. If my words got `OK`, a hearer who keeps up gets them, even in a shutdown.

## Other rules
- A slowed or suspended call is *owed* its best rate less its present one, on both of its links.
- On each of a new call's links, take the room that's free for it, and subtract all that's owed there to calls of its own priority or above. It gets the smaller of the two amounts, but at least its minimum and at most its preferred rate. What's owed never gets a call refused.
- A call disturbs others only for its minimum, and nobody is slowed just so that another call can speed up.
- A call is never suspended to spare lesser ones, however many they are.
- To spare a call, only those below the least urgent starter that outranks it are slowed. A starter is a call that starts or resumes on its link in that step. A fall in that link's capacity counts as a starter that's more urgent than any call.
- A slowed call *could have kept* room if a lesser call resumed on one of its links, and both would have room were no lesser call resumed or above its minimum. It then takes its rate back from lesser calls, and suspends only those that every call resuming beside it outranks. For the rest of that step, neither it nor a more urgent call on the same link is slowed to spare a lesser one, though an equal may be.
- A call that was slowed for a more urgent one may stay slowed while its equal resumes.
- A warning gives no time to finish. It's sent in the step that slows or suspends the call.
- The lowest priority is slowed first, down to its minimums, before the next is touched. Among equals, as few calls as possible are disturbed, and of two that are alike, the newer one is.
- If only one link lacks room for a call's minimum, and no other call resumes, as few calls as possible are suspended of the highest priority, then of the next, and so on. Which site dialed makes no difference to who is slowed or suspended.
- A lesser call may keep running while a larger, more urgent one is suspended, if suspending it too wouldn't have helped.
- Returning room resumes suspended calls before it speeds up slowed ones. Each goes by priority, and then by age.
- A suspended call has the rights of a new one, so it slows or suspends lesser calls in order to resume. It waits for as long as its callers stay on the line.
- A call is restored to the best rate that it has had. One that began below its preferred rate grows only into room that no displaced call is owed.
- Callers and the history get only the net effect of each step. If two calls that start in one step both leave a third short, the less urgent is named, and among equals the newer.
- If a fall in capacity and a call that resumes both leave a call short, a suspended call is told `BY LINK` if it wouldn't fit on that link even had nobody resumed. Otherwise the resuming call is named.
- Room that's freed during a step goes first to the calls that the step has slowed or suspended. If only some can be spared by slowing others, the most urgent are, and then the smallest.
- Speech is counted as the bytes of the HEAR line. Each end starts with an allowance of one full line, and can save up a second's worth, or one line if that's more.
- A site may dial 256 calls at once at each priority, and then five a second. A dial that changes more than 32 other calls counts as several, in proportion, but this pace never makes the next wait more than a fifth of a second. Refused dials don't count.
- There's a count for each dialing site, priority and link: the bytes of the notices that those dials, changes to that priority, and those calls' endings, send over that link. A line counts once, with its newline, if any caller there gets it. An ENDED always counts for its own call. What an ANSWER, a sign-in or a change of capacity sends isn't counted.
- A count drains at a quarter of the capacity that its link has at each moment, down to zero, so it doesn't drain while the link is down. It has no upper limit, and grows even while the link has no more urgent call.
- While a count is over 16,384 bytes, and its link has a running call of higher priority, answered or not, that site's dials at that priority get `too_fast`. A dial that's malformed, or is to a site that can't be called, still gets its own refusal. No hang-up is refused, and no notice is dropped, merged or reordered.
- A change of priority takes effect in its own step. A suspended call that's raised resumes if lesser calls can now make room, and one that's lowered gives way to suspended calls that now outrank it. The `PRIORITY` notice comes ahead of those changes.
- A call that's lowered keeps its rate until a more urgent one needs it for a minimum, even if a slowed call is owed that room.
- A site may make 256 changes to each priority at once, and then five a second, whether or not they alter a rate. Dials, refused changes, and asking for the priority that a call already has don't count.
- A change of priority gets `too_fast` while a count would hold back that site's dial at the new priority. The call isn't counted as more urgent than itself.
- A change of priority that would alter a rate gets `too_fast` once its site's dials at that priority, and changes to it, have altered about 8,192 at once, and then 160 a second. That never makes it wait more than a fifth of a second. Each rate that it alters also counts as a 32nd of a dial at its new priority.
- A hearer is behind on all the words that their machine hasn't acknowledged, though up to 4 KB that's partly written may be missed. Words count at the priority that their call had when they were said. Words that are accepted still arrive in turn, behind any lesser ones.
- A caller is disconnected if they're 8 MB behind on notices, take 30 seconds over one line, or their machine takes nothing of what's waiting for a minute. That's two minutes while their link is at 0, and the time starts again when it goes to 0 or comes back.
- A caller who signs in while a call is ringing gets its RING with the rate that it has then, which is 0 if it's suspended.
- A `CAPACITY` with several faults gets the first of `syntax`, `not_allowed`, `no_such_site` and `bad_rate`. As in a dial, a number too large for 64 bits is malformed.
- A link that's listed with 0 is down, like one that's set to 0.
- Every signed-in caller can list all the links, calls and history. What's said is never recorded.
- No call waits for the disk, so a crash can lose the entries that weren't saved yet.
- The history is kept forever. If 100,000 entries are waiting for the disk, later ones are lost, apart from the newest, and the latest change of each link's capacity. That's logged, and leaves a gap in their numbers.
- A shutdown ends all the calls together, so it adds nothing to the history.
- A link's saved setting lasts until an operator changes that link's capacity. It applies again if its site is taken off the list and later put back, or is listed with less and later with more.
- After a restart, a call's number may be used again, unless it's in the history.
