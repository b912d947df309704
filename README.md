# Urgent Calls Take the Line

A relay for an emergency center's thin links. Each site has one link, and a call takes its rate from the links at both of its ends. When those are full, a more urgent call first slows lesser ones, and then suspends a few. They're restored as room returns, and the relay records who was displaced by whom. An operator can tell it that a link has faded, failed or come back, while calls go on. A caller can change a call's priority without hanging up.

## Running it

    stet build
    export TOKENS=center:change-me-center-0001,shelter:change-me-shelter-002,depot:change-me-depot-00003
    tmp/main --listen 127.0.0.1:9000 --sites sites.json --data data

sites.json gives each site's name, the capacity of its link, and the highest priority that it may dial at. With `"operator": true`, its callers may set capacities too. Priorities go from 1 to 5, the most urgent. Rates are in kbit/s each way, up to 10,000,000. TOKENS has a token for each site, which should be random. Nothing is encrypted, so keep the relay on a private network or in a tunnel.

The protocol is lines of text over TCP, so `nc 127.0.0.1 9000` will do for a phone. Here are three callers, with `>` for what each sends and `<` for what it gets:

    center  > HELLO center change-me-center-0001
    center  < OK center
    depot   > HELLO depot change-me-depot-00003
    depot   < OK depot
    depot   > DIAL center 1 48 16
    depot   < OK 1 48
    center  < RING 1 depot 1 48
    center  > ANSWER 1
    center  < OK
    depot   < ANSWERED 1
    depot   > SAY 1 we have 400 blankets
    depot   < OK
    center  < HEAR 1 we have 400 blankets

    shelter > HELLO shelter change-me-shelter-002
    shelter < OK shelter
    shelter > DIAL center 4 64 56
    shelter < OK 2 64
    depot   < SUSPENDED 1 0 BY 2 shelter center 4
    center  < SUSPENDED 1 0 BY 2 shelter center 4
    center  < RING 2 shelter 4 64
    shelter > HANGUP 2
    shelter < ENDED 2 hung_up
    shelter < OK
    center  < ENDED 2 hung_up
    center  < RESUMED 1 48
    depot   < RESUMED 1 48

## The protocol

Each command gets one reply, `OK …` or `ERR reason`, in order. A listing is `OK n` and then n lines. Below, a *label* is `call from to priority`, and a *cause* is a label or `LINK site`.

| Command | What it does |
|-|-|
| `HELLO site token` | Signs in. It has to come first. |
| `DIAL site priority preferred minimum` | Replies `OK call rate`. Beyond its minimum, the call gets only free room that isn't owed to a slowed or suspended call of its priority or above. It rings for everyone at that site, for a minute, and holds its rate meanwhile. |
| `ANSWER call` | Takes a ringing call. |
| `SAY call words` | Sends UTF-8 text without control characters to the other end. Use base64 for anything else. |
| `HANGUP call` | Ends a call, or declines one that's ringing. |
| `PRIORITY call priority` | Changes the priority of a call that you dialed, answered or not. |
| `CAPACITY site rate` | Sets what that site's link carries now, from 0 to its listed capacity. It's for callers at an operator's site. |
| `LINKS` | Lists `LINK site used capacity`, with the present capacity. |
| `CALLS [after]` | Lists the next 100 of `CALL label rate preferred minimum`. |
| `HISTORY [after]` | Lists the next 100 of `ENTRY number time effect label old-rate new-rate [BY cause]` and `ENTRY number time CAPACITY site old new BY operator`. Ask until a page is empty. |
| `PING` | Keeps the connection open. A caller who is silent for two minutes is dropped, with their calls. |

Notices can arrive before or after any reply, but not inside a listing.

| Notice | What it means |
|-|-|
| `RING call from priority rate`, `ANSWERED call` | There's a call for your site, or yours was answered. |
| `HEAR call words` | The other end spoke. |
| `PRIORITY call priority` | Your call, or one that's ringing for your site, has a new priority. This comes ahead of what that did to your calls. |
| `CAPACITY site rate` | Your site's link has a new capacity. This comes ahead of what that did to your calls. |
| `SLOWED call rate BY cause`, `SUSPENDED call 0 BY cause` | A warning that a more urgent call, or a fall in a link's capacity, has taken some or all of your rate. Stay on the line. |
| `RESUMED call rate`, `RAISED call rate` | Room has returned. |
| `ENDED call reason` | `hung_up`, `disconnected`, `no_answer`, or `taken` by someone else at your site. |
| `BYE reason` | The connection is closing: `hello_first`, `denied`, `try_later`, `full`, `idle`, `too_long`, `too_slow` or `shutdown`. |

| Refusal | What it means |
|-|-|
| `busy` | Your minimum wouldn't fit even if every lesser call gave way. |
| `not_allowed` | The priority is above your site's, you're at the called end of the call that you'd change, or your site isn't an operator. |
| `link_down` | Your link or the other site's is at 0. Only dials are refused for that. |
| `no_such_site`, `same_site`, `unattended` | The site is unknown, is your own, or has nobody signed in. |
| `no_such_call`, `unanswered`, `suspended` | The call isn't yours, or can't carry words now. |
| `too_fast` | You're over the call's rate or the pace for dialing or changing priorities, your site's notices are crowding a more urgent call, or the other end is 64 KB behind. Send it again later. |
| `too_many_calls` | Your site has dialed 256 of the calls in progress at that priority. |
| `try_later` | The history can't be read, or the entries that you asked for aren't saved yet. |
| `syntax`, `bad_priority`, `bad_rate` | The line is malformed. A minimum has to be from 1 to the preferred rate, and a capacity no more than is listed. |

A line may have 1,024 bytes, and a site 256 callers. Calls end when the relay stops, and the history stays. A hearer who keeps up gets every word that got `OK` before their `BYE shutdown`.

A speaker gets `too_fast` while 64 KB of words, of their priority and above, haven't reached the hearer's machine. A caller whose machine takes nothing of what's waiting for a minute is dropped, or for two while their link is at 0. The relay can't see into that machine's own receive buffer, so a phone that reads slowly should keep it small.

A call is never slowed in a step that resumes a lesser one in room that it could have kept. If slowing it would come to that, it keeps its rate, the waiting call goes on waiting, and the least urgent is suspended. In every other step, slowing comes first.

Notices count against the site whose dial or change of priority set them off, or whose call's ending did, by priority and link. Each count drains at a quarter of the capacity that the link has at each moment. While one is over 16,384 bytes, and a more urgent call is running on that link, the site's dials at that priority get `too_fast`. That has a limit: lines arrive in turn, so urgent words can still be late if several sites flood together, or if a caller reads more slowly than their link's capacity. They also wait behind notices that were sent before their call began, and behind all those of one large step.

These limits remain too:
- Notices and replies travel on top of the granted rates.
- A flood of displacing dials can delay a later `RING`.
- A link that's down for two minutes loses its callers, and so their calls.
- When both of a dial's links are short, there may be a smaller set of calls to suspend than the one that's chosen.
- A shutdown takes at most four seconds over its callers, so it doesn't wait for a hearer who is far behind.

## Changing a priority

The call keeps its number, its age, its preferred and minimum rates, and what it's owed, and a ringing call's minute goes on. From then on it counts as one of its new priority. So a suspended call that's raised resumes at once if lesser calls can make room, and one that's lowered gives way to suspended calls that now outrank it. Nobody is slowed just so that a call can speed up. The history has the rates that this alters, but not the change itself. Asking for the priority that a call already has does nothing.

A refusal is the first that applies of `syntax`, `bad_priority`, `no_such_call`, `not_allowed`, `too_many_calls` and `too_fast`. The last is only for floods, at the priority that you ask for. A site may make 256 changes to each priority at once, and then five a second. A change's notices count at that priority, and it's held back by them as a dial is. And once a site's dials and changes have altered about 8,192 rates at once, a change that would alter more has to wait up to a fifth of a second, so that the history keeps up.

## Links that fade

If a link is set to less than its calls hold, the room is taken as a call more urgent than any would take it. So even priority 5 can be slowed or suspended, but no call is ended. When the link comes back, calls resume, are restored and grow, as after a hang-up. None of these notices count against anyone's dialing.

A restart doesn't mend a link. One that was last set below its listed capacity starts at that rate, or at what's now listed if that's less. A change survives a shutdown, and survives a crash once `HISTORY` has shown it. Older histories open as they are, but an older build can't open one that this build has written, so take a backup before you upgrade.

There are two limits. The relay doesn't measure links itself, so it goes on granting what it was last told. And it doesn't hold back an operator who keeps changing one. Those notices can make urgent words late. A flood of changes can also put a caller so far behind that they're dropped, or outrun the disk, which leaves gaps in the history. Each link's latest change is still saved.

## What's proved

Most of the proofs are about the switchboard (src/board.stet and what it imports), which decides every rate. A slowed or suspended call is *owed* the best rate that it has had, less its present one.
- The rates granted on a link never add up to more than the capacity that it has now. Notices are sent on top of those rates.
- A running call's rate is between its minimum and its preferred rate.
- The board admits a call exactly when its minimum fits beside the calls of its own priority and above. If it refuses, nothing changes.
- Beyond its minimum, a new call takes none of the room that calls of its priority and above are owed. It gets the rest of the free room, up to its preferred rate. That it doesn't grow into owed room later is only tested.
- No call stays suspended if it would fit beside the calls of its own priority and above, and none stays slowed while both of its links have free room. A call may stay slowed while a lesser one holds the room.
- A call has had its preferred rate, unless all of one of its links is held or owed.
- If no call is slowed or suspended, and links then fade and come back to what they were, every call has its old rate again, even if priorities have changed. That's so long as no call is dialed or ended meanwhile, and no link is set higher than it began.

The next are about what the board does in one *step*: the net effect of a dial, a hang-up, or a change of capacity or priority. src/fairness.stet defines their terms.
- A dial slows or suspends only calls of lower priority, and none if its minimum fits in the free room. A hang-up costs a call something only if a more urgent one resumes on one of its links. Neither ends any other call.
- A change of capacity sets just that link's, and ends no call. A fall that the granted rates still fit changes no call.
- A change of priority sets just that call's, and ends no call. Every call keeps its number, its age, its preferred and minimum rates, and the rate that it's restored to. The rules below go by the new priority.
- Of the calls that were already in progress and go on, the board reports just those whose rates have changed, once each, with their old and new rates.
- Each loss names its cause. That's a more urgent call that started or resumed in that step, on a link that the two share, or one of the call's links, which now carries less than its calls held. Below, such a link counts as a call that's more urgent than any.
- A call is never slowed while a lesser one resumes in room that it could have kept. If a lesser call has resumed on either of its links, one of them would be full even had no lesser call resumed, or kept more than its minimum.
- A call is suspended only if slowing wasn't enough, or clashed with that rule. It wouldn't fit on that link even if every call less urgent than the cause were at its minimum, every call less urgent than itself gave way, no equal had resumed, and nobody had sped up. That leaves out slowing a *firm* call that outranks it, or one on that link that's more urgent still. A call only becomes firm, for one step, when a lesser one has resumed beside it and neither of its links is full without lesser calls, and the same is true of a slowed call. That this is only judged when the step would otherwise end is only tested.
- A call is slowed only if one of its links is full, not counting what anyone gained by speeding up. It loses no more than the link that it shares with the cause would have lacked, had every lesser call run on at its minimum and no equal or lesser call resumed. This doesn't rule out that an equal resumes in room that the slowed call could have used.
- Every step comes to an end, though no time limit is proved. It can't panic, except perhaps while it chooses among equals, adds up rates to find a cause, or works out who may grow.

Two more are about the counts of notices (src/notice_counts.stet).
- They say to hold back a dial or a change of priority exactly when a count for its site and priority is over the limit, on a link with a more urgent call running.
- Adding to a count never changes that answer for another site or another priority.

One is about the `PRIORITY` command (src/exchange.stet).
- It changes a priority only for the caller who is recorded as that call's dialer, and to no more than the dialing site may dial at. If it's accepted, the call has that priority, and if it's refused, nothing changes.

The proofs stop there. These are only tested:
- Reading a command and passing it to the board, recording who dialed, and accepting a proper change of priority.
- That a site dials no higher than it may, and who may answer, hang up or set a capacity.
- That a speaker is held back for a slow hearer, that a stalled caller is dropped, and that words survive a shutdown.
- That speech keeps to its granted rate, and that the board's report becomes the right notices and history.
- Whose count each notice goes to, the counts' limit and draining, and that commands obey them.
- The capacities after a restart.

Three things aren't proved, and don't always hold: that as few calls as possible are disturbed, that urgent words arrive on time, and that a flood of notices never costs a caller their calls. REVIEWS.md has examples.

## What's tested or checked

- Tested, on generated steps: an equal resumes in room that a slowed call could have used only if that call, or one beside it, may have been slowed to spare a lesser one.
- Tested, against trying every set: if one link is short and no call resumes, a dial suspends the fewest calls of the highest priority, then of the next, and so on, and disturbs the same ones whichever site dials. If both are short, the fewest are suspended when the candidates are all of one priority. Who is slowed first is tested too. With both links short and several priorities, with a firm call, or when several calls start in one step, the set is only one that nobody could be spared from, and in such a step a lesser call may keep more than its minimum beside a slowed one.
- Tested, on generated calls: a fade leaves the same rates as a more urgent call on that link would.
- Tested, on generated traffic, with and without fades and changes of priority: both ends and nobody else are told of each change, and each entry for the history has the right call, rates, cause and time. Which call is named, when several could be, is tested too.
- Tested: an entry that HISTORY has shown survives crashes, power failures and a bad disk. A shutdown adds no entries, one site's burst of dials or changes of priority loses none, and a loss leaves a gap in their numbers. A link restarts with the capacity of its last saved entry, and a history that the first version saved still opens.
- Tested, on generated floods: a caller who reads at their link's capacity, with a more urgent call running, falls only a fixed amount behind on one site's notices. Within the pace, a dial or a change of priority is held back exactly when a count of what callers received says so, while capacities change too. In five-minute floods of either, on a link of 264 with little speech, every urgent line arrives within two seconds. Beside a call that nearly fills its link, a flood of changes that alter no rate delays none by over three.
- Tested, on generated talk, and over real connections: a speaker is held back at 64 KB, and neither notices nor lesser calls' words get them refused. A hearer gets every word that got `OK`, in any order of talk and shutdown that was drawn.
- Tested: the order in which calls are restored and spared, growth toward a preferred rate, sign-in, parsing, quotas, the metering of speech, and callers who act at once.
- Checked on every save: no entry in the history is changed or removed.
- Other panics aren't ruled out. One in a command ends that connection, and the command has no effect.

The slowest step that was measured is a hang-up after which half of the calls resume, each displacing another. It took 50 to 80 ms with 2,000 calls in progress, and grows with their square, to 6 to 8 s with 20,000. A link that comes back can set off the same step, which took 50 s with 41,000 calls, where a fade took 40 ms. So can a change of priority, which takes as long as the hang-up. Everyone waits meanwhile, and the step is never cut short. slow/long_step.stet tests the hang-up with 41,000 calls, and slow/slow_readers.stet tests slow and stalled hearers in real time. The gate doesn't run them, so after `stet build`, run each like this:

    stet build slow/long_step.stet -o tmp/long_step
    top=$PWD; (cd "$(mktemp -d)" && PROGRAM=$top/tmp/main PORT=9100 $top/tmp/long_step)
