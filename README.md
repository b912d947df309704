# Urgent Calls Take the Line

This is a relay for a city's emergency center, which reaches its shelters and depots over a few thin links. Callers connect to it over TCP, dial another site, and talk in lines of text.

Each site has one link, and a call takes its rate from the links at both of its ends. When those are full, a more urgent call first slows lesser ones, and then suspends a few. The relay restores them as room returns, and records who was displaced by whom.

## Running it

Build the relay and start it, from the project's folder:

```bash
stet build
export TOKENS=center:change-me-center-0001,shelter:change-me-shelter-002,depot:change-me-depot-00003
tmp/main --listen 127.0.0.1:9000 --sites sites.json --data data
```

Then paste this into bash in a second terminal. The depot makes a routine call to the center, and an urgent call from the shelter takes the line for a moment.

```bash
exec 3<>/dev/tcp/127.0.0.1/9000 4<>/dev/tcp/127.0.0.1/9000 5<>/dev/tcp/127.0.0.1/9000
center()  { echo "$*" >&3; sleep 0.2; }
shelter() { echo "$*" >&4; sleep 0.2; }
depot()   { echo "$*" >&5; sleep 0.2; }

center  HELLO center change-me-center-0001
shelter HELLO shelter change-me-shelter-002
depot   HELLO depot change-me-depot-00003
depot   DIAL center 1 48 16
center  ANSWER 1
depot   SAY 1 we have 400 blankets
shelter DIAL center 4 64 56
shelter HANGUP 2
head -n 8 <&3
```

It prints what the center was sent:

```
OK center
RING 1 depot 1 48
OK
HEAR 1 we have 400 blankets
SUSPENDED 1 0 BY 2 shelter center 4
RING 2 shelter 4 64
ENDED 2 hung_up
RESUMED 1 48
```

The center's link carries 64 kbit/s. The depot's call needs at least 16 and the shelter's at least 56, so the depot's had to wait. Ctrl-C stops the relay. Remove the `data` folder before you repeat the example, or the calls will get later numbers.

For your own sites, edit sites.json. It gives each site's name, its link's capacity in kbit/s each way, and the highest priority that it may dial at, from 1 to 5, the most urgent. A site with `"operator": true` may set capacities too. Give each site a random token in TOKENS.

## The protocol

Each command is one line, and gets one reply, `OK …` or `ERR reason`, in order. A listing is `OK n` and then n lines. Below, a *label* is `call from to priority`, and a *cause* is a label or `LINK site`.

| Command | What it does |
|-|-|
| `HELLO site token` | Signs in. It has to come first. |
| `DIAL site priority preferred minimum` | Asks for a call between those two rates, and replies `OK call rate`. It rings for everyone at that site, for a minute, and holds its rate meanwhile. |
| `ANSWER call` | Takes a ringing call. |
| `SAY call words` | Sends text to the other end. |
| `HANGUP call` | Ends a call, or declines one that's ringing. |
| `PRIORITY call priority` | Changes the priority of a call that you dialed, answered or not. A ringing call's minute goes on. |
| `CAPACITY site rate` | Lets an operator set what a link carries now, from 0 to its listed capacity. A fall takes room as a call more urgent than any would. |
| `LINKS` | Lists `LINK site used capacity`. |
| `CALLS [after]` | Lists the next 100 of `CALL label rate preferred minimum`. |
| `HISTORY [after]` | Lists the next 100 of `ENTRY number time effect label old-rate new-rate [BY cause]` and `ENTRY number time CAPACITY site old new BY operator`. Ask until a page is empty. |
| `PING` | Keeps the connection open. |

Notices can arrive before or after any reply, but not inside a listing.

| Notice | What it means |
|-|-|
| `RING call from priority rate`, `ANSWERED call` | There's a call for your site, or yours was answered. |
| `HEAR call words` | The other end spoke. |
| `PRIORITY call priority`, `CAPACITY site rate` | Your call, or one that's ringing for you, has a new priority, or your link has a new capacity. This comes ahead of what that did to your calls. |
| `SLOWED call rate BY cause`, `SUSPENDED call 0 BY cause` | You've lost some or all of your rate. Stay on the line. |
| `RESUMED call rate`, `RAISED call rate` | Room has returned. |
| `ENDED call reason` | The reason is `hung_up`, `disconnected`, `no_answer`, or `taken` by someone else at your site. |
| `BYE reason` | The connection is closing, for `hello_first`, `denied`, `try_later`, `full`, `idle`, `too_long`, `too_slow` or `shutdown`. |

| Refusal | What it means |
|-|-|
| `busy` | Your minimum wouldn't fit even if every lesser call gave way. |
| `not_allowed` | The priority is above your site's, you're at the called end of the call that you'd change, or your site isn't an operator. |
| `link_down` | You can't dial, because your link or the other site's is at 0. |
| `no_such_site`, `same_site`, `unattended` | The site is unknown, is your own, or has nobody signed in. |
| `no_such_call`, `unanswered`, `suspended` | The call isn't yours, or can't carry words now. |
| `too_fast`, `too_many_calls` | You've met one of the limits below. Send it again later. |
| `try_later` | The history can't be read, or those entries aren't saved yet. |
| `syntax`, `bad_priority`, `bad_rate` | The line is malformed. A minimum has to be from 1 to the preferred rate. |

Calls end when the relay stops, but the history stays in the data folder. A link that was last set below its listed capacity restarts at that rate, or at what's now listed if that's less.

## Limits

### Sites and links
- Nothing is encrypted, so keep the relay on a private network or in a tunnel. A token with a space can never sign in.
- A site may have 256 callers, and 256 calls that it dialed at each priority. A rate may be up to 10,000,000.
- At each priority, a site may make 256 dials and 256 changes of priority at once, and then five of each a second. It's held back sooner if those disturb many calls, or if their notices crowd a more urgent running call. NOTES.md has the exact rules.
- The relay doesn't measure links, so it grants what it was last told.

### Speech
- A line may have 1,024 bytes. Speech has to be UTF-8, and control characters or right-to-left marks in it get `syntax`. Use base64 for those.
- A speaker's `HEAR` lines are held to the call's rate. Each end can save up a second's worth, or one full line if that's more. Each new call brings a free line of speech at each end.
- A speaker gets `too_fast` while 64 KB of words, of their priority and above, haven't reached the hearer's machine. The relay can't see into that machine's own receive buffer, so a phone that reads slowly should keep it small.

### Being disconnected
- A caller is dropped, with their calls, if they're silent for two minutes or take 30 seconds over one line. So a link that's down for two minutes loses its calls.
- A caller is also dropped if their machine takes nothing of what's waiting for a minute, or for two while their link is at 0. A phone that reads slowly from a large buffer can look stalled like this. One that read 2,000 bytes a second from a full 129 KB buffer was dropped.
- A caller who is 8 MB behind on notices gets `BYE too_slow`, but if they're still reading, they aren't disconnected until they've read it all. One huge step, such as a dial that suspends 50,000 calls, can send over 8 MB, which drops even a fast reader.
- A shutdown gives its callers four seconds, so it doesn't wait for a hearer who is far behind.

### Delays
- Notices and replies travel on top of the granted rates, and lines arrive in turn. So urgent words or a `RING` can be late behind earlier notices, or if a caller reads more slowly than their link's capacity.
- Floods are held back one site at a time, so several sites can still crowd a link together. A notice counts once however many of a site's callers get it. An operator who keeps changing capacities isn't held back at all.
- Everyone waits while the relay decides who gives way. At worst, thousands of calls resume at once, and each displaces another. That took under 0.1 s with 2,000 calls in progress, 6 to 8 s with 20,000, and 50 s with 41,000.

### Who gives way
- More calls than necessary may be suspended if both of a dial's links are short, if several calls start at once, or if a call keeps its rate to keep a lesser one out.
- One call may be slowed and its equal suspended, where suspending the first would do.
- A call may stay slowed while a lesser one holds the room.

### The history
- No call waits for the disk, so a crash can lose the entries and changes of capacity that `HISTORY` hasn't shown yet. If the disk falls 100,000 entries behind, some are lost, which leaves a gap in their numbers.
- Older histories open as they are, but an older build may not open a newer one, so take a backup before you upgrade.

## What's proved

The compiler proves these of the switchboard, which is the part of the relay that decides every rate. They hold for any number of sites and calls.
- The rates granted on a link never add up to more than its capacity, and a running call's rate is between its minimum and its preferred one.
- The switchboard refuses a call exactly when its minimum doesn't fit beside the calls of its own priority and above, and then nobody is disturbed.
- A call is slowed or suspended only for a more urgent one that starts or resumes on one of its links, or because one of those links has fallen below what its calls held. A dial whose minimum fits in the free room costs nobody anything.
- A call is slowed only if one of its links is full, and never while a lesser call resumes in room that it could have kept.
- A call is suspended only if it wouldn't fit even with every call that's less urgent than the cause slowed to its minimum. The exception is that a call which keeps its rate from a resuming lesser one isn't slowed, and nor is a more urgent call on that link.
- No call stays suspended if it would fit beside the calls of its own priority and above, and none stays slowed while both of its links have free room.
- A displaced call is *owed* the best rate that it has had, less its present one. Beyond its minimum, a new call starts with none of what's owed to calls of its priority and above. It gets the rest of the free room, up to its preferred rate, and grows while both of its links have room that nobody holds or is owed.
- If nobody is displaced, and links then fade and come back, every call has its old rate again. That's so long as no call is dialed or ended meanwhile, and no link is set higher than it began.
- A dial, or a change of capacity or priority, ends no call, and a hang-up ends no other. A call whose priority changes keeps its number, its age, the rates that it asked for, and the rate that it's restored to.
- The switchboard always finishes, and reports each change of rate once, with a true cause for each loss.

Two more things are proved outside the switchboard.
- `PRIORITY` changes a call only for the caller who is recorded as its dialer, and to no more than their site may dial at. If it's refused, nothing changes.
- Notices that are counted against one site and priority never hold back another. A count calls for a wait exactly when it's over its limit, on a link with a more urgent call running.

## What's only tested

- Commands reach the switchboard as they were sent, and its reports become the right notices and history.
- Only the right callers can sign in, dial at a priority, answer, hang up or set a capacity, even when several act at once.
- Calls are slowed, spared, restored and named as causes in the order that NOTES.md gives. The exception above is a last resort, and no call grows into room that's owed.
- When one link is short and no call resumes, a dial suspends as few calls as it can, counting from the most urgent. A fade leaves the same rates as a more urgent call would.
- Speech keeps to its rate, speakers wait for slow hearers, and stalled callers are dropped. A hearer who keeps up gets every word that got `OK`, even in a shutdown.
- Sites are held to their paces, and each notice is counted against the right site. In the floods from one site that are tested, urgent words arrive within three seconds.
- An entry that `HISTORY` has shown survives crashes, power failures and a bad disk, and links restart with their saved capacities. That no entry is changed or removed is checked on every save.

The relay isn't proved free of panics. One in a command ends that connection, and the command has no effect.

To check all of this, run `stet prove --thorough` and then `stet test --thorough --scripts`. Those leave out the two scripts in slow/, which take minutes. After `stet build`, run each like this:

```bash
stet build slow/long_step.stet -o tmp/long_step
top=$PWD; (cd "$(mktemp -d)" && PROGRAM=$top/tmp/main PORT=9100 $top/tmp/long_step)
```
