# Notes

## Open questions
- **Does a warning come with time to finish?** Here it doesn't. The warning is sent in the step that suspends the call, so an urgent call never waits.
- **May a call disturb others to reach its preferred rate?** Here it may not. It takes only its minimum from them, as that is the least disruption.
- **Is one middling call a smaller loss than several of the lowest?** Here it isn't. A call is never suspended to spare lesser ones, however many they are.
- **May a new call use idle room that a suspended call of the same priority is waiting to add to?** Here it may, so that nobody is refused by a link that has room. The suspended call may then wait longer.
- **Should a call wait until its displacements are on disk?** Here it doesn't, so a bad disk never blocks an urgent call. A crash can lose the records that weren't saved yet.

## Rules that always hold
1. The rates granted on a link never add up to more than its capacity.
2. My call is never slowed or suspended for one of equal or lower priority.
3. Nobody is disturbed unless the new call then fits, and a call is never told that the links are busy while lesser calls hold the room it needs.
4. My call is suspended only if slowing wasn't enough, and never if it could have been spared on its own.
5. While my call runs, it has at least its minimum rate and at most its preferred one.
6. My call gets its place and its rate back as soon as there's room.
7. If my call is displaced, I'm told, and the record says by whom.
