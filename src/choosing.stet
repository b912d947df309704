// Chooses among calls of one priority, so that as few of them as possible go short. This only
// proposes who is served first. The rules hold whatever it proposes.
import ./links { Links }
import ./units { Priority, Rate, SiteId }

data Want { at: Size, extra: Int }

// Returns the positions of as many calls of this priority as can all reach their targets, given the
// free room on two links. It's for when only those two are short, and they may be the same link.
// Smaller wants win, which leaves the most room for lesser calls, and then older calls do.
pub fn most_that_fit(
  links: Links,
  targets: [Rate],
  priority: Priority,
  ends: (SiteId, SiteId),
) -> List<Size> {
  require targets.size == links.calls.size

  (first, second) = ends
  var on_first = List<Want>(), on_second = List<Want>(), on_both = List<Want>()
  for at, call in links.calls {
    if call.request.priority != priority or call.rate >= targets[at] { continue }
    want = Want { at, extra: targets[at] - call.rate }
    match (call.request.crosses(first), call.request.crosses(second)) {
      (true, true) => on_both.push(want)
      (true, false) => on_first.push(want)
      (false, true) => on_second.push(want)
      (false, false) => {}
    }
  }

  // Once it's settled how many of the calls on both links to take, the two links are independent,
  // and each does best to take its smallest wants. So try each such number.
  (both, firsts, seconds) = (Group(on_both), Group(on_first), Group(on_second))
  (first_room, second_room) = (links.room_on(first), links.room_on(second))
  counts = List.filled_by(
    both.count_within(min(first_room, second_room)) + 1,
    count => (
      count,
      firsts.count_within(first_room - both.totals[count]),
      seconds.count_within(second_room - both.totals[count]),
    ),
  )
  best = counts.max_by(((a, b, c)) => a + b + c) else panic("taking none is always possible")
  both.smallest(best.0) + firsts.smallest(best.1) + seconds.smallest(best.2)
}

// Wants from smallest to largest. `totals[n]` is the sum of the first n.
type Group { wants: List<Want>, totals: List<Int> }

fn Group.new(take wants: List<Want>) -> Group {
  wants.sort_by(want => want.extra)
  var totals: List<Int> = [0]
  for count, want in wants { totals.push(totals[count] + want.extra) }
  Group { wants, totals }
}

fn Group.count_within(self, room: Int) -> Size {
  @totals[1..].partition_point(total => total <= room)
}

fn Group.smallest(self, count: Size) -> List<Size> { @wants[..count].map(want => want.at) }
