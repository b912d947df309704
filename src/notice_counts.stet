// Counts the notices that each site's calls set off, by priority and link, so that its dialing can
// be held back before they bury a more urgent call's words.
import shared_state { Table, Visitor }
import ./calls { Request, load }
import ./links { Links }
import ./units { Priority, Rate, SiteId, top_priority }

const max_bytes = 16_384

// A count drains at a quarter of its link's capacity, since four priorities can be below a call's.
// A quarter of 1 kbit/s is a byte in 32,000 microseconds, so in these parts nothing is rounded.
const parts_per_byte = 32_000

// Unlike a rate_limit.Bucket, this has no upper limit, since a hang-up can't be refused.
type Count { parts: i128, at: MonotonicTime }

// The calls that one site dials at one priority, and a link that their notices may cross.
data Account { site: SiteId, priority: Priority, link: SiteId }

fn Account.new(cause: Request, link: SiteId) -> Account {
  Account { site: cause.from, priority: cause.priority, link }
}

pub type NoticeCounts { counts: Table<Account, Count> = Table() }

pub fn NoticeCounts.new() -> NoticeCounts { NoticeCounts {} }

pub fn NoticeCounts.visit_tables(edit self, edit visitor: Visitor) { @counts.visit(edit visitor) }

fn NoticeCounts.parts_left(self, account: Account, capacity: Rate, now: MonotonicTime) -> i128 {
  count = @counts.get(account) else return 0
  max(count.parts - i128(capacity) * (now - count.at).micros(), 0)
}

// Counts bytes that were sent over a link because the call `cause` was dialed, changed or ended.
pub fn NoticeCounts.add(
  edit self,
  links: Links,
  cause: Request,
  link: SiteId,
  bytes: Int,
  now: MonotonicTime,
) {
  require link < links.capacities.size

  // **Own notices.** This never decides a dial by another site, or at another priority.
  claim every other: Request, later_links: Links, later: MonotonicTime {
    if other.from != cause.from or other.priority != cause.priority {
      @holds_back(later_links, other, later) == (old self).holds_back(later_links, other, later)
    }
  }

  account = Account(cause, link)
  parts = @parts_left(account, links.capacities[link], now) + i128(bytes) * parts_per_byte
  @counts.put(account, Count { parts, at: now })
}

// Takes off what a link's counts have drained so far. This has to come before its capacity changes,
// or the time that has passed would be counted at the new one.
pub fn NoticeCounts.drain(edit self, links: Links, link: SiteId, now: MonotonicTime) {
  require link < links.capacities.size

  for site in 0..links.capacities.size {
    for priority in 1..=top_priority {
      account = Account { site, priority, link }
      if not @counts.has(account) { continue }
      parts = @parts_left(account, links.capacities[link], now)
      @counts.put(account, Count { parts, at: now })
    }
  }
}

// Whether a dial or a change of priority has to wait until one of its site's counts has drained.
pub fn NoticeCounts.holds_back(self, links: Links, request: Request, now: MonotonicTime) -> Bool {
  claim result == any link in 0..links.capacities.size {
    load(links.calls, link, request.priority + 1) > 0
      and @parts_left(Account(request, link), links.capacities[link], now)
        > max_bytes * parts_per_byte
  }

  if request.priority == top_priority { return false }
  for link, capacity in links.capacities {
    has_more_urgent = links.room_on(link, request.priority + 1) < capacity
    if has_more_urgent
        and @parts_left(Account(request, link), capacity, now) > max_bytes * parts_per_byte {
      return true
    }
  }

  false
}
