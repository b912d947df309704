// Limits how many calls a site may dial, and how quickly it may dial them or change their
// priorities. Each priority has its own allowance, so that lesser calls can't use up an urgent
// one's.
import rate_limit { Bucket, BucketLimit }
import shared_state { Table, Visitor }
import ./calls { Call, Request }
import ./protocol { Refusal }
import ./units { Priority, SiteId }

const max_calls = 256

// Each rate that a step alters has to be announced and saved, so this pace is counted in altered
// rates. Every dial counts as at least `dial_cost` of them.
const dial_cost = 32
const rate_pace = BucketLimit { n: 5 * dial_cost, per: 1s, burst: max_calls * dial_cost }

// Even a change of priority that alters no rate sends a notice, so they're also counted one by one.
const priority_pace = BucketLimit { n: 5, per: 1s, burst: 256 }

// What one site has left at one priority.
type Allowance {
  // This holds back dials. It's used up by dials, and by the rates that changes of priority alter.
  dials: Bucket,

  // This holds back a change of priority that would alter a rate. Only altered rates use it up, so
  // dials that disturbed nobody don't count.
  altered_rates: Bucket,

  // This holds back any change of priority, and each uses up one.
  priority_changes: Bucket,
}

fn Allowance.new(now: MonotonicTime) -> Allowance {
  Allowance {
    dials: Bucket.full(rate_pace, now),
    altered_rates: Bucket.full(rate_pace, now),
    priority_changes: Bucket.full(priority_pace, now),
  }
}

pub type Quotas { allowances: Table<(SiteId, Priority), Allowance> = Table() }

pub fn Quotas.new() -> Quotas { Quotas {} }

pub fn Quotas.visit_tables(edit self, edit visitor: Visitor) { @allowances.visit(edit visitor) }

fn key(request: Request) -> (SiteId, Priority) { (request.from, request.priority) }

// A site never goes into debt, so however many rates it has altered, it waits no longer than usual.
fn use_up(edit bucket: Bucket, pace: BucketLimit, amount: Int, now: MonotonicTime) {
  taken = min(amount, bucket.remaining(pace, now))
  if taken <= 0 { return }
  _ = bucket.try_take_many(pace, now, taken) catch _ { panic("what remains fits in a burst") }
}

// Refuses one more call if its site has too many in progress at its priority.
pub fn check_call_count(request: Request, in_progress: [Call]) {
  if in_progress.count(call => key(call.request) == key(request)) >= max_calls {
    fail Refusal.too_many_calls
  }
}

// ## Dials

pub fn Quotas.check_dial(self, request: Request, in_progress: [Call], now: MonotonicTime) {
  check_call_count(request, in_progress)
  left = @allowances.get(key(request)) else return
  if left.dials.remaining(rate_pace, now) < dial_cost { fail Refusal.too_fast }
}

pub fn Quotas.count_dial(edit self, request: Request, altered_rates: Size, now: MonotonicTime) {
  edit left = @allowances.get_or_insert(key(request), Allowance(now))
  use_up(edit left.dials, rate_pace, max(altered_rates, dial_cost), now)
  use_up(edit left.altered_rates, rate_pace, altered_rates, now)
}

// ## Changes of priority

// `request` has the new priority.
pub fn Quotas.check_priority_change(
  self,
  request: Request,
  would_alter_rates: Bool,
  now: MonotonicTime,
) {
  left = @allowances.get(key(request)) else return
  if left.priority_changes.remaining(priority_pace, now) < 1 { fail Refusal.too_fast }
  if would_alter_rates and left.altered_rates.remaining(rate_pace, now) < dial_cost {
    fail Refusal.too_fast
  }
}

pub fn Quotas.count_priority_change(
  edit self,
  request: Request,
  altered_rates: Size,
  now: MonotonicTime,
) {
  edit left = @allowances.get_or_insert(key(request), Allowance(now))
  use_up(edit left.dials, rate_pace, altered_rates, now)
  use_up(edit left.altered_rates, rate_pace, altered_rates, now)
  use_up(edit left.priority_changes, priority_pace, 1, now)
}
