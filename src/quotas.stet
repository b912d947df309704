// Limits how many calls a site may dial, and how quickly it may dial them or change their
// priorities. Each priority has its own allowance, so that lesser calls can't use up an urgent
// one's.
import rate_limit { Bucket, BucketLimit }
import shared_state { Table, Visitor }
import ./calls { Call, Request }
import ./protocol { Refusal }
import ./units { Priority, SiteId }

const max_calls = 256

// The pace is counted in changes to other calls, since each has to be announced and saved. Every
// dial counts as at least this many.
const dial_cost = 32
const pace = BucketLimit { n: 5 * dial_cost, per: 1s, burst: max_calls * dial_cost }

// Even a change of priority that alters no rate sends a notice, so they're also counted one by one.
const change_pace = BucketLimit { n: 5, per: 1s, burst: 256 }

// Each rate that's altered comes out of the first two. A change of priority is judged by the last
// two, so that dials that disturbed nobody don't hold it back.
type Allowance { for_dials: Bucket, for_rates: Bucket, for_changes: Bucket }

fn Allowance.new(now: MonotonicTime) -> Allowance {
  Allowance {
    for_dials: Bucket.full(pace, now),
    for_rates: Bucket.full(pace, now),
    for_changes: Bucket.full(change_pace, now),
  }
}

pub type Quotas { allowances: Table<(SiteId, Priority), Allowance> = Table() }

pub fn Quotas.new() -> Quotas { Quotas {} }

pub fn Quotas.visit_tables(edit self, edit visitor: Visitor) { @allowances.visit(edit visitor) }

// Refuses one more call if its site has too many in progress at its priority.
pub fn check_call_count(request: Request, in_progress: [Call]) {
  key = (request.from, request.priority)
  if in_progress.count(call => (call.request.from, call.request.priority) == key) >= max_calls {
    fail Refusal.too_many_calls
  }
}

// Counts a new call beside those in progress, or refuses it.
pub fn Quotas.spend(edit self, request: Request, in_progress: [Call], now: MonotonicTime) {
  check_call_count(request, in_progress)
  edit left = @allowances.get_or_insert((request.from, request.priority), Allowance(now))
  check_remaining(left.for_dials, now)
  use_up(edit left.for_dials, dial_cost, now)
}

// Refuses a change of priority that would alter rates, if its site has altered too many.
pub fn Quotas.check_rates(self, request: Request, now: MonotonicTime) {
  left = @allowances.get((request.from, request.priority)) else return
  check_remaining(left.for_rates, now)
}

// Counts a change to this request's priority, or refuses it.
pub fn Quotas.spend_change(edit self, request: Request, now: MonotonicTime) {
  key = (request.from, request.priority)
  var left = @allowances.get(key) else Allowance(now)
  if left.for_changes.try_take(change_pace, now) is not :allowed { fail Refusal.too_fast }
  @allowances.put(key, left)
}

// Counts the rates that a step has altered, of which `spend` has counted `paid`. A site never goes
// into debt, so however many calls it has displaced, this pace makes it wait no longer than usual.
pub fn Quotas.count_changes(
  edit self,
  request: Request,
  count: Size,
  now: MonotonicTime,
  paid: Size = dial_cost,
) {
  edit left = @allowances.get_or_insert((request.from, request.priority), Allowance(now))
  use_up(edit left.for_dials, count - paid, now)
  use_up(edit left.for_rates, count, now)
}

fn check_remaining(bucket: Bucket, now: MonotonicTime) {
  if bucket.remaining(pace, now) < dial_cost { fail Refusal.too_fast }
}

fn use_up(edit bucket: Bucket, amount: Int, now: MonotonicTime) {
  taken = min(amount, bucket.remaining(pace, now))
  if taken <= 0 { return }
  _ = bucket.try_take_many(pace, now, taken) catch _ { panic("what remains fits in a burst") }
}
