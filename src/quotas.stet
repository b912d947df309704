// Limits how many calls a site may dial, and how quickly. Each priority has its own allowance, so
// that lesser calls can't use up an urgent one's.
import rate_limit { Bucket, BucketLimit }
import shared_state { Table, Visitor }
import ./calls { Call, Request }
import ./protocol { Refusal }
import ./units { Priority, SiteId }

const max_calls = 256

// The pace is counted in changes to other calls, since each has to be announced and saved. Every
// dial counts as at least this many.
const dial_cost = 32
const pace = BucketLimit { n: 5 * dial_cost, per: 1s, burst: max_calls * dial_cost }

pub type Quotas { buckets: Table<(SiteId, Priority), Bucket> = Table() }

pub fn Quotas.new() -> Quotas { Quotas {} }

pub fn Quotas.visit_tables(edit self, edit visitor: Visitor) { @buckets.visit(edit visitor) }

// Refuses one more call if its site has too many in progress at its priority.
pub fn check_call_count(request: Request, in_progress: [Call]) {
  key = (request.from, request.priority)
  if in_progress.count(call => (call.request.from, call.request.priority) == key) >= max_calls {
    fail Refusal.too_many_calls
  }
}

// Counts a new call beside those in progress, or refuses it.
pub fn Quotas.spend(edit self, request: Request, in_progress: [Call], now: MonotonicTime) {
  check_call_count(request, in_progress)
  edit bucket = @buckets.get_or_insert((request.from, request.priority), Bucket.full(pace, now))
  if bucket.remaining(pace, now) < dial_cost { fail Refusal.too_fast }
  use_up(edit bucket, dial_cost, now)
}

// Counts the rest of what a dial has changed. A site never goes into debt, so however many calls it
// has displaced, this pace makes its next dial wait no longer than usual.
pub fn Quotas.count_changes(edit self, request: Request, count: Size, now: MonotonicTime) {
  edit bucket = @buckets.at_to_edit((request.from, request.priority))
  use_up(edit bucket, count - dial_cost, now)
}

fn use_up(edit bucket: Bucket, amount: Int, now: MonotonicTime) {
  taken = min(amount, bucket.remaining(pace, now))
  if taken <= 0 { return }
  _ = bucket.try_take_many(pace, now, taken) catch _ { panic("what remains fits in a burst") }
}
