// Limits how many calls a site may dial, and how quickly. Each priority has its own allowance, so
// that lesser calls can't use up an urgent one's.
import rate_limit { Bucket, BucketLimit }
import shared_state { Table, Visitor }
import ./calls { Call, Request }
import ./protocol { Refusal }
import ./units { Priority, SiteId }

const max_calls = 256
const pace = BucketLimit { n: 5, per: 1s, burst: max_calls }

pub type Quotas { buckets: Table<(SiteId, Priority), Bucket> = Table() }

pub fn Quotas.new() -> Quotas { Quotas {} }

pub fn Quotas.visit_tables(edit self, edit visitor: Visitor) { @buckets.visit(edit visitor) }

// Counts a new call beside those in progress, or refuses it.
pub fn Quotas.spend(edit self, request: Request, in_progress: [Call], now: MonotonicTime) {
  key = (request.from, request.priority)
  if in_progress.count(call => (call.request.from, call.request.priority) == key) >= max_calls {
    fail Refusal.too_many_calls
  }

  edit bucket = @buckets.get_or_insert(key, Bucket.full(pace, now))
  if bucket.try_take(pace, now) is not :allowed { fail Refusal.too_fast }
}
