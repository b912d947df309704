// Holds one direction of a call to its granted rate.
import rate_limit { Bucket, BucketLimit }
import ./protocol { max_line_size }
import ./units { Rate }

const bytes_per_kilobit = 125

// HEAR is a byte longer than SAY, and the newline counts too.
const longest_line = max_line_size + 2

pub type Meter { bucket: Bucket }

// A speaker can save up a second's worth, or one line on a call that's slower than that.
fn limit(rate: Rate) -> BucketLimit {
  bytes = rate * bytes_per_kilobit
  BucketLimit { n: bytes, per: 1s, burst: max(bytes, longest_line) }
}

// A call begins with enough for one line and no more, so that little is gained by dialing again.
pub fn Meter.new(now: MonotonicTime) -> Meter { Meter { bucket: Bucket.full(limit(1), now) } }

// Counts a line against the rate, or returns false if it's too soon for it.
pub fn Meter.admit(edit self, line: Str, rate: Rate, now: MonotonicTime) -> Bool {
  decision = @bucket.try_take_many(limit(rate), now, line.size + 1) catch _ {
    panic("every line fits in a burst")
  }

  decision is :allowed
}
