// What could really have happened, given what the counters say. Only claims use this.
import ./bucket { Bucket }

// For each bucket, how long each of its requests took.
//
// A claim about all that could have happened has to range over this, and not over a bare List. A
// List stops at 2^48 items, and a saturated counter may have missed more. `spec data` has no limit.
pub spec data History { times: List<List<Int>> }

pub spec fn could_have_happened(real: History, buckets: [Bucket]) -> Bool {
  real.times.size == buckets.size and every at, bucket in buckets { fits(real.times[at], bucket) }
}

pub spec fn fits(times: [Int], bucket: Bucket) -> Bool {
  (times.size == bucket.count or (bucket.is_saturated and times.size > bucket.count))
    and every time in times { bucket.span.low <= time <= bucket.span.high }
}

pub spec fn History.requests(self) -> Int { @times.sum(group => group.size) }

// The requests that took no longer than `limit`.
pub spec fn History.within(self, limit: Int) -> Int {
  @times.sum(group => group.count(time => time <= limit))
}

pub spec fn History.without_last_bucket(self) -> History {
  History { times: @times[..max(@times.size - 1, 0)] }
}
