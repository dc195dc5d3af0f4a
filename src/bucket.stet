// What a counter says, whichever generation it came from.

pub type Micros = Int where it >= 0

// The upper end of a layout's last bucket.
pub const unbounded: Micros = Int.max_value()

// The times that a bucket counts, with both ends included.
pub data Span { low: Micros, high: Micros } where low <= high

pub type Count = Int where it >= 1

// A saturated bucket's counter hit its limit, so the real number is `count` or anything above it.
pub data Bucket { span: Span, count: Count, is_saturated: Bool = false }

pub fn Span.is_before(self, other: Span) -> Bool {
  @low < other.low or (@low == other.low and @high < other.high)
}

pub spec fn total(buckets: [Bucket]) -> Int { buckets.sum(bucket => bucket.count) }

pub spec fn count_in(buckets: [Bucket], span: Span) -> Int {
  buckets.sum(bucket => if bucket.span == span { bucket.count } else { 0 })
}

pub spec fn is_saturated_in(buckets: [Bucket], span: Span) -> Bool {
  any bucket in buckets { bucket.span == span and bucket.is_saturated }
}

// The counted requests that can't have taken longer than `limit`.
pub spec fn surely_within(buckets: [Bucket], limit: Int) -> Int {
  buckets.sum(bucket => if bucket.span.high <= limit { bucket.count } else { 0 })
}

// The counted requests that may have taken no longer than `limit`.
pub spec fn possibly_within(buckets: [Bucket], limit: Int) -> Int {
  buckets.sum(bucket => if bucket.span.low <= limit { bucket.count } else { 0 })
}

// A saturated counter may have missed requests that took longer than `limit`.
pub spec fn hides_slow(buckets: [Bucket], limit: Int) -> Bool {
  any bucket in buckets { bucket.is_saturated and bucket.span.high > limit }
}

// A saturated counter may have missed requests that took no longer than `limit`.
pub spec fn hides_fast(buckets: [Bucket], limit: Int) -> Bool {
  any bucket in buckets { bucket.is_saturated and bucket.span.low <= limit }
}
