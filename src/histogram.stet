// Merges buckets of any layouts. Only buckets with the very same span are added together, and the
// others are kept side by side even where they overlap. Moving counts into common buckets would
// have to guess where the requests fell, or throw away what the finer layout knew.
part proofs/histogram

import ./bucket { Bucket, Span, count_in, is_saturated_in, possibly_within, surely_within, total }

pub type Histogram {
  pub readonly buckets: List<Bucket>,
  pub readonly requests: Int,
  pub readonly added: ProofOnly<List<Bucket>>,  // The buckets as they came, before merging.
}
  // No request is lost or invented.
  claim @requests == total(@added) and @requests == total(@buckets)
  claim every span: Span { count_in(@buckets, span) == count_in(@added, span) }

  // No saturated counter is forgotten, and a large sum isn't mistaken for one.
  claim every span: Span {
    is_saturated_in(@buckets, span) == is_saturated_in(@added, span)
  }

  // Merging makes no request's time more or less certain.
  claim every limit: Int {
    surely_within(@buckets, limit) == surely_within(@added, limit)
  }
  claim every limit: Int {
    possibly_within(@buckets, limit) == possibly_within(@added, limit)
  }

  claim is_in_order(@buckets)

spec fn is_in_order(buckets: [Bucket]) -> Bool {
  every i in 0..buckets.size {
    every j in i + 1..buckets.size { buckets[i].span.is_before(buckets[j].span) }
  }
}

// The number of requests doesn't fit in an Int.
pub data TooManyRequests {}

pub fn Histogram.new() -> Histogram {
  claim result.added.is_empty()

  Histogram { buckets: [], requests: 0, added: proof_only([]) }
}

pub fn Histogram.add(edit self, bucket: Bucket) {
  claim fails == (old @requests + bucket.count > Int.max_value())
  claim @added == if succeeds { old @added + [bucket] } else { old @added }

  @requests = @requests.checked_add(bucket.count) else fail TooManyRequests {}
  @added = proof_only(@added + [bucket])

  at = @buckets.partition_point(held => held.span.is_before(bucket.span))
  if at < @buckets.size and @buckets[at].span == bucket.span {
    @buckets[at] = combined(@buckets[at], bucket)
  } else {
    @buckets.insert(at, bucket)
  }
}

fn combined(a: Bucket, b: Bucket) -> Bucket {
  proved require a.count + b.count <= Int.max_value()

  Bucket { span: a.span, count: a.count + b.count, is_saturated: a.is_saturated or b.is_saturated }
}

pub fn Histogram.add_all(edit self, buckets: [Bucket]) {
  claim fails == (old @requests + total(buckets) > Int.max_value())
  claim @added == if succeeds { old @added + buckets } else { old @added }

  // The total is checked first, so that either all of the buckets are added or none is.
  var requests = @requests
  for bucket in buckets {
    requests = requests.checked_add(bucket.count) else fail TooManyRequests {}
  }

  for at, bucket in buckets {
    invariant @added == old @added + buckets[..at]

    @add(bucket)
  }
}

pub proof fn order_does_not_matter(a: Histogram, b: Histogram) {
  require is_permutation(a.added, b.added)

  claim a.buckets == b.buckets and a.requests == b.requests

  contents_decide_the_list(a.buckets, b.buckets)
}
