part of percentile

proof fn splits_at(clusters: [Cluster], in_order: [Cluster], at: Int, limit: Int) {
  require is_permutation(clusters, in_order), 0 <= at < in_order.size
  require every i in 0..at { in_order[i].time <= in_order[at].time }
  require every i in at..in_order.size { in_order[i].time >= in_order[at].time }

  claim if limit >= in_order[at].time {
    finished_by(clusters, limit) >= in_order[..at + 1].sum(cluster => cluster.count)
  } else {
    finished_by(clusters, limit) <= in_order[..at].sum(cluster => cluster.count)
  }

  cut = if limit >= in_order[at].time { at + 1 } else { at }
  prove finished_by(in_order, limit)
    == finished_by(in_order[..cut], limit) + finished_by(in_order[cut..], limit)
}

spec fn same_extremes(merged: Histogram, percent: Percent, limit: Int) -> Bool {
  holds_at_best(merged.buckets, percent, limit) == holds_at_best(merged.added, percent, limit)
    and holds_at_worst(merged.buckets, percent, limit)
      == holds_at_worst(merged.added, percent, limit)
}

// Bounds the real numbers of fast and slow requests.
pub proof fn real_counts(real: History, buckets: [Bucket], limit: Int) {
  require could_have_happened(real, buckets)

  spec fast = real.within(limit)
  spec slow = real.requests() - fast
  claim fast >= surely_within(buckets, limit)
  claim slow >= total(buckets) - possibly_within(buckets, limit)
  claim fast <= possibly_within(buckets, limit) or hides_fast(buckets, limit)
  claim slow <= total(buckets) - surely_within(buckets, limit) or hides_slow(buckets, limit)

  if buckets.size > 0 {
    last = buckets.size - 1
    real_counts(real.without_last_bucket(), buckets[..last], limit)
    prove history.fits(real.times[last], buckets[last])
    count_range(real.times[last], time => time <= limit)
  }
}

// Whatever really happened lies between the worst case and the best.
pub proof fn truth_is_between(real: History, buckets: [Bucket], percent: Percent, limit: Int) {
  require could_have_happened(real, buckets)

  claim if holds_at_worst(buckets, percent, limit) { holds(real, percent, limit) }
  claim if holds(real, percent, limit) { holds_at_best(buckets, percent, limit) }

  real_counts(real, buckets, limit)
}

proof fn extremes_enclose_the_truth(span: Span, buckets: [Bucket], percent: Percent) {
  require is_best_to_worst(span, buckets, percent)

  claim encloses(span, buckets, percent)

  prove every real: History, limit: Int {
    if could_have_happened(real, buckets) {
      if holds(real, percent, limit) { limit >= span.low } else { limit < span.high }
    }
  } by {
    truth_is_between(real, buckets, percent, limit)
  }
}
