// Bounds a percentile, which is the shortest time that at least that share of requests stayed
// within.
part proofs/percentile

import ./bucket {
  Bucket, Count, Micros, Span, hides_fast, hides_slow, possibly_within, surely_within, total,
}
import ./histogram { Histogram }
import ./history { History, could_have_happened }

pub type SixPlaces = Decimal(6)
pub type Percent = SixPlaces where 0 < it <= 100

pub const units_in_whole = 100_000_000

// Reads a percentile's label, such as p99.9.
pub fn parse(text: Str) -> Percent? { Percent.of(try SixPlaces.read(try text.strip_prefix("p"))) }

pub fn label(percent: Percent) -> Text { "p{percent.text().without_trailing_zeros()}" }

// At least `percent` of the requests took no longer than `limit`.
pub spec fn holds(real: History, percent: Percent, limit: Int) -> Bool {
  is_enough(real.within(limit), real.requests(), percent)
}

pub spec fn is_enough(part: Int, whole: Int, percent: Percent) -> Bool {
  part * units_in_whole >= whole * percent.units
}

// The worst case is enough: each request is at the top of its bucket, and a saturated counter that
// reaches past the limit hides any number of slow ones.
pub spec fn holds_at_worst(buckets: [Bucket], percent: Percent, limit: Int) -> Bool {
  is_enough(surely_within(buckets, limit), total(buckets), percent)
    and not hides_slow(buckets, limit)
}

// The best case is enough. Hidden fast requests can outnumber the slow ones, but never reach 100%.
pub spec fn holds_at_best(buckets: [Bucket], percent: Percent, limit: Int) -> Bool {
  is_enough(possibly_within(buckets, limit), total(buckets), percent)
    or (percent < 100 and hides_fast(buckets, limit))
}

// The true percentile is inside `span`, wherever the requests fell.
pub spec fn encloses(span: Span, buckets: [Bucket], percent: Percent) -> Bool {
  every real: History, limit: Int {
    if could_have_happened(real, buckets) {
      if holds(real, percent, limit) { limit >= span.low } else { limit < span.high }
    }
  }
}

// `span` runs from the best case to the worst, and is no wider.
pub spec fn is_best_to_worst(span: Span, buckets: [Bucket], percent: Percent) -> Bool {
  every limit: Int {
    (limit >= span.low) == holds_at_best(buckets, percent, limit)
      and (limit >= span.high) == holds_at_worst(buckets, percent, limit)
  }
}

// Returns the times that the percentile could be, or none if there are no requests.
pub fn bounds(merged: Histogram, percent: Percent) -> Span? {
  claim (result is none) == (merged.requests == 0)
  claim if result is some(span) { is_best_to_worst(span, merged.added, percent) }
  claim if result is some(span) { encloses(span, merged.added, percent) } by {
    if result is some(span) { extremes_enclose_the_truth(span, merged.added, percent) }
  }

  if merged.requests == 0 { return none }

  prove every limit: Int { same_extremes(merged, percent, limit) }

  Span { low: lower_bound(merged, percent), high: upper_bound(merged, percent) }
}

fn lower_bound(merged: Histogram, percent: Percent) -> Micros {
  require merged.requests > 0

  claim every limit: Int {
    (limit >= result) == holds_at_best(merged.buckets, percent, limit)
  }

  fastest = merged.buckets.map(bucket => Cluster { time: bucket.span.low, count: bucket.count })
  counted = time_at_rank(fastest, rank_of(percent, merged.requests))
  if percent == 100 { return counted }

  lowest = saturated_buckets(merged).min_by(bucket => bucket.span.low) else return counted
  min(counted, lowest.span.low)
}

fn upper_bound(merged: Histogram, percent: Percent) -> Micros {
  require merged.requests > 0

  claim every limit: Int {
    (limit >= result) == holds_at_worst(merged.buckets, percent, limit)
  }

  slowest = merged.buckets.map(bucket => Cluster { time: bucket.span.high, count: bucket.count })
  counted = time_at_rank(slowest, rank_of(percent, merged.requests))
  highest = saturated_buckets(merged).max_by(bucket => bucket.span.high) else return counted
  max(counted, highest.span.high)
}

fn saturated_buckets(merged: Histogram) -> List<Bucket> {
  merged.buckets.filter(bucket => bucket.is_saturated)
}

// Returns the fewest requests that make up `percent` of them all.
pub fn rank_of(percent: Percent, requests: Count) -> Int {
  claim 1 <= result <= requests
  claim every part: Int { (part >= result) == is_enough(part, requests, percent) }

  Int((i128(requests) * percent.units + units_in_whole - 1) / units_in_whole)
}

// Some requests that all took the same time.
data Cluster { time: Micros, count: Count }

spec fn finished_by(clusters: [Cluster], limit: Int) -> Int {
  clusters.sum(cluster => if cluster.time <= limit { cluster.count } else { 0 })
}

// The fastest request has rank 1.
fn time_at_rank(clusters: [Cluster], rank: Int) -> Micros {
  proved require 1 <= rank <= clusters.sum(cluster => cluster.count) <= Int.max_value()

  claim every limit: Int { (limit >= result) == (finished_by(clusters, limit) >= rank) }

  in_order = clusters.sorted_by(cluster => cluster.time)
  var passed = 0
  for at, cluster in in_order {
    invariant passed < rank and passed == in_order[..at].sum(earlier => earlier.count)

    passed += cluster.count
    if passed >= rank {
      prove every limit: Int {
        (limit >= cluster.time) == (finished_by(clusters, limit) >= rank)
      } by {
        splits_at(clusters, in_order, at, limit)
      }

      return cluster.time
    }
  }

  panic("the rank is at most the number of requests")
}
