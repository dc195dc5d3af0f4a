// Works out how close a target came. A request is slow if it took longer than the target's limit.
part proofs/explanation

import ./bucket {
  Bucket, Count, Span, count_in, hides_fast, hides_slow, is_saturated_in, possibly_within,
  surely_within, total,
}
import ./histogram { Histogram }
import ./history { History, could_have_happened }
import ./layout { Generation }
import ./percentile { Percent, SixPlaces, is_enough, rank_of, units_in_whole }
import ./verdict { Limit, Target, Verdict, verdict_on }

// Both ends are included. An end is none if a saturated counter could take it past any number.
pub data CountRange { least: Int?, greatest: Int? }

// Percentages, with the least rounded down and the greatest up.
pub data ShareRange { least: SixPlaces, greatest: SixPlaces }

pub data Ranges {
  slow: CountRange,
  allowed: CountRange,  // The most requests that could be slow with the target still holding.
  left: CountRange,     // The number allowed less the number slow.
  within: ShareRange,   // The requests that weren't slow.
}

// A merged bucket that covers both slow times and others.
pub data Doubt { generation: Generation, bucket: Bucket }

pub data Explanation {
  ranges: Ranges,
  doubts: List<Doubt>,
  // Any of the function's counters is, whether or not it matters to the target.
  is_saturated: Bool,
}

// The greatest number of the requests that could be slow with the target still holding.
spec fn most_allowed(requests: Int, percent: Percent) -> Int {
  claim every slow: Int {
    (slow <= result) == is_enough(requests - slow, requests, percent)
  }

  (requests * (units_in_whole - percent.units)).floor_div(units_in_whole)
}

// The shares are in millionths of a percent.
type Measure = slow | allowed | left | within_rounded_down | within_rounded_up

spec fn Measure.of_counts(self, fast: Int, requests: Int, percent: Percent) -> Int {
  if requests <= 0 { return 0 }

  match self {
    :slow => requests - fast
    :allowed => most_allowed(requests, percent)
    :left => most_allowed(requests, percent) - (requests - fast)
    :within_rounded_down => (fast * units_in_whole).floor_div(requests)
    :within_rounded_up => (fast * units_in_whole + requests - 1).floor_div(requests)
  }
}

// The true value, if `real` is what happened.
spec fn Measure.of(self, real: History, target: Target) -> Int {
  @of_counts(real.within(target.limit), real.requests(), target.percent)
}

// The measure could be at or below a bound exactly when `least` is. So nothing that could have
// happened is below `least`, and something is at it. If it's none, no bound is too low.
spec fn Measure.has_least(self, least: Int?, buckets: [Bucket], target: Target) -> Bool {
  opaque
  every bound: Int {
    (if least is some(end) { end <= bound } else { true }) == any real: History {
      could_have_happened(real, buckets) and @of(real, target) <= bound
    }
  }
}

spec fn Measure.has_greatest(self, greatest: Int?, buckets: [Bucket], target: Target) -> Bool {
  opaque
  every bound: Int {
    (if greatest is some(end) { end >= bound } else { true }) == any real: History {
      could_have_happened(real, buckets) and @of(real, target) >= bound
    }
  }
}

spec fn CountRange.is_range_of(self, measure: Measure, buckets: [Bucket], target: Target) -> Bool {
  measure.has_least(@least, buckets, target) and measure.has_greatest(@greatest, buckets, target)
}

// The true value is never outside a range, and no range could be narrower.
spec fn Ranges.are_exact(self, buckets: [Bucket], target: Target) -> Bool {
  @slow.is_range_of(:slow, buckets, target)
    and @allowed.is_range_of(:allowed, buckets, target)
    and @left.is_range_of(:left, buckets, target)
    and Measure.within_rounded_down.has_least(@within.least.units, buckets, target)
    and Measure.within_rounded_up.has_greatest(@within.greatest.units, buckets, target)
}

spec fn CountRange.agrees_with(self, outcome: Verdict) -> Bool {
  (outcome == :met) == (@least is some(least) and least >= 0)
    and (outcome == :missed) == (@greatest is some(greatest) and greatest < 0)
}

spec fn is_split_by(span: Span, limit: Int) -> Bool { span.low <= limit and limit < span.high }

spec fn Doubt.is_true_of(self, buckets: [Bucket], limit: Int) -> Bool {
  is_split_by(@bucket.span, limit)
    and @generation.spans().has(@bucket.span)
    and @bucket.count == count_in(buckets, @bucket.span)
    and @bucket.is_saturated == is_saturated_in(buckets, @bucket.span)
}

spec fn shows_doubts_by(
  generation: Generation,
  found: [Doubt],
  buckets: [Bucket],
  limit: Int,
) -> Bool {
  every span in generation.spans() {
    if is_split_by(span, limit) and count_in(buckets, span) > 0 {
      any doubt in found { doubt.generation == generation and doubt.bucket.span == span }
    }
  }
}

spec fn are_all_doubts(found: [Doubt], buckets: [Bucket], limit: Int) -> Bool {
  (every doubt in found { doubt.is_true_of(buckets, limit) })
    and every generation: Generation { shows_doubts_by(generation, found, buckets, limit) }
}

// `buckets` are a function's counters as they were decoded, before any merging.
pub spec fn Explanation.is_true_of(self, buckets: [Bucket], target: Target) -> Bool {
  opaque
  @ranges.are_exact(buckets, target)
    and @ranges.left.agrees_with(verdict_on(buckets, target))
    and are_all_doubts(@doubts, buckets, target.limit)
    and @is_saturated == any bucket in buckets { bucket.is_saturated }
}

pub fn explain(merged: Histogram, target: Target) -> Explanation? {
  claim (result is none) == (merged.requests == 0)
  claim if result is some(found) { found.is_true_of(merged.added, target) }

  if merged.requests == 0 { return none }

  prove (any bucket in merged.buckets { bucket.is_saturated })
    == any bucket in merged.added { bucket.is_saturated }

  Explanation {
    ranges: ranges(merged, target),
    doubts: doubts(merged, target.limit),
    is_saturated: merged.buckets.any(bucket => bucket.is_saturated),
  }
}

// No two layouts have a span in common, so a merged bucket's requests are all of one generation.
fn doubts(merged: Histogram, limit: Limit) -> List<Doubt> {
  claim are_all_doubts(result, merged.added, limit)

  Generation.all.flat_map(generation => doubts_by(generation, merged, limit))
}

fn doubts_by(generation: Generation, merged: Histogram, limit: Limit) -> List<Doubt> {
  claim every doubt in result { doubt.is_true_of(merged.added, limit) }
  claim shows_doubts_by(generation, result, merged.added, limit)

  split_buckets(merged, generation.spans(), limit).map(bucket => Doubt { generation, bucket })
}

fn split_buckets(merged: Histogram, spans: [Span], limit: Limit) -> List<Bucket> {
  claim every bucket in result {
    is_split_by(bucket.span, limit)
      and spans.has(bucket.span)
      and bucket.count == count_in(merged.added, bucket.span)
      and bucket.is_saturated == is_saturated_in(merged.added, bucket.span)
  }

  claim every span in spans {
    if is_split_by(span, limit) and count_in(merged.added, span) > 0 {
      any bucket in result { bucket.span == span }
    }
  }

  merged.buckets.filter(
    bucket => bucket.span.low <= limit < bucket.span.high and spans.has(bucket.span)
  )
}

fn ranges(merged: Histogram, target: Target) -> Ranges {
  require merged.requests > 0

  claim result.are_exact(merged.added, target) by {
    prove result.follow_formulas(merged.added, target)
    formulas_are_exact(result, merged.added, target)
  }

  // A target is met exactly when `left` can't be negative, and missed exactly when it must be.
  claim result.left.agrees_with(verdict_on(merged.added, target))

  (buckets, requests, limit) = (merged.buckets, merged.requests, target.limit)
  fewest_fast = count_where(merged, span => span.high <= limit)
  most_fast = count_where(merged, span => span.low <= limit)
  (fewest_slow, most_slow) = (requests - most_fast, requests - fewest_fast)
  hides_slow = buckets.any(bucket => bucket.is_saturated and bucket.span.high > limit)
  hides_fast = buckets.any(bucket => bucket.is_saturated and bucket.span.low <= limit)

  // A missed request adds at most one to the number allowed, so a slow one never leaves more to
  // spare. At p100 it adds nothing.
  allowed = requests - rank_of(target.percent, requests)
  can_allow_more = target.percent < 100

  Ranges {
    slow: CountRange { least: fewest_slow, greatest: unless(hides_slow, most_slow) },
    allowed: CountRange {
      least: allowed,
      greatest: unless(can_allow_more and (hides_slow or hides_fast), allowed),
    },
    left: CountRange {
      least: unless(hides_slow, allowed - most_slow),
      greatest: unless(can_allow_more and hides_fast, allowed - fewest_slow),
    },
    within: ShareRange {
      least: if hides_slow { 0 } else { share_rounded_down(fewest_fast, requests) },
      greatest: if hides_fast { 100 } else { share_rounded_up(most_fast, requests) },
    },
  }
}

fn count_where(merged: Histogram, is_counted: fn(Span) -> Bool) -> Int {
  claim 0 <= result <= merged.requests
  claim result
    == merged.buckets.sum(bucket => if is_counted(bucket.span) { bucket.count } else { 0 })

  var count = 0
  for at, bucket in merged.buckets {
    invariant 0 <= count <= total(merged.buckets[..at])

    if is_counted(bucket.span) { count += bucket.count }
  }

  count
}

fn unless(is_endless: Bool, end: Int) -> Int? {
  if is_endless { none } else { end }
}

fn share_rounded_down(part: Int, whole: Count) -> SixPlaces {
  require 0 <= part <= whole

  SixPlaces.units(Int(i128(part) * units_in_whole / whole))
}

fn share_rounded_up(part: Int, whole: Count) -> SixPlaces {
  require 0 <= part <= whole

  SixPlaces.units(Int((i128(part) * units_in_whole + whole - 1) / whole))
}
