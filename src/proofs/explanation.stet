part of explanation

// Each request is at the top of its bucket if `is_slowest`, and else at the bottom. Each saturated
// counter that this puts on that side of the limit has missed some more.
spec fn extreme(buckets: [Bucket], limit: Int, is_slowest: Bool, missed: Int) -> History {
  History { times: buckets.map(bucket => extreme_in(bucket, limit, is_slowest, missed)) }
}

spec fn extreme_in(bucket: Bucket, limit: Int, is_slowest: Bool, missed: Int) -> List<Int> {
  time = if is_slowest { bucket.span.high } else { bucket.span.low }
  extra = if bucket.is_saturated and (time > limit) == is_slowest { missed } else { 0 }
  repeated(time, bucket.count + extra)
}

spec fn repeated(time: Int, count: Int) -> List<Int> {
  decreases count
  claim result.size == max(count, 0) and every item in result { item == time }

  if count <= 0 { [] } else { repeated(time, count - 1) + [time] }
}

proof fn slowest_can_happen(buckets: [Bucket], limit: Int, missed: Int) {
  require missed >= 0

  spec real = extreme(buckets, limit, true, missed)
  spec requests = real.requests()
  claim could_have_happened(real, buckets)
  claim real.within(limit) == surely_within(buckets, limit)
  claim if hides_slow(buckets, limit) {
    requests >= total(buckets) + missed
  } else {
    requests == total(buckets)
  }

  claim if missed == 0 { requests == total(buckets) }

  if buckets.size > 0 {
    slowest_can_happen(buckets[..buckets.size - 1], limit, missed)
  }
}

proof fn fastest_can_happen(buckets: [Bucket], limit: Int, missed: Int) {
  require missed >= 0

  spec real = extreme(buckets, limit, false, missed)
  spec requests = real.requests()
  claim could_have_happened(real, buckets)
  claim requests - real.within(limit) == total(buckets) - possibly_within(buckets, limit)
  claim if hides_fast(buckets, limit) {
    requests >= total(buckets) + missed
  } else {
    requests == total(buckets)
  }

  claim if missed == 0 { requests == total(buckets) }

  if buckets.size > 0 {
    fastest_can_happen(buckets[..buckets.size - 1], limit, missed)
  }
}

proof fn real_total(real: History, buckets: [Bucket]) {
  require could_have_happened(real, buckets)

  claim real.requests() >= total(buckets)
  claim real.requests() == total(buckets) or any bucket in buckets { bucket.is_saturated }

  if buckets.size > 0 {
    real_total(real.without_last_bucket(), buckets[..buckets.size - 1])
  }
}

spec fn is_end(end: Int?, is_endless: Bool, value: Int) -> Bool {
  if end is some(number) { not is_endless and number == value } else { is_endless }
}

// These two take only the requests that were counted.
spec fn Measure.at_worst(self, buckets: [Bucket], target: Target) -> Int {
  @of_counts(surely_within(buckets, target.limit), total(buckets), target.percent)
}

spec fn Measure.at_best(self, buckets: [Bucket], target: Target) -> Int {
  @of_counts(possibly_within(buckets, target.limit), total(buckets), target.percent)
}

spec fn Measure.is_least_by_formula(self, end: Int?, buckets: [Bucket], target: Target) -> Bool {
  match self {
    :slow | :allowed => is_end(end, false, @at_best(buckets, target))
    :left => is_end(end, hides_slow(buckets, target.limit), @at_worst(buckets, target))
    :within_rounded_down => is_end(
      end,
      false,
      if hides_slow(buckets, target.limit) { 0 } else { @at_worst(buckets, target) },
    )
    :within_rounded_up => false
  }
}

spec fn Measure.is_greatest_by_formula(self, end: Int?, buckets: [Bucket], target: Target) -> Bool {
  (slow, fast) = (hides_slow(buckets, target.limit), hides_fast(buckets, target.limit))
  match self {
    :slow => is_end(end, slow, @at_worst(buckets, target))
    :allowed => is_end(end, target.percent < 100 and (slow or fast), @at_worst(buckets, target))
    :left => is_end(end, target.percent < 100 and fast, @at_best(buckets, target))
    :within_rounded_down => false
    :within_rounded_up =>
      is_end(end, false, if fast { units_in_whole } else { @at_best(buckets, target) })
  }
}

spec fn Ranges.follow_formulas(self, buckets: [Bucket], target: Target) -> Bool {
  Measure.slow.is_least_by_formula(@slow.least, buckets, target)
    and Measure.slow.is_greatest_by_formula(@slow.greatest, buckets, target)
    and Measure.allowed.is_least_by_formula(@allowed.least, buckets, target)
    and Measure.allowed.is_greatest_by_formula(@allowed.greatest, buckets, target)
    and Measure.left.is_least_by_formula(@left.least, buckets, target)
    and Measure.left.is_greatest_by_formula(@left.greatest, buckets, target)
    and Measure.within_rounded_down.is_least_by_formula(@within.least.units, buckets, target)
    and Measure.within_rounded_up.is_greatest_by_formula(@within.greatest.units, buckets, target)
}

proof fn formulas_are_exact(found: Ranges, buckets: [Bucket], target: Target) {
  require total(buckets) > 0, found.follow_formulas(buckets, target)

  // The same two lemmas serve each of the four ranges.
  claim found.are_exact(buckets, target) by {
    least_is_exact(:slow, found.slow.least, buckets, target)
    greatest_is_exact(:slow, found.slow.greatest, buckets, target)
    least_is_exact(:allowed, found.allowed.least, buckets, target)
    greatest_is_exact(:allowed, found.allowed.greatest, buckets, target)
    least_is_exact(:left, found.left.least, buckets, target)
    greatest_is_exact(:left, found.left.greatest, buckets, target)
    least_is_exact(:within_rounded_down, found.within.least.units, buckets, target)
    greatest_is_exact(:within_rounded_up, found.within.greatest.units, buckets, target)
  }
}

proof fn least_is_exact(measure: Measure, least: Int?, buckets: [Bucket], target: Target) {
  require total(buckets) > 0, measure.is_least_by_formula(least, buckets, target)

  claim measure.has_least(least, buckets, target)

  prove every real: History {
    if could_have_happened(real, buckets) and least is some(end) { end <= measure.of(real, target) }
  } by {
    nothing_is_below(measure, least, real, buckets, target)
  }

  prove every bound: Int {
    if (if least is some(end) { end <= bound } else { true }) {
      any real: History {
        could_have_happened(real, buckets) and measure.of(real, target) <= bound
      }
    }
  } by {
    least_is_reached(measure, least, bound, buckets, target)
  }
}

proof fn greatest_is_exact(measure: Measure, greatest: Int?, buckets: [Bucket], target: Target) {
  require total(buckets) > 0, measure.is_greatest_by_formula(greatest, buckets, target)

  claim measure.has_greatest(greatest, buckets, target)

  prove every real: History {
    if could_have_happened(real, buckets) and greatest is some(end) {
      end >= measure.of(real, target)
    }
  } by {
    nothing_is_above(measure, greatest, real, buckets, target)
  }

  prove every bound: Int {
    if (if greatest is some(end) { end >= bound } else { true }) {
      any real: History {
        could_have_happened(real, buckets) and measure.of(real, target) >= bound
      }
    }
  } by {
    greatest_is_reached(measure, greatest, bound, buckets, target)
  }
}

proof fn nothing_is_below(
  measure: Measure,
  least: Int?,
  real: History,
  buckets: [Bucket],
  target: Target,
) {
  require total(buckets) > 0, measure.is_least_by_formula(least, buckets, target)
  require could_have_happened(real, buckets)

  claim if least is some(end) { end <= measure.of(real, target) }

  percentile.real_counts(real, buckets, target.limit)
  real_total(real, buckets)
  spec (fast, requests) = (real.within(target.limit), real.requests())
  if not hides_slow(buckets, target.limit) {
    share_grows(surely_within(buckets, target.limit), total(buckets), fast, requests)
  }
}

proof fn nothing_is_above(
  measure: Measure,
  greatest: Int?,
  real: History,
  buckets: [Bucket],
  target: Target,
) {
  require total(buckets) > 0, measure.is_greatest_by_formula(greatest, buckets, target)
  require could_have_happened(real, buckets)

  claim if greatest is some(end) { end >= measure.of(real, target) }

  percentile.real_counts(real, buckets, target.limit)
  real_total(real, buckets)
  counts_are_in_order(buckets, target.limit)
  spec (fast, requests) = (real.within(target.limit), real.requests())
  if not hides_fast(buckets, target.limit) {
    share_grows(fast, requests, possibly_within(buckets, target.limit), total(buckets))
  }
}

// So many missed requests take a count past `bound`, and a share to its end.
spec fn flood_past(bound: Int, buckets: [Bucket]) -> Int {
  units_in_whole * (max(total(buckets), 0) + max(bound, -bound))
}

proof fn least_is_reached(
  measure: Measure,
  least: Int?,
  bound: Int,
  buckets: [Bucket],
  target: Target,
) {
  require total(buckets) > 0, measure.is_least_by_formula(least, buckets, target)
  require if least is some(end) { end <= bound }

  claim any real: History {
    could_have_happened(real, buckets) and measure.of(real, target) <= bound
  }

  if measure is :slow | :allowed {
    fastest_can_happen(buckets, target.limit, 0)
  } else {
    spec missed = flood_past(bound, buckets)
    slowest_can_happen(buckets, target.limit, missed)
  }
}

proof fn greatest_is_reached(
  measure: Measure,
  greatest: Int?,
  bound: Int,
  buckets: [Bucket],
  target: Target,
) {
  require total(buckets) > 0, measure.is_greatest_by_formula(greatest, buckets, target)
  require if greatest is some(end) { end >= bound }

  claim any real: History {
    could_have_happened(real, buckets) and measure.of(real, target) >= bound
  }

  counts_are_in_order(buckets, target.limit)
  spec missed = flood_past(bound, buckets)
  if measure == :slow or (measure == :allowed and hides_slow(buckets, target.limit)) {
    slowest_can_happen(buckets, target.limit, missed)
  } else {
    fastest_can_happen(buckets, target.limit, missed)
    spec real = extreme(buckets, target.limit, false, missed)
    prove could_have_happened(real, buckets) and measure.of(real, target) >= bound by {
      cases measure
    }
  }
}

proof fn counts_are_in_order(buckets: [Bucket], limit: Int) {
  claim 0 <= surely_within(buckets, limit) <= possibly_within(buckets, limit) <= total(buckets)
}

// The second outcome has as many fast requests or more, and as many slow ones or fewer.
proof fn share_grows(fast: Int, requests: Int, more_fast: Int, other_requests: Int) {
  require requests > 0, other_requests > 0, 0 <= fast <= more_fast
  require 0 <= other_requests - more_fast <= requests - fast

  claim (fast * units_in_whole).floor_div(requests)
    <= (more_fast * units_in_whole).floor_div(other_requests)
  claim (fast * units_in_whole + requests - 1).floor_div(requests)
    <= (more_fast * units_in_whole + other_requests - 1).floor_div(other_requests)

  prove fast * other_requests <= more_fast * requests

  spec share = (more_fast * units_in_whole + other_requests - 1).floor_div(other_requests)
  prove more_fast * units_in_whole <= share * other_requests
  prove fast * units_in_whole * other_requests <= share * requests * other_requests
}
