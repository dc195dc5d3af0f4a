// Works out how close a target came. A request is slow if it took longer than the target's limit.
import ./bucket { Bucket, Count, Span, total }
import ./histogram { Histogram }
import ./layout { Generation }
import ./percentile { SixPlaces, rank_of, units_in_whole }
import ./verdict { Limit, Target }

// Both ends are included. An end is none if a saturated counter could take it past any number.
pub data CountRange { least: Int?, greatest: Int? }

// Percentages, with the least rounded down and the greatest up.
pub data ShareRange { least: SixPlaces, greatest: SixPlaces }

pub data Ranges {
  slow: CountRange,
  allowed: CountRange,  // The most requests that could be slow with the target still holding.
  left: CountRange,     // The number allowed less the number slow.
  within: ShareRange,   // The requests that weren't slow.
}

// A merged bucket that covers both slow times and others.
pub data Doubt { generation: Generation, bucket: Bucket }

pub data Explanation {
  ranges: Ranges,
  doubts: List<Doubt>,
  // Any of the function's counters is, whether or not it matters to the target.
  is_saturated: Bool,
}

// Returns none if there are no requests.
pub fn explain(merged: Histogram, target: Target) -> Explanation? {
  if merged.requests == 0 { return none }

  Explanation {
    ranges: ranges(merged, target),
    doubts: doubts(merged, target.limit),
    is_saturated: merged.buckets.any(bucket => bucket.is_saturated),
  }
}

// No two layouts have a span in common, so a merged bucket's requests are all of one generation.
fn doubts(merged: Histogram, limit: Limit) -> List<Doubt> {
  split = merged.buckets.filter(bucket => bucket.span.low <= limit < bucket.span.high)
  Generation.all.filter_map(generation => {
    bucket = try split.first_where(bucket => generation.spans().has(bucket.span))
    Doubt { generation, bucket }
  })
}

fn ranges(merged: Histogram, target: Target) -> Ranges {
  require merged.requests > 0

  (buckets, requests, limit) = (merged.buckets, merged.requests, target.limit)
  fewest_fast = count_where(merged, span => span.high <= limit)
  most_fast = count_where(merged, span => span.low <= limit)
  (fewest_slow, most_slow) = (requests - most_fast, requests - fewest_fast)
  hides_slow = buckets.any(bucket => bucket.is_saturated and bucket.span.high > limit)
  hides_fast = buckets.any(bucket => bucket.is_saturated and bucket.span.low <= limit)

  // A missed request adds at most one to the number allowed, so a slow one never leaves more to
  // spare. At p100 it adds nothing.
  allowed = requests - rank_of(target.percent, requests)
  can_allow_more = target.percent < 100

  Ranges {
    slow: CountRange { least: fewest_slow, greatest: unless(hides_slow, most_slow) },
    allowed: CountRange {
      least: allowed,
      greatest: unless(can_allow_more and (hides_slow or hides_fast), allowed),
    },
    left: CountRange {
      least: unless(hides_slow, allowed - most_slow),
      greatest: unless(can_allow_more and hides_fast, allowed - fewest_slow),
    },
    within: ShareRange {
      least: if hides_slow { 0 } else { share_rounded_down(fewest_fast, requests) },
      greatest: if hides_fast { 100 } else { share_rounded_up(most_fast, requests) },
    },
  }
}

fn count_where(merged: Histogram, is_counted: fn(Span) -> Bool) -> Int {
  claim 0 <= result <= merged.requests

  var count = 0
  for at, bucket in merged.buckets {
    invariant 0 <= count <= total(merged.buckets[..at])

    if is_counted(bucket.span) { count += bucket.count }
  }

  count
}

fn unless(is_endless: Bool, end: Int) -> Int? {
  if is_endless { none } else { end }
}

fn share_rounded_down(part: Int, whole: Count) -> SixPlaces {
  require 0 <= part <= whole

  SixPlaces.units(Int(i128(part) * units_in_whole / whole))
}

fn share_rounded_up(part: Int, whole: Count) -> SixPlaces {
  require 0 <= part <= whole

  SixPlaces.units(Int((i128(part) * units_in_whole + whole - 1) / whole))
}
