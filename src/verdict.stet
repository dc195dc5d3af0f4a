// Decides whether a function met its targets.
import ./bucket { Bucket, Micros, total, unbounded }
import ./histogram { Histogram }
import ./history { History, could_have_happened }
import ./percentile { Percent, holds, holds_at_best, holds_at_worst }

pub type Limit = Micros where it < unbounded

// At least `percent` of requests should take no longer than `limit`.
pub data Target { percent: Percent, limit: Limit }

pub table Verdict | label: Str {
  met             | "met"
  missed          | "missed"
  unknown         | "can't be judged"
}

// The verdict that some counters call for, whether or not they've been merged.
pub spec fn verdict_on(buckets: [Bucket], target: Target) -> Verdict {
  if total(buckets) == 0 { return :unknown }
  if holds_at_worst(buckets, target.percent, target.limit) { return :met }
  if holds_at_best(buckets, target.percent, target.limit) { :unknown } else { :missed }
}

pub spec fn verdict_on_all(buckets: [Bucket], targets: [Target]) -> Verdict {
  if any target in targets { verdict_on(buckets, target) == :missed } { return :missed }
  if any target in targets { verdict_on(buckets, target) == :unknown } { return :unknown }
  if targets.is_empty() { :unknown } else { :met }
}

// Wherever the requests fell within their buckets, a function that's called met kept all of its
// targets, and one that's called missed didn't.
pub spec fn Verdict.is_true_of(self, buckets: [Bucket], targets: [Target]) -> Bool {
  every real: History {
    if self != :unknown and could_have_happened(real, buckets) {
      (self == :met) == every target in targets { holds(real, target.percent, target.limit) }
    }
  }
}

pub fn judge(merged: Histogram, target: Target) -> Verdict {
  claim result == verdict_on(merged.added, target)

  // A verdict is true wherever the requests fell within their buckets.
  claim every real: History {
    if result != :unknown and could_have_happened(real, merged.added) {
      holds(real, target.percent, target.limit) == (result == :met)
    }
  }

  // A verdict is given whenever the best and worst cases agree.
  claim (result == :met)
    == (merged.requests > 0 and holds_at_worst(merged.added, target.percent, target.limit))
  claim (result == :missed)
    == (merged.requests > 0 and not holds_at_best(merged.added, target.percent, target.limit))

  span = percentile.bounds(merged, target.percent) else return :unknown
  if span.high <= target.limit { return :met }
  if span.low > target.limit { :missed } else { :unknown }
}

pub fn judge_all(merged: Histogram, targets: [Target]) -> Verdict {
  claim (result == :met)
    == (targets.size > 0 and every target in targets { judge(merged, target) == :met })
  claim (result == :missed) == any target in targets { judge(merged, target) == :missed }
  claim result == verdict_on_all(merged.added, targets)
  claim result.is_true_of(merged.added, targets)

  overall(targets.map(target => judge(merged, target)))
}

// With nothing to judge, the answer is unknown, so that an empty file can't pass for a success.
pub fn overall(verdicts: [Verdict]) -> Verdict {
  claim (result == :met) == (verdicts.size > 0 and verdicts.all(verdict => verdict == :met))
  claim (result == :missed) == verdicts.has(:missed)

  if verdicts.has(:missed) { return :missed }
  if verdicts.is_empty() or verdicts.has(:unknown) { :unknown } else { :met }
}
