import ./helpers { counted, merged, saturated }
import ./percentile { Percent }

fn ranges_of(buckets: [Bucket], percent: Percent, limit: Int) -> Ranges {
  ranges(merged(buckets), Target { percent, limit })
}

fn between(least: Int?, greatest: Int?) -> CountRange { CountRange { least, greatest } }

test "a bucket that has the limit in it may be all slow or all fast" {
  buckets = [counted(0, 9, 9750), counted(10, 19, 220), counted(20, 29, 30)]
  expect ranges_of(buckets, 99, each(10, 18)) == Ranges {
    slow: between(30, 250),
    allowed: between(100, 100),
    left: between(-150, 70),
    within: ShareRange { least: 97.5, greatest: 99.7 },
  }

  expect ranges_of(buckets, 99, 9).slow == between(250, 250)
  expect ranges_of(buckets, 99, 19).slow == between(30, 30)
}

test "a share is rounded outward" {
  expect ranges_of([counted(0, 9, 2), counted(10, 19, 1)], 50, 9).within
    == ShareRange { least: 66.666666, greatest: 66.666667 }
}

test "missed fast requests raise the number allowed, except at p100" {
  buckets = [saturated(0, 9, 99), counted(10, 19, 1)]
  expect ranges_of(buckets, 99, 9).allowed == between(1, none)
  expect ranges_of(buckets, 99, 9).left == between(0, none)
  expect ranges_of(buckets, 100, 9).allowed == between(0, 0)
  expect ranges_of(buckets, 100, 9).left == between(-1, -1)
}

test "the most requests that a function can have are explained exactly" {
  most = Int.max_value()
  expect ranges_of([counted(0, 9, 1), counted(5, 19, most - 2), counted(10, 19, 1)], 0.000001, 9)
    == Ranges {
      slow: between(1, most - 1),
      allowed: between(most - 92_233_720_369, most - 92_233_720_369),
      left: between(-92_233_720_368, most - 92_233_720_370),
      within: ShareRange { least: 0, greatest: 100 },
    }
}

expect explain(merged([]), Target { percent: 99, limit: 9 }) is none

test "doubts are in order of generation, and not of time" {
  first = counted(64_000, 127_999, 5)
  second = saturated(50_001, 100_000, 8)
  third = counted(81_920, 98_303, 7)
  expect doubts(merged([counted(0, 999, 1), third, second, first]), 90_000) == [
    Doubt { generation: :first, bucket: first },
    Doubt { generation: :second, bucket: second },
    Doubt { generation: :third, bucket: third },
  ]
}

test "each bucket of each layout is in doubt from its first time until its last" {
  generation = each(Generation.all)
  for span in generation.spans() {
    bucket = Bucket { span, count: 1 }
    for limit in [span.low - 1, span.low, span.high - 1, span.high].filter_map(Limit.of) {
      is_split = limit == span.low or limit == span.high - 1
      expected: List<Doubt> = if is_split { [Doubt { generation, bucket }] } else { [] }
      expect doubts(merged([bucket]), limit) == expected
    }
  }
}

data Outcome { fast: Int, slow: Int }

// Tries each counted request at each time in its bucket, and each saturated counter with a few
// missed requests or a flood of them.
fn every_outcome(buckets: [Bucket], limit: Int, flood: Int) -> List<Outcome> {
  var outcomes: List<Outcome> = [Outcome { fast: 0, slow: 0 }]
  for bucket in buckets {
    for _ in 0..bucket.count { outcomes = extended(outcomes, bucket, limit, [1]) }
    if bucket.is_saturated {
      outcomes = extended(outcomes, bucket, limit, [0, 1, 2, flood])
    }
  }

  outcomes
}

fn extended(outcomes: [Outcome], bucket: Bucket, limit: Int, amounts: [Int]) -> List<Outcome> {
  var longer = Set<Outcome>()
  for time in bucket.span.low..=bucket.span.high {
    for amount in amounts {
      (fast, slow) = if time > limit { (0, amount) } else { (amount, 0) }
      longer.extend(outcomes.map(one => Outcome { fast: one.fast + fast, slow: one.slow + slow }))
    }
  }

  longer.keys()
}

// An end that moves when the floods grow has no bound.
fn range_over(
  flooded: [Outcome],
  more_flooded: [Outcome],
  value: fn(Outcome) -> Int,
) -> CountRange {
  (near, far) = (flooded.map(value), more_flooded.map(value))
  between(
    if near.min() == far.min() { near.min() } else { none },
    if near.max() == far.max() { near.max() } else { none },
  )
}

type Draws = List<(u8, u8, u8, Bool)> where 1 <= it.size <= 3
type SmallLimit = Int where 0 <= it <= 5

test "each range is the least and greatest value of any outcome" (draws: Draws, limit: SmallLimit) {
  buckets = draws.map(((low, width, count, is_saturated)) => {
    Bucket { ..counted(low % 4, low % 4 + width % 3, 1 + count % 3), is_saturated }
  })

  // Either flood takes a share to within a millionth of a percent of its end.
  near = every_outcome(buckets, limit, 1 << 32)
  far = every_outcome(buckets, limit, 1 << 33)
  lows = near.map(one => one.fast * 100_000_000 / (one.fast + one.slow)).sorted()
  highs =
    near.map(one => (one.fast * 100_000_000).ceil_div(one.fast + one.slow)).sorted().reversed()

  percents: List<Percent> = [0.000001, 25, 50, 66.666666, 66.666667, 99, 99.999999, 100]
  for percent in percents {
    expect ranges_of(buckets, percent, limit) == Ranges {
      slow: range_over(near, far, one => one.slow),
      allowed: range_over(near, far, one => one.allowed(percent)),
      left: range_over(near, far, one => one.allowed(percent) - one.slow),
      within: ShareRange { least: SixPlaces.units(lows[0]), greatest: SixPlaces.units(highs[0]) },
    }
  }
}

fn Outcome.allowed(self, percent: Percent) -> Int {
  (@fast + @slow) * (100_000_000 - percent.units) / 100_000_000
}
