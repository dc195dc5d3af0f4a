import ./bucket { unbounded }
import ./helpers { counted, merged, saturated }

fn bounds_of(buckets: [Bucket], percent: Percent) -> (Int, Int) {
  span = bounds(merged(buckets), percent) else panic("there are requests")
  (span.low, span.high)
}

expect bounds(merged([]), 99) is none

test "one request decides which bucket a percentile is in" {
  expect bounds_of([counted(0, 9, 99), counted(10, unbounded, 1)], 99) == (0, 9)
  expect bounds_of([counted(0, 9, 98), counted(10, unbounded, 1)], 99) == (10, unbounded)

  half = Int.max_value() / 2
  expect bounds_of([counted(0, 9, half), counted(10, 19, half)], 50) == (0, 9)
  expect bounds_of([counted(0, 9, half), counted(10, 19, half + 1)], 50) == (10, 19)
}

test "a fine layout narrows the bounds inside a coarse bucket" {
  expect bounds_of([counted(0, 99, 1), counted(40, 49, 2)], 50) == (40, 49)
}

test "a saturated counter widens the bounds to take in its bucket" {
  expect bounds_of([counted(0, 9, 1_000_000), saturated(50, 59, 1)], 50) == (0, 59)
  expect bounds_of([saturated(0, 9, 1), counted(50, 59, 1_000_000)], 99.9) == (0, 59)
  expect bounds_of([saturated(0, 9, 1), counted(50, 59, 1)], 100) == (50, 59)
}

// More than 99 times the most requests that the test below counts, so enough to move p1 or p99.
const flood = 700

// Every way to place the counted requests, with and without a flood in each saturated bucket.
fn every_outcome(buckets: [Bucket]) -> List<List<Int>> {
  var placed: List<List<Int>> = [[]]
  for bucket in buckets {
    for _ in 0..bucket.count {
      var longer = List<List<Int>>()
      for time in bucket.span.low..=bucket.span.high {
        longer.append(placed.map(times => times + [time]))
      }

      placed = Set.of(longer.map(times => times.sorted())).keys()
    }
  }

  var outcomes = copy placed
  for bucket in buckets.filter(bucket => bucket.is_saturated) {
    for time in bucket.span.low..=bucket.span.high {
      outcomes.append(placed.map(times => times + List.filled(flood, time)))
    }
  }

  outcomes
}

fn true_percentile(times: [Int], percent: Int) -> Int {
  var limit = 0
  while times.count(time => time <= limit) * 100 < times.size * percent { limit += 1 }
  limit
}

type WholePercent = Int where 1 <= it <= 100
type Draws = List<(u8, u8, u8, Bool)> where 1 <= it.size <= 3

test "the bounds are the least and greatest percentile of any outcome" (
  draws: Draws,
  percent: WholePercent,
) {
  buckets = draws.map(((low, width, count, is_saturated)) => {
    Bucket { ..counted(low % 4, low % 4 + width % 3, 1 + count % 2), is_saturated }
  })

  possible = every_outcome(buckets).map(times => true_percentile(times, percent)).sorted()
  expect bounds_of(buckets, Percent.units(percent * 1_000_000))
    == (possible[0], possible[possible.size - 1])
}
