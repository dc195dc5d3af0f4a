import random
import ./helpers { counted, merged, saturated }

test "equal spans are added up, and overlapping ones are kept apart" {
  all = merged([counted(5, 9, 1), counted(0, 7, 2), counted(5, 9, 4), counted(5, 6, 8)])
  expect all.buckets == [counted(0, 7, 2), counted(5, 6, 8), counted(5, 9, 5)]
  expect all.requests == 15
}

test "saturation survives a merge, and isn't caused by one" {
  expect merged([saturated(0, 9, 65_535), counted(0, 9, 1)]).buckets == [saturated(0, 9, 65_536)]
  expect merged([counted(0, 9, 65_534), counted(0, 9, 1)]).buckets == [counted(0, 9, 65_535)]
}

test "a total that doesn't fit is refused" {
  nearly_all = counted(0, 1, Int.max_value() - 1)
  expect merged([nearly_all, counted(2, 3, 1)]).requests == Int.max_value()
  expect merged([nearly_all, counted(2, 3, 2)]) fails TooManyRequests {}
}

test "a shuffle changes nothing" (draws: List<(u8, u8, u32, Bool)>, seed: u64) {
  var buckets = draws.map(((low, high, count, is_saturated)) => {
    Bucket { ..counted(low % 3, 2 + high % 3, Int(count) + 1), is_saturated }
  })

  in_order = merged(buckets)
  var rng = random.new(seed)
  rng.shuffle(edit buckets)
  expect merged(buckets).buckets == in_order.buckets
  expect in_order.requests == buckets.sum(bucket => bucket.count)
}
