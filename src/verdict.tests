import ./helpers { counted, merged, saturated }

fn p99(limit: Limit) -> Target { Target { percent: 99, limit } }

test "a limit inside the deciding bucket can't be judged" {
  requests = merged([counted(100, 199, 50)])
  expect judge(requests, p99(99)) == :missed
  expect judge(requests, p99(each(100, 198))) == :unknown
  expect judge(requests, p99(199)) == :met
}

test "no limit is above a bucket that has no end" {
  expect judge(merged([counted(100, unbounded, 1)]), p99(unbounded - 1)) == :unknown
}

test "a saturated counter only stops a verdict that it could overturn" {
  expect judge(merged([counted(0, 9, 1 << 40), saturated(10, 19, 65_535)]), p99(9)) == :unknown
  expect judge(merged([saturated(0, 9, 65_535), counted(10, 19, 1 << 40)]), p99(9)) == :unknown
  expect judge(merged([saturated(0, 9, 65_535), counted(10, 19, 1)]), p99(9)) == :met
  expect judge(merged([counted(0, 9, 1), saturated(10, 19, 65_535)]), p99(9)) == :missed
}

test "nothing is met without requests or without a target" {
  expect judge(merged([]), p99(9)) == :unknown
  expect judge_all(merged([counted(0, 9, 1)]), []) == :unknown
}

test "one miss outweighs the other targets" {
  requests = merged([counted(100, 199, 50)])
  expect judge_all(requests, [p99(200), p99(300)]) == :met
  expect judge_all(requests, [p99(200), p99(150)]) == :unknown
  expect judge_all(requests, [p99(200), p99(150), p99(50)]) == :missed
}
