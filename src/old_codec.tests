test "the old decoder reads what the old encoder packed" {
  timings = [Timing { micros: 1000, requests: 3 }, Timing { micros: 5_000_000, requests: 70_000 }]
  buckets: List<OldBucket> = [
    OldBucket { low: 1000, high: 1999, count: 3, is_at_limit: false },
    OldBucket { low: 4_096_000, high: Int.max_value(), count: 65_535, is_at_limit: true },
  ]

  packed = OldCodec.encode("resize", 1, timings) + OldCodec.encode("idle", 3, [])
  expect OldCodec.decode(packed)
    == [OldRecord { function: "resize", buckets }, OldRecord { function: "idle", buckets: [] }]
}

test "Go's errors are failures" {
  expect OldCodec.encode("resize", 4, []) fails glue.LibraryError { .. }
  expect OldCodec.decode("LH") fails glue.LibraryError { .. }
}
