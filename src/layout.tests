import ./old_codec { OldBucket, OldCodec, Timing }

expect Generation.all.map(generation => generation.spans().size) == [14, 14, 94]

// Exactly one second is the top of a bucket in generation 2, and 1 ms the bottom of one in 1.
expect Generation.second.spans()[7] == Span { low: 500_001, high: 1_000_000 }
expect Generation.first.spans()[1] == Span { low: 1000, high: 1999 }

test "the old encoder counts both ends of each span in that bucket" {
  generation = each(Generation.all)
  for span in generation.spans() {
    timings = [Timing { micros: span.low, requests: 1 }, Timing { micros: span.high, requests: 1 }]
    expect OldCodec.decode(OldCodec.encode("f", generation.number, timings))[0].buckets
      == [OldBucket { low: span.low, high: span.high, count: 2, is_at_limit: false }]
  }
}
