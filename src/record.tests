import ./helpers { framed }
import ./old_codec { OldCodec, Timing }

fn damage_in(packed: [u8]) -> Damage? {
  _ = decode(packed) catch damage { return damage }
  none
}

fn expect_both_refuse(packed: [u8], damage: Damage) {
  expect damage_in(packed) == damage
  expect OldCodec.decode(packed) fails _
}

test "10 ms falls in a different bucket in each generation" {
  (generation, low, high) = each((u8(1), 8000, 15_999), (2, 5001, 10_000), (3, 8192, 10_239))
  packed = OldCodec.encode("resize", generation, [Timing { micros: 10_000, requests: 200 }])
  expect packed_size(packed[..header_size]) == packed.size
  expect decode(packed)
    == Record { function: "resize", buckets: [Bucket { span: Span { low, high }, count: 200 }] }
}

test "a counter is saturated from the request that takes it to its limit" {
  (generation, limit) = each((u8(1), 65_535), (2, 2_147_483_647), (3, 4_294_967_295))
  requests = limit + each(-1, 0, 1)
  packed = OldCodec.encode("f", generation, [Timing { micros: 0, requests: u64(requests) }])
  expect decode(packed).buckets.map(bucket => (bucket.count, bucket.is_saturated))
    == [(min(requests, limit), requests >= limit)]
}

test "each kind of damage is named" {
  expect_both_refuse("plain text", :not_a_record)
  expect_both_refuse(concat(["LH", [2, 0, 2, 1, 'f', 0, 0, 0, 0]]), :wrong_checksum)
  expect_both_refuse(framed(4, [1, 'f']), :unknown_generation)
  expect_both_refuse(framed(2, []), :invalid_name)
  expect_both_refuse(framed(2, [0]), :invalid_name)
  expect_both_refuse(framed(2, [2, 'f']), :invalid_name)
  expect_both_refuse(framed(2, [1, '\n']), :invalid_name)
}

test "counters that don't fit their layout are refused" {
  cases: List<(u8, List<u8>)> = [
    (1, List.filled(27, u8(0))),  // Too few.
    (1, List.filled(30, u8(0))),  // Too many.
    (2, List.filled(15, u8(0))),
    (2, [0x80, 0x80, 0x80, 0x80, 0x08]),  // One above the limit.
    (3, [0, 0x80, 0x80, 0x80, 0x80, 0x10]),
    (2, List.filled(10, u8(0x80)) + [0]),  // A varint of eleven bytes.
    (3, [94, 1]),                          // Past the last bucket.
    (3, [93, 1, 0, 1]),
    (3, [5, 0]),  // An empty bucket.
    (3, [5]),
  ]

  for (generation, counters) in cases {
    expect_both_refuse(framed(generation, concat([[1, 'f'], counters])), :invalid_counters)
  }
}

test "a record that's cut short or has a bit flipped is refused" {
  packed = OldCodec.encode("f", each(1, 2, 3), [Timing { micros: 10_000, requests: 200 }])
  for size in 1..packed.size { expect_both_refuse(packed[..size], :truncated) }
  for bit in 0..8 * packed.size {
    var damaged = copy packed
    damaged[bit / 8] ^= 1 << (bit % 8)
    expect decode(damaged) fails _
  }
}
