import ./helpers { framed }
import ./layout { Generation }
import ./old_codec { Timing }

test "the decoders agree on whatever the old encoder packs" (
  generation: Generation,
  draws: List<(u32, u64)>,
) {
  timings = draws.map(((micros, requests)) => Timing { micros, requests })
  decoded = decode_confirmed(OldCodec.encode("eu/resize-2.1:live_A", generation.number, timings))
  expect decoded.function == "eu/resize-2.1:live_A"
}

test "the decoders accept the same bodies" (generation: Generation, counters: List<u8>) {
  expect_same_acceptance(framed(generation.number, concat([[1, 'f'], counters])))
}

// Random bytes are seldom a valid body, so this stays one change away from one.
test "the decoders agree on a valid body with any byte changed, or cut anywhere" {
  generation = each(Generation.all).number
  timings = [Timing { micros: 0, requests: 1 << 40 }, Timing { micros: 1 << 31, requests: 300 }]
  packed = OldCodec.encode("f", generation, timings)
  body = packed[5..packed.size - 4]
  for at in 0..body.size {
    expect_same_acceptance(framed(generation, body[..at]))
    for byte in 0..256 {
      expect_same_acceptance(framed(generation, concat([body[..at], [u8(byte)], body[at + 1..]])))
    }
  }
}

test "the decoders agree on varints that are padded or too large" {
  for padding in 0..11 {
    for last in 0..4 {
      varint = concat([[0x81], List.filled(padding, u8(0x80)), [u8(last)]])
      expect_same_acceptance(framed(2, concat([[1, 'f'], varint])))
      expect_same_acceptance(framed(3, concat([[1, 'f'], varint, [1]])))
      expect_same_acceptance(framed(3, concat([[1, 'f', 0], varint])))
    }
  }
}

test "the decoders accept the same names" {
  for byte in 0..256 { expect_same_acceptance(framed(2, [1, u8(byte)])) }
  expect decode_confirmed(framed(2, concat([[255], "n".repeat(255)]))).function.size == 255
}

fn expect_same_acceptance(packed: [u8]) {
  _ = decode_confirmed(packed) catch record.Damage(_) { expect OldCodec.decode(packed) fails _ }
}

test "any difference from the old decoder is refused" {
  packed = framed(2, [1, 'f', 7])
  right = OldBucket { low: 0, high: 5000, count: 7, is_at_limit: false }
  expect OldCodec.decode(packed) == [OldRecord { function: "f", buckets: [right] }]

  wrong_answers: List<List<OldRecord>> = [
    [],
    [OldRecord { function: "g", buckets: [right] }],
    [OldRecord { function: "f", buckets: [] }],
    [OldRecord { function: "f", buckets: [OldBucket { ..right, count: 8 }] }],
    [OldRecord { function: "f", buckets: [OldBucket { ..right, high: 4999 }] }],
    [OldRecord { function: "f", buckets: [OldBucket { ..right, is_at_limit: true }] }],
  ]

  for answer in wrong_answers {
    OldCodec.decode.answer_next(answer)
    expect decode_confirmed(packed) fails :read_differently("f")
  }
}

test "what the old decoder refuses is refused" {
  expect decode_confirmed(framed(2, [1, 'f', 7]) + [0]) fails :refused("histpack: truncated record")
}
