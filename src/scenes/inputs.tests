// Records and targets for the tests of the whole program.
import random
import ../model { TargetLine }
import ../old_codec { OldCodec, Timing }

// Packs one record from pairs of a time in microseconds and a number of requests.
pub fn packed(function: Str, generation: u8, pairs: [(Int, u64)]) -> List<u8> {
  timings = pairs.map(((micros, requests)) => Timing { micros, requests })
  OldCodec.encode(function, generation, timings) catch _ { panic("the record is valid") }
}

// There are few of each, so that records share buckets, and limits fall on their edges.
const names: List<Text> = ["b", "a", "B", "a/b", "*"]
const times = [0, 999, 1000, 1023, 1999, 5000, 5001, 250_000, 255_999, 60_000_001, 1 << 31]
const amounts: List<u64> = [1, 2, 9, 99, 1000, 65_534, 65_535, 2_147_483_647, 1 << 40]
const per_milles = [1, 100, 500, 750, 990, 999, 1000]

pub fn pick<T: Copy>(edit rng: random.Rng, choices: [T]) -> T { choices[rng.below(choices.size)] }

pub fn random_record(edit rng: random.Rng) -> List<u8> {
  timings = List.filled_by(rng.below(4), _ => {
    Timing { micros: pick(edit rng, times), requests: pick(edit rng, amounts) }
  })

  OldCodec.encode(pick(edit rng, names[..4]), u8(1 + rng.below(3)), timings)
}

pub fn random_line(edit rng: random.Rng) -> TargetLine {
  TargetLine {
    function: pick(edit rng, names),
    per_mille: pick(edit rng, per_milles),
    limit: pick(edit rng, times),
  }
}
