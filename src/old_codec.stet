// The old Go encoder and decoder in legacy/. old_codec.go answers the port.
import glue

// `high` is the largest Int for a bucket that has no end.
pub data OldBucket { low: Int, high: Int, count: Int, is_at_limit: Bool }

// Empty buckets are left out.
pub data OldRecord { function: Text, buckets: List<OldBucket> }

// Some requests that each took the same time.
pub data Timing { micros: Int, requests: u64 }

pub port OldCodec {
  // Decodes any number of whole records.
  decode(packed: [u8]) readonly -> List<OldRecord> fails glue.LibraryError

  // Packs one record, as the platform does. Only tests call this.
  encode(function: Str, generation: u8, timings: [Timing]) readonly -> List<u8>
    fails glue.LibraryError
}
