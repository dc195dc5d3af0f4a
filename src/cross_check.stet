// Has the old decoder confirm each record that the new one reads.
import ./bucket { Bucket }
import ./old_codec { OldBucket, OldCodec, OldRecord }
import ./record { Damage, Record }

// What the old decoder did with the record.
pub type Disagreement = refused(Text) | accepted(despite: Damage) | read_differently(function: Text)

// `packed` is exactly one record.
pub fn decode_confirmed(packed: [u8]) -> Record {
  require not packed.is_empty()

  claim if succeeds { result == record.decode(packed) }
  claim if succeeds {
    any OldCodec.decode(given) returned old_records {
      given == packed and old_records.size == 1 and agree(result, old_records[0])
    }
  }

  // A record is only called damaged if the old decoder refuses it too.
  claim if fails Damage { OldCodec.decode(packed) failed _ }

  decoded = record.decode(packed) catch damage {
    _ = OldCodec.decode(packed) catch _ { fail damage }
    fail Disagreement.accepted(damage)
  }

  old_records = OldCodec.decode(packed) catch e { fail Disagreement.refused(e.message) }
  expected = OldRecord { function: decoded.function, buckets: decoded.buckets.map(in_old_form) }
  if old_records != [expected] { fail Disagreement.read_differently(decoded.function) }
  decoded
}

spec fn agree(ours: Record, theirs: OldRecord) -> Bool {
  ours.function == theirs.function
    and ours.buckets.size == theirs.buckets.size
    and every at, bucket in ours.buckets {
      other = theirs.buckets[at]
      bucket.count == other.count
        and bucket.is_saturated == other.is_at_limit
        and bucket.span.low == other.low
        and bucket.span.high == other.high
    }
}

fn in_old_form(bucket: Bucket) -> OldBucket {
  OldBucket {
    low: bucket.span.low,
    high: bucket.span.high,
    count: bucket.count,
    is_at_limit: bucket.is_saturated,
  }
}
