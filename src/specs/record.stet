// What claims say of records, and of the bytes that hold them.
part of record

// The size of the record that `contents` starts with, or none if they end before it does.
// It's written out as FORMAT.md gives it, so that a slip in `packed_size` can't get into this too.
pub spec fn first_size(contents: [u8]) -> Int? {
  if contents.size < 5 { return none }

  size = 5 + 256 * Int(contents[3]) + Int(contents[4]) + 4
  if size <= contents.size { size } else { none }
}

// `contents` is exactly these records, one after another.
pub spec fn packs(contents: [u8], records: [Record]) -> Bool {
  if records.is_empty() { return contents.is_empty() }

  size = first_size(contents) else return false
  packed = contents[..size]

  // One record always fits in a List. Testing that here keeps `decode`'s limit off the whole input.
  packed.size <= Size.max_items()
    and (decode(packed) returns decoded and decoded == records[0])
    and packs(contents[size..], records[1..])
}

pub spec fn starts_sound(contents: [u8]) -> Bool {
  first_size(contents) is some(size) and decode(contents[..size]) returns _
}

// Leaves off a last record that's unfinished.
pub spec fn whole_records(contents: [u8]) -> [u8] {
  size = first_size(contents) else return []
  contents[..size] + whole_records(contents[size..])
}

spec fn marks_saturation(buckets: [Bucket], limit: Int) -> Bool {
  every bucket in buckets {
    bucket.count <= limit and bucket.is_saturated == (bucket.count == limit)
  }
}
