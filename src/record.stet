// Decodes the packed format of FORMAT.md.
import crc
import cursor { Cursor }
import ./bucket { Bucket, Span }
import ./layout { Generation }

pub const header_size = 5
const checksum_size = 4

pub type FunctionName = Text where 1 <= it.size <= 255 and it.bytes.all(is_name_byte)

fn is_name_byte(byte: u8) -> Bool {
  byte.is_letter() or byte.is_digit() or byte is '-' | '_' | '.' | '/' | ':'
}

// Empty buckets are left out.
pub data Record { function: FunctionName, buckets: List<Bucket> }

pub table Damage     | message: Str {
  truncated          | "the record is cut short"
  not_a_record       | "this isn't a packed histogram"
  wrong_checksum     | "the record's checksum is wrong"
  unknown_generation | "the record has an unknown bucket layout"
  invalid_name       | "the record's function name is invalid"
  invalid_counters   | "the record's counters are invalid"
}

// Returns the size of the record that `packed` starts with. It only needs the header.
pub fn packed_size(packed: [u8]) -> Size {
  claim if succeeds { result >= header_size + checksum_size }

  body_size = packed.be16(3) else fail Damage.truncated
  if not packed.starts_with("LH") { fail Damage.not_a_record }
  header_size + Int(body_size) + checksum_size
}

spec fn marks_saturation(buckets: [Bucket], limit: Int) -> Bool {
  every bucket in buckets {
    bucket.count <= limit and bucket.is_saturated == (bucket.count == limit)
  }
}

// Decodes the record that `packed` starts with.
pub fn decode(packed: [u8]) -> Record {
  // A bucket is marked as saturated exactly when it's at the limit of the record's generation.
  claim if succeeds {
    any generation: Generation {
      generation.number == packed[2] and marks_saturation(result.buckets, generation.counter_limit)
    }
  }

  end = packed_size(packed) - checksum_size
  checksum = packed.be32(end) else fail Damage.truncated
  if crc.crc32(0, packed[..end]) != checksum { fail Damage.wrong_checksum }

  generation = Generation.all.first_where(known => known.number == packed[2])
    else fail Damage.unknown_generation

  var body = cursor.new(packed[header_size..end])
  function = read_name(edit body) catch cursor.Error(_) { fail Damage.invalid_name }
  buckets = read_counters(edit body, generation) catch cursor.Error(_) {
    fail Damage.invalid_counters
  }

  Record { function, buckets }
}

// `contents` is exactly these records, one after another. The sizes are written out as FORMAT.md
// gives them, so that a slip in `packed_size` can't get into this too.
pub spec fn packs(contents: [u8], records: [Record]) -> Bool {
  if records.is_empty() { return contents.is_empty() }
  if contents.size < 5 { return false }

  size = 5 + 256 * Int(contents[3]) + Int(contents[4]) + 4
  size <= contents.size
    and (decode(contents[..size]) returns decoded and decoded == records[0])
    and packs(contents[size..], records[1..])
}

pub proof fn files_can_be_joined(a: [u8], in_a: [Record], b: [u8], in_b: [Record]) {
  require packs(a, in_a), packs(b, in_b)

  claim packs(a + b, in_a + in_b)

  if not in_a.is_empty() {
    size = 5 + 256 * Int(a[3]) + Int(a[4]) + 4
    files_can_be_joined(a[size..], in_a[1..], b, in_b)
  }
}

// The size of the record that `contents` starts with, or none if they end before it does.
pub spec fn first_size(contents: [u8]) -> Int? {
  if contents.size < 5 { return none }

  size = 5 + 256 * Int(contents[3]) + Int(contents[4]) + 4
  if size <= contents.size { size } else { none }
}

pub spec fn starts_sound(contents: [u8]) -> Bool {
  first_size(contents) is some(size) and decode(contents[..size]) returns _
}

// Leaves off a last record that's unfinished.
pub spec fn whole_records(contents: [u8]) -> [u8] {
  size = first_size(contents) else return []
  contents[..size] + whole_records(contents[size..])
}

pub proof fn only_the_rest_is_left_off(whole: [u8], records: [Record], rest: [u8]) {
  require packs(whole, records), first_size(rest) is none

  claim whole_records(whole + rest) == whole

  if not records.is_empty() {
    size = 5 + 256 * Int(whole[3]) + Int(whole[4]) + 4
    only_the_rest_is_left_off(whole[size..], records[1..], rest)
  }
}

fn read_name(edit body: Cursor) -> FunctionName {
  size = body.u8()
  name = body.bytes(size).utf8() else fail Damage.invalid_name
  FunctionName.of(name) else fail Damage.invalid_name
}

fn read_counters(edit body: Cursor, generation: Generation) -> List<Bucket> {
  claim if succeeds { marks_saturation(result, generation.counter_limit) }

  spans = generation.spans()
  limit = generation.counter_limit
  var buckets = List<Bucket>()
  match generation {
    :first => for span in spans { add_counter(edit buckets, span, body.be16(), limit) }
    :second => for span in spans {
      if body.is_at_end() { break }
      add_counter(edit buckets, span, body.varint(), limit)
    }
    :third => {
      var rest = spans
      while not body.is_at_end() {
        skipped = body.varint_size()
        counter = body.varint()
        if skipped >= rest.size or counter == 0 { fail Damage.invalid_counters }
        add_counter(edit buckets, rest[skipped], counter, limit)
        rest = rest[skipped + 1..]
      }
    }
  }

  if not body.is_at_end() { fail Damage.invalid_counters }
  buckets
}

fn add_counter(edit buckets: List<Bucket>, span: Span, counter: u64, limit: Int) {
  if counter > limit { fail Damage.invalid_counters }
  count = Int(counter)
  if count > 0 {
    buckets.push(Bucket { span, count, is_saturated: count == limit })
  }
}
