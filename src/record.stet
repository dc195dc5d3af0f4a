// Decodes the packed format of FORMAT.md.
part specs/record, proofs/record

import crc
import cursor { Cursor }
import ./bucket { Bucket, Span }
import ./layout { Generation }

pub const header_size = 5
const checksum_size = 4

pub type FunctionName = Text where 1 <= it.size <= 255 and it.bytes.all(is_name_byte)

fn is_name_byte(byte: u8) -> Bool {
  byte.is_letter() or byte.is_digit() or byte is '-' | '_' | '.' | '/' | ':'
}

// Empty buckets are left out.
pub data Record { function: FunctionName, buckets: List<Bucket> }

pub table Damage     | message: Str {
  truncated          | "the record is cut short"
  not_a_record       | "this isn't a packed histogram"
  wrong_checksum     | "the record's checksum is wrong"
  unknown_generation | "the record has an unknown bucket layout"
  invalid_name       | "the record's function name is invalid"
  invalid_counters   | "the record's counters are invalid"
}

// Returns the size of the record that `packed` starts with. It only needs the header.
pub fn packed_size(packed: [u8]) -> Size {
  claim if succeeds { result >= header_size + checksum_size }

  body_size = packed.be16(3) else fail Damage.truncated
  if not packed.starts_with("LH") { fail Damage.not_a_record }
  header_size + Int(body_size) + checksum_size
}

// Decodes the record that `packed` starts with.
pub fn decode(packed: [u8]) -> Record {
  // A bucket is marked as saturated exactly when it's at the limit of the record's generation.
  claim if succeeds {
    any generation: Generation {
      generation.number == packed[2] and marks_saturation(result.buckets, generation.counter_limit)
    }
  }

  end = packed_size(packed) - checksum_size
  checksum = packed.be32(end) else fail Damage.truncated
  if crc.crc32(0, packed[..end]) != checksum { fail Damage.wrong_checksum }

  generation = Generation.all.first_where(known => known.number == packed[2])
    else fail Damage.unknown_generation

  var body = cursor.new(packed[header_size..end])
  function = read_name(edit body) catch cursor.Error(_) { fail Damage.invalid_name }
  buckets = read_counters(edit body, generation) catch cursor.Error(_) {
    fail Damage.invalid_counters
  }

  Record { function, buckets }
}

fn read_name(edit body: Cursor) -> FunctionName {
  size = body.u8()
  name = body.bytes(size).utf8() else fail Damage.invalid_name
  FunctionName.of(name) else fail Damage.invalid_name
}

fn read_counters(edit body: Cursor, generation: Generation) -> List<Bucket> {
  claim if succeeds { marks_saturation(result, generation.counter_limit) }

  spans = generation.spans()
  limit = generation.counter_limit
  var buckets = List<Bucket>()
  match generation {
    :first => for span in spans { add_counter(edit buckets, span, body.be16(), limit) }
    :second => for span in spans {
      if body.is_at_end() { break }
      add_counter(edit buckets, span, body.varint(), limit)
    }
    :third => {
      var rest = spans
      while not body.is_at_end() {
        skipped = body.varint_size()
        counter = body.varint()
        if skipped >= rest.size or counter == 0 { fail Damage.invalid_counters }
        add_counter(edit buckets, rest[skipped], counter, limit)
        rest = rest[skipped + 1..]
      }
    }
  }

  if not body.is_at_end() { fail Damage.invalid_counters }
  buckets
}

fn add_counter(edit buckets: List<Bucket>, span: Span, counter: u64, limit: Int) {
  if counter > limit { fail Damage.invalid_counters }
  count = Int(counter)
  if count > 0 {
    buckets.push(Bucket { span, count, is_saturated: count == limit })
  }
}
