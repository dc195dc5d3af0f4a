// Reads the records of one open input, in order.
import crc
import io
import system
import ../cross_check { Disagreement }
import ../fleet { Fleet }
import ../histogram { TooManyRequests }
import ../record { Damage, Record, packs }

pub type Problem = damaged(Damage) | disputed(Disagreement) | too_many_requests
pub data BadRecord { source: Text, offset: Int, problem: Problem }

pub fn BadRecord.message(self) -> Text {
  reason: Text = match @problem {
    :damaged(damage) => damage.message
    :too_many_requests => "the function has too many requests to count"
    :disputed(:refused(why)) => "the old decoder refuses this record: {why}"
    :disputed(:accepted(damage)) => "only the old decoder accepts this record: {damage.message}"
    :disputed(:read_differently(function)) =>
      "the old decoder reads this record of {function} differently"
  }

  "{@source}: byte {@offset}: {reason}"
}

// Merges all of an input that can't be looked at again, so its last record has to be whole.
pub fn merge_to_end(edit all: Fleet, take input: io.Reader) {
  proved require input.position() == 0 and input.end == system.no_limit

  // Each record of the input is merged once, and no byte is left over.
  claim never uses files except [files.read]
  claim (old all).records.is_prefix_of(all.records)
  claim every contents: List<u8> {
    if succeeds and io.holds((old input).name, contents) {
      packs(contents, all.records[(old all).records.size..])
    }
  }

  _ = merge_whole_records(edit all, edit input)
  if not input.buffered().is_empty() { fail bad_record(input, :damaged(:truncated)) }
}

pub spec fn up_to(contents: [u8], end: Size) -> [u8] { contents[..min(contents.size, end)] }

// Leaves an unfinished last record in the input's buffer, and returns the CRC-64 of all of the
// input. Only one record is held at a time, so the input can be any size.
pub fn merge_whole_records(edit all: Fleet, edit input: io.Reader) -> u64 {
  proved require input.position() == 0

  // Each whole record is merged once.
  claim never uses files except [files.read]
  claim input.name == (old input).name
  claim (old all).records.is_prefix_of(all.records)
  claim every contents: List<u8> {
    if succeeds and io.holds(input.name, contents) {
      given = up_to(contents, (old input).end)
      input.position() <= given.size
        and packs(given[..input.position()], all.records[(old all).records.size..])
        and input.buffered() == given[input.position()..]
        and record.first_size(input.buffered()) is none
    }
  }

  var checksum: u64 = 0
  while next_record(edit input) is some((decoded, size)) {
    invariant input.name == (old input).name and input.end == (old input).end
    invariant (old all).records.is_prefix_of(all.records)
    invariant every contents: List<u8> {
      if io.holds(input.name, contents) {
        given = up_to(contents, input.end)
        input.position() <= given.size
          and packs(given[..input.position()], all.records[(old all).records.size..])
      }
    }

    spec earlier = all.records[(old all).records.size..]
    spec offset = input.position()
    all.add(decoded) catch TooManyRequests(_) { fail bad_record(input, :too_many_requests) }

    checksum = crc.crc64(checksum, input.buffered()[..size])
    input.skip(size)

    prove all.records[(old all).records.size..] == earlier + [decoded]
    prove every contents: List<u8> {
      if io.holds(input.name, contents) {
        given = up_to(contents, input.end)
        input.position() <= given.size and packs(given[..input.position()], earlier + [decoded])
      }
    } by {
      spec given = up_to(contents, input.end)
      prove input.position() <= given.size
      record.files_can_be_joined(given[..offset], earlier, given[offset..offset + size], [decoded])
      prove given[..offset] + given[offset..offset + size] == given[..input.position()]
    }
  }

  crc.crc64(checksum, input.buffered())
}

// The first record has to be whole too. It isn't merged.
pub fn refuse_unless_starts_sound(take input: io.Reader) {
  claim every contents: List<u8> {
    if succeeds and io.holds((old input).name, contents) {
      (old input).position() <= contents.size
        and record.starts_sound(contents[(old input).position()..])
    }
  }

  if next_record(edit input) is none { fail bad_record(input, :damaged(:truncated)) }
}

// Blames the record that starts where the input now is.
fn bad_record(input: io.Reader, take problem: Problem) -> BadRecord {
  BadRecord { source: input.name, offset: input.position(), problem }
}

// Returns the next record and its size, and leaves it in the buffer. Returns none if the input ends
// before the record does.
fn next_record(edit input: io.Reader) -> (Record, Size)? {
  claim input.name == (old input).name and input.end == (old input).end
  claim input.position() == (old input).position()
  claim if succeeds and result is some((decoded, size)) {
    size <= input.buffered().size and packs(input.buffered()[..size], [decoded])
  }

  claim if succeeds and result is none { record.first_size(input.buffered()) is none }
  claim every contents: List<u8> {
    given = up_to(contents, input.end)
    if succeeds and io.holds(input.name, contents) and input.position() <= given.size {
      input.buffered().is_prefix_of(given[input.position()..])
        and (result is not none or input.buffered() == given[input.position()..])
    }
  }

  {
    if input.fill(record.header_size) < record.header_size { return none }
    size = record.packed_size(input.buffered())
    if input.fill(size) < size { return none }
    (cross_check.decode_confirmed(input.buffered()[..size]), size)
  } catch e {
    match e {
      Damage(damage) => fail bad_record(input, :damaged(damage))
      Disagreement(how) => fail bad_record(input, :disputed(how))
      io.Error(unreadable) => fail unreadable
    }
  }
}
