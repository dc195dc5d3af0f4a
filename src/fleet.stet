// The merged requests of every function.
part proofs/fleet

import crc
import io
import system
import ./bucket { Bucket, total }
import ./cross_check { Disagreement }
import ./histogram { Histogram, TooManyRequests }
import ./record { Damage, Record, packs }

pub type Fleet {
  pub readonly histograms: Map<Text, Histogram>,
  pub readonly records: ProofOnly<List<Record>>,  // The records as they came, before merging.
}
  // A function's histogram is made of its own records, each of them once.
  claim every function: Text {
    if @histograms.get(function) is some(merged) {
      merged.added == buckets_of(@records, function) and has_function(@records, function)
    } else {
      buckets_of(@records, function).is_empty() and not has_function(@records, function)
    }
  }

pub spec fn buckets_of(records: [Record], function: Str) -> [Bucket] {
  records.flat_map(one => if one.function == function { one.buckets } else { [] })
}

pub spec fn has_function(records: [Record], function: Str) -> Bool {
  any one in records { one.function == function }
}

pub fn Fleet.new() -> Fleet {
  claim result.records.is_empty()

  Fleet { histograms: Map(), records: proof_only([]) }
}

spec fn Fleet.added_for(self, function: Str) -> [Bucket] {
  merged = @histograms.get(function) else return []
  merged.added
}

pub fn Fleet.add(edit self, decoded: Record) {
  claim fails == (total((old self).added_for(decoded.function) + decoded.buckets) > Int.max_value())
  claim @records == if succeeds { old @records + [decoded] } else { old @records }

  // All of a record's buckets go to its own function, and to no other.
  claim if succeeds {
    @added_for(decoded.function) == (old self).added_for(decoded.function) + decoded.buckets
  }

  claim every other: Text {
    other == decoded.function or @added_for(other) == (old self).added_for(other)
  }

  if edit @histograms.get(decoded.function) is some(merged) {
    merged.add_all(decoded.buckets)
  } else {
    // It's stored last, so that a record that's refused leaves no trace.
    var first = Histogram.new()
    first.add_all(decoded.buckets)
    @histograms[decoded.function] = first
  }

  @records = proof_only(@records + [decoded])
}

pub proof fn order_does_not_matter(a: Fleet, b: Fleet, function: Text) {
  require is_permutation(a.records, b.records)

  claim a.histograms.has(function) == b.histograms.has(function)
  claim if a.histograms.get(function) is some(ours) and b.histograms.get(function) is some(theirs) {
    is_permutation(ours.added, theirs.added)
      and ours.buckets == theirs.buckets
      and ours.requests == theirs.requests
  }

  buckets_are_only_reordered(a.records, b.records, function)
  if a.histograms.get(function) is some(ours) and b.histograms.get(function) is some(theirs) {
    histogram.order_does_not_matter(ours, theirs)
  }
}

pub type Problem = damaged(Damage) | disputed(Disagreement) | too_many_requests
pub data BadRecord { offset: Int, problem: Problem }

// Merges all of an input that can't be looked at again, so its last record has to be whole.
pub fn Fleet.read(edit self, take input: io.Reader) {
  proved require input.position() == 0 and input.end == system.no_limit

  // Each record of the input is merged once, and no byte is left over.
  claim never uses files except [files.read]
  claim (old @records).is_prefix_of(@records)
  claim every contents: List<u8> {
    if succeeds and io.holds((old input).name, contents) {
      packs(contents, @records[(old @records).size..])
    }
  }

  _ = @read_whole_records(edit input)
  if not input.buffered().is_empty() { fail cut_short(input) }
}

pub spec fn up_to(contents: [u8], end: Size) -> [u8] { contents[..min(contents.size, end)] }

// Leaves an unfinished last record in the input's buffer, and returns the CRC-64 of all of the
// input. Only one record is held at a time, so the input can be any size.
pub fn Fleet.read_whole_records(edit self, edit input: io.Reader) -> u64 {
  proved require input.position() == 0

  // Each whole record is merged once.
  claim never uses files except [files.read]
  claim input.name == (old input).name
  claim (old @records).is_prefix_of(@records)
  claim every contents: List<u8> {
    if succeeds and io.holds(input.name, contents) {
      given = up_to(contents, (old input).end)
      input.position() <= given.size
        and packs(given[..input.position()], @records[(old @records).size..])
        and input.buffered() == given[input.position()..]
        and record.first_size(input.buffered()) is none
    }
  }

  var checksum: u64 = 0
  while next_record(edit input) is some((decoded, size)) {
    invariant input.name == (old input).name and input.end == (old input).end
    invariant (old @records).is_prefix_of(@records)
    invariant every contents: List<u8> {
      if io.holds(input.name, contents) {
        given = up_to(contents, input.end)
        input.position() <= given.size
          and packs(given[..input.position()], @records[(old @records).size..])
      }
    }

    spec earlier = @records[(old @records).size..]
    spec offset = input.position()
    @add(decoded) catch TooManyRequests(_) {
      fail BadRecord { offset: input.position(), problem: :too_many_requests }
    }

    checksum = crc.crc64(checksum, input.buffered()[..size])
    input.skip(size)

    prove @records[(old @records).size..] == earlier + [decoded]
    prove every contents: List<u8> {
      if io.holds(input.name, contents) {
        given = up_to(contents, input.end)
        input.position() <= given.size and packs(given[..input.position()], earlier + [decoded])
      }
    } by {
      spec given = up_to(contents, input.end)
      prove input.position() <= given.size
      record.files_can_be_joined(given[..offset], earlier, given[offset..offset + size], [decoded])
      prove given[..offset] + given[offset..offset + size] == given[..input.position()]
    }
  }

  crc.crc64(checksum, input.buffered())
}

// Fails unless the input starts with a record that's whole and sound.
pub fn check_record(take input: io.Reader) {
  claim every contents: List<u8> {
    if succeeds and io.holds((old input).name, contents) {
      (old input).position() <= contents.size
        and record.starts_sound(contents[(old input).position()..])
    }
  }

  if next_record(edit input) is none { fail cut_short(input) }
}

fn cut_short(input: io.Reader) -> BadRecord {
  BadRecord { offset: input.position(), problem: :damaged(:truncated) }
}

// Returns the next record and its size, and leaves it in the buffer. Returns none if the input ends
// before the record does.
fn next_record(edit input: io.Reader) -> (Record, Size)? {
  claim input.name == (old input).name and input.end == (old input).end
  claim input.position() == (old input).position()
  claim if succeeds and result is some((decoded, size)) {
    size <= input.buffered().size and packs(input.buffered()[..size], [decoded])
  }

  claim if succeeds and result is none { record.first_size(input.buffered()) is none }
  claim every contents: List<u8> {
    given = up_to(contents, input.end)
    if succeeds and io.holds(input.name, contents) and input.position() <= given.size {
      input.buffered().is_prefix_of(given[input.position()..])
        and (result is not none or input.buffered() == given[input.position()..])
    }
  }

  offset = input.position()
  {
    if input.fill(record.header_size) < record.header_size { return none }
    size = record.packed_size(input.buffered())
    if input.fill(size) < size { return none }
    (cross_check.decode_confirmed(input.buffered()[..size]), size)
  } catch e {
    match e {
      Damage(damage) => fail BadRecord { offset, problem: :damaged(damage) }
      Disagreement(how) => fail BadRecord { offset, problem: :disputed(how) }
      io.Error(unreadable) => fail unreadable
    }
  }
}
