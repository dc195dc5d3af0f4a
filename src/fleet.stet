// The merged requests of every function.
import io
import ./bucket { Bucket }
import ./cross_check { Disagreement }
import ./histogram { Histogram, TooManyRequests }
import ./record { Damage, Record }

pub type Fleet { pub readonly histograms: Map<Text, Histogram> }

pub fn Fleet.new() -> Fleet { Fleet { histograms: Map() } }

pub spec fn Fleet.added_for(self, function: Str) -> [Bucket] {
  merged = @histograms.get(function) else return []
  merged.added
}

pub fn Fleet.add(edit self, decoded: Record) {
  // All of a record's buckets go to its own function, and to no other.
  claim if succeeds {
    @added_for(decoded.function) == (old self).added_for(decoded.function) + decoded.buckets
  }

  claim every other: Text {
    other == decoded.function or @added_for(other) == (old self).added_for(other)
  }

  @histograms.get_or_insert(decoded.function, Histogram.new()).add_all(decoded.buckets)
}

pub type Problem = damaged(Damage) | disputed(Disagreement) | too_many_requests
pub data BadRecord { offset: Int, problem: Problem }

// Only one record is held at a time, so the input can be any size.
pub fn Fleet.read(edit self, take input: io.Reader) {
  while input.fill(record.header_size) > 0 {
    offset = input.position()
    @read_record(edit input) catch e {
      match e {
        Damage(damage) => fail BadRecord { offset, problem: :damaged(damage) }
        Disagreement(how) => fail BadRecord { offset, problem: :disputed(how) }
        TooManyRequests(_) => fail BadRecord { offset, problem: :too_many_requests }
        io.Error(unreadable) => fail unreadable
      }
    }
  }
}

fn Fleet.read_record(edit self, edit input: io.Reader) {
  size = record.packed_size(input.buffered())
  if input.fill(size) < size { fail Damage.truncated }
  @add(cross_check.decode_confirmed(input.buffered()[..size]))
  input.skip(size)
}
