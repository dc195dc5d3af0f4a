// The merged requests of every function.
part proofs/fleet

import ./bucket { Bucket, total }
import ./histogram { Histogram }
import ./record { Record }

pub type Fleet {
  pub readonly histograms: Map<Text, Histogram>,
  pub readonly records: ProofOnly<List<Record>>,  // The records as they came, before merging.
}
  // A function's histogram is made of its own records, each of them once.
  claim every function: Text {
    if @histograms.get(function) is some(merged) {
      merged.added == buckets_of(@records, function) and has_function(@records, function)
    } else {
      buckets_of(@records, function).is_empty() and not has_function(@records, function)
    }
  }

pub spec fn buckets_of(records: [Record], function: Str) -> [Bucket] {
  records.flat_map(one => if one.function == function { one.buckets } else { [] })
}

pub spec fn has_function(records: [Record], function: Str) -> Bool {
  any one in records { one.function == function }
}

pub fn Fleet.new() -> Fleet {
  claim result.records.is_empty()

  Fleet { histograms: Map(), records: proof_only([]) }
}

spec fn Fleet.added_for(self, function: Str) -> [Bucket] {
  merged = @histograms.get(function) else return []
  merged.added
}

pub fn Fleet.add(edit self, decoded: Record) {
  claim fails == (total((old self).added_for(decoded.function) + decoded.buckets) > Int.max_value())
  claim @records == if succeeds { old @records + [decoded] } else { old @records }

  // All of a record's buckets go to its own function, and to no other.
  claim if succeeds {
    @added_for(decoded.function) == (old self).added_for(decoded.function) + decoded.buckets
  }

  claim every other: Text {
    other == decoded.function or @added_for(other) == (old self).added_for(other)
  }

  if edit @histograms.get(decoded.function) is some(merged) {
    merged.add_all(decoded.buckets)
  } else {
    // It's stored last, so that a record that's refused leaves no trace.
    var first = Histogram.new()
    first.add_all(decoded.buckets)
    @histograms[decoded.function] = first
  }

  @records = proof_only(@records + [decoded])
}

pub proof fn order_does_not_matter(a: Fleet, b: Fleet, function: Text) {
  require is_permutation(a.records, b.records)

  claim a.histograms.has(function) == b.histograms.has(function)
  claim if a.histograms.get(function) is some(ours) and b.histograms.get(function) is some(theirs) {
    is_permutation(ours.added, theirs.added)
      and ours.buckets == theirs.buckets
      and ours.requests == theirs.requests
  }

  buckets_are_only_reordered(a.records, b.records, function)
  if a.histograms.get(function) is some(ours) and b.histograms.get(function) is some(theirs) {
    histogram.order_does_not_matter(ours, theirs)
  }
}
