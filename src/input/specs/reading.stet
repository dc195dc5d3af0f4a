// Which bytes of the input a report has to count. `contents` is all that a file holds, including
// whatever was appended during the run.
part of reading

spec fn are_contents_of(contents: [List<u8>], snapshots: [Snapshot]) -> Bool {
  snapshots.size == contents.size
    and every at, snapshot in snapshots { io.holds(snapshot.path.display(), contents[at]) }
}

// What the file had when the run began, or all of a pipe.
spec fn bytes_at_start(snapshot: Snapshot, contents: [u8]) -> [u8] {
  match snapshot.extent {
    :noted(bytes) => stream.up_to(contents, bytes.size)
    :to_end => contents
  }
}

// A file's unfinished last record is left off, but nothing of a pipe is.
spec fn counted_bytes(snapshot: Snapshot, contents: [u8]) -> [u8] {
  match snapshot.extent {
    :noted(_) => record.whole_records(bytes_at_start(snapshot, contents))
    :to_end => contents
  }
}

spec fn all_counted_bytes(snapshots: [Snapshot], contents: [List<u8>]) -> [u8] {
  if snapshots.is_empty() or contents.is_empty() { return [] }
  all_counted_bytes(snapshots[..snapshots.size - 1], contents[..contents.size - 1])
    + counted_bytes(snapshots[snapshots.size - 1], contents[contents.size - 1])
}

// `records` are exactly those in the counted bytes, unless a file's bytes changed while it was
// read.
spec fn are_read_from(records: [Record], snapshots: [Snapshot]) -> Bool {
  every contents: List<List<u8>> {
    if are_contents_of(contents, snapshots) {
      packs(all_counted_bytes(snapshots, contents), records)
    }
  }
}

spec fn are_read_from_stdin(records: [Record]) -> Bool {
  any io.stdin() returned input {
    every contents: List<u8> {
      if io.holds(input.name, contents) { packs(contents, records) }
    }
  }
}

// `offset` is where the counted bytes end, or none if they're all that the file had.
spec fn is_counted_up_to(snapshot: Snapshot, offset: Size?) -> Bool {
  every contents: List<u8> {
    if io.holds(snapshot.path.display(), contents) {
      counted_bytes(snapshot, contents).size
        == (offset else bytes_at_start(snapshot, contents).size)
    }
  }
}

// All that the file had was counted, or else the rest is one of the unfinished records.
spec fn is_accounted_for(snapshot: Snapshot, unfinished: [UnfinishedRecord]) -> Bool {
  is_counted_up_to(snapshot, none) or any one in unfinished {
    identical(one.snapshot, snapshot) and is_counted_up_to(snapshot, one.offset)
  }
}

spec fn UnfinishedRecord.is_now_sound(self) -> Bool {
  every contents: List<u8> {
    if io.holds(@snapshot.path.display(), contents) { has_sound_record_at(contents, @offset) }
  }
}

// Any bytes that the file had and that weren't counted are the start of a sound record.
spec fn hides_no_damage(snapshot: Snapshot) -> Bool {
  every contents: List<u8> {
    if io.holds(snapshot.path.display(), contents) {
      end = counted_bytes(snapshot, contents).size
      end == bytes_at_start(snapshot, contents).size or has_sound_record_at(contents, end)
    }
  }
}

spec fn has_sound_record_at(contents: [u8], offset: Int) -> Bool {
  0 <= offset <= contents.size and record.starts_sound(contents[offset..])
}
