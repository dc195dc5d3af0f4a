// Merges the records that the named files held when the run began, or those of standard input.
import cli
import io
import tasks
import ../fleet { Fleet }
import ../record { Record, packs }
import ./snapshot { Snapshot }
import ./stream

spec fn hold(snapshots: [Snapshot], contents: [List<u8>]) -> Bool {
  snapshots.size == contents.size
    and every at, held in snapshots { io.holds(held.path.display(), contents[at]) }
}

// What the file had when the run began, or all of a pipe.
spec fn had(held: Snapshot, contents: [u8]) -> [u8] {
  size = held.size else return contents
  stream.up_to(contents, size)
}

spec fn counted(held: Snapshot, contents: [u8]) -> [u8] {
  if held.size is none { contents } else { record.whole_records(had(held, contents)) }
}

spec fn all_counted(snapshots: [Snapshot], contents: [List<u8>]) -> [u8] {
  if snapshots.is_empty() or contents.is_empty() { return [] }
  all_counted(snapshots[..snapshots.size - 1], contents[..contents.size - 1])
    + counted(snapshots[snapshots.size - 1], contents[contents.size - 1])
}

// `records` has each of those once, unless a file's bytes changed while it was read.
spec fn are_read_from(records: [Record], snapshots: [Snapshot]) -> Bool {
  every contents: List<List<u8>> {
    if hold(snapshots, contents) { packs(all_counted(snapshots, contents), records) }
  }
}

// `offset` is where the counted bytes end, or none if they're all that the file had.
spec fn is_left_from(held: Snapshot, offset: Size?) -> Bool {
  every contents: List<u8> {
    if io.holds(held.path.display(), contents) {
      counted(held, contents).size == (offset else had(held, contents).size)
    }
  }
}

spec fn is_sound_from(held: Snapshot, offset: Size) -> Bool {
  every contents: List<u8> {
    if io.holds(held.path.display(), contents) {
      offset <= contents.size and record.starts_sound(contents[offset..])
    }
  }
}

// Any bytes that the file had and that weren't counted are the start of a sound record.
spec fn hides_no_damage(held: Snapshot) -> Bool {
  every contents: List<u8> {
    if io.holds(held.path.display(), contents) {
      end = counted(held, contents).size
      end == had(held, contents).size
        or (end <= contents.size and record.starts_sound(contents[end..]))
    }
  }
}

spec fn are_read_from_stdin(records: [Record]) -> Bool {
  any io.stdin() returned input {
    every contents: List<u8> {
      if io.holds(input.name, contents) { packs(contents, records) }
    }
  }
}

pub fn read_fleet(files: [cli.File]) -> Fleet {
  claim never uses files except [files.read]
  claim if succeeds and files.is_empty() { are_read_from_stdin(result.records) }
  claim if succeeds and not files.is_empty() {
    any snapshot.take_all(_) returned snapshots {
      snapshots.size == files.size
        and (every at, file in files { snapshots[at].path == file.path() })
        and are_read_from(result.records, snapshots)
        and every held in snapshots { hides_no_damage(held) }
    }
  }

  var all = Fleet.new()
  if files.is_empty() {
    stream.merge_to_end(edit all, io.stdin())
    return all
  }

  snapshots = snapshot.take_all(files.map(file => file.path()))
  refuse_repeats(files, snapshots)
  var unfinished = List<Size?>()
  for at, held in snapshots {
    invariant are_read_from(all.records, snapshots[..at])
    invariant unfinished.size == at
      and every done, offset in unfinished { is_left_from(snapshots[done], offset) }

    spec earlier = all.records
    unfinished.push(read_file(edit all, held) catch e {
      // The first fault in the input is the one that's reported.
      check_finished(snapshots, unfinished)
      fail e
    })

    prove every contents: List<List<u8>> {
      if hold(snapshots[..at + 1], contents) {
        packs(all_counted(snapshots[..at + 1], contents), all.records)
      }
    } by {
      prove hold(snapshots[..at], contents[..at])
      prove io.holds(held.path.display(), contents[at])
      record.files_can_be_joined(
        all_counted(snapshots[..at], contents[..at]),
        earlier,
        counted(held, contents[at]),
        all.records[earlier.size..],
      )
    }
  }

  check_at_end(snapshots, unfinished) catch _ {
    _ = tasks.sleep(time_for_writers)
    check_at_end(snapshots, unfinished)
  }

  all
}

// On a busy machine, a writer can be held up in mid-write for longer than a short run takes.
const time_for_writers = 250ms

fn check_at_end(snapshots: [Snapshot], unfinished: [Size?]) {
  require unfinished.size <= snapshots.size

  check_finished(snapshots, unfinished)
  for held in snapshots { held.confirm_at_end() }
}

pub data Repeated { name: Text }

pub fn Repeated.message(self) -> Text { "{@name}: this file was already given" }

// A file that's named twice, as by two patterns that overlap, would have its requests counted
// twice.
fn refuse_repeats(files: [cli.File], snapshots: [Snapshot]) {
  require files.size == snapshots.size

  var seen = Set<(Int, Int)>()
  for at, held in snapshots {
    if not seen.add((held.at_start.device, held.at_start.inode)) {
      fail Repeated { name: "{files[at]}" }
    }
  }
}

// Returns where the file's last record starts, if that was unfinished when the run began.
fn read_file(edit all: Fleet, held: Snapshot) -> Size? {
  claim (old all).records.is_prefix_of(all.records)
  claim if succeeds { is_left_from(held, result) }
  claim every contents: List<u8> {
    if succeeds and io.holds(held.path.display(), contents) {
      packs(counted(held, contents), all.records[(old all).records.size..])
    }
  }

  file = held.open()
  size = held.size else {
    stream.merge_to_end(edit all, file.reader())
    return none
  }

  var input = file.reader(max_bytes: size)
  checksum = stream.merge_whole_records(edit all, edit input) catch e {
    held.confirm_again(file)
    fail e
  }

  prove every contents: List<u8> {
    if io.holds(held.path.display(), contents) {
      input.position() <= had(held, contents).size
        and counted(held, contents) == had(held, contents)[..input.position()]
    }
  } by {
    spec given = had(held, contents)
    record.only_the_rest_is_left_off(
      given[..input.position()],
      all.records[(old all).records.size..],
      input.buffered(),
    )
  }

  held.confirm(checksum)
  if input.buffered().is_empty() { none } else { input.position() }
}

// `unfinished` has what `read_file` returned for each file so far. Those records are left for the
// next run, but they have to be whole and sound by now.
fn check_finished(snapshots: [Snapshot], unfinished: [Size?]) {
  require unfinished.size <= snapshots.size

  claim if succeeds {
    every at, start in unfinished {
      if start is some(offset) { is_sound_from(snapshots[at], offset) }
    }
  }

  for at, start in unfinished {
    offset = start else continue
    file = snapshots[at].open()
    snapshots[at].confirm_again(file)
    stream.refuse_unless_starts_sound(file.reader(at: offset))
  }
}
