// Merges the records that the named files held when the run began, or those of standard input.
part specs/reading

import cli
import io
import tasks
import ../fleet { Fleet }
import ../record { Record, packs }
import ./snapshot { Snapshot, take_all }
import ./stream

// On a busy machine, a writer can be held up in mid-write for longer than a short run takes.
const time_for_writers = 250ms

pub data Repeated { name: Text }

pub fn Repeated.message(self) -> Text { "{@name}: this file was already given" }

// A file's last record, which wasn't whole when the run began. It's left for the next run.
data UnfinishedRecord { snapshot: Snapshot, offset: Size }

pub fn read_fleet(files: [cli.File]) -> Fleet {
  claim never uses files except [files.read]
  claim if succeeds and files.is_empty() { are_read_from_stdin(result.records) }
  claim if succeeds and not files.is_empty() {
    any take_all(_) returned snapshots {
      snapshots.size == files.size
        and (every at, file in files { snapshots[at].path == file.path() })
        and are_read_from(result.records, snapshots)
        and every snapshot in snapshots { hides_no_damage(snapshot) }
    }
  }

  var all = Fleet.new()
  if files.is_empty() {
    stream.merge_to_end(edit all, io.stdin())
    return all
  }

  snapshots = take_all(files)
  refuse_repeats(snapshots)
  var unfinished = List<UnfinishedRecord>()
  for at, snapshot in snapshots {
    invariant are_read_from(all.records, snapshots[..at])
    invariant every done in snapshots[..at] { is_accounted_for(done, unfinished) }

    spec earlier = all.records
    left_over = merge_file(edit all, snapshot) catch e {
      // The first fault in the input is the one that's reported.
      refuse_unless_now_sound(unfinished)
      fail e
    }

    if left_over is some(offset) { unfinished.push(UnfinishedRecord { snapshot, offset }) }

    prove every contents: List<List<u8>> {
      if are_contents_of(contents, snapshots[..at + 1]) {
        packs(all_counted_bytes(snapshots[..at + 1], contents), all.records)
      }
    } by {
      prove are_contents_of(contents[..at], snapshots[..at])
      prove io.holds(snapshot.path.display(), contents[at])
      record.files_can_be_joined(
        all_counted_bytes(snapshots[..at], contents[..at]),
        earlier,
        counted_bytes(snapshot, contents[at]),
        all.records[earlier.size..],
      )
    }
  }

  refuse_unless_settled(snapshots, unfinished) catch _ {
    _ = tasks.sleep(time_for_writers)
    refuse_unless_settled(snapshots, unfinished)
  }

  prove every one in unfinished { one.is_now_sound() }
  prove every snapshot in snapshots { is_accounted_for(snapshot, unfinished) }
  prove every snapshot in snapshots { hides_no_damage(snapshot) }
  prove are_read_from(all.records, snapshots)
  all
}

// A file that's named twice, as by two patterns that overlap, would have its requests counted
// twice.
fn refuse_repeats(snapshots: [Snapshot]) {
  var seen = Set<(Int, Int)>()
  for snapshot in snapshots {
    if not seen.add((snapshot.at_start.device, snapshot.at_start.inode)) {
      fail Repeated { name: snapshot.argument }
    }
  }
}

// Returns where the file's last record starts, if that was unfinished when the run began.
fn merge_file(edit all: Fleet, snapshot: Snapshot) -> Size? {
  claim (old all).records.is_prefix_of(all.records)
  claim if succeeds { is_counted_up_to(snapshot, result) }
  claim every contents: List<u8> {
    if succeeds and io.holds(snapshot.path.display(), contents) {
      packs(counted_bytes(snapshot, contents), all.records[(old all).records.size..])
    }
  }

  file = snapshot.open()
  :noted(bytes) = snapshot.extent else {
    stream.merge_to_end(edit all, file.reader())
    return none
  }

  var input = file.reader(max_bytes: bytes.size)
  checksum = stream.merge_whole_records(edit all, edit input) catch e {
    // A file that has changed can look damaged, and mustn't be called that.
    snapshot.refuse_if_now_has_other_bytes(file)
    fail e
  }

  prove every contents: List<u8> {
    if io.holds(snapshot.path.display(), contents) {
      given = bytes_at_start(snapshot, contents)
      input.position() <= given.size
        and counted_bytes(snapshot, contents) == given[..input.position()]
    }
  } by {
    record.only_the_rest_is_left_off(
      bytes_at_start(snapshot, contents)[..input.position()],
      all.records[(old all).records.size..],
      input.buffered(),
    )
  }

  snapshot.refuse_if_other_bytes_were_read(checksum)
  if input.buffered().is_empty() { none } else { input.position() }
}

// The files are settled if each write that was under way when the run began has ended well, and no
// file has been replaced or shortened.
fn refuse_unless_settled(snapshots: [Snapshot], unfinished: [UnfinishedRecord]) {
  refuse_unless_now_sound(unfinished)
  for snapshot in snapshots { snapshot.refuse_if_replaced_or_touched() }
}

// A record that has stayed unfinished, or was finished wrongly, is damage.
fn refuse_unless_now_sound(unfinished: [UnfinishedRecord]) {
  claim if succeeds {
    every one in unfinished { one.is_now_sound() }
  }

  for one in unfinished {
    file = one.snapshot.open()
    one.snapshot.refuse_if_now_has_other_bytes(file)
    stream.refuse_unless_starts_sound(file.reader(at: one.offset))
  }
}
