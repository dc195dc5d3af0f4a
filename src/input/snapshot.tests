import system { FakeDisk }
import tasks

with Fs, Disk, FileInfo, FileControl = FakeDisk.new()

// Writes over the file's bytes after it has been looked at, and before its checksum is taken.
fn touched_early() -> Snapshot {
  io.save("log", "old")
  look = Look { argument: "log", path: "log", seen: metadata_at("log") }
  _ = tasks.sleep(1s)
  io.open_to_write("log").write_at(0, "new")
  snapshot_of(look)
}

test "a file that's rewritten before its checksum is taken is refused, even once it's gone" {
  snapshot = touched_early()
  if each(false, true) { io.remove("log") }
  expect snapshot.refuse_if_replaced_or_touched() fails Changed {
    name: "log",
    difference: :rewritten,
  }
}

test "an append that has only set the file's time is given until the end to finish" {
  snapshot = touched_early()
  io.open_to_write("log").add("more")
  snapshot.refuse_if_replaced_or_touched()
}
