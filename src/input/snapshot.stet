// What a named file held when the run began, and whether it still does.
//
// Files aren't kept open, since there may be more than the system allows. And a file that's removed
// and made again can get the same inode, size and time, so only a checksum tells them apart.
import crc
import file_details
import io
import unix { Metadata }

pub table Difference | words: Str {
  replaced           | "replaced or shortened"
  rewritten          | "rewritten"
}

pub data Changed { name: Text, difference: Difference }

pub fn Changed.message(self) -> Text { "{@name}: this file was {@difference.words} during the run" }

pub type Snapshot {
  pub readonly path: Path,
  pub readonly at_start: Metadata,
  pub readonly size: Size? = none,  // A pipe has none, and is read to its end.
  checksum: u64 = 0,                // The CRC-64 of that many bytes.
  was_touched: Bool = false,        // It changed without growing, before the checksum was ready.
}
  claim @size is none or @size == @at_start.size

pub fn take_all(paths: [Path]) -> List<Snapshot> {
  claim if succeeds {
    result.size == paths.size and every at, path in paths { result[at].path == path }
  }

  // The files are looked at one by one, and records could leave the next for one that has just been
  // seen. An earlier look shows that the next has become shorter.
  earlier = paths.map(look_at)
  var snapshots = paths.map(look_at)
  for at, snapshot in earlier { snapshot.refuse_if_replaced(snapshots[at].at_start) }

  // This takes longer, so it waits until every size is known.
  for edit snapshot in snapshots {
    if snapshot.at_start.kind is :file { snapshot.add_checksum() }
  }

  snapshots
}

fn look_at(path: Path) -> Snapshot {
  at_start = file_details.metadata(path, follow: true) else fail io.error(path, :missing)
  Snapshot { path, at_start }
}

fn Snapshot.add_checksum(edit self) {
  file = @open()
  size = Size.of(@at_start.size) else fail file.error(:too_large)
  if size == 0 and hides_its_size(file) { return }

  (@size, @checksum) = (size, checksum_of(file, size))
  now = file_details.metadata_of(file)
  @refuse_if_replaced(now)
  @was_touched = now.size == size and now.changed != @at_start.changed
}

// A file in /proc has bytes, though its size is 0.
fn hides_its_size(file: io.File) -> Bool {
  file.read_exact(0, 1) is not none and file.stat().size == 0
}

// This isn't CRC-32, since each record ends with its own.
fn checksum_of(file: io.File, size: Size) -> u64 {
  var sum: u64 = 0
  file.read_with(max_bytes: size, chunk => { sum = crc.crc64(sum, chunk) })
  sum
}

pub fn Snapshot.open(self) -> io.File {
  claim if succeeds { result.name == @path.display() }

  file = io.open(@path)
  @refuse_if_replaced(file_details.metadata_of(file))
  file
}

// `checksum` is the CRC-64 of the bytes that were read.
pub fn Snapshot.confirm(self, checksum: u64) {
  if @checksum != checksum { fail @changed(:rewritten) }
}

// Reads the bytes again. A file that has changed can look damaged, and mustn't be called that.
pub fn Snapshot.confirm_again(self, file: io.File) {
  @refuse_if_replaced(file_details.metadata_of(file))
  if @size is some(size) { @confirm(checksum_of(file, size)) }
}

// For when all of the files have been read. A file may have been removed by then.
pub fn Snapshot.confirm_at_end(self) {
  now = file_details.metadata(@path, follow: true) else @at_start
  @refuse_if_replaced(now)

  // An append sets the time just before the size, so a file that was touched gets until now to
  // grow.
  if @was_touched and now.size == @at_start.size { fail @changed(:rewritten) }
}

fn Snapshot.refuse_if_replaced(self, now: Metadata) {
  if not now.is_same_file(@at_start) or (now.kind is :file and now.size < @at_start.size) {
    fail @changed(:replaced)
  }
}

fn Snapshot.changed(self, difference: Difference) -> Changed {
  Changed { name: @path.display(), difference }
}
