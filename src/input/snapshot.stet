// What a named file held when the run began, and whether it still does.
//
// Files aren't kept open, since there may be more than the system allows. And a file that's removed
// and made again can get the same inode, size and time, so only a checksum tells them apart.
import cli
import crc
import file_details
import io
import unix { Metadata }

pub table Difference | words: Str {
  replaced           | "replaced or shortened"
  rewritten          | "rewritten"
}

pub data Changed { name: Text, difference: Difference }

pub fn Changed.message(self) -> Text { "{@name}: this file was {@difference.words} during the run" }

pub type Snapshot {
  pub readonly argument: Text,  // The name as it was typed, which a Path tidies.
  pub readonly path: Path,
  pub readonly at_start: Metadata,
  pub readonly extent: Extent,
}
  claim if @extent is :noted(bytes) { bytes.size == @at_start.size }

// How much of a file the run reads. A pipe has no size to note, so it's read to its end.
pub type Extent = noted(NotedBytes) | to_end

// The bytes that a file had when the run began.
pub type NotedBytes {
  pub readonly size: Size,
  checksum: u64,      // Their CRC-64.
  was_touched: Bool,  // The file changed without growing, before the checksum was ready.
}

pub fn take_all(files: [cli.File]) -> List<Snapshot> {
  claim if succeeds {
    result.size == files.size and every at, file in files { result[at].path == file.path() }
  }

  // The files are looked at one by one, and records could leave the next for one that has just been
  // seen. An earlier look shows that the next has become shorter.
  earlier = files.map(file => metadata_at(file.path()))
  looks = files.map(look_at)
  prove every at, file in files { looks[at].path == file.path() }
  for at, look in looks { refuse_if_replaced(look.path, earlier[at], look.seen) }

  // Checksums take longer, so they wait until every size is known.
  looks.map(snapshot_of)
}

// What a name led to at one moment.
data Look { argument: Text, path: Path, seen: Metadata }

fn look_at(file: cli.File) -> Look {
  claim if succeeds { result.path == file.path() }

  path = file.path()
  Look { argument: "{file}", seen: metadata_at(path), path }
}

fn metadata_at(path: Path) -> Metadata {
  file_details.metadata(path, follow: true) else fail io.error(path, :missing)
}

fn snapshot_of(look: Look) -> Snapshot {
  claim if succeeds { result.path == look.path }

  Snapshot {
    argument: look.argument,
    path: look.path,
    at_start: look.seen,
    extent: extent_of(look),
  }
}

fn extent_of(look: Look) -> Extent {
  if look.seen.kind is not :file { return :to_end }

  file = open_same_file(look.path, look.seen)
  size = Size.of(look.seen.size) else fail file.error(:too_large)
  if size == 0 and hides_its_size(file) { return :to_end }

  checksum = checksum_of(file, size)
  now = file_details.metadata_of(file)
  refuse_if_replaced(look.path, look.seen, now)
  was_touched = now.size == size and now.changed != look.seen.changed
  :noted(NotedBytes { size, checksum, was_touched })
}

// A file in /proc has bytes, though its size is 0.
fn hides_its_size(file: io.File) -> Bool {
  file.read_exact(0, 1) is not none and file.stat().size == 0
}

// This isn't CRC-32, since each record ends with its own.
fn checksum_of(file: io.File, size: Size) -> u64 {
  var sum: u64 = 0
  file.read_with(max_bytes: size, chunk => { sum = crc.crc64(sum, chunk) })
  sum
}

pub fn Snapshot.open(self) -> io.File {
  claim if succeeds { result.name == @path.display() }

  open_same_file(@path, @at_start)
}

// `checksum` is the CRC-64 of the bytes that were read.
pub fn Snapshot.refuse_if_other_bytes_were_read(self, checksum: u64) {
  if @extent is :noted(bytes) and bytes.checksum != checksum { fail changed(@path, :rewritten) }
}

// Reads the noted bytes again, from the open file.
pub fn Snapshot.refuse_if_now_has_other_bytes(self, file: io.File) {
  refuse_if_replaced(@path, @at_start, file_details.metadata_of(file))
  if @extent is :noted(bytes) {
    @refuse_if_other_bytes_were_read(checksum_of(file, bytes.size))
  }
}

// Looks up the name again, and reads no bytes. This is for when all of the files have been read, so
// the file may have been removed.
pub fn Snapshot.refuse_if_replaced_or_touched(self) {
  now = file_details.metadata(@path, follow: true) else @at_start
  refuse_if_replaced(@path, @at_start, now)

  // An append sets the time just before the size, so a file that was touched gets until now to
  // grow.
  if @extent is :noted(bytes) and bytes.was_touched and now.size == bytes.size {
    fail changed(@path, :rewritten)
  }
}

fn open_same_file(path: Path, earlier: Metadata) -> io.File {
  file = io.open(path)
  refuse_if_replaced(path, earlier, file_details.metadata_of(file))
  file
}

fn refuse_if_replaced(path: Path, earlier: Metadata, now: Metadata) {
  if not now.is_same_file(earlier) or (now.kind is :file and now.size < earlier.size) {
    fail changed(path, :replaced)
  }
}

fn changed(path: Path, difference: Difference) -> Changed {
  Changed { name: path.display(), difference }
}
