import system { FakeDisk }
import ../bucket { Bucket }
import ../helpers { counted, framed }

with Fs, Disk, FileInfo = FakeDisk.new()

fn read_file(take contents: List<u8>) -> Fleet {
  Fs.files["day.lh"] = contents
  var all = Fleet.new()
  merge_to_end(edit all, io.reader("day.lh"))
  all
}

test "records are merged by function, across generations" {
  all = read_file(framed(2, [1, 'a', 7]) + framed(2, [1, 'b', 1]) + framed(3, [1, 'a', 0, 2]))
  expect all.histograms["a"].buckets == [counted(0, 127, 2), counted(0, 5000, 7)]
  expect all.histograms["b"].buckets == [counted(0, 5000, 1)]
}

test "an empty file has no functions" { expect read_file([]).histograms.is_empty() }

test "records may straddle the reader's chunks" {
  all = read_file(List.filled(10_000, framed(2, [2, 'a', 'b', 7])).join([]))
  expect all.histograms["ab"].requests == 70_000
}

test "a file that ends inside a record is refused, with that record's offset" {
  whole = framed(2, [1, 'a', 7])
  expect read_file(whole + whole[..each(1..12)]) fails BadRecord {
    source: "day.lh",
    offset: 12,
    problem: :damaged(:truncated),
  }
}

test "a record with too many requests is refused whole" {
  var all = Fleet.new()
  all.add(Record { function: "a", buckets: [counted(0, 1, Int.max_value() - 1)] })

  too_many: List<Bucket> = [counted(2, 3, 1), counted(4, 5, Int.max_value())]
  expect all.add(Record { function: "b", buckets: too_many }) fails TooManyRequests {}

  Fs.files["day.lh"] = framed(2, [1, 'a']) + framed(2, [1, 'a', 1, 1])
  expect merge_to_end(edit all, io.reader("day.lh")) fails BadRecord {
    source: "day.lh",
    offset: 11,
    problem: :too_many_requests,
  }

  expect all.histograms.keys() == ["a"]
  expect all.histograms["a"].buckets == [counted(0, 1, Int.max_value() - 1)]
}
