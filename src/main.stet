// latency [--targets FILE] [--buckets] [FILE...]
must only panic explicitly

import cli
import io
import system
import ./cross_check
import ./fleet { BadRecord, Fleet }
import ./report
import ./targets { Targets }
import ./verdict { Verdict }

// Only records that the old decoder has confirmed are merged.
claim before Fleet.add(_, decoded) {
  last cross_check.decode_confirmed returned confirmed and confirmed == decoded
}

// Merges packed latency histograms, and says whether each function met its targets.
data Options {
  files: List<cli.File>,  // packed records (standard input if there are none)
  targets: cli.File?,     // a file of lines such as: checkout p99 250ms
  buckets: Bool,          // list the merged buckets too
}

Options is cli.Cli {
  files as "FILE", targets as "-t --targets FILE", buckets as "-b --buckets"
}

table exit_code(overall: Verdict) -> u8 {
  :met     => 0
  :missed  => 1
  :unknown => 3
}

const exit_trouble: u8 = 2
const exit_decoders_disagree: u8 = 4

type Failure { message: Text, code: u8 = exit_trouble }

fn read_targets(file: cli.File?) -> Targets {
  named = file else return Targets {}
  targets.parse(io.read_text(named.path())) catch targets.InvalidLine(line) {
    fail Failure { message: "{named}: line {line.number}: {line.mistake.message}" }
  }
}

fn read_fleet(files: [cli.File]) -> Fleet {
  refuse_repeats(files)
  var all = Fleet.new()
  if files.is_empty() { read_records(edit all, io.stdin()) }
  for file in files { read_records(edit all, io.reader(file.path())) }
  all
}

// A file that's named twice, as by two patterns that overlap, would have its requests counted
// twice.
fn refuse_repeats(files: [cli.File]) {
  var seen = Set<(Int, Int)>()
  for file in files {
    stat = io.stat(file.path()) else fail io.error(file.path(), :missing)
    if not seen.add((stat.device, stat.inode)) {
      fail Failure { message: "{file}: this file was already given" }
    }
  }
}

fn read_records(edit all: Fleet, take input: io.Reader) {
  source = copy input.name
  all.read(input) catch BadRecord(bad) { fail explain(bad, source) }
}

fn explain(bad: BadRecord, source: Str) -> Failure {
  reason: Text = match bad.problem {
    :damaged(damage) => damage.message
    :too_many_requests => "the function has too many requests to count"
    :disputed(:refused(why)) => "the old decoder refuses this record: {why}"
    :disputed(:read_differently(function)) =>
      "the old decoder reads this record of {function} differently"
  }

  code = if bad.problem is :disputed(_) { exit_decoders_disagree } else { exit_trouble }
  Failure { message: "{source}: byte {bad.offset}: {reason}", code }
}

fn run(options: Options) -> Verdict {
  goals = read_targets(options.targets)
  sections = report.sections(read_fleet(options.files), goals, options.buckets)
  io.with_stdout(add => {
    for section in sections { add("{section.text()}\n") }
    add(report.summary(sections))
  })

  verdict.overall(sections.map(section => section.verdict))
}

fn main() -> u8 {
  // A second --targets would replace the first, whose targets would never be judged.
  options = cli.read<Options>("latency", reject_repeats: true) catch e { return cli.report(e) }
  overall = run(options) catch e {
    return match e {
      Failure(failure) =>
        io.report(failure.code, "latency: {system.unquoted_line(failure.message)}")
      io.Error(reason) => io.report(exit_trouble, "latency: {reason}")
    }
  }

  exit_code(overall)
}
