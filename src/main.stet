// latency [--targets FILE] [--buckets] [--explain] [--problems] [FILE...]
must only panic explicitly

import cli
import io
import system
import tasks
import ./cross_check
import ./fleet { Fleet }
import ./input/stream { BadRecord }
import ./record { Record, packs }
import ./report { Extras, Section, is_report_of }
import ./input/snapshot { Changed, Snapshot }
import ./targets { Targets }
import ./verdict { Verdict }

// Only records that the old decoder has confirmed are merged.
claim before Fleet.add(_, decoded) {
  last cross_check.decode_confirmed returned confirmed and confirmed == decoded
}

// Merges packed latency histograms, and says whether each function met its targets.
data Options {
  files: List<cli.File>,  // packed records (standard input if there are none)
  targets: cli.File?,     // a file of lines such as: checkout p99 250ms
  buckets: Bool,          // list the merged buckets too
  explain: Bool,          // show how close each target came, and what left it in doubt
  problems: Bool,         // leave out functions that met their targets, unless saturated
}

Options is cli.Cli {
  files as "FILE",
  targets as "-t --targets FILE",
  buckets as "-b --buckets",
  explain as "-e --explain",
  problems as "-p --problems"
}

table exit_code(overall: Verdict) -> u8 {
  :met     => 0
  :missed  => 1
  :unknown => 3
}

// README.md's table of exit codes, for a run that printed its report.
spec fn is_exit_code_for(code: u8, records: [Record], goals: Targets) -> Bool {
  code is 0 | 1 | 3
    and (code == 0) == report.all_met(records, goals)
    and (code == 1) == report.any_missed(records, goals)
}

const exit_trouble: u8 = 2
const exit_decoders_disagree: u8 = 4

// A failure can't be given a verdict's exit code.
type FailureCode = u8 where it == exit_trouble or it == exit_decoders_disagree

fn report_failure(message: Str, code: FailureCode = exit_trouble) -> u8 {
  io.report(code, "latency: {system.unquoted_line(message)}")
}

type InvalidTargets { message: Text }

fn read_targets(file: cli.File?) -> Targets {
  claim if succeeds {
    if file is some(given) {
      any io.read_text(path, _) returned text {
        path == given.path() and identical(result, targets.parse(text))
      }
    } else {
      result.by_function.is_empty() and result.fallback.is_empty()
    }
  }

  named = file else return Targets {}
  targets.parse(io.read_text(named.path())) catch targets.InvalidLine(line) {
    fail InvalidTargets { message: "{named}: line {line.number}: {line.mistake.message}" }
  }
}

spec fn hold(snapshots: [Snapshot], contents: [List<u8>]) -> Bool {
  snapshots.size == contents.size
    and every at, held in snapshots { io.holds(held.path.display(), contents[at]) }
}

// What the file had when the run began, or all of a pipe.
spec fn had(held: Snapshot, contents: [u8]) -> [u8] {
  size = held.size else return contents
  stream.up_to(contents, size)
}

spec fn counted(held: Snapshot, contents: [u8]) -> [u8] {
  if held.size is none { contents } else { record.whole_records(had(held, contents)) }
}

spec fn all_counted(snapshots: [Snapshot], contents: [List<u8>]) -> [u8] {
  if snapshots.is_empty() or contents.is_empty() { return [] }
  all_counted(snapshots[..snapshots.size - 1], contents[..contents.size - 1])
    + counted(snapshots[snapshots.size - 1], contents[contents.size - 1])
}

// `records` has each of those once, unless a file's bytes changed while it was read.
spec fn are_read_from(records: [Record], snapshots: [Snapshot]) -> Bool {
  every contents: List<List<u8>> {
    if hold(snapshots, contents) { packs(all_counted(snapshots, contents), records) }
  }
}

// `offset` is where the counted bytes end, or none if they're all that the file had.
spec fn is_left_from(held: Snapshot, offset: Size?) -> Bool {
  every contents: List<u8> {
    if io.holds(held.path.display(), contents) {
      counted(held, contents).size == (offset else had(held, contents).size)
    }
  }
}

spec fn is_sound_from(held: Snapshot, offset: Size) -> Bool {
  every contents: List<u8> {
    if io.holds(held.path.display(), contents) {
      offset <= contents.size and record.starts_sound(contents[offset..])
    }
  }
}

// Any bytes that the file had and that weren't counted are the start of a sound record.
spec fn hides_no_damage(held: Snapshot) -> Bool {
  every contents: List<u8> {
    if io.holds(held.path.display(), contents) {
      end = counted(held, contents).size
      end == had(held, contents).size
        or (end <= contents.size and record.starts_sound(contents[end..]))
    }
  }
}

spec fn are_read_from_stdin(records: [Record]) -> Bool {
  any io.stdin() returned input {
    every contents: List<u8> {
      if io.holds(input.name, contents) { packs(contents, records) }
    }
  }
}

fn read_fleet(files: [cli.File]) -> Fleet {
  claim never uses files except [files.read]
  claim if succeeds and files.is_empty() { are_read_from_stdin(result.records) }
  claim if succeeds and not files.is_empty() {
    any snapshot.take_all(_) returned snapshots {
      snapshots.size == files.size
        and (every at, file in files { snapshots[at].path == file.path() })
        and are_read_from(result.records, snapshots)
        and every held in snapshots { hides_no_damage(held) }
    }
  }

  var all = Fleet.new()
  if files.is_empty() {
    stream.merge_to_end(edit all, io.stdin())
    return all
  }

  snapshots = snapshot.take_all(files.map(file => file.path()))
  refuse_repeats(files, snapshots)
  var unfinished = List<Size?>()
  for at, held in snapshots {
    invariant are_read_from(all.records, snapshots[..at])
    invariant unfinished.size == at
      and every done, offset in unfinished { is_left_from(snapshots[done], offset) }

    spec earlier = all.records
    unfinished.push(read_file(edit all, held) catch e {
      // The first fault in the input is the one that's reported.
      check_finished(snapshots, unfinished)
      fail e
    })

    prove every contents: List<List<u8>> {
      if hold(snapshots[..at + 1], contents) {
        packs(all_counted(snapshots[..at + 1], contents), all.records)
      }
    } by {
      prove hold(snapshots[..at], contents[..at])
      prove io.holds(held.path.display(), contents[at])
      record.files_can_be_joined(
        all_counted(snapshots[..at], contents[..at]),
        earlier,
        counted(held, contents[at]),
        all.records[earlier.size..],
      )
    }
  }

  check_at_end(snapshots, unfinished) catch _ {
    _ = tasks.sleep(time_for_writers)
    check_at_end(snapshots, unfinished)
  }

  all
}

// On a busy machine, a writer can be held up in mid-write for longer than a short run takes.
const time_for_writers = 250ms

fn check_at_end(snapshots: [Snapshot], unfinished: [Size?]) {
  require unfinished.size <= snapshots.size

  check_finished(snapshots, unfinished)
  for held in snapshots { held.confirm_at_end() }
}

data Repeated { name: Text }

fn Repeated.message(self) -> Text { "{@name}: this file was already given" }

// A file that's named twice, as by two patterns that overlap, would have its requests counted
// twice.
fn refuse_repeats(files: [cli.File], snapshots: [Snapshot]) {
  require files.size == snapshots.size

  var seen = Set<(Int, Int)>()
  for at, held in snapshots {
    if not seen.add((held.at_start.device, held.at_start.inode)) {
      fail Repeated { name: "{files[at]}" }
    }
  }
}

// Returns where the file's last record starts, if that was unfinished when the run began.
fn read_file(edit all: Fleet, held: Snapshot) -> Size? {
  claim (old all).records.is_prefix_of(all.records)
  claim if succeeds { is_left_from(held, result) }
  claim every contents: List<u8> {
    if succeeds and io.holds(held.path.display(), contents) {
      packs(counted(held, contents), all.records[(old all).records.size..])
    }
  }

  file = held.open()
  size = held.size else {
    stream.merge_to_end(edit all, file.reader())
    return none
  }

  var input = file.reader(max_bytes: size)
  checksum = stream.merge_whole_records(edit all, edit input) catch e {
    held.confirm_again(file)
    fail e
  }

  prove every contents: List<u8> {
    if io.holds(held.path.display(), contents) {
      input.position() <= had(held, contents).size
        and counted(held, contents) == had(held, contents)[..input.position()]
    }
  } by {
    spec given = had(held, contents)
    record.only_the_rest_is_left_off(
      given[..input.position()],
      all.records[(old all).records.size..],
      input.buffered(),
    )
  }

  held.confirm(checksum)
  if input.buffered().is_empty() { none } else { input.position() }
}

// `unfinished` has what `read_file` returned for each file so far. Those records are left for the
// next run, but they have to be whole and sound by now.
fn check_finished(snapshots: [Snapshot], unfinished: [Size?]) {
  require unfinished.size <= snapshots.size

  claim if succeeds {
    every at, start in unfinished {
      if start is some(offset) { is_sound_from(snapshots[at], offset) }
    }
  }

  for at, start in unfinished {
    offset = start else continue
    file = snapshots[at].open()
    snapshots[at].confirm_again(file)
    stream.refuse_unless_starts_sound(file.reader(at: offset))
  }
}

fn print_report(sections: [Section], explains: Bool, only_problems: Bool) {
  claim if succeeds {
    io.printed() == report.written(sections, explains, only_problems)
  }

  io.with_stdout(add => {
    for section in sections {
      if not only_problems or section.needs_attention() { add("{section.text()}\n") }
    }

    add(report.ending(sections, explains))
  })
}

fn run(options: Options) -> Verdict {
  goals = read_targets(options.targets)
  extras = Extras { buckets: options.buckets, explanations: options.explain }
  sections = report.sections(read_fleet(options.files), goals, extras)
  print_report(sections, options.explain, options.problems)
  report.overall(sections)
}

fn main() -> u8 {
  // What's printed is a true report on the files that the command line names.
  claim before print_report(sections, explains, only_problems) {
    any cli.read<Options>(_, _, _, _, _) returned options {
      any read_targets(file) returned goals {
        any read_fleet(files) returned all {
          identical((file, files), (options.targets, options.files))
            and explains == options.explain
            and only_problems == options.problems
            and is_report_of(sections, all.records, goals)
            and report.is_explained_as_asked(sections, all.records, explains)
        }
      }
    }
  }

  // The sections are made in the same way with or without --problems.
  claim before print_report(sections, _, _) {
    any cli.read<Options>(_, _, _, _, _) returned options {
      any read_targets(_) returned goals {
        any read_fleet(_) returned all {
          sections == report.sections(all, goals, Extras {
            buckets: options.buckets,
            explanations: options.explain,
          })
        }
      }
    }
  }

  claim print_report.calls.size <= 1 and read_fleet.calls.size <= 1 and read_targets.calls.size <= 1
  claim never uses Stdout except [print_report, cli.read, cli.report]

  // A verdict's exit code is given exactly when the report was printed, and it's the right one.
  // std/cli chooses the code for a wrong command line.
  claim (result is 2 | 4 and not print_report returned _)
    or cli.read failed _
    or (print_report returned _ and any read_targets(_) returned goals {
      any read_fleet(_) returned all { is_exit_code_for(result, all.records, goals) }
    })

  // A second --targets would replace the first, whose targets would never be judged.
  options = cli.read<Options>("latency", reject_repeats: true) catch e { return cli.report(e) }
  overall = run(options) catch e {
    return match e {
      InvalidTargets(invalid) => report_failure(invalid.message)
      Repeated(file) => report_failure(file.message())
      Changed(file) => report_failure(file.message())
      BadRecord(bad) if bad.problem is :disputed(_) =>
        report_failure(bad.message(), exit_decoders_disagree)
      BadRecord(bad) => report_failure(bad.message())
      io.Error(reason) => io.report(exit_trouble, "latency: {reason}")
    }
  }

  exit_code(overall)
}
