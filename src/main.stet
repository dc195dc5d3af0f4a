// latency [--targets FILE] [--buckets] [--explain] [--problems] [FILE...]
must only panic explicitly

import cli
import io
import system
import ./cross_check
import ./fleet { Fleet }
import ./input/reading { Repeated, read_fleet }
import ./input/snapshot { Changed }
import ./input/stream { BadRecord }
import ./record { Record }
import ./report { Extras, Listing, Section, is_report_of }
import ./targets { Targets }
import ./verdict { Verdict }

// Only records that the old decoder has confirmed are merged.
claim before Fleet.add(_, decoded) {
  last cross_check.decode_confirmed returned confirmed and confirmed == decoded
}

// Merges packed latency histograms, and says whether each function met its targets.
data Options {
  files: List<cli.File>,  // packed records (standard input if there are none)
  targets: cli.File?,     // a file of lines such as: checkout p99 250ms
  buckets: Bool,          // list the merged buckets too
  explain: Bool,          // show how close each target came, and what left it in doubt
  problems: Bool,         // leave out functions that met their targets, unless saturated
}

Options is cli.Cli {
  files as "FILE",
  targets as "-t --targets FILE",
  buckets as "-b --buckets",
  explain as "-e --explain",
  problems as "-p --problems"
}

table exit_code(overall: Verdict) -> u8 {
  :met     => 0
  :missed  => 1
  :unknown => 3
}

// README.md's table of exit codes, for a run that printed its report.
spec fn is_exit_code_for(code: u8, records: [Record], goals: Targets) -> Bool {
  code is 0 | 1 | 3
    and (code == 0) == report.all_met(records, goals)
    and (code == 1) == report.any_missed(records, goals)
}

const exit_trouble: u8 = 2
const exit_decoders_disagree: u8 = 4

// A failure can't be given a verdict's exit code.
type FailureCode = u8 where it == exit_trouble or it == exit_decoders_disagree

fn report_failure(message: Str, code: FailureCode = exit_trouble) -> u8 {
  io.report(code, "latency: {system.unquoted_line(message)}")
}

type InvalidTargets { message: Text }

fn read_targets(file: cli.File?) -> Targets {
  claim if succeeds {
    if file is some(given) {
      any io.read_text(path, _) returned text {
        path == given.path() and identical(result, targets.parse(text))
      }
    } else {
      result.by_function.is_empty() and result.fallback.is_empty()
    }
  }

  named = file else return Targets {}
  targets.parse(io.read_text(named.path())) catch targets.InvalidLine(line) {
    fail InvalidTargets { message: "{named}: line {line.number}: {line.mistake.message}" }
  }
}

fn print_report(sections: [Section], extras: Extras, listing: Listing) {
  claim if succeeds { io.printed() == report.written(sections, extras, listing) }

  io.with_stdout(add => {
    for section in sections {
      if listing == :every_section or section.needs_attention() { add("{section.text()}\n") }
    }

    add(report.ending(sections, extras))
  })
}

fn run(options: Options) -> Verdict {
  goals = read_targets(options.targets)
  extras = Extras { buckets: options.buckets, explanations: options.explain }
  sections = report.sections(read_fleet(options.files), goals, extras)
  print_report(sections, extras, if options.problems { :only_problems } else { :every_section })
  report.overall(sections)
}

pub fn main() -> u8 {
  // What's printed is a true report on the files that the command line names.
  claim before print_report(sections, extras, listing) {
    any cli.read<Options>(_, _, _, _, _) returned options {
      any read_targets(file) returned goals {
        any read_fleet(files) returned all {
          identical((file, files), (options.targets, options.files))
            and extras.explanations == options.explain
            and (listing == :only_problems) == options.problems
            and is_report_of(sections, all.records, goals)
            and report.is_explained_as_asked(sections, all.records, extras)
        }
      }
    }
  }

  // The sections are made in the same way with or without --problems.
  claim before print_report(sections, _, _) {
    any cli.read<Options>(_, _, _, _, _) returned options {
      any read_targets(_) returned goals {
        any read_fleet(_) returned all {
          sections == report.sections(all, goals, Extras {
            buckets: options.buckets,
            explanations: options.explain,
          })
        }
      }
    }
  }

  claim print_report.calls.size <= 1 and read_fleet.calls.size <= 1 and read_targets.calls.size <= 1
  claim never uses Stdout except [print_report, cli.read, cli.report]

  // A verdict's exit code is given exactly when the report was printed, and it's the right one.
  // std/cli chooses the code for a wrong command line.
  claim (result is 2 | 4 and not print_report returned _)
    or cli.read failed _
    or (print_report returned _ and any read_targets(_) returned goals {
      any read_fleet(_) returned all { is_exit_code_for(result, all.records, goals) }
    })

  // A second --targets would replace the first, whose targets would never be judged.
  options = cli.read<Options>("latency", reject_repeats: true) catch e { return cli.report(e) }
  overall = run(options) catch e {
    return match e {
      InvalidTargets(invalid) => report_failure(invalid.message)
      Repeated(file) => report_failure(file.message())
      Changed(file) => report_failure(file.message())
      BadRecord(bad) if bad.problem is :disputed(_) =>
        report_failure(bad.message(), exit_decoders_disagree)
      BadRecord(bad) => report_failure(bad.message())
      io.Error(reason) => io.report(exit_trouble, "latency: {reason}")
    }
  }

  exit_code(overall)
}
