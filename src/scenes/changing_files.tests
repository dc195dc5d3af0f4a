// Files that change during a run. test/changes.sh has some cases on a real disk.
import file_details
import io
import random
import sim
import server/scenarios { CommandResult, run_command, start_command, write_file }
import ../helpers { framed }
import ../old_codec { OldCodec }
import ./inputs { packed, pick, random_record }
import ./tool { refusal, with_tool }

table Log | path: Path {
  a       | "a"
  b       | "b"
  linked  | "cur/c"
}

// What other jobs do to files.
type Change =
  | append(Log)  // Adds a new record.
  | join(from: Log, to: Log)
  | copy_over(from: Log, to: Log)
  | rename(from: Log, to: Log)
  | swap(Log, Log)
  | replace(Log)  // Moves a new file over it.
  | rewrite(Log)  // Writes over its bytes.
  | empty(Log)
  | remove(Log)
  | switch_link

fn append(path: Path, contents: [u8]) { file_details.append(path, contents, 0o644) }

// Writing to a file that has been removed creates it. Any other change to it does nothing.
fn make(change: Change) {
  newest = packed("f", 1, [(50_000, 3000)])
  match change {
    :append(log) => append(log.path, newest)
    :join(from, to) => append(to.path, io.read(from.path))
    :copy_over(from, to) => io.open_to_write(to.path).write_at(0, io.read(from.path))
    :rename(from, to) => io.rename(from.path, to.path)
    :swap(one, other) => { _ = io.swap(one.path, other.path) }
    :replace(log) => io.save(log.path, newest)
    :rewrite(log) => io.open_to_write(log.path).write_at(0, newest)
    :empty(log) => io.open_to_write(log.path).resize(0)
    :remove(log) => io.remove(log.path)
    :switch_link => { _ = io.swap("cur", "next") }
  } catch io.Error { reason: :missing, .. } {}
}

// In these, `a` is the current log, and `b` is an older one.
const usual_jobs: List<List<Change>> = [
  [:append(:a)],
  [:rename(:a, :b), :append(:a)],
  [:rename(:a, :b), :empty(:a)],
  [:copy_over(:a, :b), :empty(:a)],
  [:join(:a, :b), :empty(:a)],
  [:join(:a, :b), :remove(:a)],
  [:remove(:a), :append(:a), :remove(:b), :append(:b)],  // The new files get the same inodes.
  [:replace(:a)],
  [:remove(:b)],
]

test "a report is of the files as they were before a change or after it, and never a mix"
    with scenarios {
  job = each(usual_jobs)
  command = each("a b", "b a")
  operation = each(1..=32)
  with_tool(() => {
    write_file("a", packed("f", 1, [(1000, 100)]))
    write_file("b", packed("f", 1, [(5_000_000, 7)]))
    earlier = run_command(command)
    (during, changed) = sim.pause_at_file_operation(
      operation,
      1m,
      () => run_command(command),
      _ => {
        for change in job { make(change) }
      },
    )

    if operation == 32 { expect changed is none }  // So no operation was left out.

    if during.exit_code == 2 {
      // A file that the platform is still adding to has to get its report.
      expect during.stdout == "" and changed is not none and job != [:append(:a)]
    } else {
      expect during == earlier or during == run_command(command)
    }
  })
}

// Each file has its own count, so a report's total shows which were read.
fn write_logs() {
  for at, name in ["first", "a", "b", "v1/c", "v2/c"] {
    write_file(name, packed("f", 1, [(1000, u64(4).pow(at))]))
  }

  for gate in 0..4 { write_file("gate{gate}", "") }
  file_details.make_symlink("v1", "cur")
  file_details.make_symlink("v2", "next")
}

fn is_refusal_of_a_log(outcome: CommandResult) -> Bool {
  named = outcome.stderr.trim_prefix("latency: ").cut(':').0.trim_chars("\"")
  outcome.exit_code == 2 and outcome.stdout == "" and named is "a" | "b" | "cur/c"
}

// The gates are empty files. A run is held at one by stalling the disk there.
const gated_logs = "first gate0 a gate1 b gate2 cur/c gate3"

fn hold_at_gate(turn: Int) {
  scenarios.set_disk_fault(:stalled("gate{turn % 4}"), optional: true)
  scenarios.wait(1s)
}

// Calls `meanwhile` with 0 once the first record has been read, and with 1, 2 and 3 after each log.
fn run_with_gates(meanwhile: fn(Int)) -> CommandResult {
  decoded = OldCodec.decode.calls.size
  hold_at_gate(0)
  tool = start_command(gated_logs)
  scenarios.wait(1s)

  // A run passes every gate several times before it reads a record, as it notes the files' sizes
  // and checksums. Only one path can be stalled at a time, and with none the run would go to its
  // end. So the stall is moved around the gates, one step ahead of the run, until it has read
  // `first`.
  var turn = 0
  while OldCodec.decode.calls.size == decoded and tool.exit_code() is none {
    turn += 1
    hold_at_gate(turn)
  }

  for gate in 0..4 {
    hold_at_gate(gate)
    meanwhile(gate)
  }

  scenarios.set_disk_fault(:ok)
  outcome_of(tool)
}

fn outcome_of(tool: scenarios.HostProcess) -> CommandResult {
  exit_code = tool.wait_for_exit(1m) else panic("the run ends")
  CommandResult { exit_code, stdout: tool.stdout(), stderr: tool.stderr() }
}

type Gate = Int where 0 <= it < 4

// Each join can double a file, so many more would fill the disk.
type Changes = List<(Gate, Change)> where it.size <= 12

test "a report is of the files as the run found them, whatever is done to them later" (
  changes: Changes,
  undoes_swaps: Bool,
) with scenarios {
  with_tool(() => {
    write_logs()
    at_start = run_command(gated_logs)
    during = run_with_gates(gate => {
      for (at, change) in changes {
        if at == gate { make(change) }
      }

      if gate == 3 and undoes_swaps {
        for (_, change) in reverse changes.sorted_by(((at, _)) => at) {
          if change is :swap(_, _) | :switch_link { make(change) }
        }
      }
    })

    only_grew = changes.all(((_, change)) => change is :append(_) | :join(_, _))
    expect during == at_start or (is_refusal_of_a_log(during) and not only_grew)
  })
}

test "a file that's emptied or replaced after it was read is refused" with scenarios {
  change = each(Change.empty(:a), :replace(:a))
  with_tool(() => {
    write_logs()
    during = run_with_gates(gate => if gate == 1 { make(change) })
    expect during == refusal(2, "a: this file was replaced or shortened during the run")
  })
}

test "a file that's rewritten isn't called damaged" with scenarios {
  with_tool(() => {
    write_logs()
    during = run_with_gates(gate => if gate == 0 { io.open_to_write("b").write_at(9, "junk") })
    expect during == refusal(2, "b: this file was rewritten during the run")
  })
}

test "a growing file gets its report exactly if each record that it had begun ends up sound" (
  seed: u64,
) with scenarios {
  var rng = random.new(seed)
  records = List.filled_by(1 + rng.below(4), _ => random_record(edit rng))
  edges = List.filled_by(records.size + 1, count => records[..count].sum(one => one.size))
  var contents = records.join([])

  // The writer may be at any byte when the run begins, and may stop at any later one.
  start =
    pick(edit rng, [pick(edit rng, edges), rng.below(contents.size), rng.below(contents.size)])
  stop = pick(edit rng, [contents.size, start + rng.below(contents.size - start + 1)])
  counted = edges.filter(edge => edge <= start).max() else panic("the first edge is 0")
  begun = edges.filter(edge => edge >= start).min() else panic("the last edge is the end")
  damaged = rng.below(3 * contents.size)
  if damaged < contents.size { contents[damaged] ^= 1 << rng.below(8) }
  writes_at = rng.below(4)

  with_tool(() => {
    write_logs()
    write_file("b", contents[..counted])
    of_whole_records = run_command(gated_logs)

    write_file("b", contents[..start])
    during = run_with_gates(gate => if gate == writes_at { append("b", contents[start..stop]) })
    if damaged < begun {
      expect is_refusal_of_a_log(during) and during.stderr.starts_with("latency: b: byte ")
    } else if stop < begun {
      expect during == refusal(2, "b: byte {counted}: the record is cut short")
    } else {
      expect during == of_whole_records
    }
  })
}

test "an unfinished record isn't excused by what takes its place" with scenarios {
  change = each(Change.replace(:b), :rewrite(:b), :remove(:b), :append(:b))
  with_tool(() => {
    write_logs()
    write_file("b", packed("f", 1, [(1000, 7)])[..20])
    expect is_refusal_of_a_log(run_with_gates(gate => if gate == 3 { make(change) }))
  })
}

test "a writer has a quarter of a second more to finish its record" with scenarios {
  stall = each(200ms, 300ms)
  whole = framed(2, [1, 'f', 7])
  with_tool(() => {
    write_file("live", whole + whole[..8])
    tool = start_command("live")
    scenarios.wait(stall)
    append("live", whole[8..])
    expect outcome_of(tool)
      == if stall < 250ms {
        run_command("", whole)
      } else {
        refusal(2, "live: byte 12: the record is cut short")
      }
  })
}
