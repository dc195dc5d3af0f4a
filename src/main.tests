import file_details
import glue
import random
import sim
import server/scenarios { CommandResult, run_command, start_command, write_file }
import ./helpers { framed }
import ./layout { Generation }
import ./model { Flags, TargetLine }
import ./old_codec { OldCodec, OldRecord, Timing }

fn with_tool(scene: fn()) { scenarios.run(main, autostart: false, scene) }

// Packs one record from pairs of a time in microseconds and a number of requests.
fn packed(function: Str, generation: u8, pairs: [(Int, u64)]) -> List<u8> {
  timings = pairs.map(((micros, requests)) => Timing { micros, requests })
  OldCodec.encode(function, generation, timings) catch _ { panic("the record is valid") }
}

fn refusal(exit_code: u8, message: Str) -> CommandResult {
  CommandResult { exit_code, stderr: "latency: {message}\n" }
}

test "three generations give one report, in any order" with scenarios {
  with_tool(() => {
    write_file("goals", "pay p99 250ms\n")
    write_file("a", packed("pay", 1, [(10_000, 60)]))
    write_file("b", packed("pay", 2, [(250_000, 39)]))
    write_file("c", packed("pay", 3, [(300_000, 1)]))
    stdout = """
      pay: met
        requests   100
        p50        8ms to 15.999ms
        p90        100.001ms to 250ms
        p99        100.001ms to 250ms
        p99.9      262.144ms to 327.679ms
        target     p99 within 250ms: met

      1 met, 0 missed, 0 can't be judged

      """

    for order in ["a b c", "a c b", "b a c", "b c a", "c a b", "c b a"] {
      expect run_command("-t goals {order}") == CommandResult { stdout }
    }
  })
}

test "the exit code is the worst verdict" with scenarios {
  with_tool(() => {
    write_file("goals", "* p99 250ms\n")
    write_file("met", packed("fast", 1, [(1000, 1)]))
    write_file("unknown", packed("close", 1, [(200_000, 1)]))
    write_file("missed", packed("slow", 1, [(256_000, 1)]))
    expect run_command("-t goals met").exit_code == 0
    expect run_command("-t goals met unknown").exit_code == 3
    expect run_command("-t goals met unknown missed").exit_code == 1
    expect run_command("met").exit_code == 3
    expect run_command("-t goals")
      == CommandResult { exit_code: 3, stdout: "0 met, 0 missed, 0 can't be judged\n" }
  })
}

test "a counter that the recorder filled is flagged in every generation" with scenarios {
  with_tool(() => {
    for generation in Generation.all {
      input =
        packed("f", generation.number, [(0, 1 << 40)]) + packed("f", generation.number, [(0, 1)])
      expect run_command("", input).stdout.count("SATURATED") == 1
    }
  })
}

test "bad input gives no report" with scenarios {
  with_tool(() => {
    whole = framed(2, [1, 'f', 7])
    write_file("whole", whole)
    write_file("cut", whole + whole[..8])
    write_file("goals", "f p99 250\n")
    expect run_command("whole cut") == refusal(2, "cut: byte 12: the record is cut short")
    expect run_command("whole ./whole") == refusal(2, "./whole: this file was already given")
    expect run_command("whole gone") == refusal(2, "\"gone\": no such file or folder")
    expect run_command("-t goals whole")
      == refusal(2, "goals: line 1: expected a time such as 250ms or 1.5s")
  })
}

test "a file that's named twice is refused by its second name, as that was typed" with scenarios {
  with_tool(() => {
    write_file("days/monday", "")
    expect run_command("days/monday days/./monday")
      == refusal(2, "days/./monday: this file was already given")
  })
}

test "a second targets file is refused, since it would hide the first one's misses" with scenarios {
  with_tool(() => {
    write_file("strict", "f p99 1ms\n")
    write_file("lax", "* p99 1h\n")
    expect run_command("-t strict --targets lax", packed("f", 1, [(10_000, 1)]))
      == refusal(2, "--targets was given twice (see --help)")
  })
}

test "a disagreement with the old decoder gives no report" with scenarios {
  OldCodec.decode.answer_next([])
  with_tool(() => {
    expect run_command("", framed(2, [1, 'f', 7]))
      == refusal(4, "standard input: byte 0: the old decoder reads this record of f differently")
  })
}

test "a record that only the old decoder refuses gives no report" with scenarios {
  OldCodec.decode.answer_next(glue.LibraryError { message: "histpack: invalid counters" })
  with_tool(() => {
    expect run_command("", framed(2, [1, 'f', 7])) == refusal(
      4,
      "standard input: byte 0: the old decoder refuses this record: histpack: invalid counters",
    )
  })
}

test "a record that only the old decoder accepts is a disagreement" with scenarios {
  OldCodec.decode.answer_next([OldRecord { function: "f", buckets: [] }])
  with_tool(() => {
    reason = "the record has an unknown bucket layout"
    expect run_command("", framed(4, [1, 'f']))
      == refusal(4, "standard input: byte 0: only the old decoder accepts this record: {reason}")

    // The real one refuses it too.
    expect run_command("", framed(4, [1, 'f'])) == refusal(2, "standard input: byte 0: {reason}")
  })
}

test "a file that can't be read isn't taken for an empty one" with scenarios {
  with_tool(() => {
    write_file("days/monday", framed(2, [1, 'f', 7]))
    expect run_command("days/monday days") == refusal(2, "\"days\": it's a folder")
    expect run_command("-t gone days/monday") == refusal(2, "\"gone\": no such file or folder")
  })
}

table Log | path: Path {
  a       | "a"
  b       | "b"
  linked  | "cur/c"
}

// What other jobs do to files.
type Change =
  | append(Log)  // Adds a new record.
  | join(from: Log, to: Log)
  | copy_over(from: Log, to: Log)
  | rename(from: Log, to: Log)
  | swap(Log, Log)
  | replace(Log)  // Moves a new file over it.
  | rewrite(Log)  // Writes over its bytes.
  | empty(Log)
  | remove(Log)
  | switch_link

fn append(path: Path, contents: [u8]) { file_details.append(path, contents, 0o644) }

// Writing to a file that has been removed creates it. Any other change to it does nothing.
fn make(change: Change) {
  newest = packed("f", 1, [(50_000, 3000)])
  match change {
    :append(log) => append(log.path, newest)
    :join(from, to) => append(to.path, io.read(from.path))
    :copy_over(from, to) => io.open_to_write(to.path).write_at(0, io.read(from.path))
    :rename(from, to) => io.rename(from.path, to.path)
    :swap(one, other) => { _ = io.swap(one.path, other.path) }
    :replace(log) => io.save(log.path, newest)
    :rewrite(log) => io.open_to_write(log.path).write_at(0, newest)
    :empty(log) => io.open_to_write(log.path).resize(0)
    :remove(log) => io.remove(log.path)
    :switch_link => { _ = io.swap("cur", "next") }
  } catch io.Error { reason: :missing, .. } {}
}

// In these, `a` is the current log, and `b` is an older one.
const usual_jobs: List<List<Change>> = [
  [:append(:a)],
  [:rename(:a, :b), :append(:a)],
  [:rename(:a, :b), :empty(:a)],
  [:copy_over(:a, :b), :empty(:a)],
  [:join(:a, :b), :empty(:a)],
  [:join(:a, :b), :remove(:a)],
  [:remove(:a), :append(:a), :remove(:b), :append(:b)],  // The new files get the same inodes.
  [:replace(:a)],
  [:remove(:b)],
]

test "a report is of the files as they were before a change or after it, and never a mix"
    with scenarios {
  job = each(usual_jobs)
  command = each("a b", "b a")
  operation = each(1..=32)
  with_tool(() => {
    write_file("a", packed("f", 1, [(1000, 100)]))
    write_file("b", packed("f", 1, [(5_000_000, 7)]))
    earlier = run_command(command)
    (during, changed) = sim.pause_at_file_operation(
      operation,
      1m,
      () => run_command(command),
      _ => {
        for change in job { make(change) }
      },
    )

    if operation == 32 { expect changed is none }  // So no operation was left out.

    if during.exit_code == 2 {
      // A file that the platform is still adding to has to get its report.
      expect during.stdout == "" and changed is not none and job != [:append(:a)]
    } else {
      expect during == earlier or during == run_command(command)
    }
  })
}

// Each file has its own count, so a report's total shows which were read.
fn write_logs() {
  for at, name in ["first", "a", "b", "v1/c", "v2/c"] {
    write_file(name, packed("f", 1, [(1000, u64(4).pow(at))]))
  }

  for gate in 0..4 { write_file("gate{gate}", "") }
  file_details.make_symlink("v1", "cur")
  file_details.make_symlink("v2", "next")
}

fn is_refusal_of_a_log(outcome: CommandResult) -> Bool {
  named = outcome.stderr.trim_prefix("latency: ").cut(':').0.trim_chars("\"")
  outcome.exit_code == 2 and outcome.stdout == "" and named is "a" | "b" | "cur/c"
}

// The gates are empty files. A run is held at one by stalling the disk there.
const gated_logs = "first gate0 a gate1 b gate2 cur/c gate3"

fn hold_at_gate(turn: Int) {
  scenarios.set_disk_fault(:stalled("gate{turn % 4}"), optional: true)
  scenarios.wait(1s)
}

// Calls `meanwhile` with 0 once the first record has been read, and with 1, 2 and 3 after each log.
fn run_with_gates(meanwhile: fn(Int)) -> CommandResult {
  decoded = OldCodec.decode.calls.size
  hold_at_gate(0)
  tool = start_command(gated_logs)
  scenarios.wait(1s)

  // A run passes every gate several times before it reads a record, as it notes the files' sizes
  // and checksums. Only one path can be stalled at a time, and with none the run would go to its
  // end. So the stall is moved around the gates, one step ahead of the run, until it has read
  // `first`.
  var turn = 0
  while OldCodec.decode.calls.size == decoded and tool.exit_code() is none {
    turn += 1
    hold_at_gate(turn)
  }

  for gate in 0..4 {
    hold_at_gate(gate)
    meanwhile(gate)
  }

  scenarios.set_disk_fault(:ok)
  outcome_of(tool)
}

fn outcome_of(tool: scenarios.HostProcess) -> CommandResult {
  exit_code = tool.wait_for_exit(1m) else panic("the run ends")
  CommandResult { exit_code, stdout: tool.stdout(), stderr: tool.stderr() }
}

type Gate = Int where 0 <= it < 4

// Each join can double a file, so many more would fill the disk.
type Changes = List<(Gate, Change)> where it.size <= 12

test "a report is of the files as the run found them, whatever is done to them later" (
  changes: Changes,
  undoes_swaps: Bool,
) with scenarios {
  with_tool(() => {
    write_logs()
    at_start = run_command(gated_logs)
    during = run_with_gates(gate => {
      for (at, change) in changes {
        if at == gate { make(change) }
      }

      if gate == 3 and undoes_swaps {
        for (_, change) in reverse changes.sorted_by(((at, _)) => at) {
          if change is :swap(_, _) | :switch_link { make(change) }
        }
      }
    })

    only_grew = changes.all(((_, change)) => change is :append(_) | :join(_, _))
    expect during == at_start or (is_refusal_of_a_log(during) and not only_grew)
  })
}

test "a file that's emptied or replaced after it was read is refused" with scenarios {
  change = each(Change.empty(:a), :replace(:a))
  with_tool(() => {
    write_logs()
    during = run_with_gates(gate => if gate == 1 { make(change) })
    expect during == refusal(2, "a: this file was replaced or shortened during the run")
  })
}

test "a file that's rewritten isn't called damaged" with scenarios {
  with_tool(() => {
    write_logs()
    during = run_with_gates(gate => if gate == 0 { io.open_to_write("b").write_at(9, "junk") })
    expect during == refusal(2, "b: this file was rewritten during the run")
  })
}

test "a growing file gets its report exactly if each record that it had begun ends up sound" (
  seed: u64,
) with scenarios {
  var rng = random.new(seed)
  records = List.filled_by(1 + rng.below(4), _ => random_record(edit rng))
  edges = List.filled_by(records.size + 1, count => records[..count].sum(one => one.size))
  var contents = records.join([])

  // The writer may be at any byte when the run begins, and may stop at any later one.
  start =
    pick(edit rng, [pick(edit rng, edges), rng.below(contents.size), rng.below(contents.size)])
  stop = pick(edit rng, [contents.size, start + rng.below(contents.size - start + 1)])
  counted = edges.filter(edge => edge <= start).max() else panic("the first edge is 0")
  begun = edges.filter(edge => edge >= start).min() else panic("the last edge is the end")
  damaged = rng.below(3 * contents.size)
  if damaged < contents.size { contents[damaged] ^= 1 << rng.below(8) }
  writes_at = rng.below(4)

  with_tool(() => {
    write_logs()
    write_file("b", contents[..counted])
    of_whole_records = run_command(gated_logs)

    write_file("b", contents[..start])
    during = run_with_gates(gate => if gate == writes_at { append("b", contents[start..stop]) })
    if damaged < begun {
      expect is_refusal_of_a_log(during) and during.stderr.starts_with("latency: b: byte ")
    } else if stop < begun {
      expect during == refusal(2, "b: byte {counted}: the record is cut short")
    } else {
      expect during == of_whole_records
    }
  })
}

test "a file that stays cut short is reported ahead of a later file's fault" with scenarios {
  with_tool(() => {
    whole = framed(2, [1, 'f', 7])
    write_file("cut", whole + whole[..8])
    write_file("later", each(whole[8..] + whole, framed(4, [1, 'f']), whole[..3]))
    expect run_command("cut later") == refusal(2, "cut: byte 12: the record is cut short")
  })
}

test "an unfinished record isn't excused by what takes its place" with scenarios {
  change = each(Change.replace(:b), :rewrite(:b), :remove(:b), :append(:b))
  with_tool(() => {
    write_logs()
    write_file("b", packed("f", 1, [(1000, 7)])[..20])
    expect is_refusal_of_a_log(run_with_gates(gate => if gate == 3 { make(change) }))
  })
}

test "a writer has a quarter of a second more to finish its record" with scenarios {
  stall = each(200ms, 300ms)
  whole = framed(2, [1, 'f', 7])
  with_tool(() => {
    write_file("live", whole + whole[..8])
    tool = start_command("live")
    scenarios.wait(stall)
    append("live", whole[8..])
    expect outcome_of(tool)
      == if stall < 250ms {
        run_command("", whole)
      } else {
        refusal(2, "live: byte 12: the record is cut short")
      }
  })
}

type Requests = List<(Generation, u16)> where it.size > 0

test "a verdict never contradicts the real times" (requests: Requests, limit_ms: u16)
    with scenarios {
  is_met = requests.count(((_, ms)) => ms <= limit_ms) * 4 >= requests.size * 3
  input =
    requests.flat_map(((generation, ms)) => packed("f", generation.number, [(Int(ms) * 1000, 1)]))
  with_tool(() => {
    write_file("goals", "f p75 {limit_ms}ms")
    code = run_command("-t goals", input).exit_code
    expect code == 3 or code == if is_met { 0 } else { 1 }
  })
}

test "each target has its own verdict, and a miss counts wherever it's listed" with scenarios {
  with_tool(() => {
    write_file("goals", "f p50 2ms\nf p99 10ms\nf p90 1.5ms\n")
    stdout = """
      f: missed
        requests   100
        p50        1ms to 1.999ms
        p90        1ms to 1.999ms
        p99        16ms to 31.999ms
        p99.9      16ms to 31.999ms
        target     p50 within 2ms: met
        target     p99 within 10ms: missed
        target     p90 within 1.5ms: can't be judged

      0 met, 1 missed, 0 can't be judged

      """

    expect run_command("-t goals", packed("f", 1, [(1000, 95)]) + packed("f", 1, [(20_000, 5)]))
      == CommandResult { exit_code: 1, stdout }
  })
}

test "every counter at its limit is flagged" with scenarios {
  input = Generation.all.flat_map(generation => packed("f", generation.number, [(0, 1 << 40)]))
  with_tool(() => {
    stdout = run_command("", input).stdout
    expect stdout.lines().filter(line => line.contains("SATURATED")) == [
      "  SATURATED  a counter for 0s to 127µs hit its limit",
      "  SATURATED  a counter for 0s to 999µs hit its limit",
      "  SATURATED  a counter for 0s to 5ms hit its limit",
    ]
  })
}

// There are few of each, so that records share buckets, and limits fall on their edges.
const names: List<Text> = ["b", "a", "B", "a/b", "*"]
const times = [0, 999, 1000, 1023, 1999, 5000, 5001, 250_000, 255_999, 60_000_001, 1 << 31]
const amounts: List<u64> = [1, 2, 9, 99, 1000, 65_534, 65_535, 2_147_483_647, 1 << 40]
const per_milles = [1, 100, 500, 750, 990, 999, 1000]

fn pick<T: Copy>(edit rng: random.Rng, choices: [T]) -> T { choices[rng.below(choices.size)] }

fn random_record(edit rng: random.Rng) -> List<u8> {
  timings = List.filled_by(rng.below(4), _ => {
    Timing { micros: pick(edit rng, times), requests: pick(edit rng, amounts) }
  })

  OldCodec.encode(pick(edit rng, names[..4]), u8(1 + rng.below(3)), timings)
}

fn random_line(edit rng: random.Rng) -> TargetLine {
  TargetLine {
    function: pick(edit rng, names),
    per_mille: pick(edit rng, per_milles),
    limit: pick(edit rng, times),
  }
}

test "the report is a plain model's, however the records are ordered and split" (seed: u64)
    with scenarios {
  var rng = random.new(seed)
  var records = List.filled_by(rng.below(13), _ => random_record(edit rng))
  lines = List.filled_by(rng.below(8), _ => random_line(edit rng))
  flags = Flags {
    lists_buckets: rng.below(2) == 1,
    explains: rng.below(2) == 1,
    only_problems: rng.below(2) == 1,
  }

  input = records.join([])
  (stdout, code) = model.report(OldCodec.decode(input), lines, flags)
  expected = CommandResult { exit_code: code, stdout }

  rng.shuffle(edit records)
  cut = rng.below(records.size + 1)
  var options = "-t goals"
  if flags.lists_buckets { options.add(" -b") }
  if flags.explains { options.add(" -e") }
  if flags.only_problems { options.add(" -p") }
  with_tool(() => {
    write_file("goals", lines.map(line => line.text()).join(""))
    write_file("first", records[..cut].join([]))
    write_file("second", records[cut..].join([]))
    expect run_command(options, input) == expected

    // Standard input is ignored once a file is named.
    expect run_command("{options} first second", input) == expected
  })
}

test "the help lists --explain, which may be repeated like any flag" with scenarios {
  with_tool(() => {
    expect run_command("--help").stdout.contains("-e, --explain")
    expect run_command("-e --explain") == run_command("-e")
  })
}

// Both runs get the same random records, which may be cut short, the same random targets, and the
// same one of `other_options`.
fn run_without_and_with(
  flag: Str,
  other_options: [Str],
  seed: u64,
) -> (CommandResult, CommandResult) {
  var rng = random.new(seed)
  var input = List.filled_by(rng.below(13), _ => random_record(edit rng)).join([])
  if rng.below(4) == 0 { input.truncate(rng.below(input.size + 1)) }
  lines = List.filled_by(rng.below(8), _ => random_line(edit rng))
  write_file("goals", lines.map(line => line.text()).join(""))
  options = other_options[rng.below(other_options.size)]
  (run_command(options, input), run_command("{flag} {options}", input))
}

fn is_added_by_explain(line: Str) -> Bool {
  line.starts_with("    ") or line.starts_with("targets in doubt: ")
}

test "--explain only adds lines, even if the input is damaged" (seed: u64) with scenarios {
  with_tool(() => {
    (plain, explained) =
      run_without_and_with("--explain", ["", "-b", "-t goals", "-t goals -b", "-t gone"], seed)
    kept = explained.stdout.lines().filter(line => not is_added_by_explain(line))
    expect plain == CommandResult { ..explained, stdout: kept.map(line => "{line}\n").join("") }
    if plain.exit_code == 2 { expect explained == plain }
  })
}

test "each target row in doubt is counted, and any saturated counter counts against it"
    with scenarios {
  // Missed requests could only be fast, and the target would be in doubt without them.
  input = packed("f", 1, [(0, 65_535)]) + packed("f", 2, [(60_000, 1)])
  with_tool(() => {
    write_file("goals", "f p100 70ms\n".repeat(1000) + "f p50 70ms\n")
    expect run_command("-e -t goals", input).stdout.lines().last()
      == "targets in doubt: 0 by generation 1, 1,000 by generation 2, 0 by generation 3, 1,000 by saturation"
  })
}

test "--explain shows how close a target was, but not from a cut file" with scenarios {
  input = concat([
    packed("pay", 1, [(8000, 9000), (32_000, 200), (512_000, 20)]),
    packed("pay", 1, [(8000, 750), (32_000, 20), (512_000, 10)]),
  ])

  with_tool(() => {
    write_file("targets", "pay p99 50ms\n")
    write_file("day.lh", input)
    stdout = """
      pay: can't be judged
        requests   10,000
        p50        8ms to 15.999ms
        p90        8ms to 15.999ms
        p99        32ms to 63.999ms
        p99.9      512ms to 1.023999s
        target     p99 within 50ms: can't be judged
          slow     30 to 250
          allowed  100
          left     -150 to 70
          within   97.5% to 99.7%
          doubt    32ms to 63.999ms: 220 (generation 1)

      0 met, 0 missed, 1 can't be judged
      targets in doubt: 1 by generation 1, 0 by generation 2, 0 by generation 3, 0 by saturation

      """

    expect run_command("--explain --targets targets day.lh")
      == CommandResult { exit_code: 3, stdout }

    write_file("day.lh", input[..input.size - 1])
    expect run_command("--explain --targets targets day.lh")
      == refusal(2, "day.lh: byte 41: the record is cut short")
  })
}

test "a target is met with nothing left, and missed by one request" with scenarios {
  input = packed("exact", 2, [(10_001, 198), (100_001, 2)])
    + packed("short", 2, [(10_001, 197), (100_001, 2)])
  with_tool(() => {
    write_file("targets", "* p99 100ms\n")
    stdout = """
      exact: met
        requests   200
        p50        10.001ms to 25ms
        p90        10.001ms to 25ms
        p99        10.001ms to 25ms
        p99.9      100.001ms to 250ms
        target     p99 within 100ms: met
          slow     2
          allowed  2
          left     0
          within   99%

      short: missed
        requests   199
        p50        10.001ms to 25ms
        p90        10.001ms to 25ms
        p99        100.001ms to 250ms
        p99.9      100.001ms to 250ms
        target     p99 within 100ms: missed
          slow     2
          allowed  1
          left     -1
          within   98.994974% to 98.994975%

      1 met, 1 missed, 0 can't be judged
      targets in doubt: 0 by generation 1, 0 by generation 2, 0 by generation 3, 0 by saturation

      """

    expect run_command("-e -t targets", input) == CommandResult { exit_code: 1, stdout }
  })
}

test "each generation has its own doubt row" with scenarios {
  input = concat([
    packed("cart", 3, [(8192, 60), (81_920, 7)]),
    packed("cart", 2, [(10_001, 40), (50_001, 8)]),
    packed("cart", 1, [(8000, 75), (64_000, 5), (256_000, 5)]),
  ])

  with_tool(() => {
    write_file("targets", "cart p90 90ms\n")
    write_file("day.lh", input)
    stdout = """
      cart: can't be judged
        requests   200
        p50        8.192ms to 15.999ms
        p90        50.001ms to 98.303ms
        p99        256ms to 511.999ms
        p99.9      256ms to 511.999ms
        bucket     8ms to 15.999ms: 75
        bucket     8.192ms to 10.239ms: 60
        bucket     10.001ms to 25ms: 40
        bucket     50.001ms to 100ms: 8
        bucket     64ms to 127.999ms: 5
        bucket     81.92ms to 98.303ms: 7
        bucket     256ms to 511.999ms: 5
        target     p90 within 90ms: can't be judged
          slow     5 to 25
          allowed  20
          left     -5 to 15
          within   87.5% to 97.5%
          doubt    64ms to 127.999ms: 5 (generation 1)
          doubt    50.001ms to 100ms: 8 (generation 2)
          doubt    81.92ms to 98.303ms: 7 (generation 3)

      0 met, 0 missed, 1 can't be judged
      targets in doubt: 1 by generation 1, 1 by generation 2, 1 by generation 3, 0 by saturation

      """

    expect run_command("-b --explain --targets targets day.lh")
      == CommandResult { exit_code: 3, stdout }
  })
}

test "a limit at the top of a bucket leaves no doubt, and one at the bottom does" with scenarios {
  input = packed("edge", 1, [(32_000, 60), (64_000, 40)])
  with_tool(() => {
    write_file("targets", "edge p50 63.999ms\nedge p50 64ms\nedge p100 127.999ms\n")
    write_file("day.lh", input)
    stdout = """
      edge: met
        requests   100
        p50        32ms to 63.999ms
        p90        64ms to 127.999ms
        p99        64ms to 127.999ms
        p99.9      64ms to 127.999ms
        p100       64ms to 127.999ms
        target     p50 within 63.999ms: met
          slow     40
          allowed  50
          left     10
          within   60%
        target     p50 within 64ms: met
          slow     0 to 40
          allowed  50
          left     10 to 50
          within   60% to 100%
          doubt    64ms to 127.999ms: 40 (generation 1)
        target     p100 within 127.999ms: met
          slow     0
          allowed  0
          left     0
          within   100%

      1 met, 0 missed, 0 can't be judged
      targets in doubt: 0 by generation 1, 0 by generation 2, 0 by generation 3, 0 by saturation

      """

    expect run_command("--explain --targets targets day.lh") == CommandResult { stdout }
  })
}

test "the first bucket and the last can be in doubt, but a missed target isn't counted"
    with scenarios {
  input = packed("batch", 1, [(0, 20), (2_048_000, 8000), (4_096_000, 1300)])
  with_tool(() => {
    write_file("targets", "batch p99 10s\nbatch p99.9 0s\n")
    write_file("day.lh", input)
    stdout = """
      batch: missed
        requests   9,320
        p50        2.048s to 4.095999s
        p90        4.096s or more
        p99        4.096s or more
        p99.9      4.096s or more
        target     p99 within 10s: can't be judged
          slow     0 to 1,300
          allowed  93
          left     -1,207 to 93
          within   86.051502% to 100%
          doubt    4.096s or more: 1,300 (generation 1)
        target     p99.9 within 0s: missed
          slow     9,300 to 9,320
          allowed  9
          left     -9,311 to -9,291
          within   0% to 0.214593%
          doubt    0s to 999µs: 20 (generation 1)

      0 met, 1 missed, 0 can't be judged
      targets in doubt: 1 by generation 1, 0 by generation 2, 0 by generation 3, 0 by saturation

      """

    expect run_command("--explain --targets targets day.lh")
      == CommandResult { exit_code: 1, stdout }
  })
}

test "nothing is explained without requests or without a target" with scenarios {
  input = packed("free", 2, [(10_001, 50), (50_001, 9)])
  with_tool(() => {
    write_file("targets", "gone p99 1s\nidle p99 1s\n")
    write_file("day.lh", input)
    stdout = """
      free: can't be judged
        requests   59
        p50        10.001ms to 25ms
        p90        50.001ms to 100ms
        p99        50.001ms to 100ms
        p99.9      50.001ms to 100ms
        target     none

      gone: can't be judged
        requests   0
        target     p99 within 1s: can't be judged

      idle: can't be judged
        requests   0
        target     p99 within 1s: can't be judged

      0 met, 0 missed, 3 can't be judged
      targets in doubt: 0 by generation 1, 0 by generation 2, 0 by generation 3, 0 by saturation

      """

    expect run_command("--explain --targets targets day.lh")
      == CommandResult { exit_code: 3, stdout }
  })
}

test "a target that's met still shows its doubt" with scenarios {
  input = packed("api", 3, [(8192, 120), (81_920, 4), (393_216, 1)])
  with_tool(() => {
    write_file("targets", "api p95 90ms\n")
    write_file("day.lh", input)
    stdout = """
      api: met
        requests   125
        p50        8.192ms to 10.239ms
        p90        8.192ms to 10.239ms
        p95        8.192ms to 10.239ms
        p99        81.92ms to 98.303ms
        p99.9      393.216ms to 458.751ms
        target     p95 within 90ms: met
          slow     1 to 5
          allowed  6
          left     1 to 5
          within   96% to 99.2%
          doubt    81.92ms to 98.303ms: 4 (generation 3)

      1 met, 0 missed, 0 can't be judged
      targets in doubt: 0 by generation 1, 0 by generation 2, 0 by generation 3, 0 by saturation

      """

    expect run_command("--explain --targets targets day.lh") == CommandResult { stdout }
  })
}

test "a saturated counter leaves open the ends that it could move" with scenarios {
  input = packed("resize", 3, [(40_000, 9_000_000)]) + packed("resize", 1, [(300_000, 70_000)])
  with_tool(() => {
    write_file("targets", "* p99 100ms\n* p99 1s\n* p99 300ms\n* p100 100ms\n")
    stdout = """
      resize: missed
        requests   at least 9,065,535
        p50        32.768ms to 511.999ms
        p90        32.768ms to 511.999ms
        p99        32.768ms to 511.999ms
        p99.9      256ms to 511.999ms
        p100       256ms to 511.999ms
        target     p99 within 100ms: can't be judged
          slow     65,535 or more
          allowed  90,655 or more
          left     25,120 or less
          within   0% to 99.277098%
        target     p99 within 1s: met
          slow     0
          allowed  90,655 or more
          left     90,655 or more
          within   100%
        target     p99 within 300ms: can't be judged
          slow     0 or more
          allowed  90,655 or more
          left     unknown
          within   0% to 100%
          doubt    256ms to 511.999ms: at least 65,535 (generation 1)
        target     p100 within 100ms: missed
          slow     65,535 or more
          allowed  0
          left     -65,535 or less
          within   0% to 99.277098%
        SATURATED  a counter for 256ms to 511.999ms hit its limit

      0 met, 1 missed, 0 can't be judged
      targets in doubt: 1 by generation 1, 0 by generation 2, 0 by generation 3, 2 by saturation

      """

    expect run_command("-e -t targets", input) == CommandResult { exit_code: 1, stdout }
  })
}

test "the help lists --problems" with scenarios {
  with_tool(() => {
    expect run_command("--help").stdout.contains("-p, --problems")
  })
}

test "--problems still flags a saturated counter of a function that met its targets"
    with scenarios {
  input = packed("busy", 1, [(1000, 65_535)]) + packed("nearly", 1, [(1000, 65_534)])
  with_tool(() => {
    write_file("targets", "* p99 100ms\n")
    stdout = """
      busy: met
        requests   at least 65,535
        p50        1ms to 1.999ms
        p90        1ms to 1.999ms
        p99        1ms to 1.999ms
        p99.9      1ms to 1.999ms
        target     p99 within 100ms: met
        SATURATED  a counter for 1ms to 1.999ms hit its limit

      2 met, 0 missed, 0 can't be judged

      """

    expect run_command("-p -t targets", input) == CommandResult { stdout }
  })
}

// Each has 100 requests. Against p99 100ms, auth and pay meet it, cart misses it and mail can't be
// judged.
fn auth_record() -> List<u8> { packed("auth", 2, [(5001, 30), (10_001, 70)]) }

fn cart_record() -> List<u8> { packed("cart", 2, [(5001, 20), (10_001, 75), (250_001, 5)]) }

fn mail_record() -> List<u8> { packed("mail", 1, [(8000, 60), (64_000, 40)]) }

fn pay_record() -> List<u8> { packed("pay", 2, [(5001, 20), (10_001, 79), (250_001, 1)]) }

test "--problems lists the functions that didn't meet their targets, and counts them all"
    with scenarios {
  with_tool(() => {
    write_file("targets", "* p99 100ms\n")
    write_file("day.lh", concat([auth_record(), cart_record(), mail_record(), pay_record()]))
    stdout = """
      cart: missed
        requests   100
        p50        10.001ms to 25ms
        p90        10.001ms to 25ms
        p99        250.001ms to 500ms
        p99.9      250.001ms to 500ms
        target     p99 within 100ms: missed

      mail: can't be judged
        requests   100
        p50        8ms to 15.999ms
        p90        64ms to 127.999ms
        p99        64ms to 127.999ms
        p99.9      64ms to 127.999ms
        target     p99 within 100ms: can't be judged

      2 met, 1 missed, 1 can't be judged

      """

    expect run_command("--problems --targets targets day.lh")
      == CommandResult { exit_code: 1, stdout }
  })
}

test "with no problems, the output starts with the summary" with scenarios {
  input = auth_record() + pay_record()
  with_tool(() => {
    write_file("targets", "* p99 100ms\n")
    summary = "2 met, 0 missed, 0 can't be judged\n"
    expect run_command("-p -t targets", input) == CommandResult { stdout: summary }

    doubts =
      "targets in doubt: 0 by generation 1, 0 by generation 2, 0 by generation 3, 0 by saturation\n"
    expect run_command("-p --explain --problems -t targets", input)
      == CommandResult { stdout: summary + doubts }
  })
}

test "--problems lists a section whole, with the targets that were met" with scenarios {
  with_tool(() => {
    write_file("targets", "auth p50 25ms\nauth p99 100ms\ncart p50 25ms\ncart p99 100ms\n")
    write_file("day.lh", concat([auth_record(), cart_record(), pay_record()]))
    stdout = """
      cart: missed
        requests   100
        p50        10.001ms to 25ms
        p90        10.001ms to 25ms
        p99        250.001ms to 500ms
        p99.9      250.001ms to 500ms
        target     p50 within 25ms: met
        target     p99 within 100ms: missed

      pay: can't be judged
        requests   100
        p50        10.001ms to 25ms
        p90        10.001ms to 25ms
        p99        10.001ms to 25ms
        p99.9      250.001ms to 500ms
        target     none

      1 met, 1 missed, 1 can't be judged

      """

    expect run_command("-p -t targets day.lh") == CommandResult { exit_code: 1, stdout }
  })
}

test "--problems lists a function with no records, and one with no target" with scenarios {
  input = auth_record() + packed("new", 2, [(5001, 20), (10_001, 30)])
  with_tool(() => {
    write_file("targets", "auth p99 100ms\ngone p99 100ms\n")
    write_file("day.lh", input)
    stdout = """
      gone: can't be judged
        requests   0
        target     p99 within 100ms: can't be judged

      new: can't be judged
        requests   50
        p50        10.001ms to 25ms
        p90        10.001ms to 25ms
        p99        10.001ms to 25ms
        p99.9      10.001ms to 25ms
        target     none

      1 met, 0 missed, 2 can't be judged

      """

    expect run_command("-p -t targets day.lh") == CommandResult { exit_code: 3, stdout }
  })
}

test "--buckets and --explain add their rows to the sections that --problems lists" with scenarios {
  with_tool(() => {
    write_file("targets", "* p99 100ms\n")
    write_file("day.lh", concat([auth_record(), mail_record(), pay_record()]))
    stdout = """
      mail: can't be judged
        requests   100
        p50        8ms to 15.999ms
        p90        64ms to 127.999ms
        p99        64ms to 127.999ms
        p99.9      64ms to 127.999ms
        bucket     8ms to 15.999ms: 60
        bucket     64ms to 127.999ms: 40
        target     p99 within 100ms: can't be judged
          slow     0 to 40
          allowed  1
          left     -39 to 1
          within   60% to 100%
          doubt    64ms to 127.999ms: 40 (generation 1)

      2 met, 0 missed, 1 can't be judged
      targets in doubt: 1 by generation 1, 0 by generation 2, 0 by generation 3, 0 by saturation

      """

    expect run_command("-p -b -e -t targets day.lh") == CommandResult { exit_code: 3, stdout }
  })
}

test "--problems still checks the records of a function that it would leave out" with scenarios {
  input = concat([auth_record(), pay_record(), auth_record()])
  with_tool(() => {
    write_file("targets", "* p99 100ms\n")
    write_file("day.lh", input[..input.size - 2])
    expect run_command("-p -t targets day.lh")
      == refusal(2, "day.lh: byte 37: the record is cut short")
  })
}

fn is_left_out_by_problems(section: Str) -> Bool {
  section.cut('\n').0.ends_with(": met") and not section.contains("SATURATED")
}

test "--problems only removes whole sections, even if the input is damaged" (seed: u64)
    with scenarios {
  with_tool(() => {
    (whole, problems) = run_without_and_with(
      "--problems",
      ["-t goals", "-t goals -b", "-t goals -e", "-t goals -b -e", "", "-t gone"],
      seed,
    )
    kept = whole.stdout.split_text("\n\n").filter(section => not is_left_out_by_problems(section))
    expect problems == CommandResult { ..whole, stdout: kept.join("\n\n") }
  })
}
