// The report and the exit code. The other tests of the whole program are in scenes/, by subject.
import random
import server/scenarios { CommandResult, run_command, write_file }
import ./layout { Generation }
import ./model { Flags }
import ./old_codec { OldCodec }
import ./scenes/inputs { packed, random_line, random_record }
import ./scenes/tool { with_tool }

test "three generations give one report, in any order" with scenarios {
  with_tool(() => {
    write_file("goals", "pay p99 250ms\n")
    write_file("a", packed("pay", 1, [(10_000, 60)]))
    write_file("b", packed("pay", 2, [(250_000, 39)]))
    write_file("c", packed("pay", 3, [(300_000, 1)]))
    stdout = """
      pay: met
        requests   100
        p50        8ms to 15.999ms
        p90        100.001ms to 250ms
        p99        100.001ms to 250ms
        p99.9      262.144ms to 327.679ms
        target     p99 within 250ms: met

      1 met, 0 missed, 0 can't be judged

      """

    for order in ["a b c", "a c b", "b a c", "b c a", "c a b", "c b a"] {
      expect run_command("-t goals {order}") == CommandResult { stdout }
    }
  })
}

test "the exit code is the worst verdict" with scenarios {
  with_tool(() => {
    write_file("goals", "* p99 250ms\n")
    write_file("met", packed("fast", 1, [(1000, 1)]))
    write_file("unknown", packed("close", 1, [(200_000, 1)]))
    write_file("missed", packed("slow", 1, [(256_000, 1)]))
    expect run_command("-t goals met").exit_code == 0
    expect run_command("-t goals met unknown").exit_code == 3
    expect run_command("-t goals met unknown missed").exit_code == 1
    expect run_command("met").exit_code == 3
    expect run_command("-t goals")
      == CommandResult { exit_code: 3, stdout: "0 met, 0 missed, 0 can't be judged\n" }
  })
}

test "a counter that the recorder filled is flagged in every generation" with scenarios {
  with_tool(() => {
    for generation in Generation.all {
      input =
        packed("f", generation.number, [(0, 1 << 40)]) + packed("f", generation.number, [(0, 1)])
      expect run_command("", input).stdout.count("SATURATED") == 1
    }
  })
}

type Requests = List<(Generation, u16)> where it.size > 0

test "a verdict never contradicts the real times" (requests: Requests, limit_ms: u16)
    with scenarios {
  is_met = requests.count(((_, ms)) => ms <= limit_ms) * 4 >= requests.size * 3
  input =
    requests.flat_map(((generation, ms)) => packed("f", generation.number, [(Int(ms) * 1000, 1)]))
  with_tool(() => {
    write_file("goals", "f p75 {limit_ms}ms")
    code = run_command("-t goals", input).exit_code
    expect code == 3 or code == if is_met { 0 } else { 1 }
  })
}

test "each target has its own verdict, and a miss counts wherever it's listed" with scenarios {
  with_tool(() => {
    write_file("goals", "f p50 2ms\nf p99 10ms\nf p90 1.5ms\n")
    stdout = """
      f: missed
        requests   100
        p50        1ms to 1.999ms
        p90        1ms to 1.999ms
        p99        16ms to 31.999ms
        p99.9      16ms to 31.999ms
        target     p50 within 2ms: met
        target     p99 within 10ms: missed
        target     p90 within 1.5ms: can't be judged

      0 met, 1 missed, 0 can't be judged

      """

    expect run_command("-t goals", packed("f", 1, [(1000, 95)]) + packed("f", 1, [(20_000, 5)]))
      == CommandResult { exit_code: 1, stdout }
  })
}

test "every counter at its limit is flagged" with scenarios {
  input = Generation.all.flat_map(generation => packed("f", generation.number, [(0, 1 << 40)]))
  with_tool(() => {
    stdout = run_command("", input).stdout
    expect stdout.lines().filter(line => line.contains("SATURATED")) == [
      "  SATURATED  a counter for 0s to 127µs hit its limit",
      "  SATURATED  a counter for 0s to 999µs hit its limit",
      "  SATURATED  a counter for 0s to 5ms hit its limit",
    ]
  })
}

test "the report is a plain model's, however the records are ordered and split" (seed: u64)
    with scenarios {
  var rng = random.new(seed)
  var records = List.filled_by(rng.below(13), _ => random_record(edit rng))
  lines = List.filled_by(rng.below(8), _ => random_line(edit rng))
  flags = Flags {
    lists_buckets: rng.below(2) == 1,
    explains: rng.below(2) == 1,
    only_problems: rng.below(2) == 1,
  }

  input = records.join([])
  (stdout, code) = model.report(OldCodec.decode(input), lines, flags)
  expected = CommandResult { exit_code: code, stdout }

  rng.shuffle(edit records)
  cut = rng.below(records.size + 1)
  var options = "-t goals"
  if flags.lists_buckets { options.add(" -b") }
  if flags.explains { options.add(" -e") }
  if flags.only_problems { options.add(" -p") }
  with_tool(() => {
    write_file("goals", lines.map(line => line.text()).join(""))
    write_file("first", records[..cut].join([]))
    write_file("second", records[cut..].join([]))
    expect run_command(options, input) == expected

    // Standard input is ignored once a file is named.
    expect run_command("{options} first second", input) == expected
  })
}
