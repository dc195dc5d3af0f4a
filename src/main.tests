import server/scenarios { CommandResult, run_command, write_file }
import ./helpers { framed }
import ./layout { Generation }
import ./old_codec { OldCodec, Timing }

fn with_tool(scene: fn()) { scenarios.run(main, autostart: false, scene) }

fn packed(function: Str, generation: u8, micros: Int, requests: u64) -> List<u8> {
  OldCodec.encode(function, generation, [Timing { micros, requests }]) catch _ {
    panic("the record is valid")
  }
}

fn refusal(exit_code: u8, message: Str) -> CommandResult {
  CommandResult { exit_code, stderr: "latency: {message}\n" }
}

test "three generations give one report, in any order" with scenarios {
  with_tool(() => {
    write_file("goals", "pay p99 250ms\n")
    write_file("a", packed("pay", 1, 10_000, 60))
    write_file("b", packed("pay", 2, 250_000, 39))
    write_file("c", packed("pay", 3, 300_000, 1))
    stdout = """
      pay: met
        requests   100
        p50        8ms to 15.999ms
        p90        100.001ms to 250ms
        p99        100.001ms to 250ms
        p99.9      262.144ms to 327.679ms
        target     p99 within 250ms: met

      1 met, 0 missed, 0 can't be judged

      """

    for order in ["a b c", "a c b", "b a c", "b c a", "c a b", "c b a"] {
      expect run_command("-t goals {order}") == CommandResult { stdout }
    }
  })
}

test "the exit code is the worst verdict" with scenarios {
  with_tool(() => {
    write_file("goals", "* p99 250ms\n")
    write_file("met", packed("fast", 1, 1000, 1))
    write_file("unknown", packed("close", 1, 200_000, 1))
    write_file("missed", packed("slow", 1, 256_000, 1))
    expect run_command("-t goals met").exit_code == 0
    expect run_command("-t goals met unknown").exit_code == 3
    expect run_command("-t goals met unknown missed").exit_code == 1
    expect run_command("met").exit_code == 3
    expect run_command("-t goals")
      == CommandResult { exit_code: 3, stdout: "0 met, 0 missed, 0 can't be judged\n" }
  })
}

test "a counter that the recorder filled is flagged in every generation" with scenarios {
  with_tool(() => {
    for generation in Generation.all {
      input = packed("f", generation.number, 0, 1 << 40) + packed("f", generation.number, 0, 1)
      expect run_command("", input).stdout.count("SATURATED") == 1
    }
  })
}

test "bad input gives no report" with scenarios {
  with_tool(() => {
    whole = framed(2, [1, 'f', 7])
    write_file("whole", whole)
    write_file("cut", whole + whole[..8])
    write_file("goals", "f p99 250\n")
    expect run_command("whole cut") == refusal(2, "cut: byte 12: the record is cut short")
    expect run_command("whole ./whole") == refusal(2, "./whole: this file was already given")
    expect run_command("whole gone") == refusal(2, "\"gone\": no such file or folder")
    expect run_command("-t goals whole")
      == refusal(2, "goals: line 1: expected a time such as 250ms or 1.5s")
  })
}

test "a disagreement with the old decoder gives no report" with scenarios {
  OldCodec.decode.answer_next([])
  with_tool(() => {
    expect run_command("", framed(2, [1, 'f', 7]))
      == refusal(4, "standard input: byte 0: the old decoder reads this record of f differently")
  })
}

type Requests = List<(Generation, u16)> where it.size > 0

test "a verdict never contradicts the real times" (requests: Requests, limit_ms: u16)
    with scenarios {
  is_met = requests.count(((_, ms)) => ms <= limit_ms) * 4 >= requests.size * 3
  input = requests.flat_map(((generation, ms)) => packed("f", generation.number, Int(ms) * 1000, 1))
  with_tool(() => {
    write_file("goals", "f p75 {limit_ms}ms")
    code = run_command("-t goals", input).exit_code
    expect code == 3 or code == if is_met { 0 } else { 1 }
  })
}
