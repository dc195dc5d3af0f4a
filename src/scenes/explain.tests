// What --explain adds to a report.
import server/scenarios { CommandResult, run_command, write_file }
import ./inputs { packed }
import ./tool { refusal, run_without_and_with, with_tool }

test "the help lists --explain, which may be repeated like any flag" with scenarios {
  with_tool(() => {
    expect run_command("--help").stdout.contains("-e, --explain")
    expect run_command("-e --explain") == run_command("-e")
  })
}

fn is_added_by_explain(line: Str) -> Bool {
  line.starts_with("    ") or line.starts_with("targets in doubt: ")
}

test "--explain only adds lines, even if the input is damaged" (seed: u64) with scenarios {
  with_tool(() => {
    (plain, explained) =
      run_without_and_with("--explain", ["", "-b", "-t goals", "-t goals -b", "-t gone"], seed)
    kept = explained.stdout.lines().filter(line => not is_added_by_explain(line))
    expect plain == CommandResult { ..explained, stdout: kept.map(line => "{line}\n").join("") }
    if plain.exit_code == 2 { expect explained == plain }
  })
}

test "each target row in doubt is counted, and any saturated counter counts against it"
    with scenarios {
  // Missed requests could only be fast, and the target would be in doubt without them.
  input = packed("f", 1, [(0, 65_535)]) + packed("f", 2, [(60_000, 1)])
  with_tool(() => {
    write_file("goals", "f p100 70ms\n".repeat(1000) + "f p50 70ms\n")
    expect run_command("-e -t goals", input).stdout.lines().last()
      == "targets in doubt: 0 by generation 1, 1,000 by generation 2, 0 by generation 3, 1,000 by saturation"
  })
}

test "--explain shows how close a target was, but not from a cut file" with scenarios {
  input = concat([
    packed("pay", 1, [(8000, 9000), (32_000, 200), (512_000, 20)]),
    packed("pay", 1, [(8000, 750), (32_000, 20), (512_000, 10)]),
  ])

  with_tool(() => {
    write_file("targets", "pay p99 50ms\n")
    write_file("day.lh", input)
    stdout = """
      pay: can't be judged
        requests   10,000
        p50        8ms to 15.999ms
        p90        8ms to 15.999ms
        p99        32ms to 63.999ms
        p99.9      512ms to 1.023999s
        target     p99 within 50ms: can't be judged
          slow     30 to 250
          allowed  100
          left     -150 to 70
          within   97.5% to 99.7%
          doubt    32ms to 63.999ms: 220 (generation 1)

      0 met, 0 missed, 1 can't be judged
      targets in doubt: 1 by generation 1, 0 by generation 2, 0 by generation 3, 0 by saturation

      """

    expect run_command("--explain --targets targets day.lh")
      == CommandResult { exit_code: 3, stdout }

    write_file("day.lh", input[..input.size - 1])
    expect run_command("--explain --targets targets day.lh")
      == refusal(2, "day.lh: byte 41: the record is cut short")
  })
}

test "a target is met with nothing left, and missed by one request" with scenarios {
  input = packed("exact", 2, [(10_001, 198), (100_001, 2)])
    + packed("short", 2, [(10_001, 197), (100_001, 2)])
  with_tool(() => {
    write_file("targets", "* p99 100ms\n")
    stdout = """
      exact: met
        requests   200
        p50        10.001ms to 25ms
        p90        10.001ms to 25ms
        p99        10.001ms to 25ms
        p99.9      100.001ms to 250ms
        target     p99 within 100ms: met
          slow     2
          allowed  2
          left     0
          within   99%

      short: missed
        requests   199
        p50        10.001ms to 25ms
        p90        10.001ms to 25ms
        p99        100.001ms to 250ms
        p99.9      100.001ms to 250ms
        target     p99 within 100ms: missed
          slow     2
          allowed  1
          left     -1
          within   98.994974% to 98.994975%

      1 met, 1 missed, 0 can't be judged
      targets in doubt: 0 by generation 1, 0 by generation 2, 0 by generation 3, 0 by saturation

      """

    expect run_command("-e -t targets", input) == CommandResult { exit_code: 1, stdout }
  })
}

test "each generation has its own doubt row" with scenarios {
  input = concat([
    packed("cart", 3, [(8192, 60), (81_920, 7)]),
    packed("cart", 2, [(10_001, 40), (50_001, 8)]),
    packed("cart", 1, [(8000, 75), (64_000, 5), (256_000, 5)]),
  ])

  with_tool(() => {
    write_file("targets", "cart p90 90ms\n")
    write_file("day.lh", input)
    stdout = """
      cart: can't be judged
        requests   200
        p50        8.192ms to 15.999ms
        p90        50.001ms to 98.303ms
        p99        256ms to 511.999ms
        p99.9      256ms to 511.999ms
        bucket     8ms to 15.999ms: 75
        bucket     8.192ms to 10.239ms: 60
        bucket     10.001ms to 25ms: 40
        bucket     50.001ms to 100ms: 8
        bucket     64ms to 127.999ms: 5
        bucket     81.92ms to 98.303ms: 7
        bucket     256ms to 511.999ms: 5
        target     p90 within 90ms: can't be judged
          slow     5 to 25
          allowed  20
          left     -5 to 15
          within   87.5% to 97.5%
          doubt    64ms to 127.999ms: 5 (generation 1)
          doubt    50.001ms to 100ms: 8 (generation 2)
          doubt    81.92ms to 98.303ms: 7 (generation 3)

      0 met, 0 missed, 1 can't be judged
      targets in doubt: 1 by generation 1, 1 by generation 2, 1 by generation 3, 0 by saturation

      """

    expect run_command("-b --explain --targets targets day.lh")
      == CommandResult { exit_code: 3, stdout }
  })
}

test "a limit at the top of a bucket leaves no doubt, and one at the bottom does" with scenarios {
  input = packed("edge", 1, [(32_000, 60), (64_000, 40)])
  with_tool(() => {
    write_file("targets", "edge p50 63.999ms\nedge p50 64ms\nedge p100 127.999ms\n")
    write_file("day.lh", input)
    stdout = """
      edge: met
        requests   100
        p50        32ms to 63.999ms
        p90        64ms to 127.999ms
        p99        64ms to 127.999ms
        p99.9      64ms to 127.999ms
        p100       64ms to 127.999ms
        target     p50 within 63.999ms: met
          slow     40
          allowed  50
          left     10
          within   60%
        target     p50 within 64ms: met
          slow     0 to 40
          allowed  50
          left     10 to 50
          within   60% to 100%
          doubt    64ms to 127.999ms: 40 (generation 1)
        target     p100 within 127.999ms: met
          slow     0
          allowed  0
          left     0
          within   100%

      1 met, 0 missed, 0 can't be judged
      targets in doubt: 0 by generation 1, 0 by generation 2, 0 by generation 3, 0 by saturation

      """

    expect run_command("--explain --targets targets day.lh") == CommandResult { stdout }
  })
}

test "the first bucket and the last can be in doubt, but a missed target isn't counted"
    with scenarios {
  input = packed("batch", 1, [(0, 20), (2_048_000, 8000), (4_096_000, 1300)])
  with_tool(() => {
    write_file("targets", "batch p99 10s\nbatch p99.9 0s\n")
    write_file("day.lh", input)
    stdout = """
      batch: missed
        requests   9,320
        p50        2.048s to 4.095999s
        p90        4.096s or more
        p99        4.096s or more
        p99.9      4.096s or more
        target     p99 within 10s: can't be judged
          slow     0 to 1,300
          allowed  93
          left     -1,207 to 93
          within   86.051502% to 100%
          doubt    4.096s or more: 1,300 (generation 1)
        target     p99.9 within 0s: missed
          slow     9,300 to 9,320
          allowed  9
          left     -9,311 to -9,291
          within   0% to 0.214593%
          doubt    0s to 999µs: 20 (generation 1)

      0 met, 1 missed, 0 can't be judged
      targets in doubt: 1 by generation 1, 0 by generation 2, 0 by generation 3, 0 by saturation

      """

    expect run_command("--explain --targets targets day.lh")
      == CommandResult { exit_code: 1, stdout }
  })
}

test "nothing is explained without requests or without a target" with scenarios {
  input = packed("free", 2, [(10_001, 50), (50_001, 9)])
  with_tool(() => {
    write_file("targets", "gone p99 1s\nidle p99 1s\n")
    write_file("day.lh", input)
    stdout = """
      free: can't be judged
        requests   59
        p50        10.001ms to 25ms
        p90        50.001ms to 100ms
        p99        50.001ms to 100ms
        p99.9      50.001ms to 100ms
        target     none

      gone: can't be judged
        requests   0
        target     p99 within 1s: can't be judged

      idle: can't be judged
        requests   0
        target     p99 within 1s: can't be judged

      0 met, 0 missed, 3 can't be judged
      targets in doubt: 0 by generation 1, 0 by generation 2, 0 by generation 3, 0 by saturation

      """

    expect run_command("--explain --targets targets day.lh")
      == CommandResult { exit_code: 3, stdout }
  })
}

test "a target that's met still shows its doubt" with scenarios {
  input = packed("api", 3, [(8192, 120), (81_920, 4), (393_216, 1)])
  with_tool(() => {
    write_file("targets", "api p95 90ms\n")
    write_file("day.lh", input)
    stdout = """
      api: met
        requests   125
        p50        8.192ms to 10.239ms
        p90        8.192ms to 10.239ms
        p95        8.192ms to 10.239ms
        p99        81.92ms to 98.303ms
        p99.9      393.216ms to 458.751ms
        target     p95 within 90ms: met
          slow     1 to 5
          allowed  6
          left     1 to 5
          within   96% to 99.2%
          doubt    81.92ms to 98.303ms: 4 (generation 3)

      1 met, 0 missed, 0 can't be judged
      targets in doubt: 0 by generation 1, 0 by generation 2, 0 by generation 3, 0 by saturation

      """

    expect run_command("--explain --targets targets day.lh") == CommandResult { stdout }
  })
}

test "a saturated counter leaves open the ends that it could move" with scenarios {
  input = packed("resize", 3, [(40_000, 9_000_000)]) + packed("resize", 1, [(300_000, 70_000)])
  with_tool(() => {
    write_file("targets", "* p99 100ms\n* p99 1s\n* p99 300ms\n* p100 100ms\n")
    stdout = """
      resize: missed
        requests   at least 9,065,535
        p50        32.768ms to 511.999ms
        p90        32.768ms to 511.999ms
        p99        32.768ms to 511.999ms
        p99.9      256ms to 511.999ms
        p100       256ms to 511.999ms
        target     p99 within 100ms: can't be judged
          slow     65,535 or more
          allowed  90,655 or more
          left     25,120 or less
          within   0% to 99.277098%
        target     p99 within 1s: met
          slow     0
          allowed  90,655 or more
          left     90,655 or more
          within   100%
        target     p99 within 300ms: can't be judged
          slow     0 or more
          allowed  90,655 or more
          left     unknown
          within   0% to 100%
          doubt    256ms to 511.999ms: at least 65,535 (generation 1)
        target     p100 within 100ms: missed
          slow     65,535 or more
          allowed  0
          left     -65,535 or less
          within   0% to 99.277098%
        SATURATED  a counter for 256ms to 511.999ms hit its limit

      0 met, 1 missed, 0 can't be judged
      targets in doubt: 1 by generation 1, 0 by generation 2, 0 by generation 3, 2 by saturation

      """

    expect run_command("-e -t targets", input) == CommandResult { exit_code: 1, stdout }
  })
}
