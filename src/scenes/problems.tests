// What --problems leaves out of a report.
import server/scenarios { CommandResult, run_command, write_file }
import ./inputs { packed }
import ./tool { refusal, run_without_and_with, with_tool }

test "the help lists --problems" with scenarios {
  with_tool(() => {
    expect run_command("--help").stdout.contains("-p, --problems")
  })
}

test "--problems still flags a saturated counter of a function that met its targets"
    with scenarios {
  input = packed("busy", 1, [(1000, 65_535)]) + packed("nearly", 1, [(1000, 65_534)])
  with_tool(() => {
    write_file("targets", "* p99 100ms\n")
    stdout = """
      busy: met
        requests   at least 65,535
        p50        1ms to 1.999ms
        p90        1ms to 1.999ms
        p99        1ms to 1.999ms
        p99.9      1ms to 1.999ms
        target     p99 within 100ms: met
        SATURATED  a counter for 1ms to 1.999ms hit its limit

      2 met, 0 missed, 0 can't be judged

      """

    expect run_command("-p -t targets", input) == CommandResult { stdout }
  })
}

// Each has 100 requests. Against p99 100ms, auth and pay meet it, cart misses it and mail can't be
// judged.
fn auth_record() -> List<u8> { packed("auth", 2, [(5001, 30), (10_001, 70)]) }

fn cart_record() -> List<u8> { packed("cart", 2, [(5001, 20), (10_001, 75), (250_001, 5)]) }

fn mail_record() -> List<u8> { packed("mail", 1, [(8000, 60), (64_000, 40)]) }

fn pay_record() -> List<u8> { packed("pay", 2, [(5001, 20), (10_001, 79), (250_001, 1)]) }

test "--problems lists the functions that didn't meet their targets, and counts them all"
    with scenarios {
  with_tool(() => {
    write_file("targets", "* p99 100ms\n")
    write_file("day.lh", concat([auth_record(), cart_record(), mail_record(), pay_record()]))
    stdout = """
      cart: missed
        requests   100
        p50        10.001ms to 25ms
        p90        10.001ms to 25ms
        p99        250.001ms to 500ms
        p99.9      250.001ms to 500ms
        target     p99 within 100ms: missed

      mail: can't be judged
        requests   100
        p50        8ms to 15.999ms
        p90        64ms to 127.999ms
        p99        64ms to 127.999ms
        p99.9      64ms to 127.999ms
        target     p99 within 100ms: can't be judged

      2 met, 1 missed, 1 can't be judged

      """

    expect run_command("--problems --targets targets day.lh")
      == CommandResult { exit_code: 1, stdout }
  })
}

test "with no problems, the output starts with the summary" with scenarios {
  input = auth_record() + pay_record()
  with_tool(() => {
    write_file("targets", "* p99 100ms\n")
    summary = "2 met, 0 missed, 0 can't be judged\n"
    expect run_command("-p -t targets", input) == CommandResult { stdout: summary }

    doubts =
      "targets in doubt: 0 by generation 1, 0 by generation 2, 0 by generation 3, 0 by saturation\n"
    expect run_command("-p --explain --problems -t targets", input)
      == CommandResult { stdout: summary + doubts }
  })
}

test "--problems lists a section whole, with the targets that were met" with scenarios {
  with_tool(() => {
    write_file("targets", "auth p50 25ms\nauth p99 100ms\ncart p50 25ms\ncart p99 100ms\n")
    write_file("day.lh", concat([auth_record(), cart_record(), pay_record()]))
    stdout = """
      cart: missed
        requests   100
        p50        10.001ms to 25ms
        p90        10.001ms to 25ms
        p99        250.001ms to 500ms
        p99.9      250.001ms to 500ms
        target     p50 within 25ms: met
        target     p99 within 100ms: missed

      pay: can't be judged
        requests   100
        p50        10.001ms to 25ms
        p90        10.001ms to 25ms
        p99        10.001ms to 25ms
        p99.9      250.001ms to 500ms
        target     none

      1 met, 1 missed, 1 can't be judged

      """

    expect run_command("-p -t targets day.lh") == CommandResult { exit_code: 1, stdout }
  })
}

test "--problems lists a function with no records, and one with no target" with scenarios {
  input = auth_record() + packed("new", 2, [(5001, 20), (10_001, 30)])
  with_tool(() => {
    write_file("targets", "auth p99 100ms\ngone p99 100ms\n")
    write_file("day.lh", input)
    stdout = """
      gone: can't be judged
        requests   0
        target     p99 within 100ms: can't be judged

      new: can't be judged
        requests   50
        p50        10.001ms to 25ms
        p90        10.001ms to 25ms
        p99        10.001ms to 25ms
        p99.9      10.001ms to 25ms
        target     none

      1 met, 0 missed, 2 can't be judged

      """

    expect run_command("-p -t targets day.lh") == CommandResult { exit_code: 3, stdout }
  })
}

test "--buckets and --explain add their rows to the sections that --problems lists" with scenarios {
  with_tool(() => {
    write_file("targets", "* p99 100ms\n")
    write_file("day.lh", concat([auth_record(), mail_record(), pay_record()]))
    stdout = """
      mail: can't be judged
        requests   100
        p50        8ms to 15.999ms
        p90        64ms to 127.999ms
        p99        64ms to 127.999ms
        p99.9      64ms to 127.999ms
        bucket     8ms to 15.999ms: 60
        bucket     64ms to 127.999ms: 40
        target     p99 within 100ms: can't be judged
          slow     0 to 40
          allowed  1
          left     -39 to 1
          within   60% to 100%
          doubt    64ms to 127.999ms: 40 (generation 1)

      2 met, 0 missed, 1 can't be judged
      targets in doubt: 1 by generation 1, 0 by generation 2, 0 by generation 3, 0 by saturation

      """

    expect run_command("-p -b -e -t targets day.lh") == CommandResult { exit_code: 3, stdout }
  })
}

test "--problems still checks the records of a function that it would leave out" with scenarios {
  input = concat([auth_record(), pay_record(), auth_record()])
  with_tool(() => {
    write_file("targets", "* p99 100ms\n")
    write_file("day.lh", input[..input.size - 2])
    expect run_command("-p -t targets day.lh")
      == refusal(2, "day.lh: byte 37: the record is cut short")
  })
}

fn is_left_out_by_problems(section: Str) -> Bool {
  section.cut('\n').0.ends_with(": met") and not section.contains("SATURATED")
}

test "--problems only removes whole sections, even if the input is damaged" (seed: u64)
    with scenarios {
  with_tool(() => {
    (whole, problems) = run_without_and_with(
      "--problems",
      ["-t goals", "-t goals -b", "-t goals -e", "-t goals -b -e", "", "-t gone"],
      seed,
    )
    kept = whole.stdout.split_text("\n\n").filter(section => not is_left_out_by_problems(section))
    expect problems == CommandResult { ..whole, stdout: kept.join("\n\n") }
  })
}
