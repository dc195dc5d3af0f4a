// A slow, plain version of the whole report, written from README.md and NOTES.md. It starts from
// the old decoder's records, and shares no code with the program.
import time
import ./old_codec { OldBucket, OldRecord }

// A line of the targets file. `per_mille` is 999 for p99.9.
pub data TargetLine { function: Text, per_mille: Int, limit: Int }

pub fn TargetLine.text(self) -> Text { "{@function} {percentile_name(@per_mille)} {@limit}us\n" }

// Returns what's printed, and the exit code.
pub fn report(records: [OldRecord], lines: [TargetLine], lists_buckets: Bool) -> (Text, u8) {
  named = records.map(one => one.function) + lines.map(line => line.function)
  var text = "", verdicts = List<Text>()
  for function in Set.of(named.filter(name => name != "*")).keys().sorted() {
    counters = records.filter(one => one.function == function).flat_map(one => one.buckets)
    owner: Str = if lines.any(line => line.function == function) { function } else { "*" }
    own_lines = lines.filter(line => line.function == owner)
    verdict = worst(own_lines.map(line => verdict_on(counters, line)))
    text.add("{function}: {verdict}\n{rows(counters, own_lines, lists_buckets)}\n")
    verdicts.push(verdict)
  }

  met = verdicts.count(verdict => verdict == "met")
  missed = verdicts.count(verdict => verdict == "missed")
  text.add("{met} met, {missed} missed, {verdicts.size - met - missed} can't be judged\n")
  (
    text,
    match worst(verdicts) {
      "met" => 0
      "missed" => 1
      else => 3
    },
  )
}

fn rows(counters: [OldBucket], lines: [TargetLine], lists_buckets: Bool) -> Text {
  var text = row("requests", amount(counters))
  if not counters.is_empty() {
    shown = Set.of(lines.map(line => line.per_mille) + [500, 900, 990, 999])
    for per_mille in shown.keys().sorted() {
      text.add(row(percentile_name(per_mille), bounds(counters, per_mille)))
    }
  }

  var flags = ""
  for (low, high) in Set.of(counters.map(one => (one.low, one.high))).keys().sorted() {
    alike = counters.filter(one => one.low == low and one.high == high)
    if lists_buckets {
      text.add(row("bucket", "{between(low, high)}: {amount(alike)}"))
    }

    if alike.any(one => one.is_at_limit) {
      flags.add(row("SATURATED", "a counter for {between(low, high)} hit its limit"))
    }
  }

  if lines.is_empty() { text.add(row("target", "none")) }
  for line in lines {
    goal = "{percentile_name(line.per_mille)} within {duration(line.limit)}"
    text.add(row("target", "{goal}: {verdict_on(counters, line)}"))
  }

  text + flags
}

// Over a thousand times what a test's counters add up to, so enough to move p0.1 or p99.9.
const flood = 1 << 50

// Tries one extreme: the requests that `is_fast` picks are within the limit, and the rest aren't.
// The counters at their limit hide a flood on one side.
fn is_enough(
  counters: [OldBucket],
  per_mille: Int,
  floods_fast: Bool,
  is_fast: fn(OldBucket) -> Bool,
) -> Bool {
  var fast: i128 = 0, all: i128 = 0
  for one in counters {
    requests = if one.is_at_limit and is_fast(one) == floods_fast { flood } else { one.count }
    all += requests
    if is_fast(one) { fast += requests }
  }

  fast * 1000 >= all * per_mille
}

fn may_hold(counters: [OldBucket], per_mille: Int, limit: Int) -> Bool {
  is_enough(counters, per_mille, true, one => one.low <= limit)
}

fn must_hold(counters: [OldBucket], per_mille: Int, limit: Int) -> Bool {
  is_enough(counters, per_mille, false, one => one.high <= limit)
}

fn bounds(counters: [OldBucket], per_mille: Int) -> Text {
  ends = (counters.map(one => one.low) + counters.map(one => one.high)).sorted()
  between(
    ends.filter(end => may_hold(counters, per_mille, end))[0],
    ends.filter(end => must_hold(counters, per_mille, end))[0],
  )
}

fn verdict_on(counters: [OldBucket], line: TargetLine) -> Text {
  if counters.is_empty() { return "can't be judged" }
  if must_hold(counters, line.per_mille, line.limit) { return "met" }
  if may_hold(counters, line.per_mille, line.limit) { "can't be judged" } else { "missed" }
}

fn worst(verdicts: [Text]) -> Text {
  if verdicts.has("missed") { return "missed" }
  if verdicts.has("met") and not verdicts.has("can't be judged") { return "met" }
  "can't be judged"
}

fn row(label: Str, value: Str) -> Text { "  {label.pad_end(10)} {value}\n" }

fn amount(counters: [OldBucket]) -> Text {
  sum = counters.sum(one => one.count).with_commas()
  if counters.any(one => one.is_at_limit) { "at least {sum}" } else { sum }
}

fn percentile_name(per_mille: Int) -> Text {
  "p{per_mille / 10}.{per_mille % 10}".trim_suffix(".0")
}

fn between(low: Int, high: Int) -> Text {
  if high == Int.max_value() { return "{duration(low)} or more" }
  "{duration(low)} to {duration(high)}"
}

fn duration(micros: Int) -> Text { time.format_duration(micros * 1us) }
