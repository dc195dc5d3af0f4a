// A slow, plain version of the whole report, written from README.md and NOTES.md. It starts from
// the old decoder's records, and shares no code with the program.
import time
import ./old_codec { OldBucket, OldRecord }

// A line of the targets file. `per_mille` is 999 for p99.9.
pub data TargetLine { function: Text, per_mille: Int, limit: Int }

pub fn TargetLine.text(self) -> Text { "{@function} {percentile_name(@per_mille)} {@limit}us\n" }

pub data Flags { lists_buckets: Bool, explains: Bool, only_problems: Bool }

// Returns what's printed, and the exit code.
pub fn report(records: [OldRecord], lines: [TargetLine], flags: Flags) -> (Text, u8) {
  named = records.map(one => one.function) + lines.map(line => line.function)
  var text = "", verdicts = List<Text>(), causes = List<Text>()
  for function in Set.of(named.filter(name => name != "*")).keys().sorted() {
    counters = records.filter(one => one.function == function).flat_map(one => one.buckets)
    owner: Str = if lines.any(line => line.function == function) { function } else { "*" }
    own_lines = lines.filter(line => line.function == owner)
    verdict = worst(own_lines.map(line => verdict_on(counters, line)))
    is_left_out =
      flags.only_problems and verdict == "met" and counters.all(one => not one.is_at_limit)
    if not is_left_out {
      text.add("{function}: {verdict}\n{rows(counters, own_lines, flags)}\n")
    }

    verdicts.push(verdict)
    for line in own_lines { causes.append(causes_of_doubt(counters, line)) }
  }

  met = verdicts.count(verdict => verdict == "met")
  missed = verdicts.count(verdict => verdict == "missed")
  text.add("{met} met, {missed} missed, {verdicts.size - met - missed} can't be judged\n")
  if flags.explains {
    tallies = ["generation 1", "generation 2", "generation 3", "saturation"].map(cause => {
      "{causes.count(found => found == cause)} by {cause}"
    })

    text.add("targets in doubt: {tallies.join(", ")}\n")
  }

  (
    text,
    match worst(verdicts) {
      "met" => 0
      "missed" => 1
      else => 3
    },
  )
}

fn rows(counters: [OldBucket], lines: [TargetLine], flags: Flags) -> Text {
  var text = row("requests", amount(counters))
  if not counters.is_empty() {
    shown = Set.of(lines.map(line => line.per_mille) + [500, 900, 990, 999])
    for per_mille in shown.keys().sorted() {
      text.add(row(percentile_name(per_mille), bounds(counters, per_mille)))
    }
  }

  var warnings = ""
  for (low, high) in Set.of(counters.map(one => (one.low, one.high))).keys().sorted() {
    alike = counters.filter(one => one.low == low and one.high == high)
    if flags.lists_buckets {
      text.add(row("bucket", "{between(low, high)}: {amount(alike)}"))
    }

    if alike.any(one => one.is_at_limit) {
      warnings.add(row("SATURATED", "a counter for {between(low, high)} hit its limit"))
    }
  }

  if lines.is_empty() { text.add(row("target", "none")) }
  for line in lines {
    goal = "{percentile_name(line.per_mille)} within {duration(line.limit)}"
    text.add(row("target", "{goal}: {verdict_on(counters, line)}"))
    if flags.explains and not counters.is_empty() { text.add(explained(counters, line)) }
  }

  text + warnings
}

// Over a thousand times what a test's counters add up to, so enough to move p0.1 or p99.9.
const flood = 1 << 50

// Tries one extreme: the requests that `is_fast` picks are within the limit, and the rest aren't.
// The counters at their limit hide a flood on one side.
fn is_enough(
  counters: [OldBucket],
  per_mille: Int,
  floods_fast: Bool,
  is_fast: fn(OldBucket) -> Bool,
) -> Bool {
  var fast: i128 = 0, all: i128 = 0
  for one in counters {
    requests = if one.is_at_limit and is_fast(one) == floods_fast { flood } else { one.count }
    all += requests
    if is_fast(one) { fast += requests }
  }

  fast * 1000 >= all * per_mille
}

fn may_hold(counters: [OldBucket], per_mille: Int, limit: Int) -> Bool {
  is_enough(counters, per_mille, true, one => one.low <= limit)
}

fn must_hold(counters: [OldBucket], per_mille: Int, limit: Int) -> Bool {
  is_enough(counters, per_mille, false, one => one.high <= limit)
}

fn bounds(counters: [OldBucket], per_mille: Int) -> Text {
  ends = (counters.map(one => one.low) + counters.map(one => one.high)).sorted()
  between(
    ends.filter(end => may_hold(counters, per_mille, end))[0],
    ends.filter(end => must_hold(counters, per_mille, end))[0],
  )
}

fn verdict_on(counters: [OldBucket], line: TargetLine) -> Text {
  if counters.is_empty() { return "can't be judged" }
  if must_hold(counters, line.per_mille, line.limit) { return "met" }
  if may_hold(counters, line.per_mille, line.limit) { "can't be judged" } else { "missed" }
}

data Outcome { fast: i128, slow: i128 }

// Puts the counted requests at either end of their buckets. Then one counter at its limit, or none,
// hides `missed` more at either end of its own.
fn outcomes(counters: [OldBucket], limit: Int, missed: i128) -> List<Outcome> {
  var found = List<Outcome>()
  for at_top in [false, true] {
    slow = counters
      .filter(one => (if at_top { one.high } else { one.low }) > limit)
      .sum(one => one.count)
    seen = Outcome { fast: counters.sum(one => one.count) - slow, slow }
    found.push(seen)
    for time in counters.filter(one => one.is_at_limit).flat_map(one => [one.low, one.high]) {
      if time > limit {
        found.push(Outcome { ..seen, slow: seen.slow + missed })
      } else {
        found.push(Outcome { ..seen, fast: seen.fast + missed })
      }
    }
  }

  found
}

// Searches for the most slow requests with which the target holds.
fn allowed(outcome: Outcome, per_mille: Int) -> i128 {
  all = outcome.fast + outcome.slow
  var holding: i128 = 0, failing = all
  while failing - holding > 1 {
    slow = (holding + failing) / 2
    if (all - slow) * 1000 >= all * per_mille { holding = slow } else { failing = slow }
  }

  holding
}

// Enough missed requests to take a share within a millionth of a percent of its end.
const deluge: i128 = 1 << 80

// An end that moves when more requests are missed has no bound.
fn count_range(counters: [OldBucket], limit: Int, value: fn(Outcome) -> i128) -> Text {
  near = outcomes(counters, limit, deluge).map(value).sorted()
  far = outcomes(counters, limit, 2 * deluge).map(value).sorted()
  (least, greatest) = (near[0], near[near.size - 1])
  match (least == far[0], greatest == far[far.size - 1]) {
    (true, true) => from_to(Int(least).with_commas(), Int(greatest).with_commas())
    (true, false) => "{Int(least).with_commas()} or more"
    (false, true) => "{Int(greatest).with_commas()} or less"
    (false, false) => "unknown"
  }
}

fn share_range(counters: [OldBucket], limit: Int) -> Text {
  all = outcomes(counters, limit, deluge)
  fast = all.map(one => one.fast * 100_000_000 / (one.fast + one.slow)).sorted()
  slow = all.map(one => one.slow * 100_000_000 / (one.fast + one.slow)).sorted()
  from_to(percentage(Int(fast[0])), percentage(100_000_000 - Int(slow[0])))
}

fn percentage(millionths: Int) -> Text {
  var digits = "{millionths / 1_000_000}.{(millionths % 1_000_000).zero_pad(6)}"
  while digits.ends_with("0") { digits.truncate(digits.size - 1) }
  "{digits.trim_suffix(".")}%"
}

fn from_to(a: Str, b: Str) -> Text {
  if a == b { a } else { "{a} to {b}" }
}

// A decoded record doesn't say its generation, so this goes by the edges in FORMAT.md.
fn generation_of(counter: OldBucket) -> Int {
  edge = if counter.low > 0 { counter.low } else { counter.high + 1 }
  if edge % 1000 == 0 { 1 } else if edge % 2 == 1 { 2 } else { 3 }
}

fn in_doubt(counters: [OldBucket], limit: Int, generation: Int) -> List<OldBucket> {
  counters.filter(one => generation_of(one) == generation and one.low <= limit and one.high > limit)
}

fn causes_of_doubt(counters: [OldBucket], line: TargetLine) -> List<Text> {
  var causes = List<Text>()
  if verdict_on(counters, line) != "can't be judged" { return causes }

  for generation in 1..=3 {
    if not in_doubt(counters, line.limit, generation).is_empty() {
      causes.push("generation {generation}")
    }
  }

  if counters.any(one => one.is_at_limit) { causes.push("saturation") }
  causes
}

fn explained(counters: [OldBucket], line: TargetLine) -> Text {
  (limit, per_mille) = (line.limit, line.per_mille)
  var text = inner_row("slow", count_range(counters, limit, one => one.slow))
  text.add(inner_row("allowed", count_range(counters, limit, one => allowed(one, per_mille))))
  text.add(
    inner_row("left", count_range(counters, limit, one => allowed(one, per_mille) - one.slow))
  )
  text.add(inner_row("within", share_range(counters, limit)))
  for generation in 1..=3 {
    alike = in_doubt(counters, limit, generation)
    one = alike.first() else continue
    text.add(
      inner_row("doubt", "{between(one.low, one.high)}: {amount(alike)} (generation {generation})")
    )
  }

  text
}

fn worst(verdicts: [Text]) -> Text {
  if verdicts.has("missed") { return "missed" }
  if verdicts.has("met") and not verdicts.has("can't be judged") { return "met" }
  "can't be judged"
}

fn row(label: Str, value: Str) -> Text { "  {label.pad_end(10)} {value}\n" }

fn inner_row(label: Str, value: Str) -> Text { "    {label.pad_end(8)} {value}\n" }

fn amount(counters: [OldBucket]) -> Text {
  sum = counters.sum(one => one.count).with_commas()
  if counters.any(one => one.is_at_limit) { "at least {sum}" } else { sum }
}

fn percentile_name(per_mille: Int) -> Text {
  "p{per_mille / 10}.{per_mille % 10}".trim_suffix(".0")
}

fn between(low: Int, high: Int) -> Text {
  if high == Int.max_value() { return "{duration(low)} or more" }
  "{duration(low)} to {duration(high)}"
}

fn duration(micros: Int) -> Text { time.format_duration(micros * 1us) }
