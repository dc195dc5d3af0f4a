// Reads a file of targets, which has lines such as `checkout p99.9 250ms`.
import time
import ./percentile
import ./record { FunctionName }
import ./verdict { Limit, Target }

pub data Targets {
  by_function: Map<Text, List<Target>> = Map(),
  fallback: List<Target> = [],  // From the lines for `*`.
}

pub fn Targets.for_function(self, function: Str) -> [Target] {
  own = @by_function.get(function) else return @fallback
  own
}

pub table Mistake | message: Str {
  wrong_shape     | "expected a function, a percentile and a time, as in: checkout p99 250ms"
  invalid_name    | "expected * or a name of up to 255 letters, digits and -_./:"
  invalid_percent | "expected a percentile above p0 and up to p100, with at most six decimals"
  invalid_limit   | "expected a time such as 250ms or 1.5s"
}

pub data InvalidLine { number: Int, mistake: Mistake }

pub fn parse(text: Str) -> Targets {
  var targets = Targets {}
  for index, line in text.trim_prefix("\u{feff}").lines() {
    (content, _) = line.cut('#')
    if content.is_blank() { continue }
    targets.add_line(content) catch mistake { fail InvalidLine { number: index + 1, mistake } }
  }

  targets
}

fn Targets.add_line(edit self, line: Str) {
  [name, percent, limit] = line.words().list() else fail Mistake.wrong_shape
  target = Target {
    percent: percentile.parse(percent) else fail Mistake.invalid_percent,
    limit: parse_limit(limit) else fail Mistake.invalid_limit,
  }

  if name == "*" {
    @fallback.push(target)
  } else {
    function = FunctionName.of(name) else fail Mistake.invalid_name
    @by_function.get_or_insert(function, []).push(target)
  }
}

// A fraction of a microsecond is dropped. That can't change a verdict, since times are whole.
fn parse_limit(text: Str) -> Limit? {
  duration = try time.parse_duration(text)
  Limit.of(duration.micros())
}
