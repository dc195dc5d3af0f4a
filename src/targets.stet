// Reads a file of targets, which has lines such as `checkout p99.9 250ms`.
import time
import ./percentile
import ./record { FunctionName }
import ./verdict { Limit, Target }

pub data Targets {
  by_function: Map<Text, List<Target>> = Map(),
  fallback: List<Target> = [],  // From the lines for `*`.
}

pub fn Targets.for_function(self, function: Str) -> [Target] {
  own = @by_function.get(function) else return @fallback
  own
}

pub table Mistake | message: Str {
  wrong_shape     | "expected a function, a percentile and a time, as in: checkout p99 250ms"
  invalid_name    | "expected * or a name of up to 255 letters, digits and -_./:"
  invalid_percent | "expected a percentile above p0 and up to p100, with at most six decimals"
  invalid_limit   | "expected a time such as 250ms or 1.5s"
  odd_line_ending | "expected lines that end with LF or CR LF"
}

pub data InvalidLine { number: Int, mistake: Mistake }

// What one line says. `function` is none for `*`.
data Entry { function: FunctionName?, target: Target }

spec fn says(lines: [Str], function: Text?, target: Target) -> Bool {
  any line in lines {
    parse_line(line) returns some(entry) and entry.function == function and entry.target == target
  }
}

spec fn names(lines: [Str], function: Text) -> Bool {
  any line in lines {
    parse_line(line) returns some(entry) and entry.function == function
  }
}

spec fn Targets.are_those_of(self, lines: [Str]) -> Bool {
  (every target: Target { @fallback.has(target) == says(lines, none, target) })
    and (every function: Text { @by_function.has(function) == names(lines, function) })
    and every function: Text, target: Target {
      (@by_function.get(function) is some(own) and own.has(target)) == says(lines, function, target)
    }
}

pub fn parse(text: Str) -> Targets {
  // A function has the targets of all of its own lines, or if it has none, of all those for `*`.
  claim if succeeds {
    every function: Text, target: Target {
      owner: Text? = if names(text.lines(), function) { function } else { none }
      result.for_function(function).has(target) == says(text.lines(), owner, target)
    }
  }

  // Each function that's named is kept, so it's reported even if it has no records.
  claim if succeeds { result.are_those_of(text.lines()) }

  // A line with a mistake is never skipped.
  claim if succeeds {
    every line in text.lines() { parse_line(line) returns _ }
  }

  lines = text.lines()
  var targets = Targets {}
  for index, line in lines {
    invariant targets.are_those_of(lines[..index])

    found = parse_line(line) catch mistake { fail InvalidLine { number: index + 1, mistake } }
    entry = found else continue
    if entry.function is some(function) {
      targets.by_function.get_or_insert(function, []).push(entry.target)
    } else {
      targets.fallback.push(entry.target)
    }
  }

  targets
}

// An editor may start a new line at one of these, but `Str.lines` doesn't.
fn is_odd_line_ending(char: Char) -> Bool {
  char is '\r' | '\u{b}' | '\u{c}' | '\u{85}' | '\u{2028}' | '\u{2029}'
}

// Returns none for a line that's blank or only a comment.
fn parse_line(line: Str) -> Entry? {
  // Otherwise a comment could run on over what looks like the next target.
  if line.trim().char_list().any(is_odd_line_ending) { fail Mistake.odd_line_ending }

  (content, _) = line.cut('#')
  if content.is_blank() { return none }

  [name, percent, limit] = content.words().list() else fail Mistake.wrong_shape
  target = Target {
    percent: percentile.parse(percent) else fail Mistake.invalid_percent,
    limit: parse_limit(limit) else fail Mistake.invalid_limit,
  }

  if name == "*" { return Entry { function: none, target } }
  function = FunctionName.of(name) else fail Mistake.invalid_name
  Entry { function, target }
}

// A fraction of a microsecond is dropped. That can't change a verdict, since times are whole.
fn parse_limit(text: Str) -> Limit? {
  duration = try time.parse_duration(text)
  Limit.of(duration.micros())
}
