test "a function has its own targets, or else those for *" {
  targets = parse("\u{feff}# Goals\r\npay p50 20ms\n\n* p100 1m\npay\tp99.9  1.5s # the tail")
  expect targets.for_function("pay")
    == [Target { percent: 50, limit: 20_000 }, Target { percent: 99.9, limit: 1_500_000 }]
  expect targets.for_function("other") == [Target { percent: 100, limit: 60_000_000 }]
}

expect parse("").for_function("pay").is_empty()

test "a mistake is reported with its line" {
  expect parse("\npay p99") fails InvalidLine { number: 2, mistake: :wrong_shape }
  expect parse("pay p99 1 s") fails InvalidLine { number: 1, mistake: :wrong_shape }
  expect parse("pay* p99 1s") fails InvalidLine { number: 1, mistake: :invalid_name }
}

test "a percentile is never rounded or out of range" {
  percent = each("99", "p", "p0", "p-1", "p100.000001", "p99.9999999")
  expect parse("pay {percent} 1s") fails InvalidLine { mistake: :invalid_percent, .. }
}

test "a limit needs a unit, and has to be in range" {
  limit = each("250", "-1ms", "soon", "99999999999999999999s", "9223372036854775807us")
  expect parse("pay p99 {limit}") fails InvalidLine { mistake: :invalid_limit, .. }
}

test "a fraction of a microsecond is dropped, and never rounded up" {
  expect parse("* p99 1.9999ms").fallback == [Target { percent: 99, limit: 1999 }]
}

test "a line reads back as the target that was written" (percent: percentile.Percent, limit: u32) {
  expect parse("pay {percentile.label(percent)} {limit}us").for_function("pay")
    == [Target { percent, limit }]
}

test "a comment that ends with a lone CR doesn't swallow the next target" {
  expect parse("* p99 1h # the default\rpay p99 1ms\r") fails InvalidLine {
    number: 1,
    mistake: :odd_line_ending,
  }
}

// All that Unicode says must end a line.
const line_endings: List<Text> = [
  "\n",
  "\r\n",
  "\r",
  "\u{b}",
  "\u{c}",
  "\u{85}",
  "\u{2028}",
  "\u{2029}",
]

test "every target that an editor shows is read, or else the file is refused" (
  draws: List<(u16?, Bool, u8)>,
) {
  // Half of the files have only LF and CR LF, and have to be accepted.
  endings = line_endings[..each(2, line_endings.size)]
  var text = "", shown = List<Target>()
  for (micros, has_comment, ending) in draws {
    if micros is some(limit) {
      text.add("pay p99 {limit}us")
      shown.push(Target { percent: 99, limit })
    }

    if has_comment { text.add("\t# was 5 µs") }
    text.add(endings[ending % endings.size])
  }

  targets = parse(text) catch _ {
    expect endings.size > 2
    return
  }

  expect targets.for_function("pay") == shown
}
