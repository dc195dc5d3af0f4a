import ./helpers { counted, merged, saturated }
import ./layout { Generation }
import ./record { Record }

test "a section has exact bounds, and flags saturation even when the target is met" {
  requests = merged([saturated(1000, 1999, 65_535), counted(60_000_001, unbounded, 100)])
  target = Target { percent: 99.5, limit: 2000 }
  expect section_for("pay", requests, [target], Extras { buckets: true }).text() == """
    pay: met
      requests   at least 65,635
      p50        1ms to 1.999ms
      p90        1ms to 1.999ms
      p99        1ms to 1.999ms
      p99.5      1ms to 1.999ms
      p99.9      1ms or more
      bucket     1ms to 1.999ms: at least 65,535
      bucket     1m0.000001s or more: 100
      target     p99.5 within 2ms: met
      SATURATED  a counter for 1ms to 1.999ms hit its limit

    """
}

test "functions with no records or no target are listed, by name" {
  var all = Fleet.new()
  all.add(Record { function: "idle", buckets: [] })
  expect sections(all, targets.parse("gone p100 1s"), Extras {}).map(section => section.text()) == [
    "gone: can't be judged\n  requests   0\n  target     p100 within 1s: can't be judged\n",
    "idle: can't be judged\n  requests   0\n  target     none\n",
  ]
}

test "every bucket of every layout can be worded, and its ends read back exactly" {
  for span in each(Generation.all).spans() {
    ends = span_text(span).words().filter_map(word => time.parse_duration(word)?.micros())
    expect ends == [span.low, span.high].filter(end => end != unbounded)
  }
}

test "the finest percentile and the longest limit are worded in full" {
  target = targets.parse("* p99.999999 {1 << 60}us").fallback[0]
  expect Row.target(target, :met, none).text()
    == "  target     p99.999999 within 320255973h30m6.846976s: met\n"
  expect targets.parse("* p99 {(1 << 60) + 1}us") fails _
}

expect time_text(unbounded - 1) == "9223372036854775806µs"

test "a share that rounds two ways is a range, and one that doesn't is a single number" {
  expect share_range_text(ShareRange { least: 66.666666, greatest: 66.666667 })
    == "66.666666% to 66.666667%"
  expect share_range_text(ShareRange { least: 0, greatest: 0.000001 }) == "0% to 0.000001%"
  expect share_range_text(ShareRange { least: 100, greatest: 100 }) == "100%"
}
