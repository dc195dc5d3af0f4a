// Puts a report into words.
part of report

// Every section, each with a blank line after it, and then the summary.
pub spec fn written(all: [Section]) -> [u8] {
  all.flat_map(section => section.written() + "\n".bytes) + written_summary(all)
}

// A heading, and then a line for each row.
spec fn Section.written(self) -> [u8] {
  "{@function}: {@verdict.label}\n".bytes + @rows.flat_map(row => row.text().bytes)
}

pub fn Section.text(self) -> Text {
  claim result.bytes == @written()

  var text = "{@function}: {@verdict.label}\n"
  for row in @rows { text.add(row.text()) }
  text
}

spec fn exact_time(micros: Int) -> [u8] {
  if micros <= 1 << 60 { time.duration_text(1000 * micros) } else { signed_decimal(micros) + "µs" }
}

spec fn exact_span(span: Span) -> [u8] {
  if span.high == unbounded { return exact_time(span.low) + " or more" }
  exact_time(span.low) + " to " + exact_time(span.high)
}

fn Row.text(self) -> Text {
  claim never panics

  // A row's values reach its line, and none is rounded.
  claim match self {
    :requests(count, false) => result.bytes == "  requests   " + decimal_with_commas(count) + "\n"
    :requests(count, true) =>
      result.bytes == "  requests   at least " + decimal_with_commas(count) + "\n"
    :percentile(_, span) => result.bytes.ends_with(" " + exact_span(span) + "\n")
    :target(_, outcome) => result.bytes.ends_with(": " + outcome.label.bytes + "\n")
    :saturated(span) =>
      result.bytes.starts_with("  SATURATED  a counter for " + exact_span(span) + " ")
    :bucket(_) | :no_target => true
  }

  match self {
    :requests(count, is_saturated) => "  requests   {count_text(count, is_saturated)}\n"
    :percentile(percent, span) => "  {percentile.label(percent).pad_end(10)} {span_text(span)}\n"
    :bucket(bucket) =>
      "  bucket     {span_text(bucket.span)}: {count_text(bucket.count, bucket.is_saturated)}\n"
    :target(target, outcome) => "  target     {target_text(target)}: {outcome.label}\n"
    :no_target => "  target     none\n"
    :saturated(span) => "  SATURATED  a counter for {span_text(span)} hit its limit\n"
  }
}

fn target_text(target: Target) -> Text {
  "{percentile.label(target.percent)} within {time_text(target.limit)}"
}

fn count_text(count: Int, is_saturated: Bool) -> Text {
  if is_saturated { "at least {count.with_commas()}" } else { count.with_commas() }
}

fn span_text(span: Span) -> Text {
  if span.high == unbounded { return "{time_text(span.low)} or more" }
  "{time_text(span.low)} to {time_text(span.high)}"
}

// This is exact, since a rounded bound could leave out the true time. A time that's too long for a
// Duration is left in microseconds, so that every row can be worded.
fn time_text(micros: Micros) -> Text {
  duration = Duration.checked_from_micros(micros) else return "{micros}µs"
  time.format_duration(duration)
}

spec fn written_summary(all: [Section]) -> [u8] {
  tally(all, :met)
    + " met, "
    + tally(all, :missed)
    + " missed, "
    + tally(all, :unknown)
    + " can't be judged\n"
}

spec fn tally(all: [Section], outcome: Verdict) -> [u8] {
  decimal_with_commas(all.count(section => section.verdict == outcome))
}

pub fn summary(all: [Section]) -> Text {
  claim result.bytes == written_summary(all)

  tallies = Verdict.all.map(outcome => {
    "{all.count(section => section.verdict == outcome).with_commas()} {outcome.label}"
  })

  tallies.join(", ") + "\n"
}
