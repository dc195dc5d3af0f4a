// Puts a report into words.
part of report

// The sections that are listed, each with a blank line after it, and then the summary of them all.
pub spec fn written(all: [Section], extras: Extras, listing: Listing) -> [u8] {
  listed = all.flat_map(section => {
    if listing == :only_problems and not section.needs_attention() {
      []
    } else {
      section.written() + "\n".bytes
    }
  })

  listed + written_ending(all, extras)
}

// A heading, and then the text of each row.
spec fn Section.written(self) -> [u8] {
  "{@function}: {@verdict.label}\n".bytes + @rows.flat_map(row => row.text().bytes)
}

pub fn Section.text(self) -> Text {
  claim result.bytes == @written()

  var text = "{@function}: {@verdict.label}\n"
  for row in @rows { text.add(row.text()) }
  text
}

spec fn exact_time(micros: Int) -> [u8] {
  if micros <= 1 << 60 { time.duration_text(1000 * micros) } else { signed_decimal(micros) + "µs" }
}

spec fn exact_span(span: Span) -> [u8] {
  if span.high == unbounded { return exact_time(span.low) + " or more" }
  exact_time(span.low) + " to " + exact_time(span.high)
}

fn Row.text(self) -> Text {
  claim never panics

  // A row's values reach its line, and none is rounded.
  claim match self {
    :requests(count, false) => result.bytes == "  requests   " + decimal_with_commas(count) + "\n"
    :requests(count, true) =>
      result.bytes == "  requests   at least " + decimal_with_commas(count) + "\n"
    :percentile(_, span) => result.bytes.ends_with(" " + exact_span(span) + "\n")
    :target(target, outcome, none) => result.bytes == target_line(target, outcome).bytes
      and result.bytes.ends_with(": " + outcome.label.bytes + "\n")
    :target(target, outcome, some(explained)) =>
      result.bytes == target_line(target, outcome).bytes + explanation_text(explained).bytes
    :saturated(span) =>
      result.bytes.starts_with("  SATURATED  a counter for " + exact_span(span) + " ")
    :bucket(_) | :no_target => true
  }

  match self {
    :requests(count, is_saturated) => "  requests   {count_text(count, is_saturated)}\n"
    :percentile(percent, span) => "  {percentile.label(percent).pad_end(10)} {span_text(span)}\n"
    :bucket(bucket) => "  bucket     {bucket_text(bucket)}\n"
    :target(target, outcome, none) => target_line(target, outcome)
    :target(target, outcome, some(explained)) =>
      target_line(target, outcome) + explanation_text(explained)
    :no_target => "  target     none\n"
    :saturated(span) => "  SATURATED  a counter for {span_text(span)} hit its limit\n"
  }
}

fn target_line(target: Target, outcome: Verdict) -> Text {
  goal = "{percentile.label(target.percent)} within {time_text(target.limit)}"
  "  target     {goal}: {outcome.label}\n"
}

fn explanation_text(explained: Explanation) -> Text {
  var text = "    slow     {count_range_text(explained.ranges.slow)}\n"
  text.add("    allowed  {count_range_text(explained.ranges.allowed)}\n")
  text.add("    left     {count_range_text(explained.ranges.left)}\n")
  text.add("    within   {share_range_text(explained.ranges.within)}\n")
  for doubt in explained.doubts { text.add(doubt_line(doubt)) }
  text
}

fn count_range_text(range: CountRange) -> Text {
  match (range.least, range.greatest) {
    (some(least), some(greatest)) => ends_text(least.with_commas(), greatest.with_commas())
    (some(least), none) => "{least.with_commas()} or more"
    (none, some(greatest)) => "{greatest.with_commas()} or less"
    (none, none) => "unknown"
  }
}

fn share_range_text(range: ShareRange) -> Text {
  ends_text(share_text(range.least), share_text(range.greatest))
}

fn share_text(share: SixPlaces) -> Text { "{share.text().without_trailing_zeros()}%" }

fn ends_text(least: Str, greatest: Str) -> Text {
  if least == greatest { least } else { "{least} to {greatest}" }
}

fn doubt_line(doubt: Doubt) -> Text {
  "    doubt    {bucket_text(doubt.bucket)} (generation {doubt.generation.number})\n"
}

fn bucket_text(bucket: Bucket) -> Text {
  "{span_text(bucket.span)}: {count_text(bucket.count, bucket.is_saturated)}"
}

fn count_text(count: Int, is_saturated: Bool) -> Text {
  if is_saturated { "at least {count.with_commas()}" } else { count.with_commas() }
}

fn span_text(span: Span) -> Text {
  if span.high == unbounded { return "{time_text(span.low)} or more" }
  "{time_text(span.low)} to {time_text(span.high)}"
}

// This is exact, since a rounded bound could leave out the true time. A time that's too long for a
// Duration is left in microseconds, so that every row can be worded.
fn time_text(micros: Micros) -> Text {
  duration = Duration.checked_from_micros(micros) else return "{micros}µs"
  time.format_duration(duration)
}
