// Words the result for each function.
import time
import ./bucket { Bucket, Micros, Span, is_saturated_in, unbounded }
import ./fleet { Fleet }
import ./histogram { Histogram }
import ./percentile { Percent }
import ./targets { Targets }
import ./verdict { Target, Verdict, judge, judge_all }

const usual_percents: List<Percent> = [50, 90, 99, 99.9]

pub data Row { label: Text, value: Text }
pub data Section { function: Text, verdict: Verdict, rows: List<Row> }

pub fn sections(all: Fleet, goals: Targets, lists_buckets: Bool) -> List<Section> {
  // Every function with records is reported, with each of its counters that hit the limit.
  claim every function, merged in all.histograms {
    any section in result {
      section.function == function and flags_saturation(section.rows, merged.added)
    }
  }

  no_requests = Histogram.new()
  functions = function_names(all, goals)
  var made = List<Section>()
  for at, function in functions {
    invariant made.size == at and every i in 0..at {
      made[i].function == functions[i]
        and if all.histograms.get(functions[i]) is some(held) {
          flags_saturation(made[i].rows, held.added)
        }
    }

    merged = all.histograms.get(function) else no_requests
    made.push(section_for(function, merged, goals.for_function(function), lists_buckets))
  }

  made
}

spec fn flags_saturation(rows: [Row], buckets: [Bucket]) -> Bool {
  every bucket in buckets {
    if bucket.is_saturated { rows.has(saturation_row(bucket.span)) }
  }
}

// A function that has a target but no records is included, so that it isn't overlooked.
fn function_names(all: Fleet, goals: Targets) -> List<Text> {
  claim every function, _ in all.histograms { result.has(function) }

  without_records = goals.by_function.keys().filter(function => not all.histograms.has(function))
  (all.histograms.keys() + without_records).sorted()
}

fn section_for(function: Str, merged: Histogram, goals: [Target], lists_buckets: Bool) -> Section {
  claim result.function == function and result.verdict == judge_all(merged, goals)

  claim flags_saturation(result.rows, merged.added)

  var rows: List<Row> = [requests_row(merged)]
  rows.append(percentile_rows(merged, goals))
  if lists_buckets { rows.append(merged.buckets.map(bucket_row)) }
  rows.append(target_rows(merged, goals))
  rows.append(saturation_rows(merged.buckets))
  Section { function, verdict: judge_all(merged, goals), rows }
}

fn requests_row(merged: Histogram) -> Row {
  is_saturated = merged.buckets.any(bucket => bucket.is_saturated)
  Row { label: "requests", value: count_text(merged.requests, is_saturated) }
}

fn percentile_rows(merged: Histogram, goals: [Target]) -> List<Row> {
  var percents = (usual_percents + goals.map(target => target.percent)).sorted()
  percents.dedup()
  percents.filter_map(percent => {
    span = try percentile.bounds(merged, percent)
    Row { label: percentile.label(percent), value: span_text(span) }
  })
}

fn bucket_row(bucket: Bucket) -> Row {
  Row {
    label: "bucket",
    value: "{span_text(bucket.span)}: {count_text(bucket.count, bucket.is_saturated)}",
  }
}

fn target_rows(merged: Histogram, goals: [Target]) -> List<Row> {
  if goals.is_empty() { return [Row { label: "target", value: "none" }] }

  goals.map(target => {
    goal = "{percentile.label(target.percent)} within {time_text(target.limit)}"
    Row { label: "target", value: "{goal}: {judge(merged, target).label}" }
  })
}

fn saturation_rows(buckets: [Bucket]) -> List<Row> {
  claim flags_saturation(result, buckets)

  buckets.filter(bucket => bucket.is_saturated).map(bucket => saturation_row(bucket.span))
}

fn saturation_row(span: Span) -> Row {
  Row { label: "SATURATED", value: "a counter for {span_text(span)} hit its limit" }
}

fn count_text(count: Int, is_saturated: Bool) -> Text {
  if is_saturated { "at least {count.with_commas()}" } else { count.with_commas() }
}

fn span_text(span: Span) -> Text {
  if span.high == unbounded { return "{time_text(span.low)} or more" }
  "{time_text(span.low)} to {time_text(span.high)}"
}

// This is exact, since a rounded bound could leave out the true time.
fn time_text(micros: Micros) -> Text {
  duration = Duration.checked_from_micros(micros) else panic("edges and limits fit in a Duration")
  time.format_duration(duration)
}

pub fn Section.text(self) -> Text {
  var text = "{@function}: {@verdict.label}\n"
  for row in @rows { text.add("  {row.label.pad_end(10)} {row.value}\n") }
  text
}

pub fn summary(all: [Section]) -> Text {
  tallies = Verdict.all.map(outcome => {
    "{all.count(section => section.verdict == outcome).with_commas()} {outcome.label}"
  })

  tallies.join(", ") + "\n"
}
