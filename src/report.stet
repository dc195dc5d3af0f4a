// Decides what to say about each function.
part wording

import time
import ./bucket { Bucket, Micros, Span, is_saturated_in, unbounded }
import ./fleet { Fleet }
import ./histogram { Histogram }
import ./percentile { Percent }
import ./targets { Targets }
import ./verdict { Target, Verdict, judge, judge_all }

const usual_percents: List<Percent> = [50, 90, 99, 99.9]

// A row holds values and not words, so that a claim can say whether it's true.
pub type Row =
  | requests(count: Int, is_saturated: Bool)
  | percentile(Percent, Span)
  | bucket(Bucket)
  | target(Target, Verdict)
  | no_target
  | saturated(Span)

pub data Section { function: Text, verdict: Verdict, rows: List<Row> }

pub fn sections(all: Fleet, goals: Targets, lists_buckets: Bool) -> List<Section> {
  // Every function with records is reported, with each of its counters that hit the limit.
  claim every function, merged in all.histograms {
    any section in result {
      section.function == function and flags_saturation(section.rows, merged.added)
    }
  }

  no_requests = Histogram.new()
  functions = function_names(all, goals)
  var made = List<Section>()
  for at, function in functions {
    invariant made.size == at and every i in 0..at {
      made[i].function == functions[i]
        and if all.histograms.get(functions[i]) is some(held) {
          flags_saturation(made[i].rows, held.added)
        }
    }

    merged = all.histograms.get(function) else no_requests
    made.push(section_for(function, merged, goals.for_function(function), lists_buckets))
  }

  made
}

spec fn flags_saturation(rows: [Row], buckets: [Bucket]) -> Bool {
  every bucket in buckets {
    if bucket.is_saturated { rows.has(:saturated(bucket.span)) }
  }
}

// A function that has a target but no records is included, so that it isn't overlooked.
fn function_names(all: Fleet, goals: Targets) -> List<Text> {
  claim every function, _ in all.histograms { result.has(function) }

  without_records = goals.by_function.keys().filter(function => not all.histograms.has(function))
  (all.histograms.keys() + without_records).sorted()
}

fn section_for(function: Str, merged: Histogram, goals: [Target], lists_buckets: Bool) -> Section {
  claim result.function == function and result.verdict == judge_all(merged, goals)

  claim flags_saturation(result.rows, merged.added)

  var rows: List<Row> = [requests_row(merged)]
  rows.append(percentile_rows(merged, goals))
  if lists_buckets {
    rows.append(merged.buckets.map(bucket => Row.bucket(bucket)))
  }

  rows.append(target_rows(merged, goals))
  rows.append(saturation_rows(merged.buckets))
  Section { function, verdict: judge_all(merged, goals), rows }
}

fn requests_row(merged: Histogram) -> Row {
  is_saturated = merged.buckets.any(bucket => bucket.is_saturated)
  :requests(merged.requests, is_saturated)
}

fn percentile_rows(merged: Histogram, goals: [Target]) -> List<Row> {
  var percents = (usual_percents + goals.map(target => target.percent)).sorted()
  percents.dedup()
  percents.filter_map(percent => Row.percentile(percent, try percentile.bounds(merged, percent)))
}

fn target_rows(merged: Histogram, goals: [Target]) -> List<Row> {
  if goals.is_empty() { return [:no_target] }
  goals.map(target => Row.target(target, judge(merged, target)))
}

fn saturation_rows(buckets: [Bucket]) -> List<Row> {
  claim flags_saturation(result, buckets)

  buckets.filter(bucket => bucket.is_saturated).map(bucket => Row.saturated(bucket.span))
}
