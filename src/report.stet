// Decides what to say about each function.
part wording, summary, specs/report, specs/report_theorems, proofs/report

import time
import ./bucket { Bucket, Micros, Span, count_in, is_saturated_in, total, unbounded }
import ./explanation { CountRange, Doubt, Explanation, ShareRange, explain }
import ./fleet { Fleet, buckets_of, has_function }
import ./histogram { Histogram }
import ./history { History, could_have_happened }
import ./layout { Generation }
import ./percentile { Percent, SixPlaces, encloses, is_best_to_worst }
import ./record { Record }
import ./targets { Targets }
import ./verdict { Target, Verdict, judge, judge_all, verdict_on, verdict_on_all }

const usual_percents: List<Percent> = [50, 90, 99, 99.9]

// What the command line asks to see besides the usual rows.
pub data Extras { buckets: Bool = false, explanations: Bool = false }

// Which sections are printed. It has no part in how they're made.
pub type Listing = every_section | only_problems

// A row holds values and not words, so that a claim can say whether it's true.
pub type Row =
  | requests(count: Int, is_saturated: Bool)
  | percentile(Percent, Span)
  | bucket(Bucket)
  | target(Target, Verdict, Frozen<Explanation>?)  // Behind a pointer, to keep every row small.
  | no_target
  | saturated(Span)

pub data Section { function: Text, verdict: Verdict, rows: List<Row> }

pub fn sections(all: Fleet, goals: Targets, extras: Extras) -> List<Section> {
  claim is_report_of(result, all.records, goals)
  claim is_explained_as_asked(result, all.records, extras)
  claim every section in result { section == section_in(all, section.function, goals, extras) }

  function_names(all, goals).map(function => section_in(all, function, goals, extras))
}

fn section_in(all: Fleet, function: Str, goals: Targets, extras: Extras) -> Section {
  no_requests = Histogram.new()
  merged = all.histograms.get(function) else no_requests
  section_for(function, merged, goals.for_function(function), extras)
}

fn section_for(function: Str, merged: Histogram, goals: [Target], extras: Extras) -> Section {
  claim result.function == function and result.describes(merged.added, goals)
  claim explains_all_or_none(result.rows, extras.explanations and merged.requests > 0)

  var rows: List<Row> = [requests_row(merged)]
  rows.append(percentile_rows(merged, goals))
  if extras.buckets { rows.append(bucket_rows(merged)) }
  rows.append(target_rows(merged, goals, extras))
  rows.append(saturation_rows(merged))
  Section { function, verdict: judge_all(merged, goals), rows }
}

fn requests_row(merged: Histogram) -> Row {
  claim every goals: List<Target> { result.is_true_of(merged.added, goals) }

  is_saturated = merged.buckets.any(bucket => bucket.is_saturated)
  :requests(merged.requests, is_saturated)
}

fn percentile_rows(merged: Histogram, goals: [Target]) -> List<Row> {
  claim are_true(result, merged.added, goals)
  claim merged.requests == 0 or shows_percentiles(result, goals)

  var percents = (usual_percents + goals.map(target => target.percent)).sorted()
  percents.dedup()
  rows =
    percents.filter_map(percent => Row.percentile(percent, try percentile.bounds(merged, percent)))
  prove every target in goals { percents.has(target.percent) }
  prove merged.requests == 0 or every percent in percents { shows_percentile(rows, percent) }
  rows
}

fn bucket_rows(merged: Histogram) -> List<Row> {
  claim every goals: List<Target> { are_true(result, merged.added, goals) }

  merged.buckets.map(bucket => Row.bucket(bucket))
}

fn target_rows(merged: Histogram, goals: [Target], extras: Extras) -> List<Row> {
  claim are_true(result, merged.added, goals) and shows_targets(result, merged.added, goals)
  claim explains_all_or_none(result, extras.explanations and merged.requests > 0)

  if goals.is_empty() { return [:no_target] }
  goals.map(target => {
    explained = if extras.explanations { explain(merged, target) } else { none }
    Row.target(target, judge(merged, target), explained.map(found => Frozen.of(found)))
  })
}

fn saturation_rows(merged: Histogram) -> List<Row> {
  claim every goals: List<Target> { are_true(result, merged.added, goals) }
  claim flags_saturation(result, merged.added)

  merged.buckets.filter(bucket => bucket.is_saturated).map(bucket => Row.saturated(bucket.span))
}

fn function_names(all: Fleet, goals: Targets) -> List<Text> {
  claim names_each_once(result, all.records, goals)

  without_records = goals.by_function.keys().filter(function => not all.histograms.has(function))
  names = all.histograms.keys() + without_records
  prove every i in 0..names.size {
    every j in 0..i { names[i] != names[j] }
  }

  in_order = names.sorted()
  prove every i in 0..in_order.size {
    every j in 0..i { in_order[i] != in_order[j] }
  }

  prove every i in 0..in_order.size {
    every j in 0..i { in_order[j] < in_order[i] }
  }

  in_order
}

pub fn overall(made: [Section]) -> Verdict {
  claim every all: Fleet, goals: Targets {
    if is_report_of(made, all.records, goals) {
      (result == :met) == all_met(all.records, goals)
        and (result == :missed) == any_missed(all.records, goals)
    }
  }

  verdict.overall(made.map(section => section.verdict))
}

// A saturated counter must always be flagged, and only its function's section does that. So it
// needs attention even if the targets were met.
pub fn Section.needs_attention(self) -> Bool {
  claim every buckets: List<Bucket>, goals: List<Target> {
    if @describes(buckets, goals) {
      result
        == (verdict_on_all(buckets, goals) != :met or any bucket in buckets { bucket.is_saturated })
    }
  }

  @verdict != :met or @rows.any(row => row is :saturated(_))
}
