// Decides what to say about each function.
part wording, proofs/report

import time
import ./bucket { Bucket, Micros, Span, count_in, is_saturated_in, total, unbounded }
import ./explanation { CountRange, Doubt, Explanation, ShareRange, explain }
import ./fleet { Fleet, buckets_of, has_function }
import ./histogram { Histogram }
import ./history { History, could_have_happened }
import ./layout { Generation }
import ./percentile { Percent, SixPlaces, encloses, is_best_to_worst }
import ./record { Record }
import ./targets { Targets }
import ./verdict { Target, Verdict, judge, judge_all, verdict_on, verdict_on_all }

const usual_percents: List<Percent> = [50, 90, 99, 99.9]

// What the command line asks to see besides the usual rows.
pub data Extras { buckets: Bool = false, explanations: Bool = false }

// A row holds values and not words, so that a claim can say whether it's true.
pub type Row =
  | requests(count: Int, is_saturated: Bool)
  | percentile(Percent, Span)
  | bucket(Bucket)
  | target(Target, Verdict, Frozen<Explanation>?)  // Behind a pointer, to keep every row small.
  | no_target
  | saturated(Span)

pub data Section { function: Text, verdict: Verdict, rows: List<Row> }

// `buckets` are a function's counters as they were decoded, before any merging.
spec fn Row.is_true_of(self, buckets: [Bucket], goals: [Target]) -> Bool {
  match self {
    :requests(count, is_saturated) => count == total(buckets)
      and is_saturated == any bucket in buckets { bucket.is_saturated }
    :percentile(percent, span) =>
      encloses(span, buckets, percent) and is_best_to_worst(span, buckets, percent)
    :bucket(bucket) => bucket.count == count_in(buckets, bucket.span)
      and bucket.is_saturated == is_saturated_in(buckets, bucket.span)
    :target(target, outcome, explained) => goals.has(target)
      and outcome == verdict_on(buckets, target)
      and if explained is some(found) { found.is_true_of(buckets, target) }
    :no_target => goals.is_empty()
    :saturated(span) => is_saturated_in(buckets, span)
  }
}

spec fn are_true(rows: [Row], buckets: [Bucket], goals: [Target]) -> Bool {
  every row in rows { row.is_true_of(buckets, goals) }
}

spec fn shows_percentile(rows: [Row], percent: Percent) -> Bool {
  any row in rows { row is :percentile(shown, _) and shown == percent }
}

spec fn shows_percentiles(rows: [Row], goals: [Target]) -> Bool {
  (every percent in usual_percents { shows_percentile(rows, percent) })
    and every target in goals { shows_percentile(rows, target.percent) }
}

spec fn shows_targets(rows: [Row], buckets: [Bucket], goals: [Target]) -> Bool {
  every target in goals {
    any row in rows {
      row is :target(shown, outcome, _)
        and shown == target
        and outcome == verdict_on(buckets, target)
    }
  }
}

spec fn flags_saturation(rows: [Row], buckets: [Bucket]) -> Bool {
  every bucket in buckets {
    if bucket.is_saturated { rows.has(:saturated(bucket.span)) }
  }
}

// All that the section says of a function is true, and it leaves out no percentile, target or
// saturated counter.
pub spec fn Section.describes(self, buckets: [Bucket], goals: [Target]) -> Bool {
  @verdict == verdict_on_all(buckets, goals)
    and @verdict.is_true_of(buckets, goals)
    and are_true(@rows, buckets, goals)
    and @rows.first() is some(:requests(_, _))
    and (total(buckets) == 0 or shows_percentiles(@rows, goals))
    and shows_targets(@rows, buckets, goals)
    and flags_saturation(@rows, buckets)
}

// A function that has a target but no records is included, so that it isn't overlooked.
pub spec fn is_reported(function: Str, records: [Record], goals: Targets) -> Bool {
  has_function(records, function) or goals.by_function.has(function)
}

spec fn names_each_once(functions: [Text], records: [Record], goals: Targets) -> Bool {
  functions.strictly_sorted((a, b) => a < b) and every function: Text {
    functions.has(function) == is_reported(function, records, goals)
  }
}

// Each function has one section, about its own requests and all of its targets.
pub spec fn is_report_of(made: [Section], records: [Record], goals: Targets) -> Bool {
  names_each_once(made.map(section => section.function), records, goals) and every section in made {
    section.describes(buckets_of(records, section.function), goals.for_function(section.function))
  }
}

spec fn explains_all_or_none(rows: [Row], explains: Bool) -> Bool {
  every row in rows {
    if row is :target(_, _, explained) { (explained is not none) == explains }
  }
}

// A target is explained exactly when that was asked for and its function has requests.
pub spec fn is_explained_as_asked(made: [Section], records: [Record], explains: Bool) -> Bool {
  every section in made {
    explains_all_or_none(
      section.rows,
      explains and total(buckets_of(records, section.function)) > 0,
    )
  }
}

pub fn sections(all: Fleet, goals: Targets, extras: Extras) -> List<Section> {
  claim is_report_of(result, all.records, goals)
  claim is_explained_as_asked(result, all.records, extras.explanations)
  claim every section in result { section == section_in(all, section.function, goals, extras) }

  function_names(all, goals).map(function => section_in(all, function, goals, extras))
}

spec fn has_verdict(outcome: Verdict, records: [Record], goals: Targets) -> Bool {
  any function: Text {
    is_reported(function, records, goals)
      and verdict_on_all(buckets_of(records, function), goals.for_function(function)) == outcome
  }
}

pub spec fn any_missed(records: [Record], goals: Targets) -> Bool {
  has_verdict(:missed, records, goals)
}

pub spec fn all_met(records: [Record], goals: Targets) -> Bool {
  has_verdict(:met, records, goals)
    and not has_verdict(:missed, records, goals)
    and not has_verdict(:unknown, records, goals)
}

pub fn overall(made: [Section]) -> Verdict {
  claim every all: Fleet, goals: Targets {
    if is_report_of(made, all.records, goals) {
      (result == :met) == all_met(all.records, goals)
        and (result == :missed) == any_missed(all.records, goals)
    }
  }

  verdict.overall(made.map(section => section.verdict))
}

// A saturated counter must always be flagged, and only its function's section does that. So it
// needs attention even if the targets were met.
pub fn Section.needs_attention(self) -> Bool {
  claim every buckets: List<Bucket>, goals: List<Target> {
    if @describes(buckets, goals) {
      result
        == (verdict_on_all(buckets, goals) != :met or any bucket in buckets { bucket.is_saturated })
    }
  }

  @verdict != :met or @rows.any(row => row is :saturated(_))
}

type Cause = generation(Generation) | saturation

fn Row.is_in_doubt_by(self, cause: Cause) -> Bool {
  :target(_, :unknown, some(explained)) = self else return false
  match cause {
    :generation(generation) => explained.doubts.any(doubt => doubt.generation == generation)
    :saturation => explained.is_saturated
  }
}

fn targets_in_doubt(all: [Section], cause: Cause) -> Int {
  claim result == all.sum(section => section.rows.count(row => row.is_in_doubt_by(cause)))

  all.flat_map(section => section.rows.filter(row => row.is_in_doubt_by(cause))).size
}

// If all is called met, then every function has a target, and kept each of them wherever its
// requests fell.
pub proof fn all_met_hides_no_miss(all: Fleet, goals: Targets, function: Text, real: History) {
  require all_met(all.records, goals), is_reported(function, all.records, goals)
  require could_have_happened(real, buckets_of(all.records, function))

  claim not goals.for_function(function).is_empty()
  claim every target in goals.for_function(function) {
    percentile.holds(real, target.percent, target.limit)
  } by {
    percentile.truth_is_between(
      real,
      buckets_of(all.records, function),
      target.percent,
      target.limit,
    )
  }
}

// Nothing is lost by not reading a section that needs no attention. Its function has requests and
// targets, kept each target wherever the requests fell, and has no counter that hit its limit.
pub proof fn leaving_out_hides_nothing(
  section: Section,
  buckets: [Bucket],
  goals: [Target],
  real: History,
) {
  require section.describes(buckets, goals), not section.needs_attention()
  require could_have_happened(real, buckets)

  claim total(buckets) > 0 and not goals.is_empty()
  claim every bucket in buckets { not bucket.is_saturated }
  claim every target in goals { percentile.holds(real, target.percent, target.limit) } by {
    percentile.truth_is_between(real, buckets, target.percent, target.limit)
  }
}

pub proof fn order_does_not_matter(a: Fleet, b: Fleet, goals: Targets, extras: Extras) {
  require is_permutation(a.records, b.records)

  claim sections(a, goals, extras) == sections(b, goals, extras)

  ours = sections(a, goals, extras)
  theirs = sections(b, goals, extras)
  same_names(a, b, ours.map(one => one.function), theirs.map(one => one.function), goals)
  prove ours.size == theirs.size
  prove every at in 0..ours.size { ours[at] == theirs[at] } by {
    prove ours[at].function == theirs[at].function
    same_section_in(a, b, ours[at].function, goals, extras)
  }
}

spec fn Row.unexplained(self) -> Row {
  if self is :target(target, outcome, _) { :target(target, outcome, none) } else { self }
}

spec fn Section.only_explains(self, plain: Section) -> Bool {
  @function == plain.function
    and @verdict == plain.verdict
    and @rows.map(row => row.unexplained()) == plain.rows
}

// Without its explanations, a report is the one that would have been given anyway.
pub proof fn explaining_only_adds(all: Fleet, goals: Targets, buckets: Bool) {
  spec plain = sections(all, goals, Extras { buckets, explanations: false })
  spec explained = sections(all, goals, Extras { buckets, explanations: true })
  claim explained.size == plain.size
  claim every at in 0..plain.size { explained[at].only_explains(plain[at]) } by {
    prove explained[at].function == plain[at].function
    section_is_only_explained(all, plain[at].function, goals, buckets)
  }

  same_names(all, all, plain.map(one => one.function), explained.map(one => one.function), goals)
}

fn function_names(all: Fleet, goals: Targets) -> List<Text> {
  claim names_each_once(result, all.records, goals)

  without_records = goals.by_function.keys().filter(function => not all.histograms.has(function))
  names = all.histograms.keys() + without_records
  prove every i in 0..names.size {
    every j in 0..i { names[i] != names[j] }
  }

  in_order = names.sorted()
  prove every i in 0..in_order.size {
    every j in 0..i { in_order[i] != in_order[j] }
  }

  prove every i in 0..in_order.size {
    every j in 0..i { in_order[j] < in_order[i] }
  }

  in_order
}

fn section_in(all: Fleet, function: Str, goals: Targets, extras: Extras) -> Section {
  no_requests = Histogram.new()
  merged = all.histograms.get(function) else no_requests
  section_for(function, merged, goals.for_function(function), extras)
}

fn section_for(function: Str, merged: Histogram, goals: [Target], extras: Extras) -> Section {
  claim result.function == function and result.describes(merged.added, goals)
  claim explains_all_or_none(result.rows, extras.explanations and merged.requests > 0)

  var rows: List<Row> = [requests_row(merged)]
  rows.append(percentile_rows(merged, goals))
  if extras.buckets { rows.append(bucket_rows(merged)) }
  rows.append(target_rows(merged, goals, extras.explanations))
  rows.append(saturation_rows(merged))
  Section { function, verdict: judge_all(merged, goals), rows }
}

fn requests_row(merged: Histogram) -> Row {
  claim every goals: List<Target> { result.is_true_of(merged.added, goals) }

  is_saturated = merged.buckets.any(bucket => bucket.is_saturated)
  :requests(merged.requests, is_saturated)
}

fn percentile_rows(merged: Histogram, goals: [Target]) -> List<Row> {
  claim are_true(result, merged.added, goals)
  claim merged.requests == 0 or shows_percentiles(result, goals)

  var percents = (usual_percents + goals.map(target => target.percent)).sorted()
  percents.dedup()
  rows =
    percents.filter_map(percent => Row.percentile(percent, try percentile.bounds(merged, percent)))
  prove every target in goals { percents.has(target.percent) }
  prove merged.requests == 0 or every percent in percents { shows_percentile(rows, percent) }
  rows
}

fn bucket_rows(merged: Histogram) -> List<Row> {
  claim every goals: List<Target> { are_true(result, merged.added, goals) }

  merged.buckets.map(bucket => Row.bucket(bucket))
}

fn target_rows(merged: Histogram, goals: [Target], explains: Bool) -> List<Row> {
  claim are_true(result, merged.added, goals) and shows_targets(result, merged.added, goals)
  claim explains_all_or_none(result, explains and merged.requests > 0)

  if goals.is_empty() { return [:no_target] }
  goals.map(target => {
    explained = if explains { explain(merged, target) } else { none }
    Row.target(target, judge(merged, target), explained.map(found => Frozen.of(found)))
  })
}

fn saturation_rows(merged: Histogram) -> List<Row> {
  claim every goals: List<Target> { are_true(result, merged.added, goals) }
  claim flags_saturation(result, merged.added)

  merged.buckets.filter(bucket => bucket.is_saturated).map(bucket => Row.saturated(bucket.span))
}
