// What it means for a report to be true.
part of report

// `buckets` are a function's counters as they were decoded, before any merging.
spec fn Row.is_true_of(self, buckets: [Bucket], goals: [Target]) -> Bool {
  match self {
    :requests(count, is_saturated) => count == total(buckets)
      and is_saturated == any bucket in buckets { bucket.is_saturated }
    :percentile(percent, span) =>
      encloses(span, buckets, percent) and is_best_to_worst(span, buckets, percent)
    :bucket(bucket) => bucket.count == count_in(buckets, bucket.span)
      and bucket.is_saturated == is_saturated_in(buckets, bucket.span)
    :target(target, outcome, explained) => goals.has(target)
      and outcome == verdict_on(buckets, target)
      and if explained is some(found) { found.is_true_of(buckets, target) }
    :no_target => goals.is_empty()
    :saturated(span) => is_saturated_in(buckets, span)
  }
}

spec fn are_true(rows: [Row], buckets: [Bucket], goals: [Target]) -> Bool {
  every row in rows { row.is_true_of(buckets, goals) }
}

spec fn shows_percentile(rows: [Row], percent: Percent) -> Bool {
  any row in rows { row is :percentile(shown, _) and shown == percent }
}

spec fn shows_percentiles(rows: [Row], goals: [Target]) -> Bool {
  (every percent in usual_percents { shows_percentile(rows, percent) })
    and every target in goals { shows_percentile(rows, target.percent) }
}

spec fn shows_targets(rows: [Row], buckets: [Bucket], goals: [Target]) -> Bool {
  every target in goals {
    any row in rows {
      row is :target(shown, outcome, _)
        and shown == target
        and outcome == verdict_on(buckets, target)
    }
  }
}

spec fn flags_saturation(rows: [Row], buckets: [Bucket]) -> Bool {
  every bucket in buckets {
    if bucket.is_saturated { rows.has(:saturated(bucket.span)) }
  }
}

// All that the section says of a function is true, and it leaves out no percentile, target or
// saturated counter.
pub spec fn Section.describes(self, buckets: [Bucket], goals: [Target]) -> Bool {
  @verdict == verdict_on_all(buckets, goals)
    and @verdict.is_true_of(buckets, goals)
    and are_true(@rows, buckets, goals)
    and @rows.first() is some(:requests(_, _))
    and (total(buckets) == 0 or shows_percentiles(@rows, goals))
    and shows_targets(@rows, buckets, goals)
    and flags_saturation(@rows, buckets)
}

// A function that has a target but no records is included, so that it isn't overlooked.
pub spec fn is_reported(function: Str, records: [Record], goals: Targets) -> Bool {
  has_function(records, function) or goals.by_function.has(function)
}

spec fn names_each_once(functions: [Text], records: [Record], goals: Targets) -> Bool {
  functions.strictly_sorted((a, b) => a < b) and every function: Text {
    functions.has(function) == is_reported(function, records, goals)
  }
}

// Each function has one section, about its own requests and all of its targets.
pub spec fn is_report_of(made: [Section], records: [Record], goals: Targets) -> Bool {
  names_each_once(made.map(section => section.function), records, goals) and every section in made {
    section.describes(buckets_of(records, section.function), goals.for_function(section.function))
  }
}

spec fn explains_all_or_none(rows: [Row], is_due: Bool) -> Bool {
  every row in rows {
    if row is :target(_, _, explained) { (explained is not none) == is_due }
  }
}

// A target is explained exactly when that was asked for and its function has requests.
pub spec fn is_explained_as_asked(made: [Section], records: [Record], extras: Extras) -> Bool {
  every section in made {
    explains_all_or_none(
      section.rows,
      extras.explanations and total(buckets_of(records, section.function)) > 0,
    )
  }
}

spec fn has_verdict(outcome: Verdict, records: [Record], goals: Targets) -> Bool {
  any function: Text {
    is_reported(function, records, goals)
      and verdict_on_all(buckets_of(records, function), goals.for_function(function)) == outcome
  }
}

pub spec fn any_missed(records: [Record], goals: Targets) -> Bool {
  has_verdict(:missed, records, goals)
}

pub spec fn all_met(records: [Record], goals: Targets) -> Bool {
  has_verdict(:met, records, goals)
    and not has_verdict(:missed, records, goals)
    and not has_verdict(:unknown, records, goals)
}
