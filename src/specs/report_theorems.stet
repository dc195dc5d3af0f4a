// What follows for whoever reads a report. The lemmas are in proofs/report.stet.
part of report

// If all is called met, then every function has a target, and kept each of them wherever its
// requests fell.
pub proof fn all_met_hides_no_miss(all: Fleet, goals: Targets, function: Text, real: History) {
  require all_met(all.records, goals), is_reported(function, all.records, goals)
  require could_have_happened(real, buckets_of(all.records, function))

  claim not goals.for_function(function).is_empty()
  claim every target in goals.for_function(function) {
    percentile.holds(real, target.percent, target.limit)
  } by {
    percentile.truth_is_between(
      real,
      buckets_of(all.records, function),
      target.percent,
      target.limit,
    )
  }
}

// Nothing is lost by not reading a section that needs no attention. Its function has requests and
// targets, kept each target wherever the requests fell, and has no counter that hit its limit.
pub proof fn leaving_out_hides_nothing(
  section: Section,
  buckets: [Bucket],
  goals: [Target],
  real: History,
) {
  require section.describes(buckets, goals), not section.needs_attention()
  require could_have_happened(real, buckets)

  claim total(buckets) > 0 and not goals.is_empty()
  claim every bucket in buckets { not bucket.is_saturated }
  claim every target in goals { percentile.holds(real, target.percent, target.limit) } by {
    // Each target held in the worst case, and what happened was no worse.
    percentile.truth_is_between(real, buckets, target.percent, target.limit)
  }
}

pub proof fn order_does_not_matter(a: Fleet, b: Fleet, goals: Targets, extras: Extras) {
  require is_permutation(a.records, b.records)

  claim sections(a, goals, extras) == sections(b, goals, extras)

  ours = sections(a, goals, extras)
  theirs = sections(b, goals, extras)
  same_names(a, b, ours.map(one => one.function), theirs.map(one => one.function), goals)
  prove ours.size == theirs.size
  prove every at in 0..ours.size { ours[at] == theirs[at] } by {
    prove ours[at].function == theirs[at].function
    same_section_in(a, b, ours[at].function, goals, extras)
  }
}

spec fn Row.unexplained(self) -> Row {
  if self is :target(target, outcome, _) { :target(target, outcome, none) } else { self }
}

spec fn Section.only_explains(self, plain: Section) -> Bool {
  @function == plain.function
    and @verdict == plain.verdict
    and @rows.map(row => row.unexplained()) == plain.rows
}

// Without its explanations, a report is the one that would have been given anyway.
pub proof fn explaining_only_adds(all: Fleet, goals: Targets, buckets: Bool) {
  spec plain = sections(all, goals, Extras { buckets, explanations: false })
  spec explained = sections(all, goals, Extras { buckets, explanations: true })
  claim explained.size == plain.size
  claim every at in 0..plain.size { explained[at].only_explains(plain[at]) } by {
    prove explained[at].function == plain[at].function
    section_is_only_explained(all, plain[at].function, goals, buckets)
  }

  same_names(all, all, plain.map(one => one.function), explained.map(one => one.function), goals)
}
