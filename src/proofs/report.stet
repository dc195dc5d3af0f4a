part of report

proof fn same_section_in(a: Fleet, b: Fleet, function: Text, goals: Targets, extras: Extras) {
  require is_permutation(a.records, b.records)

  claim section_in(a, function, goals, extras) == section_in(b, function, goals, extras)

  fleet.order_does_not_matter(a, b, function)
}

proof fn same_names(a: Fleet, b: Fleet, ours: [Text], theirs: [Text], goals: Targets) {
  require is_permutation(a.records, b.records)
  require names_each_once(ours, a.records, goals), names_each_once(theirs, b.records, goals)

  claim ours == theirs
}

proof fn section_is_only_explained(all: Fleet, function: Text, goals: Targets, buckets: Bool) {
  claim section_in(all, function, goals, Extras { buckets, explanations: true })
    .only_explains(section_in(all, function, goals, Extras { buckets, explanations: false }))

  no_requests = Histogram.new()
  merged = all.histograms.get(function) else no_requests
  rows_are_only_explained(function, merged, goals.for_function(function), buckets)
}

proof fn rows_are_only_explained(
  function: Text,
  merged: Histogram,
  goals: [Target],
  buckets: Bool,
) {
  claim section_for(function, merged, goals, Extras { buckets, explanations: true })
    .only_explains(section_for(function, merged, goals, Extras { buckets, explanations: false }))

  prove target_rows(merged, goals, Extras { buckets, explanations: true })
      .map(row => row.unexplained())
    == target_rows(merged, goals, Extras { buckets, explanations: false })
}
