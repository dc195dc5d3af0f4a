part of report

proof fn same_section(
  function: Str,
  a: Histogram,
  b: Histogram,
  goals: [Target],
  lists_buckets: Bool,
) {
  require a.buckets == b.buckets

  claim section_for(function, a, goals, lists_buckets)
    == section_for(function, b, goals, lists_buckets)
}

proof fn same_section_in(a: Fleet, b: Fleet, function: Text, goals: Targets, lists_buckets: Bool) {
  require is_permutation(a.records, b.records)

  claim section_in(a, function, goals, lists_buckets)
    == section_in(b, function, goals, lists_buckets)

  fleet.order_does_not_matter(a, b, function)
  if a.histograms.get(function) is some(ours) and b.histograms.get(function) is some(theirs) {
    same_section(function, ours, theirs, goals.for_function(function), lists_buckets)
  }
}

proof fn same_names(a: Fleet, b: Fleet, ours: [Text], theirs: [Text], goals: Targets) {
  require is_permutation(a.records, b.records)
  require names_each_once(ours, a.records, goals), names_each_once(theirs, b.records, goals)

  claim ours == theirs

  same_members_sorted(ours, theirs, (x, y) => x < y)
}
