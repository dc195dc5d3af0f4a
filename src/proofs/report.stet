part of report

proof fn same_section_in(a: Fleet, b: Fleet, function: Text, goals: Targets, extras: Extras) {
  require is_permutation(a.records, b.records)

  claim section_in(a, function, goals, extras) == section_in(b, function, goals, extras)

  fleet.order_does_not_matter(a, b, function)
}

proof fn same_names(a: Fleet, b: Fleet, ours: [Text], theirs: [Text], goals: Targets) {
  require is_permutation(a.records, b.records)
  require names_each_once(ours, a.records, goals), names_each_once(theirs, b.records, goals)

  claim ours == theirs
}
