part of histogram

spec fn agree_on(a: [Bucket], b: [Bucket], span: Span) -> Bool {
  count_in(a, span) == count_in(b, span) and is_saturated_in(a, span) == is_saturated_in(b, span)
}

proof fn bucket_is_shared(a: [Bucket], b: [Bucket], at: Int) {
  require is_in_order(a), is_in_order(b), 0 <= at < a.size, agree_on(a, b, a[at].span)

  claim b.has(a[at])
}

proof fn contents_decide_the_list(a: [Bucket], b: [Bucket]) {
  require is_in_order(a), is_in_order(b), every span: Span { agree_on(a, b, span) }

  claim a == b

  prove every at in 0..a.size { b.has(a[at]) } by { bucket_is_shared(a, b, at) }
  prove every at in 0..b.size { a.has(b[at]) }

  // Two lists that are in order and have the same members are the same list.
  same_members_sorted(a, b, (x, y) => x.span.is_before(y.span))
}
