part of histogram

spec fn agree_on(a: [Bucket], b: [Bucket], span: Span) -> Bool {
  count_in(a, span) == count_in(b, span) and is_saturated_in(a, span) == is_saturated_in(b, span)
}

proof fn permutations_agree(a: [Bucket], b: [Bucket], span: Span) {
  require is_permutation(a, b)

  claim agree_on(a, b, span)

  permutation_sum(a, b, bucket => if bucket.span == span { bucket.count } else { 0 })
  permutation_has_same_items(a, b)
}

proof fn one_bucket_per_span(buckets: [Bucket], at: Int) {
  require is_in_order(buckets), 0 <= at < buckets.size

  claim count_in(buckets, buckets[at].span) == buckets[at].count
  claim is_saturated_in(buckets, buckets[at].span) == buckets[at].is_saturated

  span = buckets[at].span
  sum_without(buckets, at, bucket => if bucket.span == span { bucket.count } else { 0 })
  prove count_in(buckets.without(at), span) == 0
}

proof fn bucket_is_shared(a: [Bucket], b: [Bucket], at: Int) {
  require is_in_order(a), is_in_order(b), 0 <= at < a.size, agree_on(a, b, a[at].span)

  claim b.has(a[at])

  one_bucket_per_span(a, at)
  if b.find_where(bucket => bucket.span == a[at].span) is some(other) {
    one_bucket_per_span(b, other)
  } else {
    prove count_in(b, a[at].span) == 0
  }
}

proof fn contents_decide_the_list(a: [Bucket], b: [Bucket]) {
  require is_in_order(a), is_in_order(b), every span: Span { agree_on(a, b, span) }

  claim a == b

  prove every at in 0..a.size { b.has(a[at]) } by { bucket_is_shared(a, b, at) }
  prove every at in 0..b.size { a.has(b[at]) } by { bucket_is_shared(b, a, at) }

  same_members_sorted(a, b, (x, y) => x.span.is_before(y.span))
}
