part of fleet

proof fn counts_by_record(records: [Record], function: Str, bucket: Bucket) {
  claim buckets_of(records, function).count_of(bucket)
    == records.sum(one => if one.function == function { one.buckets.count_of(bucket) } else { 0 })

  if records.size > 0 {
    counts_by_record(records[..records.size - 1], function, bucket)
  }
}

proof fn buckets_are_only_reordered(a: [Record], b: [Record], function: Str) {
  require is_permutation(a, b)

  claim is_permutation(buckets_of(a, function), buckets_of(b, function))

  prove every bucket: Bucket {
    buckets_of(a, function).count_of(bucket) == buckets_of(b, function).count_of(bucket)
  } by {
    // Each side is a sum over the records, and a sum doesn't depend on their order.
    counts_by_record(a, function, bucket)
    counts_by_record(b, function, bucket)
  }
}
