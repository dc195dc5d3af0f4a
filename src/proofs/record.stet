part of record

pub proof fn files_can_be_joined(a: [u8], in_a: [Record], b: [u8], in_b: [Record]) {
  require packs(a, in_a), packs(b, in_b)

  claim packs(a + b, in_a + in_b)

  if first_size(a) is some(size) { files_can_be_joined(a[size..], in_a[1..], b, in_b) }
}

pub proof fn only_the_rest_is_left_off(whole: [u8], records: [Record], rest: [u8]) {
  require packs(whole, records), first_size(rest) is none

  claim whole_records(whole + rest) == whole

  if first_size(whole) is some(size) {
    only_the_rest_is_left_off(whole[size..], records[1..], rest)
  }
}
