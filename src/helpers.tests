import crc
import ./bucket { Bucket, Span }
import ./histogram { Histogram }

// Gives any body a valid header and checksum.
pub fn framed(generation: u8, body: [u8]) -> List<u8> {
  var packed = concat(["LH", [generation]])
  packed.put_be16(u16(body.size))
  packed.extend(body)
  packed.put_be32(crc.crc32(0, packed))
  packed
}

pub fn counted(low: Int, high: Int, count: Int) -> Bucket {
  Bucket { span: Span { low, high }, count }
}

pub fn saturated(low: Int, high: Int, count: Int) -> Bucket {
  Bucket { ..counted(low, high, count), is_saturated: true }
}

pub fn merged(buckets: [Bucket]) -> Histogram {
  var merging = Histogram.new()
  merging.add_all(buckets)
  merging
}
