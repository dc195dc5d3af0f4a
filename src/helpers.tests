import crc

// Gives any body a valid header and checksum.
pub fn framed(generation: u8, body: [u8]) -> List<u8> {
  var packed = concat(["LH", [generation]])
  packed.put_be16(u16(body.size))
  packed.extend(body)
  packed.put_be32(crc.crc32(0, packed))
  packed
}
