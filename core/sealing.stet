// Wraps a value's bytes so that damage to them is noticed: a label, the value, and then a checksum.

import bytes { Bytes }
import crc

const checksum_size = 8

// Neither label begins the other, so one kind is never read as the other.
pub table Kind | label: Str {
  policy       | "pomdp policy"
  belief       | "pomdp belief"
}

pub fn seal<T: Bytes<bytes.Anywhere>>(kind: Kind, value: T) -> List<u8> {
  var sealed = copy kind.label.bytes
  bytes.encode_to(value, edit sealed)
  sealed.put_le64(crc.crc64(0, sealed))
  sealed
}

// Returns none for damaged bytes. A CRC always notices a change to one byte, and a value that's cut
// short or extended never decodes, so neither of those is left to chance.
pub fn unseal<T: Bytes<bytes.Anywhere>>(kind: Kind, sealed: [u8]) -> T? {
  if sealed.size < checksum_size { return none }
  body = sealed[..sealed.size - checksum_size]
  if sealed.le64(body.size) != crc.crc64(0, body) { return none }
  bytes.try_decode<T>(try body.strip_prefix(kind.label))
}
