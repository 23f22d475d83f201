// A sector is 4,080 bytes of payload and a 16-byte tag. Only the burner writes tags, so no file's
// contents can pass for a session's end, even if that file is itself a disc image.
must not panic

import crc

// This is one block of the host's disk. So a write that's torn or lost there can't spoil a sector
// on either side of it.
pub const size = 4096
pub const payload_size = 4080

const session_at = payload_size
const previous_at = payload_size + 4
const checksum_at = payload_size + 8
const mark_at = payload_size + 12

pub const max_count = 0xffff_ffff  // A tag has 32 bits for an address.

pub type Address = Int where 0 <= it <= max_count
pub type Count = Int where 0 <= it <= max_count
pub type SessionNumber = Int where 0 <= it <= max_count

// The mark ends the sector, and has no zero byte. So a sector that was cut short stays invalid when
// a later session is burned beyond it, and the host fills the gap with zeros.
pub table Kind | mark: u32   | is_ending: Bool {
  label        | 0x4c41_424c | false  // LABL
  body         | 0x424f_4459 | false  // BODY
  spare        | 0x5350_4152 | true   // SPAR
  closing      | 0x434c_4f53 | true   // CLOS
}

// `session` is the session that was being burned, and `previous` is the sector that closed the one
// before it. The label counts as closing session 0, which is empty.
pub data Tag { kind: Kind, session: SessionNumber, previous: Address }

// Returns the number of sectors that this many bytes fill.
pub fn count_for(bytes: Size) -> Size {
  claim result * payload_size >= bytes and (result - 1) * payload_size < bytes

  bytes.ceil_div(payload_size)
}

// The address is part of the checksum, so a sector is valid only in its own place.
fn checksum(raw: [u8], address: Address) -> u32 {
  require raw.size == size

  crc.crc32c(u32(address), raw[..checksum_at])
}

// Writes the tag of a sector whose payload is already in place.
pub fn seal(edit raw: [u8], address: Address, tag: Tag) {
  require raw.size == size
  claim tag_of(raw, address) == tag and raw[..payload_size] == (old raw)[..payload_size]

  raw.store_le32(session_at, u32(tag.session))
  raw.store_le32(previous_at, u32(tag.previous))
  sum = checksum(raw, address)
  spec summed = raw[..checksum_at]
  raw.store_le32(checksum_at, sum)
  raw.store_be32(mark_at, tag.kind.mark)
  prove raw[..checksum_at] == summed
}

// Returns none if the sector is blank, torn or damaged.
pub fn tag_of(raw: [u8], address: Address) -> Tag? {
  claim if result is not none { raw.size == size }

  if raw.size != size or raw.load_le32(checksum_at) != checksum(raw, address) { return none }
  mark = raw.load_be32(mark_at)
  kind = try Kind.all.first_where(candidate => candidate.mark == mark)
  Tag { kind, session: raw.load_le32(session_at), previous: raw.load_le32(previous_at) }
}
