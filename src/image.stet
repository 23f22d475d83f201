// What the bytes of a disc's image mean, for claims. None of this is built. Claims spell out a
// sector's 4,096 and 4,080 bytes, so that they also hold the code's constants to the format.
import ./sector
import ./sector { Tag }

// Returns a run of sectors, which is short if the image ends first.
pub spec fn sectors_at(bytes: [u8], first: Int, count: Int) -> [u8] {
  from = (first * 4096).clamp(0, bytes.size)
  bytes[from..(from + count * 4096).clamp(from, bytes.size)]
}

// What's missing from a sector that was cut short counts as zeros.
pub spec fn byte_at(bytes: [u8], at: Int) -> u8 {
  if 0 <= at < bytes.size { bytes[at] } else { 0 }
}

// Whether two images have the same sectors, after the label and below an address.
pub spec fn agree_below(first: [u8], second: [u8], end: Int) -> Bool {
  every at in 4096..end * 4096 { byte_at(first, at) == byte_at(second, at) }
}

// Returns none if the sector is blank, torn or damaged.
pub spec fn tag_at(bytes: [u8], address: Int) -> Tag? {
  if address < 0 or address > sector.max_count or (address + 1) * 4096 > bytes.size { return none }
  sector.tag_of(bytes[address * 4096..(address + 1) * 4096], address)
}

// Returns the payloads of the whole sectors, end to end. Spans are positions in this.
pub spec fn payloads(bytes: [u8]) -> [u8] {
  opaque

  claim result.size == bytes.size / 4096 * 4080
  claim every at in 0..result.size { result[at] == bytes[at / 4080 * 4096 + at % 4080] }

  range_list(0, bytes.size / 4096 * 4080).map(at => bytes[at / 4080 * 4096 + at % 4080])
}

// Whether the payloads have these contents at a position, and only in sectors that are intact.
pub spec fn has_at(bytes: [u8], at: Int, contents: [u8]) -> Bool {
  every index in 0..contents.size { has_byte(bytes, at + index, contents[index]) }
}

pub spec fn has_byte(bytes: [u8], at: Int, byte: u8) -> Bool {
  0 <= at < payloads(bytes).size
    and payloads(bytes)[at] == byte
    and tag_at(bytes, at / 4080) is not none
}

// Contents that start where a sector does have a byte at the start of each sector that they fill.
pub proof fn fills_intact(bytes: [u8], at: Int, contents: [u8]) {
  require at % 4080 == 0 and has_at(bytes, at, contents)
  claim every address in at / 4080..at / 4080 + (contents.size + 4079) / 4080 {
    tag_at(bytes, address) is not none
  } by {
    prove has_byte(bytes, at + (address * 4080 - at), contents[address * 4080 - at])
  }
}

pub spec fn has_tags(bytes: [u8], from: Int, to: Int, tag: Tag) -> Bool {
  every address in from..to { tag_at(bytes, address) == tag }
}

// Returns the last sector in `from..to` that's intact, or `from - 1` if there's none.
pub spec fn last_intact(bytes: [u8], from: Int, to: Int) -> Int {
  decreases max(to - from, 0)
  claim from - 1 <= result < max(to, from)
  claim result < from or tag_at(bytes, result) is not none
  claim every address in result + 1..to { tag_at(bytes, address) is none }

  if to <= from { return from - 1 }
  if tag_at(bytes, to - 1) is none { last_intact(bytes, from, to - 1) } else { to - 1 }
}

// Counts the sectors below an address that aren't intact.
pub spec fn torn_below(bytes: [u8], end: Int) -> Int {
  decreases max(end, 0)
  claim result >= 0

  if end <= 0 { return 0 }
  torn_below(bytes, end - 1) + if tag_at(bytes, end - 1) is none { 1 } else { 0 }
}

// Whether the sectors that a search steps back over are among the torn ones in its range.
pub spec fn steps_back(bytes: [u8], from: Int, to: Int) -> Bool {
  last = last_intact(bytes, from, to)
  torn_below(bytes, to) - torn_below(bytes, max(last, from)) == to - 1 - last
    and torn_below(bytes, from) <= torn_below(bytes, max(last, from))
}

pub proof fn steps_are_torn(bytes: [u8], from: Int, to: Int) {
  require 0 <= from <= to
  decreases to
  claim steps_back(bytes, from, to)

  if from < to { steps_are_torn(bytes, from, to - 1) }
}
