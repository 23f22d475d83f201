// Everything on a disc is located by a span: a run of bytes in the sectors' payloads, counted as if
// those were laid end to end.
must only panic explicitly

import cursor
import ./image
import ./sector

pub const encoded_size = 12

// Six bytes reach well past the end of the largest disc.
pub type Offset = Int where 0 <= it < 1 << 48

pub data Span { at: Offset, size: Offset }

// This is an empty file, and also an empty directory.
pub const empty = Span { at: 0, size: 0 }

pub fn start_of(address: sector.Address) -> Offset { address * sector.payload_size }

// Returns the span that twelve bytes stand for, or none if the bytes end first.
pub spec fn encoded_at(bytes: [u8], at: Int) -> Span? {
  if at < 0 or at + 12 > bytes.size { return none }
  Span { at: offset_at(bytes, at), size: offset_at(bytes, at + 6) }
}

spec fn offset_at(bytes: [u8], at: Int) -> Int {
  require 0 <= at and at + 6 <= bytes.size

  high = Int(bytes[at]) * 256 + bytes[at + 1]
  (((high * 256 + bytes[at + 2]) * 256 + bytes[at + 3]) * 256 + bytes[at + 4]) * 256 + bytes[at + 5]
}

fn put_offset(edit out: List<u8>, offset: Offset) {
  claim out.size == old out.size + 6 and out[..old out.size] == old out
  claim offset_at(out, old out.size) == offset

  out.put_be16(u16(offset / (1 << 32)))
  out.put_be32(u32(offset % (1 << 32)))
}

fn read_offset(edit input: cursor.Cursor) -> Offset {
  claim succeeds == (old input.rest.size >= 6)
  claim if succeeds {
    result == offset_at(old input.rest, 0) and input.rest == (old input.rest)[6..]
  }

  high = Int(input.be16())
  high * (1 << 32) + input.be32()
}

pub fn put(edit out: List<u8>, span: Span) {
  claim out.size == old out.size + 12 and out[..old out.size] == old out
  claim encoded_at(out, old out.size) == span

  put_offset(edit out, span.at)
  put_offset(edit out, span.size)
}

pub fn read(edit input: cursor.Cursor) -> Span {
  claim if succeeds { encoded_at(old input.rest, 0) == result } else { old input.rest.size < 12 }

  at = read_offset(edit input)
  Span { at, size: read_offset(edit input) }
}

// Records that will be burned end to end, from the start of a sector.
pub type Pack { first_sector: sector.Address, pub readonly bytes: List<u8> = [] }

pub fn Pack.new(first_sector: sector.Address) -> Pack { Pack { first_sector } }

// Returns where the first record will be.
pub spec fn Pack.start(self) -> Int { @first_sector * 4080 }

// Whether an image has the records where they were meant to be.
pub spec fn Pack.is_in(self, stored: [u8]) -> Bool { image.has_at(stored, @start(), @bytes) }

// Returns where the record will be.
pub fn Pack.add(edit self, record: [u8]) -> Span {
  claim @start() == (old self).start() and @bytes == old @bytes + record
  claim result.at == @start() + old @bytes.size and result.size == record.size
  claim every stored: List<u8> {
    if @is_in(stored) {
      (old self).is_in(stored) and image.has_at(stored, result.at, record)
    }
  }

  at = start_of(@first_sector) + @bytes.size
  if at + record.size >= 1 << 48 {
    panic("records that are held in memory are far below 256 TB")
  }

  @bytes.extend(record)
  Span { at, size: record.size }
}
