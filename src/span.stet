// Everything on a disc is located by a span: a run of bytes in the sectors' payloads, counted as if
// those were laid end to end.
must only panic explicitly

import cursor
import ./sector

pub const encoded_size = 12

// Six bytes reach well past the end of the largest disc.
pub type Offset = Int where 0 <= it < 1 << 48

pub data Span { at: Offset, size: Offset }

// This is an empty file, and also an empty directory.
pub const empty = Span { at: 0, size: 0 }

pub fn start_of(address: sector.Address) -> Offset { address * sector.payload_size }

fn put_offset(edit out: List<u8>, offset: Offset) {
  out.put_be16(u16(offset / (1 << 32)))
  out.put_be32(u32(offset % (1 << 32)))
}

fn read_offset(edit input: cursor.Cursor) -> Offset {
  high = Int(input.be16())
  high * (1 << 32) + input.be32()
}

pub fn put(edit out: List<u8>, span: Span) {
  put_offset(edit out, span.at)
  put_offset(edit out, span.size)
}

pub fn read(edit input: cursor.Cursor) -> Span {
  at = read_offset(edit input)
  Span { at, size: read_offset(edit input) }
}

// Records that will be burned end to end, from the start of a sector.
pub type Pack { first_sector: sector.Address, pub readonly bytes: List<u8> = [] }

pub fn Pack.new(first_sector: sector.Address) -> Pack { Pack { first_sector } }

// Returns where the record will be.
pub fn Pack.add(edit self, record: [u8]) -> Span {
  at = start_of(@first_sector) + @bytes.size
  if at + record.size >= 1 << 48 {
    panic("records that are held in memory are far below 256 TB")
  }

  @bytes.extend(record)
  Span { at, size: record.size }
}
