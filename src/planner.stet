// Lays out a session: finds what a draft has really changed, and gives each piece its place. The
// preview and the burn both work from the plan that comes out.
import ./burner { Plan }
import ./directory
import ./draft { Draft }
import ./failures { Damage, Refusal }
import ./image
import ./redirections
import ./redirections { Number, Redirection }
import ./sector { Address }
import ./source { Source }
import ./span
import ./span { Pack, Span }
import ./volume { Volume }

type Changed { files: List<(Number, Source)> = [], records: List<(Number, List<u8>)> = [] }

// Whether a table leads a number to just these contents.
spec fn leads_to(version: redirections.Table, stored: [u8], number: Int, contents: [u8]) -> Bool {
  version.leads(stored, number) is some(place)
    and place.size == contents.size
    and image.has_at(stored, place.at, contents)
}

// Returns none for a number that's new in the draft.
fn burned_span(edit base: Volume, number: Number) -> Span? {
  claim base.disc.name() == (old base).disc.name() and base.session == old base.session
  claim every stored: List<u8> {
    if succeeds and base.disc.holds(stored) and (old base).is_view_of(stored) {
      base.is_view_of(stored) and result == base.session.summary.table.leads(stored, number)
    }
  }

  if number < base.session.summary.table.count { base.span_of(number) } else { none }
}

fn has_record(edit base: Volume, number: Number, record: [u8]) -> Bool {
  claim never uses files except [files.read]
  claim every stored: List<u8> {
    if succeeds and base.disc.holds(stored) and (old base).is_view_of(stored) {
      result == leads_to(base.session.summary.table, stored, number, record)
    }
  }

  place = burned_span(edit base, number) else return false
  place.size == record.size and base.record_at(place) == record
}

// This compares the bytes, since a file's size and time can't show that it's unchanged.
fn has_contents(edit base: Volume, number: Number, file: Source) -> Bool {
  claim never uses files except [files.read]

  // A correction is dropped only if the disc has an intact copy of every byte. And it always is
  // then, unless a forged table has put that copy where no file can be.
  claim every stored: List<u8> {
    every contents: List<u8> {
      if succeeds
          and base.disc.holds(stored)
          and (old base).is_view_of(stored)
          and file.holds(contents) {
        version = base.session.summary.table
        is_same = leads_to(version, stored, number, contents)
        if result {
          is_same
        } else {
          not is_same or not base.could_be_file(version.leads(stored, number) else span.empty)
        }
      }
    }
  }

  place = burned_span(edit base, number) else return false
  if place.size != file.size { return false }

  var reader = file.open()
  while reader.remaining > 0 {
    invariant reader.is_of(file)
      and (reader.remaining == 0 or (file.size - reader.remaining) % 4080 == 0)
    invariant base.disc.name() == (old base).disc.name() and base.session == old base.session
    invariant every stored: List<u8> {
      every contents: List<u8> {
        if base.disc.holds(stored) and file.holds(contents) {
          image.has_at(stored, place.at, contents[..file.size - reader.remaining])
        }
      }
    }

    at = place.at + place.size - reader.remaining
    reader.advance()
    prove every stored: List<u8> {
      every contents: List<u8> {
        if file.holds(contents) and image.has_at(stored, place.at, contents) {
          image.has_at(stored, at, reader.chunk)
        }
      }
    }

    // A damaged copy differs, so that a correction can replace it.
    burned = base.chunk_at(Span { at, size: reader.chunk.size }) catch Damage(_) { return false }
    if burned != reader.chunk { return false }
  }

  true
}

fn find_changes(edit draft: Draft) -> Changed {
  var changed = Changed {}, waiting: List<Number> = [redirections.root], seen = Set<Number>()
  while waiting.pop() is some(number) {
    if seen.has(number) { fail Damage.bad_directory }
    seen.add(number)
    if draft.files.get(number) is some(file) {
      if not has_contents(edit draft.base, number, file) { changed.files.push((number, file)) }
    } else if draft.directories.get(number) is some(entries) {
      for _, entry in entries { waiting.push(entry.number) }
      record = directory.encode(entries)
      if not has_record(edit draft.base, number, record) { changed.records.push((number, record)) }
    }
  }

  changed.files.sort_by_int(((number, _)) => number)
  changed
}

// Returns the first free sector after `bytes` that start at `first`.
fn sector_after(first: Address, bytes: Size) -> Address {
  Address.of(first + sector.count_for(bytes)) else fail Refusal.too_large
}

// Returns none if the draft leaves everything as it was.
pub fn plan(edit draft: Draft) -> Plan? {
  changed = find_changes(edit draft)
  if changed.files.is_empty() and changed.records.is_empty() { return none }

  follows = draft.base.session
  first_sector = draft.base.disc.used
  var places = Map<Number, Span>(), next: Address = first_sector
  for (number, file) in changed.files {
    at = span.start_of(next)
    next = sector_after(next, file.size)
    places[number] = Span { at, size: file.size }
  }

  var directories = Pack.new(next)
  for (number, record) in changed.records { places[number] = directories.add(record) }

  // A number that was made and then removed in this draft still needs its slot in the table.
  for number in follows.summary.table.count..draft.next_number {
    if not places.has(number) { places[number] = span.empty }
  }

  var entries = places.map((number, to) => Redirection { number, to })
  entries.sort_by_int(entry => entry.number)
  var pages = Pack.new(sector_after(next, directories.bytes.size))
  revised = follows.summary.table.revised(entries, edit pages, place => draft.base.record_at(place))
  Plan {
    follows,
    first_sector,
    files: changed.files.map(((_, file)) => file),
    directories: directories.bytes,
    pages: pages.bytes,
    table: revised,
  }
}
