// Lays out a session: finds what a draft has really changed, and gives each piece its place. The
// preview and the burn both work from the plan that comes out.
import ./burner
import ./burner { Plan }
import ./directory
import ./draft { Draft }
import ./failures { Damage, Refusal }
import ./image
import ./origin { Origin }
import ./redirections
import ./redirections { Number, Redirection, is_kept, shows }
import ./sector { Address }
import ./session
import ./sharing
import ./sharing { Sharing }
import ./span
import ./span { Pack, Span }
import ./volume { Volume }

type Changed { files: List<(Number, Origin)> = [], records: List<(Number, List<u8>)> = [] }

spec fn Changed.has(self, number: Int) -> Bool {
  (any file in @files { file.0 == number }) or any record in @records { record.0 == number }
}

// Whether each file is the draft's own for its number, and each record is for one of its
// directories.
spec fn Changed.is_from(self, draft: Draft) -> Bool {
  (every file in @files {
    draft.files.get(file.0) is some(drafted) and identical(drafted, file.1)
  }) and every record in @records { draft.directories.has(record.0) }
}

spec fn Changed.has_no_repeats(self) -> Bool {
  (every i in 0..@files.size {
    every j in 0..@files.size { i == j or @files[i].0 != @files[j].0 }
  })
    and (every i in 0..@records.size {
      every j in 0..i { @records[i].0 != @records[j].0 }
    })
    and every file in @files {
      every record in @records { file.0 != record.0 }
    }
}

// Whether a table leads a number to just these contents.
spec fn leads_to(version: redirections.Table, stored: [u8], number: Int, contents: [u8]) -> Bool {
  version.leads(stored, number) is some(place)
    and place.size == contents.size
    and image.has_at(stored, place.at, contents)
}

// Returns none for a number that's new in the draft.
fn burned_span(edit base: Volume, number: Number) -> Span? {
  claim is_kept(base, old base) and base.session == old base.session
  claim every stored: List<u8> {
    if succeeds and shows(old base, stored) {
      result == base.session.summary.table.leads(stored, number)
    }
  }

  if number < base.session.summary.table.count { base.span_of(number) } else { none }
}

fn has_record(edit base: Volume, number: Number, record: [u8]) -> Bool {
  claim never uses files except [files.read]
  claim is_kept(base, old base) and base.session == old base.session
  claim every stored: List<u8> {
    if succeeds and shows(old base, stored) {
      result == leads_to(base.session.summary.table, stored, number, record)
    }
  }

  place = burned_span(edit base, number) else return false
  place.size == record.size and base.record_at(place) == record
}

fn has_contents(edit base: Volume, number: Number, file: Origin) -> Bool {
  claim never uses files except [files.read]
  claim is_kept(base, old base) and base.session == old base.session

  // A correction is dropped only if the disc has an intact copy of every byte. And it always is
  // then, unless a forged table has put that copy where no file can be.
  claim every stored: List<u8> {
    every contents: List<u8> {
      if succeeds and shows(old base, stored) and file.holds(stored, contents) {
        version = base.session.summary.table
        is_same = leads_to(version, stored, number, contents)
        if result {
          is_same
        } else {
          not is_same or file.is_forged(base, version.leads(stored, number) else span.empty)
        }
      }
    }
  }

  place = burned_span(edit base, number) else return false
  file.is_at(edit base, place)
}

fn find_changes(edit draft: Draft) -> Changed {
  claim is_kept(draft.base, old draft.base) and draft.base.session == old draft.base.session
  claim if succeeds { result.has_no_repeats() and result.is_from(old draft) }

  var changed = Changed {}, waiting: List<Number> = [redirections.root], seen = Set<Number>()
  while waiting.pop() is some(number) {
    invariant is_kept(draft.base, old draft.base) and draft.base.session == old draft.base.session
    invariant changed.has_no_repeats() and changed.is_from(old draft)
    invariant every file in changed.files { seen.has(file.0) }
    invariant every record in changed.records { seen.has(record.0) }

    if seen.has(number) { fail Damage.bad_directory }
    seen.add(number)
    if draft.files.get(number) is some(file) {
      if not has_contents(edit draft.base, number, file) { changed.files.push((number, file)) }
    } else if draft.directories.get(number) is some(entries) {
      for _, entry in entries { waiting.push(entry.number) }
      record = directory.encode(entries)
      if draft.rebuilt.has(number) or not has_record(edit draft.base, number, record) {
        changed.records.push((number, record))
      }
    }
  }

  changed.files.sort_by_int(((number, _)) => number)
  changed
}

fn address_of(sector_number: Int) -> Address {
  Address.of(sector_number) else fail Refusal.too_large
}

// Returns the first free sector after `bytes` that start at `first`.
fn sector_after(first: Address, bytes: Size) -> Address {
  address_of(first + sector.count_for(bytes))
}

// Whether an image has all that a plan burns, and each source has read the same throughout.
spec fn is_burned(planned: Plan, stored: [u8]) -> Bool {
  planned.has_records_in(stored)
    and planned.has_files_in(stored, planned.files.size)
    and every file in planned.files {
      any contents: List<u8> { file.holds(contents) }
    }
}

// Returns none if the draft leaves everything as it was.
pub fn plan(edit draft: Draft) -> Plan? {
  claim never uses files except [files.read]

  // `stored` is the image after the burn. What the draft never touched leads where it did.
  claim every stored: List<u8> {
    if succeeds
        and shows(old draft.base, stored)
        and result is some(planned)
        and planned.has_records_in(stored) {
      earlier = old draft.base.session.summary.table
      every number in 0..earlier.count {
        (old draft).files.has(number)
          or (old draft).directories.has(number)
          or planned.table.leads(stored, number) == earlier.leads(stored, number)
      }
    }
  }

  // Each file that has changed leads to just its own bytes, whatever it shares them with.
  claim every stored: List<u8> {
    if succeeds
        and shows(old draft.base, stored)
        and result is some(planned)
        and is_burned(planned, stored) {
      every find_changes(_) returned found {
        every file in found.files {
          every contents: List<u8> {
            if file.1.holds(stored, contents) { leads_to(planned.table, stored, file.0, contents) }
          }
        }
      }
    }
  }

  changed = find_changes(edit draft)
  if changed.files.is_empty() and changed.records.is_empty() { return none }
  shared = sharing.share(edit draft.base, changed.files.map(((_, file)) => file))
  lay_out(edit draft.base, changed, shared, draft.next_number)
}

fn lay_out(edit base: Volume, changed: Changed, shared: Sharing, next_number: Number) -> Plan {
  proved require changed.has_no_repeats() and shared.homes.size == changed.files.size
  claim never uses files except [files.read]
  claim if succeeds {
    result.follows == old base.session
      and result.first_sector == old base.disc.used + (if result.repeats_spare { 1 } else { 0 })
      and identical(result.files, shared.fresh)
  }

  // A spare is repeated just when it's the last intact sector.
  claim every stored: List<u8> {
    every history: List<session.Session> {
      used = old base.disc.used
      if succeeds
          and shows(old base, stored)
          and session.is_history(history, stored, used)
          and old base.session.number == history.size - 1 {
        result.repeats_spare == session.ends_in_spare(stored, used)
      }
    }
  }

  // `stored` is the image after the burn. Its table leads each file to the copy that it reuses or
  // to where the burner puts its bytes, and to each directory's new record. Every other number
  // leads where it did.
  claim every stored: List<u8> {
    if succeeds and shows(old base, stored) and result.has_records_in(stored) {
      earlier = old base.session.summary.table
      (every index, file in changed.files {
        result.table.leads(stored, file.0) is some(place) and match shared.homes[index] {
          :burned(reused) => place == reused
          :fresh(at) => at < result.files.size
            and place.at == result.file_at(at)
            and place.size == result.files[at].size
        }
      })
        and (every record in changed.records { leads_to(result.table, stored, record.0, record.1) })
        and every number in 0..earlier.count {
          changed.has(number) or result.table.leads(stored, number) == earlier.leads(stored, number)
        }
    }
  }

  follows = base.session
  repeats_spare = not session.is_saved(edit base.disc, follows.number)
  first_sector = address_of(base.disc.used + if repeats_spare { 1 } else { 0 })
  files = shared.fresh
  var fresh_places = List<Span>(), next: Address = first_sector
  for index, file in files {
    invariant next == first_sector + burner.data_sectors(files[..index])
    invariant fresh_places.size == index and every i, place in fresh_places {
      place.at == (first_sector + burner.data_sectors(files[..i])) * 4080
        and place.size == files[i].size
    }

    fresh_places.push(Span { at: span.start_of(next), size: file.size })
    next = sector_after(next, file.size)
  }

  var places = Map<Number, Span>()
  for index, (number, _) in changed.files {
    invariant every placed, _ in places { changed.has(placed) }
    invariant every i in 0..index {
      places.get(changed.files[i].0) is some(place) and match shared.homes[i] {
        :burned(reused) => place == reused
        :fresh(at) => fresh_places.get(at) == place
      }
    }

    places[number] = match shared.homes[index] {
      :burned(place) => place
      :fresh(at) => fresh_places[at]
    }
  }

  var directories = Pack.new(next)
  spec file_places = places
  for index, (number, record) in changed.records {
    invariant directories.start() == next * 4080
    invariant every placed, _ in places { changed.has(placed) }
    invariant every file in changed.files { places.get(file.0) == file_places.get(file.0) }
    invariant every i in 0..index {
      places.get(changed.records[i].0) is some(place) and place.size == changed.records[i].1.size
    }

    invariant every stored: List<u8> {
      if directories.is_in(stored) {
        every i in 0..index {
          image.has_at(stored, places[changed.records[i].0].at, changed.records[i].1)
        }
      }
    }

    places[number] = directories.add(record)
  }

  entries = in_order(places, follows.summary.table.count, next_number)
  var pages = Pack.new(sector_after(next, directories.bytes.size))
  revised = follows.summary.table.revised(entries, edit pages, edit base)
  Plan {
    follows,
    repeats_spare,
    first_sector,
    files,
    directories: directories.bytes,
    pages: pages.bytes,
    table: revised,
  }
}

// Returns the redirections to these places. The numbers in `first_new..next_number` are new.
fn in_order(
  take places: Map<Number, Span>,
  first_new: Number,
  next_number: Number,
) -> List<Redirection> {
  claim every number, to in old places {
    any entry in result { entry.number == number and entry.to == to }
  }

  claim every entry in result { (old places).has(entry.number) or entry.number >= first_new }

  // A number that was made and then removed in this draft still needs its slot in the table.
  for number in first_new..next_number {
    invariant every placed, to in old places { places.get(placed) == to }

    if not places.has(number) { places[number] = span.empty }
  }

  var entries = places.map((number, to) => Redirection { number, to })
  entries.sort_by_int(entry => entry.number)
  entries
}
