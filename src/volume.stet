// The files and directories as they stood when one session closed.
import io
import ./directory
import ./directory { Directory, Entry }
import ./drive { Drive }
import ./failures { Damage, Refusal }
import ./image
import ./location { Location }
import ./redirections
import ./redirections { Number, Shelf }
import ./sector
import ./session { Session }
import ./span { Span }

// Long files are read and burned in pieces of this size.
pub const chunk_size = 256 * sector.payload_size

pub unique type Volume {
  pub disc: Drive,
  pub readonly session: Session,

  // The payloads that hold directories and pages, which many lookups share.
  cache: Map<sector.Address, List<u8>> = Map(),

  // The directories that paths have led through, each as it last was, with the span of that record.
  searched: Map<Number, (Span, Directory)> = Map(),
}
  claim every method { @session == old @session }

// Whether the cache has only what's intact in this image.
pub spec fn Volume.caches_only(self, bytes: [u8]) -> Bool {
  every address, payload in @cache {
    payload.size == 4080 and image.has_at(bytes, address * 4080, payload)
  }
}

pub fn Volume.new(take disc: Drive, opened: Session) -> Volume {
  claim every bytes: List<u8> { result.caches_only(bytes) }

  Volume { disc, session: opened }
}

// Opens the newest complete session.
pub fn newest(take disc: Drive) -> Volume {
  opened = session.newest(edit disc)
  Volume.new(disc, opened)
}

// Opens another session, which needn't decode again the directories that it shares with this one.
// It isn't a method, since those all keep the session.
pub fn turn(edit volume: Volume, to: Session) {
  volume.session = to
  volume.cache.clear()
}

// Whether these sectors all belong to the session or an earlier one, and are intact.
pub spec fn Volume.can_read(self, stored: [u8], first: Int, count: Int) -> Bool {
  1 <= first
    and first + count <= @session.closing + 1
    and every address in first..first + count { image.tag_at(stored, address) is not none }
}

// A file starts where a sector does, after the label, and ends within its session.
pub spec fn Volume.could_be_file(self, place: Span) -> Bool {
  place.at % 4080 == 0
    and 4080 <= place.at
    and place.at + place.size <= (@session.closing + 1) * 4080
}

// Returns the payloads of a run of sectors, end to end.
fn Volume.payloads(edit self, first: Int, count: Int) -> List<u8> {
  // It never reads past the session's closing sector, so no later burn can change its answer.
  claim before Drive.read(_, address, sectors) { address + sectors <= old @session.closing + 1 }

  claim @disc.name() == (old @disc).name() and identical(@cache, old @cache)
  claim if succeeds { result.size == count * 4080 }
  claim every stored: List<u8> {
    if succeeds and @disc.holds(stored) { image.has_at(stored, first * 4080, result) }
  }

  claim every stored: List<u8> {
    if @disc.holds(stored) and @can_read(stored, first, count) { succeeds or fails io.Error }
  }

  if first < 1 or first + count > @session.closing + 1 { fail Damage.bad_table }
  var bytes = @disc.read(first, count)
  spec raw = bytes
  for index in 0..count {
    invariant bytes.size == raw.size and index * 4096 <= raw.size
    invariant every k in index * 4096..raw.size { bytes[k] == raw[k] }
    invariant every k in 0..index * 4080 { bytes[k] == raw[k / 4080 * 4096 + k % 4080] }
    invariant every stored: List<u8> {
      if @disc.holds(stored) {
        every address in first..first + index { image.tag_at(stored, address) is not none }
      }
    }

    at = index * sector.size
    prove every stored: List<u8> {
      if @disc.holds(stored) and at + 4096 <= bytes.size {
        bytes[at..at + 4096] == stored[(first + index) * 4096..(first + index + 1) * 4096]
      }
    }

    if sector.tag_of(bytes.slice(at, at + sector.size) else [], first + index) is none {
      fail Damage.bad_sector(first + index)
    }

    bytes.copy_items(at, index * sector.payload_size, sector.payload_size)
  }

  bytes.truncate(count * sector.payload_size)
  bytes
}

// Reads a directory's record or a page of the table.
pub fn Volume.record_at(edit self, place: Span) -> List<u8> {
  claim never uses files except [files.read]
  claim @disc.name() == (old @disc).name()
  claim if succeeds { result.size == place.size }
  claim every stored: List<u8> {
    if @disc.holds(stored) and (old self).caches_only(stored) {
      @caches_only(stored) and if succeeds { image.has_at(stored, place.at, result) }
    }
  }

  var record = List<u8>()
  while record.size < place.size {
    at = place.at + record.size
    address = sector.Address.of(at / sector.payload_size) else fail Damage.bad_table
    if not @cache.has(address) { @cache[address] = @payloads(address, 1) }
    rest = @cache[address][at % sector.payload_size..]
    record.extend(rest.first_items(place.size - record.size))
  }

  record
}

// Reads part of a file, which has to start where a sector does.
pub fn Volume.chunk_at(edit self, place: Span) -> List<u8> {
  claim never uses files except [files.read]
  claim @disc.name() == (old @disc).name() and identical(@cache, old @cache)
  claim if succeeds { result.size == place.size }
  claim every stored: List<u8> {
    if succeeds and @disc.holds(stored) { image.has_at(stored, place.at, result) }
  }

  claim every stored: List<u8> {
    every contents: List<u8> {
      is_there = contents.size == place.size and image.has_at(stored, place.at, contents)
      if @disc.holds(stored) and @could_be_file(place) and is_there { succeeds or fails io.Error }
    }
  }

  if place.at % sector.payload_size != 0 { fail Damage.bad_table }
  prove every stored: List<u8> {
    every contents: List<u8> {
      if @could_be_file(place)
          and contents.size == place.size
          and image.has_at(stored, place.at, contents) {
        @can_read(stored, place.at / 4080, (place.size + 4079) / 4080)
      }
    }
  } by {
    image.fills_intact(stored, place.at, contents)
  }

  var bytes = @payloads(place.at / sector.payload_size, sector.count_for(place.size))
  bytes.truncate(place.size)
  bytes
}

// Passes on a file's contents, in pieces of `chunk_size`. Each is checked before it's passed on.
pub fn Volume.each_chunk<E>(edit self, place: Span, f: fn([u8]) fails E | Damage | io.Error) {
  for done in 0..place.size by chunk_size {
    f(@chunk_at(Span { at: place.at + done, size: min(place.size - done, chunk_size) }))
  }
}

pub Volume is Shelf {
  fn page_at(edit self, place: Span) -> List<u8> { @record_at(place) }
  spec fn file_name(self) -> Str { @disc.name() }
  spec fn is_view_of(self, stored: [u8]) -> Bool { @caches_only(stored) }
}

pub fn Volume.span_of(edit self, number: Number) -> Span {
  claim never uses files except [files.read]
  claim redirections.is_kept(self, old self)
  claim every stored: List<u8> {
    if succeeds and redirections.shows(old self, stored) {
      @session.summary.table.leads(stored, number) == result
    }
  }

  redirected = @session.summary.table
  redirected.look_up(number, edit self)
}

// Returns each span of one of these sizes that any complete session on the disc leads to, as far as
// the sessions and their tables can be read. It reads no directory, so some may be their records.
pub fn Volume.spans_of_sizes(edit self, sizes: Set<Int>) -> List<Span> {
  claim never uses files except [files.read]
  claim redirections.is_kept(self, old self)

  // This session counts even if the host has dropped its end since it was found.
  sessions = session.all(edit @disc).sessions + [@session]
  var found = Set<Span>(), seen = Set<Span>()
  for complete in sessions {
    for place in complete.summary.table.unseen_spans(edit seen, edit self) {
      if sizes.has(place.size) { found.add(place) }
    }

    @cache.clear()  // It would keep a sector for every session.
  }

  found.keys()
}

pub fn Volume.directory(edit self, number: Number) -> Directory {
  place = @span_of(number)
  entries = directory.decode(@record_at(place))
  count = @session.summary.table.count
  if entries.any((_, entry) => entry.number >= count) { fail Damage.bad_directory }
  entries
}

fn Volume.entry_in(edit self, parent: Number, name: Str) -> Entry? {
  place = @span_of(parent)
  if @searched.get(parent)?.0 != place { @searched[parent] = (place, @directory(parent)) }
  @searched[parent].1.get(name)
}

pub fn Volume.find(edit self, path: Location) -> Entry {
  var entry = directory.root
  for depth, name in path.names {
    if entry.kind is :file { fail Refusal.not_directory(path.ancestor(depth).text()) }
    entry = @entry_in(entry.number, name) else fail Refusal.missing(path.text())
  }

  entry
}

// `path` is relative to where the walk began, with no slash at either end.
// `damage` is why a directory couldn't be read, so that nothing below it was found.
pub data Found { path: Text, entry: Entry, damage: Damage? = none }

// Returns all that's below a directory, in order of name, with each directory before its contents.
// Those in `revised` stand in for the ones on the disc.
pub fn Volume.walk(edit self, top: Number, revised: Map<Number, Directory> = Map()) -> List<Found> {
  var found = List<Found>(), waiting = @children("", top, revised), seen = Set.of([top])
  while waiting.pop() is some(next) {
    // Only a damaged disc can have a loop, or two names for one number.
    if seen.has(next.entry.number) { fail Damage.bad_directory }
    seen.add(next.entry.number)
    var damage: Damage? = none
    if next.entry.kind is :directory {
      waiting.append(@children("{next.path}/", next.entry.number, revised)) catch Damage(why) {
        damage = why
      }
    }

    found.push(Found { ..next, damage })
  }

  found
}

// They come last name first, ready to be popped.
fn Volume.children(
  edit self,
  prefix: Str,
  parent: Number,
  revised: Map<Number, Directory>,
) -> List<Found> {
  entries = revised.get(parent) else @directory(parent)
  var found = entries.map((name, entry) => Found { path: "{prefix}{name}", entry })
  if revised.has(parent) { found.sort_by(child => child.path[..]) }
  found.reverse()
  found
}
