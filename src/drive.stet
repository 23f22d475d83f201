// The simulated drive. A disc is an image file that holds the sectors burned so far, starting with
// a label that gives the disc's capacity. What lies beyond the end of the file is blank. An image
// opens even if its label is damaged, and access.stet says which commands go on with it.
import io
import system
import ./failures { Damage }
import ./image
import ./sector { Address, Tag }

const magic = "wov disc, format 1\n"

// It counts the label. The smallest discs can be made, though they have no room for a session.
pub type Capacity = Int where 2 <= it <= sector.max_count

pub data Label { capacity: Capacity }

pub unique type Drive {
  path: Path,
  file: io.File,
  failed_files: List<io.File> = [],  // These stay open, since the first holds the lock.
  pub readonly label: Label?,        // This is none if the label is damaged.
  pub readonly used: sector.Count,   // This includes a last sector that's only partly written.
  pub readonly sectors_read: Int,
} where 1 <= used and (label is none or (label is some(intact) and used <= intact.capacity))
  // A sector that's been used never becomes free again.
  claim every method { @used >= old @used and @label == old @label }

// Makes a blank disc. It fails if anything has that name already.
pub fn create(path: Path, capacity: Capacity) {
  var label = copy magic.bytes
  label.put_le32(u32(capacity))
  label.grow_to(sector.size, 0)
  sector.seal(edit label, 0, Tag { kind: :label, session: 0, previous: 0 })
  io.save_new(path, label)
}

// Returns none if the label is damaged. One that's intact has to be of this format.
fn label_in(raw: [u8]) -> Label? {
  if sector.tag_of(raw, 0)?.kind != :label { return none }
  if not raw.starts_with(magic) { fail Damage.not_a_disc }
  capacity = Capacity.of(raw.load_le32(magic.size)) else fail Damage.not_a_disc
  Label { capacity }
}

// Whether the image has been locked, and a sync has been tried since.
spec fn is_settled() -> Bool {
  io.File.lock returned _ and after io.File.lock(_, _, _) returned _ { io.File.sync called }
}

// This waits for a burn that's under way. It then lets go of the lock, since the sectors that it
// has found can never change.
pub fn open_to_read(path: Path) -> Drive {
  claim before load(_, _) { is_settled() }
  claim if succeeds { result.name() == path.display() }
  claim every bytes: List<u8> {
    if succeeds and result.holds(bytes) { result.used == (bytes.size + 4095) / 4096 }
  }

  file = io.open(path)
  if file.stat().kind is not :file { fail Damage.not_a_disc }  // A pipe would wait for a writer.
  file.lock(shared: true)
  settle(file)
  drive = load(path, file)
  drive.file.unlock()
  drive
}

// Nobody else can open the disc until the drive is dropped.
pub fn open_to_burn(path: Path) -> Drive {
  claim before load(_, _) { is_settled() }
  claim before io.File.lock(_, _, is_shared) { not is_shared }
  claim io.File.unlock never called

  file = io.open_to_write(path, create: false)
  file.lock()
  settle(file)
  load(path, file)
}

// A burn may have been killed before its last sync. Its session mustn't be shown or built on while
// a power cut could still take it away. Storage that's read-only has nothing to sync.
fn settle(file: io.File) {
  file.sync() catch io.Error { reason: :read_only | :unsupported, .. } {}
}

fn load(path: Path, take file: io.File) -> Drive {
  // Every byte that's in the image counts as used.
  claim if succeeds {
    last io.File.size returned size and size <= result.used * sector.size
  }

  // No damage to the label keeps an image from loading, or gives it a capacity.
  claim every bytes: List<u8> {
    if io.holds(old file.name, bytes)
        and 4096 <= bytes.size <= sector.max_count * 4096
        and image.tag_at(bytes, 0)?.kind != :label {
      fails io.Error or (succeeds and result.label is none)
    }
  }

  raw = file.read_exact(0, sector.size) else fail Damage.not_a_disc
  label = label_in(raw)
  used = file.size().ceil_div(sector.size)
  if label is some(intact) and used > intact.capacity { fail Damage.overfull }
  if not 1 <= used <= sector.max_count { fail Damage.not_a_disc }
  Drive { path, file, label, used, sectors_read: 1 }
}

pub fn Drive.has_label(self) -> Bool { @label is not none }

pub fn Drive.capacity(self) -> Capacity {
  @label?.capacity else panic("a disc without its label is only browsed")
}

pub fn Drive.free(self) -> sector.Count { @capacity() - @used }

pub spec fn Drive.has_room_for(self, sectors: Int) -> Bool {
  @label is some(intact) and @used + sectors <= intact.capacity
}

pub spec fn Drive.name(self) -> Str { @file.name }

// Whether this is the path that it would open again, after a failed sync.
pub spec fn Drive.has_path(self, path: Path) -> Bool { @path == path }

// Whether this is the same drive as before, with nothing more burned.
pub spec fn Drive.is_still(self, earlier: Drive) -> Bool {
  @name() == earlier.name()
    and @path == earlier.path
    and @label == earlier.label
    and @used == earlier.used
}

// Whether every read of the image so far has agreed with these bytes.
pub spec fn Drive.holds(self, bytes: [u8]) -> Bool { io.holds(@name(), bytes) }

// Returns a run of sectors with their tags, unchecked. It's short if the image ends first.
pub fn Drive.read(edit self, first: Address, count: sector.Count) -> List<u8> {
  claim @name() == (old self).name() and @used == old @used
  claim if succeeds { @sectors_read == old @sectors_read + count }
  claim every bytes: List<u8> {
    if succeeds and @holds(bytes) { result == image.sectors_at(bytes, first, count) }
  }

  var raw = List.filled(count * sector.size, u8(0))
  raw.truncate(@file.read_at(first * sector.size, edit raw))
  @sectors_read += count
  raw
}

// Whether an image has all that's been written so far, each in its place.
pub spec fn has_writes(stored: [u8]) -> Bool {
  every io.File.write_at(_, at, data) returned _ { appears_at(stored, data, at) }
}

// Writes sectors after the last one that's used. The last of them is short if it's a copy of one
// that was torn. Nothing else writes to a disc.
pub fn Drive.burn(edit self, raw: [u8]) {
  require @has_label() and raw.size.ceil_div(sector.size) <= @free()

  // It writes just once, to sectors that were free, and they're used from then on.
  claim io.File.write_at.calls.size <= 1
  claim before io.File.write_at(_, at, data) {
    at == old @used * sector.size
      and data == raw
      and (old @label) is some(intact)
      and at + data.size <= intact.capacity * sector.size
  }

  claim @used == old @used + (raw.size + 4095) / 4096
  claim every stored: List<u8> {
    if succeeds and has_writes(stored) { appears_at(stored, raw, old @used * 4096) }
  }

  // They count as used even if the write fails, since part of it may have landed.
  first = @used
  @used += raw.size.ceil_div(sector.size)
  @file.write_at(first * sector.size, raw)
}

pub fn Drive.sync(self) { @file.sync() }

pub fn Drive.stat(self) -> io.Stat { @file.stat() }

// Whether another run has burned sectors since this drive was opened.
pub fn Drive.has_grown(self) -> Bool { @stat().size > @used * sector.size }

pub fn Drive.error(self, reason: system.FsError) -> io.Error { @file.error(reason) }

// Sectors whose sync has failed still read back, until the host loses them, so a later run would
// take them as saved. This has `burn_warning` add and sync sectors that tell it otherwise. It
// returns false if the disc is full, or if that fails too.
pub fn burn_after_failure(edit drive: Drive, burn_warning: fn(edit Drive) fails io.Error) -> Bool {
  if drive.free() == 0 { return false }
  {
    drive.reopen()
    burn_warning(edit drive)
  } catch _ {
    return false
  }

  true
}

// A handle whose sync has failed refuses every later write, so this opens another.
fn Drive.reopen(edit self) {
  file = io.open_to_write(@path, create: false)
  if not file.stat().is_same_file(@stat()) { fail file.error(:changed) }
  @failed_files.push(replace(edit @file, file))
}
