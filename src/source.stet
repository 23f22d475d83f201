// Lists and reads the host's files that a change brings.
import io
import ./directory
import ./failures { Refusal }
import ./origin { Origin }
import ./span
import ./volume { chunk_size }

// A session is planned from `stat`, so the file has to stay as it was until it's burned.
pub type Source { path: Path, stat: io.Stat, pub readonly size: span.Offset }
  claim @size == @stat.size

pub spec fn Source.name(self) -> Str { @path.display() }

// Whether these contents have the size that was scanned, and every read so far has agreed with
// them.
pub spec fn Source.holds(self, contents: [u8]) -> Bool {
  contents.size == @size and io.holds(@name(), contents)
}

// `below` is the path from the folder that was scanned, and "" for that folder or file itself.
// A folder has no origin.
pub type Item { pub below: Text, pub origin: Origin? }

pub fn Item.kind(self) -> directory.Kind {
  if @origin is none { :directory } else { :file }
}

// Lists a file, or a folder and all that's in it. Whatever would stop a burn halfway is refused
// here, before any sector is spent. `disc` is the image that's being burned.
pub fn scan(path: Path, disc: io.Stat) -> List<Item> {
  top = io.stat(path) else fail io.error(path, :missing)
  var items: List<Item> = [item_for("", path, top, disc)]
  if top.kind is :folder {
    for entry in io.walk(path, _ => true) {
      items.push(item_for(entry.name, entry.path, entry.stat, disc))
    }
  }

  items
}

// Scans a source that has to be a folder.
pub fn scan_folder(path: Path, disc: io.Stat) -> List<Item> {
  items = scan(path, disc)
  if items[0].kind() is :file { fail Refusal.not_directory(path.display()) }
  items
}

fn item_for(below: Str, path: Path, stat: io.Stat, disc: io.Stat) -> Item {
  if stat.kind is :folder { return Item { below, origin: none } }
  if stat.kind is not :file { fail Refusal.special_file(io.error(path, :not_file).path) }
  file = io.open(path)
  if stat.is_same_file(disc) { fail Refusal.own_image(file.name) }
  size = span.Offset.of(stat.size) else fail Refusal.too_large

  // Some files, such as those in /proc, don't end where their size says.
  tail = file.read_exact(max(size - 1, 0), min(size, 1))
  if tail is none or file.read_exact(size, 1) is not none { fail file.error(:changed) }
  Item { below, origin: :host(Source { path, stat, size }) }
}

// Reads a source from start to end, in pieces of `chunk_size`.
pub unique type Reader {
  file: io.File,
  stat: io.Stat,
  pub readonly chunk: List<u8> = [],
  pub readonly remaining: span.Offset,
}

pub spec fn Reader.is_of(self, source: Source) -> Bool {
  @file.name == source.name() and @stat.size == source.size and @remaining <= source.size
}

pub fn Source.open(self) -> Reader {
  claim if succeeds { result.remaining == @size and result.is_of(self) }

  file = io.open(@path)

  // An empty file has no chunk at which to notice a change.
  if @size == 0 and file.stat() != @stat { fail file.error(:changed) }
  Reader { file, stat: @stat, remaining: @size }
}

// Reads the next chunk, or fails if the file has changed since the scan.
pub fn Reader.advance(edit self) {
  require @remaining > 0
  claim if succeeds { @chunk.size == min(old @remaining, chunk_size) }
  claim if succeeds { @remaining == old @remaining - @chunk.size }
  claim every source: Source {
    if succeeds and (old self).is_of(source) {
      @is_of(source) and every contents: List<u8> {
        if source.holds(contents) { appears_at(contents, @chunk, source.size - old @remaining) }
      }
    }
  }

  // No chunk is handed on unless the file was still as it was scanned, once that chunk was read.
  claim if succeeds {
    (after io.File.read_at(_, _, _) returned _ { io.File.stat called })
      and last io.File.stat returned found
      and found == old @stat
  }

  size = min(@remaining, chunk_size)
  @chunk.grow_to(size, 0)
  @chunk.truncate(size)
  got = @file.read_at(@stat.size - @remaining, edit @chunk)
  @remaining -= size
  if got != size or @file.stat() != @stat { fail @file.error(:changed) }
}

// Whether the reads so far show that two files have the same contents.
pub spec fn Source.is_twin_of(self, other: Source) -> Bool {
  every ours: List<u8> {
    every theirs: List<u8> {
      if @holds(ours) and other.holds(theirs) { ours == theirs }
    }
  }
}

pub fn Source.has_bytes_of(self, other: Source) -> Bool {
  claim never uses files except [files.read]
  claim if succeeds and result { @is_twin_of(other) }
  claim every contents: List<u8> {
    if succeeds and @holds(contents) and other.holds(contents) { result }
  }

  if @size != other.size { return false }
  var ours = @open(), theirs = other.open()
  while ours.remaining > 0 {
    invariant ours.is_of(self) and theirs.is_of(other) and ours.remaining == theirs.remaining
    invariant every first: List<u8> {
      every second: List<u8> {
        if @holds(first) and other.holds(second) {
          every at in 0..@size - ours.remaining { first[at] == second[at] }
        }
      }
    }

    ours.advance()
    theirs.advance()
    if ours.chunk != theirs.chunk { return false }
  }

  true
}
