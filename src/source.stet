// Files on the host that are to be burned.
import io
import ./failures { Refusal }
import ./volume { chunk_size }

// A session is planned from `stat`, so the file has to stay as it was until it's burned.
pub type Source { path: Path, stat: io.Stat }

// `below` is the path from the folder that was scanned, and "" for that folder or file itself.
// A folder has no source.
pub type Item { pub below: Text, pub source: Source? }

// Lists a file, or a folder and all that's in it. Whatever would stop a burn halfway is refused
// here, before any sector is spent. `disc` is the image that's being burned.
pub fn scan(path: Path, disc: io.Stat) -> List<Item> {
  top = io.stat(path) else fail io.error(path, :missing)
  var items: List<Item> = [item_for("", path, top, disc)]
  if top.kind is :folder {
    for entry in io.walk(path, _ => true) {
      items.push(item_for(entry.name, entry.path, entry.stat, disc))
    }
  }

  items
}

fn item_for(below: Str, path: Path, stat: io.Stat, disc: io.Stat) -> Item {
  if stat.kind is :folder { return Item { below, source: none } }
  if stat.kind is not :file { fail Refusal.special_file(io.error(path, :not_file).path) }
  file = io.open(path)
  if stat.is_same_file(disc) { fail Refusal.own_image(file.name) }

  // Some files, such as those in /proc, don't end where their size says.
  tail = file.read_exact(max(stat.size - 1, 0), min(stat.size, 1))
  if tail is none or file.read_exact(stat.size, 1) is not none { fail file.error(:changed) }
  Item { below, source: Source { path, stat } }
}

pub fn Source.size(self) -> Int { @stat.size }

// Passes on the contents in pieces of `chunk_size`. It fails if the file has changed since the
// scan.
pub fn Source.each_chunk<E>(self, f: fn([u8]) fails E | io.Error) {
  file = io.open(@path)
  var buffer = List.filled(min(@size(), chunk_size), u8(0))
  for at in 0..@size() by chunk_size {
    size = min(@size() - at, chunk_size)
    if file.read_at(at, edit buffer[..size]) != size { fail file.error(:changed) }
    f(buffer[..size])
  }

  if file.stat() != @stat { fail file.error(:changed) }
}
