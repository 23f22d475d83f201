// The next session while it's being put together. Changes are made to copies of the directories
// that they pass through, and nothing is burned.
import ./directory
import ./directory { Directory, Entry }
import ./failures { Refusal }
import ./location { Location }
import ./redirections { Number }
import ./source { Item, Source }
import ./volume { Volume }

pub unique type Draft {
  pub base: Volume,

  // Each of these was reached from the root, so the directories above it are here too.
  pub readonly directories: Map<Number, Directory> = Map(),
  pub readonly files: Map<Number, Source> = Map(),
  pub readonly next_number: Number,
}

pub fn Draft.new(take base: Volume) -> Draft {
  next_number = base.session.summary.table.count
  Draft { base, next_number }
}

fn Draft.load(edit self, number: Number) {
  if not @directories.has(number) { @directories[number] = @base.directory(number) }
}

fn Draft.entry_at(edit self, path: Location) -> Entry? {
  var entry = directory.root
  for depth, name in path.names {
    if entry.kind is :file { fail Refusal.not_directory(path.ancestor(depth).text()) }
    @load(entry.number)
    entry = try @directories[entry.number].get(name)
  }

  entry
}

fn Draft.new_entry(edit self, kind: directory.Kind) -> Entry {
  number = @next_number
  @next_number += 1
  if kind is :directory { @directories[number] = Map() }
  Entry { kind, number }
}

// Gives an entry a path that `entry_at` has found to be free, and makes any directories above it.
fn Draft.link(edit self, path: Location, entry: Entry) {
  var parent = directory.root.number
  for name in path.names[..path.names.size - 1] {
    if not @directories[parent].has(name) {
      made = @new_entry(:directory)
      @directories[parent][name] = made
    }

    parent = @directories[parent][name].number
  }

  @directories[parent][path.names[path.names.size - 1]] = entry
}

// A folder's contents join those of a directory that's already there, but no file is replaced.
pub fn Draft.add(edit self, items: [Item], top: Location) {
  for item in items {
    path = top.joined(item.below)
    kind: directory.Kind = if item.source is none { :directory } else { :file }
    if @entry_at(path) is some(existing) {
      if existing.kind is :file or kind is :file { fail Refusal.exists(path.text()) }
      continue
    }

    entry = @new_entry(kind)
    @link(path, entry)
    if item.source is some(file) { @files[entry.number] = file }
  }
}
