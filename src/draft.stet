// The next session while it's being put together. Changes are made to copies of the directories
// that they pass through, and nothing is burned. A change that fails may be half made, so the
// draft has to be dropped.
import ./directory
import ./directory { Directory, Entry }
import ./failures { Damage, Refusal }
import ./location { Location }
import ./origin { Origin }
import ./redirections { Number }
import ./source { Item }
import ./volume { Volume }

pub unique type Draft {
  pub base: Volume,

  // Each of these was reached from the root, so the directories above it are here too.
  pub readonly directories: Map<Number, Directory> = Map(),
  pub readonly files: Map<Number, Origin> = Map(),
  pub readonly next_number: Number,

  // These directories were begun afresh, because their records can't be read.
  pub readonly rebuilt: Set<Number> = Set(),
}

pub fn Draft.new(take base: Volume) -> Draft {
  next_number = base.session.summary.table.count
  Draft { base, next_number }
}

fn Draft.load(edit self, number: Number) {
  if not @directories.has(number) { @directories[number] = @base.directory(number) }
}

fn Draft.entry_at(edit self, path: Location) -> Entry? {
  var entry = directory.root
  for depth, name in path.names {
    if entry.kind is :file { fail Refusal.not_directory(path.ancestor(depth).text()) }
    @load(entry.number)
    entry = try @directories[entry.number].get(name)
  }

  entry
}

pub fn Draft.has_file(edit self, path: Location) -> Bool {
  entry = @entry_at(path) catch Refusal(_) { return false }  // The path leads through a file.
  entry is some(found) and found.kind is :file
}

fn Draft.new_entry(edit self, kind: directory.Kind) -> Entry {
  number = @next_number
  @next_number += 1
  if kind is :directory { @directories[number] = Map() }
  Entry { kind, number }
}

// Gives an entry a path that `entry_at` has found to be free, and makes any directories above it.
fn Draft.link(edit self, path: Location, entry: Entry) {
  var parent = directory.root.number
  for name in path.names[..path.names.size - 1] {
    if not @directories[parent].has(name) {
      made = @new_entry(:directory)
      @directories[parent][name] = made
    }

    parent = @directories[parent][name].number
  }

  @directories[parent][path.names[path.names.size - 1]] = entry
}

// A folder's contents join those of a directory that's already there. A file that replaces another
// takes over its number, so no directory has to change.
fn Draft.put(edit self, items: [Item], top: Location, may_replace: Bool) {
  for item in items {
    path = top.joined(item.below)
    kind = item.kind()
    existing = @entry_at(path)
    if existing is some(found) and refusal_to_put(kind, found.kind, may_replace, path) is some(no) {
      fail no
    }

    entry = existing else @create(path, kind)
    if item.origin is some(file) { @files[entry.number] = file }
  }
}

fn refusal_to_put(
  kind: directory.Kind,
  over: directory.Kind,
  may_replace: Bool,
  path: Location,
) -> Refusal? {
  match (kind, over) {
    (:directory, :directory) => none
    (:directory, :file) => :not_directory(path.text())
    (:file, :directory) => :not_file(path.text())
    (:file, :file) => if may_replace { none } else { :exists(path.text()) }
  }
}

fn Draft.create(edit self, path: Location, kind: directory.Kind) -> Entry {
  entry = @new_entry(kind)
  @link(path, entry)
  entry
}

pub fn Draft.add(edit self, items: [Item], path: Location) { @put(items, path, may_replace: false) }

pub fn Draft.correct(edit self, items: [Item], path: Location) {
  if @entry_at(path) is none { fail Refusal.missing(path.text()) }
  @put(items, path, may_replace: true)
}

// Makes a path hold just these items. What stays keeps its number, so its directory needn't change.
pub fn Draft.mirror(edit self, items: [Item], top: Location) {
  kinds = Map.of(items, item => (item.below, item.kind()))

  // A folder comes before its contents, so any file that was in their way has gone by then.
  for item in items {
    if item.kind() is :file { continue }
    entry = @entry_at(top.joined(item.below)) else continue
    if entry.kind is :file { fail Refusal.not_directory(top.text()) }
    @load(entry.number) catch Damage(_) {
      @directories[entry.number] = Map()
      @rebuilt.add(entry.number)
    }

    prefix = if item.below.is_empty() { "" } else { "{item.below}/" }
    @directories[entry.number].retain((name, held) => kinds.get("{prefix}{name}") == held.kind)
  }

  @put(items, top, may_replace: true)
}

// Takes a name out of its directory. What it led to keeps its number, and stays on the disc.
fn Draft.unlink(edit self, path: Location) -> Entry {
  name = path.names.last() else fail Refusal.root_is_fixed
  entry = @entry_at(path) else fail Refusal.missing(path.text())
  parent = @entry_at(path.ancestor(path.names.size - 1)) else panic("it holds the entry")
  _ = @directories[parent.number].swap_remove(name)
  entry
}

pub fn Draft.remove(edit self, path: Location) { _ = @unlink(path) }

pub fn Draft.move(edit self, from: Location, to: Location) {
  if @entry_at(to) is not none { fail Refusal.exists(to.text()) }
  entry = @unlink(from)
  if to.is_within(from) { fail Refusal.into_itself(from.text()) }
  @link(to, entry)
}
