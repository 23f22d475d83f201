// The next session while it's being put together. Changes are made to copies of the directories
// that they pass through, and nothing is burned. A change that fails may be half made, so the
// draft has to be dropped.
import io
import ./change { Change }
import ./directory
import ./directory { Directory, Entry }
import ./drive { Drive }
import ./failures { Damage, Refusal }
import ./location { Location }
import ./origin { Origin }
import ./redirections { Number }
import ./restores
import ./source { Item }
import ./volume { Volume }

pub unique type Draft {
  pub base: Volume,

  // Each of these was reached from the root, so the directories above it are here too.
  pub readonly directories: Map<Number, Directory> = Map(),
  pub readonly files: Map<Number, Origin> = Map(),
  pub readonly next_number: Number,

  // These directories were begun afresh, because their records can't be read.
  pub readonly rebuilt: Set<Number> = Set(),
}

pub fn Draft.new(take base: Volume) -> Draft {
  next_number = base.session.summary.table.count
  Draft { base, next_number }
}

// Makes the changes in order, starting from the disc's newest session.
pub fn Draft.of(take disc: Drive, changes: [Change]) -> Draft {
  image = disc.stat()
  (returned, restored) = restores.read_ahead(disc, changes)
  var draft = Draft.new(volume.newest(returned))
  for position, change in changes {
    match change {
      :add(from, to) => draft.add(source.scan(from.path(), image), to)
      :correct(from, to) => draft.correct(source.scan(from.path(), image), to)
      :move(from, to) => draft.move(from, to)
      :remove(path) => draft.remove(path)
      :mirror(from, to) => draft.mirror(source.scan_folder(from.path(), image), to)
      :restore(_, _, to) => draft.mirror(restored.items(position), to)
    }
  }

  draft
}

fn Draft.load(edit self, number: Number) {
  if not @directories.has(number) { @directories[number] = @base.directory(number) }
}

fn Draft.entry_at(edit self, path: Location) -> Entry? {
  var entry = directory.root
  for depth, name in path.names {
    if entry.kind is :file { fail Refusal.not_directory(path.ancestor(depth).text()) }
    @load(entry.number)
    entry = try @directories[entry.number].get(name)
  }

  entry
}

fn Draft.new_entry(edit self, kind: directory.Kind) -> Entry {
  number = @next_number
  @next_number += 1
  if kind is :directory { @directories[number] = Map() }
  Entry { kind, number }
}

// Gives an entry a path that `entry_at` has found to be free, and makes any directories above it.
fn Draft.link(edit self, path: Location, entry: Entry) {
  var parent = directory.root.number
  for name in path.names[..path.names.size - 1] {
    if not @directories[parent].has(name) {
      made = @new_entry(:directory)
      @directories[parent][name] = made
    }

    parent = @directories[parent][name].number
  }

  @directories[parent][path.names[path.names.size - 1]] = entry
}

// A folder's contents join those of a directory that's already there. A file that replaces another
// takes over its number, so no directory has to change.
fn Draft.put(edit self, items: [Item], top: Location, may_replace: Bool) {
  for item in items {
    path = top.joined(item.below)
    kind = item.kind()
    existing = @entry_at(path)
    if existing is some(found) and refusal_to_put(kind, found.kind, may_replace, path) is some(no) {
      fail no
    }

    entry = existing else @create(path, kind)
    if item.origin is some(file) { @files[entry.number] = file }
  }
}

fn refusal_to_put(
  kind: directory.Kind,
  over: directory.Kind,
  may_replace: Bool,
  path: Location,
) -> Refusal? {
  match (kind, over) {
    (:directory, :directory) => none
    (:directory, :file) => :not_directory(path.text())
    (:file, :directory) => :not_file(path.text())
    (:file, :file) => if may_replace { none } else { :exists(path.text()) }
  }
}

fn Draft.create(edit self, path: Location, kind: directory.Kind) -> Entry {
  entry = @new_entry(kind)
  @link(path, entry)
  entry
}

// Parses the path that something is going to, which can't end in a slash if that's a file. `kind`
// is asked only about such a path, since it may have to read the disc.
fn destination(written: Str, kind: fn() -> directory.Kind? fails Damage | io.Error) -> Location {
  if written.ends_with("/") and kind() == :file { fail Refusal.ends_in_slash(written) }
  location.parse(written)
}

pub fn Draft.add(edit self, items: [Item], to: Str) {
  @put(items, destination(to, () => items[0].kind()), may_replace: false)
}

fn Draft.correct(edit self, items: [Item], to: Str) {
  path = location.parse(to)
  if @entry_at(path) is none { fail Refusal.missing(path.text()) }
  @put(items, path, may_replace: true)
}

// Makes a path hold just these items. What stays keeps its number, so its directory needn't change.
fn Draft.mirror(edit self, items: [Item], to: Str) {
  top = destination(to, () => items[0].kind())
  kinds = Map.of(items, item => (item.below, item.kind()))

  // A folder comes before its contents, so any file that was in their way has gone by then.
  for item in items {
    if item.kind() is :file { continue }
    entry = @entry_at(top.joined(item.below)) else continue
    if entry.kind is :file { fail Refusal.not_directory(top.text()) }
    @load(entry.number) catch Damage(_) {
      @directories[entry.number] = Map()
      @rebuilt.add(entry.number)
    }

    prefix = if item.below.is_empty() { "" } else { "{item.below}/" }
    @directories[entry.number].retain((name, held) => kinds.get("{prefix}{name}") == held.kind)
  }

  @put(items, top, may_replace: true)
}

// Takes a name out of its directory. What it led to keeps its number, and stays on the disc.
fn Draft.unlink(edit self, path: Location) -> Entry {
  name = path.names.last() else fail Refusal.root_is_fixed
  entry = @entry_at(path) else fail Refusal.missing(path.text())
  parent = @entry_at(path.ancestor(path.names.size - 1)) else panic("it holds the entry")
  _ = @directories[parent.number].swap_remove(name)
  entry
}

fn Draft.remove(edit self, path: Str) { _ = @unlink(location.parse(path)) }

fn Draft.move(edit self, from: Str, to: Str) {
  old_path = location.parse(from)

  // If the old path leads nowhere, it's left to `unlink` to say why.
  new_path = destination(to, () => (@entry_at(old_path) catch Refusal(_) { none })?.kind)
  if @entry_at(new_path) is not none { fail Refusal.exists(new_path.text()) }
  entry = @unlink(old_path)
  if new_path.is_within(old_path) { fail Refusal.into_itself(old_path.text()) }
  @link(new_path, entry)
}
