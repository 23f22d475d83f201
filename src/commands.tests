// Compares the commands with a model that keeps a whole copy of each session, as a flat map from
// paths to contents. It knows nothing of sectors, numbers or tables.
import random
import system { FakeDisk, FakeStdout }
import ./directory
import ./tests/fixtures { on_host, previewed, printed, spend_numbers }

with Fs, Disk, FileInfo, FileControl = FakeDisk.new(), Console, Stdout = FakeStdout.new()

pub type Contents = file(Text) | folder

// `was` is its path in the session before, or none if it's new.
pub data Node { contents: Contents, was: Text? = none }
pub type Tree = Map<Text, Node>

// The host's files. Some have the same size or the same bytes, and one takes more than a sector.
// The two issues have a file where the other has a folder.
fn host() -> Tree {
  files: List<(Text, Contents)> = [
    ("empty", :file("")),
    ("red", :file("1d red")),
    ("tan", :file("1d tan")),
    ("sheet", :file("sheet".repeat(900))),
    ("issue", :folder),
    ("issue/a", :file("1d red")),
    ("issue/b", :folder),
    ("issue/b/a", :file("proof")),
    ("reissue", :folder),
    ("reissue/a", :folder),
    ("reissue/a/a", :file("essay")),
    ("reissue/a/b", :file("essay")),
    ("reissue/b", :file("1d tan")),
    ("reissue/c", :folder),
  ]

  Map.of(files, ((path, contents)) => (path, Node { contents }))
}

// Returns the rest of a path that's at or below `top`. The root's path is "".
fn path_below(top: Str, path: Str) -> Text? {
  if path == top { "" } else if top == "" { path } else { try path.strip_prefix("{top}/") }
}

// Returns what's at or below `from`, as it would be at `to`.
fn rebased(tree: Tree, from: Str, to: Str) -> List<(Text, Node)> {
  tree.filter_map((path, node) => {
    rest = try path_below(from, path)
    (if to == "" or rest == "" { to + rest } else { "{to}/{rest}" }, copy node)
  })
}

// Returns none if the change is refused.
fn with_nodes(take tree: Tree, nodes: [(Text, Node)], may_replace: Bool) -> Tree? {
  for (path, node) in nodes {
    for at, byte in path.bytes {
      if byte != '/' { continue }
      above = tree.get_or_insert(path[..at], Node { contents: :folder })
      if above.contents is not :folder { return none }
    }

    if edit tree.get(path) is some(had) {
      is_folder = had.contents is :folder
      if is_folder != (node.contents is :folder) or not (is_folder or may_replace) { return none }
      had.contents = node.contents
    } else {
      tree[path] = node
    }
  }

  tree
}

fn without(take tree: Tree, gone: Str) -> Tree? {
  if not tree.has(gone) { return none }
  tree.retain((path, _) => not "{path}/".starts_with("{gone}/"))
  tree
}

const here: Path = "."

// The model's path for the root is empty, but a change's can't be.
fn written(path: Str) -> Text {
  if path.is_empty() { "/" } else { path }
}

// Makes up a change, and returns it with the model's outcome.
fn random_change(edit rng: random.Rng, tree: Tree, history: [Tree]) -> (Change, Tree?) {
  sources: List<Text> = ["empty", "red", "tan", "sheet", "issue", "issue/b", "reissue"]
  from = sources[rng.below(sources.size)]
  anywhere = List.filled_by(1 + rng.below(3), _ => ["a", "b", "c"][rng.below(3)]).join("/")
  known = tree.keys().get(rng.below(tree.size + 1)) else "c/c"
  target = [anywhere, known, known, ""][rng.below(4)]

  // A slash may end any path, except the one that a file is added at or moved to.
  end = if rng.below(4) == 0 { "/" } else { "" }
  match rng.below(10) {
    0 | 1 => {
      outcome = with_nodes(tree, rebased(host(), from, anywhere), false)
      is_refused = end == "/" and host()[from].contents is :file(_)
      (:add(on_host(from), anywhere + end), if is_refused { none } else { outcome })
    }
    2 | 3 => {
      outcome = with_nodes(tree, rebased(host(), from, known), true)
      (:correct(on_host(from), known + end), if tree.has(known) { outcome } else { none })
    }
    4 => {
      outcome = moved(tree, known, anywhere)
      is_refused = end == "/" and tree.get(known)?.contents is some(:file(_))
      (:move(known, anywhere + end), if is_refused { none } else { outcome })
    }
    5 => (:remove(known + end), without(tree, known))
    6 | 7 => {
      number = 1 + rng.below(history.size + 1)
      var then =
        copy (history.get(number - 1) else return (:restore(number, "/", written(target)), none))
      then[""] = Node { contents: :folder }
      had = if rng.below(3) == 0 { target } else { then.keys()[rng.below(then.size)] }
      nodes = rebased(then, had, target).map(((path, node)) => (path, Node { ..node, was: none }))
      is_refused =
        not then.has(had) or (then[had].contents is :file(_) and (end == "/" or target == ""))
      outcome = mirrored(tree, nodes, target)
      (
        :restore(number, written(had), written(target + end)),
        if is_refused { none } else { outcome },
      )
    }
    else => {
      outcome = mirrored(tree, rebased(host(), from, target), target)
      (
        :mirror(on_host(from), written(target + end)),
        if host()[from].contents is :folder { outcome } else { none },
      )
    }
  }
}

// What's below `top` goes, unless the nodes have one of its kind at its path.
fn mirrored(take tree: Tree, nodes: [(Text, Node)], top: Str) -> Tree? {
  tree.retain((path, had) => {
    path == top or path_below(top, path) is none or nodes.any(((wanted, node)) => {
      wanted == path and (node.contents is :folder) == (had.contents is :folder)
    })
  })

  with_nodes(tree, nodes.filter(((path, _)) => path != ""), true)
}

fn moved(tree: Tree, from: Str, to: Str) -> Tree? {
  if tree.has(to) or to.starts_with("{from}/") { return none }
  with_nodes(try without(tree, from), rebased(tree, from, to), false)
}

// Returns the tree as the next session finds it.
fn settled(tree: Tree) -> Tree {
  Map.of(tree.keys(), path => (path, Node { contents: tree[path].contents, was: path }))
}

// Returns a directory's own names, each with where it was before. The root's path is "".
fn names_in(tree: Tree, folder: Str) -> Map<Text, Text?> {
  var names = Map<Text, Text?>()
  for path, node in tree {
    (above, name) = path.cut_last('/')
    if folder == if name is none { "" } else { above } { names[name else path] = node.was }
  }

  names
}

// Returns what a session has to burn: what's new, the files whose contents differ, and the
// directories whose own names do.
fn changed_paths(before: Tree, after: Tree) -> Set<Text> {
  var changed = Set<Text>()
  if names_in(after, "") != names_in(before, "") { changed.add("") }
  for path, node in after {
    is_same = node.was is some(was)
      and node.contents == before[was].contents
      and names_in(after, path) == names_in(before, was)
    if not is_same { changed.add(path) }
  }

  changed
}

fn texts_in(tree: Tree) -> List<Text> {
  tree.filter_map((_, node) => if node.contents is :file(text) { copy text } else { none })
}

// Returns the sectors for one copy of each file that no complete session has had.
fn data_sectors(history: [Tree], next: Tree) -> Int {
  unburned = Set.of(texts_in(next)).difference(Set.of(history.flat_map(texts_in)))
  unburned.keys().sum(text => text.size.ceil_div(4080))
}

// Returns the bytes in the pages that lead to these numbers, in a table that has `count` of them.
fn page_bytes(numbers: [Int], count: Int) -> Int {
  if count == 1 { return 0 }
  pages = Set.of(numbers.map(number => number / 64)).keys()
  pages.sum(page => 12 * min(count - 64 * page, 64)) + page_bytes(pages, count.ceil_div(64))
}

// Returns the bytes that some sectors hold, without the zeros at the end.
fn bytes_in(first: Int, count: Int) -> Int {
  var payloads = List<u8>()
  for address in first..first + count {
    payloads.extend(Fs.files["disc"][address * 4096..][..4080])
  }

  (payloads.find_last_where(byte => byte != 0) else -1) + 1
}

// Checks that the newest session redirects just these paths, and holds no byte that they don't
// need. `spares` counts its own, and any that it repeats.
fn expect_only_burned(changed: Set<Text>, data: Int, spares: Int) {
  var now = open_volume("disc", none)
  var disc = drive.open_to_read("disc")
  previous = session.numbered(edit disc, now.session.number - 1)
  var earlier = Volume.new(disc, previous)
  session.Summary { usage, table: revised, .. } = now.session.summary
  known = earlier.session.summary.table.count

  var redirected = Set<Text>(), directory_bytes = 0
  var numbers = List.filled_by(revised.count - known, i => known + i)
  for Found { path, entry, .. } in now.walk(0) + [Found { path: "", entry: directory.root }] {
    place = now.span_of(entry.number)
    if entry.number < known and place == earlier.span_of(entry.number) { continue }
    redirected.add(path)
    numbers.push(entry.number)
    if entry.kind is :directory { directory_bytes += place.size }
  }

  expect redirected == changed
  pages = page_bytes(numbers, revised.count)
  expect usage == session.Usage {
    data,
    directories: directory_bytes.ceil_div(4080),
    table: pages.ceil_div(4080) + spares + 1,
  }

  // Small records share a sector, so count their bytes too. The top page comes last.
  table_at = now.session.closing - 1 - pages.ceil_div(4080)
  expect bytes_in(table_at - usage.directories, usage.directories) == directory_bytes
  expect revised.top.at + revised.top.size == table_at * 4080 + pages
}

pub fn read_back(number: BurnedNumber?) -> Tree {
  list("disc", "/", number)
  var tree = Map<Text, Node>()
  for line in printed().lines() {
    if line[12..].strip_suffix("/") is some(path) {
      tree[path] = Node { contents: :folder, was: path }
    } else {
      cat("disc", line[12..], number)
      tree[line[12..]] = Node { contents: :file(printed()), was: line[12..] }
    }
  }

  tree
}

// Returns each path as `list` writes it, in its order.
fn listed(tree: Tree) -> List<Text> {
  tree.keys().sorted_by(path => path.split('/').map(name => copy name)).map(path => {
    if tree[path].contents is :folder { "{path}/" } else { path }
  })
}

// Checks that --list puts just the differences between these trees before the usual lines.
fn expect_listed(changes: [Change], before: Tree, after: Tree) {
  (had, has) = (listed(before), listed(after))
  changed =
    has.filter(path => had.has(path) and before.get(path)?.contents != after.get(path)?.contents)
  lines = had.filter(path => not has.has(path)).map(path => "removed {path}\n")
    + has.filter(path => not had.has(path)).map(path => "added {path}\n")
    + changed.map(path => "changed {path}\n")

  preview("disc", changes) catch Refusal(:no_room(_, _)) {}
  usual = printed()
  preview("disc", changes, lists_paths: true) catch Refusal(:no_room(_, _)) {}
  expect printed() == lines.join("") + usual
}

test "every session holds just what changed, and reads as the model says ever after" (seed: u32) {
  set_time_limit(120s)
  for path, node in host() {
    match node.contents {
      :file(text) => Fs.files[path] = copy text.bytes
      :folder => io.Folder.open_to_edit(here).make_folders(path)
    }
  }

  var rng = random.new(seed), history = List<Tree>(), lacks_closing = false
  capacity = 10 + rng.below(130)
  drive.create("disc", capacity)
  for round in 0..30 {
    newest = history.last() else Map<Text, Node>()
    var changes = if rng.below(3) == 0 { spend_numbers() } else { List<Change>() }
    var outcome: Tree? = copy newest
    for _ in 0..1 + rng.below(3) {
      (change, next) = random_change(edit rng, outcome else break, history)
      changes.push(change)
      outcome = next
    }

    before = copy Fs.files["disc"]
    used = before.size.ceil_div(4096)
    needed = if outcome is none { 0 } else { previewed(changes) }
    if outcome is some(next) { expect_listed(changes, newest, next) }
    if outcome is some(expected) and used + needed <= capacity {
      burn("disc", changes)
      _ = printed()
      expect Fs.files["disc"].starts_with(before)
      expect Fs.files["disc"].size.ceil_div(4096) == used + needed
      changed = changed_paths(newest, expected)
      expect (needed == 0) == changed.is_empty()
      if needed == 0 {
        expect expected == newest
      } else {
        data = data_sectors(history, expected)
        expect_only_burned(changed, data, spares: if lacks_closing { 2 } else { 1 })

        // It may never have finished. It counts if no more than its last sector is missing.
        lost = if rng.below(5) == 0 { 1 + rng.below(needed * 4096) } else { 0 }
        Fs.files["disc"].truncate((used + needed) * 4096 - lost)
        if lost <= 4096 { history.push(settled(expected)) }

        // If none of its own sectors is whole, the disc ends as it did.
        own = if lacks_closing { needed - 1 } else { needed }
        if lost <= (own - 1) * 4096 { lacks_closing = 0 < lost <= 4096 }
      }
    } else {
      expect burn("disc", changes) fails Refusal(_)
      expect Fs.files["disc"] == before
    }

    expect read_back(none) == (history.last() else Map<Text, Node>())

    // A backup keeps up with all of it.
    if round % 3 == 2 {
      copied = copy Fs.files["disc"]
      back_up("disc", "vault")
      _ = printed()
      expect Fs.files["disc"] == copied and Fs.files["vault"] == copied
    }
  }

  for index, expected in history { expect read_back(index + 1) == expected }
}
