// Compares the commands with a model that keeps a whole copy of each session, as a flat map from
// paths to contents. It knows nothing of sectors, numbers or tables.
import file_details
import random
import system { FakeDisk, FakeStdout }
import ./directory
import ./failures { Interrupted }
import ./sector
import ./tests/faults { damage_sector, fail_again, fail_at }
import ./tests/fixtures { extracted_files, on_host, previewed, printed, spend_numbers }

with Fs, Disk, FileInfo, FileControl = FakeDisk.new(), Console, Stdout = FakeStdout.new()

type Contents = file(Text) | folder

// `was` is its path in the session before, or none if it's new.
data Node { contents: Contents, was: Text? = none }
type Tree = Map<Text, Node>

// The host's files. Some have the same size or the same bytes, and one takes more than a sector.
// The two issues have a file where the other has a folder.
fn host() -> Tree {
  files: List<(Text, Contents)> = [
    ("empty", :file("")),
    ("red", :file("1d red")),
    ("tan", :file("1d tan")),
    ("sheet", :file("sheet".repeat(900))),
    ("issue", :folder),
    ("issue/a", :file("1d red")),
    ("issue/b", :folder),
    ("issue/b/a", :file("proof")),
    ("reissue", :folder),
    ("reissue/a", :folder),
    ("reissue/a/a", :file("essay")),
    ("reissue/a/b", :file("essay")),
    ("reissue/b", :file("1d tan")),
    ("reissue/c", :folder),
  ]

  Map.of(files, ((path, contents)) => (path, Node { contents }))
}

// Returns the rest of a path that's at or below `top`. The root's path is "".
fn path_below(top: Str, path: Str) -> Text? {
  if path == top { "" } else if top == "" { path } else { try path.strip_prefix("{top}/") }
}

// Returns what's at or below `from`, as it would be at `to`.
fn rebased(tree: Tree, from: Str, to: Str) -> List<(Text, Node)> {
  tree.filter_map((path, node) => {
    rest = try path_below(from, path)
    (if to == "" or rest == "" { to + rest } else { "{to}/{rest}" }, copy node)
  })
}

// Returns none if the change is refused.
fn with_nodes(take tree: Tree, nodes: [(Text, Node)], may_replace: Bool) -> Tree? {
  for (path, node) in nodes {
    for at, byte in path.bytes {
      if byte != '/' { continue }
      above = tree.get_or_insert(path[..at], Node { contents: :folder })
      if above.contents is not :folder { return none }
    }

    if edit tree.get(path) is some(had) {
      is_folder = had.contents is :folder
      if is_folder != (node.contents is :folder) or not (is_folder or may_replace) { return none }
      had.contents = node.contents
    } else {
      tree[path] = node
    }
  }

  tree
}

fn without(take tree: Tree, gone: Str) -> Tree? {
  if not tree.has(gone) { return none }
  tree.retain((path, _) => not "{path}/".starts_with("{gone}/"))
  tree
}

const here: Path = "."

// The model's path for the root is empty, but a change's can't be.
fn written(path: Str) -> Text {
  if path.is_empty() { "/" } else { path }
}

// Makes up a change, and returns it with the model's outcome.
fn random_change(edit rng: random.Rng, tree: Tree, history: [Tree]) -> (Change, Tree?) {
  sources: List<Text> = ["empty", "red", "tan", "sheet", "issue", "issue/b", "reissue"]
  from = sources[rng.below(sources.size)]
  anywhere = List.filled_by(1 + rng.below(3), _ => ["a", "b", "c"][rng.below(3)]).join("/")
  known = tree.keys().get(rng.below(tree.size + 1)) else "c/c"
  target = [anywhere, known, known, ""][rng.below(4)]

  // A slash may end any path, except the one that a file is added at or moved to.
  end = if rng.below(4) == 0 { "/" } else { "" }
  match rng.below(10) {
    0 | 1 => {
      outcome = with_nodes(tree, rebased(host(), from, anywhere), false)
      is_refused = end == "/" and host()[from].contents is :file(_)
      (:add(on_host(from), anywhere + end), if is_refused { none } else { outcome })
    }
    2 | 3 => {
      outcome = with_nodes(tree, rebased(host(), from, known), true)
      (:correct(on_host(from), known + end), if tree.has(known) { outcome } else { none })
    }
    4 => {
      outcome = moved(tree, known, anywhere)
      is_refused = end == "/" and tree.get(known)?.contents is some(:file(_))
      (:move(known, anywhere + end), if is_refused { none } else { outcome })
    }
    5 => (:remove(known + end), without(tree, known))
    6 | 7 => {
      number = 1 + rng.below(history.size + 1)
      var then =
        copy (history.get(number - 1) else return (:restore(number, "/", written(target)), none))
      then[""] = Node { contents: :folder }
      had = if rng.below(3) == 0 { target } else { then.keys()[rng.below(then.size)] }
      nodes = rebased(then, had, target).map(((path, node)) => (path, Node { ..node, was: none }))
      is_refused =
        not then.has(had) or (then[had].contents is :file(_) and (end == "/" or target == ""))
      outcome = mirrored(tree, nodes, target)
      (
        :restore(number, written(had), written(target + end)),
        if is_refused { none } else { outcome },
      )
    }
    else => {
      outcome = mirrored(tree, rebased(host(), from, target), target)
      (
        :mirror(on_host(from), written(target + end)),
        if host()[from].contents is :folder { outcome } else { none },
      )
    }
  }
}

// What's below `top` goes, unless the nodes have one of its kind at its path.
fn mirrored(take tree: Tree, nodes: [(Text, Node)], top: Str) -> Tree? {
  tree.retain((path, had) => {
    path == top or path_below(top, path) is none or nodes.any(((wanted, node)) => {
      wanted == path and (node.contents is :folder) == (had.contents is :folder)
    })
  })

  with_nodes(tree, nodes.filter(((path, _)) => path != ""), true)
}

fn moved(tree: Tree, from: Str, to: Str) -> Tree? {
  if tree.has(to) or to.starts_with("{from}/") { return none }
  with_nodes(try without(tree, from), rebased(tree, from, to), false)
}

// Returns the tree as the next session finds it.
fn settled(tree: Tree) -> Tree {
  Map.of(tree.keys(), path => (path, Node { contents: tree[path].contents, was: path }))
}

// Returns a directory's own names, each with where it was before. The root's path is "".
fn names_in(tree: Tree, folder: Str) -> Map<Text, Text?> {
  var names = Map<Text, Text?>()
  for path, node in tree {
    (above, name) = path.cut_last('/')
    if folder == if name is none { "" } else { above } { names[name else path] = node.was }
  }

  names
}

// Returns what a session has to burn: what's new, the files whose contents differ, and the
// directories whose own names do.
fn changed_paths(before: Tree, after: Tree) -> Set<Text> {
  var changed = Set<Text>()
  if names_in(after, "") != names_in(before, "") { changed.add("") }
  for path, node in after {
    is_same = node.was is some(was)
      and node.contents == before[was].contents
      and names_in(after, path) == names_in(before, was)
    if not is_same { changed.add(path) }
  }

  changed
}

fn texts_in(tree: Tree) -> List<Text> {
  tree.filter_map((_, node) => if node.contents is :file(text) { copy text } else { none })
}

// Returns the sectors for one copy of each file that no complete session has had.
fn data_sectors(history: [Tree], next: Tree) -> Int {
  unburned = Set.of(texts_in(next)).difference(Set.of(history.flat_map(texts_in)))
  unburned.keys().sum(text => text.size.ceil_div(4080))
}

// Returns the bytes in the pages that lead to these numbers, in a table that has `count` of them.
fn page_bytes(numbers: [Int], count: Int) -> Int {
  if count == 1 { return 0 }
  pages = Set.of(numbers.map(number => number / 64)).keys()
  pages.sum(page => 12 * min(count - 64 * page, 64)) + page_bytes(pages, count.ceil_div(64))
}

// Returns the bytes that some sectors hold, without the zeros at the end.
fn bytes_in(first: Int, count: Int) -> Int {
  var payloads = List<u8>()
  for address in first..first + count {
    payloads.extend(Fs.files["disc"][address * 4096..][..4080])
  }

  (payloads.find_last_where(byte => byte != 0) else -1) + 1
}

// Checks that the newest session redirects just these paths, and holds no byte that they don't
// need. `spares` counts its own, and any that it repeats.
fn expect_only_burned(changed: Set<Text>, data: Int, spares: Int) {
  var now = open_volume("disc", none)
  var disc = drive.open_to_read("disc")
  previous = session.numbered(edit disc, now.session.number - 1)
  var earlier = Volume.new(disc, previous)
  session.Summary { usage, table: revised, .. } = now.session.summary
  known = earlier.session.summary.table.count

  var redirected = Set<Text>(), directory_bytes = 0
  var numbers = List.filled_by(revised.count - known, i => known + i)
  for Found { path, entry, .. } in now.walk(0) + [Found { path: "", entry: directory.root }] {
    place = now.span_of(entry.number)
    if entry.number < known and place == earlier.span_of(entry.number) { continue }
    redirected.add(path)
    numbers.push(entry.number)
    if entry.kind is :directory { directory_bytes += place.size }
  }

  expect redirected == changed
  pages = page_bytes(numbers, revised.count)
  expect usage == session.Usage {
    data,
    directories: directory_bytes.ceil_div(4080),
    table: pages.ceil_div(4080) + spares + 1,
  }

  // Small records share a sector, so count their bytes too. The top page comes last.
  table_at = now.session.closing - 1 - pages.ceil_div(4080)
  expect bytes_in(table_at - usage.directories, usage.directories) == directory_bytes
  expect revised.top.at + revised.top.size == table_at * 4080 + pages
}

fn read_back(number: BurnedNumber?) -> Tree {
  list("disc", "/", number)
  var tree = Map<Text, Node>()
  for line in printed().lines() {
    if line[12..].strip_suffix("/") is some(path) {
      tree[path] = Node { contents: :folder, was: path }
    } else {
      cat("disc", line[12..], number)
      tree[line[12..]] = Node { contents: :file(printed()), was: line[12..] }
    }
  }

  tree
}

// Returns each path as `list` writes it, in its order.
fn listed(tree: Tree) -> List<Text> {
  tree.keys().sorted_by(path => path.split('/').map(name => copy name)).map(path => {
    if tree[path].contents is :folder { "{path}/" } else { path }
  })
}

// Checks that --list puts just the differences between these trees before the usual lines.
fn expect_listed(changes: [Change], before: Tree, after: Tree) {
  (had, has) = (listed(before), listed(after))
  changed =
    has.filter(path => had.has(path) and before.get(path)?.contents != after.get(path)?.contents)
  lines = had.filter(path => not has.has(path)).map(path => "removed {path}\n")
    + has.filter(path => not had.has(path)).map(path => "added {path}\n")
    + changed.map(path => "changed {path}\n")

  preview("disc", changes) catch Refusal(:no_room(_, _)) {}
  usual = printed()
  preview("disc", changes, lists_paths: true) catch Refusal(:no_room(_, _)) {}
  expect printed() == lines.join("") + usual
}

test "every session holds just what changed, and reads as the model says ever after" (seed: u32) {
  set_time_limit(120s)
  for path, node in host() {
    match node.contents {
      :file(text) => Fs.files[path] = copy text.bytes
      :folder => io.Folder.open_to_edit(here).make_folders(path)
    }
  }

  var rng = random.new(seed), history = List<Tree>(), lacks_closing = false
  capacity = 10 + rng.below(130)
  drive.create("disc", capacity)
  for round in 0..30 {
    newest = history.last() else Map<Text, Node>()
    var changes = if rng.below(3) == 0 { spend_numbers() } else { List<Change>() }
    var outcome: Tree? = copy newest
    for _ in 0..1 + rng.below(3) {
      (change, next) = random_change(edit rng, outcome else break, history)
      changes.push(change)
      outcome = next
    }

    before = copy Fs.files["disc"]
    used = before.size.ceil_div(4096)
    needed = if outcome is none { 0 } else { previewed(changes) }
    if outcome is some(next) { expect_listed(changes, newest, next) }
    if outcome is some(expected) and used + needed <= capacity {
      burn("disc", changes)
      _ = printed()
      expect Fs.files["disc"].starts_with(before)
      expect Fs.files["disc"].size.ceil_div(4096) == used + needed
      changed = changed_paths(newest, expected)
      expect (needed == 0) == changed.is_empty()
      if needed == 0 {
        expect expected == newest
      } else {
        data = data_sectors(history, expected)
        expect_only_burned(changed, data, spares: if lacks_closing { 2 } else { 1 })

        // It may never have finished. It counts if no more than its last sector is missing.
        lost = if rng.below(5) == 0 { 1 + rng.below(needed * 4096) } else { 0 }
        Fs.files["disc"].truncate((used + needed) * 4096 - lost)
        if lost <= 4096 { history.push(settled(expected)) }

        // If none of its own sectors is whole, the disc ends as it did.
        own = if lacks_closing { needed - 1 } else { needed }
        if lost <= (own - 1) * 4096 { lacks_closing = 0 < lost <= 4096 }
      }
    } else {
      expect burn("disc", changes) fails Refusal(_)
      expect Fs.files["disc"] == before
    }

    expect read_back(none) == (history.last() else Map<Text, Node>())

    // A backup keeps up with all of it.
    if round % 3 == 2 {
      copied = copy Fs.files["disc"]
      back_up("disc", "vault")
      _ = printed()
      expect Fs.files["disc"] == copied and Fs.files["vault"] == copied
    }
  }

  for index, expected in history { expect read_back(index + 1) == expected }
}

// Burns files whose directories and pages are spread over many sectors, and returns their paths.
// Each holds its own path.
fn burn_scattered() -> List<Text> {
  paths: List<Text> = ["a/a/a", "a/b", "b/a", "c", "a/a/b", "b/b/a", "d/a"]
  drive.create("disc", 50)
  for path in paths {
    Fs.files["red"] = copy path.bytes
    burn("disc", spend_numbers() + [Change.add(on_host("red"), path)])
  }

  _ = printed()
  paths
}

fn is_readable(path: Str) -> Bool {
  cat("disc", path, none) catch Damage(_) { return false }
  expect printed() == path
  true
}

// These are all the sectors of those sessions but the last.
type Scattered = Int where 1 <= it < 35

test "whatever is damaged, each file that can be read is listed and extracted" (
  addresses: [Scattered?; 3],
) {
  paths = burn_scattered()
  expect Fs.files["disc"].size == 36 * sector.size
  for address in Set.of(addresses.filter_map(address => address)) {
    damage_sector(edit Fs.files["disc"], address, offset: 4000)
  }

  readable = paths.filter(path => is_readable(path))
  var is_whole = true
  extract("disc", "out", "/", none) catch _ { is_whole = false }
  expect is_whole == (readable == paths)
  for path in paths {
    expect Fs.files.get("out/{path}") == if readable.has(path) { path.bytes } else { none }
  }

  // A listing doesn't read the files, so it can have more.
  var is_listed = true
  list("disc", "/", none) catch _ { is_listed = false }
  listed = printed().lines().map(line => line[12..])
  expect readable.all(path => listed.has(path))
  expect is_listed == paths.all(path => listed.has(path))
}

test "a session keeps its files if the host drops the sector that ended the one before" {
  set_time_limit(120s)
  for index in 0..200 { Fs.files["art/{index}"] = copy "{index}".bytes }
  drive.create("disc", 300)

  // An ending's sync fails, and so does the write that would withdraw it.
  fail_at(each(:spare_sync, :closing_sync))
  fail_again()
  expect burn("disc", [:add(on_host("art"), "/")]) fails Interrupted { may_be_complete: true, .. }

  Fs.files["more"] = copy "more".bytes
  burn("disc", [:add(on_host("more"), "more")])
  expect printed().starts_with("session 2 took") and Disk.has_lost_writes()
  Disk.drop_cache()
  extract("disc", "out", "/", none)
  for name in List.filled_by(200, index => "{index}") + ["more"] {
    expect Fs.files.get("out/{name}") == name.bytes
  }
}

// Returns all that `sessions`, `list`, `cat` and `extract` say of each session, and the number that
// the next would have.
fn answers() -> (Text, List<Tree>, Text) {
  Console.out.clear()
  sessions("disc")
  listing = printed()
  var trees = List<Tree>()
  for row in 0..listing.lines().size {
    number: BurnedNumber? = if row == 0 { none } else { row }
    tree = read_back(number)
    extract("disc", "out", "/", number)
    for path, node in tree {
      if node.contents is :file(text) { expect Fs.files.get("out/{path}") == text.bytes }
    }

    io.remove_tree("out")
    trees.push(tree)
  }

  preview("disc", [:add(on_host("red"), "next")])
  (listing, trees, printed().cut_text(" needs").0)
}

// A burn that adds or corrects a file. It's cut short if it has `lost_bytes`.
data Step { corrects: Bool, lost_bytes: LostBytes? }
type LostBytes = Int where 1 <= it <= 8192

test "losing either of a burned session's last two sectors changes no answer" (steps: [Step; 4]) {
  set_time_limit(120s)
  drive.create("disc", 100)
  var ends = List<Int>()
  for index, step in steps {
    Fs.files["red"] = copy "{index}d red".bytes
    Console.out.clear()
    change: Change = match read_back(none).keys().first() {
      some(path) if step.corrects => :correct(on_host("red"), path)
      else => :add(on_host("red"), "{index}")
    }

    burn("disc", spend_numbers() + [change])
    match step.lost_bytes {
      some(lost) => Fs.files["disc"].truncate(Fs.files["disc"].size - lost)
      none => ends.push(Fs.files["disc"].size)
    }
  }

  whole = copy Fs.files["disc"]
  expected = answers()
  for end in ends {
    for at in [end - 2 * sector.size, end - sector.size] {
      Fs.files["disc"] = whole
      Fs.files["disc"][at..at + sector.size].fill(0)
      expect answers() == expected
    }
  }

  if ends.has(whole.size) {
    Fs.files["disc"] = copy whole[..whole.size - sector.size]
    expect answers() == expected
  }
}

type Job = extraction | backup(Path)

// Returns the files that a job makes for a while, which a kill would leave behind.
fn temporary_files(job: Job) -> List<Text> {
  var passing = Set<Text>()
  for killed_at in 0..12 {
    with Fs, Disk, FileInfo, FileControl = Disk.at_snapshot() {
      Fs.snapshot_at = killed_at
      match job {
        :extraction => extract("disc", "out", "/", none)
        :backup(vault) => back_up("disc", vault)
      }

      passing.extend(Disk.at_snapshot().files.keys().filter(path => not Fs.files.has(path)))
    }
  }

  expect not passing.is_empty()
  passing.keys()
}

test "whatever names an extraction uses for itself, files of those names are extracted too" {
  set_time_limit(120s)
  drive.create("disc", 1000)
  var paths = List<Text>(), added: List<Text> = ["x", "b/x", "x".repeat(255)]

  // Each round adds the names that the last one used.
  for _ in 0..3 {
    for path in added.filter(path => not paths.has(path)) {
      Fs.files["red"] = copy path.bytes
      burn("disc", [:add(on_host("red"), path)])
      paths.push(path)
    }

    extract("disc", "out", "/", none)
    expect extracted_files() == paths.map(path => (path, copy path.bytes)).sorted()
    io.remove_tree("out")
    added = temporary_files(:extraction).map(path => copy path.trim_prefix("out/"))
  }
}

type Alias = itself | link | hard_link | other_case

test "whatever names a copy uses for itself, a disc of one of those names stays as it was" {
  Fs.files["red"] = copy "1d red".bytes
  drive.create("disc", 20)
  burn("disc", [:add(on_host("red"), "a")])
  whole = copy Fs.files["disc"]
  vault = here.inside(each("vault", "v".repeat(255))) else panic("it has no dots")
  names = temporary_files(:backup(vault))

  alias = each(Alias.all)
  Fs.ignores_case = alias is :other_case
  for name in names {
    file = here.inside(if alias is :other_case { name.upper_ascii() } else { name })
      else panic("it's a name")
    if alias is :hard_link {
      file_details.make_hard_link("disc", file)
    } else {
      io.rename("disc", file)
    }

    if alias is :link {
      file_details.make_symlink_below(io.Folder.open_to_edit(here), "disc", name)
    }

    disc: Path = if alias is :link { "disc" } else { file }
    back_up(disc, vault) catch Refusal(_) {}
    expect io.exists(disc) and io.read(disc) == whole
  }
}

// Changes one byte of a sector and mends its checksum, as the maker of a hostile image could.
fn forge(address: Int, at: Int, byte: u8) {
  var raw = copy Fs.files["disc"][address * sector.size..(address + 1) * sector.size]
  kind = sector.tag_of(raw, address)?.kind else panic("it was just burned")
  raw[at] = byte
  tag = sector.Tag { kind, session: raw.load_le32(4080), previous: raw.load_le32(4084) }
  sector.seal(edit raw, address, tag)
  Fs.files["disc"][address * sector.size..(address + 1) * sector.size].copy_from(raw)
}

test "no image makes a command panic or rewrite a sector" {
  Fs.files["red"] = copy "1d red".bytes
  Fs.files["art/tan"] = copy "1d tan".bytes
  drive.create("disc", 40)
  burn("disc", [:add(on_host("red"), "a/b"), :add(on_host("art/tan"), "c")])
  burn("disc", [:move("c", "a/d")])

  // These are the bytes in use: the directories, and then the table, its summary and its tag.
  // The spare is read only if the closing sector is lost.
  (address, at) = each(
    List.filled_by(16, i => (7, i))
      + List.filled_by(48, i => (8, i))
      + List.filled_by(4, i => (9, i))
      + List.filled_by(8, i => (9, sector.payload_size + i))
      + List.filled_by(48, i => (10, sector.payload_size - 40 + i))
  )

  forge(address, at, each(0, 1, 4, 0xff))
  if address == 9 { Fs.files["disc"].truncate(10 * sector.size) }
  before = copy Fs.files["disc"]

  status("disc") catch _ {}
  sessions("disc") catch _ {}
  list("disc", "/", 1) catch _ {}
  preview("disc", [:remove("a/b"), :move("a/d", "a/b")], lists_paths: true) catch _ {}
  extract("disc", "out", "/", none) catch _ {}
  burn("disc", [
    :add(on_host("red"), "e/f"),
    :correct(on_host("red"), "a/d"),
    :move("a/b", "g"),
  ]) catch _ {}
  burn("disc", [:add(on_host("red"), "e/h"), :add(on_host("red"), "a/b/i/j")]) catch _ {}
  burn("disc", [:restore(2, "a", "k"), :mirror(on_host("art"), "a")]) catch _ {}
  burn("disc", [:restore(1, "/", "/")]) catch _ {}
  expect Fs.files["disc"].starts_with(before)
}

test "a summary or a directory that names more than its session could hold is damage" {
  Fs.files["red"] = copy "1d red".bytes
  drive.create("disc", 20)
  burn("disc", [:add(on_host("red"), "a")])
  (address, at, damage) = each(
    (2, 1, Damage.bad_directory),                          // This is the file's virtual number.
    (5, sector.payload_size - 18, Damage.bad_session(1)),  // This is the size of the table.
  )

  forge(address, at, 2)
  expect burn("disc", [:add(on_host("red"), "b")]) fails Damage(found) and found == damage
}

test "a session isn't built on a directory that holds itself" {
  Fs.files["red"] = copy "1d red".bytes
  drive.create("disc", 20)
  burn("disc", [:add(on_host("red"), "a")])
  forge(2, 1, 0)
  expect burn("disc", [:add(on_host("red"), "b")]) fails Damage.bad_directory
}

test "a disc of another format isn't touched" {
  drive.create("disc", 20)
  forge(0, "wov disc, format ".size, '2')
  expect burn("disc", []) fails Damage.not_a_disc
}

test "a disc of another format isn't read as one whose label is damaged" {
  Fs.files["red"] = copy "1d red".bytes
  drive.create("disc", 20)
  burn("disc", [:add(on_host("red"), "a")])
  forge(0, "wov disc, format ".size, '2')
  expect list("disc", "/", none) fails Damage.not_a_disc
}
