// Compares the commands with a model that keeps a whole copy of each session, as a flat map from
// paths to contents. It knows nothing of sectors, numbers or tables.
import random
import system { FakeDisk, FakeStdout }
import ./sector

with Fs, Disk, FileInfo, FileControl = FakeDisk.new(), Console, Stdout = FakeStdout.new()

type Node = file(Text) | folder
type Tree = Map<Text, Node>

// The host's files. Two have the same size, and one takes more than a sector.
fn host() -> Tree {
  Map.of_pairs([
    ("empty", Node.file("")),
    ("red", :file("1d red")),
    ("tan", :file("1d tan")),
    ("sheet", :file("sheet".repeat(900))),
    ("issue", :folder),
    ("issue/a", :file("1d red")),
    ("issue/b", :folder),
    ("issue/b/a", :file("proof")),
  ])
}

// Returns what's at or below `from`, as it would be at `to`.
fn rebased(tree: Tree, from: Str, to: Str) -> List<(Text, Node)> {
  tree.filter_map((path, node) => {
    if "{path}/".starts_with("{from}/") { ("{to}{path[from.size..]}", copy node) } else { none }
  })
}

// Returns none if the change is refused.
fn with_nodes(take tree: Tree, nodes: [(Text, Node)], may_replace: Bool) -> Tree? {
  for (path, node) in nodes {
    for at, byte in path.bytes {
      if byte == '/' and tree.get_or_insert(path[..at], :folder) is not :folder { return none }
    }

    if tree.get(path) is some(had) {
      if (had is :folder) != (node is :folder) or (had is :file(_) and not may_replace) {
        return none
      }
    }

    tree[path] = node
  }

  tree
}

fn without(take tree: Tree, gone: Str) -> Tree? {
  if not tree.has(gone) { return none }
  tree.retain((path, _) => not "{path}/".starts_with("{gone}/"))
  tree
}

// Makes up a change, and returns it with the model's outcome.
fn random_change(edit rng: random.Rng, tree: Tree) -> (Change, Tree?) {
  sources: List<Text> = ["empty", "red", "tan", "sheet", "issue"]
  from = sources[rng.below(sources.size)]
  anywhere = List.filled_by(1 + rng.below(3), _ => ["a", "b", "c"][rng.below(3)]).join("/")
  known = tree.keys().get(rng.below(tree.size + 1)) else "c/c"
  match rng.below(6) {
    0 | 1 => (:add("./{from}", anywhere), with_nodes(tree, rebased(host(), from, anywhere), false))
    2 | 3 => {
      outcome = with_nodes(tree, rebased(host(), from, known), true)
      (:correct("./{from}", known), if tree.has(known) { outcome } else { none })
    }
    4 => (:move(known, anywhere), moved(tree, known, anywhere))
    else => (:remove(known), without(tree, known))
  }
}

fn moved(tree: Tree, from: Str, to: Str) -> Tree? {
  if tree.has(to) or to.starts_with("{from}/") { return none }
  with_nodes(try without(tree, from), rebased(tree, from, to), false)
}

// Returns what was printed since the last call.
fn printed() -> Text { replace(edit Console.out, []).utf8_lossy() }

fn read_back(number: SessionNumber?) -> Tree {
  list("disc", "/", number)
  var tree = Map<Text, Node>()
  for line in printed().lines() {
    if line[12..].strip_suffix("/") is some(path) {
      tree[path] = :folder
    } else {
      cat("disc", line[12..], number)
      tree[line[12..]] = :file(printed())
    }
  }

  tree
}

// Returns the sectors that the preview names, which is 0 if nothing would change.
fn previewed(changes: [Change]) -> Int {
  preview("disc", changes) catch Refusal(refusal) {
    if refusal is not :no_room(_, _) { fail refusal }
  }

  report = printed()
  if report.starts_with("nothing") { return 0 }
  report.words().get(3)?.to_int() else panic("the fourth word is the count")
}

test "every session reads as the model says, whatever is burned later" (seed: u32) {
  for path, node in host() {
    if node is :file(text) { Fs.files[path] = copy text.bytes }
  }

  var rng = random.new(seed), history = List<Tree>()
  capacity = 10 + rng.below(70)
  drive.create("disc", capacity)
  for _ in 0..30 {
    newest = history.last() else Map<Text, Node>()
    var changes = List<Change>(), outcome: Tree? = copy newest
    for _ in 0..1 + rng.below(3) {
      (change, next) = random_change(edit rng, outcome else break)
      changes.push(change)
      outcome = next
    }

    before = copy Fs.files["disc"]
    used = before.size.ceil_div(4096)
    needed = if outcome is none { 0 } else { previewed(changes) }
    if outcome is some(expected) and used + needed <= capacity {
      burn("disc", changes)
      _ = printed()
      expect Fs.files["disc"].starts_with(before)
      expect Fs.files["disc"].size.ceil_div(4096) == used + needed
      if needed == 0 {
        expect expected == newest
      } else if rng.below(5) == 0 {
        Fs.files["disc"].truncate(used * 4096 + rng.below(needed * 4096))  // It never finished.
      } else {
        history.push(expected)
      }
    } else {
      expect burn("disc", changes) fails Refusal(_)
      expect Fs.files["disc"] == before
    }

    expect read_back(none) == (history.last() else Map<Text, Node>())
  }

  for index, expected in history { expect read_back(index + 1) == expected }
}

// This is two whole chunks and then three sectors, and no two of its sectors are alike.
fn master() -> List<u8> {
  List.filled_by(2 * volume.chunk_size + 9000, i => u8(i % 251))
}

fn burn_master() {
  Fs.files["master"] = master()
  drive.create("disc", 2000)
  burn("disc", [:add("master", "master")])
  _ = printed()
}

test "a correction to any one byte of a long file is burned" {
  burn_master()
  expect previewed([:correct("master", "master")]) == 0

  chunk = volume.chunk_size
  for at in [0, 4080, chunk - 1, chunk, 2 * chunk - 1, 2 * chunk, 2 * chunk + 8999] {
    Fs.files["master"][at] ^= 1
    expect previewed([:correct("master", "master")]) == 515 + 1
    Fs.files["master"][at] ^= 1
  }

  Fs.files["master"][2 * chunk + 8999] ^= 1
  burn("disc", [:correct("master", "master")])
  Console.out.clear()
  cat("disc", "master", none)
  expect Console.out == Fs.files["master"]
}

test "so is one that only shortens it, or only adds the zeros that pad its last sector" {
  burn_master()
  if each(false, true) { Fs.files["master"].push(0) } else { _ = Fs.files["master"].pop() }
  expect previewed([:correct("master", "master")]) == 515 + 1
}

test "a correction replaces a long file whose copy is damaged near its end" {
  burn_master()
  Fs.files["disc"][515 * sector.size + 4000] ^= 1  // This byte is padding.
  expect previewed([:correct("master", "master")]) == 515 + 1
}

// Changes one byte of a sector and mends its checksum, as the maker of a hostile image could.
fn forge(address: Int, at: Int, byte: u8) {
  var raw = copy Fs.files["disc"][address * sector.size..(address + 1) * sector.size]
  kind = sector.tag_of(raw, address)?.kind else panic("it was just burned")
  raw[at] = byte
  tag = sector.Tag { kind, session: raw.load_le32(4080), previous: raw.load_le32(4084) }
  sector.seal(edit raw, address, tag)
  Fs.files["disc"][address * sector.size..(address + 1) * sector.size].copy_from(raw)
}

test "no image makes a command panic or rewrite a sector" {
  Fs.files["red"] = copy "1d red".bytes
  drive.create("disc", 20)
  burn("disc", [:add("red", "a/b"), :add("red", "c")])
  burn("disc", [:move("c", "a/d")])

  // These are the bytes in use: the directories, and then the table, its summary and its tag.
  (address, at) = each(
    List.filled_by(16, i => (5, i))
      + List.filled_by(48, i => (6, i))
      + List.filled_by(48, i => (6, sector.payload_size - 40 + i))
  )

  forge(address, at, each(0, 1, 4, 0xff))
  before = copy Fs.files["disc"]

  status("disc") catch _ {}
  sessions("disc") catch _ {}
  list("disc", "/", 1) catch _ {}
  extract("disc", "out", "/", none) catch _ {}
  burn("disc", [:add("red", "e/f"), :correct("red", "a/d"), :move("a/b", "g")]) catch _ {}
  burn("disc", [:add("red", "e/h"), :add("red", "a/b/i/j")]) catch _ {}
  expect Fs.files["disc"].starts_with(before)
}

test "a summary or a directory that names more than its session could hold is damage" {
  Fs.files["red"] = copy "1d red".bytes
  drive.create("disc", 20)
  burn("disc", [:add("red", "a")])
  (address, at, damage) = each(
    (2, 1, Damage.bad_directory),                          // This is the file's virtual number.
    (3, sector.payload_size - 18, Damage.bad_session(1)),  // This is the size of the table.
  )

  forge(address, at, 2)
  expect burn("disc", [:add("red", "b")]) fails Damage(found) and found == damage
}
