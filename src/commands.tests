// Compares the commands with a model that keeps a whole copy of each session, as a flat map from
// paths to contents. It knows nothing of sectors, numbers or tables.
import random
import system { FakeDisk, FakeStdout }

with Fs, Disk, FileInfo, FileControl = FakeDisk.new(), Console, Stdout = FakeStdout.new()

type Node = file(Text) | folder
type Tree = Map<Text, Node>

// The host's files. Two have the same size, and one takes more than a sector.
fn host() -> Tree {
  Map.of_pairs([
    ("empty", Node.file("")),
    ("red", :file("1d red")),
    ("tan", :file("1d tan")),
    ("sheet", :file("sheet".repeat(900))),
    ("issue", :folder),
    ("issue/a", :file("1d red")),
    ("issue/b", :folder),
    ("issue/b/a", :file("proof")),
  ])
}

// Returns what's at or below `from`, as it would be at `to`.
fn rebased(tree: Tree, from: Str, to: Str) -> List<(Text, Node)> {
  tree.filter_map((path, node) => {
    if "{path}/".starts_with("{from}/") { ("{to}{path[from.size..]}", copy node) } else { none }
  })
}

// Returns none if the change is refused.
fn with_nodes(take tree: Tree, nodes: [(Text, Node)], may_replace: Bool) -> Tree? {
  for (path, node) in nodes {
    for at, byte in path.bytes {
      if byte == '/' and tree.get_or_insert(path[..at], :folder) is not :folder { return none }
    }

    if tree.get(path) is some(had) {
      if (had is :folder) != (node is :folder) or (had is :file(_) and not may_replace) {
        return none
      }
    }

    tree[path] = node
  }

  tree
}

fn without(take tree: Tree, gone: Str) -> Tree? {
  if not tree.has(gone) { return none }
  tree.retain((path, _) => not "{path}/".starts_with("{gone}/"))
  tree
}

// Makes up a change, and returns it with the model's outcome.
fn random_change(edit rng: random.Rng, tree: Tree) -> (Change, Tree?) {
  sources: List<Text> = ["empty", "red", "tan", "sheet", "issue"]
  from = sources[rng.below(sources.size)]
  anywhere = List.filled_by(1 + rng.below(3), _ => ["a", "b", "c"][rng.below(3)]).join("/")
  known = tree.keys().get(rng.below(tree.size + 1)) else "c/c"
  match rng.below(6) {
    0 | 1 => (:add("./{from}", anywhere), with_nodes(tree, rebased(host(), from, anywhere), false))
    2 | 3 => {
      outcome = with_nodes(tree, rebased(host(), from, known), true)
      (:correct("./{from}", known), if tree.has(known) { outcome } else { none })
    }
    4 => (:move(known, anywhere), moved(tree, known, anywhere))
    else => (:remove(known), without(tree, known))
  }
}

fn moved(tree: Tree, from: Str, to: Str) -> Tree? {
  if tree.has(to) or to.starts_with("{from}/") { return none }
  with_nodes(try without(tree, from), rebased(tree, from, to), false)
}

// Returns what was printed since the last call.
fn printed() -> Text { replace(edit Console.out, []).utf8_lossy() }

fn read_back(number: SessionNumber?) -> Tree {
  list("disc", "/", number)
  var tree = Map<Text, Node>()
  for line in printed().lines() {
    if line[12..].strip_suffix("/") is some(path) {
      tree[path] = :folder
    } else {
      cat("disc", line[12..], number)
      tree[line[12..]] = :file(printed())
    }
  }

  tree
}

// Returns the sectors that the preview names, which is 0 if nothing would change.
fn previewed(changes: [Change]) -> Int {
  preview("disc", changes) catch Refusal(refusal) {
    if refusal is not :no_room(_, _) { fail refusal }
  }

  report = printed()
  if report.starts_with("nothing") { return 0 }
  report.words().get(3)?.to_int() else panic("the fourth word is the count")
}

test "every session reads as the model says, whatever is burned later" (seed: u32) {
  for path, node in host() {
    if node is :file(text) { Fs.files[path] = copy text.bytes }
  }

  var rng = random.new(seed), history = List<Tree>()
  capacity = 10 + rng.below(70)
  drive.create("disc", capacity)
  for _ in 0..30 {
    newest = history.last() else Map<Text, Node>()
    var changes = List<Change>(), outcome: Tree? = copy newest
    for _ in 0..1 + rng.below(3) {
      (change, next) = random_change(edit rng, outcome else break)
      changes.push(change)
      outcome = next
    }

    before = copy Fs.files["disc"]
    used = before.size.ceil_div(4096)
    needed = if outcome is none { 0 } else { previewed(changes) }
    if outcome is some(expected) and used + needed <= capacity {
      burn("disc", changes)
      _ = printed()
      expect Fs.files["disc"].starts_with(before)
      expect Fs.files["disc"].size.ceil_div(4096) == used + needed
      if needed == 0 {
        expect expected == newest
      } else if rng.below(5) == 0 {
        Fs.files["disc"].truncate(used * 4096 + rng.below(needed * 4096))  // It never finished.
      } else {
        history.push(expected)
      }
    } else {
      expect burn("disc", changes) fails Refusal(_)
      expect Fs.files["disc"] == before
    }

    expect read_back(none) == (history.last() else Map<Text, Node>())
  }

  for index, expected in history { expect read_back(index + 1) == expected }
}
