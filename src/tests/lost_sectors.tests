// What the commands still find once sectors have been damaged or dropped.
import io
import system { FakeDisk, FakeStdout }
import /src/change { Change }
import /src/commands { Tree, burn, cat, extract, list, preview, read_back, sessions }
import /src/drive
import /src/failures { Damage, Interrupted }
import /src/sector
import /src/session { BurnedNumber }
import ./faults { damage_sector, fail_again, fail_at }
import ./fixtures { on_host, printed, spend_numbers }

with Fs, Disk, FileInfo, FileControl = FakeDisk.new(), Console, Stdout = FakeStdout.new()

// Burns files whose directories and pages are spread over many sectors, and returns their paths.
// Each holds its own path.
fn burn_scattered() -> List<Text> {
  paths: List<Text> = ["a/a/a", "a/b", "b/a", "c", "a/a/b", "b/b/a", "d/a"]
  drive.create("disc", 50)
  for path in paths {
    Fs.files["red"] = copy path.bytes
    burn("disc", spend_numbers() + [Change.add(on_host("red"), path)])
  }

  _ = printed()
  paths
}

fn is_readable(path: Str) -> Bool {
  cat("disc", path, none) catch Damage(_) { return false }
  expect printed() == path
  true
}

// These are all the sectors of those sessions but the last.
type Scattered = Int where 1 <= it < 35

test "whatever is damaged, each file that can be read is listed and extracted" (
  addresses: [Scattered?; 3],
) {
  paths = burn_scattered()
  expect Fs.files["disc"].size == 36 * sector.size
  for address in Set.of(addresses.filter_map(address => address)) {
    damage_sector(edit Fs.files["disc"], address, offset: 4000)
  }

  readable = paths.filter(path => is_readable(path))
  var is_whole = true
  extract("disc", "out", "/", none) catch _ { is_whole = false }
  expect is_whole == (readable == paths)
  for path in paths {
    expect Fs.files.get("out/{path}") == if readable.has(path) { path.bytes } else { none }
  }

  // A listing doesn't read the files, so it can have more.
  var is_listed = true
  list("disc", "/", none) catch _ { is_listed = false }
  listed = printed().lines().map(line => line[12..])
  expect readable.all(path => listed.has(path))
  expect is_listed == paths.all(path => listed.has(path))
}

test "a session keeps its files if the host drops the sector that ended the one before" {
  set_time_limit(120s)
  for index in 0..200 { Fs.files["art/{index}"] = copy "{index}".bytes }
  drive.create("disc", 300)

  // An ending's sync fails, and so does the write that would withdraw it.
  fail_at(each(:spare_sync, :closing_sync))
  fail_again()
  expect burn("disc", [:add(on_host("art"), "/")]) fails Interrupted { may_be_complete: true, .. }

  Fs.files["more"] = copy "more".bytes
  burn("disc", [:add(on_host("more"), "more")])
  expect printed().starts_with("session 2 took") and Disk.has_lost_writes()
  Disk.drop_cache()
  extract("disc", "out", "/", none)
  for name in List.filled_by(200, index => "{index}") + ["more"] {
    expect Fs.files.get("out/{name}") == name.bytes
  }
}

// Returns all that `sessions`, `list`, `cat` and `extract` say of each session, and the number that
// the next would have.
fn answers() -> (Text, List<Tree>, Text) {
  Console.out.clear()
  sessions("disc")
  listing = printed()
  var trees = List<Tree>()
  for row in 0..listing.lines().size {
    number: BurnedNumber? = if row == 0 { none } else { row }
    tree = read_back(number)
    extract("disc", "out", "/", number)
    for path, node in tree {
      if node.contents is :file(text) { expect Fs.files.get("out/{path}") == text.bytes }
    }

    io.remove_tree("out")
    trees.push(tree)
  }

  preview("disc", [:add(on_host("red"), "next")])
  (listing, trees, printed().cut_text(" needs").0)
}

// A burn that adds or corrects a file. It's cut short if it has `lost_bytes`.
data Attempt { corrects: Bool, lost_bytes: LostBytes? }
type LostBytes = Int where 1 <= it <= 8192

test "losing either of a burned session's last two sectors changes no answer" (
  attempts: [Attempt; 4],
) {
  set_time_limit(120s)
  drive.create("disc", 100)
  var ends = List<Int>()
  for index, attempt in attempts {
    Fs.files["red"] = copy "{index}d red".bytes
    Console.out.clear()
    change: Change = match read_back(none).keys().first() {
      some(path) if attempt.corrects => :correct(on_host("red"), path)
      else => :add(on_host("red"), "{index}")
    }

    burn("disc", spend_numbers() + [change])
    match attempt.lost_bytes {
      some(lost) => Fs.files["disc"].truncate(Fs.files["disc"].size - lost)
      none => ends.push(Fs.files["disc"].size)
    }
  }

  whole = copy Fs.files["disc"]
  expected = answers()
  for end in ends {
    for at in [end - 2 * sector.size, end - sector.size] {
      Fs.files["disc"] = whole
      Fs.files["disc"][at..at + sector.size].fill(0)
      expect answers() == expected
    }
  }

  if ends.has(whole.size) {
    Fs.files["disc"] = copy whole[..whole.size - sector.size]
    expect answers() == expected
  }
}
