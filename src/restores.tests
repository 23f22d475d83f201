import system { FakeDisk, FakeStdout }
import ./commands { burn }
import ./draft { Draft }
import ./tests/fixtures { on_host }

with Fs, Disk, FileInfo, FileControl = FakeDisk.new(), Console, Stdout = FakeStdout.new()

test "each restore has its outcome, in whatever order they're asked for" {
  Fs.files["red"] = copy "1d red".bytes
  drive.create("disc", 20)
  for path in ["a", "b"] { burn("disc", [:add(on_host("red"), path)]) }
  changes: List<Change> = [
    :remove("a"),
    :restore(1, "a", "c"),
    :restore(1, "b", "d"),
    :restore(2, "/", "e"),
    :restore(1, "/", "f"),
  ]

  (_, restored) = read_ahead(drive.open_to_read("disc"), changes)
  expect restored.items(4) fails Refusal.missing("/b")
  expect restored.items(3).map(item => item.below) == ["", "a", "b"]
  expect restored.items(2) fails Refusal.missing("/b")
  expect restored.items(1).map(item => item.kind()) == [:file]
}

data Wanted { session: Early, file: Numbered }
type Early = Int where 1 <= it <= 4
type Numbered = Int where 0 <= it < 10

test "in any order, restores read the disc once, and a few more sectors for each session" (
  wanted: [Wanted; 60],
) {
  set_time_limit(120s)
  Fs.files["red"] = copy "1d red".bytes

  // The names are long, so that their directory takes several sectors.
  for index in 0..100 {
    Fs.files["art/{index.zero_pad(200)}"] = copy "{index % 2}".bytes
  }

  drive.create("disc", 100)
  burn("disc", [:add(on_host("art"), "art")])
  for path in ["a", "art/a", "b"] { burn("disc", [:add(on_host("red"), path)]) }

  changes = wanted.map(restore => {
    Change.restore(restore.session, "art/{restore.file.zero_pad(200)}", "{restore.file}")
  })

  drafted = Draft.of(drive.open_to_read("disc"), changes)
  expect drafted.base.disc.sectors_read <= drafted.base.disc.used + 4 * 8
}
