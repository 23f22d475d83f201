// Helpers for the tests that call the program's modules on a fake disk.
import cli
import io
import system { FakeDisk, FakeEnv, FakeStdout }
import /src/burner
import /src/change { Change }
import /src/commands { burn, preview }
import /src/draft { Draft }
import /src/drive
import /src/failures { Refusal }
import /src/planner
import /src/redirections
import /src/session
import /src/session { Session }
import /src/source
import /src/volume
import /src/volume { Volume }

with Fs, Disk, FileInfo, FileControl = FakeDisk.new(), Console, Stdout = FakeStdout.new()

data Operand { file: cli.File }

Operand is cli.Cli { file as "FILE" }

// Names a file or a folder as a change's source. Only a command line can make one of these.
pub fn on_host(take path: Text) -> cli.File {
  with Env = FakeEnv { arguments: [path], trusts_arguments: true } {
    cli.given<Operand>().file catch _ { panic("a source's name can't be empty or an option") }
  }
}

pub fn artwork(name: Str) -> List<u8> { copy name.repeat(2000).bytes }

// Burns a session that adds one file's artwork. `meanwhile` runs between the plan and the burn.
pub fn add_file(name: Str, meanwhile: fn() = nothing) {
  add_file_to(volume.newest(drive.open_to_burn("disc")), name, meanwhile)
}

pub fn add_file_to(take base: Volume, name: Str, meanwhile: fn() = nothing) {
  Fs.files["art"] = artwork(name)
  var next = Draft.new(base)
  next.add(source.scan("art", next.base.disc.stat()), name)
  plan = planner.plan(edit next) else panic("it adds a file")
  meanwhile()
  burner.burn(edit next.base.disc, plan, Moment.epoch())
}

pub fn nothing() {}

// Returns the names in a session, and checks that each has its artwork.
pub fn names_in(take opened: Volume) -> List<Text> {
  opened.walk(redirections.root).map(found => {
    place = opened.span_of(found.entry.number)
    expect opened.chunk_at(place) == artwork(found.path)
    found.path
  })
}

pub data Checked { session: Session, names: List<Text> }

// Returns the sessions that `add_file` has burned, or none of them if there's no such disc. It
// checks that the three searches agree on them, and that each reads in full.
pub fn sessions_on(path: Path) -> List<Checked> {
  if not io.exists(path) { return [] }
  var disc = drive.open_to_read(path)
  listing = session.all(edit disc)
  expect listing.damaged == 0
  expect session.newest(edit disc) == (listing.sessions.last() else session.blank)
  listing.sessions.map(listed => {
    expect session.numbered(edit disc, listed.number) == listed
    names = names_in(Volume.new(drive.open_to_read(path), listed))
    expect names.size == listed.number
    Checked { session: listed, names }
  })
}

// Returns what was printed since the last call.
pub fn printed() -> Text { replace(edit Console.out, []).utf8_lossy() }

// Returns the sectors that the preview names, which is 0 if nothing would change.
pub fn previewed(changes: [Change]) -> Int {
  var fits = true
  preview("disc", changes) catch Refusal(refusal) {
    if refusal is not :no_room(_, _) { fail refusal }
    fits = false
  }

  report = printed()
  if report.starts_with("nothing") { return 0 }
  needed = report.words().get(3)?.to_int() else panic("the fourth word is the count")
  left = drive.open_to_read("disc").free() - needed
  expect fits == (left >= 0)
  expect fits == report.ends_with("it fits, and would leave {left.with_commas()}\n")
  needed
}

// These leave no trace but 40 spent numbers, so that a small tree's table has several pages.
pub fn spend_numbers() -> List<Change> {
  [:add(on_host("red"), "/spent".repeat(40)), :remove("spent")]
}

// This is two whole chunks and then three sectors, and no two of its sectors are alike.
pub fn master() -> List<u8> {
  List.filled_by(2 * volume.chunk_size + 9000, i => u8(i % 251))
}

pub fn burn_master() {
  Fs.files["master"] = master()
  drive.create("disc", 2000)
  burn("disc", [:add(on_host("master"), "master")])
  _ = printed()
}

pub fn extracted_files() -> List<(Text, List<u8>)> {
  Fs.files
    .filter_map((path, contents) => (copy try path.strip_prefix("out/"), copy contents))
    .sorted()
}
