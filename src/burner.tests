import crc
import io
import system { FakeDisk }
import ./draft { Draft }
import ./drive
import ./location
import ./planner
import ./source
import ./volume { Volume }

with Fs, Disk, FileInfo, FileControl = FakeDisk.new()

fn artwork(name: Str) -> List<u8> { copy name.repeat(2000).bytes }

fn newest_of(take disc: Drive) -> Volume {
  newest = session.newest(edit disc)
  Volume.new(disc, newest)
}

// Burns a session that adds one file. `meanwhile` runs between the plan and the burn.
fn add_file(name: Str, meanwhile: fn() = nothing) {
  Fs.files["art"] = artwork(name)
  var next = Draft.new(newest_of(drive.open_to_burn("disc")))
  next.add(source.scan("art", next.base.disc.stat()), location.parse(name))
  plan = planner.plan(edit next) else panic("it adds a file")
  meanwhile()
  burn(edit next.base.disc, plan, Moment.epoch())
}

fn nothing() {}

// Returns the names in the newest session, and checks each file's contents.
fn names_on_disc() -> List<Text> {
  var newest = newest_of(drive.open_to_read("disc"))
  newest.walk(redirections.root).map(found => {
    place = newest.span_of(found.entry.number)
    expect newest.chunk_at(place) == artwork(found.path)
    found.path
  })
}

// A burn makes four changes: it writes and syncs its body, and then its closing sector.
test "a session that the host fails to save is ignored, even after a later power cut" {
  set_time_limit(120s)
  drive.create("disc", 50)
  add_file("first")
  failing = each(0..4)
  expect add_file("second", () => { Fs.failing_changes = [failing] }) fails Interrupted {
    may_be_complete: false,
    ..,
  }

  expect names_on_disc() == ["first"]

  before = copy Fs.files["disc"]
  goes_on = each(false, true)
  if goes_on { add_file("third") }
  expect Fs.files["disc"].starts_with(before)
  Disk.restart(each(0..10))
  expected: List<Text> = if goes_on { ["first", "third"] } else { ["first"] }
  expect names_on_disc() == expected
}

test "a closing sector that can't be withdrawn is reported as uncertain" {
  drive.create("disc", 6)
  expect add_file("first", () => { Fs.failing_changes = [3] }) fails Interrupted {
    may_be_complete: true,
    ..,
  }
}

test "a session that's been built on lasts, though the host drops the sector that closed it" {
  drive.create("disc", 50)
  expect add_file("first", () => {
    Fs.failing_changes = [3]
    Fs.denied = ["disc"]
  }) fails Interrupted { may_be_complete: true, .. }

  Fs.denied = []
  add_file("second")
  Disk.drop_cache()
  expect names_on_disc() == ["first", "second"]
  var disc = drive.open_to_read("disc")
  expect session.numbered(edit disc, 1).number == 1
}

test "a withdrawal never goes to another disc that has taken this one's name" {
  drive.create("other", 50)
  drive.create("disc", 50)
  other = copy Fs.files["other"]
  expect add_file("first", () => {
    io.rename("disc", "shelved")
    io.rename("other", "disc")
    Fs.failing_changes = [3]
  }) fails Interrupted { may_be_complete: true, .. }

  expect Fs.files["disc"] == other
}

test "a burn doesn't wait for a reader, which goes on seeing its own session" {
  drive.create("disc", 50)
  add_file("first")
  var reader = newest_of(drive.open_to_read("disc"))
  add_file("second")
  expect reader.walk(redirections.root).map(found => found.path) == ["first"]
  expect names_on_disc() == ["first", "second"]
}

test "a file that changes after the plan leaves the session unfinished" {
  drive.create("disc", 50)
  expect add_file("first", () => io.save("art", artwork("other"))) fails Interrupted {
    cause: io.Error { reason: :changed, .. },
    may_be_complete: false,
  }

  expect names_on_disc() == []
}

test "no sector is spent on a long file that has already changed" {
  drive.create("disc", 2000)
  name = "master".repeat(300)  // Its artwork takes 883 sectors.
  expect add_file(name, () => Fs.files["art"].push('!')) fails Interrupted {
    cause: io.Error { reason: :changed, .. },
    may_be_complete: false,
  }

  expect Fs.files["disc"].size == sector.size
}

// Discs that are already burned can't be converted, so a change here needs a new format's label.
test "the format is as it was first released" {
  drive.create("disc", 50)
  add_file("birds/puffin")
  add_file("seal")
  expect crc.crc32(0, Fs.files["disc"]) == 1_257_010_879
}
