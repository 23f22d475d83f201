import crc
import io
import system { FakeDisk }
import ./drive
import ./tests/faults { damage_sector, fail_at, steps_from }
import ./tests/fixtures { add_file, add_file_to, artwork, names_in, sessions_on }
import ./volume

with Fs, Disk, FileInfo, FileControl = FakeDisk.new()

fn names_on_disc() -> List<Text> { names_in(volume.newest(drive.open_to_read("disc"))) }

// Returns the names in each session.
fn history() -> List<List<Text>> { sessions_on("disc").map(checked => checked.names) }

test "a session that the host fails to save is ignored, even after a later power cut" {
  set_time_limit(120s)
  drive.create("disc", 50)
  add_file("first")
  fail_at(each(steps_from(:body_write)))
  expect add_file("second") fails Interrupted { may_be_complete: false, .. }
  expect names_on_disc() == ["first"]

  before = copy Fs.files["disc"]
  goes_on = each(false, true)
  if goes_on { add_file("third") }
  expect Fs.files["disc"].starts_with(before)
  Disk.restart(each(0..10))
  expected: List<Text> = if goes_on { ["first", "third"] } else { ["first"] }
  expect names_on_disc() == expected
}

test "no one lost sector revives a withdrawn session" {
  drive.create("disc", 50)
  fail_at(each(steps_from(:spare_write)))
  expect add_file("first") fails Interrupted(_)
  whole = copy Fs.files["disc"]
  for address in 1..whole.size / sector.size {
    Fs.files["disc"] = whole
    damage_sector(edit Fs.files["disc"], address)
    expect names_on_disc() == []
  }
}

test "a session that would have filled the disc is withdrawn in its last sector" {
  drive.create("disc", 8)
  fail_at(:spare_sync)
  expect add_file("first") fails Interrupted { may_be_complete: false, .. }
  expect names_on_disc() == []
}

test "a closing sector that can't be withdrawn is reported as uncertain" {
  drive.create("disc", 8)
  fail_at(:closing_sync)
  expect add_file("first") fails Interrupted { may_be_complete: true, .. }
}

test "a session that's been built on lasts, though the host drops the spare that ended it" {
  drive.create("disc", 50)
  expect add_file("first", () => {
    fail_at(:spare_sync, next: :body_write)
    Fs.denied = ["disc"]
  }) fails Interrupted { may_be_complete: true, .. }

  // It may be dropped as soon as the next burn has found it.
  Fs.denied = []
  base = volume.newest(drive.open_to_burn("disc"))
  if each(false, true) { Disk.drop_cache() }
  add_file_to(base, "second")
  Disk.drop_cache()
  expect names_on_disc() == ["first", "second"]
  var disc = drive.open_to_read("disc")
  expect session.numbered(edit disc, 1).number == 1
}

// What the host does to one burn. Each failure lets that many writes and syncs through first.
data Mishap { failures: [Changes?; 3], refuses_to_reopen: Bool, then: Aftermath }
type Changes = Int where 0 <= it <= 7
type Aftermath = nothing | cache_dropped | power_cut(seed: u8)

test "whatever failed before, a burned session lasts, and so do those that it was built on" (
  mishaps: [Mishap; 5],
) {
  set_time_limit(120s)
  drive.create("disc", 100)
  var promised = List<List<Text>>()
  for index, mishap in mishaps {
    seen = history()
    grown = seen + [names_on_disc() + ["{index}"]]
    var is_burned = true, may_be_complete = false
    add_file("{index}", () => {
      Fs.failing_changes = mishap.failures.filter_map(count => Int(try count))
      Fs.denied = if mishap.refuses_to_reopen { ["disc"] } else { [] }
    }) catch Interrupted(interrupted) {
      (is_burned, may_be_complete) = (false, interrupted.may_be_complete)
    }

    Fs.failing_changes = []
    Fs.denied = []
    if is_burned { promised = grown }

    // However it ends, a burn never changes whether an earlier one counts.
    now = history()
    expect if is_burned { now == grown } else { now == seen or (may_be_complete and now == grown) }
    match mishap.then {
      :nothing => {}
      :cache_dropped => Disk.drop_cache()
      :power_cut(seed) => Disk.restart(seed)
    }

    expect history().starts_with(promised)
  }

  expected = history() + [names_on_disc() + ["last"]]
  add_file("last")
  Disk.restart(0)
  expect history() == expected
}

test "a withdrawal never goes to another disc that has taken this one's name" {
  drive.create("other", 50)
  drive.create("disc", 50)
  other = copy Fs.files["other"]
  expect add_file("first", () => {
    io.rename("disc", "shelved")
    io.rename("other", "disc")
    fail_at(:spare_sync, next: :body_write)
  }) fails Interrupted { may_be_complete: true, .. }

  expect Fs.files["disc"] == other
}

test "a burn doesn't wait for a reader, which goes on seeing its own session" {
  drive.create("disc", 50)
  add_file("first")
  var reader = volume.newest(drive.open_to_read("disc"))
  add_file("second")
  expect reader.walk(redirections.root).map(found => found.path) == ["first"]
  expect names_on_disc() == ["first", "second"]
}

test "a file that changes after the plan leaves the session unfinished" {
  drive.create("disc", 50)
  expect add_file("first", () => io.save("art", artwork("other"))) fails Interrupted {
    cause: io.Error { reason: :changed, .. },
    may_be_complete: false,
  }

  expect names_on_disc() == []
}

test "no sector is spent on a long file that has already changed" {
  drive.create("disc", 2000)
  name = "master".repeat(300)  // Its artwork takes 883 sectors.
  expect add_file(name, () => Fs.files["art"].push('!')) fails Interrupted {
    cause: io.Error { reason: :changed, .. },
    may_be_complete: false,
  }

  expect Fs.files["disc"].size == sector.size
}

// Discs that are already burned can't be converted, so they have to stay readable if this changes.
test "the format is as it was released" {
  drive.create("disc", 50)
  add_file("birds/puffin")
  add_file("seal")
  expect crc.crc32(0, Fs.files["disc"]) == 1_067_753_971
}
