// Each file here has a name of four characters, so that its session takes six sectors.
import io
import system { FakeDisk, FakeStdout }
import tasks
import ./commands
import ./drive
import ./failures { Interrupted }
import ./tests/faults { Step, damage_sector, fail_again, fail_at }
import ./tests/fixtures { add_file, sessions_on }

with Fs, Disk, FileInfo, FileControl = FakeDisk.new(), Console, Stdout = FakeStdout.new()

fn back_up() { commands.back_up("disc", "vault") }

test "a difference in any part of any sector is found, and nothing is burned" {
  drive.create("disc", 50)
  add_file("tern")
  back_up()
  add_file("seal")
  address = each(1..=6)
  (name, refusal) =
    each(("disc", Refusal.damaged_on_disc(address)), ("vault", Refusal.damaged_on_backup(address)))

  offset = each(0, 4079, 4080, 4088, 4095)
  damage_sector(edit Fs.files[name], address, offset)
  before = copy Fs.files
  expect back_up() fails Refusal(found) and found == refusal
  expect Fs.files == before
}

test "a sector that's torn on the backup is never burned again" {
  drive.create("disc", 50)
  add_file("tern")
  torn = copy Fs.files["disc"][..2 * 4096 + each(1, 2048, 4095)]
  Fs.files["vault"] = torn
  expect back_up() fails Refusal.damaged_on_backup(2)
  expect Fs.files["vault"] == torn
}

fn add_withdrawn(unsaved: Step) {
  fail_at(unsaved)
  expect add_file("lost") fails Interrupted { may_be_complete: false, .. }
}

// Burns three sessions, with a withdrawn one, an unfinished one and a repeated spare among them.
fn burn_history() {
  drive.create("disc", 50)
  add_file("tern")
  add_withdrawn(each(:spare_sync, :closing_sync))
  add_file("seal")
  Fs.files["disc"].truncate(Fs.files["disc"].size - 100)
  add_file("skua")
  add_file("torn")

  // Saving it afresh keeps the host from dropping the sector whose sync failed.
  io.save("disc", copy Fs.files["disc"][..Fs.files["disc"].size - 10_000])
}

const most_changes = 36  // A copy of that history makes fewer writes and syncs than this.

test "a copy that's killed shows only the disc's sessions, and the next one finishes it" {
  set_time_limit(120s)
  burn_history()
  whole = copy Fs.files["disc"]
  killed_at = each(0..most_changes)
  Fs.snapshot_at = killed_at
  start = Fs.changes_tried
  back_up()
  expect Fs.changes_tried - start < most_changes

  with Fs, Disk, FileInfo, FileControl = Disk.at_snapshot() {
    expect sessions_on("disc").starts_with(sessions_on("vault"))
    back_up()
    Disk.restart(0)
    expect Fs.files["disc"] == whole and Fs.files["vault"] == whole
    expect sessions_on("vault").size == 3
  }
}

test "a power cut never leaves a session's end on the backup without the rest of it" {
  set_time_limit(120s)
  burn_history()
  cut_at = each(0..most_changes)
  Fs.power_loss_after = cut_at
  back_up() catch _ {}
  Disk.restart(each(0..12))
  kept = sessions_on("vault")

  // The next copy may have to refuse it, but takes nothing away.
  before: List<u8> = Fs.files.get("vault") else []
  back_up() catch Refusal(refusal) {
    expect refusal is :damaged_on_backup(_) | :withdrawn(2) and Fs.files["vault"] == before
    return
  }

  expect Fs.files["vault"].starts_with(before) and sessions_on("vault").starts_with(kept)
  expect sessions_on("vault") == sessions_on("disc")
}

test "a copy goes on from any sector, unless it would withdraw one of the backup's sessions" {
  drive.create("disc", 50)
  add_withdrawn(:closing_sync)  // Its spare is sector 5, and 7 and 8 withdraw it.
  if each(false, true) { add_file("tern") }
  for used in 1..=Fs.files["disc"].size / 4096 {
    before = copy Fs.files["disc"][..used * 4096]
    Fs.files["vault"] = before
    if used is 6 | 7 {
      expect back_up() fails Refusal.withdrawn(1)
      expect Fs.files["vault"] == before
    } else {
      back_up()
      expect Fs.files["vault"] == Fs.files["disc"]
    }
  }
}

type Sector = Int where 1 <= it <= 30

test "whatever is damaged, an earlier copy is brought up to date" (
  damaged: List<Sector>,
  used: Sector,
) {
  set_time_limit(120s)
  drive.create("disc", 50)
  for index in 0..5 { add_file("no.{index}") }
  for address in Set.of(damaged) { damage_sector(edit Fs.files["disc"], address, offset: 4095) }
  Fs.files["vault"] = copy Fs.files["disc"][..used * 4096]
  back_up()
  expect Fs.files["vault"] == Fs.files["disc"]
}

test "whichever write or sync failed before, a copy that succeeds survives a power cut" {
  set_time_limit(120s)
  burn_history()
  whole = copy Fs.files["disc"]
  first_failure = each(0..most_changes)
  Fs.failing_changes = [first_failure]
  fails_twice = each(false, true)
  if fails_twice { fail_again() }
  var is_unsaved = false
  back_up() catch failure {
    expect failure is io.Error(_) | UnsavedCopy(_)
    is_unsaved = failure is UnsavedCopy(_)

    // A second failure may tear the mark.
    if failure is UnsavedCopy(unsaved) and not fails_twice { expect unsaved.is_marked }
  }

  Fs.failing_changes = []
  before: List<u8> = Fs.files.get("vault") else []
  back_up() catch Refusal(refusal) {
    expect is_unsaved or before.size % 4096 != 0 or refusal is :withdrawn(2)
    expect Fs.files["vault"] == before

    // Its sessions are still whole.
    Disk.restart(0)
    _ = sessions_on("vault")
    return
  }

  Disk.restart(0)
  expect Fs.files["disc"] == whole and Fs.files["vault"] == whole and whole.starts_with(before)
}

test "a full backup has no room for a mark, and says so" {
  drive.create("disc", 7)
  drive.create("vault", 7)
  add_file("tern")
  var disc = drive.open_to_read("disc"), backup = drive.open_to_burn("vault")
  fail_at(:closing_sync, next: :body_write)
  expect update(edit disc, edit backup) fails UnsavedCopy { is_marked: false, .. }
}

test "a backup that was written by another program is saved, even if it's up to date" {
  drive.create("disc", 50)
  add_file("tern")
  whole = copy Fs.files["disc"]
  io.save("vault", whole, durable: false)
  back_up()
  Disk.restart(0)
  expect Fs.files["vault"] == whole
}

test "a copy that waits for the backup holds up no burn, and may be overtaken by another copy" {
  drive.create("disc", 50)
  drive.create("vault", 50)
  add_file("tern")
  _ = tasks.all(
    () => {
      var backup = drive.open_to_burn("vault")
      _ = tasks.sleep(2s)
      add_file("seal")
      var disc = drive.open_to_read("disc")
      expect update(edit disc, edit backup) == 12
    },
    () => {
      _ = tasks.sleep(1s)
      back_up()
    },
  )

  expect Console.out.ends_with("copied 0 sectors, leaving 37\n")
}

test "a disc that another program cuts short stops the copy" {
  drive.create("disc", 50)
  drive.create("vault", 50)
  add_file("tern")
  var disc = drive.open_to_read("disc"), backup = drive.open_to_burn("vault")
  Fs.files["disc"].truncate(3 * 4096)
  expect update(edit disc, edit backup) fails io.Error { reason: :changed, .. }
}
