import system { FakeDisk }
import ./burner
import ./drive

with Fs, Disk, FileInfo, FileControl = FakeDisk.new()

// Burns a session of `size` sectors.
fn burn_session(size: Int) {
  var disc = drive.open_to_burn("disc")
  plan = burner.Plan {
    follows: newest(edit disc),
    first_sector: disc.used,
    files: [],
    directories: List.filled((size - 1) * sector.payload_size, u8(7)),
    pages: [],
    table: redirections.blank,
  }

  burner.burn(edit disc, plan, Moment.epoch())
}

// Returns the newest session's number, and the reads that it took, with the label's.
fn find_newest() -> (Int, Int) {
  var disc = drive.open_to_read("disc")
  number = newest(edit disc).number
  (number, disc.sectors_read)
}

fn cut_off(bytes: Int) { Fs.files["disc"].truncate(Fs.files["disc"].size - bytes) }

test "a summary reads back" (seconds: i32, usage: Usage, version: redirections.Table) {
  summary = Summary { burned_at: Moment.from_seconds(seconds), usage, table: version }
  expect summary.encode().size == summary_size and read_summary(summary.encode()) == summary
}

test "the newest of many sessions takes two reads" {
  drive.create("disc", 1000)
  expect find_newest() == (0, 1)
  for number in 1..=40 {
    burn_session(1 + number % 5)
    expect find_newest() == (number, 2)
  }
}

test "an unfinished session costs one more read, however long it is" {
  drive.create("disc", 1000)
  burn_session(3)
  burn_session(600)
  cut_off(sector.size)
  expect find_newest() == (1, 3)
  cut_off(1)
  expect find_newest() == (1, 4)
}

test "a session that stops anywhere is ignored, and the next is burned beyond it" {
  drive.create("disc", 100)
  earlier = each(0, 2)
  for _ in 0..earlier { burn_session(2) }
  burn_session(3)
  cut_off(each(1, 4, 16, 4095, 4096, 4097, 8192, 12_287))
  before = copy Fs.files["disc"]
  expect find_newest().0 == earlier

  burn_session(1)
  expect find_newest() == (earlier + 1, 2)
  expect Fs.files["disc"].starts_with(before)
  expect Fs.files["disc"].size == before.size.round_up(4096) + 4096
}

test "a session fits exactly, or burns nothing" {
  drive.create("disc", 6)
  expect burn_session(6) fails :no_room(6, 5)
  expect Fs.files["disc"].size == 4096
  burn_session(5)
  expect burn_session(1) fails :no_room(1, 0)
}

test "a closing sector that later sectors point to has to be intact" {
  drive.create("disc", 100)
  burn_session(1)
  burn_session(2)
  cut_off(sector.size)
  Fs.files["disc"][sector.size] ^= 1
  expect find_newest() fails :bad_session(1)
}
