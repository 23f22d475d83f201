import system { FakeDisk }
import ./burner
import ./drive
import ./failures { Interrupted }

with Fs, Disk, FileInfo, FileControl = FakeDisk.new()

// Burns a session of `size` sectors.
fn burn_session(size: Int) {
  var disc = drive.open_to_burn("disc")
  plan = burner.Plan {
    follows: newest(edit disc),
    first_sector: disc.used,
    files: [],
    directories: List.filled((size - 1) * sector.payload_size, u8(7)),
    pages: [],
    table: redirections.blank,
  }

  burner.burn(edit disc, plan, Moment.epoch())
}

// Returns the newest session's number, and the reads that it took, with the label's.
fn find_newest() -> (Int, Int) {
  var disc = drive.open_to_read("disc")
  number = newest(edit disc).number
  (number, disc.sectors_read)
}

fn cut_off(bytes: Int) { Fs.files["disc"].truncate(Fs.files["disc"].size - bytes) }

test "a summary reads back" (seconds: i32, usage: Usage, version: redirections.Table) {
  summary = Summary { burned_at: Moment.from_seconds(seconds), usage, table: version }
  expect summary.encode().size == summary_size and read_summary(summary.encode()) == summary
}

test "the newest of many sessions takes two reads" {
  drive.create("disc", 1000)
  expect find_newest() == (0, 1)
  for number in 1..=40 {
    burn_session(1 + number % 5)
    expect find_newest() == (number, 2)
  }
}

test "an unfinished session costs one more read, however long it is" {
  drive.create("disc", 1000)
  burn_session(3)
  burn_session(600)
  cut_off(sector.size)
  expect find_newest() == (1, 3)
  cut_off(1)
  expect find_newest() == (1, 4)
}

test "a session that stops anywhere is ignored, and the next is burned beyond it" {
  drive.create("disc", 100)
  earlier = each(0, 2)
  for _ in 0..earlier { burn_session(2) }
  burn_session(3)
  cut_off(each(1, 4, 16, 4095, 4096, 4097, 8192, 12_287))
  before = copy Fs.files["disc"]
  expect find_newest().0 == earlier

  burn_session(1)
  expect find_newest() == (earlier + 1, 2)
  expect Fs.files["disc"].starts_with(before)
  expect Fs.files["disc"].size == before.size.round_up(4096) + 4096
}

// A power cut can leave a long run of these, if the host saved the image's size and not its bytes.
fn add_spoiled(sectors: Int, filler: u8) { Fs.files["disc"].grow_by(sectors * sector.size, filler) }

test "any number of torn or blank sectors at the end hide no session, and cost a read each" {
  set_time_limit(120s)
  drive.create("disc", 1000)
  for _ in 0..3 { burn_session(2) }
  has_unfinished = each(false, true)
  if has_unfinished {
    burn_session(3)
    cut_off(sector.size)
  }

  // These are loops, since a thorough run would damage a long image anew for each case of an
  // `each`.
  before = copy Fs.files["disc"]
  for spoiled in [1, 8, 9, 257, 900] {
    for filler in [u8(0), 0xa5] {
      Fs.files["disc"] = before
      add_spoiled(spoiled, filler)
      expect find_newest() == (3, spoiled + if has_unfinished { 3 } else { 2 })
      for number in 1..=3 { expect find_numbered(number).0 == 2 * number }

      burn_session(1)
      expect find_newest() == (4, 2)
      for number in 1..=3 { expect find_numbered(number).0 == 2 * number }
    }
  }
}

test "nor do long runs of them between sessions" {
  drive.create("disc", 1000)
  var closings = List<Int>()
  for spoiled in [40, 0, 300, 9, 0, 0, 100] {
    add_spoiled(spoiled, 0)
    burn_session(2)
    closings.push(Fs.files["disc"].size / sector.size - 1)
  }

  for index, closing in closings { expect find_numbered(index + 1).0 == closing }
}

test "a session fits exactly, or burns nothing" {
  drive.create("disc", 6)
  expect burn_session(6) fails :no_room(6, 5)
  expect Fs.files["disc"].size == 4096
  burn_session(5)
  expect burn_session(1) fails :no_room(1, 0)
}

test "a closing sector that later sectors point to has to be intact" {
  drive.create("disc", 100)
  burn_session(1)
  burn_session(2)
  cut_off(sector.size)
  Fs.files["disc"][sector.size] ^= 1
  expect find_newest() fails :bad_session(1)
}

// Returns where a session closed, and the reads that it took to find.
fn find_numbered(number: Int) -> (Int, Int) {
  var disc = drive.open_to_read("disc")
  closing = numbered(edit disc, number).closing
  (closing, disc.sectors_read)
}

// `lost_bytes` are missing from the end of the session.
data Attempt { size: SessionSize, lost_bytes: LostBytes? }
type SessionSize = Int where 1 <= it <= 5
type LostBytes = Int where 1 <= it <= 20_480

test "every complete session is found among unfinished ones" (attempts: List<Attempt>) {
  drive.create("disc", 1000)
  var closings = List<Int>()
  for attempt in attempts.first_items(20) {
    burn_session(attempt.size)
    match attempt.lost_bytes {
      some(lost) => cut_off(min(lost, attempt.size * sector.size))
      none => closings.push(Fs.files["disc"].size / sector.size - 1)
    }
  }

  for index, closing in closings { expect find_numbered(index + 1).0 == closing }
  expect find_numbered(closings.size + 1) fails Refusal.no_session(_, _)
  var disc = drive.open_to_read("disc")
  sessions = all(edit disc).sessions
  expect sessions.map(found => Int(found.closing)) == closings

  // The searches are proved for images that are histories, so real ones have to be.
  bytes = copy Fs.files["disc"]
  claim is_history([blank] + sessions, bytes, disc.used)
  claim sessions.is_empty()
    or not is_history([blank] + sessions[..sessions.size - 1], bytes, disc.used)
}

test "any one of 250 sessions takes at most 12 reads" {
  drive.create("disc", 1000)
  for _ in 0..250 { burn_session(2) }
  for number in 1..=250 {
    (closing, reads) = find_numbered(number)
    expect closing == 2 * number and reads <= 12
  }
}

test "a damaged closing sector hides no other session" {
  drive.create("disc", 100)
  for _ in 0..9 { burn_session(2) }
  damaged = each(1..9)
  Fs.files["disc"][2 * damaged * sector.size] ^= 1
  for number in 1..=9 {
    if number == damaged {
      expect find_numbered(number) fails Damage.bad_session(_)
    } else {
      expect find_numbered(number).0 == 2 * number
    }
  }
}

// One try at a session, and which of its sectors are damaged later on.
data Worn { size: WornSize, ending: Ending, is_damaged: [Bool; 3] }
type WornSize = Int where 1 <= it <= 3
type Ending = closed | cut_short | withdrawn

// Burns and damages a disc, and then ends it with a sound session. Returns where each complete
// session closed, or none if that sector is damaged.
fn burn_worn(attempts: [Worn]) -> List<Int?> {
  drive.create("disc", 1000)
  var closings = List<Int>(), damaged = Set<Int>()
  for attempt in attempts.first_items(12) {
    first = Fs.files["disc"].size.ceil_div(sector.size)
    if attempt.ending is :withdrawn {
      Fs.failing_changes = [if attempt.size == 1 { 2 } else { 3 }]  // This is the last sync.
      expect burn_session(attempt.size) fails Interrupted { may_be_complete: false, .. }
    } else {
      burn_session(attempt.size)
      if attempt.ending is :cut_short {
        cut_off(1)
      } else {
        closings.push(first + attempt.size - 1)
      }
    }

    for index in 0..attempt.size {
      if attempt.is_damaged[index] { damaged.add(first + index) }
    }
  }

  burn_session(1)
  closings.push(Fs.files["disc"].size / sector.size - 1)
  for address in damaged { Fs.files["disc"][address * sector.size] ^= 1 }
  closings.map(closing => if damaged.has(closing) { none } else { some(closing) })
}

test "damage hides only the sessions whose closing sectors it hits" (attempts: List<Worn>) {
  closings = burn_worn(attempts)
  for index, closing in closings {
    match closing {
      some(address) => expect find_numbered(index + 1).0 == address
      none =>
        expect find_numbered(index + 1) fails Damage.bad_session(number) and number == index + 1
    }
  }

  var disc = drive.open_to_read("disc")
  listing = all(edit disc)
  expect listing.sessions.map(found => Int(found.closing)) == closings.filter_map(at => at)
  expect listing.damaged == closings.count(closing => closing is none)
}

test "damage doesn't bring back a withdrawn session while a later sector points past it" {
  withdrawn = Worn { size: 1, ending: :withdrawn, is_damaged: [false; 3] }
  retried = Worn { size: 1, ending: :closed, is_damaged: [true; 3] }
  expect burn_worn([withdrawn, retried]) == [none, some(4)]
  Fs.files["disc"][2 * sector.size] ^= 1  // This is the withdrawal.
  expect find_numbered(1) fails Damage.bad_session(1)
  var disc = drive.open_to_read("disc")
  expect all(edit disc).sessions.map(found => Int(found.number)) == [2]
}

test "sessions are listed when the newest is damaged, and an unfinished one points to it" {
  drive.create("disc", 100)
  for _ in 0..3 { burn_session(2) }
  cut_off(sector.size)
  Fs.files["disc"][4 * sector.size] ^= 1
  var disc = drive.open_to_read("disc")
  listing = all(edit disc)
  expect listing.sessions.map(found => Int(found.number)) == [1] and listing.damaged == 1
}
