import system { FakeDisk }
import ./burner
import ./drive
import ./failures { Interrupted }
import ./tests/faults { Step, damage_sector, fail_at }

with Fs, Disk, FileInfo, FileControl = FakeDisk.new()

// Burns a session of `size` sectors. The last two are its spare and its closing sector.
fn burn_session(size: Int, failing: Step? = none) {
  var disc = drive.open_to_burn("disc")
  follows = newest(edit disc)
  repeats_spare = not is_saved(edit disc, follows.number)
  plan = burner.Plan {
    follows,
    repeats_spare,
    first_sector: disc.used + if repeats_spare { 1 } else { 0 },
    files: [],
    directories: List.filled((size - 2) * sector.payload_size, u8(7)),
    pages: [],
    table: redirections.blank,
  }

  // A session that's just its endings has no body to write.
  if failing is some(step) {
    fail_at(step, next: if size == 2 { :body_sync } else { :body_write })
  }

  burner.burn(edit disc, plan, Moment.epoch())
}

// Burns one as the first release did, with no spare.
fn burn_old_session(size: Int) {
  var disc = drive.open_to_burn("disc")
  follows = newest(edit disc)
  usage = Usage { data: 0, directories: size - 1, table: 1 }
  for index in 1..=size {
    kind: sector.Kind = if index == size { :closing } else { :body }
    var raw = List.filled(4040, u8(7)) + Summary { ..blank.summary, usage }.encode()
    raw.grow_to(sector.size, 0)
    tag = Tag { kind, session: follows.number + 1, previous: follows.closing }
    sector.seal(edit raw, disc.used, tag)
    disc.burn(raw)
  }
}

// Returns the newest session's number, and the reads that it took, with the label's.
fn find_newest() -> (Int, Int) {
  var disc = drive.open_to_read("disc")
  number = newest(edit disc).number
  (number, disc.sectors_read)
}

fn cut_off(bytes: Int) { Fs.files["disc"].truncate(Fs.files["disc"].size - bytes) }

test "a summary reads back" (seconds: i32, usage: Usage, version: redirections.Table) {
  summary = Summary { burned_at: Moment.from_seconds(seconds), usage, table: version }
  expect summary.encode().size == summary_size and read_summary(summary.encode()) == summary
}

test "the newest of many sessions takes two reads" {
  drive.create("disc", 1000)
  expect find_newest() == (0, 1)
  for number in 1..=40 {
    burn_session(2 + number % 5)
    expect find_newest() == (number, 2)
  }
}

test "an unfinished session costs one more read, however long it is" {
  drive.create("disc", 1000)
  burn_session(3)
  burn_session(600)
  cut_off(2 * sector.size)
  expect find_newest() == (1, 3)
  cut_off(1)
  expect find_newest() == (1, 4)
}

test "a session that stops short of a spare is ignored, and the next is burned beyond it" {
  drive.create("disc", 100)
  earlier = each(0, 2)
  for _ in 0..earlier { burn_session(2) }
  burn_session(4)
  cut_off(sector.size + each(1, 4, 16, 4095, 4096, 4097, 8192, 12_287))
  before = copy Fs.files["disc"]
  expect find_newest().0 == earlier

  burn_session(2)
  expect find_newest() == (earlier + 1, 2)
  expect Fs.files["disc"].starts_with(before)
  expect Fs.files["disc"].size == before.size.round_up(4096) + 8192
}

test "a session that stops after its spare is complete, and the next burn repeats that spare" {
  drive.create("disc", 100)
  burn_session(2)
  cut_off(each(1, 4095, 4096))
  before = copy Fs.files["disc"]
  expect find_newest().0 == 1

  burn_session(3)
  expect find_newest() == (2, 2)
  expect Fs.files["disc"].starts_with(before)
  expect Fs.files["disc"].size == before.size.round_up(4096) + 4 * 4096

  // The first spare is no longer needed, however little more of that burn lands.
  damage_sector(edit Fs.files["disc"], 1)
  for complete in [2, 2, 1, 1] {
    expect find_newest().0 == complete and find_numbered(1).0 == 2
    cut_off(sector.size)
  }
}

// A power cut can leave a long run of these, if the host saved the image's size and not its bytes.
fn add_spoiled(sectors: Int, filler: u8) { Fs.files["disc"].grow_by(sectors * sector.size, filler) }

test "any number of torn or blank sectors at the end hide no session, and cost a read each" {
  set_time_limit(120s)
  drive.create("disc", 1000)
  for _ in 0..3 { burn_session(2) }
  has_unfinished = each(false, true)
  if has_unfinished {
    burn_session(3)
    cut_off(2 * sector.size)
  }

  // These are loops, since a thorough run would damage a long image anew for each case of an
  // `each`.
  before = copy Fs.files["disc"]
  for spoiled in [1, 8, 9, 257, 900] {
    for filler in [u8(0), 0xa5] {
      Fs.files["disc"] = before
      add_spoiled(spoiled, filler)
      expect find_newest() == (3, spoiled + if has_unfinished { 3 } else { 2 })
      for number in 1..=3 { expect find_numbered(number).0 == 2 * number }

      burn_session(2)
      expect find_newest() == (4, 2)
      for number in 1..=3 { expect find_numbered(number).0 == 2 * number }
    }
  }
}

test "long runs of blank sectors between sessions hide none of them" {
  drive.create("disc", 1000)
  var closings = List<Int>()
  for spoiled in [40, 0, 300, 9, 0, 0, 100] {
    add_spoiled(spoiled, 0)
    burn_session(2)
    closings.push(Fs.files["disc"].size / sector.size - 1)
  }

  for index, closing in closings { expect find_numbered(index + 1).0 == closing }
}

test "a session fits exactly, or burns nothing" {
  drive.create("disc", 6)
  expect burn_session(6) fails :no_room(6, 5)
  expect Fs.files["disc"].size == 4096
  burn_session(5)
  expect burn_session(2) fails :no_room(2, 0)
}

test "a closing sector that later sectors point to has to be intact, or else its spare" {
  drive.create("disc", 100)
  burn_session(2)
  burn_session(3)
  cut_off(2 * sector.size)
  damage_sector(edit Fs.files["disc"], 2)
  expect find_newest() == (1, 4)
  damage_sector(edit Fs.files["disc"], 1)
  expect find_newest() fails :bad_session(1)
}

// Returns where a session closed, and the reads that it took to find.
fn find_numbered(number: Int) -> (Int, Int) {
  var disc = drive.open_to_read("disc")
  closing = numbered(edit disc, number).closing
  (closing, disc.sectors_read)
}

// `size` leaves out the spare. `lost_bytes` are missing from the end of the session.
data Attempt { size: SessionSize, has_spare: Bool, lost_bytes: LostBytes? }
type SessionSize = Int where 1 <= it <= 5
type LostBytes = Int where 1 <= it <= 20_480

test "every complete session is found among unfinished ones" (attempts: List<Attempt>) {
  drive.create("disc", 1000)
  var closings = List<Int>()

  // The first release's sessions come first.
  for attempt in attempts.first_items(20).sorted_by(drawn => drawn.has_spare) {
    size = attempt.size + if attempt.has_spare { 1 } else { 0 }
    if attempt.has_spare { burn_session(size) } else { burn_old_session(size) }
    lost = attempt.lost_bytes else 0
    if lost == 0 or (attempt.has_spare and lost <= sector.size) {
      closings.push(Fs.files["disc"].size / sector.size - 1)
    }

    cut_off(min(lost, size * sector.size))
  }

  for index, closing in closings { expect find_numbered(index + 1).0 == closing }
  expect find_numbered(closings.size + 1) fails Refusal.no_session(_, _)
  var disc = drive.open_to_read("disc")
  sessions = all(edit disc).sessions
  expect sessions.map(found => Int(found.closing)) == closings

  // The searches are proved for images that are histories, so real ones have to be.
  bytes = copy Fs.files["disc"]
  claim is_history([blank] + sessions, bytes, disc.used)
  claim sessions.is_empty()
    or not is_history([blank] + sessions[..sessions.size - 1], bytes, disc.used)
}

test "any one of 250 sessions takes at most 12 reads" {
  drive.create("disc", 1000)
  for _ in 0..250 { burn_session(2) }
  for number in 1..=250 {
    (closing, reads) = find_numbered(number)
    expect closing == 2 * number and reads <= 12
  }
}

test "a damaged closing sector and spare hide no other session" {
  drive.create("disc", 100)
  for _ in 0..9 { burn_session(2) }
  damaged = each(1..9)
  for address in [2 * damaged - 1, 2 * damaged] { damage_sector(edit Fs.files["disc"], address) }
  for number in 1..=9 {
    if number == damaged {
      expect find_numbered(number) fails Damage.bad_session(_)
    } else {
      expect find_numbered(number).0 == 2 * number
    }
  }
}

// One try at a session, and which of its sectors are damaged later on. `size` leaves out the spare.
data Worn { size: WornSize, fate: Fate, is_damaged: [Bool; 4] }
type WornSize = Int where 1 <= it <= 3
type Fate = closed | closed_without_spare | cut_short | withdrawn

// Burns and damages a disc, and then ends it with a sound session. Returns where each complete
// session closed, or none if that sector and any spare are damaged.
fn burn_worn(attempts: [Worn]) -> List<Int?> {
  drive.create("disc", 1000)
  var endings = List<List<Int>>(), damaged = Set<Int>()
  for attempt in attempts.first_items(12) {
    first = Fs.files["disc"].size.ceil_div(sector.size)
    size = attempt.size + 1
    match attempt.fate {
      :closed => {
        burn_session(size)
        endings.push([first + size - 2, first + size - 1])
      }
      :closed_without_spare => {
        burn_old_session(size - 1)
        endings.push([first + size - 2])
      }
      :cut_short => {
        burn_session(size)
        cut_off(sector.size + 1)
      }
      :withdrawn => expect burn_session(size, :closing_sync) fails Interrupted {
        may_be_complete: false,
        ..,
      }
    }

    for address in first..min(first + size, Fs.files["disc"].size / sector.size) {
      if attempt.is_damaged[address - first] { damaged.add(address) }
    }
  }

  burn_session(2)
  endings.push([Fs.files["disc"].size / sector.size - 1])
  for address in damaged { damage_sector(edit Fs.files["disc"], address) }
  endings.map(ending => if ending.all(address => damaged.has(address)) {
    none
  } else {
    ending.last()
  })
}

test "damage hides a session only if it hits its closing sector and any spare" (
  attempts: List<Worn>,
) {
  closings = burn_worn(attempts)
  for index, closing in closings {
    match closing {
      some(address) => expect find_numbered(index + 1).0 == address
      none =>
        expect find_numbered(index + 1) fails Damage.bad_session(number) and number == index + 1
    }
  }

  var disc = drive.open_to_read("disc")
  listing = all(edit disc)
  expect listing.sessions.map(found => Int(found.closing)) == closings.filter_map(at => at)
  expect listing.damaged == closings.count(closing => closing is none)
}

test "damage doesn't bring back a withdrawn session while a later sector points past it" {
  withdrawn = Worn { size: 1, fate: :withdrawn, is_damaged: [false; 4] }
  retried = Worn { size: 1, fate: :closed, is_damaged: [true; 4] }
  expect burn_worn([withdrawn, retried]) == [none, some(8)]

  // These are the withdrawal.
  for address in 3..=4 { damage_sector(edit Fs.files["disc"], address) }
  expect find_numbered(1) fails Damage.bad_session(1)
  var disc = drive.open_to_read("disc")
  expect all(edit disc).sessions.map(found => Int(found.number)) == [2]
}

test "sessions are listed when the newest is damaged, and an unfinished one points to it" {
  drive.create("disc", 100)
  for _ in 0..3 { burn_session(3) }
  cut_off(2 * sector.size)
  for address in 5..=6 { damage_sector(edit Fs.files["disc"], address) }
  var disc = drive.open_to_read("disc")
  listing = all(edit disc)
  expect listing.sessions.map(found => Int(found.number)) == [1] and listing.damaged == 1
}
