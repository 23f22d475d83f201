// A session is its files' data, then its changed directories, and then its closing table. The table
// ends with a summary, in a sector that's tagged as closing. Until that's intact, it doesn't exist.
import cursor
import ./drive { Drive }
import ./failures { Damage, Refusal }
import ./redirections
import ./sector { Address, SessionNumber, Tag }
import ./span

pub const summary_size = 40

// The sectors that each part of a session takes.
pub data Usage { data: sector.Count, directories: sector.Count, table: sector.Count }

pub fn Usage.total(self) -> Size { @data + @directories + @table }

pub data Summary { burned_at: Moment, usage: Usage, table: redirections.Table }

// `previous` is the sector that closed the session before.
pub data Session { number: SessionNumber, closing: Address, previous: Address, summary: Summary }

// What a disc holds before its first session.
pub const blank = Session {
  number: 0,
  closing: 0,
  previous: 0,
  summary: Summary {
    burned_at: Moment.epoch(),
    usage: Usage { data: 0, directories: 0, table: 0 },
    table: redirections.blank,
  },
}

pub fn Summary.encode(self) -> List<u8> {
  var bytes = List<u8>()
  bytes.put_be64(u64.wrap(@burned_at.seconds()))  // It's signed.
  for count in [@usage.data, @usage.directories, @usage.table] { bytes.put_be32(u32(count)) }
  bytes.put_be64(u64(@table.count))
  span.put(edit bytes, @table.top)
  bytes
}

fn read_summary(bytes: [u8]) -> Summary? {
  var input = cursor.new(bytes)
  burned_at = try Moment.checked_from_seconds(Int.wrap(input.be64()))
  usage = Usage { data: input.be32(), directories: input.be32(), table: input.be32() }
  count = try redirections.Count.of(input.be64())
  Summary { burned_at, usage, table: redirections.Table { count, top: span.read(edit input) } }
}

type Intact { address: Address, tag: Tag, raw: List<u8> }

fn read_intact(edit disc: Drive, address: Address) -> Intact? {
  raw = disc.read(address, 1)
  Intact { address, tag: try sector.tag_of(raw, address), raw }
}

// Steps back over torn sectors, and returns the last one in `from..to` that's whole.
fn last_intact(edit disc: Drive, from: Address, to: Address) -> Intact? {
  for address in reverse from..to {
    if read_intact(edit disc, address) is some(found) { return found }
  }

  none
}

fn closed_by(closing: Intact) -> Session {
  number = closing.tag.session
  damage = Damage.bad_session(number)
  if closing.tag.kind is not :closing or number == 0 { fail damage }
  bytes = closing.raw[sector.payload_size - summary_size..sector.payload_size]
  summary = (read_summary(bytes) catch _ { none }) else fail damage

  // Each session takes a sector at least, and each virtual number takes a span in some page.
  if number > closing.address or not 1 <= summary.usage.total() <= closing.address { fail damage }
  if summary.table.count * span.encoded_size > span.start_of(closing.address) { fail damage }
  Session { number, closing: closing.address, previous: closing.tag.previous, summary }
}

// Returns the session that was the newest when a sector with this tag was burned.
fn preceding(edit disc: Drive, tag: Tag) -> Session {
  if tag.session == 1 { return blank }
  damage = Damage.bad_session(tag.session - 1)
  closing = read_intact(edit disc, tag.previous) else fail damage
  if closing.tag.session != tag.session - 1 { fail damage }
  closed_by(closing)
}

// The last intact sector either closes the newest complete session or points to it. So this takes
// two reads at most, and one more for each torn sector at the end of the disc.
pub fn newest(edit disc: Drive) -> Session {
  last = last_intact(edit disc, 1, disc.used) else return blank
  if last.tag.kind is :closing { closed_by(last) } else { preceding(edit disc, last.tag) }
}

// Returns the complete sessions, oldest first.
pub fn all(edit disc: Drive) -> List<Session> {
  var sessions = List<Session>(), current = newest(edit disc)
  while current.number > 0 {
    sessions.push(current)
    tag = Tag { kind: :closing, session: current.number, previous: current.previous }
    current = preceding(edit disc, tag)
  }

  sessions.reversed()
}

// Every sector of the next session points to this one, and session numbers never fall along the
// disc. So a binary search finds it, and needs no other session to be readable.
pub fn numbered(edit disc: Drive, number: SessionNumber) -> Session {
  last = last_intact(edit disc, 1, disc.used) else fail Refusal.no_session(number, 0)
  if last.tag.session == number and last.tag.kind is :closing { return closed_by(last) }
  if last.tag.session <= number {
    complete = if last.tag.kind is :closing { last.tag.session } else { last.tag.session - 1 }
    fail Refusal.no_session(number, complete)
  }

  var low: Address = 1, high = last.address, found = last.tag
  while found.session != number + 1 {
    if low >= high { fail Damage.bad_session(number) }
    middle = (low + high) / 2
    match last_intact(edit disc, low, middle + 1) {
      some(probe) if probe.tag.session > number => (high, found) = (probe.address, probe.tag)
      else => low = middle + 1
    }
  }

  preceding(edit disc, found)
}
