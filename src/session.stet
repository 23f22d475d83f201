// A session is its files' data, then its changed directories, and then its table. The table is its
// pages and two endings, which are a spare and then the closing sector. An ending holds just a
// summary, and either is enough to make the session complete. The first release burned no spare,
// and put pages in the closing sector too.
//
// Claims spell out `:spare | :closing`, so that they also hold `Kind.is_ending` to the format.
part proofs/session

import cursor
import io
import ./drive { Drive }
import ./failures { Damage, Refusal }
import ./image
import ./redirections
import ./sector { Address, SessionNumber, Tag }
import ./span

pub const summary_size = 40
pub const ending_sectors = 2  // These are the spare and the closing sector.

// A withdrawal has a second sector, so that losing one doesn't revive its session.
pub const withdrawal_sectors = 2

// The number of a session that a user can ask for. That leaves out the 0 of `blank`.
pub type BurnedNumber = Int where 1 <= it <= sector.max_count

// The sectors that each part of a session takes.
pub data Usage { data: sector.Count, directories: sector.Count, table: sector.Count }

pub fn Usage.total(self) -> Size { @data + @directories + @table }

pub data Summary { burned_at: Moment, usage: Usage, table: redirections.Table }

// `previous` is the sector that closed the session before.
pub data Session { number: SessionNumber, closing: Address, previous: Address, summary: Summary }

// What a disc holds before its first session.
pub const blank = Session {
  number: 0,
  closing: 0,
  previous: 0,
  summary: Summary {
    burned_at: Moment.epoch(),
    usage: Usage { data: 0, directories: 0, table: 0 },
    table: redirections.blank,
  },
}

// Whether these bytes are read as a summary that has this table and this size.
pub spec fn is_summary(bytes: [u8], version: redirections.Table, sectors: Int) -> Bool {
  bytes.size == 40
    and read_summary(bytes) returns some(found)
    and found.table == version
    and found.usage.total() == sectors
}

pub fn Summary.encode(self) -> List<u8> {
  claim is_summary(result, @table, @usage.total())

  var bytes = List<u8>()
  bytes.put_be64(u64.wrap(@burned_at.seconds()))  // It's signed.
  for count in [@usage.data, @usage.directories, @usage.table] { bytes.put_be32(u32(count)) }
  bytes.put_be64(u64(@table.count))
  span.put(edit bytes, @table.top)
  bytes
}

// Whether a payload names this closing sector, this table and this size.
pub spec fn is_ending(
  payload: [u8],
  closing: Int,
  version: redirections.Table,
  sectors: Int,
) -> Bool {
  payload.size >= 4080
    and payload.load_be32(0) == closing
    and is_summary(payload[4040..4080], version, sectors)
}

// Returns the payload of the closing sector, and of any spare.
pub fn Session.encode(self) -> List<u8> {
  claim result.size == 4080 and is_ending(result, @closing, @summary.table, @summary.usage.total())

  var bytes = List<u8>()
  bytes.put_be32(u32(@closing))
  bytes.grow_to(sector.payload_size - summary_size, 0)
  bytes + @summary.encode()
}

pub fn Session.tag(self, kind: sector.Kind) -> Tag {
  Tag { kind, session: @number, previous: @previous }
}

fn read_summary(bytes: [u8]) -> Summary? {
  var input = cursor.new(bytes)
  burned_at = try Moment.checked_from_seconds(Int.wrap(input.be64()))
  usage = Usage { data: input.be32(), directories: input.be32(), table: input.be32() }
  count = try redirections.Count.of(input.be64())
  Summary { burned_at, usage, table: redirections.Table { count, top: span.read(edit input) } }
}

// Whether an image has one of this session's endings at this address, intact, and with a
// summary that could be true.
spec fn Session.has_ending_at(self, bytes: [u8], address: Int) -> Bool {
  raw = image.sectors_at(bytes, address, 1)
  image.tag_at(bytes, address) is some(tag)
    and tag.session == @number
    and tag.previous == @previous
    and raw.size == 4096
    and (tag.kind is :closing and address == @closing
      or tag.kind is :spare and raw.load_be32(0) == @closing and address >= @closing - 1)
    and read_summary(raw[4040..4080]) returns some(summary)
    and summary == @summary
    and 1 <= @number <= @closing
    and 1 <= @summary.usage.total() <= @closing
    and @summary.table.count * 12 <= @closing * 4080
}

spec fn Session.has_ending_in(self, bytes: [u8]) -> Bool {
  any address in 0..bytes.size / 4096 { @has_ending_at(bytes, address) }
}

// Whether an image holds just these complete sessions, starting with `blank`. Any number of torn
// sectors and unfinished attempts may come before each, and after the last.
pub spec fn is_history(sessions: [Session], bytes: [u8], used: Int) -> Bool {
  sessions.size >= 1
    and sessions[0] == blank
    and (every number in 1..sessions.size {
      sessions[number].number == number and sessions[number].survives_in(bytes, used)
    })
    and (every address in 1..used {
      if image.tag_at(bytes, address) is some(tag) { has_place(sessions, address, tag) }
    })
    and ends_well(sessions, bytes, used)
}

// A sector lies after the end of the session that it points to, and before that of any later one.
spec fn has_place(sessions: [Session], address: Int, tag: Tag) -> Bool {
  1 <= tag.session <= sessions.size
    and tag.previous == sessions[tag.session - 1].closing
    and tag.previous < address
    and every later in tag.session + 1..sessions.size { address < sessions[later].closing }
}

// A session that was withdrawn ends with a sector that says so.
spec fn ends_well(sessions: [Session], bytes: [u8], used: Int) -> Bool {
  last = image.last_intact(bytes, 1, used)
  if last >= 1 and image.tag_at(bytes, last) is some(tag) and tag.kind is :spare | :closing {
    tag.session < sessions.size
  } else {
    true
  }
}

// Whether one of this session's endings is intact, and every other intact sector agrees
// with it. That's so however much else of a history is damaged (see `outlives_damage`).
spec fn Session.survives_in(self, bytes: [u8], used: Int) -> Bool {
  any last in 1..used { @survives_to(bytes, used, last) }
}

// Whether `last` is the last intact sector of a session that survives.
spec fn Session.survives_to(self, bytes: [u8], used: Int, last: Int) -> Bool {
  @has_ending_at(bytes, last) and every address in 1..used {
    if image.tag_at(bytes, address) is some(tag) { @agrees_with(bytes, last, address, tag) }
  }
}

spec fn Session.agrees_with(self, bytes: [u8], last: Int, address: Int, tag: Tag) -> Bool {
  first = if image.tag_at(bytes, last)?.kind == :spare { @closing - 1 } else { @closing }
  if address < first { return tag.session <= @number }
  if address <= last { return @has_ending_at(bytes, address) }
  tag.session > @number
    and tag.previous < address
    and if tag.session == @number + 1 { tag.previous == @closing } else { tag.previous > last }
}

type Intact { address: Address, tag: Tag, raw: List<u8> }

spec fn Intact.is_in(self, bytes: [u8]) -> Bool {
  image.tag_at(bytes, @address) == @tag and @raw == image.sectors_at(bytes, @address, 1)
}

// Returns the address of the closing sector that this one is, or is a spare for.
fn Intact.closing(self) -> Address? {
  match @tag.kind {
    :closing => @address
    :spare => Int(@raw.load_be32(0))
    :label | :body => none
  }
}

fn read_intact(edit disc: Drive, address: Address) -> Intact? {
  claim disc.name() == (old disc).name() and disc.used == old disc.used
  claim if succeeds { disc.sectors_read == old disc.sectors_read + 1 }
  claim every bytes: List<u8> {
    if succeeds and disc.holds(bytes) {
      match result {
        some(found) => found.address == address and found.is_in(bytes)
        none => image.tag_at(bytes, address) is none
      }
    }
  }

  raw = disc.read(address, 1)
  Intact { address, tag: try sector.tag_of(raw, address), raw }
}

// Steps back over torn sectors, and returns the last one in `from..to` that's whole.
fn last_intact(edit disc: Drive, from: Address, to: Address) -> Intact? {
  claim disc.name() == (old disc).name() and disc.used == old disc.used
  claim every bytes: List<u8> {
    if succeeds and disc.holds(bytes) {
      last = image.last_intact(bytes, from, to)
      match result {
        some(found) => found.address == last and last >= from and found.is_in(bytes)
        none => last < from
      }
    }
  }

  claim if succeeds {
    disc.sectors_read == old disc.sectors_read + max(to - (result?.address else from), 0)
  }

  for address in reverse from..to {
    invariant disc.name() == (old disc).name() and disc.used == old disc.used
    invariant disc.sectors_read == old disc.sectors_read + max(to - address, 0)
    invariant every bytes: List<u8> {
      if disc.holds(bytes) {
        image.last_intact(bytes, from, to) == image.last_intact(bytes, from, address)
      }
    }

    if read_intact(edit disc, address) is some(found) { return found }
  }

  none
}

// Steps on over torn sectors, and returns the first one in `from..to` that's whole.
fn first_intact(edit disc: Drive, from: Address, to: Address) -> Intact? {
  claim disc.name() == (old disc).name() and disc.used == old disc.used
  claim every bytes: List<u8> {
    if succeeds and disc.holds(bytes) {
      (every address in from..(result?.address else to) { image.tag_at(bytes, address) is none })
        and (if result is some(found) { from <= found.address < to and found.is_in(bytes) })
        and disc.sectors_read <= old disc.sectors_read + 1 + image.torn_below(bytes, to)
    }
  }

  for address in from..to {
    invariant every bytes: List<u8> {
      if disc.holds(bytes) {
        (every passed in from..address { image.tag_at(bytes, passed) is none })
          and disc.sectors_read <= old disc.sectors_read + image.torn_below(bytes, min(address, to))
      }
    }

    if read_intact(edit disc, address) is some(found) { return found }
  }

  none
}

// Returns the most reads that it adds if the closing sector at this address is lost.
spec fn reads_for_spare(bytes: [u8], closing: Int, used: Int) -> Int {
  if closing > 0 and image.tag_at(bytes, closing) is none {
    1 + image.torn_below(bytes, used)
  } else {
    0
  }
}

// Returns the closing sector at this address, or else a spare. That's just before it, or is the
// next intact sector if a later burn repeated it. This looks only below `end`.
fn find_ending(edit disc: Drive, closing: Address, end: Address) -> Intact? {
  claim disc.name() == (old disc).name() and disc.used == old disc.used
  claim every bytes: List<u8> {
    if succeeds and disc.holds(bytes) and result is some(found) {
      1 <= found.address < end
        and found.is_in(bytes)
        and found.closing() == closing
        and found.address >= closing - 1
        and (found.address >= closing or image.tag_at(bytes, closing) is none)
        and disc.sectors_read <= old disc.sectors_read + 1 + reads_for_spare(bytes, closing, end)
    }
  }

  claim every bytes: List<u8> {
    every closed: Session {
      every last in 1..end {
        if succeeds
            and disc.holds(bytes)
            and closed.closing == closing
            and closing < end <= disc.used
            and closed.survives_to(bytes, disc.used, last) {
          result is some(found) and closed.has_ending_at(bytes, found.address)
        }
      }
    }
  }

  if not 1 <= closing < end { return none }
  spare = max(closing - 1, 1)
  found = try (read_intact(edit disc, closing) else first_intact(edit disc, spare, end))
  if found.closing() == closing { found } else { none }
}

fn ended_by(found: Intact) -> Session {
  claim every bytes: List<u8> {
    if succeeds and found.is_in(bytes) { result.has_ending_at(bytes, found.address) }
  }

  claim every bytes: List<u8> {
    every closed: Session {
      if found.is_in(bytes) and closed.has_ending_at(bytes, found.address) {
        succeeds and result == closed
      }
    }
  }

  number = found.tag.session
  damage = Damage.bad_session(number)
  closing = found.closing() else fail damage
  if number == 0 or closing > found.address + 1 { fail damage }
  bytes = found.raw[sector.payload_size - summary_size..sector.payload_size]
  summary = (read_summary(bytes) catch _ { none }) else fail damage

  // Each session takes a sector at least, and each virtual number takes a span in some page.
  if number > closing or not 1 <= summary.usage.total() <= closing { fail damage }
  if summary.table.count * span.encoded_size > span.start_of(closing) { fail damage }
  Session { number, closing, previous: found.tag.previous, summary }
}

// Returns the session that was the newest when a sector with this tag was burned.
fn preceding(edit disc: Drive, tag: Tag) -> Session {
  claim disc.name() == (old disc).name() and disc.used == old disc.used
  claim if succeeds { result.number == tag.session - 1 }
  claim every bytes: List<u8> {
    if succeeds and disc.holds(bytes) {
      disc.sectors_read
        <= old disc.sectors_read + 1 + reads_for_spare(bytes, result.closing, disc.used)
    }
  }

  claim every bytes: List<u8> {
    if succeeds and disc.holds(bytes) { result == blank or result.has_ending_in(bytes) }
  }

  claim every bytes: List<u8> {
    every closed: Session {
      if disc.holds(bytes)
          and closed.number == tag.session - 1
          and (closed == blank
            or (closed.closing == tag.previous
              and tag.previous < disc.used
              and closed.survives_in(bytes, disc.used))) {
        fails io.Error or (succeeds and result == closed)
      }
    }
  }

  if tag.session == 1 { return blank }
  damage = Damage.bad_session(tag.session - 1)
  ending = find_ending(edit disc, tag.previous, disc.used) else fail damage
  if ending.tag.session != tag.session - 1 { fail damage }
  ended_by(ending)
}

// The last intact sector either ends the newest complete session or points to it. So this takes
// two reads at most, and one more for each torn sector at the end of the disc.
pub fn newest(edit disc: Drive) -> Session {
  claim never uses files except [files.read]
  claim disc.name() == (old disc).name() and disc.used == old disc.used

  // It finds the newest complete session, whatever follows it, unless the host fails.
  claim every bytes: List<u8> {
    every sessions: List<Session> {
      if disc.holds(bytes) and is_history(sessions, bytes, disc.used) {
        fails io.Error or (succeeds and result == sessions[sessions.size - 1])
      }
    }
  }

  // On any image at all, it calls the disc blank only if no intact sector says otherwise, and
  // returns no other session without one of its endings.
  claim every bytes: List<u8> {
    if succeeds and disc.holds(bytes) {
      last = image.last_intact(bytes, 1, disc.used)
      (result == blank or result.has_ending_in(bytes)) and match image.tag_at(bytes, last) {
        some(tag) if last >= 1 => result.number
          == if tag.kind is :spare | :closing { tag.session } else { tag.session - 1 }
        else => result == blank
      }
    }
  }

  // Its reads don't depend on how much is on the disc.
  claim every bytes: List<u8> {
    if succeeds and disc.holds(bytes) {
      torn_at_end = disc.used - 1 - image.last_intact(bytes, 1, disc.used)
      disc.sectors_read
        <= old disc.sectors_read
          + 2
          + torn_at_end
          + reads_for_spare(bytes, result.closing, disc.used)
    }
  }

  last = last_intact(edit disc, 1, disc.used) else return blank
  if last.tag.kind.is_ending { ended_by(last) } else { preceding(edit disc, last.tag) }
}

pub spec fn ends_in_spare(bytes: [u8], used: Int) -> Bool {
  last = image.last_intact(bytes, 1, used)
  last >= 1 and image.tag_at(bytes, last)?.kind == :spare
}

// Whether the disc shows that the host has saved the end of the newest session. A spare can't,
// since it reads back after a failed sync, and may be dropped at any time. The closing sector does,
// and so does any sector of the next session, as those are burned only once a spare has been
// synced.
pub fn is_saved(edit disc: Drive, number: SessionNumber) -> Bool {
  claim disc.name() == (old disc).name() and disc.used == old disc.used
  claim every bytes: List<u8> {
    every sessions: List<Session> {
      if succeeds
          and disc.holds(bytes)
          and is_history(sessions, bytes, disc.used)
          and number == sessions.size - 1 {
        result == not ends_in_spare(bytes, disc.used)
      }
    }
  }

  last = last_intact(edit disc, 1, disc.used) else return number == 0
  last.tag.session > number or (last.tag.session == number and last.tag.kind is :closing)
}

// Returns how many sessions were complete once a sector with this tag had been burned.
fn complete_at(tag: Tag) -> Int {
  if tag.kind.is_ending { tag.session } else { tag.session - 1 }
}

// `sessions` are oldest first. They leave out `damaged` more, whose ends can't be read.
pub data Listing { sessions: List<Session>, damaged: Int }

// Follows each session's pointer to the one before. If that leads to damage, it goes on from the
// last intact sector before it.
pub fn all(edit disc: Drive) -> Listing {
  claim never uses files except [files.read]
  claim every bytes: List<u8> {
    every history: List<Session> {
      if disc.holds(bytes) and is_history(history, bytes, disc.used) {
        fails io.Error or (succeeds and result.sessions == history[1..] and result.damaged == 0)
      }
    }
  }

  // Damage to other sectors never hides a session.
  claim every bytes: List<u8> {
    every closed: Session {
      if disc.holds(bytes) and closed.survives_in(bytes, disc.used) {
        fails io.Error or (succeeds and result.sessions.has(closed))
      }
    }
  }

  last = last_intact(edit disc, 1, disc.used) else return Listing { sessions: [], damaged: 0 }
  complete = complete_at(last.tag)
  var sessions = List<Session>(), next: Intact? = last, highest = complete
  while next is some(found) {
    invariant every bytes: List<u8> {
      if disc.holds(bytes) and next is some(at) { 1 <= at.address < disc.used and at.is_in(bytes) }
    }

    // It's at a sector that ends session `highest`, or at an attempt at the one after that.
    invariant every bytes: List<u8> {
      every history: List<Session> {
        if disc.holds(bytes) and is_history(history, bytes, disc.used) {
          highest + sessions.size == history.size - 1
            and (every back, listed in sessions { listed == history[history.size - 1 - back] })
            and match next {
              some(at) => at.tag.session == highest + 1
                or (highest >= 1 and history[highest].has_ending_at(bytes, at.address))
              none => highest == 0
            }
        }
      }
    }

    // A session that survives is still ahead, unless it's been listed.
    invariant every bytes: List<u8> {
      every closed: Session {
        every end in 1..disc.used {
          if disc.holds(bytes) and closed.survives_to(bytes, disc.used, end) {
            sessions.has(closed)
              or (next is some(at)
                and (end <= at.address or closed.has_ending_at(bytes, at.address))
                and closed.number <= highest)
          }
        }
      }
    }

    tag = found.tag
    if tag.session <= highest and (some(ended_by(found)) catch _ { none }) is some(closed) {
      sessions.push(closed)
    }

    // Only the sector that's pointed to, or its spare, ends the session before. Any other was
    // withdrawn.
    before = find_ending(edit disc, tag.previous, found.address)
    is_lost = before is none and tag.previous > 0
    highest = min(highest, tag.session - if is_lost { 2 } else { 1 })
    next = before else last_intact(edit disc, 1, min(tag.previous, found.address))
  }

  Listing { sessions: sessions.reversed(), damaged: complete - sessions.size }
}

// Whether any complete session can be found. It looks beyond the newest only if that one is
// damaged.
pub fn has_any(edit disc: Drive) -> Bool {
  claim never uses files except [files.read]

  // It finds one if any has survived, whatever else is damaged.
  claim every bytes: List<u8> {
    every closed: Session {
      if disc.holds(bytes) and closed.survives_in(bytes, disc.used) {
        fails io.Error or (succeeds and result)
      }
    }
  }

  (newest(edit disc) != blank) catch Damage(_) { not all(edit disc).sessions.is_empty() }
}

// Returns how often a range of this size can be halved before it's empty.
spec fn halvings(size: Int) -> Int {
  decreases max(size, 0)
  claim result >= 0 and (size <= 0 or 1 << result <= 2 * size)

  if size <= 0 { 0 } else { 1 + halvings(size / 2) }
}

// Session numbers never fall along the disc, so a binary search finds where this one ends, and
// needs no other to be readable. It can stop at any sector of the next, which points to this one.
pub fn numbered(edit disc: Drive, number: SessionNumber) -> Session {
  claim never uses files except [files.read]

  // It finds any complete session, whatever was burned later, and refuses every other number.
  claim every bytes: List<u8> {
    every sessions: List<Session> {
      if disc.holds(bytes) and is_history(sessions, bytes, disc.used) and number >= 1 {
        fails io.Error
          or if number < sessions.size {
            succeeds and result == sessions[number]
          } else {
            fails Refusal.no_session(wanted, complete)
              and wanted == number
              and complete == sessions.size - 1
          }
      }
    }
  }

  // Damage to other sectors never hides a session.
  claim every bytes: List<u8> {
    every closed: Session {
      if disc.holds(bytes) and closed.number == number and closed.survives_in(bytes, disc.used) {
        fails io.Error or (succeeds and result == closed)
      }
    }
  }

  // On any image at all, it never returns another session, or one without an ending.
  claim if succeeds { result.number == number }
  claim every bytes: List<u8> {
    if succeeds and disc.holds(bytes) { result == blank or result.has_ending_in(bytes) }
  }

  // It takes a logarithmic number of reads, and at most one more for each torn sector.
  claim every bytes: List<u8> {
    if succeeds and disc.holds(bytes) {
      disc.sectors_read
        <= old disc.sectors_read
          + 2
          + halvings(disc.used)
          + image.torn_below(bytes, disc.used)
          + reads_for_spare(bytes, result.closing, disc.used)
    }
  }

  prove every bytes: List<u8> { image.steps_back(bytes, 1, disc.used) } by {
    image.steps_are_torn(bytes, 1, disc.used)
  }

  last = last_intact(edit disc, 1, disc.used) else fail Refusal.no_session(number, 0)
  if last.tag.session == number and last.tag.kind.is_ending { return ended_by(last) }
  if last.tag.session <= number { fail Refusal.no_session(number, complete_at(last.tag)) }

  var low: Address = 1, high = last.address, found = last.tag
  var below: Intact? = none  // This is the last intact sector before `low`.
  proof halvings_rise(high - low, disc.used)
  while found.session != number + 1 {
    invariant disc.name() == (old disc).name() and disc.used == old disc.used
    invariant 1 <= low <= high < disc.used and found.session > number
    invariant every bytes: List<u8> {
      if disc.holds(bytes) { image.tag_at(bytes, high) == found }
    }

    invariant every bytes: List<u8> {
      if disc.holds(bytes) and below is some(passed) { passed.is_in(bytes) }
    }

    // In a history, some sector of the next session stays in range.
    invariant every bytes: List<u8> {
      every sessions: List<Session> {
        if disc.holds(bytes)
            and is_history(sessions, bytes, disc.used)
            and found.session > number + 1 {
          number + 1 < sessions.size
            and any end in low..high { sessions[number + 1].survives_to(bytes, disc.used, end) }
        }
      }
    }

    // The end of a session that survives is still in range, or else it's the one just below.
    invariant every bytes: List<u8> {
      every closed: Session {
        every end in 1..disc.used {
          if disc.holds(bytes)
              and closed.number == number
              and closed.survives_to(bytes, disc.used, end) {
            low <= end or (below is some(passed) and passed.address == end)
          }
        }
      }
    }

    invariant every bytes: List<u8> {
      image.torn_below(bytes, low) <= image.torn_below(bytes, high)
    }

    // Each probe halves the range, and leaves the torn sectors that it read outside it.
    invariant every bytes: List<u8> {
      if disc.holds(bytes) {
        disc.sectors_read
            + halvings(high - low)
            + image.torn_below(bytes, high)
            - image.torn_below(bytes, low)
          <= old disc.sectors_read + 1 + halvings(disc.used) + image.torn_below(bytes, disc.used)
      }
    }

    spec half = (high - low) / 2

    // Nothing is left of the next session, so this one has to end at the last sector before it.
    if low >= high {
      if below is some(ending) and ending.tag.session == number { return ended_by(ending) }
      fail Damage.bad_session(number)
    }

    middle = (low + high) / 2
    prove every bytes: List<u8> {
      image.steps_back(bytes, low, middle + 1)
        and image.torn_below(bytes, middle + 1) <= image.torn_below(bytes, high)
    } by {
      image.steps_are_torn(bytes, low, middle + 1)
      image.steps_are_torn(bytes, middle + 1, high)
    }

    match last_intact(edit disc, low, middle + 1) {
      some(probe) if probe.tag.session > number => (high, found) = (probe.address, probe.tag)
      some(probe) => (low, below) = (middle + 1, probe)
      none => low = middle + 1
    }

    proof halvings_rise(high - low, half)
  }

  preceding(edit disc, found)
}
