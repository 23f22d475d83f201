// Makes one disc a sector-for-sector copy of another. The backup is write-once too, so all that a
// copy can do is to add the sectors that it lacks.
import io
import ./drive { Drive }
import ./failures { Damage, Refusal, UnsavedCopy }
import ./image
import ./sector
import ./sector { Address, Tag }
import ./session

const batch_sectors = 256

// Returns the number of sectors that it burned, which are durable by then.
pub fn update(edit disc: Drive, edit backup: Drive) -> sector.Count {
  claim if succeeds {
    backup.label == disc.label
      and backup.used == disc.used
      and result == backup.used - old backup.used
  }

  // The sectors that the backup had were the disc's, and it now has all the rest.
  claim every original: List<u8> {
    every had: List<u8> {
      if succeeds and disc.holds(original) and backup.holds(had) {
        image.agree_below(original, had, old backup.used)
      }
    }
  }

  claim every original: List<u8> {
    every stored: List<u8> {
      if succeeds and disc.holds(original) and drive.has_writes(stored) {
        has_sectors(stored, original, old backup.used, disc.used)
      }
    }
  }

  claim if fails Refusal(_) { io.File.write_at never called }
  claim if succeeds { is_synced() }

  check_earlier_copy(edit disc, edit backup)
  check_not_withdrawn(edit disc, edit backup)
  lacking = disc.used - backup.used
  burn_rest(edit disc, edit backup)
  lacking
}

// Whether an image has every byte that the original has in these sectors.
spec fn has_sectors(stored: [u8], original: [u8], from: Int, to: Int) -> Bool {
  every at in from * 4096..min(to * 4096, original.size) {
    0 <= at < stored.size and stored[at] == original[at]
  }
}

// Whether each write so far has been followed by a sync of the same file.
pub spec fn is_synced() -> Bool {
  after io.File.write_at(written, _, _) returned _ {
    any io.File.sync(synced) returned _ { synced.name == written.name }
  }
}

fn check_earlier_copy(edit disc: Drive, edit backup: Drive) {
  claim never uses files except [files.read]
  claim disc.is_still(old disc) and backup.is_still(old backup)
  claim if succeeds { disc.label == backup.label and backup.used <= disc.used }

  claim every original: List<u8> {
    every had: List<u8> {
      is_earlier = disc.label == backup.label
        and backup.used <= disc.used
        and image.agree_below(original, had, backup.used)
      if disc.holds(original) and backup.holds(had) { fails io.Error or succeeds == is_earlier }
    }
  }

  if disc.capacity() != backup.capacity() {
    fail Refusal.other_capacity(disc.capacity(), backup.capacity())
  }

  if first_difference(edit disc, edit backup) is some(address) {
    if tag_at(edit backup, address) is none { fail Refusal.damaged_on_backup(address) }
    if tag_at(edit disc, address) is none { fail Refusal.damaged_on_disc(address) }
    fail Refusal.not_a_copy(address)
  }

  if backup.used > disc.used { fail Refusal.not_a_copy(disc.used) }
}

// Compares the sectors that both discs have used. A matching checksum isn't enough, as it would
// miss damage.
fn first_difference(edit disc: Drive, edit backup: Drive) -> Address? {
  claim disc.is_still(old disc) and backup.is_still(old backup)
  claim every original: List<u8> {
    every had: List<u8> {
      if succeeds and disc.holds(original) and backup.holds(had) {
        (result is none) == image.agree_below(original, had, min(disc.used, backup.used))
      }
    }
  }

  for address in 1..min(disc.used, backup.used) {
    if read_padded(edit disc, address) != read_padded(edit backup, address) { return address }
  }

  none
}

// The host fills a sector that was cut short with zeros once another is burned beyond it. That may
// have happened on only one of the discs so far.
fn read_padded(edit disc: Drive, address: Address) -> List<u8> {
  claim disc.is_still(old disc)
  claim if succeeds { result.size == 4096 }
  claim every bytes: List<u8> {
    if succeeds and disc.holds(bytes) {
      every at in 0..4096 { result[at] == image.byte_at(bytes, address * 4096 + at) }
    }
  }

  var raw = disc.read(address, 1)
  raw.grow_to(sector.size, 0)
  raw
}

fn tag_at(edit disc: Drive, address: Address) -> Tag? {
  sector.tag_of(disc.read(address, 1), address)
}

// A copy that was cut short may have left a session's spare without the sectors that withdraw it.
// That session counts as complete on the backup, and has to go on reading as it does.
fn check_not_withdrawn(edit disc: Drive, edit backup: Drive) {
  claim never uses files except [files.read]
  claim disc.is_still(old disc) and backup.is_still(old backup)

  kept = session.newest(edit backup) catch Damage(_) { return }
  if kept == session.blank { return }
  original = session.numbered(edit disc, kept.number) catch failure {
    match failure {
      Refusal(_) | Damage(_) => fail Refusal.withdrawn(kept.number)
      io.Error(error) => fail error
    }
  }

  if original != kept { fail Refusal.withdrawn(kept.number) }
}

// Returns a sector's tag if it's one of a session's endings.
fn ending_at(edit disc: Drive, address: Address) -> Tag? {
  tag = try tag_at(edit disc, address)
  if tag.kind.is_ending { tag } else { none }
}

// Returns the end of the sectors that can be burned together. A power cut may keep any of them and
// lose the rest. So, as in a burn, an ending is saved by itself, after all that comes before it.
fn batch_end(edit disc: Drive, first: Address) -> Address {
  require first < disc.used
  claim disc.is_still(old disc)
  claim if succeeds { first < result <= min(first + 256, disc.used) }

  if ending_at(edit disc, first) is some(ending) {
    // One that was withdrawn goes with its withdrawal, so that a kill doesn't revive it.
    withdrawal = Tag { ..ending, kind: :body }
    reach = session.ending_sectors + session.withdrawal_sectors
    for address in reverse first + 1..min(first + reach, disc.used) {
      if tag_at(edit disc, address) == withdrawal { return address + 1 }
    }

    return first + 1
  }

  limit = min(first + batch_sectors, disc.used)
  for address in first + 1..limit {
    if ending_at(edit disc, address) is not none { return address }
  }

  limit
}

fn burn_rest(edit disc: Drive, edit backup: Drive) {
  require backup.used <= disc.used and backup.label == disc.label
  claim disc.is_still(old disc)
  claim if succeeds {
    backup.name() == (old backup).name() and backup.used == disc.used
  }

  claim if succeeds { is_synced() }
  claim every original: List<u8> {
    every stored: List<u8> {
      if succeeds and disc.holds(original) and drive.has_writes(stored) {
        has_sectors(stored, original, old backup.used, disc.used)
      }
    }
  }

  while backup.used < disc.used {
    count = batch_end(edit disc, backup.used) - backup.used
    raw = disc.read(backup.used, count)
    if raw.size.ceil_div(sector.size) != count { fail disc.error(:changed) }
    backup.burn(raw) catch cause {
      save(edit backup)  // Part of it may have landed, and the next copy will build on that.
      fail cause
    }

    save(edit backup)
  }
}

fn save(edit backup: Drive) {
  backup.sync() catch cause {
    fail UnsavedCopy { cause, is_marked: mark_unsaved(edit backup) }
  }
}

// Follows sectors that the host failed to save with a torn one, which the next copy will refuse. It
// has the time, so that it differs from the disc's sector even if that's the mark of an earlier
// failure. Returns false if it couldn't.
fn mark_unsaved(edit backup: Drive) -> Bool {
  drive.burn_after_failure(edit backup, (edit reopened) => {
    reopened.burn("wov: the host failed to save this copy at {Clock.now()}\n")
    reopened.sync()
  })
}
