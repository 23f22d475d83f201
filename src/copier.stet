// Makes one disc a sector-for-sector copy of another. The backup is write-once too, so all that a
// copy can do is to add the sectors that it lacks.
import ./drive { Drive }
import ./failures { Refusal }
import ./sector
import ./sector { Address, Tag }

const batch_sectors = 256

// Returns the number of sectors that it burned, which are durable by then.
pub fn update(edit disc: Drive, edit backup: Drive) -> sector.Count {
  if disc.capacity != backup.capacity {
    fail Refusal.other_capacity(disc.capacity, backup.capacity)
  }

  if first_difference(edit disc, edit backup) is some(address) {
    if tag_at(edit backup, address) is none { fail Refusal.damaged_on_backup(address) }
    if tag_at(edit disc, address) is none { fail Refusal.damaged_on_disc(address) }
    fail Refusal.not_a_copy(address)
  }

  if backup.used > disc.used { fail Refusal.not_a_copy(disc.used) }

  lacking = disc.used - backup.used
  burn_rest(edit disc, edit backup)
  lacking
}

// Compares the sectors that both discs have used. A matching checksum isn't enough, as it would
// miss damage.
fn first_difference(edit disc: Drive, edit backup: Drive) -> Address? {
  for address in 1..min(disc.used, backup.used) {
    if read_padded(edit disc, address) != read_padded(edit backup, address) { return address }
  }

  none
}

// The host fills a sector that was cut short with zeros once another is burned beyond it. That may
// have happened on only one of the discs so far.
fn read_padded(edit disc: Drive, address: Address) -> List<u8> {
  var raw = disc.read(address, 1)
  raw.grow_to(sector.size, 0)
  raw
}

fn tag_at(edit disc: Drive, address: Address) -> Tag? {
  sector.tag_of(disc.read(address, 1), address)
}

fn burn_rest(edit disc: Drive, edit backup: Drive) {
  while backup.used < disc.used {
    count = min(disc.used - backup.used, batch_sectors)
    raw = disc.read(backup.used, count)
    if raw.size.ceil_div(sector.size) != count { fail disc.error(:changed) }
    backup.burn(raw)
    backup.sync()
  }
}
