// The faults that tests put in a disc's way.
import system { FakeDisk }

with Fs, Disk, FileInfo, FileControl = FakeDisk.new()

// Flips one bit of a sector, so a second call undoes it.
pub fn damage_sector(edit image: [u8], address: Int, offset: Int = 0) {
  image[address * 4096 + offset] ^= 1
}

// The writes and syncs of a small session, in order, whether it's burned or copied. The first is
// the sync with which its disc is opened.
pub type Step =
  | opening_sync
  | body_write
  | body_sync
  | spare_write
  | spare_sync
  | closing_write
  | closing_sync

pub fn steps_from(first: Step) -> List<Step> { copy Step.all[Int(first)..] }

// Has the host fail one step. If the disc is open already, `next` says which step comes next.
pub fn fail_at(step: Step, next: Step = :opening_sync) {
  Fs.failing_changes = [Int(step) - Int(next)]
}

// Has it also fail whichever write or sync comes just after that failure.
pub fn fail_again() { Fs.failing_changes.push(0) }
