// Opens a disc and its backup for a copy, and makes the backup if it's missing.
import file_trees
import io
import ./access
import ./drive
import ./drive { Drive }
import ./failures { BadDisc, Damage, Refusal }

// Returns the disc, which is open to read, and the backup, which is open to burn.
pub fn open_pair(path: Path, backup_path: Path) -> (Drive, Drive) {
  // It changes only the backup, and only once the disc is open and is known to be another file.
  claim before io.open_to_write(opened, _, _) { opened == backup_path }
  claim before io.save_new(made, _, _) {
    made == backup_path and has_temporary_name(path) returned false
  }

  claim before open_backup(_, _, _) {
    access.to_measure(path) returned _ and io.is_same_file(path, backup_path) returned false
  }

  claim if succeeds { result.1.has_path(backup_path) }

  loop {
    disc = access.to_measure(path) catch Damage(damage) {
      fail BadDisc { name: path.display(), damage }
    }

    if io.is_same_file(path, backup_path) { fail Refusal.same_disc }
    backup = open_backup(backup_path, path, disc.capacity())

    // While this waited, another copy may have brought the backup a later session. It starts again,
    // since holding one disc's lock while waiting for the other's could deadlock.
    if backup.used > disc.used and disc.has_grown() { continue }
    return (disc, backup)
  }
}

fn open_backup(path: Path, disc_path: Path, capacity: drive.Capacity) -> Drive {
  if not io.exists(path) {
    if has_temporary_name(disc_path) { fail Refusal.temporary_name }

    // Another copy may get there first.
    drive.create(path, capacity) catch io.Error { reason: :exists, .. } {}
  }

  backup = access.to_burn(path) catch Damage(damage) {
    fail BadDisc { name: path.display(), damage }
  }

  io.sync_parent(path)  // Whoever made it may have been killed before its name was saved.
  backup
}

// Making a disc clears away the file that has its temporary name, as a leftover. The path may be a
// link to that file, and the host may ignore case.
fn has_temporary_name(path: Path) -> Bool {
  real = io.real_path(path).lower_ascii()
  file_trees.is_unfinished(real.cut_last('/').1 else real)
}
