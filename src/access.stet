// Which disc each command accepts. Only the label gives a disc's capacity, so a command that needs
// that refuses a disc whose label is damaged.
import io
import ./drive
import ./drive { Drive }
import ./failures { Damage }
import ./session

// `sessions`, `list`, `cat` and `extract` need only the sessions. Without a label, it takes a
// complete one to show that the file is a disc.
pub fn to_browse(path: Path) -> Drive {
  var disc = drive.open_to_read(path)
  if not disc.has_label() {
    if not session.has_any(edit disc) { fail Damage.not_a_disc }
    io.print_error("wov: the disc's label is damaged, so it can be read, but not burned or copied")
  }

  disc
}

// `status`, `preview` and `copy`, for its DISC, need the capacity too.
pub fn to_measure(path: Path) -> Drive {
  claim if succeeds { result.name() == path.display() and result.label is not none }
  claim every bytes: List<u8> {
    if succeeds and result.holds(bytes) { result.used == (bytes.size + 4095) / 4096 }
  }

  disc = drive.open_to_read(path)
  if not disc.has_label() { fail Damage.not_a_disc }
  disc
}

// `burn` and `copy`, for its BACKUP, need the capacity, and the disc to themselves.
pub fn to_burn(path: Path) -> Drive {
  claim if succeeds { result.label is not none }

  disc = drive.open_to_burn(path)
  if not disc.has_label() { fail Damage.not_a_disc }
  disc
}
