// What each command does and prints.
import ./drive

pub fn status(path: Path) {
  disc = drive.open_to_read(path)
  Console.print("sectors: {disc.capacity} in all, {disc.used} used, {disc.free()} free")
}
