import system { FakeDisk, FakeStdout }
import ./commands
import ./drive

with Fs, Disk, FileInfo, FileControl = FakeDisk.new(), Console, Stdout = FakeStdout.new()

fn artwork(name: Str) -> List<u8> { copy name.pad_end(5000, '.').bytes }

// Burns a session of six sectors.
fn add_file(name: Str) {
  Fs.files["art"] = artwork(name)
  commands.burn("disc", [:add("art", name)])
}

fn back_up() { commands.back_up("disc", "vault") }

test "a difference in any part of any sector is found, and nothing is burned" {
  drive.create("disc", 50)
  add_file("first")
  back_up()
  add_file("second")
  address = each(1..=6)
  (name, refusal) =
    each(("disc", Refusal.damaged_on_disc(address)), ("vault", Refusal.damaged_on_backup(address)))

  offset = each(0, 4079, 4080, 4088, 4095)
  Fs.files[name][address * 4096 + offset] ^= 1
  before = copy Fs.files
  expect back_up() fails Refusal(found) and found == refusal
  expect Fs.files == before
}

test "a sector that's torn on the backup is never burned again" {
  drive.create("disc", 50)
  add_file("first")
  torn = copy Fs.files["disc"][..2 * 4096 + each(1, 2048, 4095)]
  Fs.files["vault"] = torn
  expect back_up() fails Refusal.damaged_on_backup(2)
  expect Fs.files["vault"] == torn
}
