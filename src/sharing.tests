import crc
import system { FakeDisk, FakeStdout }
import ./commands
import ./drive
import ./failures { Interrupted }
import ./tests/faults { damage_sector, fail_at, steps_from }
import ./tests/fixtures { on_host }

with Fs, Disk, FileInfo, FileControl = FakeDisk.new(), Console, Stdout = FakeStdout.new()

// Burns a session that has just these files, checks that they read back, and returns its data
// sectors.
fn data_for(files: [List<u8>]) -> Int {
  if not Fs.files.has("disc") { drive.create("disc", 5000) }
  folder = "{Fs.files["disc"].size}"
  for index, contents in files { Fs.files["{folder}/{folder}/{index}"] = contents }
  Console.out.clear()
  commands.burn("disc", [:mirror(on_host(folder), "/")])
  data = Console.out.cut('(').1?.words().first()?.to_int() else panic("it says what it took")
  for index, contents in files {
    Console.out.clear()
    commands.cat("disc", "{folder}/{index}", none)
    expect Console.out == contents
  }

  data
}

fn stamps(names: [Str]) -> List<List<u8>> { names.map(name => copy name.bytes) }

test "bytes are burned once, in a session or across many" {
  expect data_for(stamps(["red", "tan", "red", "", ""])) == 2
  expect data_for(stamps(["blue"])) == 1
  expect data_for(stamps(["tan", "blue", "red", "sky", "sky"])) == 1
}

test "files with the same size and checksum keep their own bytes" {
  puffin = copy "puffin, 1d, red.".bytes
  same_hash = concat(["a tern, ", u64(0x7229_3a08_e71b_da72).le_bytes()])
  var same_crc = copy puffin
  for at, mask in [0xf1, 0x76, 0xec, 0x05, 0x01] { same_crc[at] ^= u8(mask) }
  expect xxh.xxh64(same_hash, 16) == xxh.xxh64(puffin, 16)
  expect crc.crc32c(0, same_crc) == crc.crc32c(0, puffin)

  burned_first = if each(false, true) { data_for([puffin]) } else { 0 }
  expect burned_first + data_for([same_hash, same_crc, puffin, same_hash]) == 3
  expect data_for([puffin, same_crc, same_hash]) == 0
}

test "long files that differ in any one byte are told apart" {
  set_time_limit(120s)
  master = List.filled_by(volume.chunk_size + 1, i => u8(i % 251))
  var retouched = copy master
  retouched[each(0, 4080, volume.chunk_size)] ^= 1
  expect data_for([master, retouched]) == 2 * 257
  expect data_for([retouched, master]) == 0
}

test "a damaged copy is never reused, and doesn't hide a sound one" {
  sheet = "sheet".repeat(1000)
  files = stamps(List.filled(each(1, 2), sheet[..]))  // With two, the copies are hashed first.
  expect data_for(files) == 2
  address = each(1, 2)
  damage_sector(edit Fs.files["disc"], address, offset: 4000)
  expect data_for(files) == 2
  expect data_for(files) == 0
}

test "damage to one session doesn't stop the search of the others" {
  for name in ["red", "tan", "sky", "ash"] { expect data_for(stamps([name])) == 1 }

  // The second session's sectors are its data, directories, pages, spare and closing sector.
  for address in 6..=10 {
    if each(false, true) { damage_sector(edit Fs.files["disc"], address, offset: 4000) }
  }

  expect data_for(stamps(["red", "sky", "new"])) == 1
}

test "nothing is reused from an unfinished or a withdrawn session" {
  expect data_for(stamps(["red"])) == 1
  fail_at(each(steps_from(:body_write)))
  expect data_for(stamps(["tan"])) fails Interrupted { may_be_complete: false, .. }
  if each(false, true) { expect data_for(stamps(["sky"])) == 1 }
  expect data_for(stamps(["red", "tan"])) == 1
}
