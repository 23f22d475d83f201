// Images whose sectors are intact, but say what no burn would.
import system { FakeDisk, FakeStdout }
import /src/commands { burn, extract, list, preview, sessions, status }
import /src/drive
import /src/failures { Damage }
import /src/sector
import ./fixtures { on_host }

with Fs, Disk, FileInfo, FileControl = FakeDisk.new(), Console, Stdout = FakeStdout.new()

// Changes one byte of a sector and mends its checksum, as the maker of a hostile image could.
fn forge(address: Int, at: Int, byte: u8) {
  var raw = copy Fs.files["disc"][address * sector.size..(address + 1) * sector.size]
  kind = sector.tag_of(raw, address)?.kind else panic("it was just burned")
  raw[at] = byte
  tag = sector.Tag { kind, session: raw.load_le32(4080), previous: raw.load_le32(4084) }
  sector.seal(edit raw, address, tag)
  Fs.files["disc"][address * sector.size..(address + 1) * sector.size].copy_from(raw)
}

test "no image makes a command panic or rewrite a sector" {
  Fs.files["red"] = copy "1d red".bytes
  Fs.files["art/tan"] = copy "1d tan".bytes
  drive.create("disc", 40)
  burn("disc", [:add(on_host("red"), "a/b"), :add(on_host("art/tan"), "c")])
  burn("disc", [:move("c", "a/d")])

  // These are the bytes in use: the directories, and then the table, its summary and its tag.
  // The spare is read only if the closing sector is lost.
  (address, at) = each(
    List.filled_by(16, i => (7, i))
      + List.filled_by(48, i => (8, i))
      + List.filled_by(4, i => (9, i))
      + List.filled_by(8, i => (9, sector.payload_size + i))
      + List.filled_by(48, i => (10, sector.payload_size - 40 + i))
  )

  forge(address, at, each(0, 1, 4, 0xff))
  if address == 9 { Fs.files["disc"].truncate(10 * sector.size) }
  before = copy Fs.files["disc"]

  status("disc") catch _ {}
  sessions("disc") catch _ {}
  list("disc", "/", 1) catch _ {}
  preview("disc", [:remove("a/b"), :move("a/d", "a/b")], lists_paths: true) catch _ {}
  extract("disc", "out", "/", none) catch _ {}
  burn("disc", [
    :add(on_host("red"), "e/f"),
    :correct(on_host("red"), "a/d"),
    :move("a/b", "g"),
  ]) catch _ {}
  burn("disc", [:add(on_host("red"), "e/h"), :add(on_host("red"), "a/b/i/j")]) catch _ {}
  burn("disc", [:restore(2, "a", "k"), :mirror(on_host("art"), "a")]) catch _ {}
  burn("disc", [:restore(1, "/", "/")]) catch _ {}
  expect Fs.files["disc"].starts_with(before)
}

test "a summary or a directory that names more than its session could hold is damage" {
  Fs.files["red"] = copy "1d red".bytes
  drive.create("disc", 20)
  burn("disc", [:add(on_host("red"), "a")])
  (address, at, damage) = each(
    (2, 1, Damage.bad_directory),                          // This is the file's virtual number.
    (5, sector.payload_size - 18, Damage.bad_session(1)),  // This is the size of the table.
  )

  forge(address, at, 2)
  expect burn("disc", [:add(on_host("red"), "b")]) fails Damage(found) and found == damage
}

test "a session isn't built on a directory that holds itself" {
  Fs.files["red"] = copy "1d red".bytes
  drive.create("disc", 20)
  burn("disc", [:add(on_host("red"), "a")])
  forge(2, 1, 0)
  expect burn("disc", [:add(on_host("red"), "b")]) fails Damage.bad_directory
}

test "a disc of another format isn't touched" {
  drive.create("disc", 20)
  forge(0, "wov disc, format ".size, '2')
  expect burn("disc", []) fails Damage.not_a_disc
}

test "a disc of another format isn't read as one whose label is damaged" {
  Fs.files["red"] = copy "1d red".bytes
  drive.create("disc", 20)
  burn("disc", [:add(on_host("red"), "a")])
  forge(0, "wov disc, format ".size, '2')
  expect list("disc", "/", none) fails Damage.not_a_disc
}
