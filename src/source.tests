import file_details
import system { FakeDisk }

fn disk_with_artwork() -> FakeDisk {
  var disk = FakeDisk.new()
  for name in ["disc", "art/birds/puffin", "art/seal"] { disk.files[name] = copy name.bytes }
  disk
}

with Fs, Disk, FileInfo, FileControl = disk_with_artwork()

fn scan_for_disc(path: Path) -> List<Item> { scan(path, io.open("disc").stat()) }

fn seal() -> Source {
  some(:host(file)) = scan_for_disc("art/seal")[0].origin else panic("it's a file")
  file
}

fn Source.chunk_sizes(self) -> List<Int> {
  var reader = @open(), sizes = List<Int>()
  while reader.remaining > 0 {
    reader.advance()
    sizes.push(reader.chunk.size)
  }

  sizes
}

test "a folder is listed with all that's in it" {
  expect scan_for_disc("art").map(item => (item.below, item.origin?.size()))
    == [("", none), ("birds", none), ("birds/puffin", 16), ("seal", 8)]
}

test "a link in a folder is refused, and so is the disc itself" {
  expect scan_for_disc(".") fails Refusal.own_image(_)
  file_details.make_symlink("seal", "art/link")
  expect scan_for_disc("art") fails Refusal.special_file("art/link")
}

test "a file that can't be read is found by the scan" {
  Fs.denied = ["art/seal"]
  expect scan_for_disc("art") fails io.Error { reason: :denied, .. }
}

test "a file comes in whole chunks, and then the rest" {
  io.save("art/seal", List.filled(2 * chunk_size + 5, u8(1)))
  expect seal().chunk_sizes() == [chunk_size, chunk_size, 5]
}

test "a change since the scan is noticed" {
  scanned = seal()
  io.save("art/seal", each("short", "the same", "much longer"))
  expect scanned.chunk_sizes() fails io.Error { reason: :changed, .. }
}

test "a change to a file that was empty at the scan is noticed" {
  io.save("art/seal", "")
  scanned = seal()
  expect scanned.chunk_sizes() == []
  io.save("art/seal", "exported at last")
  expect scanned.chunk_sizes() fails io.Error { reason: :changed, .. }
}
