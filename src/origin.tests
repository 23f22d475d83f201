// Comparing long files, as corrections and restores do.
import system { FakeDisk, FakeStdout }
import ./commands { burn, cat }
import ./tests/faults { damage_sector }
import ./tests/fixtures { burn_master, on_host, previewed, printed }

with Fs, Disk, FileInfo, FileControl = FakeDisk.new(), Console, Stdout = FakeStdout.new()

test "a correction to any one byte of a long file is burned" {
  set_time_limit(120s)
  burn_master()
  expect previewed([:correct(on_host("master"), "master")]) == 0

  chunk = volume.chunk_size
  for at in [0, 4080, chunk - 1, chunk, 2 * chunk - 1, 2 * chunk, 2 * chunk + 8999] {
    Fs.files["master"][at] ^= 1
    expect previewed([:correct(on_host("master"), "master")]) == 515 + 3
    Fs.files["master"][at] ^= 1
  }

  Fs.files["master"][2 * chunk + 8999] ^= 1
  burn("disc", [:correct(on_host("master"), "master")])
  Console.out.clear()
  cat("disc", "master", none)
  expect Console.out == Fs.files["master"]
}

test "a correction that only shortens a file, or adds the zeros that pad it, is burned" {
  burn_master()
  if each(false, true) { Fs.files["master"].push(0) } else { _ = Fs.files["master"].pop() }
  expect previewed([:correct(on_host("master"), "master")]) == 515 + 3
}

test "a correction replaces a long file whose copy is damaged near its end" {
  burn_master()
  damage_sector(edit Fs.files["disc"], 515, offset: 4000)  // This byte is padding.
  expect previewed([:correct(on_host("master"), "master")]) == 515 + 3
}

test "a restore compares two copies of a long file to their last byte" {
  set_time_limit(120s)
  burn_master()

  // The damage is undone, so the disc may have the same bytes twice, as earlier releases left them.
  differs = each(false, true)
  if differs { Fs.files["master"][2 * volume.chunk_size + 8999] ^= 1 }
  damage_sector(edit Fs.files["disc"], 515)
  expect burn("disc", [:restore(1, "master", "copy")]) fails Damage.bad_sector(515)
  burn("disc", [:correct(on_host("master"), "master")])
  damage_sector(edit Fs.files["disc"], 515)
  _ = printed()
  expect previewed([:restore(1, "/", "/")]) == if differs { 3 } else { 0 }
}
