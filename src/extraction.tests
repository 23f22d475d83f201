import system { FakeDisk, FakeStdout }
import ./commands { burn, extract }
import ./drive
import ./failures { Incomplete, Refusal }
import ./tests/fixtures { burn_master, extracted_files, master, on_host }

with Fs, Disk, FileInfo, FileControl = FakeDisk.new(), Console, Stdout = FakeStdout.new()

// Names for a host that ignores case, and takes at most 255 bytes.
type Spelling = upper | lower | other | too_long
type Spelled = List<Spelling> where 1 <= it.size <= 3

fn path_of(spelled: [Spelling]) -> Text {
  spelled
    .map(name => match name {
      :upper => "A"
      :lower => "a"
      :other => "b"
      :too_long => "a".repeat(256)
    })
    .join("/")
}

// Of two names that are the same to the host, it takes the first in order.
fn is_taken(file: [Spelling], files: [Spelled]) -> Bool {
  for depth, name in file {
    twin = copy file[..depth] + [Spelling.upper]
    if name is :too_long or (name is :lower and files.any(other => other.starts_with(twin))) {
      return false
    }
  }

  true
}

test "whatever names the host won't take, every other file is extracted to its own path" (
  drawn: List<Spelled>,
) {
  drive.create("disc", 100)
  var files = List<Spelled>()
  for spelled in drawn.first_items(8) {
    Fs.files["red"] = copy path_of(spelled).bytes
    burn("disc", [:add(on_host("red"), path_of(spelled))]) catch Refusal(_) { continue }
    files.push(spelled)
  }

  taken = files.filter(file => is_taken(file, files))
  Fs.ignores_case = true
  var is_whole = true
  extract("disc", "out", "/", none) catch Incomplete(_) { is_whole = false }
  expect is_whole == (taken == files)
  extracted = Fs.files.filter_map((path, contents) => {
    (copy try path.strip_prefix("out/"), contents.utf8_lossy())
  })

  expect extracted.sorted() == taken.map(file => (path_of(file), path_of(file))).sorted()
}

test "an extraction that's killed, or meets an error, leaves no part of a file under its name" {
  set_time_limit(120s)
  burn_master()
  stopped_at = each(0..16)
  if each(false, true) {
    Fs.snapshot_at = stopped_at
    extract("disc", "out", "/", none)
    if Disk.at_snapshot().files.get("out/master") is some(left) { expect left == master() }
  } else {
    Fs.failing_changes = [stopped_at]
    extract("disc", "out", "/", none) catch io.Error(_) {}
    expect extracted_files().all(file => file == ("master", master()))
  }
}
