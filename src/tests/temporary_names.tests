// Files and discs that have the names which a command uses for itself.
import file_details
import io
import system { FakeDisk, FakeStdout }
import /src/commands { back_up, burn, extract }
import /src/drive
import /src/failures { Refusal }
import ./fixtures { extracted_files, on_host }

with Fs, Disk, FileInfo, FileControl = FakeDisk.new(), Console, Stdout = FakeStdout.new()

const here: Path = "."

type Job = extraction | backup(Path)

// Returns the files that a job makes for a while, which a kill would leave behind.
fn temporary_files(job: Job) -> List<Text> {
  var passing = Set<Text>()
  for killed_at in 0..12 {
    with Fs, Disk, FileInfo, FileControl = Disk.at_snapshot() {
      Fs.snapshot_at = killed_at
      match job {
        :extraction => extract("disc", "out", "/", none)
        :backup(vault) => back_up("disc", vault)
      }

      passing.extend(Disk.at_snapshot().files.keys().filter(path => not Fs.files.has(path)))
    }
  }

  expect not passing.is_empty()
  passing.keys()
}

test "whatever names an extraction uses for itself, files of those names are extracted too" {
  set_time_limit(120s)
  drive.create("disc", 1000)
  var paths = List<Text>(), added: List<Text> = ["x", "b/x", "x".repeat(255)]

  // Each round adds the names that the last one used.
  for _ in 0..3 {
    for path in added.filter(path => not paths.has(path)) {
      Fs.files["red"] = copy path.bytes
      burn("disc", [:add(on_host("red"), path)])
      paths.push(path)
    }

    extract("disc", "out", "/", none)
    expect extracted_files() == paths.map(path => (path, copy path.bytes)).sorted()
    io.remove_tree("out")
    added = temporary_files(:extraction).map(path => copy path.trim_prefix("out/"))
  }
}

type Alias = itself | link | hard_link | other_case

test "whatever names a copy uses for itself, a disc of one of those names stays as it was" {
  Fs.files["red"] = copy "1d red".bytes
  drive.create("disc", 20)
  burn("disc", [:add(on_host("red"), "a")])
  whole = copy Fs.files["disc"]
  vault = here.inside(each("vault", "v".repeat(255))) else panic("it has no dots")
  names = temporary_files(:backup(vault))

  alias = each(Alias.all)
  Fs.ignores_case = alias is :other_case
  for name in names {
    file = here.inside(if alias is :other_case { name.upper_ascii() } else { name })
      else panic("it's a name")
    if alias is :hard_link {
      file_details.make_hard_link("disc", file)
    } else {
      io.rename("disc", file)
    }

    if alias is :link {
      file_details.make_symlink_below(io.Folder.open_to_edit(here), "disc", name)
    }

    disc: Path = if alias is :link { "disc" } else { file }
    back_up(disc, vault) catch Refusal(_) {}
    expect io.exists(disc) and io.read(disc) == whole
  }
}
