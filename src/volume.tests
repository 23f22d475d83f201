import system { FakeDisk }
import ./burner
import ./redirections { Redirection }
import ./span { Pack }
import ./tests/faults { damage_sector }

with Fs, Disk, FileInfo, FileControl = FakeDisk.new()

fn listing(entries: [(directory.Name, directory.Kind, Number)]) -> List<u8> {
  directory.encode(Map.of(entries, ((name, kind, number)) => (name, Entry { kind, number })))
}

// Burns one session by hand, in which virtual number n leads to records[n]. Each starts a sector.
fn volume_of(records: [List<u8>], redirect: fn(Span) -> Span = unchanged) -> Volume {
  var contents = Pack.new(1), entries = List<Redirection>()
  for number, record in records {
    entries.push(Redirection { number, to: redirect(contents.add(record)) })
    _ = contents.add(List.filled(record.size.round_up(sector.payload_size) - record.size, u8(0)))
  }

  var pages = Pack.new(1 + sector.count_for(contents.bytes.size))
  drive.create("disc", 1000)
  var blank = Volume.new(drive.open_to_burn("disc"), session.blank)
  revised = redirections.blank.revised(entries, edit pages, edit blank)
  plan = burner.Plan {
    follows: session.blank,
    first_sector: 1,
    files: [],
    directories: contents.bytes,
    pages: pages.bytes,
    table: revised,
  }

  var disc = take blank.disc
  burner.burn(edit disc, plan, Moment.epoch())
  newest(disc)
}

fn unchanged(place: Span) -> Span { place }

fn Volume.contents(edit self, path: Str) -> List<u8> {
  var bytes = List<u8>()
  place = @span_of(@find(location.parse(path)).number)
  @each_chunk(place, chunk => bytes.extend(chunk))
  bytes
}

fn sample(artwork: [u8]) -> Volume {
  root = listing([("z", :file, 3), ("birds", :directory, 1)])
  volume_of([root, listing([("puffin", :file, 2)]), copy artwork, []])
}

test "a file reads back at any size" {
  size = each(0, 1, 4079, 4080, 4081, chunk_size, chunk_size + 1)
  artwork = List.filled_by(size, i => u8(i % 251))
  var volume = sample(artwork)
  expect volume.contents("birds/puffin") == artwork
}

test "paths are found, and walked in order" {
  var volume = sample("art")
  expect volume.walk(0).map(found => found.path) == ["birds", "birds/puffin", "z"]
  expect volume.contents("birds/tern") fails Refusal.missing("/birds/tern")
  expect volume.contents("z/tern") fails Refusal.not_directory("/z")
}

test "a damaged sector is reported, and the other files still read" {
  var volume = sample("art")
  damage_sector(edit Fs.files["disc"], 3)
  expect volume.contents("birds/puffin") fails Damage.bad_sector(3)
  expect volume.contents("z") == []
}

// The file starts in sector 3, and has two whole chunks and then three sectors.
test "damage anywhere in a long file is reported, and nothing from there on is handed out" {
  set_time_limit(120s)
  artwork = List.filled_by(2 * chunk_size + 9000, i => u8(i % 251))
  var volume = sample(artwork)
  place = volume.span_of(2)
  for index in [0, 1, 100, 255, 256, 257, 511, 512, 513, 514] {
    damage_sector(edit Fs.files["disc"], 3 + index, offset: 100)
    var handed_out = List<u8>()
    expect volume.each_chunk(place, chunk => handed_out.extend(chunk)) fails Damage(damage)
      and damage == :bad_sector(3 + index)
    expect handed_out == artwork[..index / 256 * chunk_size]
    damage_sector(edit Fs.files["disc"], 3 + index, offset: 100)
  }
}

test "damage anywhere in a long directory is reported" {
  var volume = volume_of([listing([("a".repeat(9000), :file, 1)]), []])
  address = each(1..=3)
  damage_sector(edit Fs.files["disc"], address, offset: 100)
  expect volume.walk(0) fails Damage(damage) and damage == :bad_sector(address)
}

test "a directory that holds itself is damage" {
  var volume = volume_of([listing([("a", :directory, 1)]), listing([("b", :directory, 0)])])
  expect volume.walk(0) fails Damage.bad_directory
}

test "a span outside the session is damage" {
  at = each(0, 5 * sector.payload_size, (1 << 48) - 1)
  var volume = volume_of([listing([("a", :file, 0)])], place => Span { ..place, at })
  expect volume.walk(0) fails Damage.bad_table
}
