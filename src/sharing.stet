// Decides which of a session's files have to be burned, and whose bytes each of the others shares.
// Fingerprints only suggest what to compare, so two files that have the same one are still safe.
import io
import xxh
import ./failures { Damage }
import ./origin { Origin }
import ./redirections { is_kept }
import ./sector
import ./source { Source }
import ./span { Span }
import ./volume { Volume }

// A file's bytes are on the disc already, or are those of one of the session's fresh files.
pub type Home = burned(Span) | fresh(index: Size)

// `homes` has one for each file, in order, and `fresh` has the files that are to be burned.
pub type Sharing { pub readonly homes: List<Home> = [], pub readonly fresh: List<Source> = [] }

// Whether a home has just this file's bytes, if `stored` is the disc's image.
pub spec fn Home.suits(self, file: Origin, fresh: [Source], stored: [u8]) -> Bool {
  match self {
    :burned(place) => every contents: List<u8> {
      if file.holds(stored, contents) { origin.is_copy(stored, place, contents) }
    }
    :fresh(index) => index < fresh.size
      and file is :host(hosted)
      and (identical(hosted, fresh[index]) or hosted.is_twin_of(fresh[index]))
  }
}

pub fn share(edit base: Volume, files: [Origin]) -> Sharing {
  claim never uses files except [files.read]
  claim is_kept(base, old base) and base.session == old base.session

  // No damage stops it, and no file is given another's bytes or a damaged copy.
  claim succeeds or fails io.Error
  claim if succeeds { result.homes.size == files.size }
  claim every stored: List<u8> {
    if succeeds and base.disc.holds(stored) {
      every index, file in files { result.homes[index].suits(file, result.fresh, stored) }
    }
  }

  // What comes from the disc is never burned.
  claim if succeeds { result.fresh.size <= files.count(file => file is :host(_)) }

  burned = candidates(edit base, files)
  prints = fingerprints(edit base, files, burned)
  var known = Map<u64, List<Home>>(), sharing = Sharing {}
  for index, place in burned {
    if prints[files.size + index] is some(print) {
      known.get_or_insert(print, []).push(:burned(place))
    }
  }

  for index, file in files {
    invariant is_kept(base, old base) and base.session == old base.session
    invariant sharing.homes.size == index
    invariant sharing.fresh.size <= files[..index].count(done => done is :host(_))
    invariant every stored: List<u8> {
      if base.disc.holds(stored) {
        every done in 0..index {
          sharing.homes[done].suits(files[done], sharing.fresh, stored)
        }
      }
    }

    match file {
      :disc(place) => sharing.homes.push(:burned(place))
      :host(hosted) => {
        print = prints[index] else panic("only what's on the disc can be damaged")
        sharing.add(edit base, hosted, edit known.get_or_insert(print, []))
      }
    }
  }

  sharing
}

// Gives a file the first of these homes that has its bytes, or else a fresh one.
fn Sharing.add(edit self, edit base: Volume, file: Source, edit alike: List<Home>) {
  claim is_kept(base, old base) and base.session == old base.session
  claim if succeeds {
    @homes.size == old @homes.size + 1
      and @homes[..old @homes.size] == old @homes
      and (identical(@fresh, old @fresh) or identical(@fresh, old @fresh + [file]))
  }

  claim every stored: List<u8> {
    if succeeds and base.disc.holds(stored) {
      @homes[old @homes.size].suits(:host(file), @fresh, stored)
    }
  }

  for home in alike {
    is_same = match home {
      :burned(place) => Origin.host(file).is_at(edit base, place)
      :fresh(index) => file.has_bytes_of(@fresh[index])
    }

    if is_same { return @homes.push(home) }
  }

  // An empty file has nothing to share.
  if file.size > 0 { alike.push(:fresh(@fresh.size)) }
  @homes.push(:fresh(@fresh.size))
  @fresh.push(file)
}

// Returns the spans that could hold one of the host's files. If there's no data to burn, it reads
// nothing.
fn candidates(edit base: Volume, files: [Origin]) -> List<Span> {
  var sizes = Set<Int>()
  for file in files {
    if file is :host(hosted) and hosted.size > 0 { sizes.add(hosted.size) }
  }

  if sizes.is_empty() { [] } else { base.spans_of_sizes(sizes) }
}

// Returns a number for each file and then each span, which is the same if their bytes are, or none
// for one that's found to be damaged. It starts as the size. While a file has more than one other
// to be compared with, their first sectors are hashed, and then the whole of each.
fn fingerprints(edit base: Volume, files: [Origin], burned: [Span]) -> List<u64?> {
  claim is_kept(base, old base) and base.session == old base.session

  var prints: List<u64?> =
    files.map(file => some(u64(file.size()))) + burned.map(place => some(u64(place.size)))
  for (hashed, limit) in [(0, sector.payload_size), (sector.payload_size, 1 << 48)] {
    crowded = crowded_prints(prints, files.size)
    for index, edit print in prints {
      if not crowded.has(print else continue) { continue }
      file: Origin = files.get(index) else Origin.disc(burned[index - files.size])
      if file.size() > hashed { print = hash_of(edit base, file, min(file.size(), limit)) }
    }
  }

  prints
}

// Returns those of the first `count` fingerprints that are in the list three times or more.
fn crowded_prints(prints: [u64?], count: Size) -> Set<u64> {
  var times = Map<u64, Int>()
  for print in prints { times.increment(print else continue) }
  Set.of(prints[..count].filter_map(print => print).filter(print => times[print] >= 3))
}

// Hashes a file's size and its first `size` bytes, or returns none if those are damaged.
fn hash_of(edit base: Volume, file: Origin, size: span.Offset) -> u64? {
  claim is_kept(base, old base) and base.session == old base.session

  var hash = xxh.Xxh64.new(u64(file.size()))
  match file {
    :disc(place) => base.each_chunk(
      Span { ..place, size },
      chunk => hash.add(chunk),
    ) catch Damage(_) {
      return none
    }
    :host(hosted) => {
      var reader = hosted.open()
      for done in 0..size by volume.chunk_size {
        reader.advance()
        hash.add(reader.chunk.first_items(size - done))
      }
    }
  }

  hash.digest()
}
