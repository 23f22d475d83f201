// Where a file's bytes come from, and whether they're the same as others. The comparisons go by the
// bytes themselves, since no size, time or checksum can show that.
import ./failures { Damage }
import ./image
import ./redirections { is_kept }
import ./source { Source }
import ./span
import ./span { Span }
import ./volume { Volume, chunk_size }

pub type Origin = host(Source) | disc(Span)

pub fn Origin.size(self) -> span.Offset {
  match self {
    :host(file) => file.size
    :disc(place) => place.size
  }
}

// Whether a span holds just these contents, in sectors that are intact.
pub spec fn is_copy(stored: [u8], place: Span, contents: [u8]) -> Bool {
  place.size == contents.size and image.has_at(stored, place.at, contents)
}

// Whether these are the file's bytes, if `stored` is the disc's image.
pub spec fn Origin.holds(self, stored: [u8], contents: [u8]) -> Bool {
  match self {
    :host(file) => file.holds(contents)
    :disc(place) => is_copy(stored, place, contents)
  }
}

// Whether this file, or the span that it's compared with, is where no file can be.
pub spec fn Origin.is_forged(self, base: Volume, place: Span) -> Bool {
  not base.could_be_file(place) or (self is :disc(own) and not base.could_be_file(own))
}

// Whether a comparison's answer is right. It's true only if the span has an intact copy of every
// byte. And it always is then, unless a table is forged.
pub spec fn Origin.is_compared(self, base: Volume, place: Span, answer: Bool) -> Bool {
  every stored: List<u8> {
    every contents: List<u8> {
      if base.disc.holds(stored) and @holds(stored, contents) {
        is_same = is_copy(stored, place, contents)
        if answer { is_same } else { not is_same or @is_forged(base, place) }
      }
    }
  }
}

// Whether a span has just this file's bytes. A damaged copy differs, so that it can be replaced.
pub fn Origin.is_at(self, edit base: Volume, place: Span) -> Bool {
  claim never uses files except [files.read]
  claim is_kept(base, old base) and base.session == old base.session
  claim if succeeds { @is_compared(base, place, result) }

  @size() == place.size and match self {
    :host(file) => has_source(edit base, place, file)
    :disc(other) => other == place or has_span(edit base, place, other)
  }
}

fn has_source(edit base: Volume, place: Span, file: Source) -> Bool {
  proved require place.size == file.size
  claim is_kept(base, old base) and base.session == old base.session
  claim if succeeds { Origin.host(file).is_compared(base, place, result) }

  var reader = file.open()
  while reader.remaining > 0 {
    invariant reader.is_of(file)
      and (reader.remaining == 0 or (file.size - reader.remaining) % 4080 == 0)
    invariant is_kept(base, old base) and base.session == old base.session
    invariant every stored: List<u8> {
      every contents: List<u8> {
        if base.disc.holds(stored) and file.holds(contents) {
          image.has_at(stored, place.at, contents[..file.size - reader.remaining])
        }
      }
    }

    at = place.at + place.size - reader.remaining
    reader.advance()
    prove every stored: List<u8> {
      every contents: List<u8> {
        if file.holds(contents) and image.has_at(stored, place.at, contents) {
          image.has_at(stored, at, reader.chunk)
        }
      }
    }

    burned = base.chunk_at(Span { at, size: reader.chunk.size }) catch Damage(_) { return false }
    if burned != reader.chunk { return false }
  }

  true
}

fn has_span(edit base: Volume, place: Span, other: Span) -> Bool {
  proved require place.size == other.size
  claim is_kept(base, old base) and base.session == old base.session
  claim if succeeds { Origin.disc(other).is_compared(base, place, result) }

  var done = 0
  while done < place.size {
    invariant 0 <= done <= place.size and (done == place.size or done % 4080 == 0)
    invariant is_kept(base, old base) and base.session == old base.session
    invariant every stored: List<u8> {
      every contents: List<u8> {
        if base.disc.holds(stored) and is_copy(stored, other, contents) {
          image.has_at(stored, place.at, contents[..done])
        }
      }
    }

    size = min(place.size - done, chunk_size)
    prove every stored: List<u8> {
      every contents: List<u8> {
        if is_copy(stored, other, contents) {
          image.has_at(stored, other.at + done, contents[done..done + size])
            and if is_copy(stored, place, contents) {
              image.has_at(stored, place.at + done, contents[done..done + size])
            }
        }
      }
    }

    wanted = base.chunk_at(Span { at: other.at + done, size }) catch Damage(_) { return false }
    burned = base.chunk_at(Span { at: place.at + done, size }) catch Damage(_) { return false }
    if burned != wanted { return false }
    done += size
  }

  true
}
