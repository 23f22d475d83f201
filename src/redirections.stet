// The translation table, which redirects each virtual number to the span that holds its file or
// directory. It's a tree of small pages. A session burns only the pages on the way to the numbers
// that it changed, and shares the rest with the sessions before it.
part proofs/redirections

import cursor
import io
import ./failures { Damage }
import ./image
import ./span { Pack, Span }

// With 64 entries to a page, one change to a table of 16 million numbers fits in a single sector.
const page_bits = 6
const page_entries = 1 << page_bits

// A number is never reused, so it means the same file in every session that has it.
pub type Number = Int where 0 <= it < 1 << 48
pub type Count = Int where 1 <= it < 1 << 48

// It has the numbers below `count`. Level 0 is their spans, and each level above has the spans of
// the pages that hold the level below. `top` is the one span in the highest level.
pub data Table { count: Count, top: Span }

pub const root: Number = 0

// A blank disc has just an empty root directory.
pub const blank = Table { count: 1, top: span.empty }

pub data Redirection { number: Number, to: Span }

// Where a table's pages are read from.
pub trait Shelf {
  page_at(edit self, place: Span) -> List<u8> fails Damage | io.Error

  // These are the file that it reads, and whether all that it has cached is in an image.
  spec file_name(self) -> Str { "" }
  spec is_view_of(self, _stored: [u8]) -> Bool { false }
}

// Whether a shelf began as a view of this image, and every read since has agreed with it.
pub spec fn shows<S: Shelf>(shelf: S, stored: [u8]) -> Bool {
  shelf.is_view_of(stored) and io.holds(shelf.file_name(), stored)
}

// Whether a shelf is still a view of the image that it began with.
pub spec fn is_kept<S: Shelf>(shelf: S, began: S) -> Bool {
  shelf.file_name() == began.file_name() and every stored: List<u8> {
    if shows(began, stored) { shelf.is_view_of(stored) }
  }
}

// Returns the span in a page's slot, or none if there's no such slot.
spec fn slot_of(stored: [u8], page: Span?, slot: Int) -> Span? {
  place = try page
  if (slot + 1) * 12 > place.size { return none }
  span.encoded_at(image.payloads(stored), place.at + slot * 12)
}

// Returns span number `index` of a level, as an image has it.
spec fn Table.stored_span(self, stored: [u8], level: Int, index: Int) -> Span? {
  decreases max(@height() - level, 0)

  if level >= @height() { return @top }
  slot_of(stored, @stored_span(stored, level + 1, index / 64), index % 64)
}

// Returns where the table leads a number, in an image that has its pages.
pub spec fn Table.leads(self, stored: [u8], number: Int) -> Span? {
  if 0 <= number < @count { @stored_span(stored, 0, number) } else { none }
}

fn Table.height(self) -> Int {
  claim 0 <= result <= 8
  claim every level in 0..=8 { (above(@count - 1, level) == 0) == (level >= result) }

  prove every level in 0..=8 { above(@count - 1, level) == (@count - 1) >> (level * 6) } by {
    above_is_shift(@count - 1, level)
  }

  u64(@count - 1).bit_width().ceil_div(page_bits)
}

fn Table.width(self, level: Int) -> Int {
  proved require 0 <= level <= 8
  claim result == above(@count - 1, level) + 1

  proof above_is_shift(@count - 1, level)
  ((@count - 1) >> (level * page_bits)) + 1
}

// Returns span number `index` of a level.
fn Table.span_at(self, level: Int, index: Int, edit shelf: any Shelf) -> Span {
  proved require 0 <= level <= @height() and 0 <= index
  claim is_kept(shelf, old shelf)
  claim every stored: List<u8> {
    if succeeds and shows(old shelf, stored) { @stored_span(stored, level, index) == result }
  }

  var found = @top
  for below in reverse level..@height() {
    invariant is_kept(shelf, old shelf)
    invariant every stored: List<u8> {
      if shows(old shelf, stored) {
        @stored_span(stored, below, above(index, below - level)) == found
      }
    }

    proof above_is_shift(index, below - level)
    slot = (index >> ((below - level) * page_bits)) % page_entries
    found = span_in(shelf.page_at(found), slot)
  }

  found
}

fn span_in(page: [u8], slot: Int) -> Span {
  claim if succeeds { span.encoded_at(page, slot * 12) == result }

  var input = cursor.new(page.slice(slot * span.encoded_size, page.size) else fail Damage.bad_table)
  span.read(edit input) catch _ { fail Damage.bad_table }
}

pub fn Table.look_up(self, number: Number, edit shelf: any Shelf) -> Span {
  claim is_kept(shelf, old shelf)
  claim every stored: List<u8> {
    if succeeds and shows(old shelf, stored) { @leads(stored, number) == result }
  }

  if number >= @count { fail Damage.bad_table }
  @span_at(0, number, edit shelf)
}

// Returns the spans that the table leads to, apart from those below a page that's damaged or that's
// in `seen`. So a page that many sessions share is read just once.
pub fn Table.unseen_spans(self, edit seen: Set<Span>, edit shelf: any Shelf) -> List<Span> {
  claim is_kept(shelf, old shelf)

  var spans: List<Span> = [@top]
  for _ in 0..@height() {
    for place in replace(edit spans, []) {
      // A forged page could be as long as the disc.
      if seen.has(place) or place.size > page_entries * span.encoded_size { continue }
      seen.add(place)
      page = shelf.page_at(place) catch Damage(_) { continue }
      for slot in 0..page.size / span.encoded_size { spans.push(span_in(page, slot)) }
    }
  }

  spans
}

// Returns the spans in page number `index` of a level, or none of them if the table has no such
// page yet. When a table grows taller, its old top is the first span in a new page.
fn Table.page(self, level: Int, index: Int, edit shelf: any Shelf) -> List<Span> {
  proved require 0 <= level <= 8 and 0 <= index
  claim is_kept(shelf, old shelf)
  claim if succeeds { result.size == (@held(level) - index * 64).clamp(0, 64) }
  claim every stored: List<u8> {
    if succeeds and shows(old shelf, stored) {
      every slot, found in result { @stored_span(stored, level, index * 64 + slot) == found }
    }
  }

  size = min(@width(level) - index * page_entries, page_entries)
  if size <= 0 or level > @height() { return [] }
  if level == @height() { return [@top] }
  place = @span_at(level + 1, index, edit shelf)
  bytes = shelf.page_at(place)
  List.filled_by(size, slot => span_in(bytes, slot))
}

pub spec fn has_number(changes: [Redirection], number: Int) -> Bool {
  any change in changes { change.number == number }
}

// Whether this table has these redirections, and every other one that the earlier table has.
pub spec fn Table.is_revision_of(
  self,
  earlier: Table,
  changes: [Redirection],
  stored: [u8],
) -> Bool {
  (every change in changes { @leads(stored, change.number) == change.to })
    and every number in 0..earlier.count {
      has_number(changes, number) or @leads(stored, number) == earlier.leads(stored, number)
    }
}

// Returns the table with these redirections, and adds its new pages to `pack`. They have to be in
// order, and new numbers have to follow on from the old ones with no gap.
pub fn Table.revised(
  self,
  redirections: [Redirection],
  edit pack: Pack,
  edit shelf: any Shelf,
) -> Table {
  require every at in 1..redirections.size { redirections[at - 1].number < redirections[at].number }
  require redirections.is_empty() or redirections[0].number <= @count
  claim pack.start() == (old pack).start() and is_kept(shelf, old shelf)
  claim if succeeds { result.count >= @count }

  // Once its pages are burned, it has each of these redirections, and keeps every other one.
  claim every stored: List<u8> {
    if succeeds and shows(old shelf, stored) and pack.is_in(stored) {
      result.is_revision_of(self, redirections, stored)
    }
  }

  last = redirections.last() else return self
  prove is_rising(redirections)
  var revised = Table { count: max(@count, last.number + 1), top: @top }
  var changes = copy redirections
  for level in 0..revised.height() {
    invariant is_kept(shelf, old shelf)
    invariant changes[changes.size - 1].number <= above(revised.count - 1, level)

    // Any top that gets this level right gets the lowest level right.
    invariant every stored: List<u8> {
      every finished: Table {
        if shows(old shelf, stored)
            and pack.is_in(stored)
            and finished.count == revised.count
            and @becomes(finished, stored, level, changes) {
          @becomes(finished, stored, 0, redirections)
        }
      }
    }

    changes = @revised_level(level, changes, edit pack, edit shelf)
  }

  revised.top = changes[0].to
  prove changes.size == 1 and changes[0].number == 0 and @held(revised.height()) <= 1
  prove every stored: List<u8> { @becomes(revised, stored, revised.height(), changes) }
  revised
}

// Adds the pages that these changes fall in, and returns their places as changes to the next level.
fn Table.revised_level(
  self,
  level: Int,
  changes: [Redirection],
  edit pack: Pack,
  edit shelf: any Shelf,
) -> List<Redirection> {
  proved require 0 <= level < 8
    and is_rising(changes)
    and changes.size > 0
    and changes[0].number <= @held(level)
  claim pack.start() == (old pack).start() and is_kept(shelf, old shelf)
  claim if succeeds {
    is_rising(result)
      and result.size > 0
      and result[0].number <= @held(level + 1)
      and result[result.size - 1].number == changes[changes.size - 1].number / 64
  }

  claim every stored: List<u8> {
    if pack.is_in(stored) { (old pack).is_in(stored) }
  }

  claim every stored: List<u8> {
    every finished: Table {
      if succeeds
          and shows(old shelf, stored)
          and pack.is_in(stored)
          and level < finished.height()
          and @becomes(finished, stored, level + 1, result) {
        @becomes(finished, stored, level, changes)
      }
    }
  }

  var pages = List<Redirection>(), done = 0
  while done < changes.size {
    invariant is_kept(shelf, old shelf)
    invariant is_rising(pages) and (done == 0) == pages.is_empty()
    invariant if done > 0 {
      pages[0].number == changes[0].number / 64
        and pages[pages.size - 1].number == changes[done - 1].number / 64
        and (done == changes.size or changes[done - 1].number / 64 < changes[done].number / 64)
    }

    invariant every stored: List<u8> {
      if shows(old shelf, stored) and pack.is_in(stored) {
        every page in pages { @is_revised_by(page, stored, level, changes) }
      }
    }

    index = changes[done].number / page_entries
    end = changes.partition_point(change => change.number / page_entries <= index)
    page = @add_page(level, index, changes[done..end], edit pack, edit shelf)
    pages.push(page)
    done = end
  }

  prove every stored: List<u8> {
    every finished: Table {
      if shows(old shelf, stored)
          and pack.is_in(stored)
          and level < finished.height()
          and @becomes(finished, stored, level + 1, pages) {
        @becomes(finished, stored, level, changes)
      }
    }
  } by {
    level_follows(self, finished, stored, level, changes, pages)
  }

  pages
}

// Adds page number `index` of a level, with these changes, and returns its place.
fn Table.add_page(
  self,
  level: Int,
  index: Number,
  changes: [Redirection],
  edit pack: Pack,
  edit shelf: any Shelf,
) -> Redirection {
  proved require 0 <= level < 8
    and is_rising(changes)
    and every change in changes { change.number / 64 == index }
  claim pack.start() == (old pack).start() and is_kept(shelf, old shelf)
  claim if succeeds { result.number == index }
  claim every stored: List<u8> {
    if pack.is_in(stored) { (old pack).is_in(stored) }
  }

  claim every stored: List<u8> {
    if succeeds and shows(old shelf, stored) and pack.is_in(stored) {
      @is_revised_by(result, stored, level, changes)
    }
  }

  spans = with_changes(@page(level, index, edit shelf), changes)
  place = pack.add(encoded(spans))
  prove every stored: List<u8> {
    if pack.is_in(stored) {
      every slot, entry in spans { slot_of(stored, place, slot) == entry }
    }
  }

  Redirection { number: index, to: place }
}

fn with_changes(take spans: List<Span>, changes: [Redirection]) -> List<Span> {
  proved require is_rising(changes)
    and every change in changes { change.number / 64 == changes[0].number / 64 }
  claim result.size >= old spans.size
  claim every change in changes { result.get(change.number % 64) == change.to }
  claim every slot, kept in old spans {
    (any change in changes { change.number % 64 == slot }) or result[slot] == kept
  }

  for change in changes {
    slot = change.number % page_entries
    if slot == spans.size { spans.push(change.to) } else { spans[slot] = change.to }
  }

  spans
}

fn encoded(spans: [Span]) -> List<u8> {
  claim result.size == spans.size * 12
  claim every slot, entry in spans { span.encoded_at(result, slot * 12) == entry }

  var page = List<u8>()
  for entry in spans { span.put(edit page, entry) }
  page
}
