// The translation table, which redirects each virtual number to the span that holds its file or
// directory. It's a tree of small pages. A session burns only the pages on the way to the numbers
// that it changed, and shares the rest with the sessions before it.
import cursor
import ./failures { Damage }
import ./image
import ./span { Pack, Span }

// With 64 entries to a page, one change to a table of 16 million numbers fits in a single sector.
const page_bits = 6
const page_entries = 1 << page_bits

// A number is never reused, so it means the same file in every session that has it.
pub type Number = Int where 0 <= it < 1 << 48
pub type Count = Int where 1 <= it < 1 << 48

// It has the numbers below `count`. Level 0 is their spans, and each level above has the spans of
// the pages that hold the level below. `top` is the one span in the highest level.
pub data Table { count: Count, top: Span }

pub const root: Number = 0

// A blank disc has just an empty root directory.
pub const blank = Table { count: 1, top: span.empty }

pub data Redirection { number: Number, to: Span }

// Returns the index of the span that leads to this one, some levels above it.
spec fn above(index: Int, levels: Int) -> Int {
  decreases max(levels, 0)
  claim if index >= 0 { 0 <= result <= index }

  if levels <= 0 { index } else { above(index, levels - 1) / 64 }
}

// Returns the span in a page's slot, or none if there's no such slot.
spec fn slot_of(stored: [u8], page: Span?, slot: Int) -> Span? {
  place = try page
  if (slot + 1) * 12 > place.size { return none }
  span.encoded_at(image.payloads(stored), place.at + slot * 12)
}

// Returns span number `index` of a level, as an image has it.
spec fn Table.stored_span(self, stored: [u8], level: Int, index: Int) -> Span? {
  decreases max(@height() - level, 0)

  if level >= @height() { return @top }
  slot_of(stored, @stored_span(stored, level + 1, index / 64), index % 64)
}

// Returns where the table leads a number, in an image that has its pages.
pub spec fn Table.leads(self, stored: [u8], number: Int) -> Span? {
  if 0 <= number < @count { @stored_span(stored, 0, number) } else { none }
}

// Whether each page that was loaded so far is what this image has in that place.
pub spec fn loads_from(stored: [u8]) -> Bool {
  every load_page(place, _) returned page {
    page.size == place.size and image.has_at(stored, place.at, page)
  }
}

// Claims can't name a callback's calls, so they all go through here.
fn load_page<E>(place: Span, load: fn(Span) -> List<u8> fails E | Damage) -> List<u8> {
  load(place)
}

proof fn above_is_shift(index: Int, levels: Int) {
  require 0 <= index and 0 <= levels <= 8
  claim above(index, levels) == index >> (levels * 6) by { cases levels }

  unfold above(index, levels) 9
}

fn Table.height(self) -> Int {
  claim 0 <= result <= 8
  claim every level in 0..=8 { (above(@count - 1, level) == 0) == (level >= result) }

  prove every level in 0..=8 { above(@count - 1, level) == (@count - 1) >> (level * 6) } by {
    above_is_shift(@count - 1, level)
  }

  u64(@count - 1).bit_width().ceil_div(page_bits)
}

fn Table.width(self, level: Int) -> Int {
  proved require 0 <= level <= 8
  claim result == above(@count - 1, level) + 1

  proof above_is_shift(@count - 1, level)
  ((@count - 1) >> (level * page_bits)) + 1
}

// Returns span number `index` of a level. `load` reads a span from the disc.
fn Table.span_at<E>(
  self,
  level: Int,
  index: Int,
  load: fn(Span) -> List<u8> fails E | Damage,
) -> Span {
  proved require 0 <= level <= @height() and 0 <= index
  claim every stored: List<u8> {
    if succeeds and loads_from(stored) { @stored_span(stored, level, index) == result }
  }

  var found = @top
  for below in reverse level..@height() {
    invariant every stored: List<u8> {
      if loads_from(stored) {
        @stored_span(stored, below, above(index, below - level)) == found
      }
    }

    proof above_is_shift(index, below - level)
    slot = (index >> ((below - level) * page_bits)) % page_entries
    found = span_in(load_page(found, load), slot)
  }

  found
}

fn span_in(page: [u8], slot: Int) -> Span {
  claim if succeeds { span.encoded_at(page, slot * 12) == result }

  var input = cursor.new(page.slice(slot * span.encoded_size, page.size) else fail Damage.bad_table)
  span.read(edit input) catch _ { fail Damage.bad_table }
}

pub fn Table.look_up<E>(self, number: Number, load: fn(Span) -> List<u8> fails E | Damage) -> Span {
  claim every stored: List<u8> {
    if succeeds and loads_from(stored) { @leads(stored, number) == result }
  }

  if number >= @count { fail Damage.bad_table }
  @span_at(0, number, load)
}

// Returns how many spans a level has, which is none above the top.
spec fn Table.held(self, level: Int) -> Int {
  if level > @height() { 0 } else { above(@count - 1, level) + 1 }
}

// Returns the spans in page number `index` of a level, or none of them if the table has no such
// page yet. When a table grows taller, its old top is the first span in a new page.
fn Table.page<E>(
  self,
  level: Int,
  index: Int,
  load: fn(Span) -> List<u8> fails E | Damage,
) -> List<Span> {
  proved require 0 <= level <= 8 and 0 <= index
  claim if succeeds { result.size == (@held(level) - index * 64).clamp(0, 64) }
  claim every stored: List<u8> {
    if succeeds and loads_from(stored) {
      every slot, found in result { @stored_span(stored, level, index * 64 + slot) == found }
    }
  }

  size = min(@width(level) - index * page_entries, page_entries)
  if size <= 0 or level > @height() { return [] }
  if level == @height() { return [@top] }
  bytes = load_page(@span_at(level + 1, index, load), load)
  List.filled_by(size, slot => span_in(bytes, slot))
}

// Returns the table with these redirections, and adds its new pages to `pack`. They have to be in
// order, and new numbers have to follow on from the old ones with no gap.
pub fn Table.revised<E>(
  self,
  redirections: [Redirection],
  edit pack: Pack,
  load: fn(Span) -> List<u8> fails E | Damage,
) -> Table {
  last = redirections.last() else return self
  var revised = Table { count: max(@count, last.number + 1), top: @top }
  var changes = copy redirections
  for level in 0..revised.height() {
    var changes_above = List<Redirection>()
    for group in changes.chunks_by(change => change.number / page_entries) {
      index = group[0].number / page_entries
      page = revised_page(@page(level, index, load), group)
      changes_above.push(Redirection { number: index, to: pack.add(page) })
    }

    changes = changes_above
  }

  revised.top = changes[0].to
  revised
}

fn revised_page(take spans: List<Span>, changes: [Redirection]) -> List<u8> {
  for change in changes {
    slot = change.number % page_entries
    if slot == spans.size { spans.push(change.to) } else { spans[slot] = change.to }
  }

  var page = List<u8>()
  for entry in spans { span.put(edit page, entry) }
  page
}
