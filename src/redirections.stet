// The translation table, which redirects each virtual number to the span that holds its file or
// directory. It's a tree of small pages. A session burns only the pages on the way to the numbers
// that it changed, and shares the rest with the sessions before it.
import cursor
import ./failures { Damage }
import ./span { Pack, Span }

// With 64 entries to a page, one change to a table of 16 million numbers fits in a single sector.
const page_bits = 6
const page_entries = 1 << page_bits

// A number is never reused, so it means the same file in every session that has it.
pub type Number = Int where 0 <= it < 1 << 48
pub type Count = Int where 1 <= it < 1 << 48

// It has the numbers below `count`. Level 0 is their spans, and each level above has the spans of
// the pages that hold the level below. `top` is the one span in the highest level.
pub data Table { count: Count, top: Span }

pub const root: Number = 0

// A blank disc has just an empty root directory.
pub const blank = Table { count: 1, top: span.empty }

pub data Redirection { number: Number, to: Span }

fn Table.height(self) -> Int { u64(@count - 1).bit_width().ceil_div(page_bits) }

fn Table.width(self, level: Int) -> Int { ((@count - 1) >> (level * page_bits)) + 1 }

// Returns span number `index` of a level. `load` reads a span from the disc.
fn Table.span_at<E>(
  self,
  level: Int,
  index: Int,
  load: fn(Span) -> List<u8> fails E | Damage,
) -> Span {
  var found = @top
  for below in reverse level..@height() {
    slot = (index >> ((below - level) * page_bits)) % page_entries
    found = span_in(load(found), slot)
  }

  found
}

fn span_in(page: [u8], slot: Int) -> Span {
  var input = cursor.new(page.slice(slot * span.encoded_size, page.size) else fail Damage.bad_table)
  span.read(edit input) catch _ { fail Damage.bad_table }
}

pub fn Table.look_up<E>(self, number: Number, load: fn(Span) -> List<u8> fails E | Damage) -> Span {
  if number >= @count { fail Damage.bad_table }
  @span_at(0, number, load)
}

// Returns the spans in page number `index` of a level, or none of them if the table has no such
// page yet. When a table grows taller, its old top is the first span in a new page.
fn Table.page<E>(
  self,
  level: Int,
  index: Int,
  load: fn(Span) -> List<u8> fails E | Damage,
) -> List<Span> {
  size = min(@width(level) - index * page_entries, page_entries)
  if size <= 0 or level > @height() { return [] }
  if level == @height() { return [@top] }
  bytes = load(@span_at(level + 1, index, load))
  List.filled_by(size, slot => span_in(bytes, slot))
}

// Returns the table with these redirections, and adds its new pages to `pack`. They have to be in
// order, and new numbers have to follow on from the old ones with no gap.
pub fn Table.revised<E>(
  self,
  redirections: [Redirection],
  edit pack: Pack,
  load: fn(Span) -> List<u8> fails E | Damage,
) -> Table {
  last = redirections.last() else return self
  var revised = Table { count: max(@count, last.number + 1), top: @top }
  var changes = copy redirections
  for level in 0..revised.height() {
    var changes_above = List<Redirection>()
    for group in changes.chunks_by(change => change.number / page_entries) {
      index = group[0].number / page_entries
      page = revised_page(@page(level, index, load), group)
      changes_above.push(Redirection { number: index, to: pack.add(page) })
    }

    changes = changes_above
  }

  revised.top = changes[0].to
  revised
}

fn revised_page(take spans: List<Span>, changes: [Redirection]) -> List<u8> {
  for change in changes {
    slot = change.number % page_entries
    if slot == spans.size { spans.push(change.to) } else { spans[slot] = change.to }
  }

  var page = List<u8>()
  for entry in spans { span.put(edit page, entry) }
  page
}
