// The terms and lemmas with which a revised table is proved, one level at a time.
part of redirections

// Returns the index of the span that leads to this one, some levels above it.
spec fn above(index: Int, levels: Int) -> Int {
  decreases max(levels, 0)
  claim if index >= 0 { 0 <= result <= index }

  if levels <= 0 { index } else { above(index, levels - 1) / 64 }
}

proof fn above_is_shift(index: Int, levels: Int) {
  require 0 <= index and 0 <= levels <= 8
  claim above(index, levels) == index >> (levels * 6)
}

// Returns how many spans a level has, which is none above the top.
spec fn Table.held(self, level: Int) -> Int {
  if level > @height() { 0 } else { above(@count - 1, level) + 1 }
}

spec fn is_rising(changes: [Redirection]) -> Bool {
  every later in 0..changes.size {
    every earlier in 0..later { changes[earlier].number < changes[later].number }
  }
}

// Whether a level of `revised` has these changes, and all the other spans that this table has
// there.
spec fn Table.becomes(
  self,
  revised: Table,
  stored: [u8],
  level: Int,
  changes: [Redirection],
) -> Bool {
  (every change in changes {
    revised.stored_span(stored, level, change.number) == change.to
  })
    and every index in 0..@held(level) {
      has_number(changes, index)
        or revised.stored_span(stored, level, index) == @stored_span(stored, level, index)
    }
}

// Whether a new page has the changes that fall in it, and this table's spans in its other slots.
spec fn Table.is_revised_by(
  self,
  page: Redirection,
  stored: [u8],
  level: Int,
  changes: [Redirection],
) -> Bool {
  (every change in changes {
    change.number / 64 != page.number or slot_of(stored, page.to, change.number % 64) == change.to
  })
    and every index in 0..@held(level) {
      index / 64 != page.number
        or has_number(changes, index)
        or slot_of(stored, page.to, index % 64) == @stored_span(stored, level, index)
    }
}

// An index is either in a new page, or in an old one that the level above still leads to.
proof fn level_follows(
  earlier: Table,
  finished: Table,
  stored: [u8],
  level: Int,
  changes: [Redirection],
  pages: [Redirection],
) {
  require 0 <= level < finished.height() and earlier.becomes(finished, stored, level + 1, pages)
  require changes.size > 0 and changes[0].number <= earlier.held(level)
  require every change in changes { has_number(pages, change.number / 64) }
  require every page in pages { earlier.is_revised_by(page, stored, level, changes) }
  claim earlier.becomes(finished, stored, level, changes)
}
