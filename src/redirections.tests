// Pages that are kept in memory.
data Pages { bytes: List<u8> }

Pages is Shelf {
  fn page_at(edit self, place: Span) -> List<u8> { copy @bytes[place.at..place.at + place.size] }
}

fn numbered(from: Int, to: Int, version: Int) -> List<Redirection> {
  List.filled_by(to - from, i => Redirection {
    number: from + i,
    to: Span { at: version << 32, size: from + i },
  })
}

fn revise(earlier: Table, redirections: [Redirection], edit pack: Pack) -> Table {
  var burned = Pages { bytes: pack.bytes }
  earlier.revised(redirections, edit pack, edit burned)
}

fn contents(version: Table, pack: Pack) -> List<Span> {
  var burned = Pages { bytes: pack.bytes }
  List.filled_by(version.count, number => version.look_up(number, edit burned))
}

data Revision { changed: List<u16>, added: u8 }

test "every version of a table agrees with a plain list" (revisions: List<Revision>) {
  var pack = Pack.new(0), latest = blank, model: List<Span> = [span.empty]
  var versions = List<(Table, List<Span>)>()
  for version, revision in revisions.first_items(12) {
    changed = Set.of(revision.changed.map(n => Int(n) % model.size)).keys().sorted()
    redirections = changed.flat_map(n => numbered(n, n + 1, version))
      + numbered(model.size, model.size + revision.added, version)
    for redirection in redirections {
      model.grow_to(redirection.number + 1, span.empty)
      model[redirection.number] = redirection.to
    }

    latest = revise(latest, redirections, edit pack)
    versions.push((latest, model))
  }

  for (version, expected) in versions { expect contents(version, pack) == expected }
}

test "a table grows by one level or several, from any height" {
  first = each(1, 2, 63, 64, 65, 4096, 4097)
  second = first + each(1, 64, 4200)
  var pack = Pack.new(0)
  small = revise(blank, numbered(0, first, 1), edit pack)
  large = revise(small, numbered(first, second, 2), edit pack)
  expect contents(large, pack)
    == (numbered(0, first, 1) + numbered(first, second, 2)).map(r => r.to)
}

test "one change burns one page on each level" {
  var pack = Pack.new(0)
  large = revise(blank, numbered(0, 10_000, 1), edit pack)
  before = pack.bytes.size
  _ = revise(large, numbered(777, 778, 2), edit pack)
  expect pack.bytes.size - before == (64 + 64 + 3) * 12
}

test "a number that the table lacks, or a short page, is damage" {
  var burned = Pages { bytes: List.filled(23, u8(0)) }
  expect blank.look_up(1, edit burned) fails Damage.bad_table
  short = Table { count: 2, top: Span { at: 0, size: 23 } }
  expect short.look_up(1, edit burned) fails Damage.bad_table
}

test "the spans of every version are found, and each page is read once" {
  var pack = Pack.new(0), seen = Set<Span>()
  small = revise(blank, numbered(0, 64, 1), edit pack)
  large = revise(small, numbered(64, 5000, 2), edit pack)
  corrected = revise(large, numbered(777, 778, 3), edit pack)
  var burned = Pages { bytes: pack.bytes }
  expect small.unseen_spans(edit seen, edit burned) == contents(small, pack)
  expect large.unseen_spans(edit seen, edit burned) == contents(large, pack)[64..]
  expect corrected.unseen_spans(edit seen, edit burned) == contents(corrected, pack)[768..832]
}

test "a page that's too long isn't searched" {
  var burned = Pages { bytes: List.filled(65 * 12, u8(0)) }, seen = Set<Span>()
  forged = Table { count: 2, top: Span { at: 0, size: 65 * 12 } }
  expect forged.unseen_spans(edit seen, edit burned) == []
}
