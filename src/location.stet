// A path on the disc, such as /2027/puffins/sheet.tif.
import ./directory { Name }
import ./failures { Refusal }

pub data Location { names: List<Name> }

pub const root = Location { names: [] }

// Every path starts at the root, so slashes at either end make no difference.
pub fn parse(text: Str) -> Location {
  var names = List<Name>()
  for part in text.split('/') {
    if not part.is_empty() { names.push(Name.of(part) else fail Refusal.bad_path(text)) }
  }

  Location { names }
}

pub Location is Shown {
  fn text(self) -> Text { "/{@names.join("/")}" }
}

pub fn Location.joined(self, below: Str) -> Location {
  Location { names: @names + parse(below).names }
}

// Returns the location that has the first `depth` of these names.
pub fn Location.ancestor(self, depth: Size) -> Location { Location { names: copy @names[..depth] } }

// A location counts as within itself.
pub fn Location.is_within(self, other: Location) -> Bool {
  @names.first_items(other.names.size) == other.names
}

expect parse("/a//b/").text() == "/a/b" and parse("") == root and root.text() == "/"
expect parse("a/../b") fails :bad_path("a/../b")
expect parse("a/b").is_within(parse("a")) and parse("a").is_within(parse("a"))
expect not parse("ab").is_within(parse("a")) and not parse("a").is_within(parse("a/b"))
