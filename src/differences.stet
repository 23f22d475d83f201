// What a draft would change, path by path. It compares what each path holds before and after,
// however that got there.
import ./directory
import ./draft { Draft }
import ./failures { Damage }
import ./origin { Origin }
import ./redirections { Number, root }
import ./volume { Found }

// Each is in the order of a walk. `unread` has the damaged directories that would go or be rebuilt,
// whose contents are unknown.
pub data Differences {
  removed: List<Found>,
  added: List<Found>,
  changed: List<Found>,
  unread: List<Found>,
}

pub fn of(edit draft: Draft) -> Differences {
  after = draft.base.walk(root, draft.directories)
  var unread = List<Found>()
  before = draft.base.walk(root) catch Damage(damage) {
    if not draft.rebuilt.has(root) { fail damage }
    unread.push(Found { path: "/", entry: directory.root, damage })
    []
  }

  had = numbers_of(before)
  has = numbers_of(after)
  unread.append(before.filter(found => {
    number = found.entry.number
    found.damage is not none and (has.get(key_of(found)) != number or draft.rebuilt.has(number))
  }))

  Differences {
    removed: before.filter(found => not has.has(key_of(found))),
    added: after.filter(found => not had.has(key_of(found))),
    changed: after.filter(found => {
      found.entry.kind is :file
        and had.get(key_of(found)) is some(was)
        and is_changed(edit draft, was, found.entry.number)
    }),
    unread,
  }
}

// A file and a directory never count as the same path.
fn key_of(found: Found) -> (Text, directory.Kind) { (found.path, found.entry.kind) }

fn numbers_of(everything: [Found]) -> Map<(Text, directory.Kind), Number> {
  Map.of(everything, found => (key_of(found), found.entry.number))
}

// Whether the draft's file `now` differs from the newest session's file `was`, or replaces a
// damaged copy of it.
fn is_changed(edit draft: Draft, was: Number, now: Number) -> Bool {
  if was == now and not draft.files.has(now) { return false }
  {
    file: Origin = draft.files.get(now) else Origin.disc(draft.base.span_of(now))
    place = draft.base.span_of(was)
    not file.is_at(edit draft.base, place)
  } catch Damage(_) {
    true
  }
}
