// Reads what a command's restores bring back, before any change is made. It takes them in order of
// session, however they were given. So each version of a directory is decoded once, and only one of
// them is held at a time.
import io
import ./change { Change }
import ./drive { Drive }
import ./failures { Damage, Refusal }
import ./location { Location }
import ./session { BurnedNumber }
import ./source { Item }
import ./span { Span }
import ./volume { Found, Volume }

// `position` is its place among the command's changes.
data Restore { position: Size, session: BurnedNumber, from: Str }

// A failure waits for its restore's turn, since an earlier change may be refused first.
type Outcome = found(Frozen<List<Item>>) | refused(Refusal) | damaged(Damage)

// It has an outcome for the position of every restore.
pub type Restored { outcomes: Map<Size, Outcome> = Map() }

// Returns what the restore at this position brings back. It fails if that can't be read, or if a
// restore that comes before it, from the same session, already stops the command.
pub fn Restored.items(self, position: Size) -> [Item] {
  match @outcomes[position] {
    :found(items) => items.value
    :refused(refusal) => fail refusal
    :damaged(damage) => fail damage
  }
}

// The disc can't be opened again during a burn, so this gives its drive back.
pub fn read_ahead(take disc: Drive, changes: [Change]) -> (Drive, Restored) {
  var earlier = Volume.new(disc, session.blank), checked = Set<Span>(), restored = Restored {}
  restores = restores_among(changes).sorted_by(restore => (restore.session, restore.position))
  for of_one_session in restores.chunks_by(restore => restore.session) {
    var by_path = Map<Text, Outcome>(), failure: Outcome? = none
    for restore in of_one_session {
      outcome = failure else by_path.get_or_insert_by(restore.from, () => {
        outcome_of(edit earlier, restore, edit checked)
      })

      if outcome is not :found(_) { failure = outcome }
      restored.outcomes[restore.position] = outcome
    }
  }

  (take earlier.disc, restored)
}

fn restores_among(changes: [Change]) -> List<Restore> {
  var restores = List<Restore>()
  for position, change in changes {
    if change is :restore(number, from, _) {
      restores.push(Restore { position, session: number, from })
    }
  }

  restores
}

fn outcome_of(edit earlier: Volume, restore: Restore, edit checked: Set<Span>) -> Outcome {
  {
    if earlier.session.number != restore.session {
      wanted = session.numbered(edit earlier.disc, restore.session)
      volume.turn(edit earlier, wanted)
    }

    Outcome.found(Frozen.of(items_at(edit earlier, location.parse(restore.from), edit checked)))
  } catch failure {
    match failure {
      Refusal(refusal) => Outcome.refused(refusal)
      Damage(damage) => Outcome.damaged(damage)
      io.Error(error) => fail error
    }
  }
}

// Lists a session's file, or its directory and all that's in it. It fails if any of that is
// damaged. `checked` has the spans that have been found intact so far.
fn items_at(edit earlier: Volume, path: Location, edit checked: Set<Span>) -> List<Item> {
  top = earlier.find(path)
  var everything: List<Found> = [Found { path: "", entry: top }]
  if top.kind is :directory { everything.append(earlier.walk(top.number)) }

  everything.map(found => {
    if found.damage is some(damage) { fail damage }
    if found.entry.kind is :directory { return Item { below: found.path, origin: none } }
    place = earlier.span_of(found.entry.number)
    if not checked.has(place) {
      earlier.each_chunk(place, _ => {})
    }

    checked.add(place)
    Item { below: found.path, origin: :disc(place) }
  })
}
