// Reads what a command's restores bring back. It takes them in order of session, however they were
// given. So each version of a directory is decoded once, and only one of them is held at a time.
import io
import ./drive { Drive }
import ./failures { Damage, Refusal }
import ./location
import ./sector { SessionNumber }
import ./session
import ./source
import ./source { Item }
import ./span { Span }
import ./volume { Volume }

pub data Restore { session: SessionNumber, from: Text }

// A failure waits for its restore's turn, since an earlier change may be refused first.
type Outcome = found(List<Item>) | refused(Refusal) | damaged(Damage)

pub type Recalled { outcomes: Map<Restore, Outcome> = Map() }

// The disc can't be opened again during a burn, so this gives its drive back.
pub fn recall(take disc: Drive, restores: [Restore]) -> (Drive, Recalled) {
  var earlier = Volume.new(disc, session.blank), checked = Set<Span>(), recalled = Recalled {}
  var failed: SessionNumber? = none  // The rest of this session's restores will never get a turn.
  for restore in restores.sorted_by(restore => restore.session) {
    if restore.session == failed or recalled.outcomes.has(restore) { continue }
    outcome = {
      if earlier.session.number != restore.session {
        wanted = session.numbered(edit earlier.disc, restore.session)
        earlier = volume.turned_to(earlier, wanted)
      }

      Outcome.found(source.recall(edit earlier, location.parse(restore.from), edit checked))
    } catch failure {
      failed = restore.session
      match failure {
        Refusal(refusal) => Outcome.refused(refusal)
        Damage(damage) => Outcome.damaged(damage)
        io.Error(error) => fail error
      }
    }

    recalled.outcomes[restore] = outcome
  }

  (take earlier.disc, recalled)
}

// The restores have to be asked for in the order that they were given, until one fails.
pub fn Recalled.items(self, restore: Restore) -> [Item] {
  match @outcomes[restore] {
    :found(items) => items
    :refused(refusal) => fail refusal
    :damaged(damage) => fail damage
  }
}
