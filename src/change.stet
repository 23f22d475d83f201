// The changes that `preview` and `burn` take, and how they're written on the command line.
import cli
import ./session { BurnedNumber }

pub type Change =
  | add(source: cli.File, path: DiscPath)      // add a file, or a folder and all that's in it
  | correct(source: cli.File, path: DiscPath)  // replace a file, or bring a directory up to date
  | move(from: DiscPath, to: DiscPath)         // move or rename a file or a directory
  | remove(path: DiscPath)                     // remove a file, or a directory and all that's in it
  | mirror(source: cli.File, path: DiscPath)   // make a directory hold exactly what a folder does
  // bring back what a session had at a path
  | restore(session: BurnedNumber, from: DiscPath, to: DiscPath)

pub type DiscPath = Text where not it.is_empty(), "the path is empty"

// Both cli and `has_dashed_path` go by these.
table Spelling | usage: Literal {
  add          | "--add SOURCE PATH"
  correct      | "--correct SOURCE PATH"
  move         | "--move FROM TO"
  remove       | "--remove PATH"
  mirror       | "--mirror SOURCE PATH"
  restore      | "--restore N FROM TO"
}

Change is cli.Cli {
  add as Spelling.add.usage,
  correct as Spelling.correct.usage,
  move as Spelling.move.usage,
  remove as Spelling.remove.usage,
  mirror as Spelling.mirror.usage,
  restore as Spelling.restore.usage
}

// Whether a change has what may be an option in the place of a path. cli would take it for the
// path, and then complain of nothing, or of the values that were left over.
pub fn has_dashed_path(words: [Text]) -> Bool {
  for spelling in Spelling.all {
    usage = spelling.usage.words().list()
    (option, names) = (usage[0], usage[1..])
    for at, word in words {
      if word != option { continue }
      for place, value in words[at + 1..].first_items(names.size) {
        if is_dashed_path(names, place, value) { return true }
      }
    }
  }

  false
}

// `names` are those of a change's values, and `place` says which of them this one is.
fn is_dashed_path(names: [Str], place: Size, value: Str) -> Bool {
  if place > 0 { return value.starts_with("-") }

  // cli has its own message for an option that's a change's only value, its SOURCE or its N.
  if names is [_] | ["SOURCE" | "N", ..] { return false }

  // Any other first value names what's on the disc already, so it may be `-x`, which no option is.
  value.starts_with("--") or value == "-h"
}
