// wov: sessions on simulated write-once discs. This file reads the command line, and turns failures
// into exit codes.
import cli
import io
import system
import ./commands
import ./drive
import ./failures { BadDisc, Damage, Incomplete, Interrupted, Refusal, UnsavedCopy }
import ./sector

// The only ways to change a file are to burn a sector, and to make a disc or a folder that's new.
claim never uses files except [
  files.read,
  io.open_to_write,
  io.File.lock,
  io.File.unlock,
  io.File.sync,
  io.sync_parent,
  drive.Drive.burn,
  drive.create,
  commands.extract,
]

// Keeps files in sessions on a simulated write-once disc.
type Command =
  | new(disc: cli.File, Blank)  // make a blank disc
  | preview(disc: cli.File, Preview)  // show the sectors that a burn would take
  | burn(disc: cli.File, Changes)  // append the changes, in order, as one session
  | status(disc: cli.File)  // show the free space, and find the newest complete session
  | sessions(disc: cli.File)  // list the complete sessions
  | list(disc: cli.File, path: Text?, View)  // list the files, with their sizes
  | extract(disc: cli.File, folder: cli.File, path: Text?, View)  // copy files to a new folder
  | cat(disc: cli.File, path: Text, View)  // print a file
  | back_up(disc: cli.File, backup: cli.File)  // make or update a sector-for-sector copy

data Blank {
  sectors: drive.Capacity = 175_000,  // the disc's capacity, in sectors that hold 4,080 bytes
}

data View {
  session: SessionNumber?,  // open this session, and not the newest
}

type SessionNumber = Int where 1 <= it <= sector.max_count

data Changes { changes: List<Change> }

data Preview {
  list: Bool,  // first list each path that would be removed, added or changed
  changes: List<Change>,
}

type Change =
  | add(source: cli.File, path: DiscPath)      // add a file, or a folder and all that's in it
  | correct(source: cli.File, path: DiscPath)  // replace a file, or bring a directory up to date
  | move(from: DiscPath, to: DiscPath)         // move or rename a file or a directory
  | remove(path: DiscPath)                     // remove a file, or a directory and all that's in it
  | mirror(source: cli.File, path: DiscPath)   // make a directory hold exactly what a folder does
  // bring back what a session had at a path
  | restore(session: SessionNumber, from: DiscPath, to: DiscPath)

type DiscPath = Text where not it.is_empty(), "the path is empty"

Command is cli.Cli { back_up as "copy" }
Changes is cli.Cli
Preview is cli.Cli

Change is cli.Cli {
  add as "--add SOURCE PATH",
  correct as "--correct SOURCE PATH",
  move as "--move FROM TO",
  remove as "--remove PATH",
  mirror as "--mirror SOURCE PATH",
  restore as "--restore N FROM TO"
}

Blank is cli.Cli
View is cli.Cli

// Whether a change has what may be an option in the place of a path. cli would take it for the
// path, and then complain of nothing, or of the values that were left over.
fn has_dashed_path(words: [Text]) -> Bool {
  if words.first() is not some("burn" | "preview") { return false }
  for at, word in words {
    count = match word {
      "--add" | "--correct" | "--move" | "--mirror" => 2
      "--restore" => 3
      else => continue
    }

    for place, value in words[at + 1..].first_items(count) {
      if place > 0 and value.starts_with("-") { return true }
      if word == "--move" and (value.starts_with("--") or value == "-h") { return true }
    }
  }

  false
}

fn with_paths(changes: [Change]) -> List<commands.Change> {
  changes.map(change => match change {
    :add(source, path) => commands.Change.add(source.path(), path)
    :correct(source, path) => commands.Change.correct(source.path(), path)
    :move(from, to) => commands.Change.move(from, to)
    :remove(path) => commands.Change.remove(path)
    :mirror(source, path) => commands.Change.mirror(source.path(), path)
    :restore(number, from, to) => commands.Change.restore(number, from, to)
  })
}

fn run(command: Command) {
  match command {
    :new(disc, blank) => drive.create(disc.path(), blank.sectors)
    :preview(disc, options) =>
      commands.preview(disc.path(), with_paths(options.changes), options.list)
    :burn(disc, options) => commands.burn(disc.path(), with_paths(options.changes))
    :status(disc) => commands.status(disc.path())
    :sessions(disc) => commands.sessions(disc.path())
    :list(disc, path, view) => commands.list(disc.path(), path else "/", view.session)
    :extract(disc, folder, path, view) =>
      commands.extract(disc.path(), folder.path(), path else "/", view.session)
    :cat(disc, path, view) => commands.cat(disc.path(), path, view.session)
    :back_up(disc, backup) => commands.back_up(disc.path(), backup.path())
  }
}

fn report(exit_code: u8, message: Str) -> u8 {
  io.report(exit_code, "wov: {system.unquoted_line(message)}")
}

fn main() -> u8 {
  if has_dashed_path(Env.args().map(word => "{word}")) {
    return report(2, "a path that starts with a dash needs a slash before it, as in /--help")
  }

  command = cli.read<Command>("wov") catch e { return cli.report(e) }
  run(command) catch failure {
    return match failure {
      Refusal(refusal) => report(1, refusal.text())
      Damage(damage) => report(3, damage.text())
      BadDisc(disc) => report(3, disc.text())
      Incomplete(left_out) => report(3, left_out.text())
      Interrupted(burn) => report(4, burn.text())
      UnsavedCopy(unsaved) => report(4, unsaved.text())
      io.Error(error) => report(4, "{error.unquoted()}")
    }
  }

  0
}
