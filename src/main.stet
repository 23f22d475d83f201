// wov: sessions on simulated write-once discs. This file reads the command line, and turns failures
// into exit codes.
import cli
import io
import system
import ./change
import ./change { Change }
import ./commands
import ./drive
import ./failures { BadDisc, Damage, Incomplete, Interrupted, Refusal, UnsavedCopy }
import ./session { BurnedNumber }

// The only ways to change a file are to burn a sector, and to make a disc or a folder that's new.
claim never uses files except [
  files.read,
  io.open_to_write,
  io.File.lock,
  io.File.unlock,
  io.File.sync,
  io.sync_parent,
  drive.Drive.burn,
  drive.create,
  commands.extract,
]

// Keeps files in sessions on a simulated write-once disc.
type Command =
  | new(disc: cli.File, Blank)  // make a blank disc
  | preview(disc: cli.File, Preview)  // show the sectors that a burn would take
  | burn(disc: cli.File, Changes)  // append the changes, in order, as one session
  | status(disc: cli.File)  // show the free space, and find the newest complete session
  | sessions(disc: cli.File)  // list the complete sessions
  | list(disc: cli.File, path: Text?, View)  // list the files, with their sizes
  | extract(disc: cli.File, folder: cli.File, path: Text?, View)  // copy files to a new folder
  | cat(disc: cli.File, path: Text, View)  // print a file
  | back_up(disc: cli.File, backup: cli.File)  // make or update a sector-for-sector copy

data Blank {
  sectors: drive.Capacity = 175_000,  // the disc's capacity, in sectors that hold 4,080 bytes
}

data View {
  session: BurnedNumber?,  // open this session, and not the newest
}

data Changes { changes: List<Change> }

data Preview {
  list: Bool,  // first list each path that would be removed, added or changed
  changes: List<Change>,
}

Command is cli.Cli { back_up as "copy" }
Changes is cli.Cli
Preview is cli.Cli
Blank is cli.Cli
View is cli.Cli

fn run(command: Command) {
  match command {
    :new(disc, blank) => drive.create(disc.path(), blank.sectors)
    :preview(disc, options) => commands.preview(disc.path(), options.changes, options.list)
    :burn(disc, options) => commands.burn(disc.path(), options.changes)
    :status(disc) => commands.status(disc.path())
    :sessions(disc) => commands.sessions(disc.path())
    :list(disc, path, view) => commands.list(disc.path(), path else "/", view.session)
    :extract(disc, folder, path, view) =>
      commands.extract(disc.path(), folder.path(), path else "/", view.session)
    :cat(disc, path, view) => commands.cat(disc.path(), path, view.session)
    :back_up(disc, backup) => commands.back_up(disc.path(), backup.path())
  }
}

fn report(exit_code: u8, message: Str) -> u8 {
  io.report(exit_code, "wov: {system.unquoted_line(message)}")
}

fn main() -> u8 {
  words = Env.args().map(word => "{word}")
  if words.first() is some("burn" | "preview") and change.has_dashed_path(words) {
    return report(2, "a path that starts with a dash needs a slash before it, as in /--help")
  }

  command = cli.read<Command>("wov") catch e { return cli.report(e) }
  run(command) catch failure {
    return match failure {
      Refusal(refusal) => report(1, refusal.text())
      Damage(damage) => report(3, damage.text())
      BadDisc(disc) => report(3, disc.text())
      Incomplete(left_out) => report(3, left_out.text())
      Interrupted(burn) => report(4, burn.text())
      UnsavedCopy(unsaved) => report(4, unsaved.text())
      io.Error(error) => report(4, "{error.unquoted()}")
    }
  }

  0
}
