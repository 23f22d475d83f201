// wov: sessions on simulated write-once discs. This file reads the command line, and turns failures
// into exit codes.
import cli
import io
import system
import ./commands
import ./drive
import ./failures { Damage }

// Keeps files in sessions on a simulated write-once disc.
type Command =
  | new(disc: cli.File, Blank)  // make a blank disc
  | status(disc: cli.File)      // show the free space

data Blank {
  sectors: drive.Capacity = 175_000,  // the disc's capacity, in sectors that hold 4,080 bytes
}

Command is cli.Cli
Blank is cli.Cli

fn run(command: Command) {
  match command {
    :new(disc, blank) => drive.create(disc.path(), blank.sectors)
    :status(disc) => commands.status(disc.path())
  }
}

fn report(exit_code: u8, message: Str) -> u8 {
  io.report(exit_code, "wov: {system.unquoted_line(message)}")
}

fn main() -> u8 {
  command = cli.read<Command>("wov") catch e { return cli.report(e) }
  run(command) catch failure {
    return match failure {
      Damage(damage) => report(3, damage.text())
      io.Error(error) => report(4, "{error.unquoted()}")
    }
  }

  0
}
