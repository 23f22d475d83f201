// Helpers for the tests that call the program's modules on a fake disk.
import cli
import system { FakeEnv }

data Operand { file: cli.File }

Operand is cli.Cli { file as "FILE" }

// Names a file or a folder as a change's source. Only a command line can make one of these.
pub fn on_host(take path: Text) -> cli.File {
  with Env = FakeEnv { arguments: [path], trusts_arguments: true } {
    cli.given<Operand>().file catch _ { panic("a source's name can't be empty or an option") }
  }
}
