// Helpers for the tests that run the real main on a simulated machine.
import server/scenarios { CommandResult, read_file_bytes, run_command, write_file }
import /src/main
import ./faults { damage_sector }

// Runs a test on a machine that has a blank disc and some artwork.
pub fn with_disc(sectors: Int, scene: fn()) {
  scenarios.run(
    main.main,
    autostart: false,
    files: [("puffin", "a puffin"), ("seal", "a seal")],
    () => {
      _ = output_of("new disc --sectors {sectors}")
      scene()
    },
  )
}

// Runs a test on a disc that has one session, which `second_session` can follow.
pub fn with_first_session(scene: fn()) {
  with_disc(50, () => {
    write_file("large", "0123456789".repeat(900))
    _ = output_of("burn disc --add puffin birds/puffin")
    scene()
  })
}

pub const second_session =
  "burn disc --correct large birds/puffin --move birds 2027 --add seal seal"

// Runs a command that has to succeed, and returns what it printed.
pub fn output_of(arguments: Str) -> Text {
  outcome = run_command(arguments)
  expect outcome.stderr == "" and outcome.exit_code == 0
  outcome.stdout
}

pub fn failure(exit_code: Int, message: Str) -> CommandResult {
  CommandResult { exit_code, stderr: "wov: {message}\n" }
}

// Runs a command that has to be refused, and checks that it left the disc alone.
pub fn expect_refusal(arguments: Str, message: Str) {
  before = image()
  expect run_command(arguments) == failure(1, message)
  expect image() == before
}

pub fn image() -> List<u8> { read_file_bytes("disc") else panic("the disc is missing") }

pub fn vault() -> List<u8> { read_file_bytes("vault") else panic("the backup is missing") }

pub fn damage_disc(address: Int, offset: Int = 0) {
  var damaged = image()
  damage_sector(edit damaged, address, offset)
  write_file("disc", damaged)
}
