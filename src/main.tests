// These tests run the real main on a simulated machine.
import server/scenarios { CommandResult, read_file_bytes, run_command, write_file }

// Runs a command that has to succeed, and returns what it printed.
fn output_of(arguments: Str) -> Text {
  outcome = run_command(arguments)
  expect outcome.stderr == "" and outcome.exit_code == 0
  outcome.stdout
}

fn failure(exit_code: Int, message: Str) -> CommandResult {
  CommandResult { exit_code, stderr: "wov: {message}\n" }
}

fn image() -> List<u8> { read_file_bytes("disc") else panic("the disc is missing") }

// Runs a test on a machine that has a blank disc and some artwork.
fn with_disc(sectors: Int, scene: fn()) {
  scenarios.run(main, autostart: false, files: [("puffin", "a puffin"), ("seal", "a seal")], () => {
    _ = output_of("new disc --sectors {sectors}")
    scene()
  })
}

test "a new disc has only its label" with scenarios {
  with_disc(50, () => {
    expect output_of("status disc") == "sectors: 50 in all, 1 used, 49 free\n"
    expect image().size == 4096
  })
}

test "a new disc never replaces a file" with scenarios {
  with_disc(50, () => {
    before = image()
    expect run_command("new disc").exit_code == 4
    expect image() == before
  })
}

test "what isn't a disc is rejected" with scenarios {
  with_disc(2, () => {
    expect run_command("new tiny --sectors 1").exit_code == 2
    expect run_command("status nothing") == failure(4, "nothing: no such file or folder")
    expect run_command("status puffin")
      == failure(3, "this isn't a disc image, or its label is damaged")
    write_file("disc", image() + List.filled(4097, u8(0)))
    expect run_command("status disc")
      == failure(3, "the image is longer than the disc that its label describes")
  })
}
