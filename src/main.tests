// How main reads its command line. The tests of what each command then does are in tests/scenarios.
import server/scenarios { run_command, write_file }
import ./tests/machine { image, output_of, with_disc }

test "an empty path or an option isn't taken for a change's path" with scenarios {
  with_disc(20, () => {
    write_file("next/tern.svg", "tern, 3d\n")
    _ = output_of("burn disc --add puffin 2026/x")
    before = image()
    cases: List<(Text, Text)> = [
      ("burn disc --mirror next ''", "the path is empty"),
      (
        "burn disc --move 2026/x --help",
        "starts with a dash needs a slash before it, as in /--help",
      ),
      (
        "preview disc --add seal --list",
        "starts with a dash needs a slash before it, as in /--help",
      ),
    ]

    for (command, why) in cases {
      outcome = run_command(command)
      expect outcome.exit_code == 2 and outcome.stdout == "" and outcome.stderr.contains(why)
      expect image() == before
    }

    expect output_of("preview disc --list --move 2026/x /--help").lines() == [
      "removed 2026/x",
      "added --help",
      "session 2 needs 4 sectors (0 data, 1 directory, 3 table)",
      "it fits, and would leave 10",
    ]
  })
}

test "a name that starts with a dash is burned, read and removed" with scenarios {
  with_disc(50, () => {
    _ = output_of("burn disc --add puffin /--help --add seal /-x")
    _ = output_of("burn disc --move /--help /-3 --move -x seal --restore 1 /--help /--list")
    expect output_of("cat disc /--list") == "a puffin" and output_of("cat disc -3") == "a puffin"
    _ = output_of("burn disc --remove /--list --remove -3")
    expect output_of("list disc ''") == "         6  seal\n"
  })
}

// Returns each change that the help gives, as its name and then its values, so that none is missed.
fn changes_in_help() -> List<List<Text>> {
  changes = output_of("burn --help").lines().filter(line => line.starts_with("  --"))
  expect changes.size >= 6
  changes.map(line => line.trim().cut_text("  ").0.words().map(word => copy word))
}

// Returns a change with one of its values replaced. The others suit the disc of the test below.
fn with_value(change: [Text], at: Int, value: Str) -> Text {
  var words = change.map(word => match word {
    "SOURCE" | "PATH" | "FROM" => "art"
    "N" => "1"
    "TO" => "new"
    else => copy word
  })

  words[at] = "'{value}'"
  words.join(" ")
}

test "no change takes an empty value, or an option, in any place" with scenarios {
  set_time_limit(120s)
  command = each("preview", "burn")
  value = each("", "--help", "-h", "--list", "--remove", "--", "-x", "-3", "-")
  rest = each("", " --add seal seal", " stray")
  with_disc(50, () => {
    write_file("art/tern", "a tern")
    _ = output_of("burn disc --add art art --add art /{value}")
    write_file("art/tern", "a retouched tern")
    before = image()
    for change in changes_in_help() {
      for at in 1..change.size {
        if at == 1 and value is "-x" | "-3" | "-" { continue }  // None of these is an option.
        outcome = run_command("{command} disc {with_value(change, at, value)}{rest}")
        expect outcome.exit_code == 2 and outcome.stdout == "" and image() == before
        if value == "" and change[at] != "N" and rest != " stray" {
          expect outcome.stderr.contains("the path is empty")
        }

        if value != "" and at > 1 { expect outcome.stderr.contains("needs a slash before it") }
      }
    }
  })
}
