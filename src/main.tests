// These tests run the real main on a simulated machine.
import sim
import server/scenarios {
  check_all_or_nothing, check_concurrent, power_loss, read_file, read_file_bytes, run_command,
  write_file,
}
import ./tests/machine {
  damage_disc, expect_refusal, failure, image, output_of, second_session, vault, with_disc,
  with_first_session,
}

test "an empty path or an option isn't taken for a change's path" with scenarios {
  with_disc(20, () => {
    write_file("next/tern.svg", "tern, 3d\n")
    _ = output_of("burn disc --add puffin 2026/x")
    before = image()
    cases: List<(Text, Text)> = [
      ("burn disc --mirror next ''", "the path is empty"),
      (
        "burn disc --move 2026/x --help",
        "starts with a dash needs a slash before it, as in /--help",
      ),
      (
        "preview disc --add seal --list",
        "starts with a dash needs a slash before it, as in /--help",
      ),
    ]

    for (command, why) in cases {
      outcome = run_command(command)
      expect outcome.exit_code == 2 and outcome.stdout == "" and outcome.stderr.contains(why)
      expect image() == before
    }

    expect output_of("preview disc --list --move 2026/x /--help").lines() == [
      "removed 2026/x",
      "added --help",
      "session 2 needs 4 sectors (0 data, 1 directory, 3 table)",
      "it fits, and would leave 10",
    ]
  })
}

test "a name that starts with a dash is burned, read and removed" with scenarios {
  with_disc(50, () => {
    _ = output_of("burn disc --add puffin /--help --add seal /-x")
    _ = output_of("burn disc --move /--help /-3 --move -x seal --restore 1 /--help /--list")
    expect output_of("cat disc /--list") == "a puffin" and output_of("cat disc -3") == "a puffin"
    _ = output_of("burn disc --remove /--list --remove -3")
    expect output_of("list disc ''") == "         6  seal\n"
  })
}

// Returns each change that the help gives, as its name and then its values, so that none is missed.
fn changes_in_help() -> List<List<Text>> {
  changes = output_of("burn --help").lines().filter(line => line.starts_with("  --"))
  expect changes.size >= 6
  changes.map(line => line.trim().cut_text("  ").0.words().map(word => copy word))
}

// Returns a change with one of its values replaced. The others suit the disc of the test below.
fn with_value(change: [Text], at: Int, value: Str) -> Text {
  var words = change.map(word => match word {
    "SOURCE" | "PATH" | "FROM" => "art"
    "N" => "1"
    "TO" => "new"
    else => copy word
  })

  words[at] = "'{value}'"
  words.join(" ")
}

test "no change takes an empty value, or an option, in any place" with scenarios {
  set_time_limit(120s)
  command = each("preview", "burn")
  value = each("", "--help", "-h", "--list", "--remove", "--", "-x", "-3", "-")
  rest = each("", " --add seal seal", " stray")
  with_disc(50, () => {
    write_file("art/tern", "a tern")
    _ = output_of("burn disc --add art art --add art /{value}")
    write_file("art/tern", "a retouched tern")
    before = image()
    for change in changes_in_help() {
      for at in 1..change.size {
        if at == 1 and value is "-x" | "-3" | "-" { continue }  // None of these is an option.
        outcome = run_command("{command} disc {with_value(change, at, value)}{rest}")
        expect outcome.exit_code == 2 and outcome.stdout == "" and image() == before
        if value == "" and change[at] != "N" and rest != " stray" {
          expect outcome.stderr.contains("the path is empty")
        }

        if value != "" and at > 1 { expect outcome.stderr.contains("needs a slash before it") }
      }
    }
  })
}

test "a copy is made, or starts from a blank disc, and is kept up to date" with scenarios {
  starts_blank = each(false, true)
  with_disc(20, () => {
    if starts_blank { _ = output_of("new vault --sectors 20") }
    write_file("first.svg", "puffin, 1d\n")
    write_file("second.svg", "puffin, 2d\n")
    _ = output_of("burn disc --add first.svg birds/puffin.svg")
    expect output_of("copy disc vault") == "copied 5 sectors, leaving 14\n"
    _ = output_of("burn disc --correct second.svg birds/puffin.svg")
    before = image()
    expect output_of("copy disc vault") == "copied 4 sectors, leaving 10\n"
    power_loss()
    expect output_of("copy disc vault") == "copied 0 sectors, leaving 10\n"
    expect output_of("cat vault birds/puffin.svg --session 2") == "puffin, 2d\n"
    expect image() == before and vault() == before

    // It can take over.
    expect output_of("burn vault --add seal seal").starts_with("session 3 took 5 sectors")
    expect output_of("copy vault disc") == "copied 5 sectors, leaving 5\n"
  })
}

test "a torn sector is copied as it is, and doesn't stop the next copy" with scenarios {
  with_disc(2000, () => {
    expect output_of("copy disc vault") == "copied 0 sectors, leaving 1,999\n"
    _ = output_of("burn disc --add puffin puffin")
    write_file("disc", image()[..4096 + 5])
    expect output_of("copy disc vault") == "copied 1 sector, leaving 1,998\n"
    expect output_of("copy disc vault") == "copied 0 sectors, leaving 1,998\n"
    expect vault() == image()

    _ = output_of("burn disc --add seal seal")
    expect output_of("copy disc vault") == "copied 5 sectors, leaving 1,993\n"
    expect vault() == image()
  })
}

test "a copy needs two different discs of one capacity" with scenarios {
  with_disc(50, () => {
    _ = output_of("burn disc --add puffin puffin")
    expect_refusal("copy disc ./disc", "the disc and its backup are the same file")
    expect run_command("copy nothing vault") == failure(4, "nothing: no such file or folder")
    not_a_disc = failure(3, "puffin: this isn't a disc image, or its label is damaged")
    expect run_command("copy puffin vault") == not_a_disc
    expect read_file_bytes("vault") is none
    expect run_command("copy disc puffin") == not_a_disc and read_file("puffin") == "a puffin"
    expect run_command("copy disc nowhere/vault").exit_code == 4

    _ = output_of("new vault --sectors 1000")
    expect_refusal(
      "copy disc vault",
      "their capacities differ: the disc's capacity is 50 sectors, and the backup's is 1,000",
    )
    expect vault().size == 4096
  })
}

test "the smallest disc can be made, and is no backup for a larger one" with scenarios {
  with_disc(12, () => {
    expect output_of("new vault --sectors 2") == ""
    expect_refusal(
      "copy disc vault",
      "their capacities differ: the disc's capacity is 12 sectors, and the backup's is 2",
    )
  })
}

test "a disc that has the name of its backup's temporary file isn't lost" with scenarios {
  with_disc(50, () => {
    name = ".e.af63d84c8601e5c0.saving~"
    write_file(name, image())
    outcome = run_command("copy {name} e")
    expect read_file_bytes(name) == image() and read_file_bytes("e") is none
    expect outcome == failure(
      1,
      "the disc is named like a temporary file, so making a backup could remove it. Rename it first",
    )
  })
}

test "a backup that has a session of its own is left alone" with scenarios {
  change = each("", "--remove puffin", "--add seal pup", "--add seal seal --add tern tern")
  with_disc(50, () => {
    write_file("tern", "a tern")
    _ = output_of("burn disc --add puffin puffin")
    _ = output_of("copy disc vault")
    _ = output_of("burn vault --add tern tern")
    _ = output_of("burn disc {change}".trim())
    before = vault()
    expect_refusal(
      "copy disc vault",
      "the backup isn't an earlier copy of the disc: its sector 6 isn't on the disc",
    )
    expect vault() == before
  })
}

test "damage since the last copy stops the next, which says where it is" with scenarios {
  with_disc(50, () => {
    _ = output_of("burn disc --add puffin puffin")
    _ = output_of("copy disc vault")
    before = vault()
    _ = output_of("burn disc --add seal seal")
    damage_disc(1)
    expect_refusal(
      "copy disc vault",
      "sector 1 is damaged on the disc, and intact on the backup. "
        + "Keep that backup, and copy to a new one",
    )
    expect_refusal(
      "copy vault disc",
      "sector 1 is damaged on the backup, and can't be burned again. Copy to a new one",
    )
    expect vault() == before

    // A new backup gets the damage too, and can be kept up to date.
    expect output_of("copy disc other") == "copied 10 sectors, leaving 39\n"
    expect run_command("cat other puffin") == failure(3, "sector 1 is damaged")
    _ = output_of("burn disc --correct puffin puffin")
    expect output_of("copy disc other") == "copied 4 sectors, leaving 35\n"
    expect read_file_bytes("other") == image()
  })
}

// With both of these faults at once, the simulator insists that a file is cut back after a failed
// sync, which a write-once disc can't be. So each is left out in turn, and burner.tests has the
// pair.
fn all_faults_but() -> List<sim.FaultKind> { [each(sim.FaultKind.error, sim.FaultKind.power_loss)] }

test "whatever fails, a session is burned whole or not at all" with scenarios {
  set_time_limit(120s)
  reads: List<Text> = ["list disc", "cat disc 2027/puffin", "cat disc birds/puffin --session 1"]
  except = all_faults_but()
  with_first_session(() => {
    check_all_or_nothing(second_session, reads: reads, except: except, ignored_files: ["disc"])
  })
}

test "whatever fails, a disc is made whole or not at all" with scenarios {
  with_disc(2, () => check_all_or_nothing("new other", reads: ["status other"]))
}

test "after any failure, the next session lasts, and no byte has been rewritten" with scenarios {
  set_time_limit(120s)
  with_first_session(() => {
    before = image()
    simulate(except: all_faults_but(), () => { _ = run_command(second_session) })
    seen = output_of("list disc")
    interrupted = image()
    write_file("tern", "a tern")
    _ = output_of("burn disc --add puffin later --add large again --add tern tern")
    expect interrupted.starts_with(before) and image().starts_with(interrupted)

    listed = output_of("list disc")
    power_loss()
    expect output_of("list disc") == listed
    expect output_of("cat disc later") == "a puffin" and output_of("cat disc tern") == "a tern"
    expect output_of("cat disc again") == read_file("large")
    expect output_of("cat disc birds/puffin --session 1") == "a puffin"
    expect output_of("list disc --session {output_of("sessions disc").lines().size - 2}") == seen
  })
}

table Concurrent | arguments: Str {
  add            | "burn disc --add seal birds/seal"
  correct        | "burn disc --correct large birds/puffin"
  move           | "burn disc --move birds 2027"
  restore        | "burn disc --restore 1 / /"
  preview        | "preview disc --list --add seal birds/seal"
  list           | "list disc"
  status         | "status disc"
}

test "two commands at once act as if one ran after the other" with scenarios {
  set_time_limit(120s)
  first = each(Concurrent.all)
  second = each(Concurrent.all)
  with_first_session(() => {
    check_concurrent(first.arguments, second.arguments, reads: ["list disc", "status disc"])
  })
}

table BesideCopy | arguments: Str {
  again          | "copy disc vault"
  back           | "copy vault disc"
  burn_disc      | "burn disc --remove birds"
  burn_backup    | "burn vault --remove birds"
  status         | "status vault"
}

test "a copy and a command on either of its discs act as if they took turns" with scenarios {
  set_time_limit(120s)
  other = each(BesideCopy.all).arguments
  (first, second) = each(("copy disc vault", other), (other, "copy disc vault"))
  with_first_session(() => {
    _ = output_of("copy disc vault")
    _ = output_of(second_session)
    check_concurrent(first, second, reads: ["status disc", "status vault", "list vault"])
  })
}

test "two copies that both find no backup act as if they took turns" with scenarios {
  with_first_session(() => check_concurrent("copy disc vault", "copy disc vault"))
}
