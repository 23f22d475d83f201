// Copying a disc to its backup.
import server/scenarios { power_loss, read_file, read_file_bytes, run_command, write_file }
import /src/tests/machine {
  damage_disc, expect_refusal, failure, image, output_of, vault, with_disc,
}

test "a copy is made, or starts from a blank disc, and is kept up to date" with scenarios {
  starts_blank = each(false, true)
  with_disc(20, () => {
    if starts_blank { _ = output_of("new vault --sectors 20") }
    write_file("first.svg", "puffin, 1d\n")
    write_file("second.svg", "puffin, 2d\n")
    _ = output_of("burn disc --add first.svg birds/puffin.svg")
    expect output_of("copy disc vault") == "copied 5 sectors, leaving 14\n"
    _ = output_of("burn disc --correct second.svg birds/puffin.svg")
    before = image()
    expect output_of("copy disc vault") == "copied 4 sectors, leaving 10\n"
    power_loss()
    expect output_of("copy disc vault") == "copied 0 sectors, leaving 10\n"
    expect output_of("cat vault birds/puffin.svg --session 2") == "puffin, 2d\n"
    expect image() == before and vault() == before

    // It can take over.
    expect output_of("burn vault --add seal seal").starts_with("session 3 took 5 sectors")
    expect output_of("copy vault disc") == "copied 5 sectors, leaving 5\n"
  })
}

test "a torn sector is copied as it is, and doesn't stop the next copy" with scenarios {
  with_disc(2000, () => {
    expect output_of("copy disc vault") == "copied 0 sectors, leaving 1,999\n"
    _ = output_of("burn disc --add puffin puffin")
    write_file("disc", image()[..4096 + 5])
    expect output_of("copy disc vault") == "copied 1 sector, leaving 1,998\n"
    expect output_of("copy disc vault") == "copied 0 sectors, leaving 1,998\n"
    expect vault() == image()

    _ = output_of("burn disc --add seal seal")
    expect output_of("copy disc vault") == "copied 5 sectors, leaving 1,993\n"
    expect vault() == image()
  })
}

test "a copy needs two different discs of one capacity" with scenarios {
  with_disc(50, () => {
    _ = output_of("burn disc --add puffin puffin")
    expect_refusal("copy disc ./disc", "the disc and its backup are the same file")
    expect run_command("copy nothing vault") == failure(4, "nothing: no such file or folder")
    not_a_disc = failure(3, "puffin: this isn't a disc image, or its label is damaged")
    expect run_command("copy puffin vault") == not_a_disc
    expect read_file_bytes("vault") is none
    expect run_command("copy disc puffin") == not_a_disc and read_file("puffin") == "a puffin"
    expect run_command("copy disc nowhere/vault").exit_code == 4

    _ = output_of("new vault --sectors 1000")
    expect_refusal(
      "copy disc vault",
      "their capacities differ: the disc's capacity is 50 sectors, and the backup's is 1,000",
    )
    expect vault().size == 4096
  })
}

test "the smallest disc can be made, and is no backup for a larger one" with scenarios {
  with_disc(12, () => {
    expect output_of("new vault --sectors 2") == ""
    expect_refusal(
      "copy disc vault",
      "their capacities differ: the disc's capacity is 12 sectors, and the backup's is 2",
    )
  })
}

test "a disc that has the name of its backup's temporary file isn't lost" with scenarios {
  with_disc(50, () => {
    name = ".e.af63d84c8601e5c0.saving~"
    write_file(name, image())
    outcome = run_command("copy {name} e")
    expect read_file_bytes(name) == image() and read_file_bytes("e") is none
    expect outcome == failure(
      1,
      "the disc is named like a temporary file, so making a backup could remove it. Rename it first",
    )
  })
}

test "a backup that has a session of its own is left alone" with scenarios {
  change = each("", "--remove puffin", "--add seal pup", "--add seal seal --add tern tern")
  with_disc(50, () => {
    write_file("tern", "a tern")
    _ = output_of("burn disc --add puffin puffin")
    _ = output_of("copy disc vault")
    _ = output_of("burn vault --add tern tern")
    _ = output_of("burn disc {change}".trim())
    before = vault()
    expect_refusal(
      "copy disc vault",
      "the backup isn't an earlier copy of the disc: its sector 6 isn't on the disc",
    )
    expect vault() == before
  })
}

test "damage since the last copy stops the next, which says where it is" with scenarios {
  with_disc(50, () => {
    _ = output_of("burn disc --add puffin puffin")
    _ = output_of("copy disc vault")
    before = vault()
    _ = output_of("burn disc --add seal seal")
    damage_disc(1)
    expect_refusal(
      "copy disc vault",
      "sector 1 is damaged on the disc, and intact on the backup. "
        + "Keep that backup, and copy to a new one",
    )
    expect_refusal(
      "copy vault disc",
      "sector 1 is damaged on the backup, and can't be burned again. Copy to a new one",
    )
    expect vault() == before

    // A new backup gets the damage too, and can be kept up to date.
    expect output_of("copy disc other") == "copied 10 sectors, leaving 39\n"
    expect run_command("cat other puffin") == failure(3, "sector 1 is damaged")
    _ = output_of("burn disc --correct puffin puffin")
    expect output_of("copy disc other") == "copied 4 sectors, leaving 35\n"
    expect read_file_bytes("other") == image()
  })
}
