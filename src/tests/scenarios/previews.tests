// What a preview prints, and whether a session fits.
import server/scenarios { CommandResult, run_command, write_file }
import /src/tests/machine { damage_disc, expect_refusal, failure, image, output_of, with_disc }

test "a preview burns nothing, and says whether the session fits" with scenarios {
  with_disc(6, () => {
    expect output_of("preview disc --add puffin puffin")
      == "session 1 needs 5 sectors (1 data, 1 directory, 3 table)\nit fits, and would leave 0\n"
    expect run_command("preview disc --add puffin puffin --add seal seal") == CommandResult {
      ..failure(1, "the session needs 6 sectors, and the disc has 5 free"),
      stdout: "session 1 needs 6 sectors (2 data, 1 directory, 3 table)\n",
    }

    expect image().size == 4096
    expect output_of("burn disc --add puffin puffin")
      == "session 1 took 5 sectors (1 data, 1 directory, 3 table), leaving 0\n"
    expect run_command("preview disc --remove puffin") == CommandResult {
      ..failure(1, "the session needs 3 sectors, and the disc has 0 free"),
      stdout: "session 2 needs 3 sectors (0 data, 0 directory, 3 table)\n",
    }
  })
}

test "the data, the directories and the table all have to fit" with scenarios {
  sectors = each(2..=5)
  with_disc(sectors, () => {
    message = "the session needs 5 sectors, and the disc has {sectors - 1} free"
    expect_refusal("burn disc --add puffin puffin", message)
  })
}

test "a small table takes three sectors, up to the disc's last" with scenarios {
  with_disc(14, () => {
    expect output_of("burn disc --add puffin birds/puffin.svg")
      == "session 1 took 5 sectors (1 data, 1 directory, 3 table), leaving 8\n"
    expect output_of("burn disc --correct seal birds/puffin.svg")
      == "session 2 took 4 sectors (1 data, 0 directory, 3 table), leaving 4\n"
    expect output_of("preview disc --add puffin proof.svg")
      == "session 3 needs 4 sectors (0 data, 1 directory, 3 table)\nit fits, and would leave 0\n"
    write_file("tern", "a tern")
    expect run_command("preview disc --add tern proof.svg") == CommandResult {
      ..failure(1, "the session needs 5 sectors, and the disc has 4 free"),
      stdout: "session 3 needs 5 sectors (1 data, 1 directory, 3 table)\n",
    }

    expect output_of("burn disc --move birds seabirds/")
      == "session 3 took 4 sectors (0 data, 1 directory, 3 table), leaving 0\n"
    expect output_of("status disc")
      == "sectors: 14 in all, 14 used, 0 free\nsessions: 3, found in 2 reads\n"
  })
}

test "a table that repeats a spare takes four sectors, which have to fit" with scenarios {
  with_disc(10, () => {
    _ = output_of("burn disc --add puffin puffin")
    write_file("disc", image()[..5 * 4096])
    expect_refusal(
      "burn disc --add seal seal",
      "the session needs 6 sectors, and the disc has 5 free",
    )
    expect output_of("preview disc --correct seal puffin")
      == "session 2 needs 5 sectors (1 data, 0 directory, 4 table)\nit fits, and would leave 0\n"
    expect output_of("burn disc --correct seal puffin")
      == "session 2 took 5 sectors (1 data, 0 directory, 4 table), leaving 0\n"
    expect output_of("sessions disc").ends_with(" 5-9     1          0      4\n")
  })
}

test "a preview lists paths as `list` does, even if they don't fit" with scenarios {
  with_disc(4, () => {
    for name in ["a.b", "a/z", "two\nlines"] { write_file("art/{name}", "") }
    expect run_command("preview disc --add art / --list") == CommandResult {
      ..failure(1, "the session needs 4 sectors, and the disc has 3 free"),
      stdout: "added a/\nadded a/z\nadded a.b\nadded two\u{fffd}lines\n"
        + "session 1 needs 4 sectors (0 data, 1 directory, 3 table)\n",
    }
  })
}

test "a restore that doesn't fit is still listed, with its empty files" with scenarios {
  with_disc(12, () => {
    write_file("art/birds/blank.txt", "")
    write_file("art/birds/puffin.svg", "puffin, 1d\n")
    write_file("art/ships/ketch.svg", "ketch, 6d\n")
    expect output_of("burn disc --add art 2027")
      == "session 1 took 6 sectors (2 data, 1 directory, 3 table), leaving 5\n"
    expect output_of("burn disc --remove 2027/birds")
      == "session 2 took 4 sectors (0 data, 1 directory, 3 table), leaving 1\n"
    expect output_of("list disc 2027 --session 1").lines() == [
      "         -  birds/",
      "         0  birds/blank.txt",
      "        11  birds/puffin.svg",
      "         -  ships/",
      "        10  ships/ketch.svg",
    ]

    expect run_command("preview disc --list --restore 1 2027/birds 2027/birds") == CommandResult {
      ..failure(1, "the session needs 4 sectors, and the disc has 1 free"),
      stdout: "added 2027/birds/\nadded 2027/birds/blank.txt\nadded 2027/birds/puffin.svg\n"
        + "session 3 needs 4 sectors (0 data, 1 directory, 3 table)\n",
    }
  })
}

test "a preview lists a damaged copy that's replaced, and goes on past a damaged directory"
    with scenarios {
  with_disc(50, () => {
    _ = output_of("burn disc --add puffin puffin --add puffin twin --add seal seals/seal")
    _ = output_of("burn disc --add seal seals/pup")

    // These are the puffin, and the record for seals.
    for address in [1, 7] { damage_disc(address) }
    expect output_of("preview disc --list --correct puffin puffin")
      .starts_with("changed puffin\nsession 3 needs 4 sectors (1 data")

    removal = run_command("preview disc --list --remove seals")
    expect removal.exit_code == 0 and removal.stdout.starts_with("removed seals/\nsession 3 needs")
    expect removal.stderr == "wov: seals: it's damaged, so what it held isn't listed\n"

    damage_disc(3)  // This is the root's.
    write_file("art/tern", "a tern")
    mirror = run_command("preview disc --list --mirror art /")
    expect mirror.exit_code == 0 and mirror.stdout.starts_with("added tern\nsession 3 needs")
    expect mirror.stderr == "wov: /: it's damaged, so what it held isn't listed\n"
  })
}
