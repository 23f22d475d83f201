// Bringing back what an earlier session had.
import server/scenarios { run_command, write_file }
import /src/tests/machine { damage_disc, expect_refusal, failure, image, output_of, with_disc }

test "a restore brings back a file, a directory or a session, with no data" with scenarios {
  with_disc(50, () => {
    _ = output_of("burn disc --add puffin birds/puffin --add seal seal")
    write_file("tern", "a tern")
    _ = output_of("burn disc --correct tern seal --move birds seabirds")
    expect output_of("burn disc --restore 1 seal/ seal").contains("(0 data, 0 directory, 3 table)")
    expect output_of("cat disc seal") == "a seal"
    expect output_of("burn disc --restore 1 birds old/birds/").contains("(0 data, 1 directory")
    expect output_of("cat disc old/birds/puffin") == "a puffin"

    expect output_of("burn disc --restore 1 / /").starts_with("session 5 took 4 sectors (0 data")
    expect output_of("list disc") == output_of("list disc --session 1")
    expect output_of("burn disc --restore 1 / /").starts_with("nothing has changed")
  })
}

test "a restore needs its session, its path and a target of the same kind" with scenarios {
  with_disc(50, () => {
    _ = output_of("burn disc --add puffin birds/puffin --add seal seal")
    restore = "burn disc --restore"
    expect_refusal("{restore} 2 / /", "there's no session 2, as the disc has 1 complete session")
    expect_refusal("{restore} 1 tern tern", "/tern isn't on the disc")
    expect_refusal("{restore} 1 seal birds", "/birds is a directory, not a file")
    expect_refusal("{restore} 1 birds seal", "/seal is a file, not a directory")
    expect_refusal("{restore} 1 seal seal/", "seal/: a file's path can't end in a slash")
    for number in ["0", "-1", "one", "4294967296"] {
      expect run_command("{restore} {number} / /").exit_code == 2
    }
  })
}

test "restores apply, and fail, in their own order and not their sessions'" with scenarios {
  with_disc(50, () => {
    _ = output_of("burn disc --add puffin birds/stamp")
    _ = output_of("burn disc --move birds/stamp birds/puffin --add seal birds/stamp")
    two = "--restore 2 birds/stamp"
    one = "--restore 1 birds/stamp"
    _ = output_of("burn disc {two} a {one} a {one} b {two} b {two} c")
    expect ["a", "b", "c"].map(name => output_of("cat disc {name}"))
      == ["a puffin", "a seal", "a seal"]

    missing = "--restore 1 birds/puffin d"
    expect_refusal("burn disc {two} d {missing} {one} e", "/birds/puffin isn't on the disc")
    expect_refusal("burn disc --restore 2 tern d {missing}", "/tern isn't on the disc")
    damage_disc(1)
    expect_refusal("burn disc --remove tern {one} d --restore 9 / /", "/tern isn't on the disc")
    expect run_command("burn disc {two} d {one} e {missing}") == failure(3, "sector 1 is damaged")
  })
}

test "a refused move is reported before a later restore's missing session" with scenarios {
  with_disc(12, () => {
    _ = output_of("burn disc --add puffin 2027/puffin")
    expect_refusal(
      "burn disc --move 2027 2027/old --restore 9 / /",
      "/2027 can't be moved into itself",
    )
  })
}

test "nothing is restored if any of it is damaged" with scenarios {
  address = each(5, 6, 7)  // These are the data, the directories and the table.
  to = each("/", "copy")
  with_disc(50, () => {
    write_file("empty", "")
    _ = output_of("burn disc --add empty birds/empty")
    _ = output_of("burn disc --add puffin birds/puffin")
    damage_disc(address)
    before = image()
    expect run_command("burn disc --restore 2 / {to}") == failure(3, "sector {address} is damaged")
    expect image() == before
  })
}

test "a mirror or a restore mends a damaged file or directory, even the root" with scenarios {
  change = each("--mirror art /", "--restore 1 / /")
  damaged = each("--correct seal birds/tern", "--remove birds/puffin", "--move birds seabirds")
  with_disc(50, () => {
    for name in ["puffin", "tern"] { write_file("art/birds/{name}", "a {name}") }
    _ = output_of("burn disc --add art /")
    _ = output_of("burn disc {damaged}")
    damage_disc(7)  // This is the second session's first.
    expect run_command("cat disc birds/tern") == failure(3, "sector 7 is damaged")
    expect output_of("burn disc {change}").contains("(0 data")
    expect output_of("list disc") == output_of("list disc --session 1")
    expect output_of("cat disc birds/tern") == "a tern"
  })
}
