// Adding, correcting, moving, removing and mirroring.
import server/scenarios { run_command, write_file }
import /src/tests/machine { damage_disc, expect_refusal, failure, image, output_of, with_disc }

test "files and folders are added, and read back" with scenarios {
  with_disc(50, () => {
    expect output_of("burn disc --add puffin /2027/birds/puffin --add seal 2027/seal")
      == "session 1 took 6 sectors (2 data, 1 directory, 3 table), leaving 43\n"
    write_file("more/birds/tern", "a tern".repeat(1000))
    write_file("more/empty", "")
    expect output_of("burn disc --add more 2027")
      == "session 2 took 6 sectors (2 data, 1 directory, 3 table), leaving 37\n"

    expect output_of("cat disc 2027/birds/puffin") == "a puffin"
    expect output_of("cat disc 2027/birds/tern") == "a tern".repeat(1000)
    expect output_of("cat disc 2027/empty") == ""
    expect output_of("status disc")
      == "sectors: 50 in all, 13 used, 37 free\nsessions: 2, found in 2 reads\n"
    expect output_of("burn disc") == "nothing has changed, so there's no session to burn\n"
  })
}

test "one bad change refuses the whole session" with scenarios {
  with_disc(50, () => {
    _ = output_of("burn disc --add puffin birds/puffin")
    first = "burn disc --add seal seal"
    expect_refusal("{first} --add seal birds/puffin", "/birds/puffin is already on the disc")
    expect_refusal("{first} --add seal birds", "/birds is a directory, not a file")
    expect_refusal("{first} --add seal /", "/: a file's path can't end in a slash")
    expect_refusal("{first} --add seal seal/pup", "/seal is a file, not a directory")
    expect_refusal("{first} --add seal ../x", "../x: a path on the disc can't have . or .. in it")
    expect_refusal("{first} --add disc copy", "disc is the disc itself")
    expect_refusal("cat disc birds", "/birds is a directory, not a file")
    expect_refusal("cat disc seal", "/seal isn't on the disc")

    before = image()
    expect run_command("{first} --add tern tern") == failure(4, "tern: no such file or folder")
    expect image() == before
  })
}

test "changes apply in order, and those that cancel out burn nothing" with scenarios {
  with_disc(50, () => {
    _ = output_of("burn disc --add puffin a --add seal b")
    _ = output_of("burn disc --move a spare --move b a --move spare b")
    expect output_of("cat disc a") == "a seal" and output_of("cat disc b") == "a puffin"

    undone = "--add seal c/d --remove c --move a e --move e a --correct puffin a --correct seal a"
    expect output_of("burn disc {undone}").starts_with("nothing has changed")
    write_file("tern", "a tern")
    expect output_of("burn disc {undone} --add tern f").contains("(1 data, 1 directory, 3 table)")
    expect output_of("cat disc f") == "a tern"
  })
}

test "a correction rewrites no directory, however deep the file is" with scenarios {
  with_disc(50, () => {
    _ = output_of("burn disc --add puffin a/b/c/d/e/f/stamp")
    expect output_of("burn disc --correct seal a/b/c/d/e/f/stamp")
      == "session 2 took 4 sectors (1 data, 0 directory, 3 table), leaving 40\n"
    expect output_of("cat disc a/b/c/d/e/f/stamp") == "a seal"
    expect_refusal("burn disc --correct seal a/stamp", "/a/stamp isn't on the disc")
    expect_refusal("burn disc --correct seal a", "/a is a directory, not a file")
  })
}

test "correcting a directory burns only the files that differ" with scenarios {
  with_disc(50, () => {
    for name in ["same", "retouched"] { write_file("art/{name}", name.pad_end(5000, 'x')) }
    _ = output_of("burn disc --add art art --add seal art/seal")
    expect output_of("burn disc --correct art art").starts_with("nothing has changed")

    write_file("art/retouched", "retouched".pad_end(4999, 'x') + "y")
    write_file("art/new", "new")
    expect output_of("burn disc --correct art art")
      == "session 2 took 7 sectors (3 data, 1 directory, 3 table), leaving 33\n"
    expect output_of("cat disc art/retouched").ends_with("xy")
    expect output_of("cat disc art/seal") == "a seal"
    expect_refusal("burn disc --correct art art/seal", "/art/seal is a file, not a directory")
  })
}

test "a correction replaces a damaged copy" with scenarios {
  with_disc(50, () => {
    _ = output_of("burn disc --add puffin puffin")
    damage_disc(1)
    expect run_command("cat disc puffin") == failure(3, "sector 1 is damaged")
    _ = output_of("burn disc --correct puffin puffin")
    expect output_of("cat disc puffin") == "a puffin"
  })
}

// The names are long, so that each of these directories is a little over one sector.
fn write_wide_folders(folders: [Str]) {
  for folder in folders {
    for index in 0..21 { write_file("{folder}/{index.zero_pad(200)}", "") }
  }
}

test "a move or a removal rewrites only the directories whose names changed" with scenarios {
  with_disc(50, () => {
    write_wide_folders(["art", "art/a", "art/a/b", "art/a/b/c", "art/a/b/c/d", "art/a/e"])
    _ = output_of("burn disc --add art / --add puffin a/b/c/d/puffin")

    // One directory takes two sectors, and two take three.
    expect output_of("burn disc --move a/b/c a/b/new").contains("(0 data, 2 directory, 3 table)")
    expect output_of("burn disc --move a/b/new a/e/c").contains("(0 data, 3 directory, 3 table)")
    expect output_of("cat disc a/e/c/d/puffin") == "a puffin"
    expect output_of("burn disc --remove a/e/c").contains("(0 data, 2 directory, 3 table)")
    expect_refusal("cat disc a/e/c/d/puffin", "/a/e/c/d/puffin isn't on the disc")
  })
}

test "a move never replaces anything, or cuts a directory off" with scenarios {
  with_disc(50, () => {
    _ = output_of("burn disc --add puffin birds/puffin --add seal seal")
    expect_refusal("burn disc --move seal birds/puffin", "/birds/puffin is already on the disc")
    expect_refusal("burn disc --move seal birds", "/birds is already on the disc")
    expect_refusal("burn disc --move birds birds/old/birds", "/birds can't be moved into itself")
    expect_refusal("burn disc --move tern birds/tern", "/tern isn't on the disc")
    expect_refusal("burn disc --move / old", "the root directory can't be moved or removed")
    expect_refusal("burn disc --remove /", "the root directory can't be moved or removed")
    expect_refusal("burn disc --remove birds/tern", "/birds/tern isn't on the disc")
  })
}

test "a mirror adds, corrects and removes, and changes kinds" with scenarios {
  with_disc(50, () => {
    for path in ["v1/a/x", "v1/b", "v1/c", "v1/d", "v2/a", "v2/b/x", "v2/c"] {
      write_file(path, path)
    }

    _ = output_of("burn disc --add seal seal --mirror v1 issues/2027")
    _ = output_of("burn disc --mirror v2 issues/2027/")
    expect output_of("list disc issues/2027").lines()
      == ["         4  a", "         -  b/", "         6  b/x", "         4  c"]
    expect output_of("cat disc issues/2027/c") == "v2/c" and output_of("cat disc seal") == "a seal"
    expect output_of("burn disc --mirror v2 issues/2027").starts_with("nothing has changed")

    write_file("v2/b/x", "retouched")
    expect output_of("burn disc --mirror v2 issues/2027").contains("(1 data, 0 directory, 3 table)")
    _ = output_of("burn disc --mirror v2/b /")
    expect output_of("list disc") == "         9  x\n"
  })
}

test "a mirror is only of a folder, and onto a directory" with scenarios {
  with_disc(50, () => {
    write_file("art/tern", "a tern")
    _ = output_of("burn disc --add seal seal")
    expect_refusal("burn disc --mirror puffin birds", "puffin is a file, not a directory")
    expect_refusal("burn disc --mirror puffin seal", "puffin is a file, not a directory")
    expect_refusal("burn disc --mirror art seal", "/seal is a file, not a directory")
    expect_refusal("burn disc --mirror art seal/pup", "/seal is a file, not a directory")
    expect_refusal("burn disc --mirror . /", "./disc is the disc itself")
  })
}

test "a disc keeps in step with a renamed issue, and burns no artwork twice" with scenarios {
  with_disc(18, () => {
    write_file("v1/birds/press.icc", "press\n")
    write_file("v1/birds/puffin.svg", "puffin, 1d\n")
    write_file("v1/birds/tern.svg", "tern, 3d\n")
    write_file("v1/ships/ketch.svg", "ketch, 6d\n")
    write_file("v1/ships/press.icc", "press\n")
    write_file("v2/seabirds/press.icc", "press\n")
    write_file("v2/seabirds/puffin.svg", "puffin, 1d\n")
    write_file("v2/ships/ketch.svg", "ketch, 9d\n")
    write_file("v2/ships/press.icc", "press\n")

    expect output_of("burn disc --mirror v1 2027")
      == "session 1 took 8 sectors (4 data, 1 directory, 3 table), leaving 9\n"
    expect output_of("preview disc --list --mirror v2 2027").lines() == [
      "removed 2027/birds/",
      "removed 2027/birds/press.icc",
      "removed 2027/birds/puffin.svg",
      "removed 2027/birds/tern.svg",
      "added 2027/seabirds/",
      "added 2027/seabirds/press.icc",
      "added 2027/seabirds/puffin.svg",
      "changed 2027/ships/ketch.svg",
      "session 2 needs 5 sectors (1 data, 1 directory, 3 table)",
      "it fits, and would leave 4",
    ]

    expect output_of("burn disc --mirror v2 2027")
      == "session 2 took 5 sectors (1 data, 1 directory, 3 table), leaving 4\n"
    expect output_of("burn disc --mirror v2 2027 --restore 2 / /")
      == "nothing has changed, so there's no session to burn\n"
    expect output_of("preview disc --list --correct v1/birds/tern.svg 2027/ships/press.icc")
      == "changed 2027/ships/press.icc\nsession 3 needs 3 sectors (0 data, 0 directory, 3 table)\nit fits, and would leave 1\n"
    expect output_of(
      "burn disc --restore 1 2027/ships 2028/ships --correct v1/birds/tern.svg 2027/ships/ketch.svg"
    ) == "session 3 took 4 sectors (0 data, 1 directory, 3 table), leaving 0\n"
    expect output_of("cat disc 2028/ships/ketch.svg") == "ketch, 6d\n"
  })
}
