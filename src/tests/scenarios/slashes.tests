// Paths that end in a slash.
import server/scenarios { run_command, write_file }
import /src/tests/machine { damage_disc, expect_refusal, failure, output_of, with_disc }

test "a file isn't added at, or moved to, a path that ends in a slash" with scenarios {
  command = each("preview", "burn")
  with_disc(50, () => {
    why = "a file's path can't end in a slash"
    expect_refusal("{command} disc --add puffin 2027/birds/", "2027/birds/: {why}")
    _ = output_of("burn disc --add puffin birds/puffin")
    expect_refusal("{command} disc --move birds/puffin seabirds/", "seabirds/: {why}")
    expect_refusal("{command} disc --add seal seal --move seal birds/", "birds/: {why}")
  })
}

test "a final slash makes no difference, except where a file is going" with scenarios {
  with_disc(50, () => {
    write_file("art/tern", "a tern")
    _ = output_of("burn disc --add art birds/ --add seal seal --move birds/ seabirds/")
    _ = output_of("burn disc --correct puffin seal/ --move seal/ puffin --remove seabirds/tern/")
    expect output_of("list disc") == "         8  puffin\n         -  seabirds/\n"
    expect output_of("cat disc puffin/") == "a puffin"
    expect_refusal("burn disc --move tern terns/", "/tern isn't on the disc")
    expect_refusal("burn disc --move puffin/egg seabirds/", "/seabirds is already on the disc")
  })
}

test "a final slash is reported before dots, and dots before damage to what's moved"
    with scenarios {
  with_disc(50, () => {
    _ = output_of("burn disc --add puffin puffin")
    for change in ["--add seal", "--move puffin", "--restore 1 puffin"] {
      expect_refusal("burn disc {change} ../x/", "../x/: a file's path can't end in a slash")
    }

    damage_disc(2)  // This is the root's record.
    expect_refusal("burn disc --move puffin ..", "..: a path on the disc can't have . or .. in it")
    expect run_command("burn disc --move puffin ../") == failure(3, "sector 2 is damaged")
  })
}
