// Extracting a session to a folder.
import server/scenarios { CommandResult, power_loss, read_file, run_command, write_file }
import /src/tests/machine { damage_disc, failure, output_of, with_disc }

test "a session is extracted, and only to a new folder" with scenarios {
  with_disc(50, () => {
    _ = output_of("burn disc --add seal seal --add puffin birds/puffin")
    _ = output_of("burn disc --correct seal birds/puffin")
    _ = output_of("extract disc first --session 1")
    power_loss()
    expect read_file("first/birds/puffin") == "a puffin" and read_file("first/seal") == "a seal"
    _ = output_of("extract disc second birds")
    expect read_file("second/puffin") == "a seal"
    expect run_command("extract disc first").exit_code == 4
    expect read_file("first/birds/puffin") == "a puffin"
  })
}

test "a damaged file doesn't stop the rest from being extracted" with scenarios {
  with_disc(50, () => {
    _ = output_of("burn disc --add puffin puffin --add seal seal")
    damage_disc(1)
    expect run_command("extract disc out")
      == failure(3, "puffin: sector 1 is damaged\nwov: left out 1 file")
    expect read_file("out/puffin") is none and read_file("out/seal") == "a seal"
  })
}

test "a damaged directory doesn't stop the rest from being extracted or listed" with scenarios {
  with_disc(50, () => {
    _ = output_of("burn disc --add puffin birds/puffin --add seal seals/seal")
    write_file("tern", "a tern")
    _ = output_of("burn disc --add tern birds/tern")
    damage_disc(8)  // This has the new record for birds.
    incomplete = failure(3, "birds: sector 8 is damaged\nwov: left out 1 directory")
    expect run_command("extract disc out") == incomplete
    expect read_file("out/seals/seal") == "a seal"
    expect run_command("list disc")
      == CommandResult { ..incomplete, stdout: "         -  seals/\n         6  seals/seal\n" }
  })
}

test "a name that's too long for the host doesn't stop an extraction" with scenarios {
  with_disc(50, () => {
    name = "a".repeat(300)
    _ = output_of("burn disc --add puffin {name} --add seal seal")
    expect run_command("extract disc out")
      == failure(3, "{name}: the host can't make a file of this name\nwov: left out 1 file")
    expect read_file("out/seal") == "a seal" and output_of("cat disc {name}") == "a puffin"
  })
}

test "on a host that ignores case, one extracted file doesn't replace another" with scenarios {
  with_disc(50, () => {
    _ = output_of("burn disc --add puffin Stamp --add seal stamp")
    scenarios.main_host().edit_disk((edit disk) => disk.ignores_case = true)
    expect run_command("extract disc out")
      == failure(3, "stamp: the host can't make a file of this name\nwov: left out 1 file")
    expect read_file("out/Stamp") == "a puffin"
  })
}

test "on a host that ignores case, an extracted directory takes no other name's place"
    with scenarios {
  taken = each("Birds/puffin", "Birds")
  with_disc(50, () => {
    _ = output_of("burn disc --add puffin {taken} --add seal birds/tern --add seal seal")
    scenarios.main_host().edit_disk((edit disk) => disk.ignores_case = true)
    outcome = run_command("extract disc out")
    expect read_file("out/seal") == "a seal" and read_file("out/Birds/tern") is none
    expect outcome
      == failure(3, "birds: the host can't make a file of this name\nwov: left out 1 directory")
  })
}

test "a file is extracted even if it has the name of another's temporary file" with scenarios {
  with_disc(20, () => {
    write_file("art/x", "whole\n")
    write_file("art/.x.af63f54c86021707.saving~", "part\n")
    expect output_of("burn disc --add art 2026")
      == "session 1 took 6 sectors (2 data, 1 directory, 3 table), leaving 13\n"
    expect output_of("extract disc out 2026") == ""
    power_loss()
    expect output_of("preview disc --list --mirror out 2026")
      == "nothing has changed, so there's no session to burn\n"
  })
}
