// Listing and reading sessions, even if others are damaged.
import server/scenarios { CommandResult, run_command, write_file }
import /src/tests/machine { damage_disc, expect_refusal, failure, image, output_of, with_disc }

test "earlier sessions are listed, and read as they did" with scenarios {
  with_disc(50, () => {
    for change in ["--add puffin stamp", "--correct seal stamp", "--remove stamp"] {
      _ = output_of("burn disc {change}")
    }

    expect output_of("cat disc stamp --session 1") == "a puffin"
    expect output_of("cat disc stamp --session 2") == "a seal"
    expect_refusal("cat disc stamp --session 3", "/stamp isn't on the disc")
    expect_refusal(
      "cat disc stamp --session 4",
      "there's no session 4, as the disc has 3 complete sessions",
    )
    expect output_of("sessions disc").lines() == [
      "session  burned                   sectors  data  directory  table",
      "      1  2027-03-01 09:00:00 UTC      1-5     1          1      3",
      "      2  2027-03-01 09:00:00 UTC      6-9     1          0      3",
      "      3  2027-03-01 09:00:00 UTC    10-12     0          0      3",
    ]
  })
}

test "a session is listed, from any path" with scenarios {
  with_disc(50, () => {
    expect output_of("list disc") == ""
    write_file("art/two\nlines", "")
    _ = output_of("burn disc --add seal seal --add puffin birds/puffin --add art birds")
    _ = output_of("burn disc --remove birds")
    expect output_of("list disc") == "         6  seal\n"
    expect output_of("list disc --session 1").lines() == [
      "         -  birds/",
      "         8  birds/puffin",
      "         0  birds/two\u{fffd}lines",
      "         6  seal",
    ]

    expect output_of("list disc birds/puffin --session 1") == "         8  puffin\n"
  })
}

test "a correction outlives the disc's last sector, and keeps its number" with scenarios {
  with_disc(50, () => {
    write_file("puffin", "puffin, 1d")
    _ = output_of("burn disc --add puffin puffin")
    write_file("puffin", "puffin, 2d")
    _ = output_of("burn disc --correct puffin puffin")
    damage_disc(image().size / 4096 - 1)
    expect output_of("cat disc puffin") == "puffin, 2d"
    expect output_of("burn disc --add seal seal").starts_with("session 3 took")
    expect output_of("cat disc puffin") == "puffin, 2d"
  })
}

test "a session opens even if all of the next one is damaged" with scenarios {
  with_disc(50, () => {
    for change in ["--add puffin stamp", "--remove stamp", "--add seal stamp"] {
      _ = output_of("burn disc {change}")
    }

    for address in 6..=8 { damage_disc(address) }  // The second session has no others.
    expect output_of("cat disc stamp --session 1") == "a puffin"
  })
}

test "a damaged session doesn't stop the rest from being listed" with scenarios {
  with_disc(50, () => {
    for change in ["--add puffin stamp", "--correct seal stamp", "--remove stamp"] {
      _ = output_of("burn disc {change}")
    }

    rows = output_of("sessions disc").lines().map(row => "{row}\n")
    for address in 8..=9 { damage_disc(address) }  // These close the second session.
    expect run_command("sessions disc") == CommandResult {
      ..failure(3, "left out 1 damaged session"),
      stdout: rows[0] + rows[1] + rows[3],
    }
  })
}
