// Making a disc, its status, and the discs of the first release.
import server/scenarios { run_command, write_file }
import /src/tests/machine { failure, image, output_of, vault, with_disc }

test "a new disc has only its label" with scenarios {
  with_disc(50, () => {
    expect output_of("status disc")
      == "sectors: 50 in all, 1 used, 49 free\nsessions: 0, found in 1 read\n"
    expect image().size == 4096
  })
}

test "a new disc never replaces a file" with scenarios {
  with_disc(50, () => {
    before = image()
    expect run_command("new disc").exit_code == 4
    expect image() == before
  })
}

test "what isn't a disc is rejected" with scenarios {
  with_disc(2, () => {
    expect run_command("new tiny --sectors 1").exit_code == 2
    expect run_command("status nothing") == failure(4, "nothing: no such file or folder")
    expect run_command("status puffin")
      == failure(3, "this isn't a disc image, or its label is damaged")
    write_file("disc", image() + List.filled(4097, u8(0)))
    expect run_command("status disc")
      == failure(3, "the image is longer than the disc that its label describes")
  })
}

test "status counts the sectors that follow the newest complete session" with scenarios {
  with_disc(50, () => {
    write_file("large", "0123456789".repeat(900))
    _ = output_of("burn disc --add puffin puffin")
    _ = output_of("burn disc --add large large")
    whole = image()

    // The first session is sectors 1 to 5, and the second is 6 to 12.
    cases: List<(Int, Int, Text, Text)> = [
      (0, 1, "0, found in 1 read", ""),
      (1, 2, "0, found in 2 reads", "unfinished: 1 sector, ignored\n"),
      (2 * 4096, 3, "0, found in 2 reads", "unfinished: 2 sectors, ignored\n"),
      (4 * 4096, 5, "1, found in 2 reads", ""),
      (5 * 4096 - 1, 6, "1, found in 3 reads", ""),
      (5 * 4096, 6, "1, found in 2 reads", ""),
      (5 * 4096 + 1, 7, "1, found in 3 reads", "unfinished: 1 sector, ignored\n"),
      (10 * 4096, 11, "1, found in 3 reads", "unfinished: 5 sectors, ignored\n"),
      (11 * 4096 - 1, 12, "1, found in 4 reads", "unfinished: 6 sectors, ignored\n"),
    ]

    for (kept, used, sessions, unfinished) in cases {
      write_file("disc", whole[..4096 + kept])
      expect output_of("status disc")
        == "sectors: 50 in all, {used} used, {50 - used} free\nsessions: {sessions}\n{unfinished}"
    }

    // They stay spent, but they no longer follow the newest session.
    _ = output_of("burn disc --add seal seal")
    expect output_of("status disc")
      == "sectors: 50 in all, 17 used, 33 free\nsessions: 2, found in 2 reads\n"
    expect output_of("sessions disc").lines()[2].contains(" 12-16 ")
  })
}

// The first release burned this. Session 1 adds 70 empty files and a stamp, and session 2 corrects
// the stamp. The last two sectors are an unfinished session.
const first_release: [u8] = embed "first-release.disc"

test "a disc from the first release reads as it did, and takes new sessions" with scenarios {
  (used, reads) = each((6, 2), (8, 3))
  with_disc(50, () => {
    write_file("disc", first_release[..used * 4096])
    expect output_of("status disc").contains("sessions: 2, found in {reads} reads")
    listed = output_of("sessions disc")
    expect listed.lines() == [
      "session  burned                   sectors  data  directory  table",
      "      1  2027-01-07 20:27:14 UTC      1-3     1          1      1",
      "      2  2027-01-07 20:27:14 UTC      4-5     1          0      1",
    ]

    // Only the tern is burned, as the first session has the puffin.
    write_file("tern", "a tern")
    expect output_of("burn disc --add puffin later --add tern tern")
      .starts_with("session 3 took 5 sectors (1 data, 1 directory, 3 table)")
    expect output_of("sessions disc").starts_with(listed)
    expect output_of("cat disc stamp --session 1") == "a puffin"
    expect output_of("cat disc stamp --session 2") == "a seal"
    expect output_of("cat disc stamp") == "a seal" and output_of("cat disc later") == "a puffin"
    expect output_of("list disc blanks").lines().size == 70

    expect output_of("burn disc --restore 1 / /").contains("(0 data")
    expect output_of("list disc") == output_of("list disc --session 1")
    expect output_of("cat disc stamp") == "a puffin"
  })
}

test "a disc from the first release is copied" with scenarios {
  with_disc(50, () => {
    write_file("disc", first_release)
    expect output_of("copy disc vault").starts_with("copied 7 sectors")
    expect vault() == first_release
  })
}
