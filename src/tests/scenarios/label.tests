// Discs whose label is damaged.
import server/scenarios { CommandResult, read_file, read_file_bytes, run_command, write_file }
import /src/sector
import /src/tests/faults { damage_sector }
import /src/tests/machine { damage_disc, failure, image, output_of, vault, with_disc }

const label_warning =
  "wov: the disc's label is damaged, so it can be read, but not burned or copied\n"

test "a disc whose label is damaged is still read, with a warning" with scenarios {
  with_disc(50, () => {
    _ = output_of("burn disc --add puffin puffin")
    damage_disc(0, offset: 2000)
    expect run_command("cat disc puffin")
      == CommandResult { exit_code: 0, stdout: "a puffin", stderr: label_warning }
  })
}

test "without its label, any one complete session shows that a file is a disc" with scenarios {
  with_disc(50, () => {
    not_a_disc = failure(3, "this isn't a disc image, or its label is damaged")
    for change in ["--add puffin stamp", "--correct seal stamp", "--remove stamp"] {
      _ = output_of("burn disc {change}")
    }

    // The second session loses its end, and the third is unfinished.
    for address in [0, 8, 9] { damage_disc(address) }
    write_file("disc", image()[..11 * 4096])
    expect run_command("cat disc stamp --session 1").stdout == "a puffin"

    for address in [4, 5] { damage_disc(address) }
    expect run_command("sessions disc") == not_a_disc
    for used in [3, 1] {
      write_file("disc", image()[..used * 4096])
      expect run_command("extract disc out") == not_a_disc
    }
  })
}

type Offset = Int where 0 <= it < 4096
type Burned = Int where 1 <= it <= 14  // These are the sectors of the three sessions below.

type LabelHarm =
  | flipped(at: Offset)
  | filled(from: Offset, byte: u8)
  | overwritten(by: Burned)
  | marked(sector.Kind)  // The checksum doesn't cover the mark.

fn harmed_label(whole: [u8], harm: LabelHarm) -> List<u8> {
  var label = copy whole[..4096]
  match harm {
    :flipped(at) => damage_sector(edit label, 0, offset: at)
    :filled(from, byte) => label[from..].fill(byte)
    :overwritten(address) => label.copy_from(whole[address * 4096..][..4096])
    :marked(kind) => label.store_be32(4092, kind.mark)
  }

  label
}

// Returns what each command that needs no capacity says of each session, and what it extracts.
fn readings(out: Str) -> (List<CommandResult>, List<Text?>) {
  var results: List<CommandResult> = [run_command("sessions disc")], files = List<Text?>()
  for index, view in ["", " --session 1", " --session 2", " --session 4"] {
    for command in ["list disc", "cat disc birds/puffin", "extract disc {out}{index}"] {
      results.push(run_command(command + view))
    }

    for name in ["birds/puffin", "seal"] { files.push(read_file("{out}{index}/{name}")) }
  }

  (results, files)
}

test "however the label is damaged, no session or file is lost, and nothing is written" (
  harm: LabelHarm,
  lost: [Burned?; 3],
  cut_at: Burned?,
) with scenarios {
  set_time_limit(120s)
  with_disc(50, () => {
    write_file("tern", "a tern")
    for change in ["--add puffin birds/puffin", "--correct tern birds/puffin", "--add seal seal"] {
      _ = output_of("burn disc {change}")
    }

    label = harmed_label(image(), harm)
    if image().starts_with(label) { return }
    _ = output_of("new vault --sectors 50")

    // The rest of the disc may be damaged or unfinished too.
    for address in lost.filter_map(address => address) { damage_disc(address) }
    if cut_at is some(address) { write_file("disc", image()[..address * 4096]) }
    (results, files) = readings("before")
    has_session = results[0].stdout.lines().size > 1

    damaged = label + image()[4096..]
    write_file("disc", damaged)
    why = "this isn't a disc image, or its label is damaged"
    expected = results.map(had => {
      if not has_session { return failure(3, why) }
      CommandResult { ..had, stderr: label_warning + had.stderr }
    })

    expect readings("after") == (expected, files)
    for command in ["status disc", "preview disc --add seal pup", "burn disc --add seal pup"] {
      expect run_command(command) == failure(3, why)
    }

    for command in ["copy disc vault", "copy disc other", "copy vault disc"] {
      expect run_command(command) == failure(3, "disc: {why}")
    }

    expect image() == damaged and vault().size == 4096 and read_file_bytes("other") is none
  })
}
