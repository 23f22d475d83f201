// Commands that meet a kill, a power cut or a disk error.
import sim
import server/scenarios { check_all_or_nothing, power_loss, read_file, run_command, write_file }
import /src/tests/machine { image, output_of, second_session, with_disc, with_first_session }

// With both of these faults at once, the simulator insists that a file is cut back after a failed
// sync, which a write-once disc can't be. So each is left out in turn, and burner.tests has the
// pair.
fn all_faults_but() -> List<sim.FaultKind> { [each(sim.FaultKind.error, sim.FaultKind.power_loss)] }

test "whatever fails, a session is burned whole or not at all" with scenarios {
  set_time_limit(120s)
  reads: List<Text> = ["list disc", "cat disc 2027/puffin", "cat disc birds/puffin --session 1"]
  except = all_faults_but()
  with_first_session(() => {
    check_all_or_nothing(second_session, reads: reads, except: except, ignored_files: ["disc"])
  })
}

test "whatever fails, a disc is made whole or not at all" with scenarios {
  with_disc(2, () => check_all_or_nothing("new other", reads: ["status other"]))
}

test "after any failure, the next session lasts, and no byte has been rewritten" with scenarios {
  set_time_limit(120s)
  with_first_session(() => {
    before = image()
    simulate(except: all_faults_but(), () => { _ = run_command(second_session) })
    seen = output_of("list disc")
    interrupted = image()
    write_file("tern", "a tern")
    _ = output_of("burn disc --add puffin later --add large again --add tern tern")
    expect interrupted.starts_with(before) and image().starts_with(interrupted)

    listed = output_of("list disc")
    power_loss()
    expect output_of("list disc") == listed
    expect output_of("cat disc later") == "a puffin" and output_of("cat disc tern") == "a tern"
    expect output_of("cat disc again") == read_file("large")
    expect output_of("cat disc birds/puffin --session 1") == "a puffin"
    expect output_of("list disc --session {output_of("sessions disc").lines().size - 2}") == seen
  })
}
