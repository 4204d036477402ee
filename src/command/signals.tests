import sim
import server/scenarios { CommandResult, run_command, start_command, write_file }

test "a signal at any point leaves the old files or the finished ones, and nothing else"
    with scenarios {
  command = each(
    "pack in",
    "pack --remove in",
    "unpack packed",
    "unpack -",
    "cut packed",
    "demo --seconds 0",
  )
  (output, signal) = (each("new", "--force other"), each(unix.SignalKind.int, :term, :hup))
  with_tool(() => {
    (before, packed) = (listing(), contents("packed"))
    expect run_command("{command} {output}", input: packed) == CommandResult {}
    after = listing()
    var too_late = 0
    for operation in 1..200 {
      scenarios.remove_file("new")
      for (name, bytes) in before { write_file(name, bytes) }
      process = start_command("{command} {output}", piped_input: packed)
      (code, was_saved) = sim.pause_at_file_operation(
        operation,
        1s,
        () => process.wait_for_exit(2s),
        _ => {
          was_saved = listing().any(file => after.has(file) and not before.has(file))
          process.signal(signal)
          was_saved
        },
      )

      if was_saved is none { return }
      expect code == signal.exit_code() and process.stderr() == ""

      // --remove may be stopped between its save and its removal.
      left = listing()
      expect left == before or left == after or left == (after + [("in", copy recording)]).sorted()

      // A signal at the rename itself can't keep the old file. Between two files, unpack last looks
      // for one after its own sync, so nor can one at the save's, which has nothing left to write.
      if was_saved == false and left != before { too_late += 1 }
      expect too_late <= if command == "unpack packed" { 2 } else { 1 }
    }

    panic("no run has so many file operations")
  })
}
