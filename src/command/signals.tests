import sim
import server/scenarios { CommandResult, run_command, start_command, write_file }

test "a signal at any point leaves the old files or the finished ones, and nothing else"
    with scenarios {
  command = each(
    "pack in",
    "pack --remove in",
    "unpack packed",
    "unpack -",
    "cut packed",
    "demo --seconds 0",
  )
  (output, signal) = (each("new", "--force other"), each(unix.SignalKind.int, :term, :hup))
  with_tool(() => {
    (before, packed) = (listing(), contents("packed"))
    expect run_command("{command} {output}", input: packed) == CommandResult {}
    after = listing()
    var too_late = 0
    pause_at_each_operation(
      "{command} {output}",
      input: packed,
      pause: 1s,
      prepare: () => {
        scenarios.remove_file("new")
        for (name, bytes) in before { write_file(name, bytes) }
      },
      meanwhile: process => {
        was_saved = listing().any(file => after.has(file) and not before.has(file))
        process.signal(signal)
        some(was_saved)
      },
      check: (Paused { exit_code, stderr, meanwhile: was_saved, .. }) => {
        expect exit_code == signal.exit_code() and stderr == ""

        // --remove may be stopped between its save and its removal.
        left = listing()
        with_both = (after + [("in", copy recording)]).sorted()
        expect left == before or left == after or left == with_both
        if not was_saved and left != before { too_late += 1 }
      },
    )

    // A signal at the rename itself can't keep the old file. Between two files, unpack last looks
    // for one after its own sync, so nor can one at the save's, which has nothing left to write.
    expect too_late <= if command == "unpack packed" { 2 } else { 1 }
  })
}
