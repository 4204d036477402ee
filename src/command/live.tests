import sim
import ../label { head_size }
import ../parts { start_size, stored_size }
import server/scenarios {
  CommandResult, HostProcess, check_concurrent, main_host, read_file_bytes, run_command,
  start_command, write_file,
}

// With `--header 12`, its first 12 bytes are a block, and the rest is one that's still filling.
const live_text = "Monday 0900 Monday 1000 and a bit\n"

// Leaves a run waiting for more, after this input.
fn start_live(arguments: Str, input: Str) -> HostProcess {
  process = start_command("pack --header 12 {arguments}")
  process.type_text(input)
  _ = tasks.sleep(1s)
  process
}

fn expect_cut_short(path: Str, kept: Str) {
  for command in ["check {path}", "unpack {path} restored", "unpack {path} -"] {
    result = run_command(command)
    expect result.exit_code == 1 and result.stderr.contains("cut short")
    expect result.stdout == if command.ends_with("-") { kept } else { "" }
  }

  expect read_file_bytes("restored") is none
}

test "a live recording grows under its own name, which a kill leaves" with scenarios {
  (arguments, size) = (each("- day", "--force - day"), each(0, 11, 12, 30))
  with_tool(() => {
    process = start_live(arguments, live_text[..size])
    printed = start_live("- -", live_text[..size]).stdout_bytes()
    expect contents("day") == printed
    process.signal(:kill)
    expect_cut_short("day", if size < 12 { "" } else { live_text[..12] })
  })
}

test "wherever the disk fills, a live recording keeps all that was written" with scenarios {
  // The header bytes, a frame, a partial frame and the last block.
  blocks: [Size] = [12, 12, 10, 0]
  room = each(0..stored_size(blocks))
  with_tool(() => {
    expect run_command("pack --header 12 - whole", input: live_text) == CommandResult {}
    main_host().edit_disk((edit disk) => { disk.free_bytes = room })
    expect run_command("pack --header 12 - day", input: live_text)
      == CommandResult { exit_code: 3, stderr: "mwp: \"day\": the disk is full\n" }
    main_host().edit_disk((edit disk) => { disk.free_bytes = 1_000_000 })
    expect contents("whole").size == stored_size(blocks)
    expect contents("day") == contents("whole")[..room]
    written = [1, 2, 3].count(count => stored_size(blocks[..count]) <= room)
    expect_cut_short("day", live_text[..blocks[..written].sum()])
  })
}

test "a live recording is on the disk once its input has ended" with scenarios {
  with_tool(() => {
    expect run_command("pack --header 12 - day", input: live_text) == CommandResult {}
    scenarios.power_loss()
    expect run_command("unpack day -") == CommandResult { stdout: live_text }

    later = "Friday 0900 Friday 1000 \n"
    expect run_command("pack - day", input: later).exit_code == 2
    expect run_command("unpack day -") == CommandResult { stdout: live_text }
    expect run_command("pack --force - day", input: later) == CommandResult {}
    expect run_command("unpack day -") == CommandResult { stdout: later }
  })
}

test "no other run takes a live recording's name" with scenarios {
  command = each("pack - day", "pack in day", "unpack packed day", "cut packed day", "demo day")
  with_tool(() => {
    process = start_live("- day", "")
    expect run_command(command).exit_code == 2
    process.type_text(live_text)
    process.close_input()
    expect process.wait_for_exit(1s) == 0
    expect run_command("unpack day -") == CommandResult { stdout: live_text }
  })
}

test "of two live runs that start together on one name, just one gets it" with scenarios {
  (command, is_link) = (each("pack - day", "pack --force - day"), each(false, true))
  with_tool(() => {
    if is_link {
      main_host().run_function(() => file_details.make_symlink("target", "day"))
    }

    check_concurrent(command, "pack - day", first_input: "first", second_input: "second")
  })
}

test "a live run fails if its file has been replaced by force" with scenarios {
  with_tool(() => {
    process = start_live("- day", live_text)
    expect run_command("pack --force in day") == CommandResult {}
    process.close_input()
    expect process.wait_for_exit(1s) == 3 and contents("day") == contents("packed")
  })
}

test "a live recording only replaces a file once it's complete" with scenarios {
  signal = each(unix.SignalKind.int, :term, :hup, :kill)
  with_tool(() => {
    process = start_live("--force - other", live_text)
    process.signal(signal)
    expect process.wait_for_exit(1s) == signal.exit_code() and process.stderr() == ""
    expect contents("other") == "a\nb\n".bytes
  })
}

fn kept_message(size: Size) -> Text { "mwp: stopped, and kept {size} bytes of the recording\n" }

// Ctrl-C also ends the recorder that feeds the pipe, so the input may end as the signal comes.
test "a signal keeps every byte that was read, and doesn't complete the file" with scenarios {
  (signal, arguments) = (each(unix.SignalKind.int, :term, :hup), each("- day", "-f - day", "- -"))
  (size, input_ends) = (each(0, 5, 12, 24, 34), each(false, true))
  with_tool(() => {
    process = start_live(arguments, live_text[..size])
    process.signal(signal)
    if input_ends { process.close_input() }
    expect process.wait_for_exit(1s) == signal.exit_code()
    expect process.stderr() == kept_message(size)
    if arguments == "- -" { write_file("day", process.stdout_bytes()) }
    scenarios.power_loss()
    expect_cut_short("day", live_text[..size])
  })
}

test "a signal keeps a recording that's still arriving, however the threads take turns"
    with scenarios {
  pause = each(0ms, 1ms, 60ms)

  // So any pause is long enough for the last byte to be read.
  sim.set_max_delay(0s)
  with_tool(() => simulate(only: [], () => {
    process = start_live("- day", "")
    scenarios.wait_for(1m, () => read_file_bytes("day")?.size == start_size)
    for byte in live_text.bytes {
      process.type_bytes([byte])
      _ = tasks.sleep(pause)
    }

    process.signal(:term)
    expect process.wait_for_exit(1m) == 143
    kept = run_command("unpack day -").stdout
    expect process.stderr() == kept_message(kept.size) and live_text.starts_with(kept)
    expect pause == 0ms or kept == live_text
  }))
}

test "bytes that can't be written at a signal aren't said to be kept" with scenarios {
  with_tool(() => {
    process = start_live("- day", live_text)
    scenarios.set_disk_fault(:full)
    process.signal(:int)
    expect process.wait_for_exit(1s) == 3
    expect process.stderr() == "mwp: \"day\": the disk is full\n"
    expect_cut_short("day", live_text[..12])
  })
}

test "a live run ends quietly if its reader has gone" with scenarios {
  is_stopped = each(false, true)
  with_tool(() => {
    process = start_live("- -", live_text)
    process.close_output()
    if is_stopped { process.signal(:int) } else { process.close_input() }
    expect process.wait_for_exit(1s) == if is_stopped { 130 } else { 141 }
    expect process.stderr() == ""
  })
}

// A header gets blocks of its own, so this file has three, of 12, 5 and all the other bytes.
test "whenever the input stalls or trickles, every block that has arrived is written"
    with scenarios {
  (whole_blocks, trickles) = (each(1..=3), each(false, true))
  with_tool(() => {
    input = concat(["a header of 17 b.", recording])
    expect run_command("pack --header 17 - three", input: input) == CommandResult {}
    file = contents("three")
    (first_end, header_end) = (stored_size([12]), stored_size([12, 5]))
    sizes = [(first_end, 12), (header_end, 17), (file.size - head_size, input.size)]
    (packed_size, size) = sizes[whole_blocks - 1]
    expect written_while_open("unpack - -", file[..packed_size + 3], trickles) == input[..size]
    expect written_while_open("pack --header 17 - -", input[..30], trickles) == file[..header_end]
  })
}

// What a command has written when it's killed, a second after its input. If that `trickles`, a zero
// follows it every 50 ms.
fn written_while_open(command: Str, input: [u8], trickles: Bool) -> List<u8> {
  process = start_command(command)
  process.type_bytes(input)
  for _ in 0..20 {
    _ = tasks.sleep(50ms)
    if trickles { process.type_bytes([0]) }
  }

  process.signal(:kill)
  process.stdout_bytes()
}

test "a live recording is cut as far as its whole blocks go" with scenarios {
  short_at = "mwp: can't cut the input: it's cut short at frame"
  nothing = "and there's none after it that can be cut\n"
  with_tool(() => {
    process = start_live("- day", live_text)
    for from in ["0", "9".repeat(30)] {
      expect run_command("cut --from {from} day -")
        == CommandResult { exit_code: 1, stderr: "{short_at} {from}, {nothing}" }
    }

    process.signal(:int)
    expect process.wait_for_exit(1s) == 130
    frame = "Monday 1000 "
    expect run_command("cut --to 1 day -") == CommandResult { stdout: frame }
    for stretch in ["--to 2", "--from 0"] {
      expect run_command("cut {stretch} day -")
        == CommandResult { exit_code: 1, stdout: frame, stderr: "{short_at} 1, {nothing}" }
    }
  })
}
