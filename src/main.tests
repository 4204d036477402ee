// These tests run the real main on a simulated machine. So do those of its parts, in command/,
// which share the helpers here.
import codec
import io
import sim
import tasks
import ./label { head_size }
import ./parts { start_size, stored_size }
import server/scenarios {
  CommandResult, HostProcess, main_host, read_file_bytes, run_command, start_command, write_file,
}

const recording = Demo { rate: 800 }.frames(0, 64)

fn with_tool(scene: fn()) {
  scenarios.run(main, autostart: false, files: [("other", "a\nb\n")], () => {
    write_file("in", recording)
    expect run_command("pack in packed") == CommandResult {}
    scene()
  })
}

fn contents(path: Str) -> List<u8> { read_file_bytes(path) else panic("{path} is missing") }

// Every file in the working folder, even a hidden one, and what it holds.
fn listing() -> List<(Text, List<u8>)> {
  names = main_host().run_function(() => io.list_names("."))
  names.filter_map(name => (copy name, try read_file_bytes(name)))
}

// A run that was paused, and what was found or done meanwhile. It has no exit code if it was still
// going a second after the pause could have ended.
data Paused<T> { exit_code: Int?, stdout: Text, stderr: Text, meanwhile: T }

// Runs a command again and again, after `prepare`. It's paused before its first file operation,
// then before its second, and so on, while `meanwhile` runs, or for `pause` if that's sooner. This
// stops when a run has no more operations, or `meanwhile` returns none to say that it's too late.
fn pause_at_each_operation<T>(
  command: Str,
  input: [u8],
  pause: Duration,
  prepare: fn(),
  meanwhile: concurrent fn(HostProcess) -> T?,
  check: fn(Paused<T>),
) {
  for operation in 1..200 {
    prepare()
    process = start_command(command, piped_input: input)
    (exit_code, some(some(done))) = sim.pause_at_file_operation(
      operation,
      pause,
      () => process.wait_for_exit(pause + 1s),
      _ => meanwhile(process),
    ) else {
      expect operation > 1
      return
    }

    check(Paused { exit_code, stdout: process.stdout(), stderr: process.stderr(), meanwhile: done })
  }

  panic("no run has so many file operations")
}

test "a recording is packed and restored" with scenarios {
  with_tool(() => {
    expect contents("packed").size < recording.size
    expect run_command("unpack packed out") == CommandResult {}
    expect contents("out") == recording
  })
}

test "the wrong layout only costs space" with scenarios {
  with_tool(() => {
    expect run_command("pack --bits 24 --order paired - wrong", input: recording)
      == CommandResult {}
    expect run_command("unpack - out", input: contents("wrong")) == CommandResult {}
    expect contents("out") == recording
  })
}

test "a header is kept, and isn't taken for samples" with scenarios {
  with_tool(() => {
    input = concat(["RIFF.", recording])
    expect run_command("pack --header 5 - wav", input: input) == CommandResult {}
    expect contents("wav").size == contents("packed").size + 5 + head_size
    expect run_command("unpack wav out") == CommandResult {} and contents("out") == input
  })
}

test "check reports on a file, and unpack can print one" with scenarios {
  with_tool(() => {
    expect run_command("check packed").stdout.contains("\n384 samples coded, at ")
    expect run_command("pack other text") == CommandResult {}
    given = "packed with --bits 16 --order grouped --header 0 and no --rate\n"
    expect run_command("check text")
      == CommandResult { stdout: "intact: 4 bytes packed into {stored_size([4, 0])}\n{given}" }
    expect run_command("unpack text -") == CommandResult { stdout: "a\nb\n" }
  })
}

test "a file keeps the options that it was packed with" with scenarios {
  given = "--bits 24 --order paired --header 8 --rate {each(1, 100, 100_000_000)}"
  with_tool(() => {
    expect run_command("pack {given} in kept") == CommandResult {}
    expect run_command("check kept").stdout.ends_with("\npacked with {given}\n")
    for rate in ["0", "100000001", "-1", "1.5", "fast"] {
      expect run_command("pack --rate {rate} in out").exit_code == 2
    }
  })
}

test "a damaged file is refused, and leaves the output as it was" with scenarios {
  with_tool(() => {
    write_file("short", contents("packed")[..stored_size([17])])
    message = "mwp: can't unpack the input: it's cut short, in the block at byte {start_size}\n"
    for command in ["check short", "unpack short out", "unpack --force short other"] {
      expect run_command(command) == CommandResult { exit_code: 1, stderr: message }
    }

    expect read_file_bytes("out") is none and contents("other") == "a\nb\n".bytes
  })
}

test "one file's first block and the rest of another are refused" with scenarios {
  with_tool(() => {
    for name in ["former", "latter"] {
      write_file(name, "{name} 0900 {name} 1000 ")
      expect run_command("pack --header 12 {name} {name}.mwp") == CommandResult {}
    }

    join = stored_size([12])
    write_file("mixed", contents("former.mwp")[..join] + contents("latter.mwp")[join..])
    message = "mwp: can't unpack the input: the block at byte {join} is damaged\n"
    for command in ["check mixed", "unpack mixed out"] {
      expect run_command(command) == CommandResult { exit_code: 1, stderr: message }
    }

    expect read_file_bytes("out") is none
    expect run_command("unpack mixed -")
      == CommandResult { exit_code: 1, stdout: "former 0900 ", stderr: message }
  })
}

// Version 1 of the format, in two blocks and the last.
const old_file = concat([
  "MWP",
  codec.from_hex("010000000000000000000c0000000c000000230a3c5220645506") else panic("it's hex"),
  "bench 00009\n",
  codec.from_hex("000c00000000000000370000003700000051397601067e7277") else panic("it's hex"),
  old_run,
  codec.from_hex("02430000000000000000000000000000000000000071764960") else panic("it's hex"),
])

const old_run = "run 00074.............................................\n"

test "a file in version 1 still opens, whole or cut short" with scenarios {
  with_tool(() => {
    write_file("old", old_file)
    last_block = old_file.size - block.header_size
    write_file("stopped", old_file[..last_block])
    text = "bench 00009\n{old_run}"
    expect run_command("check old")
      == CommandResult { stdout: "intact: 67 bytes packed into 146\n" }
    expect run_command("unpack old -") == CommandResult { stdout: text }
    message = "mwp: can't unpack the input: it's cut short, in the block at byte {last_block}\n"
    expect run_command("unpack stopped -")
      == CommandResult { exit_code: 1, stdout: text, stderr: message }
  })
}

// Version 2, as its last release packed it.
const version2: [u8] = embed "../test/version2.mwp"

test "a file in version 2 still opens" with scenarios {
  with_tool(() => {
    write_file("old", version2)
    expect run_command("check old")
      == CommandResult { stdout: "intact: 22 bytes packed into 101\n" }
    expect run_command("unpack old -") == CommandResult { stdout: "bench 00009\nrun 00074\n" }
  })
}

test "a missing file and a wrong option have their own exit codes" with scenarios {
  with_tool(() => {
    expect run_command("pack x y")
      == CommandResult { exit_code: 3, stderr: "mwp: \"x\": no such file or folder\n" }
    expect run_command("pack --bits 12 in y").exit_code == 2
    expect run_command("--help").stdout.contains("usage")
  })
}

test "a recording that's shorter than a frame is packed, and guarded like any other"
    with scenarios {
  given = "--bits 24 --order paired --header 8 --rate 100"
  with_tool(() => {
    write_file("short.raw", "BENCH 7\nfra")
    expect run_command("pack {given} short.raw short.mwp") == CommandResult {}
    expect run_command("check short.mwp")
      == CommandResult { stdout: "intact: 11 bytes packed into 216\npacked with {given}\n" }
    for (command, reason) in [
      ("pack --force short.mwp ./short.mwp", "same"),
      ("cut --from 1:30 short.mwp -", "--from"),
      ("cut --from 0.011s --to 1 short.mwp -", "after"),
    ] {
      result = run_command(command)
      expect result.exit_code == 2 and result.stdout == "" and result.stderr.contains(reason)
    }
  })
}

test "a file that isn't packed, is from a later release or goes on too long is refused"
    with scenarios {
  with_tool(() => {
    write_file("short.raw", "BENCH 7\nfra")
    write_file("later.mwp", concat(["MWP", [4], " from a later release\n"]))
    write_file("extra.mwp", concat([old_file, "\n"]))
    for (command, printed, reason) in [
      ("unpack short.raw -", "", "packed"),
      ("check later.mwp", "", "version"),
      ("unpack extra.mwp -", "bench 00009\n{old_run}", "after"),
    ] {
      result = run_command(command)
      expect result.exit_code == 1 and result.stdout == printed and result.stderr.contains(reason)
    }
  })
}
