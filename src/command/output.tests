import server/scenarios {
  CommandResult, check_all_or_nothing, check_concurrent, run_command, start_command, write_file,
}

test "a file is only replaced by force, and never by its own packing" with scenarios {
  with_tool(() => {
    exists = "mwp: the output already exists. Use --force to replace it\n"
    for command in ["pack packed in", "unpack packed in", "cut packed in", "demo in"] {
      expect run_command(command) == CommandResult { exit_code: 2, stderr: exists }
    }

    expect run_command("pack --force in ./in")
      == CommandResult { exit_code: 2, stderr: "mwp: the output is the same file as the input\n" }
    expect contents("in") == recording
    expect run_command("unpack -f packed other") == CommandResult {}
    expect contents("other") == recording
  })
}

test "after a kill, a power loss or a disk fault, the output is the old one or the new one"
    with scenarios {
  command =
    each("pack -f in other", "pack -f - other", "unpack -f packed other", "cut -f packed other")
  with_tool(() => check_all_or_nothing(command, input: recording))
}

test "a file that appears during a long run isn't replaced" with scenarios {
  with_tool(() => {
    process = start_command("unpack - out")
    process.type_bytes(contents("packed"))
    _ = tasks.sleep(1h)
    write_file("out", "newer")
    process.close_input()
    expect process.wait_for_exit(1m) == 2
    expect contents("out") == "newer".bytes
  })
}

table Concurrent | arguments: Str {
  pack           | "pack -f other out"
  unpack         | "unpack -f packed out"
  repack         | "pack -f other packed"
  check          | "check packed"
  cut            | "cut -f --from 3 packed out"
}

test "two commands at once act as if one ran after the other" with scenarios {
  (first, second) = (each(Concurrent.all), each(Concurrent.all))
  with_tool(() => check_concurrent(first.arguments, second.arguments))
}
