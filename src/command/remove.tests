import sim
import server/scenarios { CommandResult, main_host, read_file_bytes, run_command, write_file }

test "--remove packs the same bytes as ever, and then removes the recording" with scenarios {
  given = each("", "--force", "--bits 24 --order paired --header 8 --rate 100")
  input = each(List<u8>(), copy recording)
  with_tool(() => {
    write_file("day.raw", input)
    expect run_command("pack {given} day.raw plain") == CommandResult {}
    expect run_command("pack --remove {given} day.raw day") == CommandResult {}
    scenarios.power_loss()
    expect read_file_bytes("day.raw") is none and contents("day") == contents("plain")
    expect run_command("unpack day out") == CommandResult {} and contents("out") == input
  })
}

test "a recording that's been removed can be unpacked and cut, but not packed again"
    with scenarios {
  text = "BENCH 7\nframe 00000\nframe 00001\nframe 00002\nframe 00003\nfra"
  with_tool(() => {
    write_file("day.raw", text)
    expect run_command("pack --remove --header 8 --rate 2 day.raw day") == CommandResult {}
    expect run_command("pack {each("", "--remove --force")} day.raw day")
      == CommandResult { exit_code: 3, stderr: "mwp: \"day.raw\": no such file or folder\n" }
    expect run_command("unpack day -") == CommandResult { stdout: text }
    expect run_command("cut --from 0.5s --to 3 day -")
      == CommandResult { stdout: "frame 00001\nframe 00002\n" }
  })
}

test "--remove only replaces a packed file by force" with scenarios {
  text = "frame 00000\nframe 00001\n"
  with_tool(() => {
    write_file("day.raw", text)
    write_file("day", "last week's\n")
    expect run_command("pack --remove day.raw day").exit_code == 2
    expect contents("day") == "last week's\n".bytes
    expect run_command("pack --remove --force day.raw day") == CommandResult {}
    expect read_file_bytes("day.raw") is none
    expect run_command("unpack day -") == CommandResult { stdout: text }
  })
}

test "a recording is only removed once it's packed into a named file" with scenarios {
  text = "BENCH 7\nframe 00000\nframe 00001\nframe 00002\nfra"
  with_tool(() => {
    write_file("day.raw", text)
    for output in ["-", "--force /dev/null"] {
      result = run_command("pack --remove day.raw {output}")
      expect result.exit_code == 2 and result.stdout == "" and result.stderr.contains("--remove")
    }

    expect run_command("pack --remove --header 8 day.raw day") == CommandResult {}
    expect run_command("unpack day -") == CommandResult { stdout: text }
  })
}

test "a --remove that's refused or fails writes nothing, removes nothing and says why"
    with scenarios {
  with_tool(() => {
    write_file("folder/file", "")
    main_host().run_function(() => file_details.make_symlink("/here/in", "/dev/stdin"))
    for (command, code, reason) in [
      ("pack --remove - out", 2, "--remove"),
      ("pack --remove /dev/stdin out", 2, "--remove"),
      ("pack --remove /dev/null out", 2, "--remove"),
      ("pack --remove in -", 2, "--remove"),
      ("pack --remove --force in /dev/null", 2, "--remove"),
      ("pack --remove --force in ./in", 2, "same file"),
      ("pack --remove folder out", 3, "a folder"),
      ("pack --remove in folder", 3, "a folder"),
      ("pack --remove --force in folder", 3, "a folder"),
      ("pack --remove in missing/out", 3, "missing"),
      ("unpack --remove packed -", 2, "--remove"),
      ("check --remove packed", 2, "--remove"),
      ("cut --remove packed out", 2, "--remove"),
      ("demo --remove out", 2, "--remove"),
    ] {
      result = run_command(command, input: "frame 00000\n")
      expect result.exit_code == code and result.stdout == "" and result.stderr.contains(reason)
      expect read_file_bytes("out") is none and contents("in") == recording
    }

    expect run_command("check packed").exit_code == 0
    expect run_command("pack --help").stdout.contains("--remove")
  })
}

test "a recording that can't be removed stays, and so does its packed file" with scenarios {
  with_tool(() => {
    write_file("locked/in", recording)
    main_host().run_function(() => file_details.chmod("locked", 0o555))
    message =
      "mwp: the recording is packed, but its removal failed: " + "\"locked/in\": access is denied\n"
    expect run_command("pack --remove locked/in out")
      == CommandResult { exit_code: 3, stderr: message }
    expect contents("locked/in") == recording and contents("out") == contents("packed")
  })
}

test "whatever fails during --remove, the recording or its packed file is left whole"
    with scenarios {
  (command, output) = each(("pack --remove in out", "out"), ("pack --remove -f in other", "other"))
  with_tool(() => {
    packed = contents("packed")
    code = simulate(() => run_command(command).exit_code)
    scenarios.power_loss()
    is_packed = read_file_bytes(output) == packed
    if read_file_bytes("in") is some(left) {
      expect left == recording and code != 0
      expect run_command("pack --remove --force in {output}") == CommandResult {}
      expect contents(output) == packed
    } else {
      expect is_packed
    }
  })
}

type Meddling = grow | shrink | rewrite | rewrite_and_backdate | replace

// Changes a recording as another program might, and returns what it then holds.
fn Meddling.apply(self, path: Path) -> List<u8> {
  was = io.stat(path) else panic("the recording is still there")
  match self {
    :grow => io.open_to_write(path).write_at(was.size, "one more frame")
    :shrink => io.open_to_write(path).resize(12)
    :rewrite | :rewrite_and_backdate => io.open_to_write(path).write_at(0, "RIFF")
    :replace => io.save(path, List.filled(was.size, u8(7)))
  }

  if self is :rewrite_and_backdate | :replace {
    file_details.set_times(path, was.modified, was.modified)
  }

  io.read(path)
}

// The larger size is read straight into a block, and only as far as it went at the start.
test "a recording that changes at any point before its last check isn't lost" with scenarios {
  (meddling, size) = (each(Meddling.all), each(24, largest_page + 1))
  with_tool(() => {
    var is_safe = List<Bool>()
    pause_at_each_operation(
      "pack --remove --force day.raw day",
      input: [],
      pause: 1m,
      prepare: () => {
        write_file("day.raw", List.filled(size, u8(1)))
        _ = tasks.sleep(1s)
      },
      meanwhile: _ => {
        if read_file_bytes("day.raw") is none { return none }
        some(main_host().run_function(() => meddling.apply("day.raw")))
      },
      check: (Paused { exit_code, stderr, meanwhile: newest, .. }) => {
        if exit_code == 0 {
          expect read_file_bytes("day.raw") is none
          expect run_command("unpack --force day out") == CommandResult {}
          is_safe.push(contents("out") == newest)
        } else {
          expect exit_code == 3 and stderr != "" and contents("day.raw") == newest
          is_safe.push(true)
        }
      },
    )

    // The last two operations are the removal itself, which the system can't make conditional.
    expect read_file_bytes("day.raw") is none and is_safe.size > 20
    expect not is_safe[..is_safe.size - 2].has(false)
  })
}

// Keeps a file open for writing, until a run that was paused for a second has ended.
fn hold_open(file: io.File) {
  _ = tasks.sleep(1m)
  expect file.size() > 0
}

// The recorder also changes the first byte, so a packed file shows whether it was read before that.
test "--remove saves nothing of a recording that's unfinished by the time it has been read"
    with scenarios {
  (size, force) = (each(24, largest_page + 1), each("", "--force"))
  (grows, stays_open) = each((true, false), (false, true), (true, true))
  original = "a".repeat(size)
  newest = "b{original[1..]}{if grows { "one more frame" } else { "" }}"
  with_tool(() => {
    var outcomes = List<(Int?, Bool)>()
    if force != "" { write_file("day", "old") }
    others = listing()
    pause_at_each_operation(
      "pack --remove {force} day.raw day",
      input: [],
      pause: 1s,
      prepare: () => {
        write_file("day.raw", original)
        if force == "" { scenarios.remove_file("day") } else { write_file("day", "old") }
      },
      meanwhile: _ => {
        if read_file_bytes("day")?.starts_with("MWP") == true { return none }
        main_host().run_function(() => {
          file = io.open_to_write("day.raw")
          file.write_at(0, newest)
          if stays_open { hold_open(file) }
        })

        some(())
      },
      check: run => {
        is_saved = listing().filter(((name, _)) => name != "day.raw") != others
        outcomes.push((run.exit_code, is_saved))
        expect run.exit_code == 0 or contents("day.raw") == newest.bytes
        if is_saved {
          expect run_command("unpack day -").stdout
            == if run.exit_code == 0 { newest } else { original }
        }
      },
    )

    // A recorder that had finished before the run looked is no obstacle.
    outcomes.dedup()
    expect outcomes == [if stays_open { (2, false) } else { (0, true) }, (3, false), (3, true)]
  })
}

// A recorder that starts a new file under the name has it open, and that may be the larger one.
test "a recording that's replaced once it has been opened still gets its packed file"
    with scenarios {
  with_tool(() => {
    var outcomes = List<(Int?, Bool)>()
    pause_at_each_operation(
      "pack --remove in day",
      input: [],
      pause: 1s,
      prepare: () => {
        write_file("in", recording)
        scenarios.remove_file("day")
      },
      meanwhile: _ => {
        if read_file_bytes("day") is not none { return none }
        main_host().run_function(() => {
          io.save("in", recording + recording)
          hold_open(io.open_to_write("in"))
        })

        some(())
      },
      check: run => outcomes.push((run.exit_code, read_file_bytes("day") == contents("packed"))),
    )

    outcomes.dedup()
    expect outcomes == [(2, false), (3, true)]
  })
}

// Without --force, either run would be refused if it came second. So neither may undo the other.
test "a run that ends beside --remove never replaces its packed file" with scenarios {
  rival = each("pack --remove other day", "pack other day", "pack - day", "cut packed day")
  (force, is_link, goes_first) = (each("", "--force"), each(false, true), each(false, true))
  ours = "pack --remove {force} in day"
  (first, second) = if goes_first { (ours, copy rival) } else { (copy rival, ours) }
  with_tool(
    () => pause_at_each_operation(
      first,
      input: "live",
      pause: 1m,
      prepare: () => {
        write_file("in", recording)
        write_file("other", "a\nb\n")
        main_host().run_function(() => {
          for name in ["day", "target"] { io.remove("./{name}") }
          if is_link { file_details.make_symlink("target", "day") }
        })
      },
      meanwhile: _ => some(run_command(second, input: "live")),
      check: (Paused { exit_code, meanwhile: later, .. }) => {
        expect exit_code is not none and (exit_code == 0 or later.exit_code == 0)
        if read_file_bytes("in") is none {
          expect run_command("unpack --force day out") == CommandResult {}
          expect contents("out") == recording
        }

        if read_file_bytes("other") is none and force == "" {
          expect run_command("unpack day -") == CommandResult { stdout: "a\nb\n" }
        }
      },
    )
  )
}

test "a file that takes the name at any point during --remove isn't replaced" with scenarios {
  with_tool(() => {
    pause_at_each_operation(
      "pack --remove in day",
      input: [],
      pause: 1m,
      prepare: () => {
        write_file("in", recording)
        scenarios.remove_file("day")
      },
      meanwhile: _ => {
        is_free = read_file_bytes("day") is none
        if is_free { write_file("day", "newer") }
        some(is_free)
      },
      check: (Paused { exit_code, stdout, stderr, meanwhile: took_name }) => {
        if took_name {
          expect exit_code == 2 and contents("day") == "newer".bytes and contents("in") == recording
        } else {
          expect exit_code == 0 and stdout == "" and stderr == ""
          expect contents("day") == contents("packed")
        }
      },
    )

    // The last run wasn't paused.
    expect read_file_bytes("in") is none and contents("day") == contents("packed")
  })
}
