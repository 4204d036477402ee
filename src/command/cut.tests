import server/scenarios { CommandResult, read_file_bytes, run_command, write_file }
import ../parts { stored_size }

// Each of these lines is a 24-bit frame.
fn lines(from: Int, to: Int) -> Text {
  List.filled_by(to - from, at => "frame {from + at} of ten...\n").join("")
}

fn with_ten_frames(scene: fn()) {
  with_tool(() => {
    write_file("day.raw", "BENCH 7\n{lines(0, 10)}fra")
    expect run_command("pack --bits 24 --header 8 --rate 100 day.raw day") == CommandResult {}
    scene()
  })
}

test "a stretch is cut by frames or by time" with scenarios {
  with_ten_frames(() => {
    for (stretch, from, to) in [
      ("--from 2 --to 5", 2, 5),
      ("--from 0.012s --to 0:00:00.07", 2, 7),
      ("--from 8", 8, 10),
      ("--to 0.1s", 0, 10),
      ("--from 10", 10, 10),
      ("--from 4 --to 0.04s", 4, 4),
    ] {
      expect run_command("cut {stretch} day -") == CommandResult { stdout: lines(from, to) }
      expect run_command("cut --force {stretch} day other") == CommandResult {}
      expect contents("other") == lines(from, to).bytes
    }
  })
}

test "a live input of 4,608 bytes stays in step" with scenarios {
  frames = List.filled_by(256, at => "frame {at.zero_pad(3)} of 256.\n")
  with_tool(() => {
    expect run_command("pack --bits 24 - lab.mwp", input: frames.join("") + "fra")
      == CommandResult {}
    expect run_command("cut --from 226 --to 229 lab.mwp -")
      == CommandResult { stdout: frames[226..229].join("") }
    expect run_command("cut --from 255 lab.mwp -") == CommandResult { stdout: frames[255] }
  })
}

test "a cut that's refused writes nothing, and says why" with scenarios {
  with_ten_frames(() => {
    expect run_command("pack - plain", input: "frame 00000\nframe 00001\n") == CommandResult {}
    write_file("old1", old_file)
    write_file("old2", version2)
    for (arguments, reason) in [
      ("--from 1.5 day", "--from must be a frame number"),
      ("--to 0:60:00 day", "--to must be a frame number"),
      ("--from 5 --to 4 day", "--from is after --to"),
      ("--to 1s plain", "--rate"),
      ("--from 8 --to 0.101s day", "has 10 frames"),
      ("--from 11 day", "has 10 frames"),
      ("--from 11 --to 11 day", "has 10 frames"),
      ("--to {"9".repeat(40)} day", "has 10 frames"),
      ("--to 1 old1", "pack it again"),
      ("--to 1 old2", "pack it again"),
      ("-", "named regular file"),
      (".", "named regular file"),
    ] {
      for output in ["-", "out"] {
        result = run_command("cut {arguments} {output}")
        expect result.exit_code == 2 and result.stdout == "" and result.stderr.contains(reason)
      }
    }

    expect run_command("cut missing out").exit_code == 3 and read_file_bytes("out") is none
    expect run_command("cut --force day ./day").exit_code == 2
  })
}

test "a stretch that's damaged leaves a named output as it was" with scenarios {
  with_ten_frames(() => {
    var damaged = contents("day")

    // That's 8 bytes into the frames, whose block follows that of the header bytes.
    damaged[stored_size([8, 8])] ^= 1
    write_file("day", damaged)
    message = "mwp: can't cut the input: frame 3 is in a damaged or missing block, "
      + "and there's none after it that can be cut\n"
    for output in ["-", "out", "--force other"] {
      expect run_command("cut --from 3 day {output}")
        == CommandResult { exit_code: 1, stderr: message }
    }

    expect read_file_bytes("out") is none and contents("other") == "a\nb\n".bytes
    expect run_command("cut --from 11 day -").exit_code == 2
  })
}
