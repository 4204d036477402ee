// These tests run the real main on a simulated machine.
import codec
import file_details
import io
import random
import sim
import system { FakeDisk, FakeEnv, FakeLog, FakeStdout, FsError }
import tasks
import unix
import ./label
import server/scenarios {
  CommandResult, HostProcess, check_all_or_nothing, check_concurrent, main_host, read_file_bytes,
  run_command, start_command, write_file,
}

const head_size = label.size + block.header_size

const recording = Demo { rate: 800 }.frames(0, 64)

fn with_tool(scene: fn()) {
  scenarios.run(main, autostart: false, files: [("other", "a\nb\n")], () => {
    write_file("in", recording)
    expect run_command("pack in packed") == CommandResult {}
    scene()
  })
}

fn contents(path: Str) -> List<u8> { read_file_bytes(path) else panic("{path} is missing") }

test "a recording is packed and restored" with scenarios {
  with_tool(() => {
    expect contents("packed").size < recording.size
    expect run_command("unpack packed out") == CommandResult {}
    expect contents("out") == recording
  })
}

test "the wrong layout only costs space" with scenarios {
  with_tool(() => {
    expect run_command("pack --bits 24 --order paired - wrong", input: recording)
      == CommandResult {}
    expect run_command("unpack - out", input: contents("wrong")) == CommandResult {}
    expect contents("out") == recording
  })
}

test "a header is kept, and isn't taken for samples" with scenarios {
  with_tool(() => {
    input = concat(["RIFF.", recording])
    expect run_command("pack --header 5 - wav", input: input) == CommandResult {}
    expect contents("wav").size == contents("packed").size + 5 + head_size
    expect run_command("unpack wav out") == CommandResult {} and contents("out") == input
  })
}

test "check reports on a file, and unpack can print one" with scenarios {
  with_tool(() => {
    expect run_command("check packed").stdout.contains("\n384 samples coded, at ")
    expect run_command("pack other text") == CommandResult {}
    given = "packed with --bits 16 --order grouped --header 0 and no --rate\n"
    expect run_command("check text")
      == CommandResult { stdout: "intact: 4 bytes packed into 148\n{given}" }
    expect run_command("unpack text -") == CommandResult { stdout: "a\nb\n" }
  })
}

test "a file keeps the options that it was packed with" with scenarios {
  given = "--bits 24 --order paired --header 8 --rate {each(1, 100, 100_000_000)}"
  with_tool(() => {
    expect run_command("pack {given} in kept") == CommandResult {}
    expect run_command("check kept").stdout.ends_with("\npacked with {given}\n")
    for rate in ["0", "100000001", "-1", "1.5", "fast"] {
      expect run_command("pack --rate {rate} in out").exit_code == 2
    }
  })
}

test "a damaged file is refused, and leaves the output as it was" with scenarios {
  with_tool(() => {
    write_file("short", contents("packed")[..100])
    message = "mwp: can't unpack the input: it's cut short, in the block at byte 22\n"
    for command in ["check short", "unpack short out", "unpack --force short other"] {
      expect run_command(command) == CommandResult { exit_code: 1, stderr: message }
    }

    expect read_file_bytes("out") is none and contents("other") == "a\nb\n".bytes
  })
}

test "Monday's first block and the rest of Friday's file are refused" with scenarios {
  with_tool(() => {
    for day in ["Monday", "Friday"] {
      write_file(day, "{day} 0900 {day} 1000 ")
      expect run_command("pack --header 12 {day} {day}.mwp") == CommandResult {}
    }

    write_file("mixed", contents("Monday.mwp")[..95] + contents("Friday.mwp")[95..])
    message = "mwp: can't unpack the input: the block at byte 95 is damaged\n"
    for command in ["check mixed", "unpack mixed out"] {
      expect run_command(command) == CommandResult { exit_code: 1, stderr: message }
    }

    expect read_file_bytes("out") is none
    expect run_command("unpack mixed -")
      == CommandResult { exit_code: 1, stdout: "Monday 0900 ", stderr: message }
  })
}

// Version 1 of the format, in two blocks and the last.
const old_file = concat([
  "MWP",
  codec.from_hex("010000000000000000000c0000000c000000230a3c5220645506") else panic("it's hex"),
  "bench 00009\n",
  codec.from_hex("000c00000000000000370000003700000051397601067e7277") else panic("it's hex"),
  old_run,
  codec.from_hex("02430000000000000000000000000000000000000071764960") else panic("it's hex"),
])

const old_run = "run 00074.............................................\n"

test "a file that's already packed opens as before, whole or cut short" with scenarios {
  with_tool(() => {
    write_file("old", old_file)
    write_file("stopped", old_file[..121])
    text = "bench 00009\n{old_run}"
    expect run_command("check old")
      == CommandResult { stdout: "intact: 67 bytes packed into 146\n" }
    expect run_command("unpack old -") == CommandResult { stdout: text }
    message = "mwp: can't unpack the input: it's cut short, in the block at byte 121\n"
    expect run_command("unpack stopped -")
      == CommandResult { exit_code: 1, stdout: text, stderr: message }
  })
}

// Version 2, as its last release packed it.
const version2: [u8] = embed "../test/version2.mwp"

test "so does one in version 2" with scenarios {
  with_tool(() => {
    write_file("old", version2)
    expect run_command("check old")
      == CommandResult { stdout: "intact: 22 bytes packed into 101\n" }
    expect run_command("unpack old -") == CommandResult { stdout: "bench 00009\nrun 00074\n" }
  })
}

test "a file is only replaced by force, and never by its own packing" with scenarios {
  with_tool(() => {
    exists = "mwp: the output already exists. Use --force to replace it\n"
    for command in ["pack packed in", "unpack packed in", "cut packed in", "demo in"] {
      expect run_command(command) == CommandResult { exit_code: 2, stderr: exists }
    }

    expect run_command("pack --force in ./in")
      == CommandResult { exit_code: 2, stderr: "mwp: the output is the same file as the input\n" }
    expect contents("in") == recording
    expect run_command("unpack -f packed other") == CommandResult {}
    expect contents("other") == recording
  })
}

test "a missing file and a wrong option have their own exit codes" with scenarios {
  with_tool(() => {
    expect run_command("pack x y")
      == CommandResult { exit_code: 3, stderr: "mwp: \"x\": no such file or folder\n" }
    expect run_command("pack --bits 12 in y").exit_code == 2
    expect run_command("--help").stdout.contains("usage")
  })
}

test "after a kill, a power loss or a disk fault, the output is the old one or the new one"
    with scenarios {
  command =
    each("pack -f in other", "pack -f - other", "unpack -f packed other", "cut -f packed other")
  with_tool(() => check_all_or_nothing(command, input: recording))
}

test "a signal at any point leaves the old files or the finished ones, and nothing else"
    with scenarios {
  command = each(
    "pack in",
    "pack --remove in",
    "unpack packed",
    "unpack -",
    "cut packed",
    "demo --seconds 0",
  )
  (output, signal) = (each("new", "--force other"), each(unix.SignalKind.int, :term, :hup))
  with_tool(() => {
    (before, packed) = (listing(), contents("packed"))
    expect run_command("{command} {output}", input: packed) == CommandResult {}
    after = listing()
    var too_late = 0
    for operation in 1..200 {
      scenarios.remove_file("new")
      for (name, bytes) in before { write_file(name, bytes) }
      process = start_command("{command} {output}", piped_input: packed)
      (code, was_saved) = sim.pause_at_file_operation(
        operation,
        1s,
        () => process.wait_for_exit(2s),
        _ => {
          was_saved = listing().any(file => after.has(file) and not before.has(file))
          process.signal(signal)
          was_saved
        },
      )

      if was_saved is none { return }
      expect code == signal.exit_code() and process.stderr() == ""

      // --remove may be stopped between its save and its removal.
      left = listing()
      expect left == before or left == after or left == (after + [("in", copy recording)]).sorted()

      // A signal at the rename itself can't keep the old file. Between two files, unpack last looks
      // for one after its own sync, so nor can one at the save's, which has nothing left to write.
      if was_saved == false and left != before { too_late += 1 }
      expect too_late <= if command == "unpack packed" { 2 } else { 1 }
    }

    panic("no run has so many file operations")
  })
}

test "a file that appears during a long run isn't replaced" with scenarios {
  with_tool(() => {
    process = start_command("unpack - out")
    process.type_bytes(contents("packed"))
    _ = tasks.sleep(1h)
    write_file("out", "newer")
    process.close_input()
    expect process.wait_for_exit(1m) == 2
    expect contents("out") == "newer".bytes
  })
}

// With `--header 12`, its first 12 bytes are a block, and the rest is one that's still filling.
const live_text = "Monday 0900 Monday 1000 and a bit\n"

// Leaves a run waiting for more, after this input.
fn start_live(arguments: Str, input: Str) -> HostProcess {
  process = start_command("pack --header 12 {arguments}")
  process.type_text(input)
  _ = tasks.sleep(1s)
  process
}

fn expect_cut_short(path: Str, kept: Str) {
  for command in ["check {path}", "unpack {path} restored", "unpack {path} -"] {
    result = run_command(command)
    expect result.exit_code == 1 and result.stderr.contains("cut short")
    expect result.stdout == if command.ends_with("-") { kept } else { "" }
  }

  expect read_file_bytes("restored") is none
}

test "a live recording grows under its own name, which a kill leaves" with scenarios {
  (arguments, size) = (each("- day", "--force - day"), each(0, 11, 12, 30))
  with_tool(() => {
    process = start_live(arguments, live_text[..size])
    printed = start_live("- -", live_text[..size]).stdout_bytes()
    expect contents("day") == printed
    process.signal(:kill)
    expect_cut_short("day", if size < 12 { "" } else { live_text[..12] })
  })
}

test "wherever the disk fills, a live recording keeps all that was written" with scenarios {
  room = each(0..300)
  with_tool(() => {
    expect run_command("pack --header 12 - whole", input: live_text) == CommandResult {}
    main_host().edit_disk((edit disk) => { disk.free_bytes = room })
    expect run_command("pack --header 12 - day", input: live_text)
      == CommandResult { exit_code: 3, stderr: "mwp: \"day\": the disk is full\n" }
    main_host().edit_disk((edit disk) => { disk.free_bytes = 1_000_000 })
    expect contents("whole").size == 300 and contents("day") == contents("whole")[..room]
    kept = if room < 95 { 0 } else if room < 168 { 12 } else if room < 239 { 24 } else { 34 }
    expect_cut_short("day", live_text[..kept])
  })
}

test "a live recording is on the disk once its input has ended" with scenarios {
  with_tool(() => {
    expect run_command("pack --header 12 - day", input: live_text) == CommandResult {}
    scenarios.power_loss()
    expect run_command("unpack day -") == CommandResult { stdout: live_text }

    friday = "Friday 0900 Friday 1000 \n"
    expect run_command("pack - day", input: friday).exit_code == 2
    expect run_command("unpack day -") == CommandResult { stdout: live_text }
    expect run_command("pack --force - day", input: friday) == CommandResult {}
    expect run_command("unpack day -") == CommandResult { stdout: friday }
  })
}

test "no other run takes a live recording's name" with scenarios {
  command = each("pack - day", "pack in day", "unpack packed day", "cut packed day", "demo day")
  with_tool(() => {
    process = start_live("- day", "")
    expect run_command(command).exit_code == 2
    process.type_text(live_text)
    process.close_input()
    expect process.wait_for_exit(1s) == 0
    expect run_command("unpack day -") == CommandResult { stdout: live_text }
  })
}

test "of two live runs that start together on one name, just one gets it" with scenarios {
  (command, is_link) = (each("pack - day", "pack --force - day"), each(false, true))
  with_tool(() => {
    if is_link {
      main_host().run_function(() => file_details.make_symlink("target", "day"))
    }

    check_concurrent(command, "pack - day", first_input: "first", second_input: "second")
  })
}

test "a live run fails if its file has been replaced by force" with scenarios {
  with_tool(() => {
    process = start_live("- day", live_text)
    expect run_command("pack --force in day") == CommandResult {}
    process.close_input()
    expect process.wait_for_exit(1s) == 3 and contents("day") == contents("packed")
  })
}

test "a live recording only replaces a file once it's complete" with scenarios {
  signal = each(unix.SignalKind.int, :term, :hup, :kill)
  with_tool(() => {
    process = start_live("--force - other", live_text)
    process.signal(signal)
    expect process.wait_for_exit(1s) == signal.exit_code() and process.stderr() == ""
    expect contents("other") == "a\nb\n".bytes
  })
}

fn kept_message(size: Size) -> Text { "mwp: stopped, and kept {size} bytes of the recording\n" }

// Ctrl-C also ends the recorder that feeds the pipe, so the input may end as the signal comes.
test "a signal keeps every byte that was read, and doesn't complete the file" with scenarios {
  (signal, arguments) = (each(unix.SignalKind.int, :term, :hup), each("- day", "-f - day", "- -"))
  (size, input_ends) = (each(0, 5, 12, 24, 34), each(false, true))
  with_tool(() => {
    process = start_live(arguments, live_text[..size])
    process.signal(signal)
    if input_ends { process.close_input() }
    expect process.wait_for_exit(1s) == signal.exit_code()
    expect process.stderr() == kept_message(size)
    if arguments == "- -" { write_file("day", process.stdout_bytes()) }
    scenarios.power_loss()
    expect_cut_short("day", live_text[..size])
  })
}

test "a signal keeps a recording that's still arriving, however the threads take turns"
    with scenarios {
  pause = each(0ms, 1ms, 60ms)

  // So any pause is long enough for the last byte to be read.
  sim.set_max_delay(0s)
  with_tool(() => simulate(only: [], () => {
    process = start_live("- day", "")
    scenarios.wait_for(1m, () => read_file_bytes("day")?.size == 22)
    for byte in live_text.bytes {
      process.type_bytes([byte])
      _ = tasks.sleep(pause)
    }

    process.signal(:term)
    expect process.wait_for_exit(1m) == 143
    kept = run_command("unpack day -").stdout
    expect process.stderr() == kept_message(kept.size) and live_text.starts_with(kept)
    expect pause == 0ms or kept == live_text
  }))
}

test "bytes that can't be written at a signal aren't said to be kept" with scenarios {
  with_tool(() => {
    process = start_live("- day", live_text)
    scenarios.set_disk_fault(:full)
    process.signal(:int)
    expect process.wait_for_exit(1s) == 3
    expect process.stderr() == "mwp: \"day\": the disk is full\n"
    expect_cut_short("day", live_text[..12])
  })
}

test "a live run ends quietly if its reader has gone" with scenarios {
  is_stopped = each(false, true)
  with_tool(() => {
    process = start_live("- -", live_text)
    process.close_output()
    if is_stopped { process.signal(:int) } else { process.close_input() }
    expect process.wait_for_exit(1s) == if is_stopped { 130 } else { 141 }
    expect process.stderr() == ""
  })
}

// A header gets blocks of its own, so this file has three, of 12, 5 and all the other bytes.
test "whenever the input stalls or trickles, every block that has arrived is written"
    with scenarios {
  (whole_blocks, trickles) = (each(1..=3), each(false, true))
  with_tool(() => {
    input = concat(["a header of 17 b.", recording])
    expect run_command("pack --header 17 - three", input: input) == CommandResult {}
    file = contents("three")
    sizes = [(95, 12), (161, 17), (file.size - head_size, input.size)]
    (packed_size, size) = sizes[whole_blocks - 1]
    expect written_while_open("unpack - -", file[..packed_size + 3], trickles) == input[..size]
    expect written_while_open("pack --header 17 - -", input[..30], trickles) == file[..161]
  })
}

// What a command has written when it's killed, a second after its input. If that `trickles`, a zero
// follows it every 50 ms.
fn written_while_open(command: Str, input: [u8], trickles: Bool) -> List<u8> {
  process = start_command(command)
  process.type_bytes(input)
  for _ in 0..20 {
    _ = tasks.sleep(50ms)
    if trickles { process.type_bytes([0]) }
  }

  process.signal(:kill)
  process.stdout_bytes()
}

type PacketSize = Int where 1 <= it <= 65_536
type PacketSizes = List<PacketSize> where it.size <= 6

// Standard input as a packet socket has it: a read gets one packet, and loses what doesn't fit.
// After the last, it reports any failure just once, and then seems to have ended.
shared type Socket { packets: Deque<List<u8>> = Deque(), failure: FsError? = none }

Socket is Stdin {
  fn read(edit self, max_bytes: Int) -> Stdin.read {
    packet = @packets.pop_front() else return :failed(@failure.take() else return :closed)
    :ok(copy packet.first_items(max_bytes))
  }

  fn read_into(edit self, edit into: [u8]) -> Stdin.read_into {
    packet = @packets.pop_front() else return :failed(@failure.take() else return :closed)
    size = min(packet.size, into.size)
    into[..size].copy_from(packet[..size])
    :ok(size)
  }

  fn open_file(self) -> Stdin.open_file { :stream }

  fn stat_file(self) -> Stdin.stat_file { :stream }
}

// Sends all of the bytes, in packets that have each of the sizes in turn.
fn Socket.send(edit self, bytes: [u8], sizes: [PacketSize]) {
  var at: Size = 0
  for size in sizes + List.filled(bytes.size / 65_536 + 1, 65_536) {
    if at < bytes.size { @packets.push_back(copy bytes[at..].first_items(size)) }
    at += size
  }
}

// A header ends a block, so that a packet may belong to two.
test "every byte is kept, whatever packets it comes in" (sizes: PacketSizes, header: u16)
    with Stdin = Socket {},
      Fs, Disk, FileInfo, FileControl = FakeDisk.new(),
      Signals = sockets.FakeSignals.new(),
      Stdout, Console = FakeStdout.new() {
  var rng = random.new(1)
  sent = rng.bytes(sizes.sum(size => Int(size)))
  Stdin.send(sent, sizes)
  pack(none, "day", false, PackOptions { header, rate: none, remove: false })
  Stdin.send(io.read("day"), sizes)
  unpack(none, none, false)
  expect Stdout.out.size == sent.size and Stdout.out == sent
}

type Destination = new_name | printed | old_file

test "however a live input fails, all that was read is kept, unless it was to replace a file" (
  sizes: PacketSizes,
  header: u16,
  failure: FsError,
  destination: Destination,
)
    with Stdin = Socket {},
      Fs, Disk, FileInfo, FileControl = FakeDisk.new(),
      Signals = sockets.FakeSignals.new(),
      Stdout, Console = FakeStdout.new(),
      Env = FakeEnv { trusts_arguments: true },
      Log = FakeLog.new() {
  var rng = random.new(1)
  sent = rng.bytes(sizes.sum(size => Int(size)))
  Stdin.send(sent, sizes)
  Stdin.failure = failure
  if destination is :old_file { io.save("day", "old") }
  output = if destination is :printed { "-" } else { "day" }
  Env.arguments = ["pack", "--force", "--header", "{header}", "-", output]
  expect main() == 3
  Disk.restart(0)

  if destination is :old_file {
    expect io.list_names(".") == ["day"] and io.read("day") == "old".bytes
  } else {
    if destination is :printed { io.save("day", replace(edit Stdout.out, [])) }
    expect unpack("day", none, false) fails archive.Damage.cut_short(_)
    expect Stdout.out.size == sent.size and Stdout.out == sent
  }

  [message] = Log.lines else panic("it says one thing")
  expect message.contains("{io.Error { path: "standard input", reason: failure }}")
  expect message.contains("kept {Stdout.out.size.with_commas()} bytes")
}

table Concurrent | arguments: Str {
  pack           | "pack -f other out"
  unpack         | "unpack -f packed out"
  repack         | "pack -f other packed"
  check          | "check packed"
  cut            | "cut -f --from 3 packed out"
}

test "two commands at once act as if one ran after the other" with scenarios {
  (first, second) = (each(Concurrent.all), each(Concurrent.all))
  with_tool(() => check_concurrent(first.arguments, second.arguments))
}

// Both sizes are too large for the system's own files, so they're read straight into a block.
test "an input that's replaced during a run is read whole, as it was or as it is" with scenarios {
  command = each("pack in out", "unpack in out", "check in", "cut in out")
  (before, after) = each((100, 200), (200, 100))
  var rng = random.new(1)
  (first, second) = (rng.bytes(largest_page + before), rng.bytes(largest_page + after))
  with_tool(() => {
    expect run_command("pack -f - in", input: first) == CommandResult {}
    check_concurrent(command, "pack -f - in", second_input: second)
  })
}

// Each of these lines is a 24-bit frame.
fn lines(from: Int, to: Int) -> Text {
  List.filled_by(to - from, at => "frame {from + at} of ten...\n").join("")
}

fn with_ten_frames(scene: fn()) {
  with_tool(() => {
    write_file("day.raw", "BENCH 7\n{lines(0, 10)}fra")
    expect run_command("pack --bits 24 --header 8 --rate 100 day.raw day") == CommandResult {}
    scene()
  })
}

test "a stretch is cut by frames or by time" with scenarios {
  with_ten_frames(() => {
    for (stretch, from, to) in [
      ("--from 2 --to 5", 2, 5),
      ("--from 0.012s --to 0:00:00.07", 2, 7),
      ("--from 8", 8, 10),
      ("--to 0.1s", 0, 10),
      ("--from 10", 10, 10),
      ("--from 4 --to 0.04s", 4, 4),
    ] {
      expect run_command("cut {stretch} day -") == CommandResult { stdout: lines(from, to) }
      expect run_command("cut --force {stretch} day other") == CommandResult {}
      expect contents("other") == lines(from, to).bytes
    }
  })
}

test "a live input of 4,608 bytes stays in step" with scenarios {
  frames = List.filled_by(256, at => "frame {at.zero_pad(3)} of 256.\n")
  with_tool(() => {
    expect run_command("pack --bits 24 - lab.mwp", input: frames.join("") + "fra")
      == CommandResult {}
    expect run_command("cut --from 226 --to 229 lab.mwp -")
      == CommandResult { stdout: frames[226..229].join("") }
    expect run_command("cut --from 255 lab.mwp -") == CommandResult { stdout: frames[255] }
  })
}

test "a cut that's refused writes nothing, and says why" with scenarios {
  with_ten_frames(() => {
    expect run_command("pack - plain", input: "frame 00000\nframe 00001\n") == CommandResult {}
    write_file("old1", old_file)
    write_file("old2", version2)
    for (arguments, reason) in [
      ("--from 1.5 day", "--from must be a frame number"),
      ("--to 0:60:00 day", "--to must be a frame number"),
      ("--from 5 --to 4 day", "--from is after --to"),
      ("--to 1s plain", "--rate"),
      ("--from 8 --to 0.101s day", "has 10 frames"),
      ("--from 11 day", "has 10 frames"),
      ("--from 11 --to 11 day", "has 10 frames"),
      ("--to {"9".repeat(40)} day", "has 10 frames"),
      ("--to 1 old1", "pack it again"),
      ("--to 1 old2", "pack it again"),
      ("-", "named regular file"),
      (".", "named regular file"),
    ] {
      for output in ["-", "out"] {
        result = run_command("cut {arguments} {output}")
        expect result.exit_code == 2 and result.stdout == "" and result.stderr.contains(reason)
      }
    }

    expect run_command("cut missing out").exit_code == 3 and read_file_bytes("out") is none
    expect run_command("cut --force day ./day").exit_code == 2
  })
}

test "a stretch that's damaged leaves a named output as it was" with scenarios {
  with_ten_frames(() => {
    var damaged = contents("day")
    damaged[160] ^= 1
    write_file("day", damaged)
    message = "mwp: can't cut the input: frame 3 is in a damaged or missing block, "
      + "and there's none after it that can be cut\n"
    for output in ["-", "out", "--force other"] {
      expect run_command("cut --from 3 day {output}")
        == CommandResult { exit_code: 1, stderr: message }
    }

    expect read_file_bytes("out") is none and contents("other") == "a\nb\n".bytes
    expect run_command("cut --from 11 day -").exit_code == 2
  })
}

test "a live recording is cut as far as its whole blocks go" with scenarios {
  short_at = "mwp: can't cut the input: it's cut short at frame"
  nothing = "and there's none after it that can be cut\n"
  with_tool(() => {
    process = start_live("- day", live_text)
    for from in ["0", "9".repeat(30)] {
      expect run_command("cut --from {from} day -")
        == CommandResult { exit_code: 1, stderr: "{short_at} {from}, {nothing}" }
    }

    process.signal(:int)
    expect process.wait_for_exit(1s) == 130
    frame = "Monday 1000 "
    expect run_command("cut --to 1 day -") == CommandResult { stdout: frame }
    for stretch in ["--to 2", "--from 0"] {
      expect run_command("cut {stretch} day -")
        == CommandResult { exit_code: 1, stdout: frame, stderr: "{short_at} 1, {nothing}" }
    }
  })
}

test "--remove packs the same bytes as ever, and then removes the recording" with scenarios {
  given = each("", "--force", "--bits 24 --order paired --header 8 --rate 100")
  input = each(List<u8>(), copy recording)
  with_tool(() => {
    write_file("day.raw", input)
    expect run_command("pack {given} day.raw plain") == CommandResult {}
    expect run_command("pack --remove {given} day.raw day") == CommandResult {}
    scenarios.power_loss()
    expect read_file_bytes("day.raw") is none and contents("day") == contents("plain")
    expect run_command("unpack day out") == CommandResult {} and contents("out") == input
  })
}

test "Monday and Friday are packed and removed, and only force replaces last week's"
    with scenarios {
  monday = "BENCH 7\nframe 00000\nframe 00001\nframe 00002\nframe 00003\nfra"
  friday = "frame 00000\nframe 00001\n"
  with_tool(() => {
    write_file("monday.raw", monday)
    expect run_command("pack --remove --header 8 --rate 2 monday.raw monday.mwp")
      == CommandResult {}
    expect run_command("pack {each("", "--remove --force")} monday.raw monday.mwp")
      == CommandResult { exit_code: 3, stderr: "mwp: \"monday.raw\": no such file or folder\n" }
    expect run_command("unpack monday.mwp -") == CommandResult { stdout: monday }
    expect run_command("cut --from 0.5s --to 3 monday.mwp -")
      == CommandResult { stdout: "frame 00001\nframe 00002\n" }

    write_file("friday.raw", friday)
    write_file("friday.mwp", "last week's\n")
    expect run_command("pack --remove friday.raw friday.mwp").exit_code == 2
    expect contents("friday.mwp") == "last week's\n".bytes
    expect run_command("pack --remove --force friday.raw friday.mwp") == CommandResult {}
    expect read_file_bytes("friday.raw") is none
    expect run_command("unpack friday.mwp -") == CommandResult { stdout: friday }
  })
}

test "Tuesday is only removed once it's packed into a named file" with scenarios {
  tuesday = "BENCH 7\nframe 00000\nframe 00001\nframe 00002\nfra"
  with_tool(() => {
    write_file("tuesday.raw", tuesday)
    for output in ["-", "--force /dev/null"] {
      result = run_command("pack --remove tuesday.raw {output}")
      expect result.exit_code == 2 and result.stdout == "" and result.stderr.contains("--remove")
    }

    expect run_command("pack --remove --header 8 tuesday.raw tuesday.mwp") == CommandResult {}
    expect run_command("unpack tuesday.mwp -") == CommandResult { stdout: tuesday }
  })
}

test "a --remove that's refused or fails writes nothing, removes nothing and says why"
    with scenarios {
  with_tool(() => {
    write_file("folder/file", "")
    main_host().run_function(() => file_details.make_symlink("/here/in", "/dev/stdin"))
    for (command, code, reason) in [
      ("pack --remove - out", 2, "--remove"),
      ("pack --remove /dev/stdin out", 2, "--remove"),
      ("pack --remove /dev/null out", 2, "--remove"),
      ("pack --remove in -", 2, "--remove"),
      ("pack --remove --force in /dev/null", 2, "--remove"),
      ("pack --remove --force in ./in", 2, "same file"),
      ("pack --remove folder out", 3, "a folder"),
      ("pack --remove in folder", 3, "a folder"),
      ("pack --remove --force in folder", 3, "a folder"),
      ("pack --remove in missing/out", 3, "missing"),
      ("unpack --remove packed -", 2, "--remove"),
      ("check --remove packed", 2, "--remove"),
      ("cut --remove packed out", 2, "--remove"),
      ("demo --remove out", 2, "--remove"),
    ] {
      result = run_command(command, input: "frame 00000\n")
      expect result.exit_code == code and result.stdout == "" and result.stderr.contains(reason)
      expect read_file_bytes("out") is none and contents("in") == recording
    }

    expect run_command("check packed").exit_code == 0
    expect run_command("pack --help").stdout.contains("--remove")
  })
}

test "a recording that can't be removed stays, and so does its packed file" with scenarios {
  with_tool(() => {
    write_file("locked/in", recording)
    main_host().run_function(() => file_details.chmod("locked", 0o555))
    message =
      "mwp: the recording is packed, but its removal failed: " + "\"locked/in\": access is denied\n"
    expect run_command("pack --remove locked/in out")
      == CommandResult { exit_code: 3, stderr: message }
    expect contents("locked/in") == recording and contents("out") == contents("packed")
  })
}

test "whatever fails during --remove, the recording or its packed file is left whole"
    with scenarios {
  (command, output) = each(("pack --remove in out", "out"), ("pack --remove -f in other", "other"))
  with_tool(() => {
    packed = contents("packed")
    code = simulate(() => run_command(command).exit_code)
    scenarios.power_loss()
    is_packed = read_file_bytes(output) == packed
    if read_file_bytes("in") is some(left) {
      expect left == recording and code != 0
      expect run_command("pack --remove --force in {output}") == CommandResult {}
      expect contents(output) == packed
    } else {
      expect is_packed
    }
  })
}

type Meddling = grow | shrink | rewrite | rewrite_and_backdate | replace

// Changes a recording as another program might, and returns what it then holds.
fn Meddling.apply(self, path: Path) -> List<u8> {
  was = io.stat(path) else panic("the recording is still there")
  match self {
    :grow => io.open_to_write(path).write_at(was.size, "one more frame")
    :shrink => io.open_to_write(path).resize(12)
    :rewrite | :rewrite_and_backdate => io.open_to_write(path).write_at(0, "RIFF")
    :replace => io.save(path, List.filled(was.size, u8(7)))
  }

  if self is :rewrite_and_backdate | :replace {
    file_details.set_times(path, was.modified, was.modified)
  }

  io.read(path)
}

// The larger size is read straight into a block, and only as far as it went at the start.
test "a recording that changes at any point before its last check isn't lost" with scenarios {
  (meddling, size) = (each(Meddling.all), each(24, largest_page + 1))
  with_tool(() => {
    var is_safe = List<Bool>()
    for operation in 1..200 {
      write_file("day.raw", List.filled(size, u8(1)))
      _ = tasks.sleep(1s)
      (result, meddled) = sim.pause_at_file_operation(
        operation,
        1m,
        () => run_command("pack --remove --force day.raw day"),
        _ => if read_file_bytes("day.raw") is not none {
          some(main_host().run_function(() => meddling.apply("day.raw")))
        } else {
          none
        },
      )

      some(some(newest)) = meddled else break
      if result.exit_code == 0 {
        expect read_file_bytes("day.raw") is none
        expect run_command("unpack --force day out") == CommandResult {}
        is_safe.push(contents("out") == newest)
      } else {
        expect result.exit_code == 3 and result.stderr != "" and contents("day.raw") == newest
        is_safe.push(true)
      }
    }

    // The last two operations are the removal itself, which the system can't make conditional.
    expect read_file_bytes("day.raw") is none and is_safe.size > 20
    expect not is_safe[..is_safe.size - 2].has(false)
  })
}

// Every file in the working folder, even a hidden one, and what it holds.
fn listing() -> List<(Text, List<u8>)> {
  names = main_host().run_function(() => io.list_names("."))
  names.filter_map(name => (copy name, try read_file_bytes(name)))
}

// The recorder also changes the first byte, so a packed file shows whether it was read before that.
test "--remove saves nothing of a recording that's unfinished by the time it has been read"
    with scenarios {
  (size, force) = (each(24, largest_page + 1), each("", "--force"))
  (grows, stays_open) = each((true, false), (false, true), (true, true))
  original = "a".repeat(size)
  newest = "b{original[1..]}{if grows { "one more frame" } else { "" }}"
  with_tool(() => {
    var outcomes = List<(Int, Bool)>()
    for operation in 1..200 {
      write_file("day.raw", original)
      if force == "" { scenarios.remove_file("day") } else { write_file("day", "old") }
      others = listing().filter(((name, _)) => name != "day.raw")
      (result, is_early) = sim.pause_at_file_operation(
        operation,
        1s,
        () => run_command("pack --remove {force} day.raw day"),
        _ => read_file_bytes("day")?.starts_with("MWP") != true and main_host().run_function(() => {
          file = io.open_to_write("day.raw")
          file.write_at(0, newest)

          // The run goes on after a second.
          if stays_open { _ = tasks.sleep(1m) }
          file.size() == newest.size
        }),
      )

      some(true) = is_early else break
      is_saved = listing().filter(((name, _)) => name != "day.raw") != others
      outcomes.push((result.exit_code, is_saved))
      expect result.exit_code == 0 or contents("day.raw") == newest.bytes
      if is_saved {
        expect run_command("unpack day -").stdout
          == if result.exit_code == 0 { newest } else { original }
      }
    }

    // A recorder that had finished before the run looked is no obstacle.
    outcomes.dedup()
    expect outcomes == [if stays_open { (2, false) } else { (0, true) }, (3, false), (3, true)]
  })
}

// A recorder that starts a new file under the name has it open, and that may be the larger one.
test "a recording that's replaced once it has been opened still gets its packed file"
    with scenarios {
  with_tool(() => {
    var outcomes = List<(Int, Bool)>()
    for operation in 1..200 {
      write_file("in", recording)
      scenarios.remove_file("day")
      (result, is_replaced) = sim.pause_at_file_operation(
        operation,
        1s,
        () => run_command("pack --remove in day"),
        _ => read_file_bytes("day") is none and main_host().run_function(() => {
          io.save("in", recording + recording)
          file = io.open_to_write("in")
          _ = tasks.sleep(1m)
          file.size() > recording.size
        }),
      )

      some(true) = is_replaced else break
      outcomes.push((result.exit_code, read_file_bytes("day") == contents("packed")))
    }

    outcomes.dedup()
    expect outcomes == [(2, false), (3, true)]
  })
}

// Without --force, either run would be refused if it came second. So neither may undo the other.
test "a run that ends beside --remove never replaces its packed file" with scenarios {
  rival = each("pack --remove other day", "pack other day", "pack - day", "cut packed day")
  (force, is_link, goes_first) = (each("", "--force"), each(false, true), each(false, true))
  ours = "pack --remove {force} in day"
  (first, second) = if goes_first { (ours, copy rival) } else { (copy rival, ours) }
  with_tool(() => {
    for operation in 1..200 {
      write_file("in", recording)
      write_file("other", "a\nb\n")
      main_host().run_function(() => {
        for name in ["day", "target"] { io.remove("./{name}") }
        if is_link { file_details.make_symlink("target", "day") }
      })

      (one, two) = sim.pause_at_file_operation(
        operation,
        1m,
        () => run_command(first, input: "live"),
        _ => run_command(second, input: "live"),
      )

      some(later) = two else return
      expect one.exit_code == 0 or later.exit_code == 0
      if read_file_bytes("in") is none {
        expect run_command("unpack --force day out") == CommandResult {}
        expect contents("out") == recording
      }

      if read_file_bytes("other") is none and force == "" {
        expect run_command("unpack day -") == CommandResult { stdout: "a\nb\n" }
      }
    }

    panic("no run has so many file operations")
  })
}

test "a file that takes the name at any point during --remove isn't replaced" with scenarios {
  operation = each(1..=50)
  with_tool(() => {
    (result, took_name) = sim.pause_at_file_operation(
      operation,
      1m,
      () => run_command("pack --remove in day"),
      _ => {
        is_free = read_file_bytes("day") is none
        if is_free { write_file("day", "newer") }
        is_free
      },
    )

    if operation == 50 { expect took_name is none }
    if took_name is some(true) {
      expect result.exit_code == 2 and contents("day") == "newer".bytes
      expect contents("in") == recording
    } else {
      expect result == CommandResult {} and contents("day") == contents("packed")
    }
  })
}
