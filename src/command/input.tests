import random
import system { FakeDisk, FakeEnv, FakeLog, FakeStdout, FsError }
import server/scenarios { CommandResult, check_concurrent, run_command }

type PacketSize = Int where 1 <= it <= 65_536
type PacketSizes = List<PacketSize> where it.size <= 6

// Standard input as a packet socket has it: a read gets one packet, and loses what doesn't fit.
// After the last, it reports any failure just once, and then seems to have ended.
shared type Socket { packets: Deque<List<u8>> = Deque(), failure: FsError? = none }

Socket is Stdin {
  fn read(edit self, max_bytes: Int) -> Stdin.read {
    packet = @packets.pop_front() else return :failed(@failure.take() else return :closed)
    :ok(copy packet.first_items(max_bytes))
  }

  fn read_into(edit self, edit into: [u8]) -> Stdin.read_into {
    packet = @packets.pop_front() else return :failed(@failure.take() else return :closed)
    size = min(packet.size, into.size)
    into[..size].copy_from(packet[..size])
    :ok(size)
  }

  fn open_file(self) -> Stdin.open_file { :stream }

  fn stat_file(self) -> Stdin.stat_file { :stream }
}

// Sends all of the bytes, in packets that have each of the sizes in turn.
fn Socket.send(edit self, bytes: [u8], sizes: [PacketSize]) {
  var at: Size = 0
  for size in sizes + List.filled(bytes.size / 65_536 + 1, 65_536) {
    if at < bytes.size { @packets.push_back(copy bytes[at..].first_items(size)) }
    at += size
  }
}

// A header ends a block, so that a packet may belong to two.
test "every byte is kept, whatever packets it comes in" (sizes: PacketSizes, header: u16)
    with Stdin = Socket {},
      Fs, Disk, FileInfo, FileControl = FakeDisk.new(),
      Signals = sockets.FakeSignals.new(),
      Stdout, Console = FakeStdout.new() {
  var rng = random.new(1)
  sent = rng.bytes(sizes.sum(size => Int(size)))
  Stdin.send(sent, sizes)
  pack(none, "day", false, PackOptions { header, rate: none, remove: false })
  Stdin.send(io.read("day"), sizes)
  unpack(none, none, false)
  expect Stdout.out.size == sent.size and Stdout.out == sent
}

type Destination = new_name | printed | old_file

test "however a live input fails, all that was read is kept, unless it was to replace a file" (
  sizes: PacketSizes,
  header: u16,
  failure: FsError,
  destination: Destination,
)
    with Stdin = Socket {},
      Fs, Disk, FileInfo, FileControl = FakeDisk.new(),
      Signals = sockets.FakeSignals.new(),
      Stdout, Console = FakeStdout.new(),
      Env = FakeEnv { trusts_arguments: true },
      Log = FakeLog.new() {
  var rng = random.new(1)
  sent = rng.bytes(sizes.sum(size => Int(size)))
  Stdin.send(sent, sizes)
  Stdin.failure = failure
  if destination is :old_file { io.save("day", "old") }
  output = if destination is :printed { "-" } else { "day" }
  Env.arguments = ["pack", "--force", "--header", "{header}", "-", output]
  expect main() == 3
  Disk.restart(0)

  if destination is :old_file {
    expect io.list_names(".") == ["day"] and io.read("day") == "old".bytes
  } else {
    if destination is :printed { io.save("day", replace(edit Stdout.out, [])) }
    expect unpack("day", none, false) fails archive.Damage.cut_short(_)
    expect Stdout.out.size == sent.size and Stdout.out == sent
  }

  [message] = Log.lines else panic("it says one thing")
  expect message.contains("{io.Error { path: "standard input", reason: failure }}")
  expect message.contains("kept {Stdout.out.size.with_commas()} bytes")
}

// Both sizes are too large for the system's own files, so they're read straight into a block.
test "an input that's replaced during a run is read whole, as it was or as it is" with scenarios {
  command = each("pack in out", "unpack in out", "check in", "cut in out")
  (before, after) = each((100, 200), (200, 100))
  var rng = random.new(1)
  (first, second) = (rng.bytes(largest_page + before), rng.bytes(largest_page + after))
  with_tool(() => {
    expect run_command("pack -f - in", input: first) == CommandResult {}
    check_concurrent(command, "pack -f - in", second_input: second)
  })
}
