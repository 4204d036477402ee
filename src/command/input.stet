// Opens an input, and reads it in order.
part of main

// A named file, or else standard input. The name is only opened once, since it may soon lead to
// another file.
unique type Input { file: io.File? }

fn Input.open(path: Path?) -> Input {
  Input { file: if path is some(name) { io.open(name) } else { none } }
}

fn Input.is_live(self) -> Bool {
  if @file is some(file) { return file.stat().kind != :file }

  // Stdin calls a file a stream if it's partly read already, or open for writing too.
  Stdin.stat_file() is :stream and io.stat("/dev/stdin")?.kind != :file
}

// The system's own files, such as those in /sys, all claim to be a page long.
const largest_page = 65_536

// The three ways to read. A regular file is only read up to the size that it had at the start.
unique type InputFeed =
  // A named regular file of more than a page is read straight into a block's memory.
  | direct(LargeFile)
  // Any other named input comes in a Reader's chunks, and so does a file on standard input.
  | buffered(io.Reader, Leftover)
  // A stream on standard input may be a socket, which drops the part of a packet that a read has no
  // room for. So it's read with room for 65,536 bytes, which a Reader doesn't always have.
  | packets(Leftover)

fn Input.feed(self) -> InputFeed {
  if @file is some(file) { return InputFeed.of_file(file) }
  reader = io.stdin()
  if reader.size() is none { :packets(Leftover {}) } else { :buffered(reader, Leftover {}) }
}

fn InputFeed.of_file(file: io.File) -> InputFeed {
  reader = file.reader()
  size = reader.size() else 0
  if size > largest_page { return :direct(LargeFile { file, size }) }
  :buffered(reader, Leftover {})
}

InputFeed is Feed {
  fn fill(edit self, edit bytes: List<u8>, kept: Size, size: Size, wait: Duration) -> Arrival {
    match edit self {
      :direct(large) => large.fill(edit bytes, kept, size)
      :buffered(reader, leftover) =>
        wait_for_input(wait, () => leftover.fill(edit bytes, kept, size, () => reader.next()))
      :packets(leftover) =>
        wait_for_input(wait, () => leftover.fill(edit bytes, kept, size, io.read_stdin_chunk))
    }
  }
}

unique type LargeFile { file: read io.File, size: Size, position: Size = 0 }

fn LargeFile.fill(edit self, edit bytes: List<u8>, kept: Size, size: Size) -> Arrival {
  count = min(size - kept, @size - @position)

  // What the list holds already is written over, which saves filling it with zeros.
  bytes.truncate(kept + count)
  bytes.reserve(kept + count - bytes.size)
  bytes.grow_to(kept + count, 0)
  if @file.read_at(@position, edit bytes[kept..]) < count { fail @file.error(:busy) }
  @position += count
  if bytes.size == size { :full } else { :ended }
}

// The latest chunk, and how much of it has been passed on.
type Leftover { chunk: List<u8> = [], taken: Size = 0 }

// `next_chunk` returns none at the end of the input.
fn Leftover.fill(
  edit self,
  edit bytes: List<u8>,
  kept: Size,
  size: Size,
  next_chunk: fn() -> List<u8>? fails io.Error,
) -> Arrival {
  bytes.truncate(kept)
  while bytes.size < size {
    if @taken == @chunk.size {
      @chunk = next_chunk() else return :ended
      @taken = 0
    }

    count = min(@chunk.size - @taken, size - bytes.size)
    bytes.extend(@chunk[@taken..@taken + count])
    @taken += count
  }

  :full
}

// Runs a read that may have to wait, and tells a late input from a signal.
fn wait_for_input(wait: Duration, read: fn() -> Arrival fails io.Error) -> Arrival {
  arrival = tasks.limit_waits(wait, () => read() catch error {
    // The input itself may fail as busy.
    if not (error.reason is :busy | :canceled and tasks.is_canceled()) { fail error }
    :late
  }) catch error {
    if is_stopping() { return :stopped }
    fail error
  }

  // Ctrl-C ends the recorder too, so an input that ends with a signal hasn't really finished.
  if arrival is not :full and is_stopping() { :stopped } else { arrival }
}
