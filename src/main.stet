// mwp, the mains waveform packer. This is the only module that touches files.
import cli
import cores
import file_changes
import io
import tasks
import ./archive
import ./block
import ./crew
import ./demo { Demo }
import ./layout { Bits, Layout, Order }

// Packs recordings of three-phase voltage and current without losing a sample. A recording is
// frames of six signed little-endian samples. A file named - is standard input or output.
data Options {
  force: Bool,  // replace the output file if it exists
  command: Command,
}

type Command =
  | pack(recording: cli.FileOrDash, packed: cli.FileOrDash, Frames)  // pack a recording
  | unpack(packed: cli.FileOrDash, recording: cli.FileOrDash)  // restore a recording exactly
  | check(packed: cli.FileOrDash)  // test a packed file, and say how it was coded
  // make up a recording, with 12,800 frames a second
  | demo(recording: cli.FileOrDash, DemoOptions)

data Frames {
  bits: Bits = 16,          // the size of a sample: 16, 24 or 32
  order: Order = :grouped,  // grouped is Va Vb Vc Ia Ib Ic, and paired is Va Ia Vb Ib Vc Ic
  // how many bytes come before the first frame, as in a WAV file. They're kept too
  header: Size = 0,
}

data DemoOptions {
  bits: Bits = 16,    // the size of a sample: 16, 24 or 32
  seconds: u32 = 60,  // how long it lasts
}

Options is cli.Cli { force as "-f --force", command as "COMMAND" }

Frames is cli.Cli {
  bits as "--bits N", order as "--order", header as "--header BYTES"
}

DemoOptions is cli.Cli { bits as "--bits N", seconds as "--seconds N" }

table Refusal | message: LogLine {
  same_file   | "the output is the same file as the input"
  exists      | "the output already exists. Use --force to replace it"
}

// A regular file is read straight into a block's memory, up to the size that it had at the start.
// Anything else goes through the reader's buffer, and is live.
unique type Input {
  reader: io.Reader,
  is_live: Bool = false,
  file: io.File? = none,
  size: Size = 0,
  position: Size = 0,
}

// The name is only opened once, since it may soon lead to another file.
fn Input.open(path: Path?) -> Input {
  name = path else {
    // The reader has no size for a file that's partly read already, or open for writing too.
    reader = io.stdin()
    is_live = reader.size() is none and io.stat("/dev/stdin")?.kind != :file
    return Input { reader, is_live }
  }

  file = io.open(name)
  reader = file.reader()
  size = reader.size() else 0
  if size > largest_page {
    Input { reader, file, size }
  } else {
    is_live = file.stat().kind != :file
    Input { reader: file.into_reader(), is_live }
  }
}

// The system's own files, such as those in /sys, all claim to be a page long.
const largest_page = 65_536

// Puts `count` bytes after the list's first `kept`, or fewer at the end of the input. Returns
// false, with those that have arrived, if it would have to wait longer than `limit` for the rest.
fn Input.read(edit self, edit bytes: List<u8>, kept: Size, count: Size, limit: Duration) -> Bool {
  if @file is some(file) {
    size = min(count, @size - @position)
    bytes.truncate(kept + size)
    bytes.reserve(kept + size - bytes.size)
    bytes.grow_to(kept + size, 0)
    if file.read_at(@position, edit bytes[kept..]) < size { fail file.error(:busy) }
    @position += size
    return true
  }

  bytes.truncate(kept)
  end = kept + count
  tasks.limit_waits(limit, () => {
    while bytes.size < end and @reader.fill(1) > 0 {
      size = min(@reader.buffered().size, end - bytes.size)
      bytes.extend(@reader.buffered()[..size])
      @reader.skip(size)
    }
  }) catch error {
    if limit < forever and error.reason is :busy | :canceled { return false }
    fail error
  }

  true
}

// A standard stream may have been redirected to a file, so it's compared too.
fn check_apart(input: Path?, output: Path?) {
  target = io.stat(output else "/dev/stdout") else return
  source = io.stat(input else "/dev/stdin") else return
  if target.kind == :file and source.is_same_file(target) { fail Refusal.same_file }
}

fn check_output(output: Path?, force: Bool) {
  if not force and output is some(path) and io.stat(path)?.kind == :file { fail Refusal.exists }
}

// A file is saved all or nothing.
fn save<E>(output: Path?, force: Bool, fill: fn(fn([u8]) fails io.Error) fails E | io.Error) {
  check_output(output, force)
  io.save_or_print(output, write => {
    fill(write)

    // Unpacking a live stream can take days, and another file may have taken the name by now.
    check_output(output, force)
  })
}

// Creates a file under a name that's free. Returns none if it isn't, or another run gets it first.
fn take_name(path: Path) -> io.File? {
  if io.stat(path) is not none { return none }
  io.create_new(path, replacing: none) catch io.Error { reason: :exists, .. } {
    // A link to a missing file is free too, but opening it doesn't keep other runs out.
    if io.stat_no_follow(path)?.kind != :link { return none }
    file = io.open_to_write(path, durable: false)
    file.lock(wait: 0s) catch io.Error { reason: :busy, .. } { return none }
    if file.size() > 0 { return none }
    file
  }
}

fn pack(path: Path?, output: Path?, force: Bool, frames: Frames) {
  check_apart(path, output)
  crew.with_threads(() => {
    var input = Input.open(path)

    // A live recording can't be made again, so its file stays whatever stops the run.
    if input.is_live and output is some(name) and take_name(name) is some(file) {
      io.sync_parent(name)
      pack_input(edit input, frames, bytes => file.add(bytes))
      file.sync()
    } else {
      save(output, force, write => pack_input(edit input, frames, write))
    }
  })
}

fn pack_input(edit input: Input, frames: Frames, write: fn([u8]) fails io.Error) {
  archive.pack(
    Layout { bits: frames.bits, order: frames.order },
    frames.header,
    cores.count(),
    block.most_frames,
    (edit bytes, kept, count, limit) => input.read(edit bytes, kept, count, limit),
    write,
  )
}

fn unpack(path: Path?, output: Path?, force: Bool) {
  check_apart(path, output)
  if path is some(from) and output is some(to) and unpack_file(from, to, force) { return }
  crew.with_threads(() => {
    var input = Input.open(path)
    save(output, force, write => {
      _ = archive.unpack(
        cores.count(),
        (edit bytes, kept, count, limit) => input.read(edit bytes, kept, count, limit),
        write,
      )
    })
  })
}

// Returns false, having done nothing, unless both are regular files.
fn unpack_file(from: Path, to: Path, force: Bool) -> Bool {
  if io.stat(from)?.kind != :file or (io.stat(to)?.kind else :file) != :file { return false }
  file = io.open(from)
  size = file.size()
  check_output(to, force)

  var has_begun = false
  file_changes.save_by_writer(to, out => {
    has_begun = true
    archive.unpack_file(
      cores.count(),
      (at, count) => file.read_exact(at, min(count, size - at)) else fail file.error(:busy),
      bytes => out.add(bytes),
    )

    check_output(to, force)
  }) catch io.Error(error) {
    // It may be one that can only be written in place, such as /dev/stdout.
    if has_begun { fail error }
  }

  has_begun
}

fn check(path: Path?) {
  check_apart(path, none)
  summary = crew.with_threads(() => {
    var input = Input.open(path)
    archive.unpack(
      cores.count(),
      (edit bytes, kept, count, limit) => input.read(edit bytes, kept, count, limit),
      _ => {},
    )
  })

  io.write_stdout(summary.report())
}

fn write_demo(output: Path?, force: Bool, options: DemoOptions) {
  recorder = Demo { layout: Layout { bits: options.bits } }
  save(output, force, write => {
    for second in 0..Int(options.seconds) {
      write(recorder.frames(second * recorder.rate, recorder.rate))
    }
  })
}

fn run(options: Options) {
  match options.command {
    :pack(input, output, frames) => pack(input.path(), output.path(), options.force, frames)
    :unpack(input, output) => unpack(input.path(), output.path(), options.force)
    :check(input) => check(input.path())
    :demo(output, demo_options) => write_demo(output.path(), options.force, demo_options)
  }
}

fn main() -> u8 {
  options = cli.read<Options>("mwp") catch e { return cli.report(e) }
  run(options) catch e {
    return match e {
      archive.Damage(damage) => io.report(1, "mwp: can't unpack the input: {damage}")
      Refusal(refusal) => io.report(2, "mwp: {refusal.message}")
      io.Error(error) => io.report(3, "mwp: {error}")
    }
  }

  0
}
