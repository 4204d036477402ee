// mwp, the mains waveform packer. This is the only module that touches files.
import cli
import cores
import io
import ./archive
import ./block
import ./crew
import ./demo { Demo }
import ./layout { Bits, Layout, Order }

// Packs recordings of three-phase voltage and current without losing a sample. A recording is
// frames of six signed little-endian samples. A file named - is standard input or output.
data Options {
  force: Bool,  // replace the output file if it exists
  command: Command,
}

type Command =
  | pack(recording: cli.FileOrDash, packed: cli.FileOrDash, Frames)  // pack a recording
  | unpack(packed: cli.FileOrDash, recording: cli.FileOrDash)  // restore a recording exactly
  | check(packed: cli.FileOrDash)  // test a packed file, and say how it was coded
  // make up a recording, with 12,800 frames a second
  | demo(recording: cli.FileOrDash, DemoOptions)

data Frames {
  bits: Bits = 16,          // the size of a sample: 16, 24 or 32
  order: Order = :grouped,  // grouped is Va Vb Vc Ia Ib Ic, and paired is Va Ia Vb Ib Vc Ic
  // how many bytes come before the first frame, as in a WAV file. They're kept too
  header: Size = 0,
}

data DemoOptions {
  bits: Bits = 16,    // the size of a sample: 16, 24 or 32
  seconds: u32 = 60,  // how long it lasts
}

Options is cli.Cli { force as "-f --force", command as "COMMAND" }

Frames is cli.Cli {
  bits as "--bits N", order as "--order", header as "--header BYTES"
}

DemoOptions is cli.Cli { bits as "--bits N", seconds as "--seconds N" }

table Refusal | message: LogLine {
  same_file   | "the output is the same file as the input"
  exists      | "the output already exists. Use --force to replace it"
}

// The reader's own buffer is kept small, so that it stays in the cache.
fn read_up_to(edit reader: io.Reader, count: Size, edit bytes: List<u8>) {
  end = bytes.size + count
  while bytes.size < end and reader.fill(1) > 0 {
    size = min(reader.buffered().size, end - bytes.size)
    bytes.extend(reader.buffered()[..size])
    reader.skip(size)
  }
}

fn check_output(input: Path?, output: Path?, force: Bool) {
  path = output else return
  if io.stat(path)?.kind != :file { return }
  if input is some(source) and io.is_same_file(source, path) { fail Refusal.same_file }
  if not force { fail Refusal.exists }
}

// A file is saved all or nothing.
fn save<E>(
  input: Path?,
  output: Path?,
  force: Bool,
  fill: fn(fn([u8]) fails io.Error) fails E | io.Error,
) {
  check_output(input, output, force)
  io.save_or_print(output, write => {
    fill(write)

    // Packing a live recording takes days, and another file may have taken the name by now.
    check_output(input, output, force)
  })
}

fn pack(input: Path?, output: Path?, force: Bool, frames: Frames) {
  var reader = io.reader_or_stdin(input)
  save(input, output, force, write => {
    archive.pack(
      Layout { bits: frames.bits, order: frames.order },
      frames.header,
      cores.count(),
      block.most_frames,
      (count, edit bytes) => read_up_to(edit reader, count, edit bytes),
      write,
    )
  })
}

fn unpack(input: Path?, output: Path?, force: Bool) {
  var reader = io.reader_or_stdin(input)
  save(input, output, force, write => {
    _ = archive.unpack(
      cores.count(),
      (count, edit bytes) => read_up_to(edit reader, count, edit bytes),
      write,
    )
  })
}

fn check(input: Path?) {
  var reader = io.reader_or_stdin(input)
  summary = archive.unpack(
    cores.count(),
    (count, edit bytes) => read_up_to(edit reader, count, edit bytes),
    _ => {},
  )
  io.write_stdout(summary.report())
}

fn write_demo(output: Path?, force: Bool, options: DemoOptions) {
  recorder = Demo { layout: Layout { bits: options.bits } }
  save(none, output, force, write => {
    for second in 0..Int(options.seconds) {
      write(recorder.frames(second * recorder.rate, recorder.rate))
    }
  })
}

fn run(options: Options) {
  match options.command {
    :pack(input, output, frames) => pack(input.path(), output.path(), options.force, frames)
    :unpack(input, output) => unpack(input.path(), output.path(), options.force)
    :check(input) => check(input.path())
    :demo(output, demo_options) => write_demo(output.path(), options.force, demo_options)
  }
}

fn main() -> u8 {
  options = cli.read<Options>("mwp") catch e { return cli.report(e) }
  crew.with_threads(() => run(options)) catch e {
    return match e {
      archive.Damage(damage) => io.report(1, "mwp: can't unpack the input: {damage}")
      Refusal(refusal) => io.report(2, "mwp: {refusal.message}")
      io.Error(error) => io.report(3, "mwp: {error}")
    }
  }

  0
}
