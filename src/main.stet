// mwp, the mains waveform packer. This is the only module that touches files. This file has the
// command line and the ordinary commands. Its parts in command/ have the rest.
import cli
import cores
import file_changes
import file_details
import io
import sockets
import system
import tasks
import unix
import ./archive { Arrival, Feed }
import ./block
import ./crew
import ./cutter
import ./demo { Demo }
import ./finder { Packed }
import ./layout { Bits, Layout, Order }
import ./position { Position }
import ./settings { Rate, Settings }

part command/cut, command/input, command/live, command/output, command/remove, command/signals

// Packs recordings of three-phase voltage and current without losing a sample. A recording is
// frames of six signed little-endian samples. A file named - is standard input or output.
data Options {
  force: Bool,  // replace the output file if it exists
  command: Command,
}

type Command =
  | pack(recording: cli.FileOrDash, packed: cli.FileOrDash, PackOptions)  // pack a recording
  | unpack(packed: cli.FileOrDash, recording: cli.FileOrDash)  // restore a recording exactly
  | check(packed: cli.FileOrDash)  // test a packed file, and say how it was coded
  // write a stretch of frames, even from a damaged or unfinished file
  | cut(packed: cli.FileOrDash, recording: cli.FileOrDash, CutOptions)
  // make up a recording, with 12,800 frames a second
  | demo(recording: cli.FileOrDash, DemoOptions)

data PackOptions {
  bits: Bits = 16,          // the size of a sample: 16, 24 or 32
  order: Order = :grouped,  // grouped is Va Vb Vc Ia Ib Ic, and paired is Va Ia Vb Ib Vc Ic
  // how many bytes come before the first frame, as in a WAV file. They're kept too
  header: Size = 0,
  rate: Rate?,   // the frames in a second, from 1 to 100000000
  remove: Bool,  // remove RECORDING once all of it is packed. Both have to be named regular files
}

data CutOptions {
  // the first frame, counted from 0, or a time such as 90s, 1.5s or 26:03:10. By default, the start
  from: Position?,
  to: Position?,  // where to stop, which isn't included. By default, the end
}

data DemoOptions {
  bits: Bits = 16,    // the size of a sample: 16, 24 or 32
  seconds: u32 = 60,  // how long it lasts
}

Options is cli.Cli { force as "-f --force", command as "COMMAND" }

PackOptions is cli.Cli {
  bits as "--bits N", order as "--order", header as "--header BYTES", rate as "--rate N"
}

CutOptions is cli.Cli { from as "--from A", to as "--to B" }

DemoOptions is cli.Cli { bits as "--bits N", seconds as "--seconds N" }

table Refusal | message: LogLine {
  same_file   | "the output is the same file as the input"
  exists      | "the output already exists. Use --force to replace it"
  not_regular | "cut needs a named regular file to cut from"
  no_name     | "--remove needs the recording to be a named regular file"
  not_saved   | "--remove needs a named regular file to pack into, or the recording could be lost"
  in_use      | "the recording is open for writing and may be unfinished, so nothing was packed"
}

fn pack(path: Path?, output: Path?, force: Bool, options: PackOptions) {
  if options.remove {
    return until_stopped(output, () => pack_and_remove(path, output, force, options))
  }

  check_apart(path, output)
  input = Input.open(path)
  if input.is_live() { return pack_live(input, output, force, options) }
  until_stopped(output, () => crew.with_threads(() => save(output, force, write => {
    var feed = input.feed()
    _ = pack_feed(edit feed, options, write)
  })))
}

fn PackOptions.settings(self) -> Settings {
  Settings { layout: Layout { bits: @bits, order: @order }, header_bytes: @header, rate: @rate }
}

// Returns how many bytes it packed.
fn pack_feed(edit feed: any Feed, options: PackOptions, write: fn([u8]) fails io.Error) -> Size {
  archive.pack(options.settings(), cores.count(), block.most_frames, edit feed, write)
}

fn unpack(path: Path?, output: Path?, force: Bool) {
  check_apart(path, output)
  if (path, output) is (some(from), some(to))
      and io.stat(from)?.kind == :file
      and is_file_or_free(to) {
    // /dev/stdout, or a link to it, may lead to a file but has to be written as a stream.
    unpack_file(from, to, force) catch io.Error { reason: :invalid | :denied, .. } {
      unpack_stream(path, output, force)
    }
  } else {
    unpack_stream(path, output, force)
  }
}

fn unpack_file(from: Path, to: Path, force: Bool) {
  file = io.open(from)
  size = file.size()
  save_quickly(
    to,
    force,
    (edit out, check_signals) => archive.unpack_file(
      cores.count(),
      (at, count) => file.read_exact(at, min(count, size - at)) else fail file.error(:busy),
      bytes => out.add(bytes),
      check_signals,
    ),
  )
}

fn unpack_stream(path: Path?, output: Path?, force: Bool) {
  until_stopped(output, () => crew.with_threads(() => {
    input = Input.open(path)
    var feed = input.feed()
    save(output, force, write => { _ = archive.unpack(cores.count(), edit feed, write) })
  }))
}

fn check(path: Path?) {
  check_apart(path, none)
  summary = crew.with_threads(() => {
    input = Input.open(path)
    var feed = input.feed()
    archive.unpack(cores.count(), edit feed, _ => {})
  })

  io.write_stdout(summary.report())
}

fn write_demo(output: Path?, force: Bool, options: DemoOptions) {
  recorder = Demo { layout: Layout { bits: options.bits } }
  until_stopped(output, () => save(output, force, write => {
    for second in 0..Int(options.seconds) {
      write(recorder.frames(second * recorder.rate, recorder.rate))
    }
  }))
}

spec fn is_removing(options: Options) -> Bool {
  options.command is :pack(_, _, given) and given.remove
}

fn run(options: Options) {
  // Only `pack --remove` removes a file, and it can't succeed without doing so.
  claim before io.remove(_, _) { is_removing(options) }
  claim if succeeds and is_removing(options) { io.remove returned _ }

  // A save may still remove its own draft.
  claim never uses Fs.remove except [
    io.remove,
    io.save_or_print,
    file_changes.save_by_writer,
    file_changes.save_many,
    file_changes.SaveBatch.stage,
  ]

  match options.command {
    :pack(input, output, given) => pack(input.path(), output.path(), options.force, given)
    :unpack(input, output) => unpack(input.path(), output.path(), options.force)
    :check(input) => check(input.path())
    :cut(input, output, ends) => cut(input.path(), output.path(), options.force, ends)
    :demo(output, given) => write_demo(output.path(), options.force, given)
  }
}

// No save is left to be killed by a signal, except a live recording's.
claim before io.save_or_print(_, _) inside until_stopped, replace_by_live { true }
claim before file_changes.save_many(_) inside until_stopped { true }
claim before file_changes.save_by_writer(_, _, _) inside holding_signals { true }

fn main() -> u8 {
  options = cli.read<Options>("mwp") catch e { return cli.report(e) }
  run(options) catch e {
    return match e {
      archive.Damage(damage) => io.report(1, "mwp: can't unpack the input: {damage}")
      Refusal(refusal) => io.report(2, "mwp: {refusal.message}")
      cutter.Loss(loss) => io.report(1, "mwp: can't cut the input: {loss}")
      cutter.Refusal(refusal) => io.report(2, "mwp: can't cut the input: {refusal}")
      position.Problem(problem) => io.report(2, "mwp: {problem.message}")
      BrokenOff(broken) => io.report(3, "mwp: {broken}")
      Stopped(stopped) => {
        Signals.exit_with_signal(stopped.signal)
        u8(stopped.signal.exit_code())
      }
      Left(left) => io.report(3, "mwp: {left}")
      io.Error(error) => io.report(3, "mwp: {error}")
    }
  }

  0
}
