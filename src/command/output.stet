// Writes an output, in one of four ways. The first three save a file all or nothing.
//
//   save               for every output but those below. It's the only save that can write a stream
//   save_quickly       for `unpack` from one regular file to another, which never waits for input
//   save_exclusively   for `pack --remove`, whose output is about to be the only copy
//   Growing            for a live recording, unless that's to replace a file
part of main

// A standard stream may have been redirected to a file, so it's compared too.
fn check_apart(input: Path?, output: Path?) {
  target = io.stat(output else "/dev/stdout") else return
  source = io.stat(input else "/dev/stdin") else return
  if target.kind == :file and source.is_same_file(target) { fail Refusal.same_file }
}

fn check_output(output: Path?, force: Bool) {
  if not force and output is some(path) and io.stat(path)?.kind == :file { fail Refusal.exists }
}

// Whether it names a regular file or nothing yet, and so isn't a stream or a folder.
fn is_file_or_free(path: Path) -> Bool { (io.stat(path)?.kind else :file) == :file }

fn save<E>(output: Path?, force: Bool, fill: fn(fn([u8]) fails io.Error) fails E | io.Error) {
  check_output(output, force)
  io.save_or_print(output, write => {
    fill(bytes => {
      check_running()
      write(bytes)
    })

    check_running()

    // Unpacking a live stream can take days, and another file may have taken the name by now.
    check_output(output, force)
  })
}

// Unlike `save`, it starts no task, so it guards itself against signals (see `holding_signals`).
// `fill` is given the file, and a function to call often. For a file that can only be written in
// place, such as the one behind /dev/stdout, it fails at once as `invalid` or `denied`.
fn save_quickly<E>(
  output: Path,
  force: Bool,
  fill: fn(edit file_changes.Writer, fn() fails Stopped) fails E,
) {
  check_output(output, force)
  holding_signals(check_signals => file_changes.save_by_writer(output, out => {
    fill(edit out, check_signals)

    // The save would wait for the disk too, but only after the last check for a signal.
    out.sync()
    check_output(output, force)
    check_signals()
  }))
}

// Unlike `save`, it keeps other saves off a name that's free. Otherwise one that ended at the same
// time could replace it. `output` can't be a link.
fn save_exclusively<E>(
  output: Path,
  force: Bool,
  fill: fn(fn([u8]) fails io.Error) fails E | io.Error,
) {
  if io.stat(output)?.kind == :folder { fail io.error(output, :is_folder) }
  check_output(output, force)
  how = file_changes.SaveOptions {
    mode: 0o666,
    overwrite: if force and io.exists(output) { :writable } else { :nothing },
  }

  file_details.with_parent(output, (folder, name) => file_changes.save_many(batch => {
    batch.stage(folder, name, how, write => fill(bytes => {
      check_running()
      write(bytes)
    }))
  })) catch io.Error(error) {
    if error.reason is :exists { check_output(output, force) }
    fail error
  }
}

// An output that keeps each block as soon as it's written.
unique type Growing = standard_output | stream(io.File) | new_file(Path, io.File)

// Returns none for a file that's already there, which only a complete one may replace.
fn Growing.open(output: Path?, force: Bool) -> Growing? {
  check_output(output, force)
  path = output else return :standard_output
  if ["/dev/stdout", "/dev/fd/1"].has("{path}") { return :standard_output }
  match io.stat(path)?.kind {
    none => :new_file(path, try take_name(path))
    some(:file) => none
    else => :stream(file_changes.create(path))
  }
}

fn Growing.add(self, bytes: [u8]) {
  match self {
    :standard_output => io.write_stdout(bytes)
    :stream(file) | :new_file(_, file) => file.add(bytes)
  }
}

// Creates a file under a name that was free. Returns none if another run gets it first.
fn take_name(path: Path) -> io.File? {
  io.create_new(path, replacing: none) catch io.Error { reason: :exists, .. } {
    // A link to a missing file is free too, but opening it doesn't keep other runs out.
    if io.stat_no_follow(path)?.kind != :link { return none }
    file = io.open_to_write(path, durable: false)
    file.lock(wait: 0s) catch io.Error { reason: :busy, .. } { return none }
    if file.size() > 0 { return none }
    file
  }
}
