// Packs a live recording. That can't be made again, so all that was read is kept if it can be.
part of main

// A live input failed, and this many bytes of it are in the output.
data BrokenOff { error: io.Error, kept: Size }

BrokenOff is Shown {
  fn text(self) -> LogLine {
    "{@error}; kept {system.unquoted_line(@kept.with_commas())} bytes of the recording"
  }
}

fn pack_live(input: Input, output: Path?, force: Bool, options: PackOptions) {
  match Growing.open(output, force) {
    some(growing) => pack_growing(input, growing, options)
    none => replace_by_live(input, output, force, options)
  }
}

// Packs until the input ends or fails, or a signal comes. A slow output is given all the time that
// it needs.
fn pack_growing(input: Input, output: Growing, options: PackOptions) {
  // Whatever happens, no file is removed, replaced or cut back.
  claim never uses files except [files.read, io.File.add, io.File.sync, io.sync_parent]

  var recorded = Recorded {}
  ending = cancel_at_signal(() => { recorded = output.record(input, options) })
  if ending.failure is some(error) {
    if output is not :standard_output or error.reason != :closed { fail error }

    // The reader has gone, as with `| head`.
    Signals.exit_with_signal(ending.signal else :pipe)
  } else if recorded.read_failure is some(error) {
    fail BrokenOff { error, kept: recorded.size }
  } else if ending.signal is some(signal) {
    io.print_error("mwp: stopped, and kept {recorded.size.with_commas()} bytes of the recording")
    Signals.exit_with_signal(signal)
  }
}

// A signal only cancels the reading.
fn Growing.record(self, input: Input, options: PackOptions) -> Recorded {
  if self is :new_file(path, _) { tasks.uncanceled(forever, () => io.sync_parent(path)) }
  recorded = crew.with_threads(() => {
    record(input, options, bytes => tasks.uncanceled(forever, () => @add(bytes)))
  })

  if self is :new_file(_, file) { tasks.uncanceled(forever, () => file.sync()) }
  recorded
}

// A signal isn't caught, so it leaves the unfinished file, which is the recording's only copy.
fn replace_by_live(input: Input, output: Path?, force: Bool, options: PackOptions) {
  crew.with_threads(() => save(output, force, write => {
    recorded = record(input, options, write)
    if recorded.read_failure is some(error) { fail BrokenOff { error, kept: 0 } }
  }))
}

// `size` is how many bytes were read and packed.
data Recorded { size: Size = 0, read_failure: io.Error? = none }

fn record(input: Input, options: PackOptions, write: fn([u8]) fails io.Error) -> Recorded {
  var live = LiveFeed { feed: input.feed() }
  size = pack_feed(edit live, options, write)
  Recorded { size, read_failure: live.failure }
}

// A read that fails stops the packing as a signal does, so all that was read is still written.
unique type LiveFeed { feed: InputFeed, failure: io.Error? = none }

LiveFeed is Feed {
  fn fill(edit self, edit bytes: List<u8>, kept: Size, size: Size, wait: Duration) -> Arrival {
    @feed.fill(edit bytes, kept, size, wait) catch error {
      @failure = error
      :stopped
    }
  }
}
