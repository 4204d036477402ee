// Catches Ctrl-C, SIGTERM and SIGHUP, for work that has something to clean up or to keep. Each
// command guards its own work. Any that doesn't is simply ended by the signal.
part of main

const stop_signals: [unix.SignalKind] = [:int, :term, :hup]

data Stopped { signal: unix.SignalKind }

// A signal is only noticed at a wait.
fn is_stopping() -> Bool { tasks.sleep(0s) is not :woke }

fn check_running() {
  if is_stopping() { fail io.Error { path: "the run", reason: :canceled } }
}

// How guarded work ended. It may have failed and had a signal too.
data Ending<E> { failure: E?, signal: unix.SignalKind? }

fn failure_of<E>(work: fn() fails E) -> E? {
  work() catch error { return error }
  none
}

// The signal comes first, since work that's canceled may fail in any way, such as by finding its
// input cut short.
fn Ending.pass_on(take self) fails E | Stopped {
  if @signal is some(signal) { fail Stopped { signal } }
  if take @failure is some(error) { fail error }
}

// A signal cancels the work, which then has as long as it needs.
fn cancel_at_signal<E>(work: fn() fails E) -> Ending<E> {
  // If a failure got out of `until_signal`, the signal would take the place of its exit code.
  (failure, signal) = sockets.until_signal(stop_signals, forever, () => failure_of(work))
  Ending { failure, signal }
}

// Runs work that saves `output`. A signal cancels it, so that the save can remove its unfinished
// file. The work has to call `check_running` often, and before it finishes.
fn until_stopped<E>(output: Path?, work: fn() fails E) {
  // A stream has nothing to remove, and a write to one may block. So the signal just ends the run.
  is_file = output is some(path) and is_file_or_free(path)
  if is_file { cancel_at_signal(work).pass_on() } else { work() }
}

// Does the same for work that never waits for input. That's given a function to call often, which
// fails once a signal has come.
//
// `until_signal` starts a task, and beside one the runtime doesn't start the disk on a file until
// it has all been written. That makes unpacking about 30% slower.
fn holding_signals<E>(work: fn(fn() fails Stopped) fails E) {
  :held(level, _) = Signals.catch(stop_signals, false, forever.ms()) else return work(() => {})
  failure = failure_of(() => work(() => {
    if Signals.received(level, 0) is :ok(signal) { fail Stopped { signal } }
  }))

  Ending { failure, signal: Signals.release(level, false) }.pass_on()
}
