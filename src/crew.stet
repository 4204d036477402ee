// Packs or unpacks blocks on other threads, while the caller's thread reads and writes.
//
// A block's bytes are in lists that go out with its job and come back to be used again. So memory
// depends on how many blocks are under way, and not on how many there are.
import cores
import tasks
import ./block
import ./coder { Tally }
import ./layout { Layout }

pub type Work = pack(Layout) | unpack

// A block that's been packed or unpacked. `position` is where it started: in the recording for
// packing, and in the packed file for unpacking. Only unpacking counts cycles or finds damage.
pub data Finished {
  position: Size,
  bytes: List<u8>,
  tally: Tally = Tally {},
  is_damaged: Bool = false,
}

// The result takes the memory of `spare`.
pub fn unpack_block(position: Size, input: [u8], take spare: List<u8> = []) -> Finished {
  match take block.unpack(input, spare) {
    some(block.Unpacked { contents, tally }) => Finished { position, bytes: contents, tally }
    none => Finished { position, bytes: [], is_damaged: true }
  }
}

data Job { number: Size, work: Work, position: Size, input: List<u8>, spare: List<u8> }

data Outcome { number: Size, output: Finished }

fn Job.run(take self) -> (Outcome, List<u8>) {
  Job { number, work, position, input, spare } = take self
  output = match work {
    :pack(layout) => Finished { position, bytes: block.pack(layout, position, input, spare) }
    :unpack => unpack_block(position, input, spare)
  }

  (Outcome { number, output }, input)
}

// What passes between the threads.
port type Trays { jobs: Deque<Job> = Deque(), finished: Deque<(Outcome, List<u8>)> = Deque() }

const job_finished = tasks.Notify.new()

internal fn Trays.clear(edit self) { (@jobs, @finished) = (Deque(), Deque()) }

internal fn Trays.post(edit self, take job: Job) { @jobs.push_back(job) }

internal fn Trays.next_job(edit self) -> Job? { @jobs.pop_front() }

internal fn Trays.hand_in(edit self, take finished: (Outcome, List<u8>)) {
  @finished.push_back(finished)
  job_finished.wake_all()
}

internal fn Trays.next_finished(edit self) -> (Outcome, List<u8>)? { @finished.pop_front() }

pub locked port Desk = Trays
pub locked port Threads = cores.Crew<()>

default Desk = Trays {}
default Threads = cores.Crew<()>.new()

fn run_next_job() {
  job = Desk.next_job() else panic("a job is posted before each call")
  Desk.hand_in(job.run())
}

// Runs `body`, which may use one Line. Threads are started as it needs them.
pub fn with_threads<R: Copy + Owned, E: Copy>(body: concurrent fn() -> R fails E) -> R {
  Desk.clear()
  cores.with_threads(Threads, body, _ => run_next_job())
}

pub type Width = Int where it > 0

// The blocks that are under way. They may finish in any order, but are given back in the first.
pub type Line {
  work: Work,
  most_working: Width,
  most_unwritten: Width,
  started: Size = 0,
  working: Size = 0,
  written: Size = 0,
  has_failed: Bool = false,
  early: List<Outcome> = [],
  spare_inputs: List<List<u8>> = [],
  spare_outputs: List<List<u8>> = [],
}

// Packed blocks are small, so a few may wait for a slower one. Unpacked ones are large.
pub fn Line.new(work: Work, width: Width) -> Line {
  Line {
    work,
    most_working: width,
    most_unwritten: if work is :unpack { width } else { width + 2 },
  }
}

// A list to read a block into. What's in it means nothing, but saves filling it with zeros first.
pub fn Line.spare(edit self) -> List<u8> { @spare_inputs.pop() else [] }

pub fn Line.start(edit self, position: Size, take input: List<u8>) {
  spare = @spare_outputs.pop() else []
  Desk.post(Job { number: @started, work: @work, position, input, spare })
  (@started, @working) = (@started + 1, @working + 1)

  // Without a thread, it's only slower.
  if not Threads.start(()) { run_next_job() }
}

// Passes finished blocks to `write`, until there's room to start another.
pub fn Line.make_room<E>(edit self, write: fn(edit Finished) fails E) {
  while @working >= @most_working or @started - @written >= @most_unwritten { @step(write) }
}

// Passes all the rest to `write`, unless that has already failed.
pub fn Line.finish<E>(edit self, write: fn(edit Finished) fails E) {
  while not @has_failed and @written < @started { @step(write) }
}

// Writes the next block if it's ready, and otherwise waits for any to finish.
fn Line.step<E>(edit self, write: fn(edit Finished) fails E) {
  if @early.find_where(outcome => outcome.number == @written) is some(at) {
    var outcome = @early.swap_remove(at)
    write(edit outcome.output) catch e {
      @has_failed = true
      fail e
    }

    @written += 1
    @spare_outputs.push(take outcome.output.bytes)
    return
  }

  :ok((outcome, input)) = tasks.uncanceled(
    forever,
    () => job_finished.wait_for_item(() => Desk.next_finished()),
  ) else panic("nothing ends the wait")
  @working -= 1
  @early.push(outcome)
  @spare_inputs.push(input)
}
