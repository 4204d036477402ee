// A packed file: the letters MWP, a version byte, the settings, the blocks in order, and a last
// block that's empty. Each block has a label in front of it. Versions 1 and 2, which are still
// read, have no settings or labels.
//
// A block's link is a CRC-64 of the file so far, up to the block's own end and without the labels
// and links (see `block.link_after`). So a block only fits after the very blocks that it was packed
// after. In version 1, the link is just where the contents start in the recording.
//
// Both directions stream, with `width` blocks being worked on at once. `pack` and `unpack` have to
// be called inside `crew.with_threads`.
import crc
import io
import parallel
import ./block
import ./coder { Tally }
import ./crew { Finished, Line, Width }
import ./label { Labeler }
import ./settings { Settings }

const magic = "MWP"
const version = 3

// A position is that of a block in the packed file.
pub type Damage =
  | not_packed
  | no_start
  | unknown_version(u8)
  | bad_start
  | cut_short(Size)
  | bad_block(Size)
  | extra_bytes

Damage is Shown {
  fn text(self) -> LogLine {
    match self {
      :not_packed => "it isn't a packed recording"
      :no_start => "it isn't a packed recording, or it's cut short before its first block"
      :unknown_version(found) =>
        "it's in version {found} of the format, and only 1 to {version} are known"
      :bad_start => "its start is damaged"
      :cut_short(position) => "it's cut short, in the block at byte {position}"
      :bad_block(position) => "the block at byte {position} is damaged"
      :extra_bytes => "there's more data after the end of the recording"
    }
  }
}

// How a read ended. Unless it's `full`, the list has whatever had arrived by then.
pub type Arrival =
  | full     // all that was asked for is there
  | ended    // the input has no more
  | late     // the wait ran out, and more may come
  | stopped  // the run has to stop, though the input may have more

// An input that's read in order.
pub trait Feed {
  // Keeps the list's first `kept` bytes, and reads after those until it has `size`.
  fill(edit self, edit bytes: List<u8>, kept: Size, size: Size, wait: Duration) -> Arrival
    fails io.Error
}

pub type BlockFrames = Int where 1 <= it <= block.most_frames

// Returns how many bytes it packed. If it's stopped, that's all that were read, and the file gets
// no last block.
pub fn pack<E>(
  given: Settings,
  width: Width,
  block_frames: BlockFrames,
  edit feed: any Feed,
  write: fn([u8]) fails E,
) -> Size {
  start = concat([magic, [version], given.bytes()])
  write(start)

  Settings { layout, header_bytes, .. } = given
  block_size = block_frames * layout.frame_size()
  var line = Line(:pack(layout), width), offset: Size = 0
  var chain = Chain(given, start), arrival: Arrival = :full
  while arrival is :full {
    wanted = if offset < header_bytes { min(header_bytes - offset, block_size) } else { block_size }
    line.make_room((edit packed) => chain.add(edit packed.bytes, write))
    var frames = line.spare()
    arrival = read_more(edit feed, edit frames, 0, wanted, () => {
      line.finish((edit packed) => chain.add(edit packed.bytes, write))
    })

    // A recorder that's stopped may leave part of a frame, as may the header bytes. That gets a
    // block of its own.
    partial = frames.split_off(frames.size - frames.size % layout.frame_size())
    for bytes in take [frames, partial] {
      if bytes.is_empty() { continue }
      position = offset
      offset += bytes.size
      line.start(position, bytes)
    }
  }

  line.finish((edit packed) => chain.add(edit packed.bytes, write))
  if arrival is :ended {
    var last = block.last()
    chain.add(edit last, write)
  }

  offset
}

// Blocks are packed in any order, so each is only linked and labeled when its turn comes.
type Chain { link: u64, labeler: Labeler }

fn Chain.new(given: Settings, start: [u8]) -> Chain {
  link = crc.crc64(0, start)
  Chain { link, labeler: Labeler(given, link) }
}

fn Chain.add<E>(edit self, edit packed: [u8], write: fn([u8]) fails E) {
  @link = block.link_after(@link, packed)
  block.set_link(edit packed, @link)
  write(@labeler.label(packed))
  write(packed)
}

// Input that takes longer than this to arrive is live.
const patience = 100ms

// Fills the list, however long that takes. It calls `catch_up` before a long wait or a failure, so
// that the blocks that are under way never depend on more input arriving.
fn read_more<E>(
  edit feed: any Feed,
  edit bytes: List<u8>,
  kept: Size,
  size: Size,
  catch_up: fn() fails E,
) -> Arrival {
  arrival = feed.fill(edit bytes, kept, size, wait: patience) catch e {
    catch_up()
    fail e
  }

  if arrival is not :late { return arrival }
  catch_up()
  feed.fill(edit bytes, kept: bytes.size, size: size, wait: forever)
}

// Returns the next `count` bytes, or fewer if the input ends or the run is stopped.
fn next_bytes(edit feed: any Feed, count: Size) -> List<u8> {
  var bytes = List<u8>()
  _ = feed.fill(edit bytes, kept: 0, size: count, wait: forever)
  bytes
}

// `coded_size` is how much of the packed file is blocks that are coded, and not just stored.
pub data Summary {
  settings: Settings?,
  recording_size: Size,
  packed_size: Size,
  coded_size: Size,
  tally: Tally,
}

pub fn Summary.report(self) -> Text {
  var report =
    "intact: {@recording_size.with_commas()} bytes packed into {@packed_size.with_commas()}\n"
  if @tally.samples > 0 {
    bits = F64(8 * @coded_size) / F64(@tally.samples)
    report.add("{@tally.samples.with_commas()} samples coded, at {bits.to_fixed(2)} bits each\n")
    report.add("cycles from the previous cycle: {@tally.previous.with_commas()}\n")
    report.add("cycles from a library shape: {@tally.shape.with_commas()}\n")
    report.add("cycles from a neighboring phase: {@tally.neighbor.with_commas()}\n")
  }

  if @settings is some(given) { report.add(given.report()) }
  report
}

// If the file is damaged, everything up to the first bad block is written before this fails.
pub fn unpack<E>(width: Width, edit feed: any Feed, write: fn([u8]) fails E) -> Summary {
  start = read_start((_, count) => next_bytes(edit feed, count))
  var scan = Scan(start), line = Line(:unpack, width), tally = Tally {}
  while not scan.has_ended {
    line.make_room((edit unpacked) => write_block(unpacked, edit tally, write))
    var bytes = line.spare()
    position = scan.position
    _ = read_more(edit feed, edit bytes, 0, scan.head_size(), () => {
      write_rest(edit line, edit tally, write)
    })

    scan.take_block(edit bytes, (edit whole, _, size) => {
      _ = read_more(edit feed, edit whole, block.header_size, size, () => {
        write_rest(edit line, edit tally, write)
      })
    }) catch Damage(damage) {
      write_rest(edit line, edit tally, write)
      fail damage
    }

    line.start(position, bytes)
  }

  write_rest(edit line, edit tally, write)
  if not next_bytes(edit feed, 1).is_empty() { fail Damage.extra_bytes }
  Summary {
    settings: start.settings,
    recording_size: scan.recording_size,
    packed_size: scan.position,
    coded_size: scan.coded_size,
    tally,
  }
}

// Does what `unpack` does, between files that never keep it waiting. `read_at` is given a position
// and a count. Neither it nor `write` can wait, so `pause` is called often, and at the end. That
// can, and may fail to stop the work.
//
// It needs no crew, and that's why it's quicker: while a crew's threads are alive, the runtime
// doesn't start the disk on a file until it has all been written.
pub fn unpack_file<E>(
  width: Width,
  read_at: nonblocking fn(Size, Size) -> List<u8> fails E,
  write: nonblocking fn([u8]) fails E,
  pause: fn() fails E,
) {
  var scan = Scan(read_start(read_at))
  while not scan.has_ended {
    unpack_some(edit scan, width, read_at, write)
    pause()
  }

  if not read_at(scan.position, 1).is_empty() { fail Damage.extra_bytes }
}

// How long it goes between pauses. The threads fall idle before each.
const stint = 100ms

fn unpack_some<E>(
  edit scan: Scan,
  width: Width,
  read_at: nonblocking fn(Size, Size) -> List<u8> fails E,
  write: nonblocking fn([u8]) fails E,
) {
  end = Clock.monotonic() + stint
  var slots = List<List<Finished>>()
  _ = parallel.run_ahead(
    next: (taken, _) => {
      if scan.has_ended or (taken > 0 and Clock.monotonic() >= end) {
        none
      } else {
        var position = scan.position, bytes = read_at(position, scan.head_size())
        scan.take_block(edit bytes, (edit whole, at, size) => { whole = read_at(at, size) })
        some(Piece { position, bytes: Frozen.of(bytes) })
      }
    },
    planner: (),
    plan: (planner, piece) => (planner, [piece]),
    edit slots,
    parallel.Limits { items: width + 2 },
    total: Tally {},
    add: (take tally, unpacked) => {
      write_block(unpacked, edit tally, write)
      tally
    },
  )
}

// A block, and where it starts in the packed file.
data Piece { position: Size, bytes: Frozen<List<u8>> }

Piece is parallel.Step {
  fn reads(self, _stage: Size, _slot: Size, _earlier: [Finished?]) -> Size? { none }

  fn writes(self, _slot: Size) -> Bool { false }

  fn run(
    take self,
    _stage: Size,
    take _work: ()?,
    take _inputs: List<Finished?>,
  ) -> (Finished, ()?) {
    (crew.unpack_block(@position, @bytes), none)
  }
}

fn write_block<E>(unpacked: Finished, edit tally: Tally, write: fn([u8]) fails E) {
  if unpacked.is_damaged { fail Damage.bad_block(unpacked.position) }
  write(unpacked.bytes)
  tally.add(unpacked.tally)
}

fn write_rest<E>(edit line: Line, edit tally: Tally, write: fn([u8]) fails E) {
  line.finish((edit unpacked) => write_block(unpacked, edit tally, write))
}

// What comes before a file's first block.
pub data Start { version: u8, settings: Settings?, bytes: List<u8> }

// It reads in order, so `read_at` may be a stream's.
pub fn read_start<E>(read_at: fn(Size, Size) -> List<u8> fails E) -> Start {
  bytes = read_at(0, magic.size + 1)

  // That's all there is of a live recording that began on a full disk.
  if magic.starts_with(bytes) { fail Damage.no_start }
  some([found]) = bytes.strip_prefix(magic) else fail Damage.not_packed
  if not (1 <= found <= version) { fail Damage.unknown_version(found) }
  if found < 3 { return Start { version: found, settings: none, bytes } }

  rest = read_at(bytes.size, settings.size)
  if rest.size < settings.size { fail Damage.no_start }
  given = settings.parse(rest) else fail Damage.bad_start
  Start { version: found, settings: given, bytes: bytes + rest }
}

// How far a packed file has been read, and how much of the recording its blocks so far hold.
type Scan {
  version: u8,
  link: u64,
  labeler: Labeler?,
  position: Size,
  recording_size: Size = 0,
  coded_size: Size = 0,
  has_ended: Bool = false,
}

fn Scan.new(start: Start) -> Scan {
  link = crc.crc64(0, start.bytes)
  labeler = start.settings.map(given => Labeler(given, link))
  Scan { version: start.version, link, labeler, position: start.bytes.size }
}

// How many bytes come before a block's body.
fn Scan.head_size(self) -> Size {
  if @labeler is none { block.header_size } else { label.head_size }
}

// Moves past the block whose label and header are in `bytes`. `fetch` is given the header, and the
// block's position and size without the label. It leaves as much of that as it can read.
fn Scan.take_block<E>(
  edit self,
  edit bytes: List<u8>,
  fetch: fn(edit List<u8>, Size, Size) fails E | Damage,
) {
  if bytes.size < @head_size() { fail Damage.cut_short(@position) }
  labeled = copy bytes[..@head_size() - block.header_size]
  bytes.remove_range(0, labeled.size)
  header = block.read_header(bytes) else fail Damage.bad_block(@position)
  size = block.header_size + header.body_size
  fetch(edit bytes, @position + labeled.size, size)
  if bytes.size < size { fail Damage.cut_short(@position) }

  // This catches a sound block in the wrong place, or from another file.
  @link = if @version == 1 { u64(@recording_size) } else { block.link_after(@link, bytes) }
  if header.link != @link { fail Damage.bad_block(@position) }
  if edit @labeler is some(labeler) and labeler.label(bytes) != labeled {
    fail Damage.bad_block(@position)
  }

  @position += labeled.size + size
  @recording_size += header.size
  if header.is_coded() { @coded_size += labeled.size + size }
  @has_ended = header.is_last()
}
