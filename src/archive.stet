// A packed file: the letters MWP, a version byte, the blocks in order, and a last block that's
// empty.
//
// Both directions stream, with `width` blocks being worked on at once, and have to be called inside
// `crew.with_threads`. Their `read` adds as many bytes to a list as it's asked for, and fewer only
// at the end of the input.
import ./block
import ./coder { Tally }
import ./crew { Line, Width }
import ./layout { Layout }

const magic = "MWP"
const version = 1

// A position is that of a block in the packed file.
pub type Damage = not_packed | unknown_version(u8) | cut_short(Size) | bad_block(Size) | extra_bytes

Damage is Shown {
  fn text(self) -> LogLine {
    match self {
      :not_packed => "it isn't a packed recording"
      :unknown_version(found) =>
        "it's in version {found} of the format, and only {version} is known"
      :cut_short(position) => "it's cut short, in the block at byte {position}"
      :bad_block(position) => "the block at byte {position} is damaged"
      :extra_bytes => "there's more data after the end of the recording"
    }
  }
}

pub type BlockFrames = Int where 1 <= it <= block.most_frames

// The recording's first `preamble` bytes aren't samples, so the frames are counted from there.
pub fn pack<E>(
  layout: Layout,
  preamble: Size,
  width: Width,
  block_frames: BlockFrames,
  read: fn(Size, edit List<u8>) fails E,
  write: fn([u8]) fails E,
) {
  write(magic)
  write([version])

  block_size = block_frames * layout.frame_size()
  var line = Line(:pack(layout), width), offset: Size = 0, has_ended = false
  while not has_ended {
    wanted = if offset < preamble { min(preamble - offset, block_size) } else { block_size }
    line.make_room((_, packed) => write(bytes_of(packed)))
    var frames = line.spare()
    read(wanted, edit frames)
    has_ended = frames.size < wanted

    // A recorder that's stopped may leave part of a frame, as may a preamble. That gets a block of
    // its own.
    partial = frames.split_off(frames.size - frames.size % layout.frame_size())
    for bytes in take [frames, partial] {
      if bytes.is_empty() { continue }
      position = offset
      offset += bytes.size
      line.start(position, bytes)
    }
  }

  line.finish((_, packed) => write(bytes_of(packed)))
  write(block.last(offset))
}

fn bytes_of(packed: block.Unpacked?) -> [u8] { packed?.contents else panic("packing can't fail") }

pub data Summary { recording_size: Size = 0, packed_size: Size = 0, tally: Tally = Tally {} }

pub fn Summary.report(self) -> Text {
  var report =
    "intact: {@recording_size.with_commas()} bytes packed into {@packed_size.with_commas()}\n"
  if @tally.samples == 0 { return report }

  bits = F64(8 * @packed_size) / F64(@tally.samples)
  report.add("{@tally.samples.with_commas()} samples coded, at {bits.to_fixed(2)} bits each\n")
  report.add("cycles from the previous cycle: {@tally.previous.with_commas()}\n")
  report.add("cycles from a library shape: {@tally.shape.with_commas()}\n")
  report.add("cycles from a neighboring phase: {@tally.neighbor.with_commas()}\n")
  report
}

// If the file is damaged, everything up to the first bad block is written before this fails.
pub fn unpack<E>(
  width: Width,
  read: fn(Size, edit List<u8>) fails E,
  write: fn([u8]) fails E,
) -> Summary {
  var start = List<u8>()
  read(magic.size + 1, edit start)
  some([found]) = start.strip_prefix(magic) else fail Damage.not_packed
  if found != version { fail Damage.unknown_version(found) }

  var summary = Summary { packed_size: start.size }, line = Line(:unpack, width)
  loop {
    line.make_room((position, unpacked) => write_block(position, unpacked, edit summary, write))
    stop = start_block(edit summary, edit line, read) else continue
    line.finish((position, unpacked) => write_block(position, unpacked, edit summary, write))
    if stop is :damaged(damage) { fail damage }

    var extra = List<u8>()
    read(1, edit extra)
    if not extra.is_empty() { fail Damage.extra_bytes }
    return summary
  }
}

fn write_block<E>(
  position: Size,
  unpacked: block.Unpacked?,
  edit summary: Summary,
  write: fn([u8]) fails E,
) {
  sound = unpacked else fail Damage.bad_block(position)
  write(sound.contents)
  summary.tally.add(sound.tally)
}

type Stop = end | damaged(Damage)

// Reads the next block and starts on it, and returns a reason if there are no more to read.
fn start_block<E>(
  edit summary: Summary,
  edit line: Line,
  read: fn(Size, edit List<u8>) fails E,
) -> Stop? {
  position = summary.packed_size
  var bytes = line.spare()
  read(block.header_size, edit bytes)
  if bytes.size < block.header_size { return :damaged(:cut_short(position)) }
  header = block.read_header(bytes) else return :damaged(:bad_block(position))

  // This catches a sound block in the wrong place.
  if header.offset != u64(summary.recording_size) { return :damaged(:bad_block(position)) }

  read(header.body_size, edit bytes)
  if bytes.size < block.header_size + header.body_size { return :damaged(:cut_short(position)) }

  summary.packed_size += bytes.size
  summary.recording_size += header.size
  line.start(position, bytes)
  if header.is_last() { :end } else { none }
}
