// A packed file: the letters MWP, a version byte, the blocks in order, and a last block that's
// empty.
//
// Both directions stream. They take a batch of blocks at a time, and work on it with all cores.
// Their `read` returns as many bytes as it's asked for, and fewer only at the end of the input.
import parallel
import ./block
import ./coder { Tally }
import ./layout { Layout }

const magic = "MWP"
const version = 1

// A position is that of a block in the packed file.
pub type Damage = not_packed | unknown_version(u8) | cut_short(Size) | bad_block(Size) | extra_bytes

Damage is Shown {
  fn text(self) -> LogLine {
    match self {
      :not_packed => "it isn't a packed recording"
      :unknown_version(found) =>
        "it's in version {found} of the format, and only {version} is known"
      :cut_short(position) => "it's cut short, in the block at byte {position}"
      :bad_block(position) => "the block at byte {position} is damaged"
      :extra_bytes => "there's more data after the end of the recording"
    }
  }
}

pub type BatchSize = Int where it > 0
pub type BlockFrames = Int where 1 <= it <= block.most_frames

// A block and where it starts: in the recording for packing, and in the packed file for unpacking.
data Piece { position: Size, bytes: List<u8> }

// The recording's first `preamble` bytes aren't samples, so the frames are counted from there.
pub fn pack<E>(
  layout: Layout,
  preamble: Size,
  batch_size: BatchSize,
  block_frames: BlockFrames,
  read: fn(Size) -> List<u8> fails E,
  write: fn([u8]) fails E,
) {
  write(magic)
  write([version])

  block_size = block_frames * layout.frame_size()
  var offset: Size = 0, has_ended = false
  while not has_ended {
    var batch = List<Piece>()
    while batch.size < batch_size and not has_ended {
      wanted = if offset < preamble { min(preamble - offset, block_size) } else { block_size }
      var frames = read(wanted)
      has_ended = frames.size < wanted

      // A recorder that's stopped may leave part of a frame, as may a preamble. That gets a block
      // of its own.
      partial = frames.split_off(frames.size - frames.size % layout.frame_size())
      for bytes in take [frames, partial] {
        if bytes.is_empty() { continue }
        position = offset
        offset += bytes.size
        batch.push(Piece { position, bytes })
      }
    }

    for bytes in parallel.map(batch, piece => block.pack(layout, piece.position, piece.bytes)) {
      write(bytes)
    }
  }

  write(block.last(offset))
}

pub data Summary { recording_size: Size = 0, packed_size: Size = 0, tally: Tally = Tally {} }

pub fn Summary.report(self) -> Text {
  var report =
    "intact: {@recording_size.with_commas()} bytes packed into {@packed_size.with_commas()}\n"
  if @tally.samples == 0 { return report }

  bits = F64(8 * @packed_size) / F64(@tally.samples)
  report.add("{@tally.samples.with_commas()} samples coded, at {bits.to_fixed(2)} bits each\n")
  report.add("cycles from the previous cycle: {@tally.previous.with_commas()}\n")
  report.add("cycles from a library shape: {@tally.shape.with_commas()}\n")
  report.add("cycles from a neighboring phase: {@tally.neighbor.with_commas()}\n")
  report
}

// If the file is damaged, everything up to the first bad block is written before this fails.
pub fn unpack<E>(
  batch_size: BatchSize,
  read: fn(Size) -> List<u8> fails E,
  write: fn([u8]) fails E,
) -> Summary {
  start = read(magic.size + 1)
  some([found]) = start.strip_prefix(magic) else fail Damage.not_packed
  if found != version { fail Damage.unknown_version(found) }

  var summary = Summary { packed_size: start.size }
  loop {
    var batch = List<Piece>(), stop: Stop? = none
    while batch.size < batch_size and stop is none {
      stop = read_block(edit summary, edit batch, read)
    }

    for i, result in parallel.map(batch, piece => block.unpack(piece.bytes)) {
      unpacked = result else fail Damage.bad_block(batch[i].position)
      write(unpacked.contents)
      summary.tally.add(unpacked.tally)
    }

    match stop {
      none => {}
      some(:damaged(damage)) => fail damage
      some(:end) => {
        if not read(1).is_empty() { fail Damage.extra_bytes }
        return summary
      }
    }
  }
}

type Stop = end | damaged(Damage)

// Adds the next block to the batch, and returns a reason if there are no more to read.
fn read_block<E>(
  edit summary: Summary,
  edit batch: List<Piece>,
  read: fn(Size) -> List<u8> fails E,
) -> Stop? {
  position = summary.packed_size
  var bytes = read(block.header_size)
  if bytes.size < block.header_size { return :damaged(:cut_short(position)) }
  header = block.read_header(bytes) else return :damaged(:bad_block(position))

  // This catches a sound block in the wrong place.
  if header.offset != u64(summary.recording_size) { return :damaged(:bad_block(position)) }

  body = read(header.body_size)
  if body.size < header.body_size { return :damaged(:cut_short(position)) }
  bytes.extend(body)

  summary.packed_size += bytes.size
  summary.recording_size += header.size
  batch.push(Piece { position, bytes })
  if header.is_last() { :end } else { none }
}
