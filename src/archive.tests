import crc
import random
import system { FakeLog }
import ./demo { Demo }

// Time runs out halfway through some reads.
fn read_from(
  input: [u8],
  edit done: Size,
  edit bytes: List<u8>,
  kept: Size,
  count: Size,
  limit: Duration,
) -> Bool {
  is_late = limit < forever and done % 7 < 2
  bytes.truncate(kept)
  end = min(done + if is_late { count / 2 } else { count }, input.size)
  bytes.extend(input[done..end])
  done = end
  not is_late
}

fn packed(
  input: [u8],
  block_frames: BlockFrames,
  layout: Layout = Layout {},
  preamble: Size = 0,
) -> List<u8> {
  crew.with_threads(() => {
    var done: Size = 0, out = List<u8>()
    pack(
      layout,
      preamble,
      2,
      block_frames,
      (edit bytes, kept, count, limit) => read_from(
        input,
        edit done,
        edit bytes,
        kept,
        count,
        limit,
      ),
      bytes => out.extend(bytes),
    )

    out
  })
}

// What was written, and why it stopped if the file was damaged. Both ways of unpacking have to
// agree.
fn unpacked(input: [u8]) -> (List<u8>, Damage?) {
  var out = List<u8>(), found: Damage? = none
  unpack_file(
    3,
    (at, count) => copy input[at..].first_items(count),
    bytes => out.extend(bytes),
  ) catch damage {
    found = damage
  }

  expect (out, found) == streamed(input)
  (out, found)
}

fn streamed(input: [u8]) -> (List<u8>, Damage?) {
  crew.with_threads(() => {
    var done: Size = 0, out = List<u8>(), found: Damage? = none
    _ = unpack(
      3,
      (edit bytes, kept, count, limit) => read_from(
        input,
        edit done,
        edit bytes,
        kept,
        count,
        limit,
      ),
      bytes => out.extend(bytes),
    ) catch damage {
      found = damage
    }

    (out, found)
  })
}

const recording = Demo { rate: 800 }.frames(0, 100)

const file = concat([
  "MWP",
  [1],
  block_at(0, 480),
  block_at(480, 960),
  block_at(960, 1_200),
  block.last(1_200),
])

fn block_at(start: Size, end: Size) -> List<u8> {
  with Log = FakeLog.new() { block.pack(Layout {}, start, recording[start..end]) }
}

test "a file is its blocks in order, however the threads take turns" {
  simulate(() => {
    expect packed(recording, 40) == file
    expect unpacked(packed(recording, 7)) == (recording, none)
  })
}

// These blocks take so little work that many more orders get tried.
test "small blocks keep their order too" {
  simulate(() => {
    expect streamed(packed("abcdefghijklmnopqrstuvwxyz", 1))
      == ("abcdefghijklmnopqrstuvwxyz".bytes, none)
  })
}

// Where the block with this index starts in `file`.
fn block_start(index: Size) -> Size {
  var start: Size = 4
  for _ in 0..index { start += block.header_size + file.load_le32(start + 13) }
  start
}

test "any bytes come back, however they're split into blocks" (
  bytes: List<u8>,
  block_frames: BlockFrames,
  layout: Layout,
  preamble: Size,
) {
  expect unpacked(packed(bytes, block_frames, layout, preamble)) == (bytes, none)
  expect Log.line never called
}

test "a recording may end at a block's edge, or in the middle of a frame" {
  bytes = recording[..each(0, 1, 479, 480, 481, 960, 961, 1199)]
  expect unpacked(packed(bytes, 40)) == (copy bytes, none)
}

test "the frames after a preamble are coded as if it weren't there" {
  preamble = List.filled(each(1, 44, 1_000), u8('h'))
  whole = packed(preamble + recording, 40, preamble: preamble.size)
  expect unpacked(whole) == (preamble + recording, none)
  expect whole.contains(file[block_start(0) + block.header_size..block_start(1)])
}

test "a file that's cut short anywhere is refused" {
  for size in 0..4 { expect unpacked(file[..size]) == ([], :not_packed) }
  for size in 4..file.size {
    (out, damage) = unpacked(file[..size])
    expect damage is some(:cut_short(_)) and recording.starts_with(out)
  }
}

test "a change to any byte is refused, and nothing wrong is written first" {
  for at in 0..file.size {
    var damaged = copy file
    damaged[at] ^= u8(1) << (at % 8)
    (out, damage) = unpacked(damaged)
    expect damage is not none and recording.starts_with(out)
  }
}

test "the blocks before a damaged one are written" {
  var damaged = copy file
  damaged[block_start(2) + 30] ^= 1
  expect unpacked(damaged) == (copy recording[..960], :bad_block(block_start(2)))
  expect unpacked(file[..block_start(2)]) == (copy recording[..960], :cut_short(block_start(2)))
}

data Unreadable {}

// What's written if the input can't be read after its first `readable` bytes.
fn written_before_failure(packs: Bool, input: [u8], readable: Size) -> List<u8> {
  crew.with_threads(() => {
    var done: Size = 0, out = List<u8>(), has_failed = false
    {
      if packs {
        pack(
          Layout {},
          0,
          3,
          40,
          (edit bytes, kept, count, limit) => {
            if done + count > readable { fail Unreadable {} }
            read_from(input, edit done, edit bytes, kept, count, limit)
          },
          bytes => out.extend(bytes),
        )
      } else {
        _ = unpack(
          3,
          (edit bytes, kept, count, limit) => {
            if done + count > readable { fail Unreadable {} }
            read_from(input, edit done, edit bytes, kept, count, limit)
          },
          bytes => out.extend(bytes),
        )
      }
    } catch Unreadable(_) {
      has_failed = true
    }

    expect has_failed
    out
  })
}

test "wherever a read fails, the blocks before it are written" {
  (whole_blocks, more) = (each(0..3), each(0, 1, 30))
  (packed_size, size) = (block_start(whole_blocks), 480 * whole_blocks)
  expect written_before_failure(true, recording, size + more) == file[..packed_size]
  expect written_before_failure(false, file, packed_size + more) == recording[..size]
}

test "blocks that are lost, repeated or swapped are refused" {
  (a, b, c, last) = (block_start(0), block_start(1), block_start(2), block_start(3))
  expect unpacked(file[..b] + file[c..]).1 == :bad_block(b)
  expect unpacked(file[..c] + file[last..]).1 == :bad_block(c)
  expect unpacked(file[..b] + file[a..]).1 == :bad_block(b)
  expect unpacked(file[..a] + file[b..c] + file[a..b] + file[c..]).1 == :bad_block(a)
}

// The report's line on the samples that were coded.
fn cost_of(input: [u8]) -> Text {
  summary = crew.with_threads(() => {
    var done: Size = 0
    unpack(
      3,
      (edit bytes, kept, count, limit) => read_from(
        input,
        edit done,
        edit bytes,
        kept,
        count,
        limit,
      ),
      _ => {},
    )
  })

  copy summary.report().lines()[1]
}

test "coded samples are said to take their own blocks' bits, whatever is stored around them" (
  before: u8,
  after: u8,
) {
  var rng = random.new(1)
  (header, ending) = (rng.bytes(8 * Int(before)), rng.bytes(Int(after)))
  whole = packed(concat([header, recording[..960], ending]), 40, preamble: header.size)
  bits = F64(8 * (block_start(2) - block_start(0))) / 480.0
  expect cost_of(whole) == "480 samples coded, at {bits.to_fixed(2)} bits each"
}

test "other files are refused" {
  expect unpacked(recording).1 == :not_packed
  expect unpacked(concat(["MWP", [2]])).1 == :unknown_version(2)
  expect unpacked(file + file).1 == :extra_bytes
}

// A round trip can't notice a change that both ends share, but the files already packed would. This
// one has five switching loads on a 60 Hz supply, and fills and replaces library shapes.
const version1: [u8] = embed "../test/version1.mwp"

test "a file from the first release still unpacks" {
  (out, damage) = unpacked(version1)
  expect damage is none
  expect out.size == 36_000 and crc.crc32(0, out) == 0x93dd_48b2
}
