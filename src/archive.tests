import crc
import random
import system { FakeLog }
import ./demo { Demo }
import ./label { head_size }
import ./layout { Layout }
import ./parts { FakeFeed, packed_parts, start_size }

fn packed(input: [u8], block_frames: BlockFrames, given: Settings = Settings {}) -> List<u8> {
  packed_parts(input, block_frames, given).join([])
}

// What was written, and why it stopped if the file was damaged. Both ways of unpacking have to
// agree.
fn unpacked(input: [u8]) -> (List<u8>, Damage?) {
  var out = List<u8>(), found: Damage? = none
  unpack_file(
    3,
    (at, count) => copy input[at..].first_items(count),
    bytes => out.extend(bytes),
    () => {},
  ) catch damage {
    found = damage
  }

  expect (out, found) == streamed(input)
  (out, found)
}

fn streamed(input: [u8]) -> (List<u8>, Damage?) {
  crew.with_threads(() => {
    var feed = FakeFeed { bytes: input }, out = List<u8>(), found: Damage? = none
    _ = unpack(3, edit feed, bytes => out.extend(bytes)) catch Damage(damage) { found = damage }

    (out, found)
  })
}

const recording = Demo { rate: 800 }.frames(0, 100)

const blocks = [block_at(0, 480), block_at(480, 960), block_at(960, 1_200), block.last()]
const file = file_of(3, blocks)

// Links and labels blocks of frames plainly, as that version of the format says.
fn file_of(format: u8, unlinked_blocks: [List<u8>]) -> List<u8> {
  var whole = concat(["MWP", [format]])
  if format == 3 { whole.extend(Settings {}.bytes()) }
  var covered = copy whole, offset: u64 = 0, first_link: u64? = none
  for unlinked in unlinked_blocks {
    var bytes = copy unlinked
    previous = crc.crc64(0, covered)
    covered.extend(concat([bytes[..1], bytes[9..21], bytes[25..]]))
    block.set_link(edit bytes, if format == 1 { offset } else { crc.crc64(0, covered) })
    first_link = first_link else crc.crc64(0, covered)
    if format == 3 {
      fields = concat([
        [0xb7, 'M', 'W', 0x9c],
        (offset / 12).le_bytes(),
        (bytes.load_le32(9) / 12).le_bytes(),
        (first_link else 0).le_bytes(),
        previous.le_bytes(),
      ])

      whole.extend(fields)
      whole.put_le32(crc.crc32c(0, concat([whole[4..18], fields, bytes[..25]])))
    }

    whole.extend(bytes)
    offset += bytes.load_le32(9)
  }

  whole
}

fn block_at(start: Size, end: Size) -> List<u8> {
  with Log = FakeLog.new() { block.pack(Layout {}, start, recording[start..end]) }
}

test "a file is its blocks in order, however the threads take turns" {
  simulate(() => {
    expect packed(recording, 40) == file
    expect unpacked(packed(recording, 7)) == (recording, none)
  })
}

// These blocks take so little work that many more orders get tried.
test "small blocks keep their order too" {
  simulate(() => {
    expect streamed(packed("abcdefghijklmnopqrstuvwxyz", 1))
      == ("abcdefghijklmnopqrstuvwxyz".bytes, none)
  })
}

// Where the block with this index starts.
fn block_start(index: Size, whole: [u8] = file) -> Size {
  parts_of(whole)[..index + 1].sum(part => part.size)
}

test "any bytes come back, however they're split into blocks" (
  bytes: List<u8>,
  block_frames: BlockFrames,
  layout: Layout,
  header_bytes: Size,
) {
  expect unpacked(packed(bytes, block_frames, Settings { layout, header_bytes })) == (bytes, none)
  expect Log.line never called
}

test "a recording may end at a block's edge, or in the middle of a frame" {
  bytes = recording[..each(0, 1, 479, 480, 481, 960, 961, 1199)]
  expect unpacked(packed(bytes, 40)) == (copy bytes, none)
}

test "the frames after the header bytes are coded as if those weren't there" {
  header = List.filled(each(1, 44, 1_000), u8('h'))
  whole = packed(header + recording, 40, Settings { header_bytes: header.size })
  expect unpacked(whole) == (header + recording, none)
  expect whole.contains(file[block_start(0) + head_size..block_start(1)])
}

test "a file that's cut short anywhere is refused" {
  for size in 0..start_size { expect unpacked(file[..size]) == ([], :no_start) }
  for size in start_size..file.size {
    (out, damage) = unpacked(file[..size])
    expect damage is some(:cut_short(_)) and recording.starts_with(out)
  }
}

test "a change to any byte is refused, and nothing wrong is written first" {
  whole = file_of(each(2, 3), blocks)
  expect unpacked(whole) == (recording, none)
  for at in 0..whole.size {
    var damaged = copy whole
    damaged[at] ^= u8(1) << (at % 8)
    (out, damage) = unpacked(damaged)
    expect damage is not none and recording.starts_with(out)
  }
}

test "the blocks before a damaged one are written" {
  var damaged = copy file
  damaged[block_start(2) + head_size + 5] ^= 1
  expect unpacked(damaged) == (copy recording[..960], :bad_block(block_start(2)))
  expect unpacked(file[..block_start(2)]) == (copy recording[..960], :cut_short(block_start(2)))
}

// What's written if the input can't be read after these bytes.
fn written_before_failure(packs: Bool, readable: [u8]) -> List<u8> {
  crew.with_threads(() => {
    var feed = FakeFeed { bytes: readable, finish: :breaks }, out = List<u8>(), has_failed = false
    {
      if packs {
        _ = pack(Settings {}, 3, 40, edit feed, bytes => out.extend(bytes))
      } else {
        _ = unpack(3, edit feed, bytes => out.extend(bytes))
      }
    } catch io.Error(_) {
      has_failed = true
    }

    expect has_failed
    out
  })
}

test "wherever a read fails, the blocks before it are written" {
  (whole_blocks, more) = (each(0..3), each(0, 1, 30, 66))
  (packed_size, size) = (block_start(whole_blocks), 480 * whole_blocks)
  expect written_before_failure(true, recording[..size + more]) == file[..packed_size]
  expect written_before_failure(false, file[..packed_size + more]) == recording[..size]
}

test "wherever packing is stopped, the file has every byte that was read, and no last block" {
  (size, header_bytes) = (each(0, 1, 12, 479, 480, 481, 700, 960, 1_200), each(0, 17))
  (kept, stopped) = crew.with_threads(() => {
    var feed = FakeFeed { bytes: recording[..size], finish: :is_stopped }, out = List<u8>()
    count_packed = pack(Settings { header_bytes }, 3, 40, edit feed, bytes => out.extend(bytes))
    (count_packed, out)
  })

  whole = packed(recording[..size], 40, Settings { header_bytes })
  expect kept == size and stopped == whole[..whole.size - head_size]
  expect unpacked(stopped) == (copy recording[..size], :cut_short(stopped.size))
}

test "blocks that are lost, repeated or swapped are refused" {
  whole = file_of(each(1, 2, 3), blocks)
  (a, b) = (block_start(0, whole), block_start(1, whole))
  (c, last) = (block_start(2, whole), block_start(3, whole))
  expect unpacked(whole[..b] + whole[c..]).1 == :bad_block(b)
  expect unpacked(whole[..c] + whole[last..]).1 == :bad_block(c)
  expect unpacked(whole[..b] + whole[a..]).1 == :bad_block(b)
  expect unpacked(whole[..a] + whole[b..c] + whole[a..b] + whole[c..]).1 == :bad_block(a)
}

// What a block of 40 frames may hold. There are few choices, so that recordings often share some.
type Stretch = mains | later_mains | noise | other_noise | part_frame

// Noise ends with its own CRC-32C, as a recorder's header might. So any has the same CRC-32C.
fn Stretch.bytes(self) -> List<u8> {
  var rng = random.new(Int(self))
  noise = rng.bytes(476)
  match self {
    :mains => copy recording[..480]
    :later_mains => copy recording[480..960]
    :noise | :other_noise => concat([noise, crc.crc32c(0, noise).le_bytes()])
    :part_frame => copy noise[..5]
  }
}

type Stretches = List<Stretch> where it.size <= 4

// A packed file's start, and then each of its blocks.
fn parts_of(whole: [u8]) -> List<List<u8>> {
  var start: Size = if whole[3] == 3 { start_size } else { 4 }
  var parts: List<List<u8>> = [copy whole[..start]]
  while start < whole.size {
    header = start + if whole[3] == 3 { label.size } else { 0 }
    end = header + block.header_size + whole.load_le32(header + 13)
    parts.push(copy whole[start..end])
    start = end
  }

  parts
}

// Whatever is written is the start of one recording, and is all of it unless the file is refused.
fn expect_one_of(recordings: [List<u8>], mixed: [u8]) {
  (out, damage) = unpacked(mixed)
  expect recordings.any(original => original.starts_with(out))
  expect damage is not none or recordings.has(out)
}

test "no choice of blocks from two files gives a recording that was never made" (
  first: Stretches,
  second: Stretches,
) {
  recordings = [first, second].map(stretches => stretches.flat_map(stretch => stretch.bytes()))
  files = recordings.map(original => parts_of(packed(original, 40)))
  count = max(files[0].size, files[1].size)
  for choice in 0..1 << count {
    var mixed = List<u8>()
    for at in 0..count {
      if files[(choice >> at) % 2].get(at) is some(part) { mixed.extend(part) }
    }

    expect_one_of(recordings, mixed)
  }
}

// The files differ at both ends, and are the same in between.
test "joining two files at any byte gives no recording that was never made" {
  (a, b) = each((Stretch.mains, Stretch.later_mains), (Stretch.noise, Stretch.other_noise))
  recordings = [a, b].map(end => concat([end.bytes(), recording[..480], end.bytes()]))
  (first, second) = (packed(recordings[0], 40), packed(recordings[1], 40))
  for at in 0..min(first.size, second.size) {
    expect_one_of(recordings, first[..at] + second[at..])
  }
}

test "joining an old file and a new one gives no recording that was never made" {
  recordings = [copy recording[..960], copy recording[240..]]
  files = [0, 1].map(at => parts_of(packed(recordings[at], 40)))
  older = parts_of(file_of(each(1, 2), files[0][1..].map(part => copy part[label.size..])))
  expect unpacked(older.join([])) == (recordings[0], none)
  for choice in 1..15 {
    mixed = List.filled_by(4, at => if (choice >> at) % 2 == 0 { older[at] } else { files[1][at] })
    expect_one_of(recordings, mixed.join([]))
  }
}

// The report's line on the samples that were coded.
fn cost_of(input: [u8]) -> Text {
  summary = crew.with_threads(() => {
    var feed = FakeFeed { bytes: input }
    unpack(3, edit feed, _ => {})
  })

  copy summary.report().lines()[1]
}

test "coded samples are said to take their own blocks' bits, whatever is stored around them" (
  before: u8,
  after: u8,
) {
  var rng = random.new(1)
  (header, ending) = (rng.bytes(8 * Int(before)), rng.bytes(Int(after)))
  whole =
    packed(concat([header, recording[..960], ending]), 40, Settings { header_bytes: header.size })
  bits = F64(8 * (block_start(2) - block_start(0))) / 480.0
  expect cost_of(whole) == "480 samples coded, at {bits.to_fixed(2)} bits each"
}

test "other files are refused" {
  expect unpacked(recording).1 == :not_packed
  for format in [u8(0), 4] {
    expect unpacked(file_of(format, [])).1 == :unknown_version(format)
  }

  expect unpacked(file + file).1 == :extra_bytes
}

// A round trip can't notice a change that both ends share, but the files already packed would. This
// one has five switching loads on a 60 Hz supply, and fills and replaces library shapes.
const version1: [u8] = embed "../test/version1.mwp"

test "a file from the first release still unpacks" {
  (out, damage) = unpacked(version1)
  expect damage is none
  expect out.size == 36_000 and crc.crc32(0, out) == 0x93dd_48b2
}
