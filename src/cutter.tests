import sim
import ./demo { Demo }
import ./label { head_size }
import ./layout { Layout }
import ./parts { FakeFile, noise, packed_parts, start_size }
import ./settings { Settings }

type Outcome = done | refused(Refusal) | lost(Loss) | unreadable(Damage)

fn at_frame(frame: Int) -> Position { :frame(Nat.from_u64(u64(frame))) }

fn lost(frame: Int, cause: Cause, next: Int?) -> Outcome {
  :lost(Loss { frame: Nat.from_u64(u64(frame)), cause, next })
}

// What was written, and how it ended.
fn cut_from(file: [u8], from: Int, to: Int?) -> (List<u8>, Outcome) {
  var out = List<u8>(), outcome: Outcome = :done
  with Packed = FakeFile { bytes: file } {
    cut(at_frame(from), to.map(frame => at_frame(frame)), bytes => out.extend(bytes)) catch e {
      outcome = match e {
        Refusal(refusal) => :refused(refusal)
        Loss(loss) => :lost(loss)
        Damage(damage) => :unreadable(damage)
        else => panic("the stretch is in order, and the file can be read")
      }
    }
  }

  (out, outcome)
}

test "any stretch of any recording is cut exactly" (
  bytes: List<u8>,
  layout: Layout,
  header_bytes: u8,
  seed: u8,
) {
  input = noise(seed, 2 * Int(seed)) + bytes
  file = packed_parts(input, 1 + seed % 5, Settings { layout, header_bytes }).join([])
  (frames, size) = (input[min(Int(header_bytes), input.size)..], layout.frame_size())
  count = frames.size / size
  from = Sim.below(count + 1)
  to = from + Sim.below(count - from + 1)
  expect cut_from(file, from, to) == (copy frames[from * size..to * size], :done)
  expect cut_from(file, from, none) == (copy frames[from * size..count * size], :done)
  expect cut_from(file, from, count + 1) == ([], :refused(:beyond_end(count)))
  expect cut_from(file, count + 1, none) == ([], :refused(:beyond_end(count)))
}

test "coded blocks are cut too" {
  mains = Demo { rate: 800 }.frames(0, 100)
  file = packed_parts(mains, 40).join([])
  expect file.size < mains.size
  expect cut_from(file, 39, 81) == (copy mains[39 * 12..81 * 12], :done)
}

test "a file that's cut short anywhere gives its whole blocks, and no more" {
  input = noise(1, 6 * 12)
  parts = packed_parts(input, 2)
  file = parts.join([])
  for size in parts[0].size..file.size {
    whole = 2 * [2, 3, 4].count(count => parts[..count].join([]).size <= size)
    short = lost(whole, :cut_short, none)
    expect cut_from(file[..size], 0, whole) == (copy input[..12 * whole], :done)
    expect cut_from(file[..size], whole, whole) == ([], :done)
    expect cut_from(file[..size], 0, whole + 1) == (copy input[..12 * whole], short)
    expect cut_from(file[..size], 0, none) == (copy input[..12 * whole], short)
    expect cut_from(file[..size], whole + 1, whole + 1) == ([], lost(whole + 1, :cut_short, none))
  }
}

test "a loss gives the first lost frame, and the next that can be cut" {
  input = noise(1, 8 * 12)
  var parts = packed_parts(input, 2)
  parts[2][head_size + 9] ^= 1
  expect cut_from(parts.join([]), 1, 7) == (copy input[12..24], lost(2, :damaged, 4))
  expect cut_from(parts.join([]), 3, 4) == ([], lost(3, :damaged, 4))
  parts[4][5] ^= 1
  expect cut_from(parts.join([]), 4, none) == (copy input[48..72], lost(6, :damaged, none))
}

test "any change to the start is damage, even one that makes the file look older" {
  file = packed_parts(noise(1, 24), 2).join([])
  for bit in 0..8 * start_size {
    var damaged = copy file
    damaged[bit / 8] ^= u8(1) << (bit % 8)
    expect cut_from(damaged, 0, 1) is ([], :unreadable(_))
  }
}

type CountedFile { bytes: List<u8>, bytes_read: Size = 0 }

CountedFile is Packed {
  fn size(self) -> Size { @bytes.size }

  fn read(edit self, at: Size, count: Size) -> List<u8> {
    @bytes_read += count
    copy @bytes[min(at, @bytes.size)..].first_items(count)
  }
}

// A day has about as many blocks, and even its silent ones are 30 times as large.
test "a short stretch of a long file is cut by reading under 1% of it" {
  input = noise(1, 12 * 20 * 4_000)
  file = packed_parts(input, 20).join([])
  for from in [0, 19, 29_999, 40_001, 79_998] {
    var counted = CountedFile { bytes: file }, out = List<u8>()
    with Packed = edit counted {
      cut(at_frame(from), at_frame(from + 2), bytes => out.extend(bytes))
    }

    expect out == input[12 * from..12 * (from + 2)] and 100 * counted.bytes_read < file.size
  }
}

// Positions are taken modulo the file's size. A `copied` or `foreign` stretch is inserted, from the
// sound file or from another recording's.
type Mishap =
  | flipped(at: u16)
  | zeroed(at: u16, size: u8)
  | dropped(at: u16, size: u8)
  | inserted(at: u16, size: u8)
  | copied(at: u16, from: u16, size: u8)
  | foreign(at: u16, from: u16, size: u8)
  | truncated(at: u16)

type Mishaps = List<Mishap> where it.size <= 4

// Small numbers are the likeliest, so they're spread out.
fn place(number: u16, bytes: [u8]) -> Size { (131 * Int(number)) % (bytes.size + 1) }

fn Mishap.apply(self, bytes: [u8], own: [u8], other: [u8]) -> List<u8> {
  (number, removed, added): (u16, Size, List<u8>) = match self {
    :flipped(at) => (at, 1, bytes[place(at, bytes)..].first_items(1).map(byte => byte ^ 4))
    :zeroed(at, size) => (at, size, List.filled(size, u8(0)))
    :dropped(at, size) => (at, size, [])
    :inserted(at, size) => (at, 0, noise(at, size))
    :copied(at, from, size) => (at, 0, copy own[place(from, own)..].first_items(200 + Int(size)))
    :foreign(at, from, size) =>
      (at, 0, copy other[place(from, other)..].first_items(200 + Int(size)))
    :truncated(at) => (at, bytes.size, [])
  }

  start = place(number, bytes)
  concat([bytes[..start], added, bytes[min(start + removed, bytes.size)..]])
}

// It has a block of header bytes, six blocks of two frames, a partial frame's and the last.
data Sample { frames: List<u8>, parts: List<List<u8>> }

fn sample_of(frames: [u8]) -> Sample {
  input = concat(["RIFF.", frames, "end"])
  Sample { frames: copy frames, parts: packed_parts(input, 2, Settings { header_bytes: 5 }) }
}

fn Sample.first_block_in(self, file: [u8]) -> Int? {
  @parts[2..8].filter_map(part => file.find_bytes(part)).min()
}

// A plain model of a cut: a block is lost unless all of its bytes are still together.
fn Sample.expected(self, file: [u8], from: Int, to: Int?) -> (List<u8>, Outcome) {
  is_complete = file.contains(@parts[9])
  kept = List.filled_by(12, frame => frame).filter(frame => file.contains(@parts[2 + frame / 2]))
  if is_complete and (to else from) > 12 { return ([], :refused(:beyond_end(12))) }

  var frame = from, out = List<u8>()
  while to != frame and kept.has(frame) {
    out.extend(@frames[12 * frame..12 * (frame + 1)])
    frame += 1
  }

  written = if is_complete or file.contains(@parts[8]) { 12 } else { 1 + (kept.last() else -1) }
  is_done = if to is none { is_complete and frame == 12 } else { to == frame and frame <= written }
  next = kept.first_where(later => later > frame)
  cause: Cause = if next is none and not is_complete { :cut_short } else { :damaged }
  (out, if is_done { :done } else { lost(frame, cause, next) })
}

fn Sample.expect_every_cut(self, file: [u8]) {
  for from in 0..=13 {
    expect cut_from(file, from, none) == @expected(file, from, none)
    for to in from..=13 { expect cut_from(file, from, to) == @expected(file, from, to) }
  }
}

test "whatever happens after a file's start, every cut loses just the blocks that were touched" (
  mishaps: Mishaps,
) {
  (own, other) = (sample_of(noise(1, 144)), sample_of(noise(2, 144)))
  (own_blocks, other_blocks) = (own.parts[1..].join([]), other.parts[1..].join([]))
  var blocks = copy own_blocks
  for mishap in mishaps { blocks = mishap.apply(blocks, own_blocks, other_blocks) }
  file = own.parts[0] + blocks
  match (own.first_block_in(file), other.first_block_in(file)) {
    (some(first), some(second)) => (if first < second { own } else { other }).expect_every_cut(file)
    (some(_), none) => own.expect_every_cut(file)
    (none, some(_)) => other.expect_every_cut(file)
    (none, none) => expect cut_from(file, 0, none) is ([], :lost(Loss { next: none, .. }))
  }
}

test "any one block may be missing, repeated, moved or another recording's" {
  (own, other) = (sample_of(noise(1, 144)), sample_of(noise(2, 144)))
  (at, change) = (each(1..10), each(0..4))
  var parts = copy own.parts
  match change {
    0 => { _ = parts.remove(at) }
    1 => parts.insert(at, own.parts[at])
    2 => parts.swap(at, 10 - at)
    else => parts[at] = other.parts[at]
  }

  (if change == 3 and at == 2 { other } else { own }).expect_every_cut(parts.join([]))
}

test "recordings that begin with the same blocks are never joined" {
  shared = 24 * each(1, 2)
  samples = [1, 2].map(seed => sample_of(noise(0, shared) + noise(seed, 144 - shared)))
  for choice in 0..64 {
    parts = List.filled_by(10, at => samples[(choice >> min(max(at - 3, 0), 5)) % 2].parts[at])
    for from in 0..12 {
      (out, outcome) = cut_from(parts.join([]), from, none)
      expect samples.any(sample => sample.frames[12 * from..].starts_with(out))
      end = from + out.size / 12
      if end < 12 {
        expect outcome == lost(end, :other_recording, end)
      } else {
        // The last two bits choose the last frames, and the end.
        expect outcome == if choice / 16 is 0 | 3 { :done } else { lost(12, :damaged, none) }
      }
    }
  }
}

test "nor is the end of a shorter one taken for a stopped recording's" {
  frames = noise(1, 72)
  file = packed_parts(frames, 2)[..4].join([]) + packed_parts(frames[..24], 2)[2]
  for to in [some(7), none] {
    expect cut_from(file, 0, to) == (frames, lost(6, :cut_short, none))
  }
}

// Such bytes look like noise, so they're stored, labels and all.
test "the blocks of a packed file that was packed again aren't taken for the outer file's" {
  var input = noise(1, 24)
  for _ in 0..each(1, 2, 3) { input = packed_parts(input, 100).join([]) }
  input.extend(noise(2, 2_400 - input.size))
  var parts = packed_parts(input, 100)
  parts[1][0] ^= 1
  expect cut_from(parts.join([]), 0, 1) == ([], lost(0, :damaged, 100))
  expect cut_from(parts.join([]), 100, none) == (copy input[1_200..], :done)
}
