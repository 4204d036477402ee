import random
import ./demo { Demo }
import ./library
import ./plain

fn with_tally(coded: [u8], size: Size) -> (List<u8>, Tally) {
  var frames = List<u8>()
  tally = decode(coded, size, edit frames)
  (frames, tally)
}

// Returns how many bits each sample took.
fn round_trip(layout: Layout, frames: [u8]) -> F64 {
  coded = encode(layout, frames)
  (found, tally) = with_tally(coded, frames.size)
  expect found == frames
  expect plain.decode(coded, frames.size) == found
  F64(8 * coded.size) / F64(max(tally.samples, 1))
}

// When each of the demo's disturbances starts, in hundredths of a second.
table Event | time: Int {
  spike     | 300
  dip       | 700
  recovery  | 725
  outage    | 1500
  restored  | 1620
}

test "every sample is exact through spikes, dips and outages" {
  demo = Demo { layout: Layout { bits: each(16, 24, 32) }, rate: 1_600 }
  frames = demo.frames(16 * each(Event.all).time - 150, 300)
  expect round_trip(demo.layout, frames) < F64(demo.layout.bits)
}

test "any frames are exact" (layout: Layout, pattern: List<u8>, repeats: u8) {
  var frames = List<u8>()
  for _ in 0..repeats { frames.extend(pattern) }
  _ = round_trip(layout, frames[..frames.size - frames.size % layout.frame_size()])
}

test "a full-scale square wave, with noise that clips, is exact" {
  layout = Layout { bits: each(16, 24, 32), order: :paired }
  period = each(11, 12, 13, 40)
  top = i32((1 << (layout.bits - 1)) - 1)
  var rng = random.new(period), frames = List.filled(200 * layout.frame_size(), u8(0))
  for channel in 0..6 {
    samples = List.filled_by(200, i => {
      if (i % period < period / 2) != rng.chance(0.01) { top } else { -top - 1 }
    })

    layout.store(edit frames, channel, 0, samples)
  }

  _ = round_trip(layout, frames)
}

test "the longest cycle's length can be written" {
  frames =
    List.filled_by(12 * 70_000, i => if i / (12 * 16_384) % 2 == 0 { u8(0x80) } else { 0x7f })
  length = tracker.track(Layout {}, frames).lengths[0]
  expect length == (1 << 31) - 1

  var state = State.new(format_for(Layout {}, frames[..12], false)), out = Writer.new()
  var scratch = Scratch {}
  state.encode_cycle(length, frames[..12], edit scratch, edit out)
}

// The demo's noise alone takes 2.8 bits.
test "switching loads take little more than their noise, and silence takes almost nothing" {
  expect round_trip(Layout {}, Demo { rate: 6_400 }.frames(0, 6_400)) < 3.7
  expect round_trip(Layout {}, List.filled(12 * 2_000, 0)) < 0.06
}

test "low bits that the converter never sets cost nothing" {
  narrow = Demo { rate: 1_600 }.frames(0, 200)
  wide = narrow.chunks(2).list().flat_map(sample => [0, 0, sample[0], sample[1]])
  expect round_trip(Layout { bits: 32 }, wide) == round_trip(Layout {}, narrow)
}

// At this rate, harmonics fold over and change from cycle to cycle, so shapes are often replaced.
test "both ends have the same libraries after every cycle" {
  frames = Demo { rate: 800 }.frames(11_600, 1_600)
  lengths = tracker.track(Layout {}, frames).lengths
  format = format_for(Layout {}, frames, false)
  var packer = State.new(format), unpacker = State.new(format)
  var packing = Scratch {}, unpacking = Scratch {}, tally = Tally {}, replacements = 0
  for length in lengths {
    was_full = packer.model.shape_count(3) == library.capacity
    before = tally
    var out = Writer.new()
    packer.encode_cycle(length, frames, edit packing, edit out)
    bytes = out.finish()
    var input = Reader { bytes }
    _ = unpacker.decode_cycle(edit input, frames.size / 12, edit unpacking, edit tally)
    expect unpacker == packer
    if was_full and tally.shape == before.shape { replacements += 1 }
  }

  expect replacements > 0
  expect tally.previous > 0 and tally.shape > 0 and tally.neighbor > 0
}

// A checksum would turn these away first, but whoever made a file can make its checksum too.
test "damaged bits give the plain decoder's failure or frames, and never a panic" (
  position: u16,
  junk: List<u8>,
) {
  var coded = copy sample_coded
  for i, byte in junk { coded[(Int(position) + i) % coded.size] = byte }
  expect decoded(coded, sample_frames.size) == plain.decode(coded, sample_frames.size)
}

const sample_frames = Demo { rate: 800 }.frames(0, 60)
const sample_coded = encode(Layout {}, sample_frames)

test "bits that are missing or left over are refused" {
  for size in 0..sample_coded.size {
    expect with_tally(sample_coded[..size], sample_frames.size) fails _
  }

  expect with_tally(sample_coded + [0], sample_frames.size) fails Malformed {}
  expect with_tally(sample_coded, sample_frames.size + 1) fails Malformed {}
}

// Flipped bits seldom get past the next header, so this writes well-formed cycles that the packer
// would never choose: any lengths, sources, adjustments and errors.
test "any well-formed cycles decode as they do in the plain decoder" (
  format: Format,
  steps: List<(u8, plan.Header, u32)>,
  has_longest: Bool,
) {
  var out = Writer.new(), state = State.new(format), rng = random.new(1)
  format.write(edit out)
  for i, (extra, header, largest) in steps.first_items(12) {
    samples = if has_longest and i == 1 {
      cycle.longest - 1
    } else {
      cycle.shortest + Int(extra) / 8
    }

    length = samples * cycle.ticks_per_sample + 257 * Int(extra)
    numbers.write_signed(edit out, i32(length - state.last_length()))
    next = if state.last is some(last) { last.next(length) } else { Cycle { start: 0, length } }
    state.last = next

    // Only the first shape is sure to be there, and only after the first cycle.
    source: Source = match header.source {
      :shape(_) => if i == 0 { :previous } else { :shape(0) }
      else => header.source
    }

    errors = List.filled_by(next.sample_count(), _ => u32(rng.below(Int(largest) + 1)))
    levels =
      errors.chunks(32).map(group => i32(max((group.sum(error => Int(error)) / 64).bit_width(), 1)))
    for edit level in state.levels {
      plan.Header { ..header, source }.write(edit out)
      rice.write(edit out, errors, levels, edit level)
    }
  }

  coded = out.finish()
  (frames, tally) = with_tally(coded, state.frames_done() * format.layout.frame_size())
  expect plain.decode(coded, frames.size) == frames
  expect tally.samples == 6 * state.frames_done()
}
