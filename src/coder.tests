import math { tau }
import random
import ./demo { Demo }
import ./library
import ./plain

fn with_tally(coded: [u8], size: Size) -> (List<u8>, Tally) {
  var frames = List<u8>()
  tally = decode(coded, size, edit frames)
  (frames, tally)
}

// Returns how many bits each sample took.
fn round_trip(layout: Layout, frames: [u8]) -> F64 {
  coded = encode(layout, frames)
  (found, tally) = with_tally(coded, frames.size)
  expect found == frames
  expect plain.decode(coded, frames.size) == found
  F64(8 * coded.size) / F64(max(tally.samples, 1))
}

// When each of the demo's disturbances starts, in hundredths of a second.
table Event | time: Int {
  spike     | 300
  dip       | 700
  recovery  | 725
  outage    | 1500
  restored  | 1620
}

test "every sample is exact through spikes, dips and outages" {
  demo = Demo { layout: Layout { bits: each(16, 24, 32) }, rate: 1_600 }
  frames = demo.frames(16 * each(Event.all).time - 150, 300)
  expect round_trip(demo.layout, frames) < F64(demo.layout.bits)
}

test "any frames are exact" (layout: Layout, pattern: List<u8>, repeats: u8) {
  var frames = List<u8>()
  for _ in 0..repeats { frames.extend(pattern) }
  _ = round_trip(layout, frames[..frames.size - frames.size % layout.frame_size()])
}

test "a full-scale square wave, with noise that clips, is exact" {
  layout = Layout { bits: each(16, 24, 32), order: :paired }
  period = each(11, 12, 13, 40)
  top = i32((1 << (layout.bits - 1)) - 1)
  var rng = random.new(period), frames = List.filled(200 * layout.frame_size(), u8(0))
  for channel in 0..6 {
    samples = List.filled_by(200, i => {
      if (i % period < period / 2) != rng.chance(0.01) { top } else { -top - 1 }
    })

    layout.store(edit frames, channel, 0, samples)
  }

  _ = round_trip(layout, frames)
}

test "the longest cycle's length can be written" {
  frames =
    List.filled_by(12 * 70_000, i => if i / (12 * 16_384) % 2 == 0 { u8(0x80) } else { 0x7f })
  length = tracker.track(Layout {}, frames).lengths[0]
  expect length == (1 << 31) - 1

  var state = State.new(format_for(Layout {}, frames[..12], false)), out = Writer.new()
  var scratch = Scratch {}
  state.encode_cycle(length, frames[..12], edit scratch, edit out)
}

// The demo's noise alone takes 2.8 bits.
test "switching loads take little more than their noise, and silence takes almost nothing" {
  expect round_trip(Layout {}, Demo { rate: 6_400 }.frames(0, 6_400)) < 3.7
  expect round_trip(Layout {}, List.filled(12 * 2_000, 0)) < 0.06
}

test "low bits that the converter never sets cost nothing" {
  narrow = Demo { rate: 1_600 }.frames(0, 200)
  wide = narrow.chunks(2).list().flat_map(sample => [0, 0, sample[0], sample[1]])
  expect round_trip(Layout { bits: 32 }, wide) == round_trip(Layout {}, narrow)
}

// Codes and decodes each cycle in turn, and compares all that the two ends then hold. Returns how
// the cycles were coded, and how many shapes were replaced, at the least.
fn keep_in_step(format: Format, frames: [u8], lengths: [Length]) -> (Tally, Int) {
  var packer = State.new(format), unpacker = State.new(format)
  var packing = Scratch {}, unpacking = Scratch {}, tally = Tally {}, replacements = 0
  for length in lengths {
    full = List
      .filled_by(channel_count, channel => packer.model.shape_count(channel))
      .count(shapes => shapes == library.capacity)
    before = tally
    var out = Writer.new()
    packer.encode_cycle(length, frames, edit packing, edit out)
    bytes = out.finish()
    var input = Reader { bytes }
    frame_count = frames.size / format.layout.frame_size()
    _ = unpacker.decode_cycle(edit input, frame_count, edit unpacking, edit tally)
    expect unpacker == packer
    replacements += max(full - (tally.shape - before.shape), 0)

    // What's left in the room after a cycle mustn't matter, so each cycle finds junk there.
    unpacking.errors.fill(0xdead_beef)
    unpacking.predicted.fill(i32.max_value())
    for slot in 0..channel_count { unpacking.columns.column(slot).fill(i32.min_value()) }
  }

  (tally, replacements)
}

// At this rate, harmonics fold over and change from cycle to cycle, so shapes are often replaced.
test "both ends have the same libraries after every cycle" {
  frames = Demo { rate: 800 }.frames(11_600, 1_600)
  lengths = tracker.track(Layout {}, frames).lengths
  (tally, replacements) = keep_in_step(format_for(Layout {}, frames, false), frames, lengths)
  expect replacements > 0
  expect tally.previous > 0 and tally.shape > 0 and tally.neighbor > 0
}

// Each channel switches among more loads than its library holds, with spikes, outages and junk.
// Cycles mostly keep their length, but may jump, and the last one may be cut short.
fn any_recording(layout: Layout, seed: u32) -> (List<u8>, List<Length>) {
  var rng = random.new(seed), frames = List<u8>(), lengths = List<Length>()
  var next = Cycle { start: 0, length: (12 + rng.below(40)) << 16 }, loads = [0; channel_count]
  unused = if rng.chance(0.3) { rng.below(layout.bits - 4) } else { 0 }
  peak = F64(1 << (layout.bits - unused - 2))
  for _ in 0..40 {
    count = next.sample_count()
    frames.grow_by(count * layout.frame_size(), 0)
    for channel, edit load in loads {
      if rng.chance(0.3) { load = rng.below(12) }
      var samples = List.filled_by(count, i => {
        angle = tau * F64(next.lead() + (i << 16)) / F64(next.length)
        wave = (angle * F64(1 + load % 4) + F64(load)).sin() + 0.001 * rng.normal()
        i32((peak * wave).to_int() else panic("it's within full scale"))
      })

      at = rng.below(count)
      match rng.below(20) {
        0 => samples[at] = i32.max_value()
        1 => samples[at..].fill(0)
        2 => samples.fill(0)
        3 => for edit sample in samples[at..] { sample = i32.wrap(rng.below(1 << 32)) }
        else => {}
      }

      layout.store(
        edit frames,
        channel,
        next.first_sample(),
        samples.map(sample => sample <<% unused),
      )
    }

    lengths.push(next.length)
    next = next.next(
      if rng.chance(0.05) { (12 << 16) + rng.below(70 << 16) } else { next.length + rng.below(999) }
    )
  }

  frames.truncate(frames.size - rng.below(12) * layout.frame_size())
  (frames, lengths)
}

test "both ends stay in step on any loads, disturbances, cycle lengths and layouts" (
  layout: Layout,
  is_reversed: Bool,
  seed: u32,
) {
  (frames, lengths) = any_recording(layout, seed)
  _ = keep_in_step(format_for(layout, frames, is_reversed), frames, lengths)
  _ = round_trip(layout, frames)
}

test "those recordings fill the libraries, and use every kind of source, at each sample size" {
  layout = Layout { bits: each(16, 24, 32) }
  (frames, lengths) = any_recording(layout, 1)
  (tally, replacements) = keep_in_step(format_for(layout, frames, false), frames, lengths)
  expect replacements > 0
  expect tally.previous > 0 and tally.shape > 0 and tally.neighbor > 0
}

// A checksum would turn these away first, but whoever made a file can make its checksum too.
test "damaged bits give the plain decoder's failure or frames, and never a panic" (
  position: u16,
  junk: List<u8>,
) {
  var coded = copy sample_coded
  for i, byte in junk { coded[(Int(position) + i) % coded.size] = byte }
  expect decoded(coded, sample_frames.size) == plain.decode(coded, sample_frames.size)
}

const sample_frames = Demo { rate: 800 }.frames(0, 60)
const sample_coded = encode(Layout {}, sample_frames)

test "bits that are missing or left over are refused" {
  for size in 0..sample_coded.size {
    expect with_tally(sample_coded[..size], sample_frames.size) fails _
  }

  expect with_tally(sample_coded + [0], sample_frames.size) fails Malformed {}
  expect with_tally(sample_coded, sample_frames.size + 1) fails Malformed {}
}

// Flipped bits seldom get past the next header, so this writes well-formed cycles that the packer
// would never choose: any lengths, sources, adjustments and errors.
test "any well-formed cycles decode as they do in the plain decoder" (
  format: Format,
  steps: List<(u8, plan.CycleHeader, u32)>,
  has_longest: Bool,
) {
  var out = Writer.new(), state = State.new(format), rng = random.new(1)
  format.write(edit out)
  for i, (extra, header, largest) in steps.first_items(12) {
    samples = if has_longest and i == 1 {
      cycle.longest - 1
    } else {
      cycle.shortest + Int(extra) / 8
    }

    length = samples * cycle.ticks_per_sample + 257 * Int(extra)
    numbers.write_signed(edit out, i32(length - state.last_length()))
    next = if state.last is some(last) { last.next(length) } else { Cycle { start: 0, length } }
    state.last = next

    // Only the first shape is sure to be there, and only after the first cycle.
    source: Source = match header.source {
      :shape(_) => if i == 0 { :previous } else { :shape(0) }
      else => header.source
    }

    errors = List.filled_by(next.sample_count(), _ => u32(rng.below(Int(largest) + 1)))
    levels =
      errors.chunks(32).map(group => i32(max((group.sum(error => Int(error)) / 64).bit_width(), 1)))
    for edit level in state.levels {
      plan.CycleHeader { ..header, source }.write(edit out)
      rice.write(edit out, errors, levels, edit level)
    }
  }

  coded = out.finish()
  (frames, tally) = with_tally(coded, state.frames_done() * format.layout.frame_size())
  expect plain.decode(coded, frames.size) == frames
  expect tally.samples == 6 * state.frames_done()
}
