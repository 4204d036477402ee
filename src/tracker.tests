import random
import ./block
import ./demo { Demo }
import ./plain

// How many samples each cycle's start is from where the demo's cycles really start, if the two are
// lined up at the second cycle.
fn misses(demo: Demo, first: Size, found: Track) -> List<F64> {
  var start = first * ticks_per_sample, passed = List<F64>()
  for length in found.lengths {
    start += length
    passed.push(demo.cycles_at(F64(start) / F64(ticks_per_sample * demo.rate)))
  }

  passed.map(cycles => {
    off = cycles - passed[1]
    (off - off.round()).abs() * F64(demo.rate) / demo.hertz
  })
}

fn silence(edit frames: [u8], channel: Channel) {
  Layout {}.store(edit frames, channel, 0, List.filled(frames.size / 12, i32(0)))
}

test "a wandering frequency is followed to a hundredth of a sample" {
  demo = Demo { rate: each(1_000, 4_000, 12_800), hertz: each(50.0, 60.0) }
  found = track(demo.layout, demo.frames(77, demo.rate / 2))
  off = misses(demo, 77, found)
  expect off.all(miss => miss < 0.01)
  expect not found.is_reversed
}

test "the phase is found again after an outage" {
  demo = Demo { rate: 2_000 }
  off = misses(demo, 29_000, track(demo.layout, demo.frames(29_000, 4_000)))
  expect off.size == 100 or off.size == 101
  expect off[88..98].all(miss => miss < 0.01)
}

test "one live voltage is enough, and so are the currents" {
  demo = Demo { rate: 4_000 }
  var frames = demo.frames(0, 480)
  for channel in 0..each(2, 3) { silence(edit frames, channel) }
  expect misses(demo, 0, track(demo.layout, frames))[1..4].all(miss => miss < 0.01)
}

test "phases in the other order are noticed" {
  var frames = Demo { rate: 4_000 }.frames(0, 800)
  (b, c) = (plain.channel_of(Layout {}, frames, 1), plain.channel_of(Layout {}, frames, 2))
  Layout {}.store(edit frames, 1, 0, c)
  Layout {}.store(edit frames, 2, 0, b)
  expect track(Layout {}, frames).is_reversed
}

test "the cycles cover any frames, with none to spare" (pattern: List<u8>, repeats: u8) {
  var frames = List<u8>()
  for _ in 0..repeats { frames.extend(pattern) }

  var start = 0
  for length in track(Layout {}, frames).lengths {
    expect start.ceil_div(ticks_per_sample) < frames.size / 12
    start += length
  }

  expect start.ceil_div(ticks_per_sample) >= frames.size / 12
}

test "a long run is followed at both ends, even if there's an outage between" {
  demo = Demo { rate: 4_000 }
  var frames = demo.frames(0, 17_000)
  has_outage = each(false, true)
  if has_outage { frames[12 * 4_000..12 * 8_500].fill(0) }

  off = misses(demo, 0, track(demo.layout, frames))
  expect off[1..40].all(miss => miss < 0.01) and off[170..200].all(miss => miss < 0.01)
}

// Makes 16-bit frames for what the demo can't. `sample` is given a frame's number, a channel and a
// source of noise.
fn frames_of(count: Size, sample: fn(Size, Channel, edit random.Rng) -> F64) -> List<u8> {
  var rng = random.new(1), frames = List.filled(12 * count, u8(0))
  for channel in 0..layout.channel_count {
    samples = List.filled_by(count, i => {
      i32(sample(i, channel, edit rng).round().to_int() else panic("it's within full scale"))
    })

    Layout {}.store(edit frames, channel, 0, samples)
  }

  frames
}

// A sine after this many cycles, on a supply whose phases each lag by a third of one.
fn phase_wave(cycles: F64, channel: Channel) -> F64 { (tau * (cycles - F64(channel) / 3.0)).sin() }

// A voltage's peak, and how far it lags, in cycles.
data Voltage { peak: F64, lag: F64 }

// How many samples the worst cycle's length is off by. The supply's length is `first` samples at
// the start, and its frequency changes steadily to that of `last`.
fn worst_miss(voltages: [Voltage], first: F64, last: F64, count: Size) -> F64 {
  sweep = (1.0 / last - 1.0 / first) / F64(count)
  frames = frames_of(count, (i, channel, edit rng) => {
    voltage = voltages.get(channel) else return 0.0
    cycles = F64(i) / first + sweep * F64(i * i) / 2.0 - voltage.lag
    voltage.peak * (tau * cycles).sin() + rng.normal()
  })

  lengths = track(Layout {}, frames).lengths.map(length => F64(length) / F64(ticks_per_sample))
  var start = 0.0, worst = 0.0
  for i, length in lengths {
    actual = 1.0 / (1.0 / first + sweep * (start + length / 2.0))

    // No window fits around the ends.
    if 2 <= i < lengths.size - 3 { worst = max(worst, (length - actual).abs()) }
    start += length
  }

  worst
}

// Two of them may be dead, weaker or as strong as the first, and lag it by any sixth of a cycle.
test "the cycles are followed however the voltages are wired" {
  voltages = [
    Voltage { peak: 20_000.0, lag: 0.0 },
    Voltage { peak: each(0.0, 10_000.0, 20_000.0), lag: F64(each(0..6)) / 6.0 },
    Voltage { peak: each(0.0, 10_000.0, 20_000.0), lag: F64(each(0..6)) / 6.0 },
  ]

  expect worst_miss(voltages, 64.3, 64.3, 800) < 0.01
}

const three_phases = [0.0, 1.0, 2.0].map(thirds => Voltage { peak: 20_000.0, lag: thirds / 3.0 })

test "a sweep between any two mains frequencies is followed" {
  (rate, first, last) = (each(3_200, 12_800), each(45, 50, 55, 60, 65), each(45, 50, 55, 60, 65))
  miss = worst_miss(three_phases, F64(rate) / F64(first), F64(rate) / F64(last), 2 * rate)

  // The phase is taken to be straight between measurements, which shows in the fastest sweep.
  expect miss < if (first - last).abs() == 20 { 0.07 } else { 0.05 }
}

test "noise isn't taken for cycles" (seed: u32) {
  var rng = random.new(seed)
  expect tone.find(Survey(Layout {}, rng.bytes(12 * 2_000))) is none
}

// A block of 49.7 Hz at 12,800 frames a second, with a little noise. `disturb` is given a sample's
// frame, channel and value.
fn disturbed_block(volts: F64, amps: F64, disturb: fn(Size, Channel, F64) -> F64) -> List<u8> {
  frames_of(block.most_frames, (i, channel, edit rng) => {
    peak = if channel < phase_count { volts } else { amps }
    disturb(i, channel, peak * phase_wave(49.7 * F64(i) / 12_800.0, channel) + 1.6 * rng.normal())
  })
}

// Both have 1,017.9 cycles, and the first takes at most 1% more room.
fn expect_packs_like(frames: [u8], other: [u8]) {
  for recording in [frames, other] {
    expect 1_018 <= track(Layout {}, recording).lengths.size <= 1_019
  }

  expect 100 * block.pack(Layout {}, 0, frames).size <= 101 * block.pack(Layout {}, 0, other).size
}

test "bursts of spikes don't lose the cycle, even with no load" {
  blocks = [0.0, 6_000.0].map(amps => disturbed_block(10_000.0, amps, (i, channel, value) => {
    value + if channel < phase_count and i % 3_840 < 192 and i % 3 == 0 { 20_000.0 } else { 0.0 }
  }))

  expect_packs_like(blocks[0], blocks[1])
}

test "four seconds of missing samples don't lose the cycle" {
  blocks = [4, 6].map(second => disturbed_block(10_000.0, 6_000.0, (i, _, value) => {
    if second <= i / 12_800 < second + 4 { -32_768.0 } else { value }
  }))

  expect_packs_like(blocks[0], blocks[1])
}

test "two spikes on dead voltages aren't taken for a cycle" {
  blocks = [each(10_100, 30_000), 10_000].map(
    later => disturbed_block(0.0, 10_000.0, (i, channel, value) => {
      is_spike = channel == 0 and (i / 2 == 5_000 or i / 2 == later / 2)
      if not is_spike { value } else if i % 2 == 0 { -20_000.0 } else { 20_000.0 }
    })
  )

  expect_packs_like(blocks[0], blocks[1])
}

type Upset = stuck_low | stuck_high | dead | noise | spikes | whistle

fn Upset.apply(self, frame: Size, value: F64, edit rng: random.Rng) -> F64 {
  match self {
    :stuck_low => -32_768.0
    :stuck_high => 32_767.0
    :dead => 0.0
    :noise => 60_000.0 * (rng.float() - 0.5)
    :spikes => if frame % 29 == 7 { 32_767.0 } else { value }
    :whistle => 30_000.0 * (tau * F64(frame) / 14.0).sin()
  }
}

// With voltages, the currents are dead, or are clean but have another cycle. Without, they're a
// sine or a rectifier's pulses.
type Bench = no_load | other_load | current_only | pulses_only

fn Bench.wave(self, cycles: F64, channel: Channel) -> F64 {
  match (self, channel < phase_count) {
    (:no_load | :other_load, true) | (:current_only, false) => phase_wave(cycles, channel)
    (:other_load, false) => phase_wave(1.2 * cycles, channel)
    (:pulses_only, false) => phase_wave(cycles, channel).powi(15)
    else => 0.0
  }
}

type Samples = Int where 40 <= it <= 300
type Peak = Int where 300 <= it <= 30_000
type Run = Int where 1 <= it <= 30

// One run of cycles in every four is upset, and `place` says which.
test "if three quarters of the cycles are clean, they're followed" (
  upset: Upset,
  bench: Bench,
  samples: Samples,
  peak: Peak,
  run: Run,
  place: u8,
) {
  (length, cycle_count) = (F64(samples) + 0.37, 4 * run * (30 / run))
  is_upset = List.filled_by(cycle_count + 1, at => (at / run) % 4 == Int(place) % 4)
  frames = frames_of(samples * cycle_count, (i, channel, edit rng) => {
    value = F64(peak) * bench.wave(F64(i) / length, channel) + rng.normal()
    is_spared = bench is :other_load and channel >= phase_count
    if is_spared or not is_upset[100 * i / (100 * samples + 37)] { return value }
    upset.apply(i, value, edit rng)
  })

  // Any cycle that lies among clean ones has about the true length, apart from those at the ends.
  var start = 0, followed = 0
  for found in track(Layout {}, frames).lengths {
    first = 100 * (start / ticks_per_sample) / (100 * samples + 37)
    start += found
    if first < 2 or first + 4 > cycle_count or is_upset[first..first + 2].has(true) { continue }
    expect (F64(found) / F64(ticks_per_sample) - length).abs() < 1.0 + length / 100.0
    followed += 1
  }

  expect followed >= cycle_count / 2 - 6
}
