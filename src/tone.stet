// Finds a rough length for the cycles, from the times at which a channel swings up and down.
//
// A disturbance may be far louder than the mains, and may swing far more often. So nothing here
// goes by a mean or a count of swings. Levels are quantiles, and a length wins by how much of the
// time it accounts for.
import ./cycle
import ./layout { Channel, Columns, Layout, channel_count, phase_count }
import ./rows

// `length` is in samples, and `share` is how much of the block has such cycles. `swing` is the
// distance between the two levels that they cross.
pub data Tone { channel: Channel, length: F64, share: F64, swing: F64 }

// That's three quarters, less a little for the cycles at the block's ends.
const enough = 0.73

// Less than this may be chance, and would save next to nothing.
const least = 0.01

// Takes the first tone that fills enough of the block, or else the one that fills most of it.
pub fn find(survey: Survey) -> Tone? {
  var tones = List<Tone>()

  // A load may draw its current in pulses, but on a voltage they're more likely a disturbance.
  for (first, is_wide) in [(0, true), (phase_count, true), (phase_count, false), (0, false)] {
    channels = List.filled_by(phase_count, phase => Channel(first + phase))
    for channel in channels.sorted_by(channel => -survey.spread(channel)) {
      for band in if is_wide { survey.wide_bands(channel) } else { survey.pulse_bands(channel) } {
        tone = survey.tone(channel, band) else continue
        if tone.share >= enough { return tone }
        if tone.share >= least { tones.push(tone) }
      }
    }
  }

  // The voltages are steadier, so the currents have to do much better.
  tones.max_by(tone => tone.share * if tone.channel < phase_count { 2.0 } else { 1.0 })
}

const probe_count = 512

// A block's frames, and some of each channel's samples in rising order.
pub type Survey { layout: Layout, frames: [u8], probes: List<List<Int>> }

pub fn Survey.new(layout: Layout, frames: [u8]) -> Survey {
  require frames.size >= layout.frame_size()

  // Steps of the golden ratio spread evenly, and don't keep time with any cycle.
  (size, frame_count) = (layout.frame_size(), frames.size / layout.frame_size())
  var picked = List<u8>(), columns = Columns.new()
  for i in 0..probe_count {
    frame = (i * 648_056 % 1_048_576) * frame_count / 1_048_576
    picked.extend(frames[frame * size..(frame + 1) * size])
  }

  columns.split(layout, picked, probe_count, 0)
  probes = List.filled_by(channel_count, channel => {
    var samples = columns.column(layout.slot(channel))[..probe_count].map(sample => Int(sample))
    samples.sort_by_int(sample => sample)
    samples
  })

  Survey { layout, frames, probes }
}

fn Survey.frame_count(self) -> Size { @frames.size / @layout.frame_size() }

pub fn Survey.median(self, channel: Channel) -> Int { @probes[channel][probe_count / 2] }

// The levels with a third of the samples beyond each. A quarter can't drag them out of the wave.
fn Survey.thirds(self, channel: Channel) -> (Int, Int) {
  (@probes[channel][probe_count / 3], @probes[channel][2 * probe_count / 3])
}

fn Survey.spread(self, channel: Channel) -> Int {
  (low, high) = @thirds(channel)
  high - low
}

// A swing goes from at or below `low` to at or above `high`, or back.
data Band { low: i32, high: i32 } where low < high

fn Band.between(a: Int, b: Int) -> Band { Band { low: i32(min(a, b)), high: i32(max(a, b)) } }

// For a wave that's seldom at rest, such as a sine.
fn Survey.wide_bands(self, channel: Channel) -> List<Band> {
  (low, high) = @thirds(channel)
  margin = (high - low) / 8
  if low == high { [] } else { [Band.between(low + margin, high - margin)] }
}

// For pulses, or a wave that's mostly outage. Their size can't be told from a disturbance's, so
// there's a band for each size, from just beyond the noise to the extremes.
fn Survey.pulse_bands(self, channel: Channel) -> List<Band> {
  var bands = List<Band>()
  median = @median(channel)
  for extreme in [@probes[channel][0], @probes[channel][probe_count - 1]] {
    var reach = (extreme - median) / 4
    while reach.abs() > @spread(channel) {
      bands.push(Band.between(median + reach, median + 2 * reach))
      reach /= 3
    }
  }

  bands.sorted_by(band => Int(band.high) - band.low)
}

// The frames at which each swing ends, up and down in turn. It gives up on a channel that's noise
// for more than a third of the block.
fn Survey.edges(self, channel: Channel, band: Band) -> List<Int>? {
  var edges = List<Int>(), is_high = false, noisy_frames = 0
  for start in 0..@frame_count() by run_frames {
    (lows, highs) = @sides(channel, band, start)
    if start == 0 { is_high = lows[0] % 2 == 0 }
    for row in 0..run_rows {
      var marks = if is_high { lows[row] } else { highs[row] }
      while marks != 0 {
        lane = marks.trailing_zeros()
        edges.push(start + row * rows.width + lane)
        is_high = not is_high
        marks = (if is_high { lows[row] } else { highs[row] }) >> (lane + 1) << (lane + 1)
        if edges.last_items(3) is [first, middle, last] and last - first < cycle.shortest {
          noisy_frames += last - middle
        }
      }
    }

    if 3 * noisy_frames > @frame_count() { return none }
  }

  edges
}

const run_rows = 64
const run_frames = run_rows * rows.width

// A bit for each frame of a run.
type Marks = [u32; run_rows]

// Which frames from `start` on reach the band's low level, and which reach its high one.
simd fn Survey.sides(self, channel: Channel, band: Band, start: Size) -> (Marks, Marks) {
  (slot, count) = (@layout.slot(channel), min(@frame_count() - start, run_frames))
  var lows: Marks = [0; run_rows], highs = copy lows
  @layout.each_tile(@frames[start * @layout.frame_size()..], count, (at, tile) => {
    samples = tile[slot]
    var low: u32 = 0, high: u32 = 0
    for k in 0..rows.width {
      if samples[k] <= band.low { low |= 1 << k }
    }

    for k in 0..rows.width {
      if samples[k] >= band.high { high |= 1 << k }
    }

    used = (u32(1) << min(count - at, rows.width)) - 1
    (lows[at / rows.width], highs[at / rows.width]) = (low & used, high & used)
  })

  (lows, highs)
}

// From one edge to the next in the same direction, so each overlaps the next by about half.
data Gap { start: Int, length: Int, is_cycle: Bool }

fn Gap.new(start: Int, middle: Int, end: Int) -> Gap {
  length = end - start
  is_spike = 32 * min(middle - start, end - middle) < length
  Gap { start, length, is_cycle: cycle.shortest <= length <= cycle.longest and not is_spike }
}

fn agrees(length: Int, other: Int) -> Bool { (length - other).abs() <= 1 + other / 50 }

// Whether the gap is like either of those that it overlaps. One that isn't may be chance.
fn is_confirmed(gaps: [Gap], at: Size) -> Bool {
  gaps.size == 1 or [at - 1, at + 1].any(other => {
    gaps.get(other) is some(gap) and agrees(gap.length, gaps[at].length)
  })
}

fn Survey.tone(self, channel: Channel, band: Band) -> Tone? {
  edges = try @edges(channel, band)
  gaps = List.filled_by(max(edges.size - 2, 0), i => Gap(edges[i], edges[i + 1], edges[i + 2]))

  // While the frequency sweeps, each gap only agrees with those beside it.
  is_steady = List.filled_by(gaps.size, i => {
    next = gaps.get(i + 2) else gaps.get(i - 2) else gaps[i]
    gaps[i].is_cycle and agrees(next.length, gaps[i].length)
  })

  var steady = List<Int>()
  for i, gap in gaps {
    if is_steady[i] { steady.push(gap.length) }
  }

  usual = try median_by_time(steady)

  // Gaps that are much longer than usual are outages, which count neither for nor against it.
  var clean_time = 0, busy_time = 0, covered = 0, covered_to = 0
  for i, gap in gaps {
    if 2 * gap.length > 3 * usual { continue }
    busy_time += gap.length
    is_swept = is_steady[i] and 3 * gap.length >= 2 * usual
    if not is_swept and not agrees(gap.length, usual) { continue }
    clean_time += gap.length
    if not is_confirmed(gaps, i) { continue }

    // A run of clean cycles goes on for up to half of one beyond its edges.
    end = gap.start + gap.length + usual / 2
    covered += max(end - max(gap.start - usual / 2, covered_to), 0)
    covered_to = max(covered_to, end)
  }

  // In noise, the shorter gaps are, the more of them agree by chance.
  if F64(clean_time) < (0.25 + 4.0 / F64(usual)) * F64(busy_time) { return none }
  alike = gaps.filter(gap => agrees(gap.length, usual))
  Tone {
    channel,
    length: F64(alike.sum(gap => gap.length)) / F64(alike.size),
    share: F64(covered) / F64(@frame_count()),
    swing: F64(Int(band.high) - band.low),
  }
}

// Half of the time is spent in lengths up to this one.
fn median_by_time(take lengths: List<Int>) -> Int? {
  lengths.sort_by_int(length => length)
  var left = lengths.sum()
  for length in lengths {
    left -= 2 * length
    if left <= 0 { return length }
  }

  none
}
