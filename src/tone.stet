// Finds a rough length for the cycles, from the times at which a channel swings up and down.
//
// A disturbance may be far louder than the mains, and may swing far more often. So nothing here
// goes by a mean or a count of swings. Levels are quantiles, and a length wins by how much of the
// time it accounts for.
import ./cycle
import ./layout { Channel, Columns, Layout, channel_count, phase_count }
import ./rows

// `length` is in samples, and `share` is how much of the block has such cycles. `swing` is the
// distance between the two levels that they cross.
pub data Tone { channel: Channel, length: F64, share: F64, swing: F64 }

// That's three quarters, less a little for the cycles at the block's ends.
const enough = 0.73

// Less than this may be chance, and would save next to nothing.
const least = 0.01

// Takes the first tone that fills enough of the block, or else the one that fills most of it.
pub fn find(survey: Survey) -> Tone? {
  var tones = List<Tone>()

  // A load may draw its current in pulses, but on a voltage they're more likely a disturbance.
  for (first, is_wide) in [(0, true), (phase_count, true), (phase_count, false), (0, false)] {
    channels = List.filled_by(phase_count, phase => Channel(first + phase))
    for channel in channels.sorted_by(channel => -survey.spread(channel)) {
      for band in if is_wide { survey.wide_bands(channel) } else { survey.pulse_bands(channel) } {
        tone = survey.tone(channel, band) else continue
        if tone.share >= enough { return tone }
        if tone.share >= least { tones.push(tone) }
      }
    }
  }

  // The voltages are steadier, so the currents have to do much better.
  tones.max_by(tone => tone.share * if tone.channel < phase_count { 2.0 } else { 1.0 })
}

const probe_count = 512

// A block's frames, and some of each channel's samples in rising order.
pub type Survey { layout: Layout, frames: [u8], probes: List<List<Int>> }

pub fn Survey.new(layout: Layout, frames: [u8]) -> Survey {
  require frames.size >= layout.frame_size()

  // Steps of the golden ratio spread evenly, and don't keep time with any cycle.
  (size, frame_count) = (layout.frame_size(), frames.size / layout.frame_size())
  var picked = List<u8>(), columns = Columns.new()
  for i in 0..probe_count {
    frame = (i * 648_056 % 1_048_576) * frame_count / 1_048_576
    picked.extend(frames[frame * size..(frame + 1) * size])
  }

  columns.split(layout, picked, probe_count, 0)
  probes = List.filled_by(channel_count, channel => {
    var samples = columns.column(layout.slot(channel))[..probe_count].map(sample => Int(sample))
    samples.sort_by_int(sample => sample)
    samples
  })

  Survey { layout, frames, probes }
}

fn Survey.frame_count(self) -> Size { @frames.size / @layout.frame_size() }

pub fn Survey.median(self, channel: Channel) -> Int { @probes[channel][probe_count / 2] }

// The levels with a third of the samples beyond each. A quarter can't drag them out of the wave.
fn Survey.thirds(self, channel: Channel) -> (Int, Int) {
  (@probes[channel][probe_count / 3], @probes[channel][2 * probe_count / 3])
}

fn Survey.spread(self, channel: Channel) -> Int {
  (low, high) = @thirds(channel)
  high - low
}

// A swing goes from at or below `low` to at or above `high`, or back.
data Band { low: i32, high: i32 } where low < high

fn Band.between(a: Int, b: Int) -> Band { Band { low: i32(min(a, b)), high: i32(max(a, b)) } }

// For a wave that's seldom at rest, such as a sine.
fn Survey.wide_bands(self, channel: Channel) -> List<Band> {
  (low, high) = @thirds(channel)
  margin = (high - low) / 8
  if low == high { [] } else { [Band.between(low + margin, high - margin)] }
}

// For pulses, or a wave that's mostly outage. Their size can't be told from a disturbance's, so
// there's a band for each size, from just beyond the noise to the extremes.
fn Survey.pulse_bands(self, channel: Channel) -> List<Band> {
  var bands = List<Band>()
  median = @median(channel)
  for extreme in [@probes[channel][0], @probes[channel][probe_count - 1]] {
    var reach = (extreme - median) / 4
    while reach.abs() > @spread(channel) {
      bands.push(Band.between(median + reach, median + 2 * reach))
      reach /= 3
    }
  }

  bands.sorted_by(band => Int(band.high) - band.low)
}

// The frames at which each swing ends, up and down in turn. It gives up on a channel that's noise
// for more than a third of the block.
fn Survey.edges(self, channel: Channel, band: Band) -> List<Int>? {
  var edges = List<Int>(), is_high = false, noisy_frames = 0
  for start in 0..@frame_count() by run_frames {
    (lows, highs) = @sides(channel, band, start)
    if start == 0 { is_high = lows[0] % 2 == 0 }
    for row in 0..run_rows {
      var marks = if is_high { lows[row] } else { highs[row] }
      while marks != 0 {
        lane = marks.trailing_zeros()
        edges.push(start + row * rows.width + lane)
        is_high = not is_high
        marks = (if is_high { lows[row] } else { highs[row] }) >> (lane + 1) << (lane + 1)
        if edges.last_items(3) is [first, middle, last] and last - first < cycle.shortest {
          noisy_frames += last - middle
        }
      }
    }

    if 3 * noisy_frames > @frame_count() { return none }
  }

  edges
}

const run_rows = 64
const run_frames = run_rows * rows.width

// A bit for each frame of a run.
type Marks = [u32; run_rows]

// Which frames from `start` on reach the band's low level, and which reach its high one.
simd fn Survey.sides(self, channel: Channel, band: Band, start: Size) -> (Marks, Marks) {
  (slot, count) = (@layout.slot(channel), min(@frame_count() - start, run_frames))
  var lows: Marks = [0; run_rows], highs = copy lows
  @layout.each_tile(@frames[start * @layout.frame_size()..], count, (at, tile) => {
    samples = tile[slot]
    var low: u32 = 0, high: u32 = 0
    for k in 0..rows.width {
      if samples[k] <= band.low { low |= 1 << k }
    }

    for k in 0..rows.width {
      if samples[k] >= band.high { high |= 1 << k }
    }

    used = (u32(1) << min(count - at, rows.width)) - 1
    (lows[at / rows.width], highs[at / rows.width]) = (low & used, high & used)
  })

  (lows, highs)
}

// Returns none if the channel's swings across the band have no usual length, or are just noise.
fn Survey.tone(self, channel: Channel, band: Band) -> Tone? {
  gaps = gaps_between(try @edges(channel, band))
  usual = try usual_length(gaps)
  if is_noise(gaps, usual) { return none }
  Tone {
    channel,
    length: mean_length(gaps, usual),
    share: F64(clean_frames(gaps, usual)) / F64(@frame_count()),
    swing: F64(Int(band.high) - band.low),
  }
}

// From one edge to the next in the same direction, so each overlaps the next by about half. It's
// steady if it could be a cycle, and is like the one that follows on from it, or at the end, the
// one before. While the frequency sweeps, that's all that a gap agrees with.
data Gap { start: Int, length: Int, is_steady: Bool }

fn gaps_between(edges: [Int]) -> List<Gap> {
  count = max(edges.size - 2, 0)
  List.filled_by(count, at => {
    beside = if at + 2 < count { at + 2 } else if at >= 2 { at - 2 } else { at }
    (length, other) = (edges[at + 2] - edges[at], edges[beside + 2] - edges[beside])
    is_steady = could_be_cycle(edges[at], edges[at + 1], edges[at + 2]) and agrees(other, length)
    Gap { start: edges[at], length, is_steady }
  })
}

// Even a rectifier's pulse stays on its side of the band for more than one part in this many of a
// cycle. Anything briefer is a spike, and two spikes mustn't pass for a cycle.
const spike_parts = 32

fn could_be_cycle(start: Int, middle: Int, end: Int) -> Bool {
  length = end - start
  is_spike = spike_parts * min(middle - start, end - middle) < length
  cycle.shortest <= length <= cycle.longest and not is_spike
}

// That's within 2%, and a sample more since edges are rounded to whole ones.
fn agrees(length: Int, other: Int) -> Bool { (length - other).abs() <= 1 + other / 50 }

fn usual_length(gaps: [Gap]) -> Int? {
  median_by_time(gaps.filter_map(gap => if gap.is_steady { some(gap.length) } else { none }))
}

// The usual length is a whole number of samples, and this has the fraction too.
fn mean_length(gaps: [Gap], usual: Int) -> F64 {
  alike = gaps.filter(gap => agrees(gap.length, usual))
  F64(alike.sum(gap => gap.length)) / F64(alike.size)
}

// A sweep from 45 to 65 Hz changes a cycle's length by less than half. So a gap that's over one and
// a half times the usual is an outage, and one under two thirds of it isn't from the same tone.
fn Gap.is_outage(self, usual: Int) -> Bool { 2 * @length > 3 * usual }

fn Gap.is_clean(self, usual: Int) -> Bool {
  is_swept = @is_steady and 3 * @length >= 2 * usual
  not @is_outage(usual) and (is_swept or agrees(@length, usual))
}

// In noise, some gaps are clean by chance. A tone has to be clean for at least this share of the
// time that it isn't in an outage.
const least_clean = 0.25

// The shorter gaps are, the more of them `agrees` lets through by its sample of slack. So a tone
// also needs this many more clean samples in each cycle. Both numbers are rules of thumb.
const chance_samples = 4.0

fn is_noise(gaps: [Gap], usual: Int) -> Bool {
  busy_time = gaps.sum(gap => if gap.is_outage(usual) { 0 } else { gap.length })
  clean_time = gaps.sum(gap => if gap.is_clean(usual) { gap.length } else { 0 })
  F64(clean_time) < (least_clean + chance_samples / F64(usual)) * F64(busy_time)
}

// How many frames are in runs of clean cycles. A run goes on for up to half a cycle beyond its
// edges.
fn clean_frames(gaps: [Gap], usual: Int) -> Int {
  var covered = 0, covered_to = 0
  for at, gap in gaps {
    if not gap.is_clean(usual) or not is_confirmed(gaps, at) { continue }
    end = gap.start + gap.length + usual / 2
    covered += max(end - max(gap.start - usual / 2, covered_to), 0)
    covered_to = max(covered_to, end)
  }

  covered
}

// Whether the gap is like either of those that it overlaps. One that isn't may be chance.
fn is_confirmed(gaps: [Gap], at: Size) -> Bool {
  gaps.size == 1 or [at - 1, at + 1].any(other => {
    gaps.get(other) is some(gap) and agrees(gap.length, gaps[at].length)
  })
}

// Half of the time is spent in lengths up to this one.
fn median_by_time(take lengths: List<Int>) -> Int? {
  lengths.sort_by_int(length => length)
  var left = lengths.sum()
  for length in lengths {
    left -= 2 * length
    if left <= 0 { return length }
  }

  none
}
