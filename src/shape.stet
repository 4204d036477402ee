// One cycle of a waveform, which can be read again between its samples. It's all in integers, so
// that every machine makes the same predictions.
import ./cycle { Cycle, tick_bits, ticks_per_sample }

// A point is interpolated by the Lagrange polynomial through the four points on each side of it.
const taps = 8
const taps_before = 3
const weight_bits = 28
const denominators = [-5040, 720, -240, 144, -144, 240, -720, 5040]

// How many extra points a shape has at each end.
pub const margin = 8

type Weight = i32 where -(1 << weight_bits) <= it <= 2 << weight_bits
type Fraction = Int where 0 <= it < ticks_per_sample

// How far into its cycle a shape is read from. The phases of a supply are a third of a cycle apart.
pub type Thirds = Int where 0 <= it <= 2

// `points` has the cycle's samples between two margins. The first margin is the samples that came
// before, and the second is the cycle starting over.
pub type Shape { cycle: Cycle, points: List<i32> }

pub fn Shape.silence(cycle: Cycle) -> Shape {
  Shape { cycle, points: List.filled(cycle.sample_count() + 2 * margin, 0) }
}

// Becomes the shape of these samples, of which `before` came just ahead.
pub fn Shape.set(edit self, cycle: Cycle, before: [i32; margin], samples: [i32]) {
  require samples.size == cycle.sample_count()

  @cycle = cycle
  @points.clear()
  @points.extend(before)
  @points.extend(samples)

  var again = [i32(0); margin]
  interpolate(@points, (margin + samples.size) * ticks_per_sample - cycle.length, edit again)
  @points.extend(again)
}

// The samples that the cycle ends with.
pub fn Shape.ending(self) -> [i32; margin] {
  var ending = [i32(0); margin]
  ending.copy_from(@points[@points.size - 2 * margin..@points.size - margin])
  ending
}

// Fills `out` with this shape as `cycle` would sample it, from the sample before that cycle's
// first. The two cycles' middles are lined up, and the shape repeats as often as it has to.
pub fn Shape.replay(self, cycle: Cycle, ahead: Thirds, edit out: [i32]) {
  length = @cycle.length
  phase = cycle.lead() - ticks_per_sample + (length - cycle.length) / 2 + ahead * length / 3
  first = margin * ticks_per_sample + phase - @cycle.lead()
  earliest = (taps_before + 1) * ticks_per_sample

  var done: Size = 0
  while done < out.size {
    position = earliest + (first + done * ticks_per_sample - earliest).floor_mod(length)
    available = @points.size - (taps - taps_before - 1) - (position >> tick_bits)
    end = min(done + available, out.size)
    interpolate(@points, position, edit out[done..end])
    done = end
  }
}

// Fills `out` with the values at `position` ticks into `points`, and at each whole sample after it.
simd fn interpolate(points: [i32], position: Size, edit out: [i32]) {
  weights = weights_at(position % ticks_per_sample)
  first = (position >> tick_bits) - taps_before
  window = points[first..first + out.size + taps - 1]
  for i in 0..out.size {
    var sum = 1 << (weight_bits - 1)
    for tap in 0..taps { sum += Int(weights[tap]) * Int(window[i + tap]) }

    // An overshoot of a full-scale 32-bit signal wraps, which only makes for a poor prediction.
    out[i] = i32.wrap(sum >> weight_bits)
  }
}

// A tap's weight is the product of the distances to all the other taps, over its denominator. The
// products are built up from both ends, with 24 bits after the point.
inline fn weights_at(fraction: Fraction) -> [Weight; taps] {
  position = taps_before * ticks_per_sample + fraction
  var earlier = [1 << 24; taps], later = [1 << 24; taps]
  for tap in 1..taps {
    earlier[tap] = (earlier[tap - 1] * (position - (tap - 1) * ticks_per_sample)) >> tick_bits
    mirror = taps - tap
    later[mirror - 1] = (later[mirror] * (position - mirror * ticks_per_sample)) >> tick_bits
  }

  var weights: [Weight; taps] = [0; taps]
  for tap in 0..taps {
    weights[tap] = i32((earlier[tap] * later[tap] / denominators[tap]) >> (48 - weight_bits))
  }

  weights
}
