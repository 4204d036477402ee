// One cycle of a waveform, which can be read again between its samples. It's all in integers, so
// that every machine makes the same predictions.
import ./cycle { Cycle, tick_bits, ticks_per_sample }
import ./rows

// A point is interpolated by the Lagrange polynomial through the four points on each side of it.
const taps = 8
const taps_before = 3
const weight_bits = 28
const denominators = [-5040, 720, -240, 144, -144, 240, -720, 5040]

// How many extra points a shape has at each end.
pub const margin = 8

// This isn't a type's `where`, since testing it would slow packing by 7%.
spec fn is_weight(n: Int) -> Bool { -(1 << weight_bits) <= n <= 2 << weight_bits }

type Fraction = Int where 0 <= it < ticks_per_sample

// How far into its cycle a shape is read from. The phases of a supply are a third of a cycle apart.
pub type Thirds = Int where 0 <= it <= 2

// `points` has the cycle's samples between two margins, and then zeros, for rows to run into. The
// first margin is the samples that came before, and the second is the cycle starting over.
pub type Shape { cycle: Cycle, points: List<i32> }
  claim @points.size == @cycle.sample_count() + 2 * margin + zeros_after

const zeros_after = 2 * rows.width

pub fn Shape.silence(cycle: Cycle) -> Shape {
  Shape { cycle, points: List.filled(cycle.sample_count() + 2 * margin + zeros_after, 0) }
}

// The shape of a cycle with these samples.
pub spec fn Shape.of(cycle: Cycle, before: [i32; margin], samples: [i32]) -> Shape {
  opaque

  require samples.size == cycle.sample_count()

  Shape {
    cycle,
    points: before[..]
      + samples
      + starting_over(cycle, before[..] + samples)
      + range_list(0, zeros_after).map(_ => i32(0)),
  }
}

// The second margin, from the points before it.
spec fn starting_over(cycle: Cycle, points: [i32]) -> [i32] {
  opaque
  spec again = points.size * ticks_per_sample - cycle.length

  claim result.size == margin
  claim every k in 0..margin { result[k] == value_at(points, again + k * ticks_per_sample) }

  range_list(0, margin)
    .map(k => value_at(points, (points.size + k) * ticks_per_sample - cycle.length))
}

// Becomes the shape of a cycle whose samples `row` gives, and of which `before` came just ahead.
pub inline fn Shape.set(
  edit self,
  cycle: Cycle,
  before: [i32; margin],
  row: fn(Size) -> [i32; rows.width],
) {
  claim @samples().size == cycle.sample_count() + margin + zeros_after
  claim every i in 0..cycle.sample_count() {
    @samples()[i] == row(i - i % rows.width)[i % rows.width]
  }

  claim self == Shape.of(cycle, before, @samples()[..cycle.sample_count()])

  count = cycle.sample_count()
  @cycle = cycle
  @points.grow_to(count + 2 * margin + zeros_after, 0)
  @points.truncate(count + 2 * margin + zeros_after)

  edit points = @points[..]
  points[..margin].copy_from(before)
  for at in 0..count by rows.width {
    invariant every i in 0..margin { points[i] == before[i] }
    invariant every i in 0..min(at, count) {
      points[margin + i] == row(i - i % rows.width)[i % rows.width]
    }

    rows.store(edit points, margin + at, row(at))
  }

  start_over(cycle, edit points)
  prove points[..margin + count] == before[..] + points[margin..][..count]
  proof unfold Shape.of(cycle, before, @samples()[..count])
}

// Fills in all that follows a cycle's samples.
inline fn start_over(cycle: Cycle, edit points: [i32]) {
  spec known = (old points)[..margin + cycle.sample_count()]

  require points.size == cycle.sample_count() + 2 * margin + zeros_after

  claim points == known + starting_over(cycle, known) + range_list(0, zeros_after).map(_ => i32(0))

  count = cycle.sample_count()
  again = (margin + count) * ticks_per_sample - cycle.length
  weights = weights_at(again % ticks_per_sample)
  first = (again >> tick_bits) - taps_before
  row = blend(points, first, weights)

  // Even the shortest cycle has every point that the margin is made from.
  prove 0 <= first <= margin + count - (margin + taps - 1)
  prove every k in 0..margin { row[k] == value_at(known, again + k * ticks_per_sample) } by {
    unfold value_at(known, again + k * ticks_per_sample)
    sum_is_local(points, known, first + k, weights, taps)
  }

  rows.store(edit points, margin + count, row)
  points[count + 2 * margin..count + 2 * margin + zeros_after].fill(0)
}

proof fn sum_is_local(points: [i32], others: [i32], first: Int, weights: [i32; taps], count: Int) {
  require 0 <= count <= taps, 0 <= first <= min(points.size, others.size) - taps
  require every weight in weights { is_weight(weight) }
  require every i in first..first + taps { points[i] == others[i] }

  claim exact_sum(points, first, weights, count) == exact_sum(others, first, weights, count)
}

// The cycle's samples, with room after them.
pub inline fn Shape.samples(self) -> [i32] { @points[margin..] }

inline fn Shape.end(self) -> Size { @points.size - zeros_after }

// The samples that the cycle ends with.
pub inline fn Shape.ending(self) -> [i32; margin] {
  var ending = [i32(0); margin]
  ending.copy_from(@points[@end() - 2 * margin..@end() - margin])
  ending
}

// A shape is read from no earlier than this, so that there are points for every tap.
const earliest = (taps_before + 1) * ticks_per_sample

// Where point `i` of a replay is read from, in ticks after `earliest`. It goes back a whole cycle
// when it runs out of points.
spec fn Shape.offset_at(self, cycle: Cycle, ahead: Thirds, i: Int) -> Int {
  decreases i
  claim 0 <= result < (@points.size - zeros_after - taps) * ticks_per_sample

  length = @cycle.length
  if i <= 0 {
    phase = cycle.lead() - ticks_per_sample + (length - cycle.length) / 2 + ahead * length / 3
    return (margin * ticks_per_sample + phase - @cycle.lead() - earliest).floor_mod(length)
  }

  next = @offset_at(cycle, ahead, i - 1) + ticks_per_sample
  if next < (@points.size - zeros_after - taps) * ticks_per_sample {
    next
  } else {
    next.floor_mod(length)
  }
}

pub spec fn Shape.point_at(self, cycle: Cycle, ahead: Thirds, i: Int) -> i32 {
  opaque
  value_at(@points, earliest + @offset_at(cycle, ahead, i))
}

// The value at `position` ticks into the points.
spec fn value_at(points: [i32], position: Int) -> i32 {
  opaque
  first = position / ticks_per_sample - taps_before
  if position < 0 or not 0 <= first <= points.size - taps { return 0 }
  i32.wrap(exact_sum(points, first, weights_at(position % ticks_per_sample), taps) >> weight_bits)
}

proof fn Shape.offsets_run_on(self, cycle: Cycle, ahead: Thirds, from: Int, count: Int) {
  spec first = @offset_at(cycle, ahead, from)

  require from >= 0,
    count >= 0,
    first + (count - 1) * ticks_per_sample < (@points.size - zeros_after - taps) * ticks_per_sample

  claim every i in from..from + count {
    @offset_at(cycle, ahead, i) == first + (i - from) * ticks_per_sample
  }

  if count > 0 { @offsets_run_on(cycle, ahead, from, count - 1) }
}

// Puts `count` points in `out`: this shape as `cycle` would sample it, from the sample before that
// cycle's first. The two cycles' middles are lined up, and the shape repeats as often as it has to.
pub simd fn Shape.replay(self, cycle: Cycle, ahead: Thirds, count: Size, edit out: [i32]) {
  require count + rows.width <= out.size

  claim never panics
  claim terminates
  claim out.size == old out.size
  claim every i in 0..count { out[i] == @point_at(cycle, ahead, i) }

  length = @cycle.length
  phase = cycle.lead() - ticks_per_sample + (length - cycle.length) / 2 + ahead * length / 3
  var done: Size = 0, offset = margin * ticks_per_sample + phase - @cycle.lead() - earliest
  while done < count {
    invariant out.size == old out.size and done <= count
    invariant done == count or offset.floor_mod(length) == @offset_at(cycle, ahead, done)
    invariant every i in 0..done { out[i] == @point_at(cycle, ahead, i) }

    // A division is slow, and is only needed between cycles of very different lengths.
    proof if offset >= length { same_a_cycle_back(offset, length) }
    if offset >= length { offset -= length }
    if not 0 <= offset < length { offset = offset.floor_mod(length) }
    prove offset == @offset_at(cycle, ahead, done)

    position = earliest + offset
    run = min(@end() - (taps - taps_before - 1) - (position >> tick_bits), count - done)
    proof @offsets_run_on(cycle, ahead, done, run)
    interpolate(@points, position, run, edit out[done..])
    prove every i in done..done + run { out[i] == @point_at(cycle, ahead, i) } by {
      unfold @point_at(cycle, ahead, i)
      prove out[done..][i - done] == value_at(@points, position + (i - done) * ticks_per_sample)
    }

    (done, offset) = (done + run, offset + run * ticks_per_sample)
  }
}

proof fn same_a_cycle_back(offset: Int, length: Int) {
  require 0 < length <= offset

  claim (offset - length).floor_mod(length) == offset.floor_mod(length)
}

// Puts `count` values in `out`: those at `position` ticks into `points`, and at each whole sample
// after it.
inline fn interpolate(points: [i32], position: Size, count: Size, edit out: [i32]) {
  claim out.size == old out.size and count <= out.size
  claim every i in 0..count { out[i] == value_at(points, position + i * ticks_per_sample) }

  weights = weights_at(position % ticks_per_sample)
  first = (position >> tick_bits) - taps_before
  for at in 0..count by rows.width {
    invariant out.size == old out.size and at <= out.size
    invariant every i in 0..at { out[i] == value_at(points, position + i * ticks_per_sample) }

    row = blend(points, first + at, weights)
    prove every i in at..at + rows.width {
      row[i - at] == value_at(points, position + i * ticks_per_sample)
    } by {
      unfold value_at(points, position + i * ticks_per_sample)
      prove (position + i * ticks_per_sample) % ticks_per_sample == position % ticks_per_sample
      prove (position + i * ticks_per_sample) / ticks_per_sample - taps_before == first + i
    }

    rows.store(edit out, at, row)
  }
}

// Half a step, for rounding, plus the first `count` points from `first` times their weights. Its
// numbers have no limit.
spec fn exact_sum(points: [i32], first: Int, weights: [i32; taps], count: Int) -> Int {
  require 0 <= count <= taps, 0 <= first <= points.size - taps
  require every weight in weights { is_weight(weight) }

  claim -count * (1 << 60) <= result <= (1 << 27) + count * ((1 << 60) - (1 << 29))

  if count == 0 { return 1 << (weight_bits - 1) }
  exact_sum(points, first, weights, count - 1) + Int(weights[count - 1]) * points[first + count - 1]
}

// A row of values, each from the eight points that start at its own place after `first`. An
// overshoot of a full-scale 32-bit signal wraps, which only makes for a poor prediction.
inline fn blend(points: [i32], first: Size, weights: [i32; taps]) -> [i32; rows.width] {
  require first + rows.width + taps <= points.size
  proved require every weight in weights { is_weight(weight) }

  // No sum wraps, so every machine gets the formula's own integers.
  claim every k in 0..rows.width {
    result[k] == i32.wrap(exact_sum(points, first + k, weights, taps) >> weight_bits)
  }

  window = points[first..first + rows.width + taps]
  var even = [1 << (weight_bits - 1); 8], odd = copy even
  for pair in 0..taps / 2 {
    invariant every k in 0..8 {
      even[k] == exact_sum(points, first + 2 * k, weights, 2 * pair)
        and odd[k] == exact_sum(points, first + 2 * k + 1, weights, 2 * pair)
    }

    (here, next) = (rows.load(window, 2 * pair), rows.load(window, 2 * pair + 2))
    (a, b) = (Int(weights[2 * pair]), Int(weights[2 * pair + 1]))
    for k in 0..8 {
      even[k] = even[k] +% (a * Int(here[2 * k]) +% b * Int(here[2 * k + 1]))
    }

    for k in 0..8 {
      odd[k] = odd[k] +% (a * Int(here[2 * k + 1]) +% b * Int(next[2 * k]))
    }
  }

  for k in 0..8 {
    (even[k], odd[k]) = (even[k] >> weight_bits, odd[k] >> weight_bits)
  }

  rows.woven(even, odd)
}

// A tap's weight is the product of the distances to all the other taps, over its denominator. The
// products are built up from both ends, with 24 bits after the point.
inline fn weights_at(fraction: Fraction) -> [i32; taps] {
  claim every weight in result { is_weight(weight) }
  claim never panics

  position = taps_before * ticks_per_sample + fraction
  var earlier = [1 << 24; taps], later = [1 << 24; taps]
  for tap in 1..taps {
    earlier[tap] = (earlier[tap - 1] * (position - (tap - 1) * ticks_per_sample)) >> tick_bits
    mirror = taps - tap
    later[mirror - 1] = (later[mirror] * (position - mirror * ticks_per_sample)) >> tick_bits
  }

  // The middle taps' products are only small enough when they're bounded an eighth at a time.
  prove -(240 << 48) <= earlier[2] * later[2] <= 240 << 48
  prove 0 <= earlier[3] * later[3] <= 288 << 48
  prove -(288 << 48) <= earlier[4] * later[4] <= 0
  prove -(240 << 48) <= earlier[5] * later[5] <= 240 << 48
  var weights = [i32(0); taps]
  for tap in 0..taps {
    weights[tap] = i32((earlier[tap] * later[tap] / denominators[tap]) >> (48 - weight_bits))
  }

  weights
}
