// Finds where the cycles start, to a fraction of a sample.
//
// Only the packer runs this, and it writes the lengths to the file. So floats are safe here, and a
// wrong answer can only make the file larger.
//
// `tone` gives a rough length. Then the phase of the fundamental is measured about once a cycle,
// and each cycle starts where that phase comes round again. Following the phase, and not the
// frequency, keeps old library shapes lined up however long they've waited. Measurements that are
// disturbed are left out.
import math { tau }
import ./cycle { Length, ticks_per_sample }
import ./layout { Channel, Layout, phase_count }
import ./rows
import ./tone { Survey, Tone }

// For samples that have no cycles to find.
const default_length = 256 * ticks_per_sample

// A fundamental below this share of the tone's swing is an outage, and isn't followed.
const weakest = 0.03

// The cycles follow each other from the first frame, and the last one reaches the end or beyond.
// `is_reversed` says that the phases come in the order A, C, B.
pub data Track { lengths: List<Length>, is_reversed: Bool = false }

// Follows the voltages or the currents, whichever have the tone.
pub fn track(layout: Layout, frames: [u8]) -> Track {
  frame_count = frames.size / layout.frame_size()
  if frame_count > 0 {
    survey = Survey(layout, frames)
    if tone.find(survey) is some(found) {
      first = found.channel - found.channel % phase_count
      centers = [0, 1, 2].map(phase => F32(survey.median(first + phase)))
      return follow(Phases { layout, frames, first, centers }, found)
    }
  }

  count = (frame_count * ticks_per_sample).ceil_div(default_length)
  Track { lengths: List.filled(count, default_length) }
}

// The three voltages or the three currents, which start at the channel `first`. Each is measured
// from its center, so that an offset doesn't swamp the precision.
data Phases { layout: Layout, frames: [u8], first: Int, centers: List<F32> }
  where 0 <= first <= phase_count

fn Phases.frame_count(self) -> Size { @frames.size / @layout.frame_size() }

fn Phases.slot(self, phase: Int) -> Channel { @layout.slot(@first + phase) }

data Phasor { real: F64, imaginary: F64 }

fn Phasor.strength(self) -> F64 { (@real * @real + @imaginary * @imaginary).sqrt() }

// A Hann window of two cycles is blind to the harmonics, and to an offset. It rises over one
// stretch of frames and falls over the next, so each stretch is measured by both halves.
data Window { rising: HalfWindow, falling: HalfWindow }

// The weights times a cosine, times a sine, and alone. Each list is followed by zeros, for rows to
// run into.
data HalfWindow { cosines: List<F32> = [], sines: List<F32> = [], weights: List<F32> = [] }

fn Window.new(rough: F64, spacing: Size) -> Window {
  Window { rising: HalfWindow(rough, -spacing, 0), falling: HalfWindow(rough, 0, spacing) }
}

// `from` and `to` are in samples from the window's middle.
fn HalfWindow.new(rough: F64, from: Int, to: Int) -> HalfWindow {
  var half = HalfWindow {}
  for i in from..to {
    angle = tau * F64(i) / rough
    weight = 1.0 + (angle / 2.0).cos()
    half.cosines.push(F32(weight * angle.cos()))
    half.sines.push(F32(-weight * angle.sin()))
    half.weights.push(F32(weight))
  }

  half.cosines.grow_by(rows.width, 0.0)
  half.sines.grow_by(rows.width, 0.0)
  half.weights.grow_by(rows.width, 0.0)
  half
}

// Sums of the samples times a half's cosines and its sines, and of their squares times its weights.
data Sums<T> { real: T, imaginary: T, squares: T }

type Row = [F32; rows.width]

// Takes in a row of samples, which starts `at` samples into the half.
inline fn add_row(edit sums: Sums<Row>, samples: Row, half: HalfWindow, at: Size) {
  (cosines, sines) = (rows.load(half.cosines, at), rows.load(half.sines, at))
  weights = rows.load(half.weights, at)
  sums.real = rows.of(k => samples[k].mul_add(cosines[k], sums.real[k]))
  sums.imaginary = rows.of(k => samples[k].mul_add(sines[k], sums.imaginary[k]))
  sums.squares = rows.of(k => (samples[k] * samples[k]).mul_add(weights[k], sums.squares[k]))
}

// The sums of a stretch have a lane for each phase in each half. That leaves two lanes unused, but
// eight rows are quick to total.
type Stretch = Sums<[F32; 8]>

inline fn rising_lane(phase: Int) -> Int { phase }

inline fn falling_lane(phase: Int) -> Int { phase_count + phase }

// Multiplies `spacing` frames of each phase by each half of the window.
simd fn Phases.measure(self, start: Size, spacing: Size, window: Window) -> Stretch {
  slots = [@slot(0), @slot(1), @slot(2)]
  zeros = [F32(0); rows.width]
  var sums = [Sums { real: zeros, imaginary: zeros, squares: zeros }; 8]
  @layout.each_tile(@frames[start * @layout.frame_size()..], spacing, (at, tile) => {
    for phase in 0..phase_count {
      center = @centers[phase]
      samples = rows.of(k => F32(tile[slots[phase]][k]) - center)
      add_row(edit sums[rising_lane(phase)], samples, window.rising, at)
      add_row(edit sums[falling_lane(phase)], samples, window.falling, at)
    }
  })

  Sums {
    real: rows.totals_of_8(lane => sums[lane].real, (a, b) => a + b),
    imaginary: rows.totals_of_8(lane => sums[lane].imaginary, (a, b) => a + b),
    squares: rows.totals_of_8(lane => sums[lane].squares, (a, b) => a + b),
  }
}

// One phase in one window. `power` is its mean square.
data Reading { fundamental: Phasor, power: F64 }

// A window rises over the earlier stretch, and falls over the later. Its weights add up to twice
// `rough`, and a sine times itself averages a half.
fn Reading.new(earlier: Stretch, later: Stretch, phase: Int, rough: F64) -> Reading {
  (rising, falling) = (rising_lane(phase), falling_lane(phase))
  Reading {
    fundamental: Phasor {
      real: (F64(earlier.real[rising]) + F64(later.real[falling])) / rough,
      imaginary: (F64(earlier.imaginary[rising]) + F64(later.imaginary[falling])) / rough,
    },
    power: (F64(earlier.squares[rising]) + F64(later.squares[falling])) / (2.0 * rough),
  }
}

fn Reading.pure_power(self) -> F64 { @fundamental.strength().powi(2) / 2.0 }

// The share of a window's power that its fundamental needs, if the cycles are `length` samples
// long.
fn least_purity(length: F64) -> F64 {
  // Another tone leaks less than this into the fundamental, and a rectifier's pulses have more.
  leak = 0.03

  // White noise puts 1.5 / `length` of its power there on average, and seldom seven times that.
  noise = 10.0 / length

  // Without a limit, the shortest cycles would have to be almost perfect sines.
  min(leak + noise, 0.5)
}

// False in an outage, or if noise or another tone could account for the fundamental.
fn Reading.is_sound(self, found: Tone) -> Bool {
  @fundamental.strength() > weakest * found.swing
    and @pure_power() > least_purity(found.length) * @power
}

// How much a window has besides its fundamentals, or none if no phase is sound.
fn impurity(readings: [Reading], found: Tone) -> F64? {
  if not readings.any(reading => reading.is_sound(found)) { return none }
  pure = readings.sum(reading => reading.pure_power())
  (readings.sum(reading => reading.power) - pure).abs() / pure
}

// How many windows a brief disturbance may spoil.
const brief = 6

// A steady load's impurity wavers from window to window, so another only counts as purer if this
// one has a quarter more. A clean sine has next to none, where a ratio means nothing, so it takes a
// margin as well. These are rules of thumb.
const wavering = 1.25
const usual_margin = 0.002

// In a sweep, the windows get steadily less pure toward the block's ends, so it takes more there.
const end_margin = 0.05

// A disturbed window has purer ones on both sides. A load that switches on may be less pure too,
// but stays so. One side will do if the other can't be seen, as at the edge of a long disturbance.
fn is_disturbed(impurities: [F64?], at: Size) -> Bool {
  own = impurities[at] else return true
  sides = [impurities[..at].last_items(brief), impurities[at + 1..].first_items(brief)]
  is_block_end = sides.any(side => side.size < brief)
  is_edge = sides.any(side => side.any(other => other is none))
  margin = if is_block_end and not is_edge { end_margin } else { usual_margin }
  purer = sides.count(side => {
    side.any(other => other is some(less) and own > wavering * less + margin)
  })

  purer == 2 or (purer == 1 and (is_edge or is_block_end))
}

// The fundamentals, with zeros for those that can't be trusted.
fn trusted(measured: [[Reading; phase_count]], found: Tone) -> List<[Phasor; phase_count]> {
  impurities = measured.map(readings => impurity(readings, found))
  List.filled_by(measured.size, at => {
    var phasors = [Phasor { real: 0.0, imaginary: 0.0 }; phase_count]
    if is_disturbed(impurities, at) { return phasors }
    for phase, reading in measured[at] {
      if reading.is_sound(found) { phasors[phase] = reading.fundamental }
    }

    phasors
  })
}

// Adds up the phases, as if each lagged the one before by `lag` radians. If they do, the sum stays
// steady when one dips or is lost.
fn lined_up(measured: [[Phasor; phase_count]], lag: F64) -> List<Phasor> {
  (cosine, sine) = (lag.cos(), lag.sin())
  measured.map(([a, b, c]) => Phasor {
    real: a.real + cosine * (b.real + c.real) - sine * (b.imaginary - c.imaginary),
    imaginary: a.imaginary + cosine * (b.imaginary + c.imaginary) + sine * (b.real - c.real),
  })
}

fn follow(phases: Phases, found: Tone) -> Track {
  (frame_count, rough) = (phases.frame_count(), found.length)
  spacing = rough.round().to_int() else panic("a rough length is in range")
  window = Window(rough, spacing)

  var measured = List<[Reading; phase_count]>(), earlier: Stretch? = none
  for start in 0..=frame_count - spacing by spacing {
    later = phases.measure(start, spacing, window)
    if earlier is some(stretch) {
      measured.push([
        Reading(stretch, later, 0, rough),
        Reading(stretch, later, 1, rough),
        Reading(stretch, later, 2, rough),
      ])
    }

    earlier = later
  }

  fundamentals = trusted(measured, found)

  // B may lag A, lead it or be in step with it. Any three phases are a sum of those three kinds of
  // supply, so at least one is strong. A loud window counts for no more than a quiet one.
  sums = [tau / 3.0, -tau / 3.0, 0.0].map(lag => lined_up(fundamentals, lag))
  var strengths = [0.0; 3]
  for i in 0..measured.size {
    total = sums.sum(phasors => phasors[i].strength())
    if total == 0.0 { continue }
    for kind in 0..3 { strengths[kind] += sums[kind][i].strength() / total }
  }

  strongest = strengths.find_max_by(strength => strength) else panic("there are three")
  passed = cycles_passed(sums[strongest], F64(spacing) / rough)
  Track { lengths: cut(passed, spacing, frame_count), is_reversed: strengths[1] > strengths[0] }
}

// How many cycles have passed at the first frame, and at each measurement. `advance` is how many
// are expected between two. Where a phasor is zero, the cycles are spread evenly between those on
// either side.
fn cycles_passed(phasors: [Phasor], advance: F64) -> List<F64> {
  var passed: List<F64> = [0.0], origin: F64? = none, latest_step = advance
  for i, phasor in phasors {
    if phasor.strength() == 0.0 { continue }
    (before, steps) = (passed[passed.size - 1], i + 2 - passed.size)

    // In a sweep, a few steps of `advance` could be out by a whole cycle.
    expected = F64(steps) * if 1 < steps <= brief { latest_step } else { advance }
    ahead = phasor.imaginary.atan2(phasor.real) / tau - before - expected
    start = origin else ahead
    origin = start
    step = (expected + (ahead - start) - (ahead - start).round()) / F64(steps)
    for count in 1..=steps { passed.push(before + F64(count) * step) }
    if steps == 1 { latest_step = step }
  }

  // `cut` carries the last step on, which will do for a few cycles but not for an outage.
  if phasors.size - passed.size >= brief { passed.push(passed[passed.size - 1] + advance) }
  if passed.size < 3 { return [0.0, advance] }

  // No window fits around the first frame, so the first step is taken to be like the second.
  correction = passed[2] - passed[1] - advance
  for edit cycles in passed[1..] { cycles += correction }
  passed
}

// Ends a cycle wherever `passed`, whose items are `spacing` samples apart, reaches a whole number.
// Its last step is carried on to the end of the frames.
fn cut(passed: [F64], spacing: Size, frame_count: Size) -> List<Length> {
  var lengths = List<Length>(), start = 0, at: Size = 0
  while start.ceil_div(ticks_per_sample) < frame_count {
    whole = F64(lengths.size + 1)
    while at + 2 < passed.size and passed[at + 1] < whole { at += 1 }
    end = (F64(at) + (whole - passed[at]) / (passed[at + 1] - passed[at])) * F64(spacing)

    // Catching up with a jump in phase could take a cycle that the format doesn't allow. Then the
    // next ones make up the rest.
    length = (end * F64(ticks_per_sample) - F64(start)).round()
      .to_int_clamped(cycle.shortest * ticks_per_sample, cycle.longest * ticks_per_sample - 1)
    lengths.push(length)
    start += length
  }

  lengths
}
