// Finds where the cycles start, to a fraction of a sample.
//
// Only the packer runs this, and it writes the lengths to the file. So floats are safe here, and a
// wrong answer can only make the file larger.
//
// Zero crossings give a rough length. Then the phase of the fundamental is measured about once a
// cycle, and each cycle starts where that phase comes round again. Following the phase, and not the
// frequency, keeps old library shapes lined up however long they've waited.
import math { tau }
import ./cycle { Length, ticks_per_sample }
import ./layout { Channel, Columns, Layout, channel_count, phase_count }
import ./rows

// For samples that have no cycles to find.
const default_length = 256 * ticks_per_sample

// A fundamental below this share of its strongest is an outage, and isn't followed.
const weakest = 0.02

// The cycles follow each other from the first frame, and the last one reaches the end or beyond.
// `is_reversed` says that the phases come in the order A, C, B.
pub data Track { lengths: List<Length>, is_reversed: Bool = false }

// Follows the voltages, or the currents if there's no voltage.
pub fn track(layout: Layout, frames: [u8]) -> Track {
  frame_count = frames.size / layout.frame_size()
  for first in [0, phase_count] {
    phases = Phases { layout, frames, first }
    if (phases.quick_length() else phases.rough_length()) is some(length) {
      return follow(phases, length)
    }
  }

  count = (frame_count * ticks_per_sample).ceil_div(default_length)
  Track { lengths: List.filled(count, default_length) }
}

// The three voltages or the three currents, which start at the channel `first`.
data Phases { layout: Layout, frames: [u8], first: Int } where 0 <= first <= phase_count

fn Phases.frame_count(self) -> Size { @frames.size / @layout.frame_size() }

fn Phases.slot(self, phase: Int) -> Channel { @layout.slot(@first + phase) }

fn Phases.part(self, start: Size, count: Size) -> Phases {
  size = @layout.frame_size()
  Phases { ..self, frames: @frames[start * size..(start + count) * size] }
}

// Passes on the frames a few at a time, with the number of the first and how many there are.
fn Phases.each_run(self, use: fn(Size, Size, Columns)) {
  var columns = Columns.new()
  for start in 0..@frame_count() by 512 {
    count = min(@frame_count() - start, 512)
    columns.split(@layout, @frames[start * @layout.frame_size()..], count, 0)
    use(start, count, columns)
  }
}

const glimpse_frames = 4_096

// If two short stretches agree on a length, the rest needn't be searched.
fn Phases.quick_length(self) -> F64? {
  if @frame_count() < 4 * glimpse_frames { return none }
  early = try @part(@frame_count() / 4, glimpse_frames).rough_length()
  late = try @part(3 * @frame_count() / 4, glimpse_frames).rough_length()
  if (early - late).abs() < early / 200.0 { (early + late) / 2.0 } else { none }
}

// The usual number of samples between the strongest phase's rises, if most of the gaps agree.
fn Phases.rough_length(self) -> F64? {
  var sums = [0.0; phase_count], squares = [0.0; phase_count]
  @each_run((_, count, columns) => {
    for phase in 0..phase_count {
      values = columns.column(@slot(phase))[..count].map(sample => F64(sample))
      sums[phase] += math.sum(values)
      squares[phase] += math.dot(values, values)
    }
  })

  frames = F64(max(@frame_count(), 1))
  powers =
    List.filled_by(phase_count, phase => squares[phase] / frames - (sums[phase] / frames).powi(2))
  strongest = try powers.find_max_by(power => power)
  (mean, threshold) = (sums[strongest] / frames, max(powers[strongest], 0.0).sqrt() / 2.0)

  var rises = List<Int>(), was_low = false
  @each_run((start, count, columns) => {
    for i, sample in columns.column(@slot(strongest))[..count] {
      if F64(sample) - mean < -threshold {
        was_low = true
      } else if was_low and F64(sample) - mean > threshold {
        rises.push(start + i)
        was_low = false
      }
    }
  })

  if rises.size < 2 { return none }
  gaps = List.filled_by(rises.size - 1, i => rises[i + 1] - rises[i])
  median = gaps.sorted()[gaps.size / 2]
  usual = gaps.filter(gap => agrees(gap, median))

  // While the frequency sweeps, each gap only agrees with those beside it.
  steady = List.filled_by(gaps.size - 1, i => agrees(gaps[i + 1], gaps[i])).count(does => does)
  if 2 * max(usual.size, steady) < gaps.size { return none }
  if not cycle.shortest <= median <= cycle.longest { return none }
  F64(usual.sum()) / F64(usual.size)
}

fn agrees(gap: Int, other: Int) -> Bool { (gap - other).abs() <= 1 + other / 50 }

data Phasor { real: F64, imaginary: F64 }

fn Phasor.strength(self) -> F64 { (@real * @real + @imaginary * @imaginary).sqrt() }

// A Hann window of two cycles is blind to the harmonics, and to an offset. These are its two halves
// times a cosine, and then times a sine. Each is followed by zeros, for rows to run into.
type Window = [List<F32>; 4]

fn window_for(rough: F64, spacing: Size) -> Window {
  var window: Window = [[], [], [], []]
  for half in 0..2 {
    for i in 0..spacing {
      angle = tau * F64(i + (half - 1) * spacing) / rough
      weight = 1.0 + (angle / 2.0).cos()
      window[half].push(F32(weight * angle.cos()))
      window[2 + half].push(F32(-weight * angle.sin()))
    }
  }

  for edit part in window { part.grow_by(rows.width, 0.0) }
  window
}

// Four sums for each phase, and four that aren't used.
type Sums = [F32; rows.width]

// Multiplies `spacing` frames of each phase by each part of the window.
simd fn Phases.measure(self, start: Size, spacing: Size, window: Window) -> Sums {
  slots = [@slot(0), @slot(1), @slot(2)]
  var sums = [[F32(0); rows.width]; rows.width]
  @layout.each_tile(@frames[start * @layout.frame_size()..], spacing, (at, tile) => {
    for phase in 0..phase_count {
      samples = rows.of(k => F32(tile[slots[phase]][k]))
      for part in 0..4 {
        (weights, r) = (rows.load(window[part], at), 4 * phase + part)
        sums[r] = rows.of(k => samples[k].mul_add(weights[k], sums[r][k]))
      }
    }
  })

  rows.totals_of_16(r => sums[r], (a, b) => a + b)
}

// A phase's fundamental. A window rises over the earlier stretch, and falls over the later.
fn fundamental(earlier: Sums, later: Sums, phase: Int) -> Phasor {
  Phasor {
    real: F64(earlier[4 * phase]) + F64(later[4 * phase + 1]),
    imaginary: F64(earlier[4 * phase + 2]) + F64(later[4 * phase + 3]),
  }
}

// Adds up the phases, as if each lagged the one before by `lag` radians. If they do, the sum stays
// steady when one dips or is lost.
fn lined_up(measured: [[Phasor; phase_count]], lag: F64) -> List<Phasor> {
  (cosine, sine) = (lag.cos(), lag.sin())
  measured.map(([a, b, c]) => Phasor {
    real: a.real + cosine * (b.real + c.real) - sine * (b.imaginary - c.imaginary),
    imaginary: a.imaginary + cosine * (b.imaginary + c.imaginary) + sine * (b.real - c.real),
  })
}

fn follow(phases: Phases, rough: F64) -> Track {
  frame_count = phases.frame_count()
  spacing = rough.round().to_int() else panic("a rough length is in range")
  window = window_for(rough, spacing)

  var measured = List<[Phasor; phase_count]>(), earlier: Sums = [0.0; rows.width]
  for start in 0..=frame_count - spacing by spacing {
    later = phases.measure(start, spacing, window)
    if start > 0 {
      measured.push([
        fundamental(earlier, later, 0),
        fundamental(earlier, later, 1),
        fundamental(earlier, later, 2),
      ])
    }

    earlier = later
  }

  // B may lag A, lead it or be in step with it. Any three phases are a sum of those three kinds of
  // supply, so at least one is strong.
  sums = [tau / 3.0, -tau / 3.0, 0.0].map(lag => lined_up(measured, lag))
  strengths = sums.map(phasors => phasors.sum(phasor => phasor.strength()))
  strongest = strengths.find_max_by(strength => strength) else panic("there are three")
  passed = cycles_passed(sums[strongest], F64(spacing) / rough)
  Track { lengths: cut(passed, spacing, frame_count), is_reversed: strengths[1] > strengths[0] }
}

// How many cycles have passed at the first frame, and at each measurement. `advance` is how many
// are expected between two, and is all that there is to go on during an outage.
fn cycles_passed(phasors: [Phasor], advance: F64) -> List<F64> {
  var strongest = 0.0
  for phasor in phasors { strongest = max(strongest, phasor.strength()) }

  var passed: List<F64> = [0.0], origin: F64? = none
  for i, phasor in phasors {
    var cycles = passed[i] + advance
    if phasor.strength() > weakest * strongest {
      ahead = phasor.imaginary.atan2(phasor.real) / tau - cycles
      start = origin else ahead
      origin = start
      cycles += (ahead - start) - (ahead - start).round()
    }

    passed.push(cycles)
  }

  if passed.size < 3 { return [0.0, advance] }

  // No window fits around the first frame, so the first step is taken to be like the second.
  correction = passed[2] - passed[1] - advance
  for edit cycles in passed[1..] { cycles += correction }
  passed
}

// Ends a cycle wherever `passed`, whose items are `spacing` samples apart, reaches a whole number.
// Its last step is carried on to the end of the frames.
fn cut(passed: [F64], spacing: Size, frame_count: Size) -> List<Length> {
  var lengths = List<Length>(), start = 0, at: Size = 0
  while start.ceil_div(ticks_per_sample) < frame_count {
    whole = F64(lengths.size + 1)
    while at + 2 < passed.size and passed[at + 1] < whole { at += 1 }
    end = (F64(at) + (whole - passed[at]) / (passed[at + 1] - passed[at])) * F64(spacing)

    // Catching up with a jump in phase could take a cycle that the format doesn't allow. Then the
    // next ones make up the rest.
    length = (end * F64(ticks_per_sample) - F64(start)).round()
      .to_int_clamped(cycle.shortest * ticks_per_sample, cycle.longest * ticks_per_sample - 1)
    lengths.push(length)
    start += length
  }

  lengths
}
