// Finds where the cycles start, to a fraction of a sample.
//
// Only the packer runs this, and it writes the lengths to the file. So floats are safe here, and a
// wrong answer can only make the file larger.
//
// Zero crossings give a rough length. Then the phase of the fundamental is measured about once a
// cycle, and each cycle starts where that phase comes round again. Following the phase, and not the
// frequency, keeps old library shapes lined up however long they've waited.
import math { tau }
import ./cycle { Length, ticks_per_sample }
import ./layout { Layout, phase_count }

// For samples that have no cycles to find.
const default_length = 256 * ticks_per_sample

// A fundamental below this share of its strongest is an outage, and isn't followed.
const weakest = 0.02

// The cycles follow each other from the first frame, and the last one reaches the end or beyond.
// `is_reversed` says that the phases come in the order A, C, B.
pub data Track { lengths: List<Length>, is_reversed: Bool = false }

// Follows the voltages, or the currents if there's no voltage.
pub fn track(layout: Layout, frames: [u8]) -> Track {
  frame_count = frames.size / layout.frame_size()
  for first in [0, phase_count] {
    phases = List.filled_by(phase_count, phase => centered(layout.samples(frames, first + phase)))
    if rough_length(phases) is some(length) { return follow(phases, length) }
  }

  count = (frame_count * ticks_per_sample).ceil_div(default_length)
  Track { lengths: List.filled(count, default_length) }
}

fn centered(samples: [i32]) -> List<F64> {
  mean = F64(samples.sum(sample => Int(sample))) / F64(max(samples.size, 1))
  samples.map(sample => F64(sample) - mean)
}

// The usual number of samples between the strongest phase's rises, if most of the gaps agree.
fn rough_length(phases: [List<F64>]) -> F64? {
  samples = try phases.max_by(phase => math.dot(phase, phase))
  threshold = (math.dot(samples, samples) / F64(samples.size)).sqrt() / 2.0

  var rises = List<Int>(), was_low = false
  for i, sample in samples {
    if sample < -threshold {
      was_low = true
    } else if was_low and sample > threshold {
      rises.push(i)
      was_low = false
    }
  }

  if rises.size < 2 { return none }
  gaps = List.filled_by(rises.size - 1, i => rises[i + 1] - rises[i]).sorted()
  median = gaps[gaps.size / 2]
  usual = gaps.filter(gap => (gap - median).abs() <= 1 + median / 50)
  if 2 * usual.size < gaps.size or not cycle.shortest <= median <= cycle.longest { return none }
  F64(usual.sum()) / F64(usual.size)
}

data Phasor { real: F64, imaginary: F64 }

fn Phasor.strength(self) -> F64 { (@real * @real + @imaginary * @imaginary).sqrt() }

// Adds up the three phases, once each has been turned to line up with the first. `direction` is 1
// if B lags A, and -1 if it leads. The sum stays steady when a phase dips or is lost.
fn sequence(phases: [Phasor], direction: F64) -> Phasor {
  sine = direction * (0.75).sqrt()
  Phasor {
    real: phases[0].real
      - (phases[1].real + phases[2].real) / 2.0
      - sine * (phases[1].imaginary - phases[2].imaginary),
    imaginary: phases[0].imaginary
      - (phases[1].imaginary + phases[2].imaginary) / 2.0
      + sine * (phases[1].real - phases[2].real),
  }
}

fn follow(phases: [List<F64>], rough: F64) -> Track {
  frame_count = phases[0].size
  spacing = rough.round().to_int() else panic("a rough length is in range")

  // A Hann window of two cycles is blind to the harmonics, and to an offset.
  weight = List.filled_by(2 * spacing, i => 1.0 + (tau * F64(i - spacing) / rough / 2.0).cos())
  cosines = List.filled_by(2 * spacing, i => weight[i] * (tau * F64(i - spacing) / rough).cos())
  sines = List.filled_by(2 * spacing, i => -weight[i] * (tau * F64(i - spacing) / rough).sin())

  var forward = List<Phasor>(), reversed = List<Phasor>()
  for start in 0..=frame_count - 2 * spacing by spacing {
    each_phase = phases.map(samples => {
      window = samples[start..start + 2 * spacing]
      Phasor { real: math.dot(window, cosines), imaginary: math.dot(window, sines) }
    })

    forward.push(sequence(each_phase, 1.0))
    reversed.push(sequence(each_phase, -1.0))
  }

  is_reversed = reversed.sum(phasor => phasor.strength()) > forward.sum(phasor => phasor.strength())
  passed = cycles_passed(if is_reversed { reversed } else { forward }, F64(spacing) / rough)
  Track { lengths: cut(passed, spacing, frame_count), is_reversed }
}

// How many cycles have passed at the first frame, and at each measurement. `advance` is how many
// are expected between two, and is all that there is to go on during an outage.
fn cycles_passed(phasors: [Phasor], advance: F64) -> List<F64> {
  var strongest = 0.0
  for phasor in phasors { strongest = max(strongest, phasor.strength()) }

  var passed: List<F64> = [0.0], origin: F64? = none
  for i, phasor in phasors {
    var cycles = passed[i] + advance
    if phasor.strength() > weakest * strongest {
      ahead = phasor.imaginary.atan2(phasor.real) / tau - cycles
      start = origin else ahead
      origin = start
      cycles += (ahead - start) - (ahead - start).round()
    }

    passed.push(cycles)
  }

  if passed.size < 3 { return [0.0, advance] }

  // No window fits around the first frame, so the first step is taken to be like the second.
  correction = passed[2] - passed[1] - advance
  for edit cycles in passed[1..] { cycles += correction }
  passed
}

// Ends a cycle wherever `passed`, whose items are `spacing` samples apart, reaches a whole number.
// Its last step is carried on to the end of the frames.
fn cut(passed: [F64], spacing: Size, frame_count: Size) -> List<Length> {
  var lengths = List<Length>(), start = 0, at: Size = 0
  while start.ceil_div(ticks_per_sample) < frame_count {
    whole = F64(lengths.size + 1)
    while at + 2 < passed.size and passed[at + 1] < whole { at += 1 }
    end = (F64(at) + (whole - passed[at]) / (passed[at + 1] - passed[at])) * F64(spacing)

    // Catching up with a jump in phase could take a cycle that the format doesn't allow. Then the
    // next ones make up the rest.
    length = (end * F64(ticks_per_sample) - F64(start)).round()
      .to_int_clamped(cycle.shortest * ticks_per_sample, cycle.longest * ticks_per_sample - 1)
    lengths.push(length)
    start += length
  }

  lengths
}
