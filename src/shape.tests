import math { tau }
import random
import ./cycle { Length }
import ./plain

fn Shape.set_to(edit self, cycle: Cycle, before: [i32; margin], samples: [i32]) {
  padded = (copy samples) + List.filled(rows.width, i32(77))
  @set(cycle, before, at => rows.load(padded, at))
}

fn Shape.replayed(self, cycle: Cycle, ahead: Thirds) -> List<i32> {
  count = cycle.sample_count() + 2
  var out = List.filled(rows.room_for(count), i32(0))
  @replay(cycle, ahead, count, edit out)
  copy out[..count]
}

// A fundamental with a fifth harmonic, at a time that's measured in cycles.
fn wave(time: F64) -> F64 {
  4_000_000.0 * (tau * time).sin() + 200_000.0 * (5.0 * tau * time).cos()
}

fn sampled(cycle: Cycle, sample: Int, ahead: Int = 0) -> i32 {
  time = F64(cycle.lead() + sample * ticks_per_sample) / F64(cycle.length) + F64(ahead) / 3.0
  i32(wave(time).round().to_int() else panic("the wave is small"))
}

fn shape_of(cycle: Cycle) -> Shape {
  var before = [i32(0); margin], shape = Shape.silence(cycle)
  for i in 0..margin { before[i] = sampled(cycle, i - margin) }
  shape.set_to(cycle, before, List.filled_by(cycle.sample_count(), i => sampled(cycle, i)))
  shape
}

test "the weights match Lagrange's formula" (fraction: Fraction) {
  position = 3.0 + F64(fraction) / 65536.0
  for tap, weight in weights_at(fraction) {
    var exact = F64(1 << 28)
    for other in 0..8 {
      if other != tap { exact *= (position - F64(other)) / F64(tap - other) }
    }

    expect (F64(weight) - exact).abs() < 16.0
  }
}

test "every fraction's weights are in range, and add up to one" {
  for fraction in 0..ticks_per_sample {
    weights = weights_at(fraction)
    expect (weights.sum(weight => Int(weight)) - (1 << 28)).abs() < 32
    expect weights.sum(weight => Int(weight).abs()) < 2 << 28
  }
}

test "a whole position gives the points themselves" (points: [i32; 24]) {
  var out = [i32(0); 16]
  interpolate(points, 3 * ticks_per_sample, 16, edit out)
  expect out[..] == points[3..19]
}

test "any points are interpolated as the plain version does it" (seed: u16, fraction: Fraction) {
  var rng = random.new(seed), out = [i32(0); 48]
  points = List.filled_by(56, _ => i32.wrap(rng.below(1 << 32)))
  position = 3 * ticks_per_sample + fraction
  interpolate(points, position, 48, edit out)
  expect out.map(value => Int(value))
    == plain.interpolate(points.map(point => Int(point)), position, 48)
}

test "a steady 24-bit wave is predicted to a few steps, in any phase" (
  start: u16,
  fraction: u16,
  ahead: Thirds,
) {
  first = Cycle { start, length: 255 * ticks_per_sample + fraction }
  second = first.next(first.length)
  out = shape_of(first).replayed(second, ahead)
  for i, point in out { expect (point - sampled(second, i - 1, ahead)).abs() <= 5 }
}

test "a shape of any length fills a cycle of any other" (
  start: u16,
  stored: Length,
  wanted: Length,
  ahead: Thirds,
) {
  first = Cycle { start, length: stored }
  var shape = Shape.silence(first)
  shape.set_to(first, [1000; margin], List.filled(first.sample_count(), i32(1000)))

  second = first.next(wanted)
  expect shape.replayed(second, ahead).all(point => point == 1000)
}
