import math { tau }
import random

fn padded(points: [i32]) -> List<i32> { (copy points) + List.filled(rows.room_for(0), i32(77)) }

fn fit(replayed: [i32], actual: [i32], unit: Int) -> Adjustment {
  var fitter = Fitter.new()
  fitter.start(padded(actual), actual.size)
  fitter.add(5, padded(replayed), padded(actual))
  fitter.fit(unit)
  fitter.adjustment(5)
}

fn applied(adjustment: Adjustment, replayed: [i32]) -> List<i32> {
  var points = padded(replayed)
  adjustment.apply(edit points, replayed.size - 2)
  points
}

fn wave(count: Size, value_at: fn(F64) -> F64) -> List<i32> {
  List.filled_by(
    count,
    i => i32(value_at(F64(i) / 256.0).round().to_int() else panic("it's small")),
  )
}

fn mains(time: F64) -> F64 { 1_000_000.0 * (tau * time).sin() }

// The largest error that's left once a plain cycle has been adjusted to fit this one.
fn worst_error(value_at: fn(F64) -> F64) -> u32 {
  replayed = wave(258, time => mains(time - 1.0 / 256.0))
  actual = wave(256, value_at)
  predicted = applied(fit(replayed, actual, 16), replayed)
  List.filled_by(256, i => (actual[i] - predicted[i]).abs()).max() else panic("it has points")
}

test "a dip, a jump in phase, a swell, a new frequency and an offset are all followed" {
  expect worst_error(time => 0.4 * mains(time)) < 16
  expect worst_error(time => mains(time + 0.03)) < 16
  expect worst_error(time => (1.0 + 0.1 * time) * mains(time)) < 16
  expect worst_error(time => mains(time * 1.0004)) < 16
  expect worst_error(time => mains(time) + 5000.0) < 16
  expect worst_error(_ => 0.0) < 16
}

test "a cycle that already fits, or has nothing to go on, is left alone" {
  replayed = wave(258, mains)
  expect fit(replayed, replayed[1..257], 16).size() == 1
  expect fit([0; 258], [0; 256], 16).size() == 1
}

test "any points can be fitted" (points: List<i32>, actual: i32) {
  replayed = points + [1, 2, 3]
  _ = fit(replayed, List.filled(points.size + 1, actual), 1)
}

// The least squared error that any adjustment could leave, by taking each term out of every sample.
fn plain_least_error(replayed: [i32], actual: [i32]) -> F64 {
  count = actual.size
  points = List.filled_by(count, i => F64(replayed[i + 1]))
  slopes = List.filled_by(count, i => F64(replayed[i + 2] - replayed[i]))
  var columns: List<List<F64>> = [
    points,
    slopes,
    List.filled_by(count, i => F64(i) * points[i]),
    List.filled_by(count, i => F64(i) * slopes[i]),
    List.filled(count, 1.0),
    actual.map(point => F64(point)),
  ]

  for term in 0..term_count {
    for later in term + 1..=term_count {
      share = math.dot(columns[term], columns[later]) / math.dot(columns[term], columns[term])
      for i in 0..count { columns[later][i] -= share * columns[term][i] }
    }
  }

  math.dot(columns[term_count], columns[term_count])
}

test "fitting the outline leaves little more error than fitting every sample" {
  count = each(31, 64, 200, 255, 256, 257, 300, 1_000)
  var rng = random.new(count), found = 0.0, least = 0.0
  for _ in 0..20 {
    (gain, swell, lag) = (0.5 + rng.float(), rng.float() / 100.0, rng.float() / 2_000.0)
    replayed = wave(count + 2, i => distorted((256.0 * i - 1.0) / F64(count)))
    actual = wave(count, i => {
      time = 256.0 * i / F64(count)
      (gain + swell * time) * distorted(time * (1.0 + lag) - lag) + 300.0 * rng.normal()
    })

    predicted = applied(fit(replayed, actual, 16), replayed)
    for i, point in actual { found += F64(point - predicted[i]).powi(2) }
    least += plain_least_error(replayed, actual)
  }

  // Rounding the terms, and leaving out the slight ones, costs some samples' worth of noise.
  expect found < least * (1.0 + 30.0 / F64(count))
}

fn distorted(time: F64) -> F64 {
  mains(time) + mains(3.0 * time) / 5.0 + mains(5.0 * time) / 20.0
}
