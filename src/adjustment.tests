import math { tau }

fn wave(count: Size, value_at: fn(F64) -> F64) -> List<i32> {
  List.filled_by(
    count,
    i => i32(value_at(F64(i) / 256.0).round().to_int() else panic("it's small")),
  )
}

fn applied(adjustment: Adjustment, replayed: [i32]) -> List<i32> {
  count = replayed.size - 2
  var predicted = List.filled(rows.room_for(count), i32(0))
  padded = (copy replayed) + List.filled(rows.width, i32(77))
  adjustment.apply(padded, count, (at, row) => rows.store(edit predicted, at, row))
  copy predicted[..count]
}

fn mains(time: F64) -> F64 { 1_000_000.0 * (tau * time).sin() }

// The largest error that's left once a plain cycle has been adjusted to fit this one.
fn worst_error(value_at: fn(F64) -> F64) -> u32 {
  replayed = wave(258, time => mains(time - 1.0 / 256.0))
  actual = wave(256, value_at)
  predicted = applied(fit(replayed, actual, 16), replayed)
  List.filled_by(256, i => (actual[i] - predicted[i]).abs()).max() else panic("it has points")
}

test "a dip, a jump in phase, a swell, a new frequency and an offset are all followed" {
  expect worst_error(time => 0.4 * mains(time)) < 16
  expect worst_error(time => mains(time + 0.03)) < 16
  expect worst_error(time => (1.0 + 0.1 * time) * mains(time)) < 16
  expect worst_error(time => mains(time * 1.0004)) < 16
  expect worst_error(time => mains(time) + 5000.0) < 16
  expect worst_error(_ => 0.0) < 16
}

test "a cycle that already fits, or has nothing to go on, is left alone" {
  replayed = wave(258, mains)
  expect fit(replayed, replayed[1..257], 16).size() == 1
  expect fit([0; 258], [0; 256], 16).size() == 1
}

test "any points can be fitted" (points: List<i32>, actual: i32) {
  replayed = points + [1, 2, 3]
  _ = fit(replayed, List.filled(points.size + 1, actual), 1)
}

test "applying matches a plain version" (given: Adjustment, points: List<i32>) {
  var adjustment = given
  for term in each(0, 2, 4)..4 { adjustment.terms[term] = 0 }
  replayed = points + [1, 2, 3]
  count = points.size + 1
  predicted = applied(adjustment, replayed)

  steps = step_bits(adjustment.coarseness, count)
  factors = List.filled_by(5, k => i128(i32.wrap(i128(adjustment.terms[k]) << steps[k])))
  for i, found in predicted {
    point = i128(replayed[i + 1])
    slope = i128(i32.wrap(Int(replayed[i + 2]) - replayed[i]))
    steady = (factors[0] * point + factors[1] * slope) >> 24
    changing = i128(i32.wrap((factors[2] * point + factors[3] * slope) >> 24))
    ramp = i * ((1 << 21) / count) - (1 << 20)
    expect found == i32.wrap(point + steady + ((changing * ramp) >> 20) + factors[4])
  }
}

test "an adjustment reads back, from as many bits as its size says" (adjustment: Adjustment) {
  var out = Writer.new()
  adjustment.write(edit out)
  bytes = out.finish()
  var input = Reader { bytes }
  found = read(edit input)
  expect found == adjustment or (found.is_none() and adjustment.is_none())
  expect input.position == adjustment.size()
}
