fn applied(adjustment: Adjustment, replayed: [i32]) -> List<i32> {
  count = replayed.size - 2
  var points = (copy replayed) + List.filled(rows.width, i32(77))
  adjustment.apply(edit points, count)
  copy points[..count]
}

test "applying matches a plain version" (given: Adjustment, points: List<i32>) {
  var adjustment = given
  for term in each(0, 2, 4)..4 { adjustment.terms[term] = 0 }
  replayed = points + [1, 2, 3]
  count = points.size + 1
  predicted = applied(adjustment, replayed)

  steps = step_bits(adjustment.coarseness, count)
  factors = List.filled_by(5, k => i128(i32.wrap(i128(adjustment.terms[k]) << steps[k])))
  for i, found in predicted {
    point = i128(replayed[i + 1])
    slope = i128(i32.wrap(Int(replayed[i + 2]) - replayed[i]))
    steady = (factors[0] * point + factors[1] * slope) >> 24
    changing = i128(i32.wrap((factors[2] * point + factors[3] * slope) >> 24))
    ramp = i * ((1 << 21) / count) - (1 << 20)
    expect found == i32.wrap(point + steady + ((changing * ramp) >> 20) + factors[4])
  }
}

test "an adjustment reads back, from as many bits as its size says" (adjustment: Adjustment) {
  var out = Writer.new()
  adjustment.write(edit out)
  bytes = out.finish()
  var input = Reader { bytes }
  found = read(edit input)
  expect found == adjustment or (found.is_none() and adjustment.is_none())
  expect input.position == adjustment.size()
}
