import random
import ./cycle { ticks_per_sample }

const flat_cycle = Cycle { start: 0, length: 16 * ticks_per_sample }

// Teaches the library a cycle whose points all have one value.
fn Library.teach(edit self, used: Rank?, actual: i32, predicted: i32) {
  actuals = [actual; 32]
  predictions = [predicted; 32]
  lesson = Lesson {
    cycle: flat_cycle,
    before: [actual; margin],
    actual: actuals,
    predicted: predictions,
  }

  @learn(used, lesson)
}

fn Library.establish(edit self, value: i32) {
  @teach(none, value, 0)
  for _ in 1..trial_cycles { @teach(0, value, value) }
}

fn Library.values(self) -> List<i32> { @entries.map(entry => entry.shape.ending()[0]) }

test "a matched shape becomes the mean of its cycles, and moves to the front" {
  var library = Library.new()
  library.teach(none, 1000, 0)
  library.teach(none, 5000, 0)
  library.teach(1, 1020, 1000)
  expect library.values() == [1010, 5000]
  library.teach(0, 1040, 1010)
  expect library.values() == [1020, 5000]
}

test "a cycle that's much further off than usual becomes a new shape, and leaves the old one alone" {
  var library = Library.new()
  library.establish(1000)
  library.teach(0, 1100, 1000)
  expect library.values() == [1100, 1000]
}

test "a full library replaces the shape that has gone unused longest" {
  var library = Library.new()
  for load in 1..=8 { library.establish(i32(load * 100)) }
  library.teach(7, 100, 100)
  library.establish(900)
  expect library.values() == [900, 100, 800, 700, 600, 500, 400, 300]
}

test "a long disturbance costs a full library only two of its shapes" {
  var library = Library.new()
  for load in 1..=8 { library.establish(i32(load * 100)) }
  for n in 1..=50 { library.teach(none, i32(n), 0) }
  expect library.values() == [50, 49, 800, 700, 600, 500, 400, 300]
}

test "sums are exact for the longest cycle of the largest points" {
  var rng = random.new(1)
  count = each(12, 17, cycle.longest)
  actual = List.filled_by(rows.room_for(count), _ => i32.min_value() + i32(rng.below(1 << 17)))
  signal = actual[..count].sum(point => -Int(point))
  expect measure(actual, List.filled(actual.size, i32(-1)), count) == (signal - count, signal)
}

test "a mean moves by the rounded share of any gap" (mean: i32, actual: i32, matches: Matches) {
  step = (Int(actual -% mean) * (65_536 / matches) + 32_768) >> 16
  expect moved_toward([mean; 16], [actual; 16], i32(shares[matches]))[0] == mean +% i32.wrap(step)
}
