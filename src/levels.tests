import random
import ./plain

fn size(errors: [u32], start: Level) -> Int { plain.settled(errors, start).1 }

test "silence takes a bit for each group, and a spike takes a few bytes" {
  expect size([u32(0); 256], 0) == 8

  var errors = [u32(3); 256]
  quiet = size(errors, 2)
  errors[100] = 60_000
  expect size(errors, 2) <= quiet + 48
}

// The fewest bits that any levels could give, by trying every level after every other.
fn plain_fewest_bits(errors: [u32], start: Level) -> Int {
  var totals = List.filled_by(33, level => if level == start { 0 } else { 1 << 40 })
  for group in errors.chunks(group_size) {
    totals = List.filled_by(33, level => {
      bits = if level == 0 { 0 } else { group.sum(error => code_size(error, level - 1)) }
      ways = List.filled_by(33, last => totals[last] + numbers.signed_size(i32(level - last)))
      is_possible = level > 0 or group.all(error => error == 0)
      if is_possible { bits + (ways.min() else panic("there are 33")) } else { 1 << 40 }
    })
  }

  totals.min() else panic("there are 33")
}

test "levels that suit the mean are within a hundredth of the best, for noise of any size" {
  spread = each(0.5, 1.0, 1.4, 2.0, 2.7, 5.0, 90.0, 1e6)
  var rng = random.new(1)
  errors = List.filled_by(1_024, _ => {
    numbers.zigzag(i32((spread * rng.normal()).round().to_int() else panic("it's small")))
  })

  start = plain.settled(errors, 0).0[0]
  expect 100 * size(errors, start) <= 101 * plain_fewest_bits(errors, start)
}
