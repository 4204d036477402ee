// Picks the level of each group of errors, for rice.stet, and counts the bits that they'll take.
// Only the packer runs this.
import ./numbers
import ./rice { Level, code_size, escape, group_size }
import ./rows

// `estimate` looks at this many groups at once, so errors need room for a whole number of batches.
const batch_groups = 8
const batch_size = batch_groups * group_size

pub fn room_for(count: Size) -> Size { count.round_up(batch_size) + group_size }

// A group's errors are too large for `estimate` if they add up to this.
const large_sum = 1 << 26

// If it isn't exact, the errors take at least this many bits.
pub data Estimate { bits: Int = 0, is_exact: Bool = true }

// One number for each group of a batch.
type Groups<T> = [T; batch_groups]

inline fn groups<T: Plain>(item: fn(Int) -> T) -> Groups<T> {
  var row = [item(0); batch_groups]
  for g in 0..batch_groups { row[g] = item(g) }
  row
}

// Scratch space for `estimate`: what's known of one list of errors, part of the way through a
// batch.
pub type Progress {
  totals: Groups<u32> = [0; batch_groups],
  levels: Groups<i32> = [0; batch_groups],
  lows: Groups<Low> = [0; batch_groups],
  highs: Groups<u32> = [0; batch_groups],
  last: i32 = 0,
  change_bits: Int = 0,
}

type Low = u32 where it < 32

pub fn Progress.new() -> Progress { Progress {} }

// Takes several lists of `count` errors, `stride` apart, whose last groups are filled out with
// zeros. It gives each group the level that suits its mean, and says how many bits each list takes
// after `settle`. That's exact unless some group has an escape, or is large.
//
// Each step ends in a long wait for a sum, so it's taken for every list before the next step.
pub simd fn estimate(
  errors: [u32],
  stride: Size,
  count: Size,
  start: Level,
  edit workings: [Progress],
  edit levels: [i32],
  edit estimates: [Estimate],
) {
  require workings.size == estimates.size

  for edit progress in workings { (progress.last, progress.change_bits) = (i32(start), 0) }
  estimates.fill(Estimate {})
  for first in 0..count by batch_size {
    left = i32(min(count - first, batch_size))
    sizes = groups(g => (left -% i32(g * group_size)).clamp(0, group_size))
    for list, edit progress in workings {
      batch = errors[list * stride + first..][..batch_size]
      progress.totals = group_sums(batch, (_, a, b) => min(a, large_sum) +% min(b, large_sum))
    }

    for list, edit progress in workings {
      progress.suit(sizes, left % group_size != 0)
      edit saved = levels[(list * stride + first) / group_size..][..batch_groups]
      for g in 0..batch_groups { saved[g] = progress.levels[g] }
    }

    for list, edit progress in workings {
      batch = errors[list * stride + first..][..batch_size]
      lows = progress.lows
      progress.highs = group_sums(batch, (g, a, b) => {
        (x, y) = (a >> Int(lows[g]), b >> Int(lows[g]))
        if (x | y) < escape { x +% y } else { spike }
      })
    }

    for list, edit progress in workings {
      progress.count_bits(
        errors[list * stride + first..][..batch_size],
        sizes,
        edit estimates[list],
      )
    }
  }

  // Settling a group may change its level, but every change takes at least a bit.
  group_count = count.ceil_div(group_size)
  for list, edit found in estimates {
    found.bits += if found.is_exact { workings[list].change_bits } else { group_count }
  }
}

// An escape is counted as this, which no sum of smaller high parts can reach.
const spike = 1 << 16

// For each group, the sum of what `pair` makes of its errors, taken two at a time.
inline fn group_sums(batch: [u32], pair: fn(Int, u32, u32) -> u32) -> Groups<u32> {
  rows.totals_of_8(
    g => {
      (a, b) = (rows.load(batch, g * group_size), rows.load(batch, g * group_size + rows.width))
      rows.of(k => pair(g, a[k], b[k]))
    },
    (a, b) => a +% b,
  )
}

// The level of the group before each.
inline fn Progress.before(self) -> Groups<i32> {
  groups(g => if g == 0 { @last } else { @levels[(g + batch_groups - 1) % batch_groups] })
}

inline fn Progress.suit(edit self, sizes: Groups<i32>, has_short_group: Bool) {
  (totals, last) = (@totals, @last)
  @levels = groups(g => suited_level(totals[g], sizes[g], last))

  // A short group would keep almost any level, so it's offered the one just before it.
  if has_short_group {
    before = @before()
    @levels = groups(g => suited_level(totals[g], sizes[g], before[g]))
  }

  for g in 0..batch_groups { @lows[g] = u32.wrap(@levels[g] -% 1) & 31 }
}

// The best level is about the width of the mean, once a half is added to that. The last level is
// kept if it would lose no more than the four bits that it takes to leave it and come back.
inline fn suited_level(total: u32, size: i32, last: i32) -> i32 {
  (sum, count) = (F32(i32.wrap(min(total, large_sum << 4))), F32(max(size, 1)))
  weight = sum.mul_add(0.98, 0.49 * count)
  best = i32(32 - u32((weight * (1.0 / count)).to_int_clamped(1, 1 << 30)).leading_zeros())
  step = F32.from_bits(u32.wrap(126 +% last) <<% 23)
  is_near = (last > 0) & (weight >= (count - 4.0) * step) & (weight <= 2.0 * (count + 4.0) * step)
  if total == 0 { 0 } else if is_near { last } else { best }
}

inline fn Progress.is_unusual(self, g: Int) -> Bool {
  (@highs[g] >= spike) | (@totals[g] >= large_sum)
}

inline fn Progress.count_bits(edit self, batch: [u32], sizes: Groups<i32>, edit found: Estimate) {
  // Three sums share a word, as each is small: the bits of usual groups, the bits of the changes of
  // level, and the number of other groups.
  before = @before()
  var sums = u32(0)
  for g in 0..batch_groups {
    bits = if @is_unusual(g) { u32(1) << 24 } else { u32.wrap(sizes[g] *% @levels[g]) +% @highs[g] }
    change = numbers.zigzag(@levels[g] -% before[g])
    change_size = u32.wrap(63 - 2 * (change +% 1).leading_zeros())
    sums = sums +% if sizes[g] > 0 { bits +% (change_size <<% 16) } else { 0 }
  }

  found.bits += sums & 0xffff
  @change_bits += (sums >> 16) & 0xff
  @last = @levels[batch_groups - 1]
  if sums >> 24 == 0 { return }

  // At any level, an error takes at least one bit more than its width.
  widths = group_sums(batch, (_, a, b) => u32(64 - a.leading_zeros() - b.leading_zeros()))
  var least = u32(0)
  for g in 0..batch_groups {
    least = least
      +% if @is_unusual(g) & (sizes[g] > 0) { widths[g] +% u32.wrap(sizes[g]) } else { 0 }
  }

  (found.bits, found.is_exact) = (found.bits + least, false)
}

// Looks again at each group that has an escape or is large, and returns how many bits `write`
// takes. A spike sways a group's mean, so it may do better at the level of the group before or
// after it.
pub simd fn settle(errors: [u32], count: Size, start: Level, edit levels: [i32]) -> Int {
  var last: Level = start, total = 0
  for g, group in errors[..count].chunks(group_size) {
    var level: Level = levels[g], bits = size_at(group, level, last)
    var sum = 0, any_bits = u32(0)
    for error in group { (sum, any_bits) = (sum +% error, any_bits | error) }
    if level > 0 and (any_bits >> (level - 1) >= escape or sum >= large_sum) {
      next = if (g + 1) * group_size < count { Int(levels[g + 1]) } else { level - 1 }
      for other in [last, next, (sum / group.size).bit_width()] {
        if other == 0 or other == level { continue }
        other_bits = size_at(group, other, last)
        if other_bits < bits { (level, bits) = (other, other_bits) }
      }
    }

    levels[g] = i32(level)
    (last, total) = (level, total + bits)
  }

  total
}

// How many bits a group takes at a level.
inline fn size_at(group: [u32], level: Level, last: Level) -> Int {
  change_bits = numbers.signed_size(i32(level - last))
  if level == 0 { return change_bits }

  low = level - 1
  var highs = u32(0), any_bits = u32(0)
  for error in group {
    (highs, any_bits) = (highs +% (error >> low), any_bits | (error >> low))
  }

  // The sum is only used if every high part is small, and then it hasn't wrapped.
  if any_bits < escape { return change_bits + group.size * level + highs }
  change_bits + group.sum(error => code_size(error, low))
}
