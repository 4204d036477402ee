// Picks the level of each group of errors, for rice.stet, and counts the bits that they'll take.
// Only the packer runs this.
import ./numbers
import ./rice { Level, LowBits, code_size, escape, group_at, group_bits, group_size, groups_in }
import ./rows

part proofs/levels

// `estimate` looks at this many groups at once, so errors need room for a whole number of batches.
const batch_groups = 8
const batch_size = batch_groups * group_size

pub fn room_for(count: Size) -> Size { count.round_up(batch_size) + group_size }

// A group's errors are too large for `estimate` if they add up to this.
const large_sum = 1 << 26

// The level that `settle` leaves each group at, and how many bits the errors then take. This is the
// packer's coding of some errors, with nothing skipped.
pub spec fn levels_for(errors: [u32], start: Level) -> [i32] {
  opaque

  claim result.size == groups_in(errors.size)
  claim every g in 0..result.size { result[g] == settled(errors, start, g) }

  range_list(0, groups_in(errors.size)).map(g => i32(settled(errors, start, g)))
}

pub spec fn bits_for(errors: [u32], start: Level) -> Int {
  opaque
  rice.size(errors, levels_for(errors, start), start, groups_in(errors.size))
}

// The level that suits group `g`, or `start` for the one before the first. It's offered the last
// batch's level, or in a batch with a short group, the level that the group before it was given.
spec fn suited(errors: [u32], start: Level, g: Int) -> Level {
  opaque

  decreases g + 1

  if not 0 <= g < groups_in(errors.size) { return start }
  first = g - g % batch_groups
  var last = i32(suited(errors, start, first - 1))
  if g > first and min(errors.size - first * group_size, batch_size) % group_size != 0 {
    last = level_for(group_at(errors, g - 1), last)
  }

  Int(level_for(group_at(errors, g), last))
}

spec fn level_for(group: [u32], last: i32) -> i32 {
  suited_level(u32.wrap(capped_sum(group)), i32.wrap(group.size), last)
}

spec fn settled(errors: [u32], start: Level, g: Int) -> Level {
  decreases g + 1

  if not 0 <= g < groups_in(errors.size) { return start }
  level = suited(errors, start, g)
  next = if g + 1 < groups_in(errors.size) {
    suited(errors, start, g + 1)
  } else {
    max(level - 1, 0)
  }

  settled_level(group_at(errors, g), level, settled(errors, start, g - 1), next)
}

spec fn settled_level(group: [u32], level: Level, last: Level, next: Level) -> Level {
  opaque

  claim (result == 0) == (level == 0) and (result == level or is_unusual(group, level))

  if not is_unusual(group, level) { return level }
  mean = (group.sum() / max(group.size, 1)).clamp(0, 0xffff_ffff)
  better(group, last, better(group, last, better(group, last, level, last), next), mean.bit_width())
}

spec fn better(group: [u32], last: Level, level: Level, other: Level) -> Level {
  if other > 0 and group_bits(group, other, last) < group_bits(group, level, last) {
    other
  } else {
    level
  }
}

spec fn is_unusual(group: [u32], level: Level) -> Bool {
  level > 0 and (has_escape(group, level - 1) or group.sum() >= large_sum)
}

spec fn has_escape(group: [u32], low: LowBits) -> Bool {
  any error in group { error >> low >= escape }
}

// One number for each group of a batch.
type Groups<T> = [T; batch_groups]

inline fn groups<T: Plain>(item: fn(Int) -> T) -> Groups<T> {
  var row = [item(0); batch_groups]
  for g in 0..batch_groups { row[g] = item(g) }
  row
}

// One source's errors, and what's known so far of their levels. If `bits` isn't exact, they take at
// least that many.
pub type Trial {
  pub errors: List<u32> = [],
  pub readonly levels: List<i32> = [],
  pub readonly bits: Int = 0,
  pub readonly is_exact: Bool = true,
  progress: Progress = Progress {},
}

// Scratch space for `estimate`, part of the way through a batch.
type Progress {
  totals: Groups<u32> = [0; batch_groups],
  levels: Groups<i32> = [0; batch_groups],
  lows: Groups<Low> = [0; batch_groups],
  highs: Groups<u32> = [0; batch_groups],
  last: i32 = 0,
  change_bits: Int = 0,
}

type InBatch = Int where 0 <= it < batch_groups
type Low = u32 where it < 32

pub fn Trial.new() -> Trial { Trial {} }

pub fn Trial.make_room(edit self, count: Size) {
  @errors.grow_to(room_for(count), 0)
  @levels.grow_to(room_for(count) / group_size, 0)
}

// Whether there are `count` errors, with zeros to fill out their last group.
pub spec fn is_padded(errors: [u32], count: Int) -> Bool {
  0 <= count <= errors.size - group_size and every i in count..count + group_size { errors[i] == 0 }
}

// Whether it has the levels and the size that the errors end up with.
pub spec fn Trial.is_settled(self, count: Int, start: Level) -> Bool {
  0 <= count <= @errors.size
    and groups_in(count) <= @levels.size
    and @levels[..groups_in(count)] == levels_for(@errors[..count], start)
    and @bits == bits_for(@errors[..count], start)
}

pub spec fn Trial.is_estimated(self, count: Int, start: Level) -> Bool {
  opaque

  claim if result {
    0 <= count <= @errors.size and @bits <= bits_for(@errors[..count], start)
  }

  claim if result and @is_exact { @is_settled(count, start) }

  if @is_exact { return @is_settled(count, start) }
  @has_suited(count, start, groups_in(count)) and @bits <= bits_for(@errors[..count], start)
}

// Gives each group the level that suits its mean, and says how many bits each trial takes after
// `settle`. That's exact unless some group has an escape, or is large.
//
// Each step ends in a long wait for a sum, so it's taken for every trial before the next step.
pub simd fn estimate(edit trials: [Trial], count: Size, start: Level) {
  proved require every trial in trials { is_padded(trial.errors, count) }

  claim have_same_errors(trials, old trials)
  claim every trial in trials { trial.is_estimated(count, start) }

  for t in 0..trials.size { trials[t].begin(count, start) }

  spec var batches = 0
  for first in 0..count by batch_size {
    invariant first == batches * batch_size and have_same_errors(trials, old trials)
    invariant every trial in trials { trial.has_reached(:counted, count, start, batches) }

    estimate_batch(edit trials, Batch.new(count, start, first / batch_size))
    spec batches += 1
  }

  for t in 0..trials.size {
    invariant every done in 0..t { trials[done].is_estimated(count, start) }

    trials[t].end(count, start)
  }
}

pub spec fn have_same_errors(trials: [Trial], others: [Trial]) -> Bool {
  trials.size == others.size and every t in 0..trials.size { trials[t].errors == others[t].errors }
}

// Some of the groups of `count` errors, and how many errors each has.
type Batch { count: Size, start: Level, number: Size, sizes: Groups<i32>, has_short_group: Bool }

inline fn Batch.new(count: Size, start: Level, number: Size) -> Batch {
  proved require number * batch_size < count

  claim result.is_valid()
    and result.count == count
    and result.start == start
    and result.number == number

  left = i32(min(count - number * batch_size, batch_size))
  sizes = groups(g => (left -% i32(g * group_size)).clamp(0, group_size))
  Batch { count, start, number, sizes, has_short_group: left % group_size != 0 }
}

inline fn Batch.of(self, errors: [u32]) -> [u32] { errors[@number * batch_size..][..batch_size] }

inline fn estimate_batch(edit trials: [Trial], batch: Batch) {
  proved require batch.is_valid(), every trial in trials { trial.is_at(:counted, batch) }

  claim have_same_errors(trials, old trials)
  claim every trial in trials {
    trial.has_reached(:counted, batch.count, batch.start, batch.number + 1)
  }

  for t in 0..trials.size {
    invariant every i in 0..trials.size {
      trials[i].is_at(if i < t { :totaled } else { :counted }, batch)
    }

    trials[t].add_totals(batch)
  }

  for t in 0..trials.size {
    invariant have_same_errors(trials, old trials)

    // Each loop moves the trials on by one stage.
    invariant every i in 0..trials.size {
      trials[i].is_at(if i < t { :suited } else { :totaled }, batch)
    }

    trials[t].suit(batch)
  }

  for t in 0..trials.size {
    invariant every i in 0..trials.size {
      trials[i].is_at(if i < t { :split } else { :suited }, batch)
    }

    trials[t].add_highs(batch)
  }

  for t in 0..trials.size {
    invariant every i in 0..t {
      trials[i].has_reached(:counted, batch.count, batch.start, batch.number + 1)
    }

    trials[t].count_bits(batch)
  }
}

inline fn Trial.begin(edit self, count: Size, start: Level) {
  proved require is_padded(@errors, count)

  claim @errors == old @errors and @has_reached(:counted, count, start, 0)

  (@bits, @is_exact) = (0, true)
  (@progress.last, @progress.change_bits) = (i32(start), 0)
}

inline fn Trial.add_totals(edit self, batch: Batch) {
  proved require batch.is_valid(), @is_at(:counted, batch)

  claim @errors == old @errors and @is_at(:totaled, batch)

  @progress.totals = capped_sums(@errors, batch)
}

inline fn Trial.suit(edit self, batch: Batch) {
  proved require batch.is_valid(), @is_at(:totaled, batch)

  claim @errors == old @errors and @is_at(:suited, batch)

  @progress.suit(batch)
  prove batch.has_levels(@errors[..batch.count], @progress.levels) by {
    levels_are_suited(@errors[..batch.count], batch, @progress)
  }

  @levels[batch.number * batch_groups..][..batch_groups].copy_from(@progress.levels)
}

inline fn Trial.add_highs(edit self, batch: Batch) {
  proved require batch.is_valid(), @is_at(:suited, batch)

  claim @errors == old @errors and @is_at(:split, batch)

  @progress.highs = high_sums(@errors, batch, @progress.lows)
}

// Settling a group may change its level, but every change takes at least a bit.
inline fn Trial.end(edit self, count: Size, start: Level) {
  proved require @has_reached(:counted, count, start, count.ceil_div(batch_size))

  claim @errors == old @errors and @is_estimated(count, start)

  proof counts_bound_bits(@errors[..count], start, count.ceil_div(batch_size) * batch_groups)
  @bits += if @is_exact { @progress.change_bits } else { count.ceil_div(group_size) }
}

// An escape is counted as this, which no sum of smaller high parts can reach.
const spike = 1 << 16

// For each group, the sum of what `pair` makes of its errors, taken two at a time.
inline fn group_sums(batch: [u32], pair: fn(InBatch, u32, u32) -> u32) -> Groups<u32> {
  claim batch_size <= batch.size
  claim every g in 0..batch_groups { result[g] == u32.wrap(pair_sum(batch, g, pair, rows.width)) }

  rows.totals_of_8(
    g => {
      (a, b) = (rows.load(batch, g * group_size), rows.load(batch, g * group_size + rows.width))
      rows.of(k => pair(g, a[k], b[k]))
    },
    (a, b) => a +% b,
  )
}

inline fn capped_sums(errors: [u32], batch: Batch) -> Groups<u32> {
  proved require batch.is_valid(), is_padded(errors, batch.count)

  claim batch.has_totals(errors[..batch.count], result)

  sums = group_sums(batch.of(errors), (_, a, b) => capped_pair(a, b))
  prove every g in 0..batch.groups() {
    sums[g] == capped_sum(batch.group(errors[..batch.count], g))
  } by {
    capped_pairs_add_up(errors, batch, g)
  }

  sums
}

inline fn capped_pair(a: u32, b: u32) -> u32 { min(a, large_sum) +% min(b, large_sum) }

inline fn high_sums(errors: [u32], batch: Batch, lows: Groups<Low>) -> Groups<u32> {
  proved require batch.is_valid(), is_padded(errors, batch.count)

  claim batch.has_highs(errors[..batch.count], lows, result)

  sums = group_sums(batch.of(errors), (g, a, b) => high_pair(a, b, lows[g]))
  prove every g in 0..batch.groups() {
    is_high_sum(batch.group(errors[..batch.count], g), Int(lows[g]), sums[g])
  } by {
    high_pairs_add_up(errors, batch, lows, g)
  }

  sums
}

inline fn high_pair(a: u32, b: u32, low: Low) -> u32 {
  (x, y) = (a >> Int(low), b >> Int(low))
  if (x | y) < escape { x +% y } else { spike }
}

inline fn width_sums(errors: [u32], batch: Batch) -> Groups<u32> {
  proved require batch.is_valid(), is_padded(errors, batch.count)

  claim every g in 0..batch.groups() {
    result[g] == width_sum(batch.group(errors[..batch.count], g)) <= 1_024
  } by {
    width_pairs_add_up(errors, batch, g)
  }

  group_sums(batch.of(errors), (_, a, b) => width_pair(a, b))
}

inline fn width_pair(a: u32, b: u32) -> u32 { u32(64 - a.leading_zeros() - b.leading_zeros()) }

// The level of the group before each.
inline fn Progress.before(self) -> Groups<i32> {
  groups(g => if g == 0 { @last } else { @levels[(g + batch_groups - 1) % batch_groups] })
}

inline fn Progress.suit(edit self, batch: Batch) {
  claim @totals == old @totals and @last == old @last and @change_bits == old @change_bits
  claim @is_suited(batch) and @has_lows()

  (totals, last) = (@totals, @last)
  @levels = groups(g => suited_level(totals[g], batch.sizes[g], last))

  // A short group would keep almost any level, so it's offered the one just before it.
  if batch.has_short_group {
    before = @before()
    @levels = groups(g => suited_level(totals[g], batch.sizes[g], before[g]))
  }

  for g in 0..batch_groups { @lows[g] = u32.wrap(@levels[g] -% 1) & 31 }
}

// The best level is about the width of the mean, once a half is added to that. The last level is
// kept if it would lose no more than the four bits that it takes to leave it and come back.
inline fn suited_level(total: u32, size: i32, last: i32) -> i32 {
  // Nothing else about it is proved, so the floats can only cost space.
  claim (result == 0) == (total == 0) and (result == last or 0 <= result <= 32)
  claim if 0 <= last { 0 <= result }
  claim never panics

  (sum, count) = (F32(i32.wrap(min(total, large_sum << 4))), F32(max(size, 1)))
  weight = sum.mul_add(0.98, 0.49 * count)
  best = i32(32 - u32((weight * (1.0 / count)).to_int_clamped(1, 1 << 30)).leading_zeros())
  step = F32.from_bits(u32.wrap(126 +% last) <<% 23)
  is_near = (last > 0) & (weight >= (count - 4.0) * step) & (weight <= 2.0 * (count + 4.0) * step)
  if total == 0 { 0 } else if is_near { last } else { best }
}

inline fn Progress.is_unusual(self, g: Int) -> Bool {
  (@highs[g] >= spike) | (@totals[g] >= large_sum)
}

inline fn Trial.count_bits(edit self, batch: Batch) {
  proved require batch.is_valid(), @is_at(:split, batch)

  claim @errors == old @errors
    and @has_reached(:counted, batch.count, batch.start, batch.number + 1)

  spec errors = @errors[..batch.count]
  sums = @progress.sums(batch, proof_only(errors))
  @bits += sums & 0xffff
  @progress.change_bits += (sums >> 16) & 0xff
  if sums >> 24 != 0 {
    widths = width_sums(@errors, batch)
    (@bits, @is_exact) = (@bits + @progress.least_bits(batch, widths, proof_only(errors)), false)
  }

  @progress.last = @progress.levels[batch_groups - 1]
}

// Three sums share a word, as each is small: the bits of usual groups, the bits of the changes of
// level, and the number of other groups.
inline fn Progress.sums(self, batch: Batch, errors: ProofOnly<List<u32>>) -> u32 {
  proved require batch.is_valid(), @has_measured(batch, errors)
  spec added = batch.counts(errors, batch_groups)

  claim result & 0xffff == added.usual_bits and (result >> 16) & 0xff == added.change_bits
  claim result >> 24 == added.unusual and (added.unusual > 0 or added.least_bits == 0)

  before = @before()
  var sums = u32(0)
  for g in 0..batch_groups {
    spec so_far = batch.counts(errors, g)

    invariant sums
      == so_far.usual_bits + 0x1_0000 * so_far.change_bits + 0x100_0000 * so_far.unusual
    invariant 0 <= so_far.usual_bits <= 1_600 * g
      and 0 <= so_far.change_bits <= 13 * g
      and 0 <= so_far.unusual <= g
    invariant so_far.unusual > 0 or so_far.least_bits == 0

    bits = if @is_unusual(g) {
      u32(1) << 24
    } else {
      u32.wrap(batch.sizes[g] *% @levels[g]) +% @highs[g]
    }

    change = numbers.zigzag(@levels[g] -% before[g])
    change_size = u32.wrap(63 - 2 * (change +% 1).leading_zeros())
    proof if g < batch.groups() { lane_is_counted(self, batch, errors, g) }
    sums = sums +% if batch.sizes[g] > 0 { bits +% (change_size <<% 16) } else { 0 }
  }

  sums
}

// At any level, an error takes at least one bit more than its width.
inline fn Progress.least_bits(
  self,
  batch: Batch,
  widths: Groups<u32>,
  errors: ProofOnly<List<u32>>,
) -> u32 {
  proved require batch.is_valid(), @has_measured(batch, errors)
  proved require every g in 0..batch.groups() {
    widths[g] == width_sum(batch.group(errors, g)) <= 1_024
  }

  claim result == batch.counts(errors, batch_groups).least_bits

  var least = u32(0)
  for g in 0..batch_groups {
    invariant least == batch.counts(errors, g).least_bits and least <= 1_056 * g

    proof if g < batch.groups() { lane_is_counted(self, batch, errors, g) }
    least = least
      +% if @is_unusual(g) & (batch.sizes[g] > 0) {
        widths[g] +% u32.wrap(batch.sizes[g])
      } else {
        0
      }
  }

  least
}

// Looks again at each group that has an escape or is large, and makes `bits` exact. A spike sways a
// group's mean, so it may do better at the level of the group before or after it.
pub simd fn Trial.settle(edit self, count: Size, start: Level) {
  proved require @is_estimated(count, start), not @is_exact

  claim @errors == old @errors and @is_exact and @is_estimated(count, start)

  spec errors = @errors[..count]
  var last: Level = start, total = 0
  for g in 0..count.ceil_div(group_size) {
    invariant @levels.size == old @levels.size and last == settled(errors, start, g - 1)
    invariant total == rice.size(errors, levels_for(errors, start), start, g)
    invariant every done in 0..g { @levels[done] == settled(errors, start, done) }

    group = @errors[g * group_size..min((g + 1) * group_size, count)]
    next: Level = if (g + 1) * group_size < count {
      Int(@levels[g + 1])
    } else {
      max(Int(@levels[g]) - 1, 0)
    }

    (level, bits) = settle_group(group, @levels[g], last, next)
    prove level == settled(errors, start, g)
    @levels[g] = i32(level)
    (last, total) = (level, total + bits)
  }

  (@bits, @is_exact) = (total, true)
}

inline fn settle_group(group: [u32], suited: Level, last: Level, next: Level) -> (Level, Int) {
  proved require 0 < group.size <= group_size

  claim result.0 == settled_level(group, suited, last, next)
    and result.1 == group_bits(group, result.0, last)

  var level: Level = suited, bits = size_at(group, level, last)
  var sum = 0, any_bits = u32(0)
  for i, error in group {
    invariant sum == group[..i].sum() and 0 <= sum <= i * 0xffff_ffff
    invariant suited == 0
      or (any_bits >> (suited - 1) >= escape) == has_escape(group[..i], suited - 1)

    (sum, any_bits) = (sum +% error, any_bits | error)
  }

  if level > 0 and (any_bits >> (level - 1) >= escape or sum >= large_sum) {
    for other in [last, next, (sum / group.size).bit_width()] {
      if other == 0 or other == level { continue }
      other_bits = size_at(group, other, last)
      if other_bits < bits { (level, bits) = (other, other_bits) }
    }
  }

  (level, bits)
}

// How many bits a group takes at a level.
inline fn size_at(group: [u32], level: Level, last: Level) -> Int {
  proved require group.size <= group_size

  claim result == group_bits(group, level, last)

  change_bits = numbers.signed_size(i32(level - last))
  if level == 0 { return change_bits }

  low = level - 1
  var highs = u32(0), any_bits = u32(0)
  for i, error in group {
    invariant if any_bits < escape {
      highs <= 15 * i and i * level + highs == group[..i].sum(each => code_size(each, level - 1))
    }

    (highs, any_bits) = (highs +% (error >> low), any_bits | (error >> low))
  }

  // The sum is only used if every high part is small, and then it hasn't wrapped.
  if any_bits < escape { return change_bits + group.size * level + highs }
  change_bits + group.sum(error => code_size(error, low))
}
