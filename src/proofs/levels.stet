// Why `estimate` is never above the bits that errors take, and is exact when it says so.
part of levels

spec fn capped_sum(group: [u32]) -> Int { group.sum(error => min(Int(error), large_sum)) }

spec fn width_sum(group: [u32]) -> Int { group.sum(error => 32 - error.leading_zeros()) }

spec fn high_of(error: u32, low: Int) -> Int {
  if 0 <= low < 32 { Int(error >> low) } else { 0 }
}

spec fn is_high_sum(group: [u32], low: LowBits, sum: u32) -> Bool {
  if has_escape(group, low) {
    sum >= spike
  } else {
    sum == group.sum(error => high_of(error, low)) and sum <= 480
  }
}

// What `estimate` adds up: the usual groups' bits, how many others there are, the least that those
// take, and the bits for the changes of level.
spec data Counts {
  usual_bits: Int = 0,
  unusual: Int = 0,
  least_bits: Int = 0,
  change_bits: Int = 0,
}

spec fn group_counts(errors: [u32], start: Level, g: Int) -> Counts {
  opaque

  claim result.unusual >= 0
  claim if g >= groups_in(errors.size) { result == Counts {} }

  if not 0 <= g < groups_in(errors.size) { return Counts {} }
  (group, level, last) =
    (group_at(errors, g), suited(errors, start, g), suited(errors, start, g - 1))
  change_bits = numbers.signed_size(i32(level - last))
  if is_unusual(group, level) {
    return Counts { unusual: 1, least_bits: width_sum(group) + group.size, change_bits }
  }

  Counts { usual_bits: group_bits(group, level, last) - change_bits, change_bits }
}

spec fn counts(errors: [u32], start: Level, groups: Int) -> Counts {
  claim result.unusual >= 0

  if groups <= 0 { return Counts {} }
  (before, last) = (counts(errors, start, groups - 1), group_counts(errors, start, groups - 1))
  Counts {
    usual_bits: before.usual_bits + last.usual_bits,
    unusual: before.unusual + last.unusual,
    least_bits: before.least_bits + last.least_bits,
    change_bits: before.change_bits + last.change_bits,
  }
}

spec fn Batch.is_valid(self) -> Bool {
  left = @count - @number * batch_size
  left > 0
    and @has_short_group == (min(left, batch_size) % group_size != 0)
    and every g in 0..batch_groups { @sizes[g] == max(min(left - g * group_size, group_size), 0) }
}

// How many of its groups have any errors.
spec fn Batch.groups(self) -> Int {
  min(groups_in(@count) - @number * batch_groups, batch_groups)
}

spec fn Batch.group(self, errors: [u32], g: Int) -> [u32] {
  at = @number * batch_groups + g
  if 0 <= at < groups_in(errors.size) { group_at(errors, at) } else { [] }
}

// What its first `groups` groups add.
spec fn Batch.counts(self, errors: [u32], groups: Int) -> Counts {
  before = counts(errors, @start, @number * batch_groups)
  after = counts(errors, @start, @number * batch_groups + groups)
  Counts {
    usual_bits: after.usual_bits - before.usual_bits,
    unusual: after.unusual - before.unusual,
    least_bits: after.least_bits - before.least_bits,
    change_bits: after.change_bits - before.change_bits,
  }
}

spec fn Batch.has_totals(self, errors: [u32], totals: Groups<u32>) -> Bool {
  every g in 0..@groups() { totals[g] == capped_sum(@group(errors, g)) }
}

spec fn Batch.has_levels(self, errors: [u32], levels: Groups<i32>) -> Bool {
  every g in 0..@groups() {
    levels[g] == suited(errors, @start, @number * batch_groups + g)
  }
}

spec fn Batch.has_highs(self, errors: [u32], lows: Groups<Low>, highs: Groups<u32>) -> Bool {
  every g in 0..@groups() { is_high_sum(@group(errors, g), Int(lows[g]), highs[g]) }
}

spec fn Progress.has_lows(self) -> Bool {
  every g in 0..batch_groups { @lows[g] == u32.wrap(@levels[g] -% 1) & 31 }
}

spec fn Progress.is_suited(self, batch: Batch) -> Bool {
  every g in 0..batch_groups {
    offered = if batch.has_short_group and g > 0 {
      suited_level(@totals[g - 1], batch.sizes[g - 1], @last)
    } else {
      @last
    }

    @levels[g] == suited_level(@totals[g], batch.sizes[g], offered)
  }
}

spec fn Progress.has_measured(self, batch: Batch, errors: [u32]) -> Bool {
  opaque

  claim if result { errors.size == batch.count }

  errors.size == batch.count
    and @last == suited(errors, batch.start, batch.number * batch_groups - 1)
    and batch.has_totals(errors, @totals)
    and batch.has_levels(errors, @levels)
    and @has_lows()
    and batch.has_highs(errors, @lows, @highs)
}

spec fn Trial.has_suited(self, count: Int, start: Level, groups: Int) -> Bool {
  0 <= count <= @errors.size
    and groups <= @levels.size
    and every g in 0..groups { @levels[g] == suited(@errors[..count], start, g) }
}

// How far a trial is through a batch. `counted` is where it starts.
type Stage = counted | totaled | suited | split

spec fn Trial.has_reached(self, stage: Stage, count: Int, start: Level, batches: Int) -> Bool {
  if not is_padded(@errors, count) { return false }
  (errors, groups) = (@errors[..count], batches * batch_groups)
  so_far = counts(errors, start, groups)
  @has_suited(
    count,
    start,
    min(groups + if stage is :suited | :split { batch_groups } else { 0 }, groups_in(count)),
  )
    and (groups >= groups_in(count) or @progress.last == suited(errors, start, groups - 1))
    and @bits == so_far.usual_bits + so_far.least_bits
    and @is_exact == (so_far.unusual == 0)
    and @progress.change_bits == so_far.change_bits
}

spec fn Trial.is_at(self, stage: Stage, batch: Batch) -> Bool {
  if not @has_reached(stage, batch.count, batch.start, batch.number) { return false }
  errors = @errors[..batch.count]
  (stage is :counted or batch.has_totals(errors, @progress.totals))
    and (stage is :counted | :totaled
      or (batch.has_levels(errors, @progress.levels) and @progress.has_lows()))
    and (stage is not :split or batch.has_highs(errors, @progress.lows, @progress.highs))
}

// The sum over a group's first `count` pairs.
spec fn pair_sum(batch: [u32], g: Int, pair: fn(InBatch, u32, u32) -> u32, count: Int) -> Int {
  require 0 <= g < batch_groups, batch_size <= batch.size, count <= rows.width

  if count <= 0 { return 0 }
  at = g * group_size + count - 1
  pair_sum(batch, g, pair, count - 1) + pair(g, batch[at], batch[at + rows.width])
}

// A group's errors, with the zeros that fill it out.
spec fn whole(batch: [u32], g: Int) -> [u32] {
  require 0 <= g < batch_groups, batch_size <= batch.size

  batch[g * group_size..(g + 1) * group_size]
}

spec fn halves_sum(group: [u32], f: fn(u32) -> Int, count: Int) -> Int {
  require group.size == group_size, count <= rows.width

  if count <= 0 {
    0
  } else {
    halves_sum(group, f, count - 1) + f(group[count - 1]) + f(group[rows.width + count - 1])
  }
}

proof fn halves_add_up(group: [u32], f: fn(u32) -> Int, count: Int) {
  require group.size == group_size, 0 <= count <= rows.width

  claim halves_sum(group, f, count) + group[..rows.width].sum(f)
    == group[..count].sum(f) + group[..rows.width + count].sum(f)

  if count > 0 { halves_add_up(group, f, count - 1) }
}

proof fn zeros_add_nothing(errors: [u32], batch: Batch, g: Int, f: fn(u32) -> Int) {
  require batch.is_within(errors, g), f(0) == 0

  claim halves_sum(whole(batch.of(errors), g), f, rows.width)
    == batch.group(errors[..batch.count], g).sum(f)

  (all, group) = (whole(batch.of(errors), g), batch.group(errors[..batch.count], g))
  group_is_padded(errors, batch, g)
  halves_add_up(all, f, rows.width)
  sum_bounds(all[group.size..], f, 0, 0)
}

spec fn Batch.is_within(self, errors: [u32], g: Int) -> Bool {
  @is_valid()
    and is_padded(errors, @count)
    and 0 <= g < @groups()
    and (@number + 1) * batch_size <= errors.size
}

proof fn group_is_padded(errors: [u32], batch: Batch, g: Int) {
  require batch.is_within(errors, g)

  spec all = whole(batch.of(errors), g)
  spec group = batch.group(errors[..batch.count], g)

  claim 0 < group.size <= group_size and all[..group.size] == group
  claim every i in group.size..group_size { all[i] == 0 }
}

proof fn capped_pairs_add_up(errors: [u32], batch: Batch, g: Int) {
  require batch.is_within(errors, g)

  spec sum = pair_sum(batch.of(errors), g, (_, a, b) => capped_pair(a, b), rows.width)

  claim sum == capped_sum(batch.group(errors[..batch.count], g)) and 0 <= sum <= 1 << 31

  zeros_add_nothing(errors, batch, g, error => min(Int(error), large_sum))
}

proof fn width_pairs_add_up(errors: [u32], batch: Batch, g: Int) {
  require batch.is_within(errors, g)

  spec sum = pair_sum(batch.of(errors), g, (_, a, b) => width_pair(a, b), rows.width)

  claim sum == width_sum(batch.group(errors[..batch.count], g)) and 0 <= sum <= 1_024

  prove every n in 0..rows.width + 1 {
    so_far = pair_sum(batch.of(errors), g, (_, a, b) => width_pair(a, b), n)
    so_far == halves_sum(whole(batch.of(errors), g), error => 32 - error.leading_zeros(), n)
      and 0 <= so_far <= n * 64
  }

  zeros_add_nothing(errors, batch, g, error => 32 - error.leading_zeros())
}

proof fn highs_so_far(batch: [u32], lows: Groups<Low>, g: Int, low: LowBits, count: Int) {
  require 0 <= g < batch_groups, batch_size <= batch.size, 0 <= count <= rows.width, low == lows[g]

  spec sum = pair_sum(batch, g, (at, a, b) => high_pair(a, b, lows[at]), count)
  spec all = whole(batch, g)

  claim 0 <= sum <= count * spike
  claim if every k in 0..count {
    all[k] >> low < escape and all[rows.width + k] >> low < escape
  } {
    sum == halves_sum(all, error => high_of(error, low), count) and sum <= 30 * count
  } else {
    sum >= spike
  }

  if count > 0 {
    highs_so_far(batch, lows, g, low, count - 1)
    (x, y) = (all[count - 1] >> low, all[rows.width + count - 1] >> low)
    prove ((x | y) < escape) == (x < escape and y < escape)
  }
}

proof fn high_pairs_add_up(errors: [u32], batch: Batch, lows: Groups<Low>, g: Int) {
  require batch.is_within(errors, g)

  spec sum = pair_sum(batch.of(errors), g, (at, a, b) => high_pair(a, b, lows[at]), rows.width)

  claim is_high_sum(batch.group(errors[..batch.count], g), Int(lows[g]), u32.wrap(sum))

  (all, group, low) =
    (whole(batch.of(errors), g), batch.group(errors[..batch.count], g), Int(lows[g]))
  highs_so_far(batch.of(errors), lows, g, low, rows.width)
  zeros_add_nothing(errors, batch, g, error => high_of(error, low))
}

proof fn levels_are_suited(errors: [u32], batch: Batch, progress: Progress) {
  require batch.is_valid(), errors.size == batch.count, batch.has_totals(errors, progress.totals)
  require progress.is_suited(batch),
    progress.last == suited(errors, batch.start, batch.number * batch_groups - 1)

  claim every g in 0..batch.groups() {
    progress.levels[g] == suited(errors, batch.start, batch.number * batch_groups + g)
  }
}

proof fn capped_sum_tells(group: [u32]) {
  claim 0 <= capped_sum(group) <= group.size * large_sum and capped_sum(group) <= group.sum()
  claim capped_sum(group) >= large_sum or capped_sum(group) == group.sum()
  claim (capped_sum(group) == 0) == every error in group { error == 0 }
}

proof fn only_silence_has_level_0(errors: [u32], start: Level, g: Int) {
  require 0 <= g < groups_in(errors.size)

  claim (suited(errors, start, g) == 0) == (capped_sum(group_at(errors, g)) == 0)
}

proof fn usual_codes_add_up(group: [u32], level: Level) {
  require level > 0, not has_escape(group, level - 1)

  claim group.sum(error => code_size(error, level - 1))
    == group.size * level + group.sum(error => high_of(error, level - 1))
}

proof fn lane_is_counted(progress: Progress, batch: Batch, errors: [u32], g: Int) {
  require batch.is_valid(), progress.has_measured(batch, errors), 0 <= g < batch.groups()

  spec found = group_counts(errors, batch.start, batch.number * batch_groups + g)
  spec change = numbers.zigzag(progress.levels[g] -% progress.before()[g])

  claim found.change_bits == 63 - 2 * (change +% 1).leading_zeros() and 1 <= found.change_bits <= 13
  claim if progress.is_unusual(g) {
    found.unusual == 1
      and found.usual_bits == 0
      and found.least_bits == width_sum(batch.group(errors, g)) + batch.sizes[g]
  } else {
    found.unusual == 0
      and found.least_bits == 0
      and 0 <= found.usual_bits <= 1_600
      and found.usual_bits == u32.wrap(batch.sizes[g] *% progress.levels[g]) +% progress.highs[g]
  }

  at = batch.number * batch_groups + g
  (group, level, last) =
    (group_at(errors, at), suited(errors, batch.start, at), suited(errors, batch.start, at - 1))
  unfold progress.has_measured(batch, errors)
  prove progress.levels[g] == level
    and progress.before()[g] == last
    and batch.sizes[g] == group.size
  prove progress.totals[g] == capped_sum(group)
    and is_high_sum(group, Int(progress.lows[g]), progress.highs[g])
  prove level == 0 or progress.lows[g] == level - 1
  capped_sum_tells(group)
  only_silence_has_level_0(errors, batch.start, at)
  if level == 0 { prove progress.highs[g] == 0 }
  prove progress.is_unusual(g) == is_unusual(group, level)
  if level > 0 and not is_unusual(group, level) { usual_codes_add_up(group, level) }
  change_size_is_right(i32(level - last))
}

proof fn change_size_is_right(change: i32) {
  require -32 <= change <= 32

  claim numbers.signed_size(change) == 63 - 2 * (numbers.zigzag(change) +% 1).leading_zeros()
  claim 1 <= numbers.signed_size(change) <= 13
}

proof fn codes_are_wider_than_errors(group: [u32], level: Level) {
  require level > 0

  claim width_sum(group) + group.size <= group.sum(error => code_size(error, level - 1))

  if group.last() is some(error) {
    codes_are_wider_than_errors(group[..group.size - 1], level)
    prove 33 - error.leading_zeros() <= code_size(error, level - 1) by { cases level }
  }
}

proof fn counts_bound_size(errors: [u32], start: Level, groups: Int) {
  require 0 <= groups <= groups_in(errors.size)

  spec found = counts(errors, start, groups)
  spec size = rice.size(errors, levels_for(errors, start), start, groups)

  claim found.usual_bits + found.least_bits + groups <= size
  claim if found.unusual == 0 {
    found.usual_bits + found.least_bits + found.change_bits == size
      and every g in -1..groups { settled(errors, start, g) == suited(errors, start, g) }
  }

  if groups > 0 {
    g = groups - 1
    counts_bound_size(errors, start, g)
    (level, last) = (settled(errors, start, g), settled(errors, start, g - 1))
    if level > 0 { codes_are_wider_than_errors(group_at(errors, g), level) }
  }
}

proof fn counts_bound_bits(errors: [u32], start: Level, groups: Int) {
  require groups >= groups_in(errors.size)

  spec found = counts(errors, start, groups)

  claim found.usual_bits + found.least_bits + groups_in(errors.size) <= bits_for(errors, start)
  claim if found.unusual == 0 {
    found.usual_bits + found.least_bits + found.change_bits == bits_for(errors, start)
      and every g in 0..groups_in(errors.size) {
        levels_for(errors, start)[g] == suited(errors, start, g)
      }
  }

  if groups > groups_in(errors.size) {
    counts_bound_bits(errors, start, groups - 1)
  } else {
    counts_bound_size(errors, start, groups)
  }
}

// The packer never gives level 0 to a group that has an error.
pub proof fn levels_fit(errors: [u32], start: Level) {
  claim every g in 0..groups_in(errors.size) {
    rice.fits(group_at(errors, g), rice.level_after(levels_for(errors, start), start, g + 1))
  }
}

pub proof fn bits_are_written(errors: [u32], start: Level) {
  claim rice.code(errors, levels_for(errors, start), start, groups_in(errors.size)).size
    == bits_for(errors, start)

  rice.size_is_written(errors, levels_for(errors, start), start, groups_in(errors.size))
}
