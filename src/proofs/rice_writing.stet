part of rice

// A lane of `Fours`, once it has taken in some errors.
data Joined { lows: u64 = 0, highs: u64 = 0, size: u64 = 0, any_high: u64 = 0 }

spec fn joined(group: [u32], low: LowBits, first: Int, count: Int) -> Joined {
  require 0 <= first, 0 <= count <= 4, first + count <= group.size

  if count == 0 { return Joined {} }
  (before, error) = (joined(group, low, first, count - 1), u64(group[first + count - 1]))
  end = before.size +% (error >> low)
  Joined {
    lows: before.lows | ((error & ((u64(1) << low) - 1)) <<% (((count - 1) * low) & 63)),
    highs: before.highs | (u64(1) <<% Int(end & 63)),
    size: end +% 1,
    any_high: before.any_high | (error >> low),
  }
}

proof fn lows_join(group: [u32], low: LowBits, first: Int, count: Int) {
  require 0 <= first, 0 <= count <= 4, first + count <= group.size, low <= 14

  spec lows = joined(group, low, first, count).lows

  claim lows >> (count * low) == 0
  claim parts(:low_part, group, low, first + count)
    == parts(:low_part, group, low, first) + field(lows, count * low)

  if count > 0 {
    lows_join(group, low, first, count - 1)
    bits.fields_join(
      joined(group, low, first, count - 1).lows,
      (count - 1) * low,
      u64(group[first + count - 1]) & ((u64(1) << low) - 1),
      low,
    )
  }
}

proof fn eight_lows_join(group: [u32], low: LowBits, first: Int) {
  require 0 <= first <= group.size - 8, low <= 7

  spec both =
    joined(group, low, first, 4).lows | (joined(group, low, first + 4, 4).lows <<% (4 * low))

  claim both >> (8 * low) == 0
  claim parts(:low_part, group, low, first + 8)
    == parts(:low_part, group, low, first) + field(both, 8 * low)

  lows_join(group, low, first, 4)
  lows_join(group, low, first + 4, 4)
}

proof fn small_highs_are_short(group: [u32], low: LowBits, first: Int, count: Int) {
  require 0 <= first, 0 <= count <= 4, first + count <= group.size
  require joined(group, low, first, count).any_high < escape

  claim joined(group, low, first, count).size <= escape * count

  if count > 0 { small_highs_are_short(group, low, first, count - 1) }
}

proof fn highs_join(group: [u32], low: LowBits, first: Int, count: Int) {
  require 0 <= first, 0 <= count <= 4, first + count <= group.size

  spec lane = joined(group, low, first, count)

  require lane.any_high < escape, lane.size <= 28

  claim lane.highs >> Int(lane.size) == 0
  claim parts(:high_part, group, low, first + count)
    == parts(:high_part, group, low, first) + field(lane.highs, Int(lane.size))
  claim parts(:escape_part, group, low, first + count) == parts(:escape_part, group, low, first)

  if count > 0 {
    before = joined(group, low, first, count - 1)
    high = Int(group[first + count - 1] >> low)
    prove before.any_high < escape and high < escape
    small_highs_are_short(group, low, first, count - 1)
    prove lane.size == before.size + high + 1
    highs_join(group, low, first, count - 1)
    bits.fields_join(before.highs, Int(before.size), u64(1) << high, high + 1)
    prove lane.highs == before.highs | ((u64(1) << high) <<% Int(before.size))
  }
}

proof fn eight_highs_join(group: [u32], low: LowBits, first: Int) {
  require 0 <= first <= group.size - 8

  spec a = joined(group, low, first, 4)
  spec b = joined(group, low, first + 4, 4)

  require a.any_high < escape, a.size <= 28, b.any_high < escape, b.size <= 28

  spec both = a.highs | (b.highs <<% Int(a.size))

  claim both >> Int(a.size + b.size) == 0
  claim parts(:high_part, group, low, first + 8)
    == parts(:high_part, group, low, first) + field(both, Int(a.size + b.size))
  claim parts(:escape_part, group, low, first + 8) == parts(:escape_part, group, low, first)

  highs_join(group, low, first, 4)
  highs_join(group, low, first + 4, 4)
  bits.fields_join(a.highs, Int(a.size), b.highs, Int(b.size))
}

proof fn parts_add_up(group: [u32], low: LowBits, count: Int) {
  require 0 <= count <= group.size

  claim parts(:low_part, group, low, count).size
      + parts(:high_part, group, low, count).size
      + parts(:escape_part, group, low, count).size
    == group[..count].sum(error => code_size(error, low))

  if count > 0 { parts_add_up(group, low, count - 1) }
}

pub proof fn size_is_written(errors: [u32], levels: [i32], start: Level, count: Int) {
  require 0 <= count <= groups_in(errors.size)

  claim code(errors, levels, start, count).size == size(errors, levels, start, count)

  if count > 0 {
    size_is_written(errors, levels, start, count - 1)
    (group, level) = (group_at(errors, count - 1), level_after(levels, start, count))
    if level > 0 { parts_add_up(group, level - 1, group.size) }
    unfold group_code(group, level, level_after(levels, start, count - 1))
  }
}
