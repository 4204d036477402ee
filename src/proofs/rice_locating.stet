// Why the quick way of reading a group finds what was written.
part of rice

spec fn position_before(places: Places, start: Int, g: Int) -> Int {
  if 0 < g <= groups_at_once { places[g - 1].end } else { start }
}

spec fn level_before(places: Places, last: Level, g: Int) -> Level {
  if 0 < g <= groups_at_once { places[g - 1].level } else { last }
}

// Whether any change of level that's written at `position` leads to `level`, and ends at `end`.
spec fn has_level(bytes: [u8], position: Int, last: Level, level: Level, end: Int) -> Bool {
  every written: Level {
    if has(bytes, position, numbers.code(numbers.zigzag(i32(written - last)))) {
      level == written and end == position + numbers.signed_size(i32(written - last))
    }
  }
}

// Whether `ends` has where the first `count` unary codes from `highs` on start and end, counting
// from the start of that byte.
spec fn are_ends(bytes: [u8], highs: Int, ends: [u8], count: Int) -> Bool {
  base = highs - highs % 8
  0 <= count < ends.size
    and base + ends[0] == highs
    and every j in 0..count { numbers.is_unary(bytes, base + ends[j], base + ends[j + 1]) }
}

spec fn is_located(bytes: [u8], place: Place, position: Int, size: Int, last: Level) -> Bool {
  opaque

  claim if result {
    place.level <= 29
      and place.start / 8 + reach <= bytes.size
      and position < place.end <= 8 * bytes.size
  }

  highs = place.start + size * (place.level - 1)
  has_level(bytes, position, last, place.level, place.start)
    and place.level <= 29
    and place.start / 8 + reach <= bytes.size
    and position < place.end <= 8 * bytes.size
    and if place.level == 0 {
      place.end == place.start
    } else {
      are_ends(bytes, highs, place.ends, size) and place.end == highs - highs % 8 + place.ends[size]
    }
}

spec fn is_found(bytes: [u8], places: Places, start: Int, count: Int, last: Level, g: Int) -> Bool {
  0 <= g < groups_at_once
    and is_located(
      bytes,
      places[g],
      position_before(places, start, g),
      min(count - g * group_size, group_size),
      level_before(places, last, g),
    )
}

// Whether `ends` has every one in the first `k` bytes of the high parts.
spec fn has_scanned(bytes: [u8], highs: Int, ends: [u8], total: Int, k: Int) -> Bool {
  base = highs - highs % 8
  are_ends(bytes, highs, ends, total)
    and (every j in 0..total + 1 { highs % 8 <= ends[j] <= max(8 * k, highs % 8) })
    and every at in base + ends[total]..base + 8 * k { bit_at(bytes, at) == 0 }
}

// Where a byte's first `count` ones end, by the table.
spec fn end_in(byte: u8, count: Int) -> Int {
  if 0 < count <= 8 { Int(byte_of(ends_in[byte], count - 1)) } else { 0 }
}

spec fn ones_between(byte: u8, from: Int, to: Int) -> Int {
  if 0 <= from <= to <= 8 { (Int(byte) % (1 << to)) >> from } else { -1 }
}

proof fn only_one_between(byte: u8, from: Int, to: Int) {
  require 0 <= from < to <= 8, ones_between(byte, from, to) == 1 << (to - from - 1)

  claim has_bit(byte, to - 1) and every b in from..to - 1 { not has_bit(byte, b) }
}

proof fn table_has_ends(byte: u8, j: Int) {
  require 0 <= j < 8

  claim end_in(byte, j + 1) <= 8
  claim if j < byte.count_ones() {
    end_in(byte, j) < end_in(byte, j + 1)
      and ones_between(byte, end_in(byte, j), end_in(byte, j + 1))
        == 1 << (end_in(byte, j + 1) - end_in(byte, j) - 1)
  }

  claim ones_between(byte, end_in(byte, byte.count_ones()), 8) == 0
}

proof fn byte_is_scanned(
  bytes: [u8],
  highs: Size,
  before: [u8],
  after: [u8],
  total: Int,
  k: Int,
  byte: u8,
) {
  require 0 <= k < unary_bytes, 0 <= total <= 8 * k, highs / 8 + k < bytes.size
  require has_scanned(bytes, highs, before, total, k)
  require byte
    == if k == 0 { bytes[highs / 8] & (u8(255) <<% (highs % 8)) } else { bytes[highs / 8 + k] }
  require after.size == before.size,
    has_le64(after, total + 1, ends_in[byte] +% u64(k) *% 0x0808_0808_0808_0808)
  require after[..total + 1] == before[..total + 1]

  claim has_scanned(bytes, highs, after, total + byte.count_ones(), k + 1)

  (base, count) = (highs - highs % 8, byte.count_ones())
  here = base + 8 * k
  prove every at in here..here + 8 {
    Int(has_bit(byte, at - here)) == if at < highs { 0 } else { bit_at(bytes, at) }
  }

  prove every j in 0..8 { end_in(byte, j + 1) <= 8 }
  prove every i in total + 1..total + 9 { after[i] == 8 * k + end_in(byte, i - total) } by {
    lanes_add_up(ends_in[byte], k)
  }

  prove every i in total..total + count {
    highs % 8 <= after[i + 1] <= 8 * k + 8
      and numbers.is_unary(bytes, base + after[i], base + after[i + 1])
  } by {
    (from, to) = (end_in(byte, i - total), end_in(byte, i - total + 1))
    table_has_ends(byte, i - total)
    only_one_between(byte, from, to)

    if i > total { prove here + from - 1 >= highs }
  }

  table_has_ends(byte, max(count - 1, 0))
  prove every b in end_in(byte, count)..8 { not has_bit(byte, b) }
}

proof fn lanes_add_up(word: u64, k: Int) {
  require 0 <= k < unary_bytes, every j in 0..8 { byte_of(word, j) <= 8 }

  claim every j in 0..8 {
    byte_of(word +% u64(k) *% 0x0808_0808_0808_0808, j) == byte_of(word, j) + 8 * k
  } by bits
}

// The low bits of error `i`.
spec fn low_at(bytes: [u8], start: Int, low: LowBits, i: Int) -> u32 {
  u32.wrap(number_at(bytes, start + i * low, low))
}

proof fn lane_has_low(bytes: [u8], start: Size, low: LowBits, half: Int, k: Int) {
  require low <= 28, 0 <= half < 2, 0 <= k < rows.width, start / 8 + reach <= bytes.size

  spec offset = start % 8 + k * low
  spec at = start / 8 + 2 * half * low + 4 * (offset / 32)

  claim 0 <= offset < 448 and 0 <= at <= bytes.size - 8
  claim low_in(bytes.load_le32(at), bytes.load_le32(at + 4), u32(offset % 32), low)
    == low_at(bytes, start, low, half * rows.width + k)

  word = bytes.load_le64(at)
  prove bytes.load_le32(at) == u32.wrap(word) and bytes.load_le32(at + 4) == u32.wrap(word >> 32)
  prove low_in(u32.wrap(word), u32.wrap(word >> 32), u32(offset % 32), low)
    == (word >> (offset % 32)) & low_bits.low_mask(low)
  low_bits.load_matches(bytes, at)
  low_bits.field_is_number(word, bytes, 8 * at, offset % 32, low)
}

// Whether each error is made of its low bits and a high part that's no escape.
spec fn is_unpacked(bytes: [u8], place: Place, group: [u32]) -> Bool {
  group.size <= group_size and every i in 0..group.size {
    high = place.ends[i + 1] -% place.ends[i] -% 1
    if place.level == 0 {
      group[i] == 0
    } else {
      high < escape
        and group[i]
          == (u32(high) <<% (place.level - 1)) | low_at(bytes, place.start, place.level - 1, i)
    }
  }
}

proof fn ends_are_sent(bytes: [u8], place: Place, group: [u32], sent: [u32], count: Int) {
  require place.level > 0, 0 <= count <= group.size, sent.size == group.size

  spec low = place.level - 1
  spec highs = place.start + group.size * low

  require is_unpacked(bytes, place, group), are_ends(bytes, highs, place.ends, group.size)
  require is_laid_out(bytes, place.start, sent, low)

  claim highs - highs % 8 + place.ends[count] == high_at(place.start, sent, low, count)
  claim parts(:escape_part, sent, low, count) == [] and every i in 0..count { group[i] == sent[i] }

  if count > 0 {
    i = count - 1
    ends_are_sent(bytes, place, group, sent, i)
    prove ((sent[i] >> low) <<% low) | u32(u64(sent[i]) & ((u64(1) << low) - 1)) == sent[i]
  }
}

proof fn located_group_is_read(
  bytes: [u8],
  place: Place,
  position: Int,
  last: Level,
  group: [u32],
) {
  require is_located(bytes, place, position, group.size, last), is_unpacked(bytes, place, group)

  claim is_read(bytes, position, last, group, place.end, place.level)

  groups_are_laid_out(bytes, position, group.size, last)
  prove every sent: SentGroup {
    if sent.is_at(bytes, position, group.size, last) {
      group == sent.errors
        and place.level == sent.level
        and place.end == position + group_code(sent.errors, sent.level, last).size
    }
  } by {
    if sent.level > 0 { ends_are_sent(bytes, place, group, sent.errors, group.size) }
  }
}
