part of rice

// Where an error's high part and its escape are, if its group's low bits are at `start`.
spec fn high_at(start: Int, group: [u32], low: LowBits, i: Int) -> Int {
  require 0 <= i <= group.size

  start + group.size * low + parts(:high_part, group, low, i).size
}

spec fn escape_at(start: Int, group: [u32], low: LowBits, i: Int) -> Int {
  require 0 <= i <= group.size

  high_at(start, group, low, group.size) + parts(:escape_part, group, low, i).size
}

// What a reader finds for each error, and where.
spec fn is_laid_out(bytes: [u8], start: Int, group: [u32], low: LowBits) -> Bool {
  start + group.size * low <= 8 * bytes.size
    and start + errors_code(group, low).size == escape_at(start, group, low, group.size)
    and (every i in 0..group.size {
      number_at(bytes, start + i * low, low) == u64(group[i]) & ((u64(1) << low) - 1)
    })
    and (every i in 0..group.size {
      high_at(start, group, low, i + 1)
          == high_at(start, group, low, i) + min(Int(group[i] >> low), escape) + 1
        and high_at(start, group, low, i + 1) <= 8 * bytes.size
        and numbers.is_unary(
          bytes,
          high_at(start, group, low, i),
          high_at(start, group, low, i + 1),
        )
    })
    and every i in 0..group.size {
      has(bytes, escape_at(start, group, low, i), part_of(:escape_part, group[i], low))
    }
}

proof fn has_each_part(
  bytes: [u8],
  start: Int,
  kind: Part,
  group: [u32],
  low: LowBits,
  count: Int,
) {
  require 0 <= count <= group.size, has(bytes, start, parts(kind, group, low, count))

  claim every i in 0..count {
    has(bytes, start + parts(kind, group, low, i).size, part_of(kind, group[i], low))
  }

  if count > 0 {
    bits.has_both(
      bytes,
      start,
      parts(kind, group, low, count - 1),
      part_of(kind, group[count - 1], low),
    )
    has_each_part(bytes, start, kind, group, low, count - 1)
  }
}

proof fn lows_are_even(group: [u32], low: LowBits, count: Int) {
  require 0 <= count <= group.size

  claim parts(:low_part, group, low, count).size == count * low
}

proof fn errors_are_laid_out(bytes: [u8], start: Int, group: [u32], low: LowBits) {
  require has(bytes, start, errors_code(group, low))

  claim is_laid_out(bytes, start, group, low)

  count = group.size
  (lows, highs) = (parts(:low_part, group, low, count), parts(:high_part, group, low, count))
  bits.has_both(bytes, start, lows + highs, parts(:escape_part, group, low, count))
  bits.has_both(bytes, start, lows, highs)
  lows_are_even(group, low, count)
  has_each_part(bytes, start, :low_part, group, low, count)
  has_each_part(bytes, start + count * low, :high_part, group, low, count)
  has_each_part(bytes, high_at(start, group, low, count), :escape_part, group, low, count)
  prove every i in 0..count {
    number_at(bytes, start + i * low, low) == u64(group[i]) & ((u64(1) << low) - 1)
  } by {
    lows_are_even(group, low, i)
    bits.field_is_number(bytes, start + i * low, u64(group[i]) & ((u64(1) << low) - 1), low)
  }

  prove every i in 0..count {
    high_at(start, group, low, i + 1)
        == high_at(start, group, low, i) + min(Int(group[i] >> low), escape) + 1
      and high_at(start, group, low, i + 1) <= 8 * bytes.size
      and numbers.is_unary(bytes, high_at(start, group, low, i), high_at(start, group, low, i + 1))
  } by {
    prove has(bytes, high_at(start, group, low, i), part_of(:high_part, group[i], low))
    numbers.unary_is_found(bytes, high_at(start, group, low, i), min(Int(group[i] >> low), escape))
  }
}

proof fn groups_are_laid_out(bytes: [u8], position: Int, count: Int, last: Level) {
  claim every sent: SentGroup {
    if sent.is_at(bytes, position, count, last) {
      change = i32(sent.level - last)
      start = position + numbers.signed_size(change)
      end = position + group_code(sent.errors, sent.level, last).size
      has(bytes, position, numbers.code(numbers.zigzag(change)))
        and if sent.level == 0 {
          end == start
        } else {
          is_laid_out(bytes, start, sent.errors, sent.level - 1)
            and end == start + errors_code(sent.errors, sent.level - 1).size
        }
    }
  } by {
    change = numbers.code(numbers.zigzag(i32(sent.level - last)))
    unfold group_code(sent.errors, sent.level, last)
    if sent.level > 0 {
      bits.has_both(bytes, position, change, errors_code(sent.errors, sent.level - 1))
      errors_are_laid_out(bytes, position + change.size, sent.errors, sent.level - 1)
    }
  }
}

proof fn parts_rejoin(error: u32, low: LowBits) {
  claim Int(error >> low) < 1 << (32 - low)
  claim u32(u64(error) & ((u64(1) << low) - 1)) | u32(Int(error >> low) << low) == error by {
    cases low
  }
}
