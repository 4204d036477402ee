part of rice

// Where an error's high part and its escape are, if its group's low bits are at `start`.
spec fn high_at(start: Int, group: [u32], low: LowBits, i: Int) -> Int {
  require 0 <= i <= group.size

  start + group.size * low + parts(:high_part, group, low, i).size
}

spec fn escape_at(start: Int, group: [u32], low: LowBits, i: Int) -> Int {
  require 0 <= i <= group.size

  high_at(start, group, low, group.size) + parts(:escape_part, group, low, i).size
}

// What a reader finds for each error, and where.
spec fn is_laid_out(bytes: [u8], start: Int, group: [u32], low: LowBits) -> Bool {
  start + group.size * low <= 8 * bytes.size
    and start + errors_code(group, low).size == escape_at(start, group, low, group.size)
    and (every i in 0..group.size {
      number_at(bytes, start + i * low, low) == u64(group[i]) & ((u64(1) << low) - 1)
    })
    and (every i in 0..group.size {
      high_at(start, group, low, i + 1)
          == high_at(start, group, low, i) + min(Int(group[i] >> low), escape) + 1
        and high_at(start, group, low, i + 1) <= 8 * bytes.size
        and numbers.is_unary(
          bytes,
          high_at(start, group, low, i),
          high_at(start, group, low, i + 1),
        )
    })
    and every i in 0..group.size {
      has(bytes, escape_at(start, group, low, i), part_of(:escape_part, group[i], low))
    }
}

proof fn has_each_part(
  bytes: [u8],
  start: Int,
  kind: Part,
  group: [u32],
  low: LowBits,
  count: Int,
) {
  require 0 <= count <= group.size, has(bytes, start, parts(kind, group, low, count))

  claim every i in 0..count {
    has(bytes, start + parts(kind, group, low, i).size, part_of(kind, group[i], low))
  }

  if count > 0 { has_each_part(bytes, start, kind, group, low, count - 1) }
}

proof fn lows_are_even(group: [u32], low: LowBits, count: Int) {
  require 0 <= count <= group.size

  claim parts(:low_part, group, low, count).size == count * low
}

proof fn errors_are_laid_out(bytes: [u8], start: Int, group: [u32], low: LowBits) {
  require has(bytes, start, errors_code(group, low))

  claim is_laid_out(bytes, start, group, low)

  count = group.size
  lows_are_even(group, low, count)
  has_each_part(bytes, start, :low_part, group, low, count)
  has_each_part(bytes, start + count * low, :high_part, group, low, count)
  has_each_part(bytes, high_at(start, group, low, count), :escape_part, group, low, count)
  prove every i in 0..count {
    number_at(bytes, start + i * low, low) == u64(group[i]) & ((u64(1) << low) - 1)
  } by {
    bits.field_is_number(bytes, start + i * low, u64(group[i]) & ((u64(1) << low) - 1), low)
  }

  prove every i in 0..count {
    high_at(start, group, low, i + 1)
        == high_at(start, group, low, i) + min(Int(group[i] >> low), escape) + 1
      and high_at(start, group, low, i + 1) <= 8 * bytes.size
      and numbers.is_unary(bytes, high_at(start, group, low, i), high_at(start, group, low, i + 1))
  } by {
    numbers.unary_is_found(bytes, high_at(start, group, low, i), min(Int(group[i] >> low), escape))
  }
}

proof fn groups_are_laid_out(bytes: [u8], position: Int, count: Int, last: Level) {
  claim every sent: SentGroup {
    if sent.is_at(bytes, position, count, last) {
      change = i32(sent.level - last)
      start = position + numbers.signed_size(change)
      end = position + group_code(sent.errors, sent.level, last).size
      has(bytes, position, numbers.code(numbers.zigzag(change)))
        and if sent.level == 0 {
          end == start
        } else {
          is_laid_out(bytes, start, sent.errors, sent.level - 1)
            and end == start + errors_code(sent.errors, sent.level - 1).size
        }
    }
  } by {
    change = numbers.code(numbers.zigzag(i32(sent.level - last)))
    if sent.level > 0 {
      errors_are_laid_out(bytes, position + change.size, sent.errors, sent.level - 1)
    }
  }
}

proof fn parts_rejoin(error: u32, low: LowBits) {
  claim Int(error >> low) < 1 << (32 - low)
  claim u32(u64(error) & ((u64(1) << low) - 1)) | u32(Int(error >> low) << low) == error
}

// Whether a reader has ended as it should, whatever group was written at `position`.
spec fn is_read(
  bytes: [u8],
  position: Int,
  last: Level,
  group: [u32],
  end: Int,
  level: Level,
) -> Bool {
  every sent: SentGroup {
    if sent.is_at(bytes, position, group.size, last) {
      group == sent.errors
        and level == sent.level
        and end == position + group_code(sent.errors, sent.level, last).size
    }
  }
}

// What a call of `read` started with.
spec data Run { bytes: List<u8>, position: Int, level: Level, count: Int }

spec fn Run.has(self, sent: Sent) -> Bool { sent.is_at(@bytes, @position, @count, @level) }

spec fn Run.has_read(self, groups: Int, errors: [u32], position: Int, level: Level) -> Bool {
  0 <= groups <= groups_in(@count) and @count <= errors.size and every sent: Sent {
    if @has(sent) {
      position == @position + code(sent.errors, sent.levels, @level, groups).size
        and level == level_after(sent.levels, @level, groups)
        and every i in 0..min(groups * group_size, @count) { errors[i] == sent.errors[i] }
    }
  }
}

spec fn Sent.group(self, start: Level, g: Int) -> SentGroup {
  require 0 <= g < groups_in(@errors.size)

  SentGroup { errors: group_at(@errors, g), level: level_after(@levels, start, g + 1) }
}

proof fn has_each_group(bytes: [u8], position: Int, sent: Sent, start: Level, g: Int, count: Int) {
  require 0 <= g < count <= groups_in(sent.errors.size)
  require has(bytes, position, code(sent.errors, sent.levels, start, count))

  claim has(
    bytes,
    position + code(sent.errors, sent.levels, start, g).size,
    group_code(
      group_at(sent.errors, g),
      level_after(sent.levels, start, g + 1),
      level_after(sent.levels, start, g),
    ),
  )

  if g < count - 1 { has_each_group(bytes, position, sent, start, g, count - 1) }
}

proof fn next_group_is_there(run: Run, g: Int, errors: [u32], position: Int, last: Level) {
  require run.has_read(g, errors, position, last), g < groups_in(run.count)

  claim every sent: Sent {
    if run.has(sent) {
      sent.group(run.level, g)
        .is_at(run.bytes, position, min(run.count - g * group_size, group_size), last)
    }
  } by {
    has_each_group(run.bytes, run.position, sent, run.level, g, groups_in(run.count))
  }
}

proof fn run_goes_on(
  run: Run,
  g: Int,
  before: [u32],
  after: [u32],
  position: Int,
  last: Level,
  end: Int,
  level: Level,
) {
  require run.has_read(g, before, position, last), g < groups_in(run.count)
  require after.size == before.size, every i in 0..g * group_size { after[i] == before[i] }

  spec group = after[g * group_size..min((g + 1) * group_size, run.count)]

  require is_read(run.bytes, position, last, group, end, level)

  claim run.has_read(g + 1, after, end, level)

  next_group_is_there(run, g, before, position, last)
}
