// Rice codes for prediction errors, which `numbers.zigzag` has made unsigned.
//
// The errors are coded in groups of 32. Each group has a level, which is 0 if all of its errors are
// zero, and is otherwise one more than the number of low bits that are split off each error:
//
//   signed number  the change from the last group's level. At level 0, nothing follows
//   low bits       those of each error in turn
//   high parts     each in unary, as that many zeros and a one, but never more than 16 zeros
//   escapes        for each high part that was written as 16, the real one, as a number, less 16
//
// The escapes keep a spike from costing thousands of bits. The parts are kept apart so that the
// reader never has to wait for one code's length to find the next.
import cursor/low_bits { Reader, Writer }
import ./numbers { Malformed }

const group_size = 32
const escape = 16

pub type Level = Int where 0 <= it <= 32
type LowBits = Int where 0 <= it < 32

// How many bits one error takes.
fn code_size(error: u32, low: LowBits) -> Int {
  high = error >> low
  if high < escape { low + high + 1 } else { low + escape + 1 + numbers.size(high - escape) }
}

pub proof fn smaller_errors_are_no_longer(small: u32, large: u32, low: LowBits) {
  require small <= large

  claim code_size(small, low) <= code_size(large, low)
}

inline fn group_size_at(group: [u32], low: LowBits) -> Int {
  var highs = u32(0), any_bits = u32(0)
  for error in group {
    highs = highs +% (error >> low)
    any_bits |= error >> low
  }

  // The sum is only used if every high part is small, and then it hasn't wrapped.
  if any_bits < escape { return group.size * (low + 1) + highs }
  group.sum(error => code_size(error, low))
}

// Returns a level for the group, and how many bits the group then takes. It tries the two levels
// that suit the mean, and the last group's, which is cheap to repeat and which a spike can't sway.
inline fn choose_level(group: [u32], last: Level) -> (Level, Int) {
  var total = 0
  for error in group { total = total +% error }
  if total == 0 { return (0, numbers.signed_size(i32(-last))) }

  guess = max((total / group.size).bit_width(), 1)
  var best: Level = 0, fewest = Int.max_value()
  for level in [if last == guess or last == 0 { guess - 1 } else { last }, guess, guess + 1] {
    if not 1 <= level <= 32 { continue }
    bits = numbers.signed_size(i32(level - last)) + group_size_at(group, level - 1)
    if bits < fewest { (best, fewest) = (level, bits) }
  }

  (best, fewest)
}

// How many bits `write` takes, if it starts from this level.
pub simd fn size(errors: [u32], start: Level) -> Int {
  var level = start, total = 0
  for group in errors.chunks(group_size) {
    (chosen, bits) = choose_level(group, level)
    level = chosen
    total += bits
  }

  total
}

pub simd fn write(edit out: Writer, errors: [u32], edit level: Level) {
  for group in errors.chunks(group_size) {
    (chosen, _) = choose_level(group, level)
    numbers.write_signed(edit out, i32(chosen - level))
    level = chosen
    if chosen == 0 { continue }

    low = chosen - 1
    for error in group { out.put(error, low) }
    for error in group {
      zeros = min(Int(error >> low), escape)
      out.put(1 << zeros, zeros + 1)
    }

    for error in group {
      if error >> low >= escape { numbers.write(edit out, (error >> low) - escape) }
    }
  }
}

// Fills `errors` with what `write` wrote.
pub simd fn read(edit input: Reader, edit errors: [u32], edit level: Level) {
  var highs = [u32(0); group_size]
  for start in 0..errors.size by group_size {
    edit group = errors[start..min(start + group_size, errors.size)]
    level = Level.of(level + numbers.read_signed(edit input)) else fail Malformed {}
    if level == 0 {
      group.fill(0)
      continue
    }

    low = level - 1
    read_low_bits(edit input, edit group, low)
    read_high_parts(edit input, edit highs[..group.size], low)
    for i in 0..group.size { group[i] |= highs[i] <<% low }
  }
}

inline fn read_low_bits(edit input: Reader, edit group: [u32], low: LowBits) {
  mask = (u64(1) << low) - 1
  var word = u64(0), used = 0, available = 0
  for edit error in group {
    if used + low > available {
      input.skip(used)
      (word, used, available) = (input.peek(), 0, 57)
    }

    error = u32.wrap((word >> used) & mask)
    used += low
  }

  input.skip(used)
}

inline fn read_high_parts(edit input: Reader, edit highs: [u32], low: LowBits) {
  var count = 0
  while count < highs.size {
    // Each set bit ends a code.
    var ends = input.peek() & ((1 << 57) - 1), used = 0
    if ends == 0 { fail Malformed {} }
    while ends != 0 and count < highs.size {
      end = ends.trailing_zeros()
      highs[count] = u32.wrap(end - used)
      (count, used, ends) = (count + 1, end + 1, ends & (ends - 1))
    }

    input.skip(used)
  }

  var any_bits = u32(0)
  for high in highs { any_bits |= high }
  if any_bits < escape and low <= 28 { return }

  for edit high in highs {
    if high > escape { fail Malformed {} }
    real = if high == escape { escape + Int(numbers.read(edit input)) } else { Int(high) }
    if real >= 1 << (32 - low) { fail Malformed {} }
    high = u32(real)
  }
}
