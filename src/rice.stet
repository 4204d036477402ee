// Rice codes for prediction errors, which `numbers.zigzag` has made unsigned.
//
// The errors are coded in groups of 32. Each group has a level, which is 0 if all of its errors are
// zero, and is otherwise one more than the number of low bits that are split off each error:
//
//   signed number  the change from the last group's level. At level 0, nothing follows
//   low bits       those of each error in turn
//   high parts     each in unary, as that many zeros and a one, but never more than 16 zeros
//   escapes        for each high part that was written as 16, the real one, as a number, less 16
//
// The escapes keep a spike from costing thousands of bits. The parts are kept apart so that the
// reader never has to wait for one code's length to find the next.
import masks
import ./bits { Malformed, Reader, Width, Writer }
import ./numbers
import ./rows

pub const group_size = 32
pub const escape = 16

pub type Level = Int where 0 <= it <= 32
type LowBits = Int where 0 <= it < 32

// How many bits one error takes.
pub fn code_size(error: u32, low: LowBits) -> Int {
  high = error >> low
  if high < escape { low + high + 1 } else { low + escape + 1 + numbers.size(high - escape) }
}

pub proof fn smaller_errors_are_no_longer(small: u32, large: u32, low: LowBits) {
  require small <= large

  claim code_size(small, low) <= code_size(large, low)
}

// Writes each group at its own level.
pub simd fn write(edit out: Writer, errors: [u32], levels: [i32], edit level: Level) {
  for g, group in errors.chunks(group_size) {
    chosen: Level = levels[g]
    change = numbers.zigzag(i32(chosen - level))
    level = chosen
    out.put_many(most_group_bytes, put => {
      if change == 0 { put(1, 1) } else { numbers.code(change, put) }
      if chosen > 0 and not write_usual(group, chosen - 1, put) {
        write_any(group, chosen - 1, put)
      }
    })
  }
}

// No error takes more than 12 bytes, and the level takes two.
const most_group_bytes = 12 * group_size + 2

inline fn write_any(group: [u32], low: LowBits, put: fn(u64, Width)) {
  for error in group { put(u64(error) & ((u64(1) << low) - 1), low) }
  for error in group {
    zeros = min(Int(error >> low), escape)
    put(u64(1) << zeros, zeros + 1)
  }

  for error in group {
    if error >> low >= escape { numbers.code((error >> low) - escape, put) }
  }
}

// Writes a whole group of short codes, four or eight to a field. If it's any other kind of group,
// this writes nothing and returns false.
inline fn write_usual(group: [u32], low: LowBits, put: fn(u64, Width)) -> Bool {
  if group.size != group_size or 4 * low > bits.widest { return false }

  // Lane k joins the four errors from 4 * k.
  errors = rows.joined(rows.load(group, 0), rows.load(group, rows.width))
  var lows = [u64(0); 8], highs = [u64(0); 8], sizes = [u64(0); 8], any_high = [u64(0); 8]
  for j in 0..4 {
    for k in 0..8 {
      error = u64(errors[4 * k + j])
      lows[k] |= (error & ((u64(1) << low) - 1)) <<% ((j * low) & 63)
      any_high[k] |= error >> low
      end = sizes[k] +% (error >> low)
      highs[k] |= u64(1) <<% Int(end & 63)
      sizes[k] = end +% 1
    }
  }

  var unusual = u8(0)
  for k in 0..8 {
    unusual |= if (any_high[k] >= escape) | (sizes[k] > 28) { u8(1) << k } else { 0 }
  }

  if unusual != 0 { return false }

  if 8 * low <= bits.widest {
    for k in 0..4 { put(lows[2 * k] | (lows[2 * k + 1] <<% (4 * low)), 8 * low) }
  } else {
    for k in 0..8 { put(lows[k], 4 * low) }
  }

  // Each of the sizes is at most 28.
  for k in 0..4 {
    (first, second) = (Int(sizes[2 * k]), Int(sizes[2 * k + 1]))
    put(highs[2 * k] | (highs[2 * k + 1] <<% first), first + second)
  }

  true
}

// Fills the first `count` errors with what `write` wrote.
//
// Usual groups are read in two passes. The first finds where several of them lie, and the second
// unpacks those a row at a time. Done together, each would keep waiting for the other.
pub simd fn read(
  edit input: Reader,
  count: Size,
  edit errors: [u32],
  edit level: Level,
  edit found: Found,
) {
  var done: Size = 0
  while done < count {
    wanted = min(count - done, groups_at_once * group_size)
    located = locate(input, wanted, level, edit found)
    var unpacked: Size = 0
    while unpacked < located {
      edit group = errors[done..done + group_size]
      size = min(count - done, group_size)
      if not unpack(input.bytes, found[unpacked], size, edit group) { break }
      (done, unpacked) = (done + size, unpacked + 1)
    }

    if unpacked > 0 {
      (input.position, level) = (found[unpacked - 1].end, found[unpacked - 1].level)
    }

    if unpacked * group_size < wanted {
      size = min(count - done, group_size)
      read_any(edit input, edit errors[done..done + size], edit level)
      done += size
    }
  }
}

// A usual group has no escapes, its high parts are within this many bytes, and it isn't among the
// last `reach` bytes.
const unary_bytes = 13
const reach = 160

// A group's low bits are at `start`. Each set bit after those ends a high part, so the high parts
// are the gaps between `ends`.
data Place { level: Level = 0, start: Size = 0, end: Size = 0, ends: [u8; 112] = [0; 112] }

const groups_at_once = 9

// Scratch space for `read`.
pub type Found = [Place; groups_at_once]

pub fn new_found() -> Found { [Place {}; groups_at_once] }

// For each byte, the positions just after its set bits, one in each byte of a word.
const ends_in: List<u64> = List.filled_by(256, byte => {
  var ends = u64(0)
  for bit in reverse 0..8 {
    if (byte >> bit) & 1 == 1 { ends = (ends << 8) | u64(bit + 1) }
  }

  ends
})

// Finds the groups of the next `count` errors, and returns how many there are before one that's
// plainly not usual. It doesn't notice an escape, and what it finds after one means nothing.
inline fn locate(input: Reader, count: Size, last: Level, edit found: Found) -> Size {
  require count <= groups_at_once * group_size

  var position: Size = input.position, level: Level = last
  for group in 0..count.ceil_div(group_size) {
    first = position / 8
    if first + reach + 2 > input.bytes.size { return group }
    word = input.bytes.load_le64(first) >> (position % 8)

    // Most groups have the last one's level, and a branch on that is quicker than reading a number.
    if word & 1 == 1 {
      position += 1
    } else {
      width = word.trailing_zeros()
      if width > 6 { return group }
      level = Level.of(level + numbers.unzigzag(numbers.value_in(word, width))) else return group
      position += 2 * width + 1
    }

    if level > 29 { return group }
    edit place = found[group]
    (place.level, place.start) = (level, position)
    if level > 0 {
      size = min(count - group * group_size, group_size)
      highs = position + size * (level - 1)
      unary = input.bytes[highs / 8..highs / 8 + unary_bytes]
      place.ends[0] = u8(highs % 8)
      var total = 0
      for k in 0..unary_bytes {
        byte = if k == 0 { unary[k] & (u8(255) <<% (highs % 8)) } else { unary[k] }
        place.ends.store_le64(total + 1, ends_in[byte] +% u64(k) *% 0x0808_0808_0808_0808)
        total += byte.count_ones()
      }

      if total < size { return group }
      position = highs - highs % 8 + place.ends[size]
    }

    place.end = position
  }

  count.ceil_div(group_size)
}

// Returns false if the group has an escape.
inline fn unpack(all_bytes: [u8], place: Place, size: Size, edit group: [u32]) -> Bool {
  require size <= group_size, group.size == group_size

  if place.level == 0 {
    group.fill(0)
    return true
  }

  var highs = [u8(0); group_size]
  for k in 0..group_size { highs[k] = place.ends[k + 1] -% place.ends[k] -% 1 }
  escapes = masks.bitmask_x32(k => highs[k] >= escape)
  if escapes.trailing_zeros() < size { return false }

  // A row's low bits fill whole bytes, so both rows have theirs at the same offsets.
  low = place.level - 1
  bytes = all_bytes[place.start / 8..place.start / 8 + reach]
  offsets = rows.of(k => u32(place.start % 8) +% u32(k) *% u32(low))
  for half in 0..2 {
    words = rows.of(k => bytes.load_le32(2 * half * low + 4 * k))
    next_words = rows.of(k => bytes.load_le32(2 * half * low + 4 * k + 4))
    errors = rows.of(k => {
      (word, bit) = (Int((offsets[k] / 32) % 16), offsets[k] % 32)
      field = (words[word] >> Int(bit)) | ((next_words[word] <<% 1) <<% Int(31 - bit))
      (u32(highs[half * rows.width + k]) <<% low) | (field & ((u32(1) << low) - 1))
    })

    rows.store(edit group, half * rows.width, errors)
  }

  true
}

fn read_any(edit input: Reader, edit group: [u32], edit level: Level) {
  require group.size <= group_size

  level = Level.of(level + numbers.read_signed(edit input)) else fail Malformed {}
  if level == 0 {
    group.fill(0)
    return
  }

  low = level - 1
  for edit error in group { error = u32(input.unsigned(low)) }

  var highs = [0; group_size]
  for edit high in highs[..group.size] {
    high = input.peek().trailing_zeros()
    if high > escape { fail Malformed {} }
    input.skip(high + 1)
  }

  for i, edit error in group {
    high = if highs[i] == escape { escape + Int(numbers.read(edit input)) } else { highs[i] }
    if high >= 1 << (32 - low) { fail Malformed {} }
    error |= u32(high << low)
  }
}
