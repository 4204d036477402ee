// Rice codes for prediction errors, which `numbers.zigzag` has made unsigned.
//
// The errors are coded in groups of 32. Each group has a level, which is 0 if all of its errors are
// zero, and is otherwise one more than the number of low bits that are split off each error:
//
//   signed number  the change from the last group's level. At level 0, nothing follows
//   low bits       those of each error in turn
//   high parts     each in unary, as that many zeros and a one, but never more than 16 zeros
//   escapes        for each high part that was written as 16, the real one, as a number, less 16
//
// The escapes keep a spike from costing thousands of bits. The parts are kept apart so that the
// reader never has to wait for one code's length to find the next.
import masks
import cursor/low_bits { bit_at, number_at }
import ./bits { Malformed, Reader, Writer, field, has }
import ./numbers
import ./rows

part proofs/rice_locating, proofs/rice_reading, proofs/rice_writing

pub const group_size = 32
pub const escape = 16

pub type Level = Int where 0 <= it <= 32
pub type LowBits = Int where 0 <= it < 32

// How many bits one error takes.
pub fn code_size(error: u32, low: LowBits) -> Int {
  high = error >> low
  if high < escape { low + high + 1 } else { low + escape + 1 + numbers.size(high - escape) }
}

// Each error has its bits in three parts of its group.
pub type Part = low_part | high_part | escape_part

pub spec fn part_of(kind: Part, error: u32, low: LowBits) -> [Int] {
  match kind {
    :low_part => field(u64(error) & ((u64(1) << low) - 1), low)
    :high_part => numbers.unary(min(Int(error >> low), escape))
    :escape_part => if error >> low >= escape { numbers.code((error >> low) - escape) } else { [] }
  }
}

// All the bits that are written for an error.
spec fn error_code(error: u32, low: LowBits) -> [Int] {
  part_of(:low_part, error, low)
    + part_of(:high_part, error, low)
    + part_of(:escape_part, error, low)
}

pub proof fn smaller_errors_are_no_longer(small: u32, large: u32, low: LowBits) {
  require small <= large

  claim code_size(small, low) <= code_size(large, low)
  claim error_code(small, low).size <= error_code(large, low).size
}

// One part of each of the first `count` errors.
pub spec fn parts(kind: Part, group: [u32], low: LowBits, count: Int) -> [Int] {
  require 0 <= count <= group.size

  if count == 0 { return [] }
  parts(kind, group, low, count - 1) + part_of(kind, group[count - 1], low)
}

pub spec fn errors_code(group: [u32], low: LowBits) -> [Int] {
  parts(:low_part, group, low, group.size)
    + parts(:high_part, group, low, group.size)
    + parts(:escape_part, group, low, group.size)
}

pub spec fn group_code(group: [u32], level: Level, last: Level) -> [Int] {
  opaque
  numbers.code(numbers.zigzag(i32(level - last)))
    + if level == 0 { [] } else { errors_code(group, level - 1) }
}

pub spec fn group_bits(group: [u32], level: Level, last: Level) -> Int {
  numbers.signed_size(i32(level - last))
    + if level == 0 { 0 } else { group.sum(error => code_size(error, level - 1)) }
}

// Level 0 has no room for an error.
pub spec fn fits(group: [u32], level: Level) -> Bool {
  level > 0 or every error in group { error == 0 }
}

pub spec fn groups_in(count: Int) -> Int { (count + group_size - 1) / group_size }

pub spec fn group_at(errors: [u32], g: Int) -> [u32] {
  require 0 <= g < groups_in(errors.size)

  errors[g * group_size..min((g + 1) * group_size, errors.size)]
}

// The level once `g` groups have been coded.
pub spec fn level_after(levels: [i32], start: Level, g: Int) -> Level {
  if 0 < g <= levels.size and 0 <= levels[g - 1] <= 32 { Int(levels[g - 1]) } else { start }
}

// The bits of the first `count` groups.
pub spec fn code(errors: [u32], levels: [i32], start: Level, count: Int) -> [Int] {
  require 0 <= count <= groups_in(errors.size)

  if count == 0 { return [] }
  (last, level) = (level_after(levels, start, count - 1), level_after(levels, start, count))
  code(errors, levels, start, count - 1) + group_code(group_at(errors, count - 1), level, last)
}

// How many bits those take. Every error counts as its `code_size`.
pub spec fn size(errors: [u32], levels: [i32], start: Level, count: Int) -> Int {
  require 0 <= count <= groups_in(errors.size)

  if count == 0 { return 0 }
  (last, level) = (level_after(levels, start, count - 1), level_after(levels, start, count))
  size(errors, levels, start, count - 1) + group_bits(group_at(errors, count - 1), level, last)
}

// Writes each group at its own level.
pub simd fn write(edit out: Writer, errors: [u32], levels: [i32], edit level: Level) {
  claim out.written()
    == (old out).written() + code(errors, levels, old level, groups_in(errors.size))
  claim out.written().size
    == (old out).written().size + size(errors, levels, old level, groups_in(errors.size))
  claim level == level_after(levels, old level, groups_in(errors.size))

  proof size_is_written(errors, levels, level, groups_in(errors.size))
  for g in 0..errors.size.ceil_div(group_size) {
    invariant out.written() == (old out).written() + code(errors, levels, old level, g)
    invariant level == level_after(levels, old level, g)

    chosen: Level = levels[g]
    write_group(
      edit out,
      errors[g * group_size..min((g + 1) * group_size, errors.size)],
      chosen,
      level,
    )
    level = chosen
  }
}

inline fn write_group(edit out: Writer, group: [u32], level: Level, last: Level) {
  claim out.written() == (old out).written() + group_code(group, level, last)

  out.reserve(most_group_bytes)
  change = numbers.zigzag(i32(level - last))
  if change == 0 { out.add(1, 1) } else { numbers.add(edit out, change) }
  if level > 0 and not write_usual(edit out, group, level - 1) {
    write_any(edit out, group, level - 1)
  }
}

// No error takes more than 12 bytes, and the level takes two.
const most_group_bytes = 12 * group_size + 2

inline fn write_any(edit out: Writer, group: [u32], low: LowBits) {
  claim out.written() == (old out).written() + errors_code(group, low)

  for i, error in group {
    invariant out.written() == (old out).written() + parts(:low_part, group, low, i)

    out.add(u64(error) & ((u64(1) << low) - 1), low)
  }

  spec with_lows = out.written()
  for i, error in group {
    invariant out.written() == with_lows + parts(:high_part, group, low, i)

    zeros = min(Int(error >> low), escape)
    out.add(u64(1) << zeros, zeros + 1)
  }

  spec with_highs = out.written()
  for i, error in group {
    invariant out.written() == with_highs + parts(:escape_part, group, low, i)

    if error >> low >= escape { numbers.add(edit out, (error >> low) - escape) }
  }
}

// Lane k joins the four errors from 4 * k. Their high parts take `sizes` bits.
data Fours { lows: [u64; 8], highs: [u64; 8], sizes: [u64; 8], any_high: [u64; 8] }

inline fn fours(group: [u32], low: LowBits) -> Fours {
  proved require group.size == group_size

  claim every k in 0..8 {
    result.lows[k] == joined(group, low, 4 * k, 4).lows
      and result.highs[k] == joined(group, low, 4 * k, 4).highs
      and result.sizes[k] == joined(group, low, 4 * k, 4).size
      and result.any_high[k] == joined(group, low, 4 * k, 4).any_high
  }

  errors = rows.joined(rows.load(group, 0), rows.load(group, rows.width))
  prove every i in 0..group_size { errors[i] == group[i] }
  var lows = [u64(0); 8], highs = [u64(0); 8], sizes = [u64(0); 8], any_high = [u64(0); 8]
  for j in 0..4 {
    invariant every k in 0..8 { highs[k] == joined(group, low, 4 * k, j).highs }
    invariant every k in 0..8 { sizes[k] == joined(group, low, 4 * k, j).size }
    invariant every k in 0..8 { any_high[k] == joined(group, low, 4 * k, j).any_high }

    for k in 0..8 {
      error = u64(errors[4 * k + j])
      lows[k] |= (error & ((u64(1) << low) - 1)) <<% ((j * low) & 63)
      any_high[k] |= error >> low
      end = sizes[k] +% (error >> low)
      highs[k] |= u64(1) <<% Int(end & 63)
      sizes[k] = end +% 1
    }
  }

  Fours { lows, highs, sizes, any_high }
}

// Writes a whole group of short codes, four or eight to a field. If it's any other kind of group,
// this writes nothing and returns false.
inline fn write_usual(edit out: Writer, group: [u32], low: LowBits) -> Bool {
  claim out.written() == (old out).written() + if result { errors_code(group, low) } else { [] }

  if group.size != group_size or 4 * low > bits.widest { return false }

  Fours { lows, highs, sizes, any_high } = fours(group, low)
  var unusual = u8(0)
  for k in 0..8 {
    invariant if unusual == 0 {
      every lane in 0..k { any_high[lane] < escape and sizes[lane] <= 28 }
    }

    unusual |= if (any_high[k] >= escape) | (sizes[k] > 28) { u8(1) << k } else { 0 }
  }

  if unusual != 0 { return false }

  if 8 * low <= bits.widest {
    for k in 0..4 {
      invariant out.written() == (old out).written() + parts(:low_part, group, low, 8 * k)

      proof eight_lows_join(group, low, 8 * k)
      out.add(lows[2 * k] | (lows[2 * k + 1] <<% (4 * low)), 8 * low)
    }
  } else {
    for k in 0..8 {
      invariant out.written() == (old out).written() + parts(:low_part, group, low, 4 * k)

      proof lows_join(group, low, 4 * k, 4)
      out.add(lows[k], 4 * low)
    }
  }

  // Each of the sizes is at most 28.
  spec with_lows = out.written()
  for k in 0..4 {
    invariant out.written() == with_lows + parts(:high_part, group, low, 8 * k)
    invariant parts(:escape_part, group, low, 8 * k) == []

    (first, second) = (Int(sizes[2 * k]), Int(sizes[2 * k + 1]))
    proof eight_highs_join(group, low, 8 * k)
    out.add(highs[2 * k] | (highs[2 * k + 1] <<% first), first + second)
  }

  true
}

// Errors as they were written, with each group's level.
pub spec data Sent { errors: List<u32>, levels: List<i32> }

// Whether no group with an error has level 0.
pub spec fn all_fit(errors: [u32], levels: [i32], start: Level) -> Bool {
  every g in 0..groups_in(errors.size) {
    fits(group_at(errors, g), level_after(levels, start, g + 1))
  }
}

pub spec fn Sent.code(self, start: Level) -> [Int] {
  code(@errors, @levels, start, groups_in(@errors.size))
}

// Whether they're the `count` errors at `position`, when the level before them was `start`.
pub spec fn Sent.is_at(self, bytes: [u8], position: Int, count: Int, start: Level) -> Bool {
  @errors.size == count and all_fit(@errors, @levels, start) and has(bytes, position, @code(start))
}

// Fills the first `count` errors with what `write` wrote.
//
// Usual groups are read in two passes. The first finds where several of them lie, and the second
// unpacks those a row at a time. Done together, each would keep waiting for the other.
pub simd fn read(
  edit input: Reader,
  count: Size,
  edit errors: [u32],
  edit level: Level,
  edit places: Places,
) {
  require errors.size >= count + group_size

  claim never panics
  claim terminates
  claim input.bytes == old input.bytes and errors.size == old errors.size
  claim every sent: Sent {
    if sent.is_at(input.bytes, old input.position, count, old level) {
      succeeds
        and errors[..count] == sent.errors
        and level == level_after(sent.levels, old level, groups_in(count))
        and input.position == old input.position + sent.code(old level).size
    }
  }

  spec run = Run { bytes: input.bytes, position: input.position, level, count }
  var done: Size = 0
  spec var groups = 0
  while done < count {
    invariant input.bytes == run.bytes
      and done == min(groups * group_size, count)
      and 0 <= groups <= groups_in(count)

    // Whatever was sent, the groups so far are its groups, and the next one starts here.
    invariant run.has_read(groups, errors, input.position, level)
    decreases count - done

    wanted = min(count - done, groups_at_once * group_size)
    located = locate(input, wanted, level, edit places)
    var unpacked: Size = 0
    while unpacked < located {
      size = min(count - done, group_size)
      spec before = errors
      spec (position, last) =
        (position_before(places, input.position, unpacked), level_before(places, level, unpacked))
      is_usual = unpack(input.bytes, places[unpacked], size, edit errors[done..done + group_size])
      if not is_usual { break }
      proof {
        located_group_is_read(
          input.bytes,
          places[unpacked],
          position,
          last,
          errors[done..done + size],
        )
        run_goes_on(
          run,
          groups,
          before,
          errors,
          position,
          last,
          places[unpacked].end,
          places[unpacked].level,
        )
      }

      (done, unpacked) = (done + size, unpacked + 1)
      spec groups += 1
    }

    if unpacked > 0 {
      (input.position, level) = (places[unpacked - 1].end, places[unpacked - 1].level)
    }

    if unpacked * group_size < wanted {
      size = min(count - done, group_size)
      spec (before, position, last) = (errors, input.position, level)
      proof next_group_is_there(run, groups, errors, position, last)
      read_any(edit input, edit errors[done..done + size], edit level)
      proof run_goes_on(run, groups, before, errors, position, last, input.position, level)
      done += size
      spec groups += 1
    }
  }
}

// Whether `read` gives back what `write` wrote, between other bits. Nothing calls this: it's
// here for its claim, which shows that theirs fit together.
pub fn reads_back(before: [u8], errors: [u32], levels: [i32], start: Level, after: u32) -> Bool {
  proved require all_fit(errors, levels, start)

  claim succeeds and result

  var out = Writer.new(copy before), written: Level = start
  spec first = out.written()
  write(edit out, errors, levels, edit written)
  end = out.position()
  numbers.write(edit out, after)
  bytes = out.finish()

  spec sent = Sent { errors, levels }
  proof { bits.has_both(bytes, 0, first, sent.code(start)) }

  var input = Reader { bytes, position: 8 * before.size }, level: Level = start
  var back = List.filled(rows.room_for(errors.size), u32(0)), places = new_places()
  read(edit input, errors.size, edit back, edit level, edit places)
  back[..errors.size] == errors and level == written and input.position == end
}

// A usual group has no escapes, its high parts are within this many bytes, and it isn't among the
// last `reach` bytes.
const unary_bytes = 13
const reach = 160

// A group's low bits are at `start`. Each set bit after those ends a high part, so the high parts
// are the gaps between `ends`.
data Place { level: Level = 0, start: Size = 0, end: Size = 0, ends: [u8; 112] = [0; 112] }

const groups_at_once = 9

// Scratch space for `read`, which notes there where several groups lie.
pub type Places = [Place; groups_at_once]

pub fn new_places() -> Places { [Place {}; groups_at_once] }

// For each byte, the positions just after its set bits, one in each byte of a word.
const ends_in: List<u64> = List.filled_by(256, byte => {
  var ends = u64(0)
  for bit in reverse 0..8 {
    if (byte >> bit) & 1 == 1 { ends = (ends << 8) | u64(bit + 1) }
  }

  ends
})

// Finds the groups of the next `count` errors, and returns how many there are before one that's
// plainly not usual. It doesn't notice an escape, and what it finds after one means nothing.
inline fn locate(input: Reader, count: Size, last: Level, edit places: Places) -> Size {
  require count <= groups_at_once * group_size

  claim result <= groups_in(count)
  claim every g in 0..result {
    is_found(input.bytes, places, input.position, count, last, g)
  }

  var position: Size = input.position, level: Level = last
  for group in 0..count.ceil_div(group_size) {
    invariant position == position_before(places, input.position, group)
      and level == level_before(places, last, group)

    edit place = places[group]
    if not place.locate(input.bytes, position, min(count - group * group_size, group_size), level) {
      return group
    }

    (position, level) = (place.end, place.level)
  }

  count.ceil_div(group_size)
}

// Becomes the place of the group of `size` errors at `position`, or returns false.
inline fn Place.locate(edit self, bytes: [u8], position: Size, size: Size, last: Level) -> Bool {
  proved require size <= group_size

  claim if result { is_located(bytes, self, position, size, last) }

  first = position / 8
  if first + reach + 2 > bytes.size { return false }
  word = bytes.load_le64(first) >> (position % 8)
  proof {
    low_bits.shifted_load_matches(bytes, position)
    numbers.word_has_number(word, bytes, position)
  }

  // Most groups have the last one's level, and a branch on that is quicker than reading a number.
  var start: Size = position + 1, level: Level = last
  if word & 1 == 0 {
    width = word.trailing_zeros()
    if width > 6 { return false }
    level = Level.of(last + numbers.unzigzag(numbers.value_in(word, width))) else return false
    start += 2 * width
  }

  prove has_level(bytes, position, last, level, start)
  if level > 29 { return false }
  (@level, @start, @end) = (level, start, start)
  if level > 0 {
    highs = start + size * (level - 1)
    if find_ends(bytes, highs, edit @ends) < size { return false }
    @end = highs - highs % 8 + @ends[size]
  }

  true
}

// Notes where the high parts from `highs` on end, and returns how many of them there are.
inline fn find_ends(bytes: [u8], highs: Size, edit ends: [u8; 112]) -> Size {
  claim result <= 8 * unary_bytes and are_ends(bytes, highs, ends, result)
  claim every j in 0..result + 1 { ends[j] <= 8 * unary_bytes }

  unary = bytes[highs / 8..highs / 8 + unary_bytes]
  ends[0] = u8(highs % 8)
  var total: Size = 0
  for k in 0..unary_bytes {
    // Every one in the bytes so far has its end in `ends`, in order.
    invariant total <= 8 * k and has_scanned(bytes, highs, ends, total, k)

    byte = if k == 0 { unary[k] & (u8(255) <<% (highs % 8)) } else { unary[k] }
    spec before = ends
    ends.store_le64(total + 1, ends_in[byte] +% u64(k) *% 0x0808_0808_0808_0808)
    proof byte_is_scanned(bytes, highs, before, ends, total, k, byte)
    total += byte.count_ones()
  }

  total
}

// Returns false if the group has an escape.
inline fn unpack(all_bytes: [u8], place: Place, size: Size, edit group: [u32]) -> Bool {
  require size <= group_size, group.size == group_size
  proved require place.level <= 29

  claim if result { is_unpacked(all_bytes, place, group[..size]) }

  if place.level == 0 {
    group.fill(0)
    return true
  }

  var highs = [u8(0); group_size]
  for k in 0..group_size { highs[k] = place.ends[k + 1] -% place.ends[k] -% 1 }
  escapes = masks.bitmask_x32(k => highs[k] >= escape)
  if escapes.trailing_zeros() < size { return false }
  prove every k in 0..size { highs[k] < escape } by { prove (u64(escapes) >> k) & 1 == 0 }

  low = place.level - 1
  for half in 0..2 {
    invariant every i in 0..half * rows.width {
      group[i] == (u32(highs[i]) <<% low) | low_at(all_bytes, place.start, low, i)
    }

    lows = row_of_lows(all_bytes, place.start, low, half)
    errors = rows.of(k => (u32(highs[half * rows.width + k]) <<% low) | lows[k])
    rows.store(edit group, half * rows.width, errors)
  }

  true
}

// The low bits of a group's first or second row. A row's low bits fill whole bytes, so both rows
// have theirs at the same offsets.
inline fn row_of_lows(all_bytes: [u8], start: Size, low: LowBits, half: Size) -> [u32; rows.width] {
  proved require low <= 28, half < 2

  claim every k in 0..rows.width {
    result[k] == low_at(all_bytes, start, low, half * rows.width + k)
  } by {
    lane_has_low(all_bytes, start, low, half, k)
  }

  bytes = all_bytes[start / 8..start / 8 + reach]
  words = rows.of(k => bytes.load_le32(2 * half * low + 4 * k))
  next_words = rows.of(k => bytes.load_le32(2 * half * low + 4 * k + 4))
  rows.of(k => {
    offset = u32(start % 8) +% u32(k) *% u32(low)
    (word, bit) = (Int((offset / 32) % 16), offset % 32)
    low_in(words[word], next_words[word], bit, low)
  })
}

inline fn low_in(word: u32, next_word: u32, bit: u32, low: LowBits) -> u32 {
  ((word >> Int(bit)) | ((next_word <<% 1) <<% Int(31 - bit))) & ((u32(1) << low) - 1)
}

// A group as it was written.
spec data SentGroup { errors: List<u32>, level: Level }

// Whether it's the group of `count` errors at `position`, after one whose level was `last`.
spec fn SentGroup.is_at(self, bytes: [u8], position: Int, count: Int, last: Level) -> Bool {
  @errors.size == count
    and fits(@errors, @level)
    and has(bytes, position, group_code(@errors, @level, last))
}

fn read_any(edit input: Reader, edit group: [u32], edit level: Level) {
  require group.size <= group_size

  claim input.bytes == old input.bytes
  claim every sent: SentGroup {
    if sent.is_at(input.bytes, old input.position, group.size, old level) {
      succeeds
        and group == sent.errors
        and level == sent.level
        and input.position
          == old input.position + group_code(sent.errors, sent.level, old level).size
    }
  }

  proof groups_are_laid_out(input.bytes, input.position, group.size, level)
  level = Level.of(level + numbers.read_signed(edit input)) else fail Malformed {}
  if level == 0 { group.fill(0) } else { read_errors(edit input, edit group, level - 1) }
}

inline fn read_errors(edit input: Reader, edit group: [u32], low: LowBits) {
  require group.size <= group_size

  claim input.bytes == old input.bytes
  claim every sent: List<u32> {
    if sent.size == group.size and is_laid_out(input.bytes, old input.position, sent, low) {
      succeeds
        and group == sent
        and input.position == old input.position + errors_code(sent, low).size
    }
  }

  spec (bytes, start, count) = (input.bytes, input.position, group.size)
  for i in 0..group.size {
    invariant input.bytes == bytes and input.position == start + i * low
    invariant every done in 0..i { group[done] == number_at(bytes, start + done * low, low) }

    group[i] = u32(input.unsigned(low))
  }

  spec lows = group
  var highs = [0; group_size]
  for i in 0..group.size {
    invariant input.bytes == bytes
    invariant every high in highs { 0 <= high <= escape }
    invariant every sent: List<u32> {
      if sent.size == count and is_laid_out(bytes, start, sent, low) {
        input.position == high_at(start, sent, low, i)
          and every done in 0..i { highs[done] == min(Int(sent[done] >> low), escape) }
      }
    }

    word = input.peek()
    prove every sent: List<u32> {
      if sent.size == count and is_laid_out(bytes, start, sent, low) {
        word.trailing_zeros() == min(Int(sent[i] >> low), escape)
      }
    } by {
      numbers.word_has_unary(word, bytes, input.position, high_at(start, sent, low, i + 1))
    }

    high = word.trailing_zeros()
    if high > escape { fail Malformed {} }
    input.skip(high + 1)
    highs[i] = high
  }

  for i in 0..group.size {
    invariant input.bytes == bytes
    invariant every later in i..count { group[later] == lows[later] }
    invariant every sent: List<u32> {
      if sent.size == count and is_laid_out(bytes, start, sent, low) {
        input.position == escape_at(start, sent, low, i)
          and every done in 0..i { group[done] == sent[done] }
      }
    }

    high = if highs[i] == escape { escape + Int(numbers.read(edit input)) } else { highs[i] }
    prove every sent: List<u32> {
      if sent.size == count and is_laid_out(bytes, start, sent, low) {
        high == sent[i] >> low and high < 1 << (32 - low) and group[i] | u32(high << low) == sent[i]
      }
    } by {
      parts_rejoin(sent[i], low)
    }

    if high >= 1 << (32 - low) { fail Malformed {} }
    group[i] |= u32(high << low)
  }
}
