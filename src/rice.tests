import random
import cursor/low_bits
import ./plain

fn counted(errors: [u32], start: Level) -> Int { plain.settled(errors, start).1 }

fn written(errors: [u32], start: Level) -> List<u8> {
  var out = Writer.new(), level: Level = start
  write(edit out, errors, plain.settled(errors, start).0, edit level)
  out.finish()
}

fn read_back(bytes: [u8], count: Size, start: Level) -> (List<u32>, Int) {
  var input = Reader { bytes }, level: Level = start
  var errors = List.filled(rows.room_for(count), u32(7)), places = new_places()
  read(edit input, count, edit errors, edit level, edit places)
  (copy errors[..count], input.position)
}

// Follows the format's description, a field at a time.
fn plain_read(bytes: [u8], count: Size, start: Level) -> List<u32> {
  var input = low_bits.reader(bytes), errors = List<u32>(), level: Int = start
  while errors.size < count {
    n = min(32, count - errors.size)
    level += numbers.unzigzag(u32(plain.number(edit input)))
    if level == 0 {
      errors.grow_by(n, 0)
      continue
    }

    var lows = List<Int>(), highs = List<Int>()
    for _ in 0..n { lows.push(input.unsigned(level - 1)) }
    for _ in 0..n { highs.push(input.unary()) }
    for i, high in highs {
      extra = if high == 16 { plain.number(edit input) } else { 0 }
      errors.push(u32(((high + extra) << (level - 1)) + lows[i]))
    }
  }

  errors
}

fn check(errors: [u32], start: Level) {
  bytes = written(errors, start)
  expect read_back(bytes, errors.size, start) == (copy errors, counted(errors, start))

  // The reader takes its quick path only where more bytes follow, whatever they are.
  for junk in [u8(0), 0x55, 0xff] {
    followed = bytes + List.filled(200, junk)
    expect read_back(followed, errors.size, start) == (copy errors, counted(errors, start))
  }

  expect plain_read(bytes, errors.size, start) == errors
}

test "the format, worked by hand" {
  // The level stays at 2, so the low bits are 1, 0, 0 and the high parts are 1, 0, 2.
  expect written([3, 0, 4], 2) == [0b0_1_10_001_1, 0b10]
}

test "errors read back, from as many bits as their size says" (errors: List<u32>, start: Level) {
  check(errors, start)
}

test "every width, with a spike, at the edges of a group" {
  var rng = random.new(1)
  for width in 0..=32 {
    for count in [1, 31, 32, 33, 100, 257, 600] {
      var errors = List.filled_by(count, _ => u32(rng.below(1 << width)))
      check(errors, rng.below(33))
      errors[rng.below(count)] = 0xffff_ffff
      check(errors, width)
    }
  }
}

test "a level or a high part that's out of range is refused" {
  expect read_back([0b110], 1, 32) fails Malformed {}
  expect read_back([1, 0, 0, 0, 0b100], 1, 32) fails Malformed {}
  expect read_back([1, 0, 0b100], 1, 1) fails Malformed {}
  expect read_back([1], 1, 1) fails Malformed {}
}

fn read_quickly(bytes: [u8], count: Size, start: Level) -> (List<u32>, Int)? {
  read_back(bytes, count, start) catch _ { none }
}

fn read_slowly(bytes: [u8], count: Size, start: Level) -> (List<u32>, Int)? {
  var input = Reader { bytes }, level: Level = start, errors = List.filled(count, u32(0))
  for first in 0..count by group_size {
    edit group = errors[first..min(first + group_size, count)]
    read_any(edit input, edit group, edit level) catch _ { return none }
  }

  (errors, input.position)
}

test "damaged bits read the same by the quick path as by the slow one" (seed: u32, junk: List<u8>) {
  var rng = random.new(seed)
  (width, count) = (rng.below(33), 1 + rng.below(400))
  errors = List.filled_by(count, _ => u32(rng.below(1 << width)))
  var bytes = written(errors, width)
  at = rng.below(bytes.size)
  bytes.extend(rng.bytes(rng.below(400)))
  bytes[at] ^= u8(1) << rng.below(8)
  for i, byte in junk { bytes[(at + i) % bytes.size] = byte }
  expect read_quickly(bytes, count, width) == read_slowly(bytes, count, width)
}
