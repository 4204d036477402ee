// Reads and writes fields of a few bits, from the lowest bit of each byte. Both move a whole word
// at a time, and leave their bytes in view so that rice.stet can move whole rows.

import cursor/low_bits { bit_at, number_at, word_matches }

part proofs/bits

// Claims describe a format as a list of its bits, each 0 or 1.
pub spec fn field(value: u64, width: Int) -> [Int] {
  opaque

  require 0 <= width <= 64

  claim result.size == width
  claim every i in 0..width { result[i] == Int(has_bit(value, i)) }

  range_list(0, width).map(i => Int(has_bit(value, i)))
}

pub spec fn first_bits(bytes: [u8], count: Int) -> [Int] {
  opaque

  require count >= 0

  claim result.size == count
  claim every i in 0..count { result[i] == bit_at(bytes, i) }

  range_list(0, count).map(i => bit_at(bytes, i))
}

// Whether the bytes have these bits at `position`.
pub spec fn has(bytes: [u8], position: Int, bits: [Int]) -> Bool {
  opaque

  claim if result { 0 <= position <= 8 * bytes.size - bits.size }

  0 <= position <= 8 * bytes.size - bits.size
    and every i in 0..bits.size { bit_at(bytes, position + i) == bits[i] }
}

// The bits hold something that the packer never writes, or they end too soon.
pub data Malformed {}

// The widest field that can be moved at once.
pub const widest = 56
pub type Width = Int where 0 <= it <= widest

pub data Reader { bytes: [u8], position: Size = 0 } where position <= 8 * bytes.size

pub inline fn Reader.remaining(self) -> Int { 8 * @bytes.size - @position }

// At least the next `widest` bits, with zeros for any that are past the end.
pub inline fn Reader.peek(self) -> u64 {
  claim word_matches(result, @bytes, @position, 0, widest)

  at = @position / 8
  word = if at + 8 <= @bytes.size { @bytes.load_le64(at) } else { last_word(@bytes, at) }
  proof if at + 8 <= @bytes.size { low_bits.load_matches(@bytes, at) }
  proof low_bits.right_shift_matches(word, @bytes, 8 * at, 64, @position % 8)
  word >> (@position % 8)
}

fn last_word(bytes: [u8], at: Size) -> u64 {
  require at <= bytes.size < at + 8

  claim word_matches(result, bytes, 8 * at, 0, 64)

  var word = u64(0)
  for i in reverse at..bytes.size {
    invariant every k in 0..8 { byte_of(word, k) == byte_or_zero(bytes, i + k) }

    word = (word <<% 8) | bytes[i]
  }

  proof low_bits.same_bytes_match(word, bytes, at)
  word
}

pub inline fn Reader.skip(edit self, count: Size) {
  if count > @remaining() { fail Malformed {} }
  @position += count
}

pub inline fn Reader.unsigned(edit self, width: Width) -> Int {
  claim @bytes == old @bytes and fails == (old @position + width > 8 * @bytes.size)
  claim if succeeds {
    @position == old @position + width and 0 <= result < 1 << width
  }

  claim if succeeds { result == number_at(@bytes, old @position, width) }

  word = @peek()
  proof low_bits.field_is_number(word, @bytes, @position, 0, width)
  value = word & ((u64(1) << width) - 1)
  @skip(width)
  Int(value)
}

// Fails unless all that's left is the zeros that fill the last byte.
pub fn Reader.finish(self) {
  if @remaining() >= 8 or @peek() != 0 { fail Malformed {} }
}

// The bits that don't yet fill a byte are in `word`, and also in `bytes` at `filled`.
pub type Writer { bytes: List<u8>, filled: Size = 0, word: u64 = 0, pending: Pending = 0 }
  claim @word >> @pending == 0 and @filled <= @bytes.size
  claim @pending == 0 or (@filled < @bytes.size and @bytes[@filled] == @word)

type Pending = Int where 0 <= it < 8

// The bits follow `before`.
pub fn Writer.new(take before: List<u8> = []) -> Writer {
  claim result.written() == first_bits(before, 8 * before.size)

  Writer { filled: before.size, bytes: before }
}

pub spec fn Writer.written(self) -> [Int] { first_bits(@bytes, 8 * @filled + @pending) }

// How many bits have been written.
pub fn Writer.position(self) -> Size {
  claim result == @written().size

  8 * @filled + @pending
}

pub inline fn Writer.put(edit self, value: u64, width: Width) {
  proved require value >> width == 0

  claim @written() == (old self).written() + field(value, width)

  @reserve(8)
  @add(value, width)
}

// Makes room to `add` fields of at most `most_bytes` in all.
pub inline fn Writer.reserve(edit self, most_bytes: Size) {
  claim @written() == (old self).written()

  if @bytes.size < @filled + most_bytes + 8 { @make_room(most_bytes + 8) }
}

fn Writer.make_room(edit self, count: Size) {
  claim @written() == (old self).written()

  @bytes.grow_to(@filled + max(count, min(@filled, 16_384)), 0)
}

// Writes a field that there's room for.
pub inline fn Writer.add(edit self, value: u64, width: Width) {
  proved require value >> width == 0

  claim @written() == (old self).written() + field(value, width)

  (word, total) = (@word | (value <<% @pending), @pending + width)
  spec before = @bytes
  @bytes.store_le64(@filled, word)
  proof storing_adds_field(before, @bytes, @filled, @word, @pending, value, width)
  (@filled, @word, @pending) = (@filled + (total >> 3), word >> (total & 56), total & 7)
}

// Returns all that was written, with zeros to fill the last byte.
pub fn Writer.finish(take self) -> List<u8> {
  claim has(result, 0, @written()) and result.size == @written().size.ceil_div(8)

  size = @position().ceil_div(8)
  var bytes = take @bytes
  bytes.truncate(size)
  bytes
}
