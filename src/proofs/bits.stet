part of bits

proof fn storing_adds_field(
  before: [u8],
  after: [u8],
  filled: Int,
  word: u64,
  pending: Pending,
  value: u64,
  width: Width,
) {
  spec joined = word | (value <<% pending)
  spec total = pending + width

  require word >> pending == 0, value >> width == 0
  require before.size == after.size, has_le64(after, filled, joined)
  require after[..filled] == before[..filled], pending == 0 or before[filled] == word

  claim first_bits(after, 8 * filled + total)
    == first_bits(before, 8 * filled + pending) + field(value, width)
  claim (joined >> (total & 56)) >> (total & 7) == 0
  claim after[filled + (total >> 3)] == joined >> (total & 56)

  low_bits.stored_word_matches(joined, after, filled)
}

pub proof fn fields_join(first: u64, first_width: Int, second: u64, second_width: Int) {
  require 0 <= first_width, 0 <= second_width, first_width + second_width < 64
  require first >> first_width == 0, second >> second_width == 0

  spec both = first | (second <<% first_width)

  claim both >> (first_width + second_width) == 0
  claim field(both, first_width + second_width)
    == field(first, first_width) + field(second, second_width)

  prove every i in 0..first_width { has_bit(both, i) == has_bit(first, i) }
}

pub proof fn has_both(bytes: [u8], position: Int, first: [Int], second: [Int]) {
  claim has(bytes, position, first + second)
    == (has(bytes, position, first) and has(bytes, position + first.size, second))
}

pub proof fn field_is_number(bytes: [u8], position: Int, value: u64, width: Int) {
  decreases width
  require 0 <= width < 64, value >> width == 0, has(bytes, position, field(value, width))

  claim number_at(bytes, position, width) == value

  if width > 0 {
    field_is_number(bytes, position + 1, value >> 1, width - 1)
    prove bit_at(bytes, position) == field(value, width)[0]
  }
}
