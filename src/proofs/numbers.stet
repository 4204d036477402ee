part of numbers

// Whether the first one from `from` on is just before `to`.
pub spec fn is_unary(bytes: [u8], from: Int, to: Int) -> Bool {
  from < to and bit_at(bytes, to - 1) == 1 and every at in from..to - 1 { bit_at(bytes, at) == 0 }
}

pub proof fn unary_is_found(bytes: [u8], position: Int, zeros: Int) {
  require 0 <= zeros < 64, has(bytes, position, unary(zeros))

  claim is_unary(bytes, position, position + zeros + 1)
}

pub proof fn word_has_unary(word: u64, bytes: [u8], position: Int, end: Int) {
  require word_matches(word, bytes, position, 0, bits.widest)
  require is_unary(bytes, position, end), end <= position + bits.widest

  claim word.trailing_zeros() == end - position - 1
}

// Whatever number is at `position`, a word from there shows it.
pub proof fn word_has_number(word: u64, bytes: [u8], position: Int) {
  require word_matches(word, bytes, position, 0, bits.widest)

  spec width = word.trailing_zeros()

  claim every n: u32 {
    if has(bytes, position, code(n)) {
      size(n) == 2 * width + 1
        and width <= 32
        and n == (1 << width) + number_at(bytes, position + width + 1, width) - 1
        and (2 * width + 1 > bits.widest or value_in(word, width) == n)
    }
  } by {
    written = (Int(n) + 1).bit_width() - 1
    rest = u64(Int(n) + 1 - (1 << written))
    bits.has_both(bytes, position, unary(written), field(rest, written))
    word_has_unary(word, bytes, position, position + written + 1)
    bits.field_is_number(bytes, position + written + 1, rest, written)
    if 2 * width + 1 <= bits.widest {
      low_bits.field_is_number(word, bytes, position, width + 1, width)
      prove (word >> (width + 1)) & ((u64(1) << width) - 1) == rest
      prove rest | (u64(1) << width) == rest + (1 << width)
    }
  }
}
