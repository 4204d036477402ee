// Codes for single numbers that are usually small, such as the fields of a cycle's header.
//
// A number n is written as an exponential Golomb code: if n + 1 has w + 1 bits, then w zeros, a
// one, and the low w bits of n + 1. So 0 takes one bit, 1 and 2 take three, and 3 to 6 take five.
import cursor/low_bits { bit_at, number_at, word_matches }
import ./bits { Malformed, Reader, Writer, field, has }

part proofs/numbers

// Maps 0, -1, 1, -2, 2… to 0, 1, 2, 3, 4…
pub inline fn zigzag(n: i32) -> u32 {
  claim unzigzag(result) == n by bits
  claim Int(result) == if n >= 0 { 2 * Int(n) } else { -2 * Int(n) - 1 } by bits

  (u32.wrap(n) <<% 1) ^ u32.wrap(n >> 31)
}

pub inline fn unzigzag(code: u32) -> i32 { i32.wrap((code >> 1) ^ (u32(0) -% (code & 1))) }

// How many bits `write` takes.
pub inline fn size(n: u32) -> Int { 2 * (Int(n) + 1).bit_width() - 1 }

// That many zeros, and a one.
pub spec fn unary(zeros: Int) -> [Int] {
  require 0 <= zeros < 64

  field(u64(1) << zeros, zeros + 1)
}

pub spec fn code(n: u32) -> [Int] {
  opaque

  claim result.size == size(n)

  width = (Int(n) + 1).bit_width() - 1
  unary(width) + field(u64(Int(n) + 1 - (1 << width)), width)
}

// Writes a number that there's room for.
pub inline fn add(edit out: Writer, n: u32) {
  claim out.written() == (old out).written() + code(n)

  width = (Int(n) + 1).bit_width() - 1
  prove (u64(n) + 1) ^ (u64(1) << width) == Int(n) + 1 - (1 << width)
  out.add(u64(1) << width, width + 1)
  out.add((u64(n) + 1) ^ (u64(1) << width), width)
}

pub fn write(edit out: Writer, n: u32) {
  claim out.written() == (old out).written() + code(n)

  out.reserve(9)
  add(edit out, n)
}

pub inline fn read(edit input: Reader) -> u32 {
  claim input.bytes == old input.bytes
  claim if succeeds { input.position > old input.position }
  claim every n: u32 {
    if has(input.bytes, old input.position, code(n)) {
      succeeds and result == n and input.position == old input.position + size(n)
    }
  }

  word = input.peek()
  width = word.trailing_zeros()
  proof word_has_number(word, input.bytes, input.position)
  if 2 * width + 1 > bits.widest { return read_long(edit input, width) }
  input.skip(2 * width + 1)
  value_in(word, width)
}

// The number whose code is at the bottom of the word, and starts with `width` zeros.
pub inline fn value_in(word: u64, width: Int) -> u32 {
  require 0 <= width < 32

  u32((((word >> (width + 1)) & ((u64(1) << width) - 1)) | (u64(1) << width)) - 1)
}

fn read_long(edit input: Reader, width: Size) -> u32 {
  if width > 32 { fail Malformed {} }
  input.skip(width + 1)
  u32.of((1 << width) + input.unsigned(width) - 1) else fail Malformed {}
}

pub inline fn signed_size(n: i32) -> Int { size(zigzag(n)) }

pub fn write_signed(edit out: Writer, n: i32) {
  claim out.written() == (old out).written() + code(zigzag(n))

  write(edit out, zigzag(n))
}

pub inline fn read_signed(edit input: Reader) -> i32 {
  claim input.bytes == old input.bytes
  claim every n: i32 {
    if has(input.bytes, old input.position, code(zigzag(n))) {
      succeeds and result == n and input.position == old input.position + signed_size(n)
    }
  }

  unzigzag(read(edit input))
}
