// Codes for single numbers that are usually small, such as the fields of a cycle's header.
//
// A number n is written as an exponential Golomb code: if n + 1 has w + 1 bits, then w zeros, a
// one, and the low w bits of n + 1. So 0 takes one bit, 1 and 2 take three, and 3 to 6 take five.
import cursor/low_bits { Reader, Writer }

// The bits hold something that the packer never writes.
pub data Malformed {}

// Maps 0, -1, 1, -2, 2… to 0, 1, 2, 3, 4…
pub inline fn zigzag(n: i32) -> u32 {
  claim unzigzag(result) == n by bits
  claim Int(result) == if n >= 0 { 2 * Int(n) } else { -2 * Int(n) - 1 } by bits

  (u32.wrap(n) <<% 1) ^ u32.wrap(n >> 31)
}

pub inline fn unzigzag(code: u32) -> i32 { i32.wrap((code >> 1) ^ (u32(0) -% (code & 1))) }

// How many bits `write` takes.
pub fn size(n: u32) -> Int { 2 * (Int(n) + 1).bit_width() - 1 }

pub fn write(edit out: Writer, n: u32) {
  width = (Int(n) + 1).bit_width() - 1
  out.unary(u32(width))
  out.put(Int(n) + 1, width)
}

pub fn read(edit input: Reader) -> u32 {
  width = input.unary()
  if width > 32 { fail Malformed {} }
  u32.of((1 << width) + input.unsigned(width) - 1) else fail Malformed {}
}

pub fn signed_size(n: i32) -> Int { size(zigzag(n)) }

pub fn write_signed(edit out: Writer, n: i32) { write(edit out, zigzag(n)) }

pub fn read_signed(edit input: Reader) -> i32 { unzigzag(read(edit input)) }
