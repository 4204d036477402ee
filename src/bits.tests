import cursor/low_bits

test "fields are written as the library writes them, and read back" (fields: List<(u64, Width)>) {
  var out = Writer.new(), plain = low_bits.Writer.new()
  for (value, width) in fields {
    out.put(value % (u64(1) << width), width)
    for bit in 0..width { plain.put(Int((value >> bit) & 1), 1) }
  }

  bytes = out.finish()
  expect bytes == plain.finish()

  var input = Reader { bytes }
  for (value, width) in fields {
    expect u64(input.unsigned(width)) == value % (u64(1) << width)
  }

  input.finish()
  expect input.unsigned(8) fails Malformed {}
}

test "only zeros may be left over, and less than a byte of them" {
  expect Reader { bytes: [0b1001], position: 3 }.finish() fails Malformed {}
  expect Reader { bytes: [1, 0], position: 8 }.finish() fails Malformed {}
}
