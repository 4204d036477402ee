test "the codes, worked by hand" {
  var out = Writer.new()
  for n in [0, 1, 2] { write(edit out, u32(n)) }
  expect out.finish() == [0b110_010_1]
}

test "a number reads back, from as many bits as its size says" (n: i32) {
  var out = Writer.new()
  write_signed(edit out, n)
  bytes = out.finish()
  var input = Reader { bytes }
  expect read_signed(edit input) == n
  expect input.position == signed_size(n)
}

test "a number beyond 32 bits is refused" {
  var out = Writer.new()
  for _ in 0..each(32, 33, 70) { out.put(0, 1) }
  out.put(1, 1)
  out.put(1, 32)
  bytes = out.finish()
  var input = Reader { bytes }
  expect read(edit input) fails Malformed {}
}
