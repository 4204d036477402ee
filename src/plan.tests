test "a header reads back, unless its shape is missing" (header: CycleHeader, shape_count: u8) {
  var out = Writer.new()
  header.write(edit out)
  bytes = out.finish()
  var input = Reader { bytes }
  if header.source is :shape(rank) and rank >= shape_count {
    expect read_header(edit input, shape_count) fails Malformed {}
  } else {
    found = read_header(edit input, shape_count)
    expect found.source == header.source and found.differences == header.differences
    expect input.position == header.size()
  }
}
