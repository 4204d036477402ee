const example = Settings {
  layout: Layout { bits: 24, order: :paired },
  header_bytes: 44,
  rate: 12_800,
}

test "settings, worked by hand" {
  expect example.bytes()[..14] == [24, 1, 44, 0, 0, 0, 0, 0, 0, 0, 0x00, 0x32, 0, 0]
  expect Settings {}.bytes()[..14] == [16, 0, 0, 0, 0, 0, 0, 0, 0, 0, 0, 0, 0, 0]
}

test "a change to any bit is noticed" {
  for bit in 0..8 * size {
    var bytes = example.bytes()
    bytes[bit / 8] ^= u8(1) << (bit % 8)
    expect parse(bytes) is none
  }
}
