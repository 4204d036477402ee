import crc
import ./parts { FakeFile, noise, packed_parts, start_size }

// The first frame of each sound block.
fn sound_in(file: [u8], given: Settings = Settings {}) -> List<Size> {
  var firsts = List<Size>()
  with Packed = FakeFile { bytes: file } {
    _ = Finder { given }.first_where(0, found => {
      if found.is_sound() { firsts.push(found.label.first) }
      false
    })
  }

  firsts
}

test "a change to any byte costs just its own block" {
  parts = packed_parts(noise(1, 300), 10)
  firsts: List<Size> = [0, 10, 20, 25]
  expect sound_in(parts.join([])) == firsts
  for index in 1..parts.size {
    for at in 0..parts[index].size {
      var damaged = copy parts
      damaged[index][at] ^= u8(1) << (at % 8)
      expect sound_in(damaged.join([])) == firsts[..index - 1] + firsts[index..]
    }
  }
}

// With some of these, the header's size leads exactly to a later block.
test "however much a body loses, the blocks after it are found" {
  parts = packed_parts(noise(1, 252), 20)
  for lost in 1..=240 {
    file = concat([parts[0], parts[1][..parts[1].size - lost], parts[2], parts[3]])
    expect sound_in(file) == [20, 21]
  }
}

test "a block is found after a gap of any size, even one that's full of markers" {
  parts = packed_parts(noise(1, 12), 10)
  filler = each([0, 0, 0, 0], block.marker)
  for size in List.filled_by(600, at => at) + [65_536, 200_000] {
    gap = List.filled_by(size, at => filler[at % 4])
    expect sound_in(concat([parts[0], gap, parts[1], gap, parts[2]])) == [0, 1]
  }
}

test "a block that was packed with other options isn't found" {
  file = packed_parts(noise(1, 12), 10).join([])
  expect sound_in(file, each(Settings { rate: 1 }, Settings { header_bytes: 1 })) == []
}

test "another body with the same CRC-32C isn't sound" {
  files = [1, 2].map(seed => {
    bytes = noise(seed, 116)
    packed_parts(concat([bytes, crc.crc32c(0, bytes).le_bytes()]), 10).join([])
  })

  mixed = files[0][..start_size + head_size] + files[1][start_size + head_size..]
  expect block.unpack(mixed[start_size + label.size..mixed.size - head_size]) is not none
  expect sound_in(mixed) == [10]
}
