import ./layout { Layout }

// The labels' fields for blocks of these sizes, whose links are 1, 2, 3 and so on.
fn labels_of(header_bytes: Size, sizes: [Size]) -> List<(u64, u32, u64, u64)> {
  var labeler = Labeler(Settings { header_bytes }, 100), labels = List<(u64, u32, u64, u64)>()
  for at, contents in sizes {
    var packed = block.pack(Layout {}, 0, List.filled(contents, u8(0)))
    block.set_link(edit packed, u64(at + 1))
    bytes = labeler.label(packed)
    labels.push((bytes.load_le64(4), bytes.load_le32(12), bytes.load_le64(16), bytes.load_le64(24)))
  }

  labels
}

test "header bytes and a partial frame hold no frames, and the last block passes over the latter" {
  expect labels_of(17, [12, 5, 36, 24, 7, 0])
    == [(0, 0, 0, 100), (0, 0, 0, 1), (0, 3, 3, 2), (3, 2, 3, 3), (5, 0, 3, 4), (5, 0, 3, 4)]
}

test "a recording may end within its header bytes" {
  expect labels_of(44, [24, 0]) == [(0, 0, 0, 100), (0, 0, 0, 1)]
}
