import random
import system { FakeLog }
import ./demo { Demo }

test "a stored block, worked by hand" {
  var bytes = pack(Layout {}, 0, "123456789")
  set_link(edit bytes, 0x102)
  expect bytes[..21] == [0, 2, 1, 0, 0, 0, 0, 0, 0, 9, 0, 0, 0, 9, 0, 0, 0, 0x83, 0x92, 0x06, 0xe3]
  expect bytes[25..] == "123456789".bytes
}

test "a waveform is coded, and noise is stored" {
  var rng = random.new(1)
  expect read_header(pack(Layout {}, 0, Demo { rate: 1_600 }.frames(0, 100)))?.kind == :coded
  expect read_header(pack(Layout {}, 0, rng.bytes(1_200)))?.kind == :stored
}

test "stored contents that have the marker in them are masked" {
  contents = concat([[0, 255], marker])
  bytes = pack(Layout {}, 0, contents)
  expect bytes[0] == 3 and bytes[25..] == [1, 0, 0xb8, 'N', 'X', 0x9d]
  expect unpack(bytes)?.contents == contents
}

test "any bytes unpack as they were" (layout: Layout, offset: Size, contents: List<u8>) {
  expect unpack(pack(layout, offset, contents))?.contents == contents
  expect Log.line never called
}

test "a change to any byte is noticed" {
  bytes = pack(Layout {}, 0, Demo { rate: 1_600 }.frames(0, 70))
  for at in 0..bytes.size {
    var damaged = copy bytes
    damaged[at] ^= u8(1) << (at % 8)
    expect unpack(damaged) is none
    expect unpack(bytes[..at]) is none
  }
}

test "a body that decodes to other contents is refused, though its own checksum is right" {
  frames = Demo { rate: 1_600 }.frames(0, 70)
  var other = coder.encode(Layout {}, Demo { rate: 1_600 }.frames(1, 70), List.filled(25, 0))
  seal(edit other, :coded, frames)
  expect unpack(other) is none and not coder.decodes_to(other[header_size..], frames)
}

test "the packer's check notices a change to any byte of the contents, or to their size" {
  frames = Demo { rate: 1_600 }.frames(0, 800)
  bytes = coder.encode(Layout {}, frames)
  expect coder.decodes_to(bytes, frames)
  expect not coder.decodes_to(bytes, frames[..frames.size - 12])
    and not coder.decodes_to(bytes, frames + [0])
  for at in [0, 5_000, frames.size - 1] {
    var other = copy frames
    other[at] ^= 1
    expect not coder.decodes_to(bytes, other)
  }
}

test "a block that was coded wrongly is stored, with a warning" with Log = FakeLog.new() {
  frames = Demo { rate: 1_600 }.frames(0, 70)
  right = coder.encode(Layout {}, frames, List.filled(25, 0))
  expect read_header(finish(right, 840, frames))?.kind == :coded
  expect Log.line never called

  wrong = match each(0, 1, 2) {
    0 => coder.encode(Layout {}, Demo { rate: 1_600 }.frames(1, 70), List.filled(25, 0))
    1 => copy right[..right.size - 1]
    else => right + [0]
  }

  bytes = finish(wrong, 840, frames)
  expect read_header(bytes)?.kind == :stored and unpack(bytes)?.contents == frames
  expect Log.line.calls.size == 1
}
