// Packed files in parts, for tests that damage them.
import random
import ./archive { BlockFrames }
import ./crew
import ./finder { Packed }
import ./settings { Settings }

// The file's start, and then each block with its label.
pub fn packed_parts(
  input: [u8],
  block_frames: BlockFrames,
  given: Settings = Settings {},
) -> List<List<u8>> {
  writes = crew.with_threads(() => {
    var done: Size = 0, out = List<List<u8>>()
    _ = archive.pack(
      given,
      1,
      block_frames,
      (edit bytes, kept, count, _) => {
        bytes.truncate(kept)
        bytes.extend(input[done..].first_items(count))
        done += bytes.size - kept
        true
      },
      bytes => out.push(copy bytes),
    )

    out
  })

  [writes[0]] + writes[1..].chunks(2).map(pair => pair.join([]))
}

pub fn noise(seed: Int, size: Size) -> List<u8> {
  var rng = random.new(seed)
  rng.bytes(size)
}

pub data FakeFile { bytes: [u8] }

pub FakeFile is Packed {
  fn size(self) -> Size { @bytes.size }

  fn read(self, at: Size, count: Size) -> List<u8> {
    copy @bytes[min(at, @bytes.size)..].first_items(count)
  }
}
