// Packed files in parts, for tests that damage them.
import ./archive { BlockFrames }
import ./crew
import ./settings { Settings }

// The file's start, and then each block with its label.
pub fn packed_parts(
  input: [u8],
  block_frames: BlockFrames,
  given: Settings = Settings {},
) -> List<List<u8>> {
  writes = crew.with_threads(() => {
    var done: Size = 0, out = List<List<u8>>()
    _ = archive.pack(
      given,
      1,
      block_frames,
      (edit bytes, kept, count, _) => {
        bytes.truncate(kept)
        bytes.extend(read_from(input, done, count))
        done += bytes.size - kept
        true
      },
      bytes => out.push(copy bytes),
    )

    out
  })

  [writes[0]] + writes[1..].chunks(2).map(pair => pair.join([]))
}

pub fn read_from(file: [u8], at: Size, count: Size) -> List<u8> {
  copy file[min(at, file.size)..].first_items(count)
}
