// Packed files in parts, for tests that damage them.
import io
import random
import ./archive { Arrival, BlockFrames, Feed }
import ./crew
import ./finder { Packed }
import ./label { head_size }
import ./settings { Settings }

// The letters MWP, the version and the settings.
pub const start_size = 22

// Where a packed file's next block starts, after ones that store this many bytes each.
pub fn stored_size(blocks: [Size]) -> Size { start_size + blocks.sum(size => head_size + size) }

// How a fake input finishes, once all of its bytes have been read.
pub type Finish = ends | is_stopped | breaks

// Time runs out halfway through some reads.
pub data FakeFeed { bytes: [u8], finish: Finish = :ends, done: Size = 0 }

pub FakeFeed is Feed {
  fn fill(edit self, edit bytes: List<u8>, kept: Size, size: Size, wait: Duration) -> Arrival {
    is_late = wait < forever and @done % 7 < 2
    bytes.truncate(kept)
    bytes.extend(@bytes[@done..].first_items(if is_late { (size - kept) / 2 } else { size - kept }))
    @done += bytes.size - kept
    if is_late { return :late }
    if bytes.size == size { return :full }
    match @finish {
      :ends => :ended
      :is_stopped => :stopped
      :breaks => fail io.error("input", :denied)
    }
  }
}

// The file's start, and then each block with its label.
pub fn packed_parts(
  input: [u8],
  block_frames: BlockFrames,
  given: Settings = Settings {},
) -> List<List<u8>> {
  writes = crew.with_threads(() => {
    var feed = FakeFeed { bytes: input }, out = List<List<u8>>()
    _ = archive.pack(given, 2, block_frames, edit feed, bytes => out.push(copy bytes))
    out
  })

  [writes[0]] + writes[1..].chunks(2).map(pair => pair.join([]))
}

pub fn noise(seed: Int, size: Size) -> List<u8> {
  var rng = random.new(seed)
  rng.bytes(size)
}

pub data FakeFile { bytes: [u8] }

pub FakeFile is Packed {
  fn size(self) -> Size { @bytes.size }

  fn read(self, at: Size, count: Size) -> List<u8> {
    copy @bytes[min(at, @bytes.size)..].first_items(count)
  }
}
