// The label in front of each block, from version 3 on. It says where the block belongs, so that the
// block can be found and trusted without those before it. Its numbers are little-endian:
//
//   4 bytes   `block.marker`, to find it by
//   8 bytes   how many frames come before the block
//   4 bytes   how many it holds. That's 0 for the header bytes, a partial frame and the last block
//   8 bytes   which recording it's from: the link of the first block of frames, or 0 before that
//   8 bytes   the link before its own. The last block's passes over a partial frame, so that a cut
//             doesn't depend on one
//   4 bytes   the CRC-32C of the fields above and the block's header, carried on from the settings'
import crc
import ./block
import ./settings { Settings }

pub const size = 36
const checked_size = size - 4

// A block's head is all that comes before its body: its label, and then its header.
pub const head_size = size + block.header_size

pub data Label { first: Size, count: u32, recording: u64, previous: u64 }

// `header` is the first bytes of the block.
pub fn Label.bytes(self, given: Settings, header: [u8]) -> [u8; size] {
  claim parse(result, given, header) == self

  var bytes = [u8(0); size]
  bytes[..4].copy_from(block.marker)
  bytes.store_le64(4, u64(@first))
  bytes.store_le32(12, @count)
  bytes.store_le64(16, @recording)
  bytes.store_le64(24, @previous)
  bytes.store_le32(checked_size, checksum(given, bytes[..checked_size], header))
  bytes
}

// Returns none unless it's intact, and was made for this header and these settings.
pub fn parse(bytes: [u8], given: Settings, header: [u8]) -> Label? {
  require bytes.size == size

  if not bytes.starts_with(block.marker) { return none }
  if bytes.load_le32(checked_size) != checksum(given, bytes[..checked_size], header) { return none }
  Label {
    first: try Size.of(bytes.load_le64(4)),
    count: bytes.load_le32(12),
    recording: bytes.load_le64(16),
    previous: bytes.load_le64(24),
  }
}

fn checksum(given: Settings, fields: [u8], header: [u8]) -> u32 {
  crc.crc32c(crc.crc32c(given.checksum(), fields), header)
}

// Works out the labels of a file's blocks, in order.
pub type Labeler { given: Settings, next: Label, offset: Size = 0 }

// `link` is that of the file's start.
pub fn Labeler.new(given: Settings, link: u64) -> Labeler {
  Labeler { given, next: Label { first: 0, count: 0, recording: 0, previous: link } }
}

// Returns the label for the next block, which has been linked.
pub fn Labeler.label(edit self, bytes: [u8]) -> [u8; size] {
  header = block.read_header(bytes) else panic("the block was just packed, or just read")
  is_header_bytes = @offset < @given.header_bytes
  count = if is_header_bytes { 0 } else { header.size / @given.layout.frame_size() }
  if @next.first == 0 and count > 0 { @next.recording = header.link }
  label = Label { ..@next, count: u32(count) }

  @offset += header.size
  @next.first += count
  if is_header_bytes or count > 0 { @next.previous = header.link }
  label.bytes(@given, bytes[..block.header_size])
}
