// A block of a packed file, which can be checked and unpacked without any other. Its numbers are
// little-endian:
//
//   1 byte    its kind: 0 if it's stored as it was, 1 if it's coded, and 2 for the file's last
//   8 bytes   where its contents start in the recording
//   4 bytes   the size of its contents
//   4 bytes   the size of its body, which is never larger
//   4 bytes   the CRC-32C of its contents
//   4 bytes   the CRC-32C of the fields above and the body
//   the body  the contents themselves, or their bits from coder.stet
import crc
import ./coder { Tally }
import ./layout { Layout }

pub const header_size = 25
const checked_header_size = header_size - 4

// That's 20 seconds at 12,800 frames a second. A block starts with empty libraries, so a shorter
// one would pack less well.
pub const most_frames = 1 << 18
pub const most_contents = most_frames * Layout { bits: 32 }.frame_size()

type Kind = stored | coded | last

pub data Header { kind: Kind, offset: u64, size: Size, body_size: Size, checksum: u32 }

pub fn Header.is_last(self) -> Bool { @kind is :last }

// Returns none unless the bytes start with a header that the packer could have written.
pub fn read_header(bytes: [u8]) -> Header? {
  // However a file is damaged, it can't ask for more memory than a full block needs.
  claim if result is some(header) { header.body_size <= header.size <= 6 * 1024 * 1024 }

  if bytes.size < header_size { return none }
  kind = try Kind.all.get(bytes[0])
  (size, body_size) = (bytes.load_le32(9), bytes.load_le32(13))
  is_possible = match kind {
    :stored => body_size == size
    :coded => body_size < size
    :last => body_size == 0 and size == 0
  }

  if not is_possible or size > most_contents { return none }
  Header { kind, offset: bytes.load_le64(1), size, body_size, checksum: bytes.load_le32(17) }
}

fn assemble(kind: Kind, offset: Size, contents: [u8], body: [u8]) -> List<u8> {
  var bytes: List<u8> = [u8(Int(kind))]
  bytes.put_le64(u64(offset))
  bytes.put_le32(u32(contents.size))
  bytes.put_le32(u32(body.size))
  bytes.put_le32(crc.crc32c(0, contents))
  bytes.put_le32(crc.crc32c(crc.crc32c(0, bytes), body))
  bytes.extend(body)
  bytes
}

// Ends the file of a recording of this size, so that one that's cut short between blocks is
// noticed.
pub fn last(recording_size: Size) -> List<u8> { assemble(:last, recording_size, [], []) }

// Codes the contents if they're whole frames and that makes them smaller, and otherwise stores
// them.
pub fn pack(layout: Layout, offset: Size, contents: [u8]) -> List<u8> {
  require contents.size <= most_contents

  claim unpack(result) is some(unpacked) and unpacked.contents == contents
  claim result.size <= contents.size + 25

  var bytes = List<u8>()
  if contents.size % layout.frame_size() == 0 {
    body = coder.encode(layout, contents)
    if body.size < contents.size { bytes = assemble(:coded, offset, contents, body) }
  }

  if bytes.is_empty() { bytes = assemble(:stored, offset, contents, contents) }

  // The recording may be deleted once it's packed, so a bug has to be found now. Unpacking takes a
  // small share of the time that packing does.
  if not (unpack(bytes) is some(unpacked) and unpacked.contents == contents) {
    panic("a block didn't unpack to what was packed")
  }

  bytes
}

pub data Unpacked { contents: List<u8>, tally: Tally = Tally {} }

// Takes a header and its body, and returns none if they're damaged.
pub fn unpack(bytes: [u8]) -> Unpacked? {
  claim if result is some(unpacked) { crc.crc32c(0, unpacked.contents) == bytes.load_le32(17) }

  header = try read_header(bytes)
  body = bytes[header_size..]
  checksum = crc.crc32c(crc.crc32c(0, bytes[..checked_header_size]), body)
  if body.size != header.body_size or checksum != bytes.load_le32(checked_header_size) {
    return none
  }

  var contents = List<u8>(), tally = Tally {}
  contents.reserve(header.size)
  match header.kind {
    :coded => tally = coder.decode(body, header.size, piece => contents.extend(piece)) catch _ {
      return none
    }
    :stored | :last => contents.extend(body)
  }

  if crc.crc32c(0, contents) != header.checksum { return none }
  Unpacked { contents, tally }
}
