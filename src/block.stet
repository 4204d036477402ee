// A block of a packed file, which can be checked and unpacked without any other. Its numbers are
// little-endian:
//
//   1 byte    its kind: 0 if it's stored as it was, 1 if it's coded, 2 for the file's last, and 3
//             if it's masked, which is stored with 1 added to each byte
//   8 bytes   its link, which ties it to the blocks before it, as archive.stet says
//   4 bytes   the size of its contents
//   4 bytes   the size of its body, which is never larger
//   4 bytes   the CRC-32C of its contents
//   4 bytes   the CRC-32C of the fields above and the body
//   the body  the contents themselves, or their bits from coder.stet
import crc
import ./coder { Tally }
import ./layout { Layout }

pub const header_size = 25
const checked_header_size = header_size - 4

// How the label in front of a block begins (see label.stet).
pub const marker: [u8; 4] = [0xb7, 'M', 'W', 0x9c]

// That's 20 seconds at 12,800 frames a second. A block starts with empty libraries, so a shorter
// one would pack less well.
pub const most_frames = 1 << 18
pub const most_contents = most_frames * Layout { bits: 32 }.frame_size()

type Kind = stored | coded | last | masked

pub data BlockHeader { kind: Kind, link: u64, size: Size, body_size: Size }

pub fn BlockHeader.is_coded(self) -> Bool { @kind is :coded }

pub fn BlockHeader.is_last(self) -> Bool { @kind is :last }

// Returns none unless the bytes start with a header that the packer could have written.
pub fn read_header(bytes: [u8]) -> BlockHeader? {
  // However a file is damaged, it can't ask for more memory than a full block needs.
  claim if result is some(header) { header.body_size <= header.size <= 6 * 1024 * 1024 }

  if bytes.size < header_size { return none }
  kind = try Kind.all.get(bytes[0])
  (size, body_size) = (bytes.load_le32(9), bytes.load_le32(13))
  is_possible = match kind {
    :stored | :masked => body_size == size
    :coded => body_size < size
    :last => body_size == 0 and size == 0
  }

  if not is_possible or size > most_contents { return none }
  BlockHeader { kind, link: bytes.load_le64(1), size, body_size }
}

// Fills in the header that `bytes` has room for, in front of its body. The link is set later.
fn seal(edit bytes: [u8], kind: Kind, contents: [u8]) {
  require bytes.size >= header_size

  claim bytes[header_size..] == (old bytes)[header_size..]
  claim bytes[0] == Int(kind) and bytes.load_le32(9) == contents.size
  claim bytes.load_le32(13) == bytes.size - header_size
  claim bytes.load_le32(17) == crc.crc32c(0, contents)
  claim bytes.load_le32(checked_header_size) == own_checksum(bytes)

  bytes[0] = u8(Int(kind))
  bytes.store_le64(1, 0)
  bytes.store_le32(9, u32(contents.size))
  bytes.store_le32(13, u32(bytes.size - header_size))
  bytes.store_le32(17, crc.crc32c(0, contents))
  bytes.store_le32(checked_header_size, own_checksum(bytes))
}

fn own_checksum(bytes: [u8]) -> u32 {
  require bytes.size >= header_size

  crc.crc32c(crc.crc32c(0, bytes[..checked_header_size]), bytes[header_size..])
}

// Carries a CRC-64 on over a block, leaving out its link and the checksum that covers the link.
pub fn link_after(previous: u64, bytes: [u8]) -> u64 {
  require bytes.size >= header_size

  fields = crc.crc64(crc.crc64(previous, bytes[..1]), bytes[9..checked_header_size])
  crc.crc64(fields, bytes[header_size..])
}

pub fn set_link(edit bytes: [u8], link: u64) {
  require bytes.size >= header_size

  // The block still unpacks to the same contents.
  claim every room: List<u8> {
    if unpack(old bytes, room) is some(before) {
      unpack(bytes, room) is some(after) and after.contents == before.contents
    }
  }

  claim bytes.load_le64(1) == link

  bytes.store_le64(1, link)
  bytes.store_le32(checked_header_size, own_checksum(bytes))
}

// Ends a file, so that one that's cut short between blocks is noticed.
pub fn last() -> List<u8> {
  var bytes = List.filled(header_size, u8(0))
  seal(edit bytes, :last, [])
  bytes
}

// Codes the contents if they're whole frames and that makes them smaller, and otherwise stores
// them. `offset` is only for a warning. The block takes the memory of `spare`.
pub fn pack(layout: Layout, offset: Size, contents: [u8], take spare: List<u8> = []) -> List<u8> {
  require contents.size <= most_contents

  // It unpacks to the contents, whatever memory `unpack` is given to use again.
  claim every room: List<u8> {
    unpack(result, room) is some(unpacked) and unpacked.contents == contents
  }

  claim result.size <= contents.size + 25

  var bytes = spare
  bytes.clear()

  // That's enough for most recordings. A list that keeps moving as it grows leaves memory behind.
  bytes.reserve(contents.size * 2 / 5)
  bytes.grow_to(header_size, 0)
  if contents.size % layout.frame_size() == 0 { bytes = coder.encode(layout, contents, bytes) }
  finish(bytes, offset, contents)
}

// Makes a block of the coded body that follows the header's room, if that's there, and is small
// enough and right. Otherwise it stores the contents.
fn finish(take proposed: List<u8>, offset: Size, contents: [u8]) -> List<u8> {
  require proposed.size >= header_size, contents.size <= most_contents

  claim every room: List<u8> {
    unpack(result, room) is some(unpacked) and unpacked.contents == contents
  }

  claim result.size <= contents.size + 25
  claim never panics

  var bytes = proposed
  var is_coded = header_size < bytes.size < header_size + contents.size

  // The recording may be deleted once it's packed, so a bug has to be found now. It mustn't end the
  // run, as a live recording can't be made again.
  if is_coded and not coder.decodes_to(bytes[header_size..], contents) {
    Log.line("mwp: the block at byte {offset} was coded wrongly, so it's stored as it was")
    is_coded = false
  }

  var kind: Kind = :coded
  if not is_coded {
    bytes.truncate(header_size)
    bytes.extend(contents)

    // The contents may be a packed file, whose blocks a search for labels mustn't find.
    kind = if contents.contains(marker) { :masked } else { :stored }
    if kind is :masked { add_to_each(edit bytes[header_size..], 1) }
  }

  seal(edit bytes, kind, contents)
  bytes
}

// Flipping bits wouldn't do for a mask, as a file that's packed once more would flip them back.
fn add_to_each(edit bytes: [u8], amount: u8) {
  claim every at in 0..bytes.size { bytes[at] == (old bytes)[at] +% amount }

  for edit byte in bytes { byte = byte +% amount }
}

pub data Unpacked { contents: List<u8>, tally: Tally = Tally {} }

// Takes a header and its body, and returns none if they're damaged. The contents take the memory of
// `spare`.
pub fn unpack(bytes: [u8], take spare: List<u8> = []) -> Unpacked? {
  claim if result is some(unpacked) { crc.crc32c(0, unpacked.contents) == bytes.load_le32(17) }

  // That's for any bytes at all, even with good checksums.
  claim never panics
  claim terminates

  header = try read_header(bytes)
  body = bytes[header_size..]
  if body.size != header.body_size or own_checksum(bytes) != bytes.load_le32(checked_header_size) {
    return none
  }

  var contents = spare, tally = Tally {}
  contents.clear()
  contents.reserve(header.size)
  if header.kind is :coded {
    tally = coder.decode(body, header.size, edit contents) catch _ { return none }
  } else {
    contents.extend(body)
    if header.kind is :masked { add_to_each(edit contents, 255) }
  }

  if crc.crc32c(0, contents) != bytes.load_le32(17) { return none }
  Unpacked { contents, tally }
}
