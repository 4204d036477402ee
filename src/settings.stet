// The options that a recording was packed with. They follow the version byte of its packed file,
// with their numbers little-endian:
//
//   1 byte    the bits in a sample
//   1 byte    the channels' order: 0 if they're grouped, and 1 if they're paired
//   8 bytes   how many bytes come before the first frame
//   4 bytes   the frames in a second, or 0 if that wasn't given
//   4 bytes   the CRC-32C of the fields above
import crc
import ./layout { Bits, Layout, Order }

pub const size = 18
const checked_size = size - 4

pub type Rate = Int where 1 <= it <= 100_000_000

// `header_bytes` is from `--header`. That many come first in the recording and aren't samples, so
// the frames are counted from there.
pub data Settings { layout: Layout = Layout {}, header_bytes: Size = 0, rate: Rate? = none }

pub fn Settings.bytes(self) -> [u8; size] {
  claim parse(result) == self

  var bytes = [u8(0); size]
  bytes[0] = u8(@layout.bits)
  bytes[1] = u8(Int(@layout.order))
  bytes.store_le64(2, u64(@header_bytes))
  bytes.store_le32(10, u32(@rate else 0))
  bytes.store_le32(checked_size, crc.crc32c(0, bytes[..checked_size]))
  bytes
}

pub fn Settings.checksum(self) -> u32 { @bytes().load_le32(checked_size) }

// Returns none if they're damaged.
pub fn parse(bytes: [u8]) -> Settings? {
  require bytes.size == size

  if bytes.load_le32(checked_size) != crc.crc32c(0, bytes[..checked_size]) { return none }
  rate = bytes.load_le32(10)
  Settings {
    layout: Layout { bits: try Bits.of(bytes[0]), order: try Order.all.get(bytes[1]) },
    header_bytes: try Size.of(bytes.load_le64(2)),
    rate: if rate == 0 { none } else { try Rate.of(rate) },
  }
}

pub fn Settings.report(self) -> Text {
  rate = if @rate is some(given) { "--rate {given}" } else { "and no --rate" }
  "packed with --bits {@layout.bits} --order {@layout.order.name} --header {@header_bytes} {rate}\n"
}
