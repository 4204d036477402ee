// How a recording's samples lie in its bytes. A frame has one signed little-endian sample of each
// channel. Whatever their order there, the rest of the program numbers the voltages 0 to 2 and the
// currents 3 to 5.

pub const phase_count = 3
pub const channel_count = 2 * phase_count

pub type Channel = Int where 0 <= it < channel_count
pub type Bits = Int where it == 16 or it == 24 or it == 32, "must be 16, 24 or 32"

// Grouped is Va Vb Vc Ia Ib Ic, and paired is Va Ia Vb Ib Vc Ic.
pub type Order = grouped | paired

pub data Layout { bits: Bits = 16, order: Order = :grouped }

pub fn Layout.frame_size(self) -> Size { channel_count * (@bits / 8) }

fn Layout.slot(self, channel: Channel) -> Channel {
  match @order {
    :grouped => channel
    :paired => 2 * (channel % phase_count) + channel / phase_count
  }
}

// The bytes from the channel's sample in the first of `count` frames to the end of the last.
fn Layout.span(self, channel: Channel, first: Size, count: Size) -> (Size, Size) {
  (first * @frame_size() + @slot(channel) * (@bits / 8), (first + count) * @frame_size())
}

// Fills `samples` with a channel's, from frame `first` on.
pub fn Layout.load(self, frames: [u8], channel: Channel, first: Size, edit samples: [i32]) {
  require samples.size > 0

  (start, end) = @span(channel, first, samples.size)
  bytes = frames[start..end]
  match @bits {
    16 => for i in 0..samples.size { samples[i] = i16.wrap(bytes.load_le16(12 * i)) }
    24 => for i in 0..samples.size {
      samples[i] = (i32(i8.wrap(bytes[18 * i + 2])) << 16) | i32(bytes.load_le16(18 * i))
    }
    else => for i in 0..samples.size { samples[i] = i32.wrap(bytes.load_le32(24 * i)) }
  }
}

// Undoes `load`. Only a sample's low bits are stored.
pub fn Layout.store(self, edit frames: [u8], channel: Channel, first: Size, samples: [i32]) {
  require samples.size > 0

  (start, end) = @span(channel, first, samples.size)
  edit bytes = frames[start..end]
  match @bits {
    16 => for i, sample in samples { bytes.store_le16(12 * i, u16.wrap(sample)) }
    24 => for i, sample in samples {
      bytes.store_le16(18 * i, u16.wrap(sample))
      bytes[18 * i + 2] = u8.wrap(sample >> 16)
    }
    else => for i, sample in samples { bytes.store_le32(24 * i, u32.wrap(sample)) }
  }
}

// All of a channel's samples.
pub fn Layout.samples(self, frames: [u8], channel: Channel) -> List<i32> {
  var samples = List.filled(frames.size / @frame_size(), i32(0))
  if samples.size > 0 { @load(frames, channel, 0, edit samples) }
  samples
}
