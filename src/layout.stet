// How a recording's samples lie in its bytes. A frame has one signed little-endian sample of each
// channel. Whatever their order there, the rest of the program numbers the voltages 0 to 2 and the
// currents 3 to 5.
import ./rows

pub const phase_count = 3
pub const channel_count = 2 * phase_count

pub type Channel = Int where 0 <= it < channel_count
pub type Bits = Int where it == 16 or it == 24 or it == 32, "must be 16, 24 or 32"

// A 12-bit or 24-bit converter often fills the top of a wider sample.
pub type UnusedBits = Int where 0 <= it < 32

// Grouped is Va Vb Vc Ia Ib Ic, and paired is Va Ia Vb Ib Vc Ic.
pub type Order = grouped | paired

pub data Layout { bits: Bits = 16, order: Order = :grouped }

pub fn Layout.frame_size(self) -> Size { channel_count * (@bits / 8) }

// Where the channel's sample comes in a frame.
pub fn Layout.slot(self, channel: Channel) -> Channel {
  match @order {
    :grouped => channel
    :paired => 2 * (channel % phase_count) + channel / phase_count
  }
}

// Stores a channel's samples, from frame `first` on. Only a sample's low bits are stored.
pub fn Layout.store(self, edit frames: [u8], channel: Channel, first: Size, samples: [i32]) {
  size = @bits / 8
  for i, sample in samples {
    at = (first + i) * @frame_size() + @slot(channel) * size
    for k in 0..size { frames[at + k] = u8.wrap(sample >> (8 * k)) }
  }
}

// A row of samples for each slot, which come from as many frames as a row has lanes.
pub type Tile = [[i32; rows.width]; channel_count]

// Moving a tile touches no more bytes than this, whatever the layout.
pub const tile_reach = 4 * channel_count * rows.width

// Passes on the first `count` frames, a tile at a time, with the number of each tile's first frame.
// The last tile is filled out with later frames, or with zeros if there are none.
pub inline fn Layout.each_tile(self, frames: [u8], count: Size, use: fn(Size, Tile)) {
  match @bits {
    16 => each_tile_of(2, frames, count, use)
    24 => each_tile_of(3, frames, count, use)
    else => each_tile_of(4, frames, count, use)
  }
}

inline fn each_tile_of(sample_size: Size, frames: [u8], count: Size, use: fn(Size, Tile)) {
  var last = [u8(0); tile_reach]
  for first in 0..count by rows.width {
    rest = frames[first * channel_count * sample_size..]
    if rest.size < tile_reach {
      last.fill(0)
      last[..rest.size].copy_from(rest)
    }

    bytes = if rest.size < tile_reach { last[..] } else { rest[..tile_reach] }
    var in_order: Tile = [[0; rows.width]; channel_count]
    for r in 0..channel_count {
      in_order[r] = widen(sample_size, bytes, r * rows.width * sample_size)
    }

    use(first, by_slot(in_order))
  }
}

// Sorts samples in the order of the frames into a row for each slot. It takes two steps, so that
// each is a few shuffles: `pairs` has two slots in each row, for half of the frames.
inline fn by_slot(in_order: Tile) -> Tile {
  var pairs: Tile = [[0; rows.width]; channel_count], tile = copy pairs
  for half in 0..2 {
    for pair in 0..3 {
      pairs[3 * half + pair] = rows.of(k => {
        at = 6 * (k / 2) + 2 * pair + k % 2
        in_order[3 * half + at / rows.width][at % rows.width]
      })
    }
  }

  for pair in 0..3 {
    both = rows.joined(pairs[pair], pairs[3 + pair])
    for second in 0..2 { tile[2 * pair + second] = rows.of(k => both[2 * k + second]) }
  }

  tile
}

// Undoes `by_slot`.
inline fn by_frame(tile: Tile) -> Tile {
  var pairs: Tile = [[0; rows.width]; channel_count], in_order = copy pairs
  for pair in 0..3 {
    both = rows.joined(tile[2 * pair], tile[2 * pair + 1])
    for half in 0..2 {
      pairs[3 * half + pair] = rows.of(k => both[rows.width * (k % 2) + 8 * half + k / 2])
    }
  }

  for r in 0..channel_count {
    in_order[r] = rows.of(k => {
      at = rows.width * (r % 3) + k
      pairs[3 * (r / 3) + (at / 2) % 3][2 * (at / 6) + k % 2]
    })
  }

  in_order
}

// The row of samples that starts at this byte.
inline fn widen(sample_size: Size, bytes: [u8], at: Size) -> [i32; rows.width] {
  if sample_size == 2 {
    return rows.of(k => i32(i16.wrap(bytes.load_le16(at + 2 * k))))
  }

  words = rows.of(k => bytes.load_le32(at + 4 * k))
  if sample_size == 4 { return rows.of(k => i32.wrap(words[k])) }

  // Three words hold four samples. Each is put at the top of its lane, and brought down with its
  // sign.
  rows.of(k => {
    upper = words[(3 * k + 2) / 4] <<% (8 * (k + 1) % 32)
    i32.wrap(upper | (words[3 * k / 4] >> (24 - 8 * (k % 4)))) >> 8
  })
}

// The low bits of a row of samples, stored from this byte on. It may spoil the 16 bytes after them.
inline fn narrow(sample_size: Size, samples: [i32; rows.width], edit bytes: [u8], at: Size) {
  if sample_size == 2 {
    for k in 0..rows.width { bytes.store_le16(at + 2 * k, u16.wrap(samples[k])) }
    return
  }

  words = if sample_size == 4 {
    rows.of(k => u32.wrap(samples[k]))
  } else {
    lower = rows.of(k => u32.wrap(samples[(4 * k / 3) % rows.width]) & 0xff_ffff)
    upper = rows.of(k => u32.wrap(samples[(4 * k / 3 + 1) % rows.width]))
    rows.of(k => (lower[k] >> (8 * (k % 3))) | (upper[k] <<% (24 - 8 * (k % 3))))
  }

  for k in 0..rows.width { bytes.store_le32(at + 4 * k, words[k]) }
}

// A run of frames, taken apart into a list of samples for each slot.
pub type Columns { items: List<i32> = [], pub readonly stride: Size = 0 }
  claim @items.size == channel_count * @stride

pub fn Columns.new() -> Columns { Columns {} }

pub fn Columns.make_room(edit self, count: Size) {
  claim @stride >= count + 2 * rows.width

  if @stride >= rows.room_for(count) { return }
  @stride = rows.room_for(count).round_up(rows.width)
  @items.grow_to(channel_count * @stride, 0)
}

pub inline fn Columns.column(self, slot: Channel) -> edit [i32] {
  @items[slot * @stride..(slot + 1) * @stride]
}

// Takes the first `count` frames apart, and drops the low `unused` bits of each sample.
pub simd fn Columns.split(
  edit self,
  layout: Layout,
  frames: [u8],
  count: Size,
  unused: UnusedBits,
) {
  @make_room(count)
  stride = @stride
  edit items = @items[..]
  layout.each_tile(frames, count, (first, tile) => {
    for slot in 0..channel_count {
      rows.store(edit items, slot * stride + first, rows.of(k => tile[slot][k] >> unused))
    }
  })
}

// Undoes `split`. The frames need `tile_reach` bytes of room after them.
pub simd fn Columns.join(self, layout: Layout, edit frames: [u8], count: Size, unused: UnusedBits) {
  require count + rows.width <= @stride, count * layout.frame_size() + tile_reach <= frames.size

  claim never panics
  claim terminates

  match layout.bits {
    16 => @join_as(2, edit frames, count, unused)
    24 => @join_as(3, edit frames, count, unused)
    else => @join_as(4, edit frames, count, unused)
  }
}

inline fn Columns.join_as(
  self,
  sample_size: Size,
  edit frames: [u8],
  count: Size,
  unused: UnusedBits,
) {
  for first in 0..count by rows.width {
    var tile: Tile = [[0; rows.width]; channel_count]
    for slot in 0..channel_count { tile[slot] = rows.load(@items, slot * @stride + first) }

    start = first * channel_count * sample_size
    edit bytes = frames[start..start + tile_reach]
    in_order = by_frame(tile)
    for r in 0..channel_count {
      samples = rows.of(k => in_order[r][k] <<% unused)
      narrow(sample_size, samples, edit bytes, r * rows.width * sample_size)
    }
  }
}
