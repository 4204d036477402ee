import random
import ./plain

fn first_frame(layout: Layout, frames: [u8]) -> List<i32> {
  List.filled_by(6, channel => plain.channel_of(layout, frames, channel)[0])
}

test "frames, worked by hand" {
  frame: [u8; 12] = [1, 0, 2, 0, 3, 0, 0xff, 0xff, 0, 0x80, 0xff, 0x7f]
  expect first_frame(Layout {}, frame) == [1, 2, 3, -1, -32768, 32767]
  expect first_frame(Layout { order: :paired }, frame) == [1, 3, -32768, 2, -1, 32767]

  wide = concat([frame, frame])
  expect first_frame(Layout { bits: 24 }, wide)[..3] == [0x02_0001, 0x300, 0xffff]
  expect first_frame(Layout { bits: 24 }, wide[3..])[2] == 0x7f_ff80
  expect first_frame(Layout { bits: 24 }, wide[5..])[0] == -256
  expect first_frame(Layout { bits: 32 }, wide)[..2] == [0x2_0001, -0xfffd]
}

test "storing every channel rebuilds the frames" (seed: u8) {
  layout = Layout { bits: each(16, 24, 32), order: each(Order.all) }
  var rng = random.new(seed)
  frames = rng.bytes(5 * layout.frame_size())
  var rebuilt = List.filled(frames.size, u8(0))
  for channel in 0..6 {
    samples = plain.channel_of(layout, frames, channel)
    layout.store(edit rebuilt, channel, 2, samples[2..])
    layout.store(edit rebuilt, channel, 0, samples[..2])
  }

  expect rebuilt == frames
}

test "columns have each channel's samples, and join up into the frames again" (seed: u8) {
  layout = Layout { bits: each(16, 24, 32), order: each(Order.all) }
  var rng = random.new(seed), columns = Columns.new()
  count = rng.below(70)
  frames = rng.bytes((count + rng.below(30)) * layout.frame_size())
  columns.split(layout, frames, count, 0)
  for channel in 0..6 {
    expect columns.column(layout.slot(channel))[..count]
      == plain.channel_of(layout, frames, channel)[..count]
  }

  size = count * layout.frame_size()
  var rebuilt = List.filled(size + tile_reach, u8(0))
  columns.join(layout, edit rebuilt, count, 0)
  expect rebuilt[..size] == frames[..size]
}
