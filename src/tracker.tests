import ./demo { Demo }
import ./plain

// How many samples each cycle's start is from where the demo's cycles really start, if the two are
// lined up at the second cycle.
fn misses(demo: Demo, first: Size, found: Track) -> List<F64> {
  var start = first * ticks_per_sample, passed = List<F64>()
  for length in found.lengths {
    start += length
    passed.push(demo.cycles_at(F64(start) / F64(ticks_per_sample * demo.rate)))
  }

  passed.map(cycles => {
    off = cycles - passed[1]
    (off - off.round()).abs() * F64(demo.rate) / demo.hertz
  })
}

fn silence(edit frames: [u8], channel: layout.Channel) {
  Layout {}.store(edit frames, channel, 0, List.filled(frames.size / 12, i32(0)))
}

test "a wandering frequency is followed to a hundredth of a sample" {
  demo = Demo { rate: each(1_000, 4_000, 12_800), hertz: each(50.0, 60.0) }
  found = track(demo.layout, demo.frames(77, demo.rate / 2))
  off = misses(demo, 77, found)
  expect off.all(miss => miss < 0.01)
  expect not found.is_reversed
}

test "the phase is found again after an outage" {
  demo = Demo { rate: 2_000 }
  off = misses(demo, 29_000, track(demo.layout, demo.frames(29_000, 4_000)))
  expect off.size == 100 or off.size == 101
  expect off[88..98].all(miss => miss < 0.01)
}

test "one live voltage is enough, and so are the currents" {
  demo = Demo { rate: 4_000 }
  var frames = demo.frames(0, 480)
  for channel in 0..each(2, 3) { silence(edit frames, channel) }
  expect misses(demo, 0, track(demo.layout, frames))[1..4].all(miss => miss < 0.01)
}

test "phases in the other order are noticed" {
  var frames = Demo { rate: 4_000 }.frames(0, 800)
  (b, c) = (plain.channel_of(Layout {}, frames, 1), plain.channel_of(Layout {}, frames, 2))
  Layout {}.store(edit frames, 1, 0, c)
  Layout {}.store(edit frames, 2, 0, b)
  expect track(Layout {}, frames).is_reversed
}

test "the cycles cover any frames, with none to spare" (pattern: List<u8>, repeats: u8) {
  var frames = List<u8>()
  for _ in 0..repeats { frames.extend(pattern) }

  var start = 0
  for length in track(Layout {}, frames).lengths {
    expect start.ceil_div(ticks_per_sample) < frames.size / 12
    start += length
  }

  expect start.ceil_div(ticks_per_sample) >= frames.size / 12
}

test "a long run is followed even if a glimpse of it falls in an outage" {
  demo = Demo { rate: 4_000 }
  var frames = demo.frames(0, 17_000)
  has_outage = each(false, true)
  if has_outage { frames[12 * 4_000..12 * 8_500].fill(0) }
  expect (Phases { layout: demo.layout, frames, first: 0 }.quick_length() is none) == has_outage

  off = misses(demo, 0, track(demo.layout, frames))
  expect off[1..40].all(miss => miss < 0.01) and off[170..200].all(miss => miss < 0.01)
}
