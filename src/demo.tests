import ./plain

fn peak(demo: Demo, second: F64, channel: layout.Channel) -> u32 {
  first = (second * F64(demo.rate)).to_int() else panic("it's small")
  samples = plain.channel_of(demo.layout, demo.frames(first, 256), channel)
  samples.map(sample => sample.abs()).max() else panic("there are samples")
}

test "the demo has a spike, a dip and an outage" {
  expect 25_000 < peak(Demo {}, 1.0, 0) < 28_000
  expect peak(Demo {}, 3.0, 0) == 32_767
  expect 10_000 < peak(Demo {}, 7.1, 0) < 11_200
  expect peak(Demo {}, 15.5, 0) < 10
}
