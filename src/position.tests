fn position(text: Str) -> Position { Position.read(text) else panic("{text} is malformed") }

fn frame_at(text: Str, rate: Rate? = none) -> Text { position(text).to_frame(rate).decimal() }

test "a position is a frame number or a time" {
  expect frame_at("0") == "0" and frame_at("0042") == "42"
  expect frame_at("90s", 12_800) == "1152000"
  expect frame_at("1.5s", 12_800) == "19200"
  expect frame_at("26:03:10", 1) == "93790"
  expect frame_at("0:00:01.25", 12_800) == "16000"
  expect frame_at("0:59:59.999999999", 1) == "3600"
}

test "a time means the first frame at or after it, where floats would be off by one" {
  expect frame_at("0.012s", 100) == "2"
  expect frame_at("0.07s", 100) == "7" and frame_at("0.070000001s", 100) == "8"
  expect frame_at("0.000000001s", 1) == "1" and frame_at("0.000000000s", 1) == "0"
  expect frame_at("99999:00:00.000000001", 100_000_000) == "35999640000000001"
}

test "no number is too large" {
  nines = "9".repeat(each(19, 20, 40, 6_000))
  expect frame_at(nines) == nines and frame_at("{nines}s", 100) == "{nines}00"
}

test "both ways of writing a time agree with plain arithmetic" (
  seconds: u32,
  part: u32,
  rate: Rate,
) {
  (whole, fraction) = (Int(seconds), (Int(part) % billion).zero_pad(9))
  expected = whole * rate + ((Int(part) % billion) * rate).ceil_div(billion)
  clock = "{whole / 3_600}:{((whole / 60) % 60).zero_pad(2)}:{(whole % 60).zero_pad(2)}"
  expect frame_at("{whole}.{fraction}s", rate) == "{expected}"
  expect frame_at("{clock}.{fraction}", rate) == "{expected}"
  expect "{position("{clock}.{fraction}")}" == "{whole}.{fraction}s"
}

test "anything else is malformed" {
  for text in [
    "", "s", "-1", "+1", " 1", "1 ", "1,000", "1_000", "1e3", "0x10", "1.5", "1m", "1ms", "1S",
    "1ss", ".5s", "1.s", "1.-5s", "1.+5s", "1.2.3s", "1.0000000000s", "-1s", "1:30", "1:00:00:00",
    ":00:00", "0:0:00", "0:00:0", "0:000:00", "0:60:00", "0:00:60", "0:+1:00", "0:00:01s",
    "0:00:01.", "0:00:01.1234567890", "0.5:00:00", "0:00.5:00", "١", "1.ééés",
  ] {
    expect Position.read(text) is none
  }
}

test "a time needs a rate, even if it's zero" {
  expect Stretch(position("0s"), none, none) fails :no_rate
  expect Stretch(none, position("0:00:01"), none) fails :no_rate
}

test "a stretch's ends are compared as frames" {
  expect Stretch(position("3"), position("2"), none) fails :backward
  expect Stretch(position("0.021s"), position("2"), 100) fails :backward
  expect Stretch(position("9".repeat(31)), position("9".repeat(30)), none) fails :backward
  stretch = Stretch(position("0.019s"), position("0.011s"), 100)
  expect stretch.to == stretch.from
}
