// A plain decoder, which follows the format one sample at a time and shares no code with the
// program's decoder. It's slow, and is only here to be compared with.
import cursor/low_bits { Reader }
import ./layout { Layout }
import ./levels
import ./rice

data Refused {}

const tick = 1 << 16

data Cycle { start: Int, length: Int }

fn Cycle.first(self) -> Int { @start.ceil_div(tick) }

fn Cycle.end(self) -> Int { (@start + @length).ceil_div(tick) }

fn Cycle.lead(self) -> Int { @first() * tick - @start }

pub fn number(edit input: Reader) -> Int {
  width = input.unary()
  if width > 32 { fail Refused {} }
  n = (1 << width) + input.unsigned(width) - 1
  if n >= 1 << 32 { fail Refused {} }
  n
}

fn signed(code: Int) -> Int {
  if code % 2 == 0 { code / 2 } else { -(code + 1) / 2 }
}

fn wrap(n: i128) -> Int { Int(i32.wrap(n)) }

fn read_errors(edit input: Reader, count: Int, edit level: Int) -> List<Int> {
  var errors = List<Int>()
  while errors.size < count {
    n = min(32, count - errors.size)
    level += signed(number(edit input))
    if not 0 <= level <= 32 { fail Refused {} }
    if level == 0 {
      errors.grow_by(n, 0)
      continue
    }

    var lows = List<Int>(), highs = List<Int>()
    for _ in 0..n { lows.push(input.unsigned(level - 1)) }
    for _ in 0..n { highs.push(input.unary()) }
    for i, written in highs {
      high = if written == 16 { 16 + number(edit input) } else { written }
      if written > 16 or high >= 1 << (33 - level) { fail Refused {} }
      errors.push(signed((high << (level - 1)) + lows[i]))
    }
  }

  errors
}

// The values at `position` ticks into `points`, and at each whole sample after it.
pub fn interpolate(points: [Int], position: Int, count: Int) -> List<Int> {
  at = 3 * tick + position % tick
  weights = List.filled_by(8, tap => {
    var earlier = 1 << 24, later = 1 << 24, denominator = 1
    for other in 0..tap { earlier = (earlier * (at - other * tick)) >> 16 }
    for other in reverse tap + 1..8 { later = (later * (at - other * tick)) >> 16 }
    for other in 0..8 {
      if other != tap { denominator *= tap - other }
    }

    (earlier * later / denominator) >> 20
  })

  List.filled_by(count, i => {
    var sum = 1 << 27
    for tap, weight in weights { sum += weight * points[position / tick - 3 + i + tap] }
    wrap(sum >> 28)
  })
}

data Shape { cycle: Cycle, points: List<Int> }

fn shape_of(cycle: Cycle, before: [Int], samples: [Int]) -> Shape {
  points = (copy before) + (copy samples)
  Shape { cycle, points: points + interpolate(points, points.size * tick - cycle.length, 8) }
}

fn Shape.replay(self, cycle: Cycle, thirds: Int, count: Int) -> List<Int> {
  length = @cycle.length
  first =
    7 * tick + cycle.lead() + (length - cycle.length) / 2 + thirds * length / 3 - @cycle.lead()
  var out = List<Int>()
  while out.size < count + 2 {
    position = 4 * tick + (first + (out.size - 4) * tick).floor_mod(length)
    available = @points.size - 4 - position / tick
    out.append(interpolate(@points, position, min(available, count + 2 - out.size)))
  }

  out
}

fn read_prediction(edit input: Reader, replayed: [Int]) -> List<Int> {
  count = replayed.size - 2
  var factors = [i128(0); 5]
  if input.unsigned(1) == 1 {
    coarse = input.unsigned(5)
    in_time = min(coarse + (count / 32).bit_width(), 31)
    for term, bits in [coarse, in_time, coarse, in_time, 4] {
      factors[term] = wrap(i128(signed(number(edit input))) << bits)
    }
  }

  List.filled_by(count, i => {
    point = replayed[i + 1]
    slope = wrap(replayed[i + 2] - replayed[i])
    steady = (factors[0] * point + factors[1] * slope) >> 24
    changing = wrap((factors[2] * point + factors[3] * slope) >> 24)
    ramp = i * ((1 << 21) / count) - (1 << 20)
    wrap(point + steady + ((changing * ramp) >> 20) + factors[4])
  })
}

data Entry { shape: Shape, matches: Int, error: Int }
data Channel { previous: Shape, library: List<Entry> = [], level: Int = 0 }

fn Channel.learn(edit self, used: Int?, cycle: Cycle, actual: [Int], predicted: [Int]) {
  before = copy @previous.points[@previous.points.size - 16..@previous.points.size - 8]
  @previous = shape_of(cycle, before, actual)
  misses = List.filled_by(actual.size, i => wrap(actual[i] - predicted[i]))
  error = misses.sum(miss => miss.abs())
  signal = actual.sum(point => point.abs())
  if used is some(rank) and error <= min(signal / 2, 2 * @library[rank].error + signal / 4096) {
    matches = min(@library.remove(rank).matches + 1, 16)
    mean = List.filled_by(actual.size, i => {
      wrap(predicted[i] + ((misses[i] * (65_536 / matches) + 32_768) >> 16))
    })

    @library.insert(0, Entry { shape: shape_of(cycle, before, mean), matches, error })
    return
  }

  if @library.size == 8 {
    on_trial = List.filled_by(8, rank => rank).filter(rank => @library[rank].matches < 4)
    _ = @library.remove(if on_trial.size < 2 { 7 } else { on_trial[on_trial.size - 1] })
  }

  @library.insert(0, Entry { shape: @previous, matches: 1, error })
}

fn read_frames(coded: [u8], size: Size) -> List<u8> {
  var input = low_bits.reader(coded)
  width = input.unsigned(2) + 2
  is_paired = input.unsigned(1) == 1
  is_reversed = input.unsigned(1) == 1
  unused_bits = input.unsigned(5)
  extra_bits = input.unsigned(3)
  if width > 4 or extra_bits > 4 or size % (6 * width) != 0 { fail Refused {} }

  silence = Shape { cycle: Cycle { start: 0, length: 256 * tick }, points: List.filled(272, 0) }
  var channels = List.filled(6, Channel { previous: silence }), frames = List.filled(size, u8(0))
  var cycle = Cycle { start: 0, length: 0 }
  while cycle.end() < size / (6 * width) {
    change = signed(number(edit input))
    cycle = Cycle { start: cycle.start + cycle.length, length: cycle.length + change }
    if not 12 * tick <= cycle.length < 32_768 * tick { fail Refused {} }
    count = min(cycle.end(), size / (6 * width)) - cycle.first()
    for c in 0..6 {
      source = number(edit input)
      used = if 1 <= source <= 3 { none } else { some(max(source - 3, 0)) }
      replayed = if used is some(rank) {
        entry = channels[c].library.get(rank) else fail Refused {}
        entry.shape.replay(cycle, 0, count)
      } else {
        on = source - 1
        thirds = if is_reversed { (3 - on) % 3 } else { on }
        channels[c - c % 3 + (c + on) % 3].previous.replay(cycle, thirds, count)
      }

      predicted = read_prediction(edit input, replayed)
      differences = number(edit input)
      if differences > 2 { fail Refused {} }
      var samples = read_errors(edit input, count, edit channels[c].level)
      for _ in 0..differences {
        for i in 1..count { samples[i] = wrap(samples[i] + samples[i - 1]) }
      }

      slot = if is_paired { 2 * (c % 3) + c / 3 } else { c }
      for i, edit sample in samples {
        sample = wrap(sample + (wrap(predicted[i] + (1 << extra_bits) / 2) >> extra_bits))
        at = (6 * (cycle.first() + i) + slot) * width
        for k in 0..width { frames[at + k] = u8.wrap((sample << unused_bits) >> (8 * k)) }
      }

      if cycle.first() + count == cycle.end() {
        channels[c].learn(used, cycle, samples.map(sample => wrap(sample << extra_bits)), predicted)
      }
    }
  }

  if input.align() != 0 or input.remaining() != 0 { fail Refused {} }
  frames
}

// Returns none if the bits are malformed.
pub fn decode(coded: [u8], size: Size) -> List<u8>? {
  read_frames(coded, size) catch _ { return none }
}

// All of a channel's samples.
pub fn channel_of(layout: Layout, frames: [u8], channel: Int) -> List<i32> {
  size = layout.bits / 8
  List.filled_by(frames.size / layout.frame_size(), i => {
    at = i * layout.frame_size() + layout.slot(channel) * size
    var sample = i32(i8.wrap(frames[at + size - 1]))
    for k in reverse 0..size - 1 { sample = (sample << 8) | i32(frames[at + k]) }
    sample
  })
}

// The levels that the packer picks for one list of errors, and how many bits it says they then
// take.
pub fn settled(errors: [u32], start: rice.Level) -> (List<i32>, Int) {
  var trials = [levels.Trial.new()]
  trials[0].make_room(errors.size)
  trials[0].errors.fill(0xffff_ffff)
  trials[0].errors[..errors.size + 32].copy_from((copy errors) + List.filled(32, u32(0)))
  levels.estimate(edit trials, errors.size, start)

  // The packer only settles what isn't exact, but here it shows that the rest would stay the same.
  guess = copy trials[0]
  trials[0].settle(errors.size, start)
  expect guess.bits <= trials[0].bits
  if guess.is_exact {
    expect guess.bits == trials[0].bits and guess.levels == trials[0].levels
  }

  (copy trials[0].levels, trials[0].bits)
}
