// What both ends know of the cycles so far, and so can predict the next one from. The packer and
// the unpacker each keep a Model, and give it the same cycles in the same order.
import ./cycle { Cycle }
import ./layout { Channel, channel_count, phase_count }
import ./library { Lesson, Library, Rank }
import ./rows
import ./shape { Shape }

// Shapes hold points, which are samples with this many extra low bits, so that a mean of several
// cycles isn't rounded to whole samples.
pub const most_extra_bits = 4
pub type ExtraBits = Int where 0 <= it <= most_extra_bits

// The other two voltages are a voltage's neighbors, and likewise for the currents. A neighbor's
// latest cycle is the present one if it's coded earlier.
pub type Source = previous | neighbor(PhasesOn) | shape(Rank)
pub type PhasesOn = Int where 1 <= it < phase_count

type Memory { previous: Shape, library: Library }

pub type Model { pub readonly extra_bits: ExtraBits, is_reversed: Bool, memories: List<Memory> }
  claim @memories.size == channel_count

// Before the first cycle, every channel was silent.
pub fn Model.new(extra_bits: ExtraBits, is_reversed: Bool) -> Model {
  silence = Shape.silence(Cycle { start: 0, length: 256 * cycle.ticks_per_sample })
  memories = List.filled(channel_count, Memory { previous: silence, library: Library.new() })
  Model { extra_bits, is_reversed, memories }
}

pub fn Model.shape_count(self, channel: Channel) -> Size { @memories[channel].library.size() }

pub spec fn Model.has(self, channel: Channel, source: Source) -> Bool {
  not (source is :shape(rank) and rank >= @shape_count(channel))
}

// Point `i` of what `replay` gives.
pub spec fn Model.point_at(self, channel: Channel, source: Source, cycle: Cycle, i: Int) -> i32 {
  opaque
  if not @has(channel, source) { return 0 }
  match source {
    :previous => @memories[channel].previous.point_at(cycle, 0, i)
    :shape(rank) => @memories[channel].library.shape(rank).point_at(cycle, 0, i)
    :neighbor(on) => {
      other = channel - channel % phase_count + (channel + on) % phase_count
      @memories[other].previous.point_at(cycle, if @is_reversed { phase_count - on } else { on }, i)
    }
  }
}

pub spec fn Model.replayed(
  self,
  channel: Channel,
  source: Source,
  cycle: Cycle,
  count: Size,
) -> [i32] {
  opaque

  claim result.size == count + 2
  claim every i in 0..count + 2 { result[i] == @point_at(channel, source, cycle, i) }

  range_list(0, count + 2).map(i => @point_at(channel, source, cycle, i))
}

// Puts the source's points in `out`: those for the first `count` samples of this cycle, and one
// more at each end.
pub fn Model.replay(
  self,
  channel: Channel,
  source: Source,
  cycle: Cycle,
  count: Size,
  edit out: [i32],
) {
  require count + rows.width + 2 <= out.size
  require not (source is :shape(rank) and rank >= @shape_count(channel))

  claim never panics
  claim terminates
  claim out.size == old out.size
  claim out[..count + 2] == @replayed(channel, source, cycle, count)

  match source {
    :previous => @memories[channel].previous.replay(cycle, 0, count + 2, edit out)
    :shape(rank) => @memories[channel].library.shape(rank).replay(cycle, 0, count + 2, edit out)
    :neighbor(on) => {
      other = channel - channel % phase_count + (channel + on) % phase_count
      ahead = if @is_reversed { phase_count - on } else { on }
      @memories[other].previous.replay(cycle, ahead, count + 2, edit out)
    }
  }
}

// Rounds points to the nearest whole samples. `half` is kept so that loops needn't work it out.
pub type Rounding { pub readonly extra_bits: ExtraBits, half: i32 }
  claim @half == (i32(1) << @extra_bits) >> 1

pub fn Rounding.new(extra_bits: ExtraBits) -> Rounding {
  Rounding { extra_bits, half: (i32(1) << extra_bits) >> 1 }
}

pub inline fn Rounding.nearest(self, point: i32) -> i32 { (point +% @half) >> @extra_bits }

spec fn as_points(samples: [i32], extra_bits: ExtraBits) -> [i32] {
  samples.map(sample => sample <<% extra_bits)
}

// The model after a channel's cycle. It depends only on what both ends have.
pub spec fn Model.learned(
  self,
  channel: Channel,
  source: Source,
  cycle: Cycle,
  samples: [i32],
  predicted: [i32],
) -> Model {
  opaque
  if samples.size != cycle.sample_count() or predicted.size != samples.size { return self }
  (memory, actual) = (@memories[channel], as_points(samples, @extra_bits))
  before = memory.previous.ending()
  used = if source is :shape(rank) { some(rank) } else { none }
  library = memory.library.learned(used, cycle, before, actual, predicted)
  Model {
    ..self,
    memories: @memories.with_item_at(channel, Memory {
      previous: Shape.of(cycle, before, actual),
      library,
    }),
  }
}

// Takes in the `count` samples of a channel's cycle, once it's been coded. One that's cut short by
// the end of the block has nothing after it to predict, and is ignored.
pub simd fn Model.learn(
  edit self,
  channel: Channel,
  source: Source,
  cycle: Cycle,
  count: Size,
  samples: [i32],
  predicted: [i32],
) {
  require count <= cycle.sample_count(), count + rows.width <= min(samples.size, predicted.size)
  require not (source is :shape(rank) and rank >= @shape_count(channel))

  claim never panics
  claim terminates
  claim self == (old self).learned(channel, source, cycle, samples[..count], predicted[..count])

  if count < cycle.sample_count() { return }

  extra_bits = @extra_bits
  edit memory = @memories[channel]
  before = memory.previous.ending()
  memory.previous.set(cycle, before, at => points_at(samples, at, extra_bits))
  prove memory.previous.samples()[..count] == as_points(samples[..count], extra_bits)
  used = if source is :shape(rank) { some(rank) } else { none }
  memory.library.learn(used, Lesson { cycle, before, actual: memory.previous.samples(), predicted })
}

// A row of samples, as points.
pub inline fn points_at(samples: [i32], at: Size, extra_bits: ExtraBits) -> [i32; rows.width] {
  row = rows.load(samples, at)
  rows.of(k => row[k] <<% extra_bits)
}
