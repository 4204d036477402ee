// What both ends know of the cycles so far, and so can predict the next one from. The packer and
// the unpacker each keep a Model, and give it the same cycles in the same order.
import ./adjustment { Adjustment }
import ./cycle { Cycle }
import ./layout { Channel, channel_count, phase_count }
import ./library { Lesson, Library, Rank }
import ./shape { Shape }

// Shapes hold points, which are samples with this many extra low bits, so that a mean of several
// cycles isn't rounded to whole samples.
pub const most_extra_bits = 4
pub type ExtraBits = Int where 0 <= it <= most_extra_bits

// The other two voltages are a voltage's neighbors, and likewise for the currents. A neighbor's
// latest cycle is the present one if it's coded earlier.
pub type Source = previous | neighbor(PhasesOn) | shape(Rank)
pub type PhasesOn = Int where 1 <= it < phase_count

type Memory { previous: Shape, library: Library }

pub type Model { pub readonly extra_bits: ExtraBits, is_reversed: Bool, memories: List<Memory> }

// Before the first cycle, every channel was silent.
pub fn Model.new(extra_bits: ExtraBits, is_reversed: Bool) -> Model {
  silence = Shape.silence(Cycle { start: 0, length: 256 * cycle.ticks_per_sample })
  memories = List.filled(channel_count, Memory { previous: silence, library: Library.new() })
  Model { extra_bits, is_reversed, memories }
}

pub fn Model.shape_count(self, channel: Channel) -> Size { @memories[channel].library.size() }

// The source's points for the first `count` samples of this cycle, and one more at each end.
pub fn Model.replay(
  self,
  channel: Channel,
  source: Source,
  cycle: Cycle,
  count: Size,
) -> List<i32> {
  var replayed = List.filled(count + 2, i32(0))
  match source {
    :previous => @memories[channel].previous.replay(cycle, 0, edit replayed)
    :shape(rank) => @memories[channel].library.shape(rank).replay(cycle, 0, edit replayed)
    :neighbor(on) => {
      other = channel - channel % phase_count + (channel + on) % phase_count
      ahead = if @is_reversed { phase_count - on } else { on }
      @memories[other].previous.replay(cycle, ahead, edit replayed)
    }
  }

  replayed
}

pub fn adjusted(replayed: [i32], adjustment: Adjustment) -> List<i32> {
  var predicted = List.filled(replayed.size - 2, i32(0))
  adjustment.apply(replayed, edit predicted)
  predicted
}

pub simd fn Model.points(self, samples: [i32]) -> List<i32> {
  extra_bits = @extra_bits
  samples.map(sample => sample <<% extra_bits)
}

pub inline fn nearest_sample(point: i32, extra_bits: ExtraBits) -> i32 {
  (point +% ((i32(1) << extra_bits) >> 1)) >> extra_bits
}

// Takes in a channel's cycle, once it's been coded. One that's cut short by the end of the block
// has nothing after it to predict, and is ignored.
pub fn Model.learn(
  edit self,
  channel: Channel,
  source: Source,
  cycle: Cycle,
  actual: [i32],
  predicted: [i32],
) {
  if actual.size < cycle.sample_count() { return }

  edit memory = @memories[channel]
  before = memory.previous.ending()
  memory.previous.set(cycle, before, actual)
  used = if source is :shape(rank) { some(rank) } else { none }
  memory.library.learn(used, Lesson { cycle, before, actual, predicted })
}
