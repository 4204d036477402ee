// One channel's library of cycle shapes.
//
// Nothing in the packed file says how the library changes. Each end works that out, by `learn`,
// from the samples and their prediction, which both have. So this module must stay free of floats,
// and a change to any of its rules is a change to the format.
import ./cycle { Cycle }
import ./rows
import ./shape { Shape, margin }

pub const capacity = 8

// A shape's place in the library.
pub type Rank = Int where 0 <= it < capacity

// A shape is the mean of the cycles that it has matched, so it has less noise than any one of them.
// Past this many, it forgets the older ones gradually.
const longest_mean = 16

// A shape is on trial until it has matched this many cycles. Once `most_on_trial` are, new shapes
// replace those, so that the one-off cycles of a disturbance can't push out the real loads.
const trial_cycles = 4
const most_on_trial = 2

type Matches = Int where 1 <= it <= longest_mean

// `error` is how far off the last cycle that it matched was, summed over that cycle.
type Entry { shape: Shape, matches: Matches, error: Size }

fn Entry.is_on_trial(self) -> Bool { @matches < trial_cycles }

// The most recently matched shape is first.
pub type Library { entries: List<Entry> = [] }
  claim @entries.size <= capacity <= 8

// A cycle that has just been coded. `before` has the points just ahead of it, and the lists have
// room after its points.
pub data Lesson { cycle: Cycle, before: [i32; margin], actual: [i32], predicted: [i32] }

pub fn Library.new() -> Library { Library {} }

pub fn Library.size(self) -> Size { @entries.size }

pub fn Library.shape(self, rank: Rank) -> read Shape {
  require rank < @size()

  claim never panics

  @entries[rank].shape
}

// The library after a lesson, which depends on nothing in the room after the cycle's points.
pub spec fn Library.learned(
  self,
  used: Rank?,
  cycle: Cycle,
  before: [i32; margin],
  actual: [i32],
  predicted: [i32],
) -> Library {
  opaque

  require actual.size == cycle.sample_count(), predicted.size == actual.size

  (error, signal) = measured(actual, predicted)
  if used is some(rank) and rank < @entries.size and is_match(error, signal, @entries[rank].error) {
    matches = min(@entries[rank].matches + 1, longest_mean)
    shape = Shape.of(cycle, before, new_mean(predicted, actual, i32(shares[matches])))
    return Library { entries: [Entry { shape, matches, error }] + @entries.without(rank) }
  }

  kept = if @entries.size < capacity {
    @entries
  } else {
    @entries.without(rank_to_replace(@entries))
  }

  Library { entries: [Entry { shape: Shape.of(cycle, before, actual), matches: 1, error }] + kept }
}

// Folds the cycle into the shape that predicted it, if that was a match, and otherwise adds it as a
// new shape. `used` is none if the prediction didn't come from the library.
pub simd fn Library.learn(edit self, used: Rank?, lesson: Lesson) {
  require lesson.cycle.sample_count() + rows.width <= min(lesson.actual.size, lesson.predicted.size)
  require not (used is some(rank) and rank >= @size())

  spec actual = lesson.actual[..lesson.cycle.sample_count()]
  spec predicted = lesson.predicted[..lesson.cycle.sample_count()]

  claim never panics
  claim terminates
  claim self == (old self).learned(used, lesson.cycle, lesson.before, actual, predicted) by {
    unfold (old self).learned(used, lesson.cycle, lesson.before, actual, predicted)
  }

  (error, signal) = measure(lesson.actual, lesson.predicted, lesson.cycle.sample_count())
  if used is some(rank) and is_match(error, signal, @entries[rank].error) {
    @move_to_front(rank)
    edit entry = @entries[0]
    entry.matches = min(entry.matches + 1, longest_mean)
    entry.error = error
    share = i32(shares[entry.matches])
    entry.shape.set(lesson.cycle, lesson.before, at => {
      moved_toward(rows.load(lesson.predicted, at), rows.load(lesson.actual, at), share)
    })

    prove entry.shape.samples()[..actual.size] == new_mean(predicted, actual, share)
    return
  }

  if @entries.size < capacity {
    @entries.insert(0, Entry { shape: Shape.silence(lesson.cycle), matches: 1, error })
  } else {
    @move_to_front(rank_to_replace(@entries))
  }

  edit entry = @entries[0]
  (entry.matches, entry.error) = (1, error)
  entry.shape.set(lesson.cycle, lesson.before, at => rows.load(lesson.actual, at))
  prove entry.shape.samples()[..actual.size] == actual
}

fn Library.move_to_front(edit self, rank: Size) {
  require rank < @entries.size

  claim @entries == [(old @entries)[rank]] + (old @entries).without(rank)

  for at in reverse 0..rank {
    invariant @entries.size == old @entries.size and @entries[at] == (old @entries)[rank]

    @entries.swap(at, at + 1)
  }
}

// The best shape may still be the wrong one. A match explains most of the signal, and is about as
// close as it was the last time.
fn is_match(error: Size, signal: Size, last_error: Size) -> Bool {
  error <= signal / 2 and error <= 2 * last_error + signal / 4096
}

fn rank_to_replace(entries: [Entry]) -> Size {
  require entries.size > 0

  claim result < entries.size

  // An established shape is only replaced if few are on trial, and then it's the one unused
  // longest.
  claim entries[result].is_on_trial()
    or (result == entries.size - 1 and entries.count(entry => entry.is_on_trial()) < most_on_trial)

  if entries.count(entry => entry.is_on_trial()) < most_on_trial { return entries.size - 1 }
  entries.find_last_where(entry => entry.is_on_trial()) else panic("some are on trial")
}

// The sums of the sizes of the errors, and of the points themselves.
inline fn measure(actual: [i32], predicted: [i32], count: Size) -> (Size, Size) {
  require count <= cycle.longest, count <= min(actual.size, predicted.size)

  claim result == measured(actual[..count], predicted[..count]) by {
    unfold measured(actual[..count], predicted[..count])
  }

  var error = WideSum {}, signal = WideSum {}
  for at in 0..count by rows.width {
    invariant (error, signal) == wide_sums(actual[..count], predicted[..count], at / rows.width)

    (points, guesses) = (rows.load(actual, at), rows.load(predicted, at))
    misses = rows.before_end(rows.of(k => (points[k] -% guesses[k]).abs()), at, count, 0)
    sizes = rows.before_end(rows.of(k => points[k].abs()), at, count, 0)
    prove misses == gaps_at(actual[..count], predicted[..count], at)
      and sizes == gaps_at(actual[..count], [], at)
    (error, signal) = (error.plus(misses), signal.plus(sizes))
  }

  (error.total(), signal.total())
}

spec fn measured(actual: [i32], predicted: [i32]) -> (Size, Size) {
  opaque
  (error, signal) = wide_sums(actual, predicted, actual.size.ceil_div(rows.width))
  (error.total(), signal.total())
}

spec fn wide_sums(actual: [i32], predicted: [i32], row_count: Int) -> (WideSum, WideSum) {
  if row_count <= 0 { return (WideSum {}, WideSum {}) }
  (error, signal) = wide_sums(actual, predicted, row_count - 1)
  at = (row_count - 1) * rows.width
  (error.plus(gaps_at(actual, predicted, at)), signal.plus(gaps_at(actual, [], at)))
}

spec fn gap_at(points: [i32], others: [i32], i: Int) -> u32 {
  if 0 <= i < points.size { (points[i] -% (others.get(i) else 0)).abs() } else { 0 }
}

spec fn gaps_at(points: [i32], others: [i32], at: Int) -> [u32; rows.width] {
  opaque

  claim every k in 0..rows.width { result[k] == gap_at(points, others, at + k) }

  var row = [u32(0); rows.width]
  for k in 0..rows.width { row[k] = gap_at(points, others, at + k) }
  row
}

// A sum of at most 2^16 numbers, kept in 32-bit lanes. The sum of their upper halves fits, and the
// wrapped sum of the whole numbers gives the rest.
data WideSum {
  wrapped: [u32; rows.width] = [0; rows.width],
  upper: [u32; rows.width] = [0; rows.width],
}

inline fn WideSum.plus(self, row: [u32; rows.width]) -> WideSum {
  WideSum {
    wrapped: rows.of(k => @wrapped[k] +% row[k]),
    upper: rows.of(k => @upper[k] +% (row[k] >> 16)),
  }
}

inline fn WideSum.total(self) -> Int {
  var wrapped = u32(0), upper = u32(0)
  for k in 0..rows.width {
    (wrapped, upper) = (wrapped +% @wrapped[k], upper +% @upper[k])
  }

  (Int(upper) << 16) + (wrapped -% (upper <<% 16))
}

// The share that a mean of this many cycles gives to the last, with 16 bits after the point.
const shares: List<Int> = List.filled_by(longest_mean + 1, matches => (1 << 16) / max(matches, 1))

// Moves each point of a mean by a share of the way to the actual one. The gap is multiplied in two
// halves, each of which fits in 32 bits.
inline fn moved_toward(
  mean: [i32; rows.width],
  actual: [i32; rows.width],
  share: i32,
) -> [i32; rows.width] {
  claim every k in 0..rows.width { result[k] == moved(mean[k], actual[k], share) }

  rows.of(k => moved(mean[k], actual[k], share))
}

inline fn moved(mean: i32, actual: i32, share: i32) -> i32 {
  gap = actual -% mean
  mean +% (gap >> 16) *% share +% i32.wrap((u32.wrap((gap & 0xffff) *% share) +% (1 << 15)) >> 16)
}

spec fn new_mean(mean: [i32], actual: [i32], share: i32) -> [i32] {
  opaque

  require mean.size == actual.size

  claim result.size == mean.size
  claim every i in 0..mean.size { result[i] == moved(mean[i], actual[i], share) }

  range_list(0, mean.size).map(i => moved(mean[i], actual[i], share))
}
