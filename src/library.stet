// One channel's library of cycle shapes.
//
// Nothing in the packed file says how the library changes. Each end works that out, by `learn`,
// from the samples and their prediction, which both have. So this module must stay free of floats,
// and a change to any of its rules is a change to the format.
import ./cycle { Cycle }
import ./shape { Shape, margin }

pub const capacity = 8

// A shape's place in the library.
pub type Rank = Int where 0 <= it < capacity

// A shape is the mean of the cycles that it has matched, so it has less noise than any one of them.
// Past this many, it forgets the older ones gradually.
const longest_mean = 16

// A shape is on trial until it has matched this many cycles. Once `most_on_trial` are, new shapes
// replace those, so that the one-off cycles of a disturbance can't push out the real loads.
const trial_cycles = 4
const most_on_trial = 2

type Matches = Int where 1 <= it <= longest_mean

// `error` is how far off the last cycle that it matched was, summed over that cycle.
type Entry { shape: Shape, matches: Matches, error: Int }

fn Entry.is_on_trial(self) -> Bool { @matches < trial_cycles }

// The most recently matched shape is first.
pub type Library { entries: List<Entry> = [] }
  claim @entries.size <= capacity

// A cycle that has just been coded. `before` has the points just ahead of it.
pub data Lesson { cycle: Cycle, before: [i32; margin], actual: [i32], predicted: [i32] }

pub fn Library.new() -> Library { Library {} }

pub fn Library.size(self) -> Size { @entries.size }

pub fn Library.shape(self, rank: Rank) -> read Shape { @entries[rank].shape }

// Folds the cycle into the shape that predicted it, if that was a match, and otherwise adds it as a
// new shape. `used` is none if the prediction didn't come from the library.
pub fn Library.learn(edit self, used: Rank?, lesson: Lesson) {
  (error, signal) = measure(lesson.actual, lesson.predicted)
  if used is some(rank) and is_match(error, signal, @entries[rank].error) {
    var entry = @entries.remove(rank)
    entry.matches = min(entry.matches + 1, longest_mean)
    entry.error = error
    var mean = copy lesson.predicted
    move_toward(edit mean, lesson.actual, entry.matches)
    entry.shape.set(lesson.cycle, lesson.before, mean)
    @entries.insert(0, entry)
    return
  }

  var shape = if @entries.size < capacity {
    Shape.silence(lesson.cycle)
  } else {
    @entries.remove(rank_to_replace(@entries)).shape
  }

  shape.set(lesson.cycle, lesson.before, lesson.actual)
  @entries.insert(0, Entry { shape, matches: 1, error })
}

// The best shape may still be the wrong one. A match explains most of the signal, and is about as
// close as it was the last time.
fn is_match(error: Int, signal: Int, last_error: Int) -> Bool {
  error <= signal / 2 and error <= 2 * last_error + signal / 4096
}

fn rank_to_replace(entries: [Entry]) -> Size {
  require entries.size > 0

  claim result < entries.size

  // An established shape is only replaced if few are on trial, and then it's the one unused
  // longest.
  claim entries[result].is_on_trial()
    or (result == entries.size - 1 and entries.count(entry => entry.is_on_trial()) < most_on_trial)

  if entries.count(entry => entry.is_on_trial()) < most_on_trial { return entries.size - 1 }
  entries.find_last_where(entry => entry.is_on_trial()) else panic("some are on trial")
}

// The sums of the sizes of the errors, and of the points themselves.
simd fn measure(actual: [i32], predicted: [i32]) -> (Int, Int) {
  require actual.size == predicted.size, actual.size <= cycle.longest

  var error = 0, signal = 0
  for i in 0..actual.size {
    error += (actual[i] -% predicted[i]).abs()
    signal += actual[i].abs()
  }

  (error, signal)
}

// Moves each point of a mean of `matches - 1` cycles, to take in one more.
simd fn move_toward(edit mean: [i32], actual: [i32], matches: Matches) {
  require mean.size == actual.size

  share = i32((1 << 16) / matches)
  for i in 0..mean.size {
    step = (Int(actual[i] -% mean[i]) * Int(share) + (1 << 15)) >> 16
    mean[i] = mean[i] +% i32.wrap(step)
  }
}
