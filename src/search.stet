// Codes a channel's cycle from every source, and finds the one that takes the fewest bits.
//
// Each step is done for all the sources before the next starts. A step ends in a long wait for a
// sum, and this way the processor has the next source to get on with.
import ./bits { Writer }
import ./cycle { Cycle }
import ./fit { Fitter }
import ./layout { Channel }
import ./levels { Estimate, Progress }
import ./library
import ./model { Model, Rounding, Source }
import ./numbers { zigzag }
import ./plan { Differences, Header }
import ./rice { Level, group_size }
import ./rows

// A channel's cycle that's waiting to be coded, with the level at which its last one ended. There's
// room after its `count` samples.
pub data Job { channel: Channel, cycle: Cycle, samples: [i32], count: Size, level: Level }

// `size` is how many bits the header and the errors take. The search that made it has the rest.
pub data Choice { header: Header, size: Int, candidate: Size }

const most_sources = 3 + library.capacity

inline fn source_of(candidate: Size) -> Source {
  match candidate {
    0 => :previous
    1 | 2 => :neighbor(candidate)
    else => :shape(candidate - 3)
  }
}

// Scratch space. Nothing in it carries over from one job to the next.
pub type Search {
  fitter: Fitter = Fitter.new(),
  points: List<i32> = [],
  // These have a part for each source. Those of the first two are `stride` long.
  predictions: List<i32> = [],
  errors: List<u32> = [],
  levels: List<i32> = [],
  stride: Size = 0,
  differences: [i32; rows.width] = [0; rows.width],
  workings: [Progress; most_sources] = [Progress.new(); most_sources],
}

pub fn Search.new() -> Search { Search {} }

fn Search.make_room(edit self, count: Size) {
  @stride = levels.room_for(count)
  if @points.size >= 2 * @stride { return }
  @points.grow_to(2 * @stride, 0)
  @predictions.grow_to(most_sources * @stride, 0)
  @errors.grow_to(most_sources * @stride, 0)
  @levels.grow_to(most_sources * @stride / group_size, 0)
}

pub inline fn Search.prediction(self, candidate: Size) -> edit [i32] {
  @predictions[candidate * @stride..][..@stride]
}

pub fn Search.choose(edit self, model: Model, job: Job) -> Choice {
  source_count = 3 + model.shape_count(job.channel)
  @make_room(job.count)
  @predict(model, job, source_count)
  @find_errors(job, source_count, Rounding(model.extra_bits))

  var estimates = [Estimate {}; most_sources]
  levels.estimate(
    @errors,
    @stride,
    job.count,
    job.level,
    edit @workings[..source_count],
    edit @levels,
    edit estimates[..source_count],
  )

  var sizes = [0; most_sources]
  for candidate in 0..source_count {
    sizes[candidate] = plan.header_size(
      source_of(candidate),
      @fitter.sizes[candidate],
      @differences[candidate],
    ) + estimates[candidate].bits
  }

  // No source takes fewer bits than its size here says. So once the least of those is exact, no
  // other source can do better.
  loop {
    best = least(sizes[..source_count])
    header = @header(best)
    if estimates[best].is_exact { return Choice { header, size: sizes[best], candidate: best } }
    start = best * @stride
    bits = levels.settle(@errors[start..], job.count, job.level, edit @levels[start / group_size..])
    (sizes[best], estimates[best].is_exact) = (header.size() + bits, true)
  }
}

// Where the first of the least sizes is.
inline fn least(sizes: [Int]) -> Size {
  require sizes.size > 0

  claim result < sizes.size
  claim every other in 0..sizes.size { sizes[result] <= sizes[other] }

  var best: Size = 0, least_size = sizes[0]
  for at in 1..sizes.size {
    invariant best < at and least_size == sizes[best]

    // It's the least so far.
    invariant every other in 0..at { sizes[best] <= sizes[other] }

    best = if sizes[at] < least_size { at } else { best }
    least_size = min(least_size, sizes[at])
  }

  best
}

// Replays each source, and adjusts it to fit.
simd fn Search.predict(edit self, model: Model, job: Job, source_count: Size) {
  (count, extra_bits) = (job.count, model.extra_bits)
  edit points = @points[..]
  for at in 0..=count by rows.width {
    row = rows.load(job.samples, at)
    rows.store(edit points, at, rows.of(k => row[k] <<% extra_bits))
  }

  for candidate in 0..source_count {
    model.replay(job.channel, source_of(candidate), job.cycle, count, edit @prediction(candidate))
  }

  @fitter.start(@points, count)
  for candidate in 0..source_count { @fitter.add(candidate, @prediction(candidate), @points) }
  @fitter.fit(1 << extra_bits)
  for candidate in 0..source_count {
    @fitter.adjustment(candidate).apply(edit @prediction(candidate), count)
  }
}

inline fn Search.header(self, candidate: Size) -> Header {
  Header {
    source: source_of(candidate),
    adjustment: @fitter.adjustment(candidate),
    differences: @differences[candidate],
  }
}

inline fn errors_at(
  samples: [i32],
  predicted: [i32],
  at: Size,
  rounding: Rounding,
) -> [i32; rows.width] {
  (actual, points) = (rows.load(samples, at), rows.load(predicted, at))
  rows.of(k => actual[k] -% rounding.nearest(points[k]))
}

// Works out each source's errors, differenced as many times as makes them smallest.
simd fn Search.find_errors(edit self, job: Job, source_count: Size, rounding: Rounding) {
  var gains = [[[F32(0); rows.width]; 12]; 2]
  for candidate in 0..source_count {
    (gains[0][candidate], gains[1][candidate]) = sample_gains(job, @prediction(candidate), rounding)
  }

  once = rows.totals_of_16(r => gains[0][min(r, 11)], (a, b) => a + b)
  twice = rows.totals_of_16(r => gains[1][min(r, 11)], (a, b) => a + b)
  @differences =
    rows.of(k => if twice[k] > max(once[k], 0.0) { i32(2) } else { i32(once[k] > 0.0) })

  for candidate in 0..source_count {
    predicted = @predictions[candidate * @stride..][..@stride]
    edit errors = @errors[candidate * @stride..][..@stride]
    match @differences[candidate] {
      0 => find_errors_with(0, job.samples, job.count, predicted, rounding, edit errors)
      1 => find_errors_with(1, job.samples, job.count, predicted, rounding, edit errors)
      else => find_errors_with(2, job.samples, job.count, predicted, rounding, edit errors)
    }
  }
}

// How much smaller the errors get if they're differenced once, and if twice, summed in each lane.
// In a long cycle, every fourth row is enough to tell.
inline fn sample_gains(
  job: Job,
  predicted: [i32],
  rounding: Rounding,
) -> ([F32; rows.width], [F32; rows.width]) {
  var once = [F32(0); rows.width], twice = [F32(0); rows.width]
  if job.count >= 8 * rows.width {
    for at in 2 * rows.width..job.count - rows.width by 4 * rows.width {
      // The row before isn't at hand, so two lanes are left out.
      errors = errors_at(job.samples, predicted, at, rounding)
      add_gains(errors, errors, k => k >= 2, edit once, edit twice)
    }
  } else {
    var earlier = [i32(0); rows.width]
    for at in 0..job.count by rows.width {
      (errors, left) = (errors_at(job.samples, predicted, at, rounding), i32(job.count - at))
      add_gains(earlier, errors, k => i32(k) < left, edit once, edit twice)
      earlier = errors
    }
  }

  (once, twice)
}

inline fn add_gains(
  earlier: [i32; rows.width],
  errors: [i32; rows.width],
  counts: fn(Int) -> Bool,
  edit once: [F32; rows.width],
  edit twice: [F32; rows.width],
) {
  (first, second) = (plan.differenced(earlier, errors, 1), plan.differenced(earlier, errors, 2))
  for k in 0..rows.width {
    plain = F32(errors[k]).abs()
    once[k] += if counts(k) { plain - F32(first[k]).abs() } else { 0.0 }
    twice[k] += if counts(k) { plain - F32(second[k]).abs() } else { 0.0 }
  }
}

// The last group is filled out with zeros.
inline fn find_errors_with(
  differences: Differences,
  samples: [i32],
  count: Size,
  predicted: [i32],
  rounding: Rounding,
  edit errors: [u32],
) {
  require count <= samples.size, count <= predicted.size

  claim errors.size == old errors.size and count + group_size <= errors.size
  claim errors[..count]
    == plan.errors_for(samples[..count], predicted[..count], rounding.extra_bits, differences)
  claim every i in count..count + group_size { errors[i] == 0 }

  spec (sent, points, extra_bits) = (samples[..count], predicted[..count], rounding.extra_bits)
  var earlier = [i32(0); rows.width]
  for at in 0..count by rows.width {
    invariant errors.size == old errors.size
    invariant at >= count
      or (earlier[14] == plan.change_at(sent, points, extra_bits, 0, at - 2)
        and earlier[15] == plan.change_at(sent, points, extra_bits, 0, at - 1))
    invariant every i in 0..min(at, count) {
      errors[i] == zigzag(plan.change_at(sent, points, extra_bits, differences, i))
    }

    row = errors_at(samples, predicted, at, rounding)
    prove every k in 0..min(rows.width, count - at) {
      row[k] == plan.change_at(sent, points, extra_bits, 0, at + k)
    }

    changes = plan.differenced(earlier, row, differences)
    prove every k in 0..min(rows.width, count - at) {
      changes[k] == plan.change_at(sent, points, extra_bits, differences, at + k)
    } by {
      unfold plan.change_at(sent, points, extra_bits, differences, at + k) 3
      cases differences
    }

    rows.store(edit errors, at, rows.of(k => zigzag(changes[k])))
    earlier = row
  }

  errors[count..count + group_size].fill(0)
}

// Writes the choice that was made last.
pub fn Search.write(self, choice: Choice, count: Size, edit out: Writer, edit level: Level) {
  choice.header.write(edit out)
  start = choice.candidate * @stride
  rice.write(edit out, @errors[start..start + count], @levels[start / group_size..], edit level)
}
