// Codes a channel's cycle from every source, and finds the one that takes the fewest bits.
//
// Each step is done for all the sources before the next starts. A step ends in a long wait for a
// sum, and this way the processor has the next source to get on with.
import ./bits { Writer }
import ./cycle { Cycle }
import ./fit { Fitter }
import ./layout { Channel }
import ./library
import ./model { Model, Rounding, Source }
import ./numbers { zigzag }
import ./plan { Differences, Header }
import ./rice { Estimate, Level }
import ./rows

// A channel's cycle that's waiting to be coded, with the level at which its last one ended. There's
// room after its `count` samples.
pub data Job { channel: Channel, cycle: Cycle, samples: [i32], count: Size, level: Level }

// `size` is how many bits the header and the errors take. The search that made it has the rest.
pub data Choice { header: Header, size: Int, candidate: Size }

const most_sources = 3 + library.capacity

// The likeliest comes last, so that its errors are usually still at hand when it's chosen.
inline fn source_of(candidate: Size, source_count: Size) -> Source {
  match candidate {
    0 => :previous
    1 | 2 => :neighbor(candidate)
    else => :shape(source_count - 1 - candidate)
  }
}

// Scratch space. Nothing in it carries over from one job to the next.
pub type Search {
  fitter: Fitter = Fitter.new(),
  points: List<i32> = [],
  // One prediction for each source, `stride` apart.
  predictions: List<i32> = [],
  stride: Size = 0,
  differences: [u8; most_sources] = [0; most_sources],
  // These are for the source that was coded last.
  errors: List<u32> = [],
  levels: List<i32> = [],
}

pub fn Search.new() -> Search { Search {} }

fn Search.make_room(edit self, count: Size) {
  if @stride >= rows.room_for(count) { return }
  @stride = rows.room_for(count).round_up(rows.width)
  @points.grow_to(@stride, 0)
  @predictions.grow_to(most_sources * @stride, 0)
  @errors.grow_to(rice.room_for(@stride - rows.room_for(0)), 0)
  @levels.grow_to(@errors.size / rice.group_size, 0)
}

pub inline fn Search.prediction(self, candidate: Size) -> edit [i32] {
  @predictions[candidate * @stride..(candidate + 1) * @stride]
}

pub simd fn Search.choose(edit self, model: Model, job: Job) -> Choice {
  source_count = 3 + model.shape_count(job.channel)
  rounding = Rounding(model.extra_bits)
  @predict(model, job, source_count)

  var sizes = [0; most_sources], is_exact = false
  for candidate in 0..source_count {
    estimate = @code(job, candidate, rounding)
    sizes[candidate] = @header(candidate, source_count).size() + estimate.bits
    is_exact = estimate.is_exact
  }

  // No source takes fewer bits than its size here says. So once the least of those is exact, no
  // other source can do better.
  var coded: Size = source_count - 1
  loop {
    best = least(sizes[..source_count])
    if best != coded {
      (coded, is_exact) = (best, @code(job, best, rounding).is_exact)
    }

    header = @header(best, source_count)
    if is_exact { return Choice { header, size: sizes[best], candidate: best } }
    sizes[best] = header.size() + rice.settle(@errors, job.count, job.level, edit @levels)
    is_exact = true
  }
}

// Where the first of the least sizes is.
inline fn least(sizes: [Int]) -> Size {
  require sizes.size > 0

  claim result < sizes.size
  claim every other in 0..sizes.size { sizes[result] <= sizes[other] }

  var best: Size = 0
  for at in 1..sizes.size {
    invariant best < at
    invariant every other in 0..at { sizes[best] <= sizes[other] }

    if sizes[at] < sizes[best] { best = at }
  }

  best
}

// Makes each source's prediction, and decides how often to difference its errors.
inline fn Search.predict(edit self, model: Model, job: Job, source_count: Size) {
  (count, extra_bits) = (job.count, model.extra_bits)
  @make_room(count)
  edit points = @points[..]
  for at in 0..=count by rows.width {
    row = rows.load(job.samples, at)
    rows.store(edit points, at, rows.of(k => row[k] <<% extra_bits))
  }

  for candidate in 0..source_count {
    source = source_of(candidate, source_count)
    model.replay(job.channel, source, job.cycle, count, edit @prediction(candidate))
  }

  @fitter.start(@points, count)
  for candidate in 0..source_count { @fitter.add(candidate, @prediction(candidate), @points) }
  @fitter.fit(1 << extra_bits)
  for candidate in 0..source_count {
    @fitter.adjustment(candidate).apply(edit @prediction(candidate), count)
  }

  for candidate in 0..source_count {
    @differences[candidate] =
      u8(best_differences(job, @prediction(candidate), Rounding(extra_bits)))
  }
}

inline fn Search.header(self, candidate: Size, source_count: Size) -> Header {
  Header {
    source: source_of(candidate, source_count),
    adjustment: @fitter.adjustment(candidate),
    differences: @differences[candidate],
  }
}

inline fn errors_at(
  samples: [i32],
  predicted: [i32],
  at: Size,
  rounding: Rounding,
) -> [i32; rows.width] {
  (actual, points) = (rows.load(samples, at), rows.load(predicted, at))
  rows.of(k => actual[k] -% rounding.nearest(points[k]))
}

// How many differences make the errors smallest. In a long cycle, every fourth row is enough to
// tell.
inline fn best_differences(job: Job, predicted: [i32], rounding: Rounding) -> Differences {
  var at = 0, step = rows.width
  if job.count >= 8 * rows.width { (at, step) = (2 * rows.width, 4 * rows.width) }

  var totals = [[F32(0); rows.width]; 3]
  while at < job.count {
    errors = errors_at(job.samples, predicted, at, rounding)

    // The row before isn't at hand, so two lanes are left out. The first row follows zeros.
    (first, end) = (if at == 0 { i32(0) } else { 2 }, i32.wrap(job.count - at))
    for times in 0..3 {
      changes = plan.differenced([0; rows.width], errors, times)
      for k in 0..rows.width {
        totals[times][k] += if (first <= i32(k)) & (i32(k) < end) {
          F32(changes[k]).abs()
        } else {
          0.0
        }
      }
    }

    at += step
  }

  sums = rows.totals_of_4(r => totals[min(r, 2)], (a, b) => a + b)
  Int((sums[0] > sums[1]) | (sums[0] > sums[2])) + Int((sums[0] > sums[2]) & (sums[1] > sums[2]))
}

// Works out a source's errors, and their levels.
inline fn Search.code(edit self, job: Job, candidate: Size, rounding: Rounding) -> Estimate {
  find_errors(job, @prediction(candidate), @differences[candidate], rounding, edit @errors)
  rice.estimate(@errors, job.count, job.level, edit @levels)
}

// The last group is filled out with zeros.
simd fn find_errors(
  job: Job,
  predicted: [i32],
  differences: Differences,
  rounding: Rounding,
  edit errors: [u32],
) {
  match differences {
    0 => find_errors_with(0, job.samples, job.count, predicted, rounding, edit errors)
    1 => find_errors_with(1, job.samples, job.count, predicted, rounding, edit errors)
    else => find_errors_with(2, job.samples, job.count, predicted, rounding, edit errors)
  }
}

inline fn find_errors_with(
  differences: Differences,
  samples: [i32],
  count: Size,
  predicted: [i32],
  rounding: Rounding,
  edit errors: [u32],
) {
  var earlier = [i32(0); rows.width]
  for at in 0..count by rows.width {
    row = errors_at(samples, predicted, at, rounding)
    changes = plan.differenced(earlier, row, differences)
    rows.store(edit errors, at, rows.of(k => zigzag(changes[k])))
    earlier = row
  }

  errors[count..count + rice.group_size].fill(0)
}

// Writes the choice that was made last.
pub fn Search.write(self, choice: Choice, count: Size, edit out: Writer, edit level: Level) {
  choice.header.write(edit out)
  rice.write(edit out, @errors[..count], @levels, edit level)
}
