// Codes a channel's cycle from every source, and finds the one that takes the fewest bits.
//
// Each source makes two candidates: one with the adjustment and differences that are proposed for
// it, and then one that's bare, since a proposal can cost more than it saves.
//
// Each step is done for all the sources before the next starts. A step ends in a long wait for a
// sum, and this way the processor has the next source to get on with.
import ./adjustment { Adjustment }
import ./bits { Writer }
import ./cycle { Cycle }
import ./fit { Fitter }
import ./layout { Channel }
import ./levels { Trial }
import ./library
import ./model { Model, Rounding, Source }
import ./numbers { zigzag }
import ./plan { Differences, CycleHeader }
import ./rice { Level, group_size }
import ./rows

// A channel's cycle that's waiting to be coded, with the level at which its last one ended. There's
// room after its `count` samples.
pub data Job { channel: Channel, cycle: Cycle, samples: [i32], count: Size, level: Level }
  where count <= samples.size

// `size` is how many bits the header and the errors take. The search that made it has the rest.
pub data Choice { header: CycleHeader, size: Int, candidate: Size }

// Each source has a lane: first the previous cycle, then the two neighbors, and then the library's
// shapes. The candidates are numbered in the same order, with each lane's proposal before its bare
// one.
const first_shape_lane = 3
const candidates_per_lane = 2
const most_sources = first_shape_lane + library.capacity
const most_candidates = candidates_per_lane * most_sources

inline fn proposed_in(lane: Size) -> Size { candidates_per_lane * lane }

inline fn lane_of(candidate: Size) -> Size { candidate / candidates_per_lane }

inline fn is_bare(candidate: Size) -> Bool { candidate % candidates_per_lane == 1 }

inline fn count_candidates(model: Model, channel: Channel) -> Size {
  candidates_per_lane * (first_shape_lane + model.shape_count(channel))
}

inline fn source_of(candidate: Size) -> Source {
  lane = lane_of(candidate)
  match lane {
    0 => :previous
    1 | 2 => :neighbor(lane)
    else => :shape(lane - first_shape_lane)
  }
}

// The first of a source's candidates. It checks the numbering above, so it doesn't use it.
spec fn candidate_for(source: Source) -> Size {
  match source {
    :previous => 0
    :neighbor(on) => 2 * on
    :shape(rank) => 2 * (3 + rank)
  }
}

// Scratch space. Nothing in it carries over from one job to the next.
pub type Search {
  fitter: Fitter = Fitter.new(),
  points: List<i32> = [],
  // These have an item for each candidate.
  predictions: List<List<i32>> = List.filled(most_candidates, []),
  trials: List<Trial> = List.filled(most_candidates, Trial.new()),
  // This has a lane for each source, as the fitter does.
  differences: [Times; rows.width] = [0; rows.width],
}
  claim @predictions.size == most_candidates and @trials.size == most_candidates

type Times = i32 where 0 <= it <= 2

pub fn Search.new() -> Search { Search {} }

fn Search.make_room(edit self, count: Size) {
  room = levels.room_for(count)
  if @points.size >= room { return }
  @points.grow_to(room, 0)
  for edit prediction in @predictions { prediction.grow_to(room, 0) }
  for edit trial in @trials { trial.make_room(count) }
}

pub inline fn Search.prediction(self, candidate: Size) -> [i32] { @predictions[candidate] }

// A cycle's coding follows from its header. These say how, for one source alone.
pub spec fn Job.prediction(self, model: Model, header: CycleHeader) -> [i32] {
  header.adjustment.applied(model.replayed(@channel, header.source, @cycle, @count), @count)
}

pub spec fn Job.errors(self, model: Model, header: CycleHeader) -> [u32] {
  plan.errors_for(
    @samples[..@count],
    @prediction(model, header),
    model.extra_bits,
    header.differences,
  )
}

pub spec fn Job.code(self, model: Model, header: CycleHeader) -> [Int] {
  opaque

  claim result.size == header.size() + levels.bits_for(@errors(model, header), @level) by {
    levels.bits_are_written(@errors(model, header), @level)
  }

  errors = @errors(model, header)
  header.code()
    + rice.code(errors, levels.levels_for(errors, @level), @level, rice.groups_in(@count))
}

// The header that the last search proposed for a source. Its adjustment and its differences are
// worked out in floats, and nothing is proved of how good they are.
pub spec fn Search.proposal(self, source: Source) -> CycleHeader {
  claim result.source == source

  @header(candidate_for(source))
}

// A source just as it is.
spec fn bare(source: Source) -> CycleHeader {
  CycleHeader { source, adjustment: Adjustment {}, differences: 0 }
}

// Writes the cycle's shortest coding, and returns which that was.
pub fn Search.code(
  edit self,
  model: Model,
  job: Job,
  edit out: Writer,
  edit level: Level,
) -> Choice {
  proved require level == job.level

  // It writes one of the sources, as was proposed or bare.
  claim model.has(job.channel, result.header.source)
    and (result.header == @proposal(result.header.source)
      or result.header == bare(result.header.source))
  claim out.written() == (old out).written() + job.code(model, result.header)
  claim result.size == job.code(model, result.header).size

  // No source takes fewer bits.
  claim every source: Source {
    if model.has(job.channel, source) { result.size <= job.code(model, @proposal(source)).size }
  }

  // Nor does any as it is, however good or bad the proposals are.
  claim every source: Source {
    if model.has(job.channel, source) { result.size <= job.code(model, bare(source)).size }
  } by {
    prove @header(candidate_for(source) + 1) == bare(source)
  }

  claim @has_predicted(model, job, result.candidate) and result.header == @header(result.candidate)
  claim level == rice.level_after(
    levels.levels_for(job.errors(model, result.header), job.level),
    job.level,
    rice.groups_in(job.count),
  )

  choice = @choose(model, job)
  trial = @trials[choice.candidate]
  choice.header.write(edit out)
  rice.write(
    edit out,
    trial.errors[..job.count],
    trial.levels[..job.count.ceil_div(group_size)],
    edit level,
  )
  choice
}

pub spec fn Search.has_predicted(self, model: Model, job: Job, candidate: Int) -> Bool {
  0 <= candidate < most_candidates
    and job.count <= @predictions[candidate].size
    and @predictions[candidate][..job.count] == job.prediction(model, @header(candidate))
}

spec fn Search.has_errors(self, model: Model, job: Job, candidate: Int) -> Bool {
  @has_predicted(model, job, candidate)
    and levels.is_padded(@trials[candidate].errors, job.count)
    and @trials[candidate].errors[..job.count] == job.errors(model, @header(candidate))
}

fn Search.choose(edit self, model: Model, job: Job) -> Choice {
  spec candidate_count = count_candidates(model, job.channel)

  claim result.candidate < candidate_count and result.header == @header(result.candidate)
  claim @has_errors(model, job, result.candidate)
    and @trials[result.candidate].is_settled(job.count, job.level)
  claim result.size == job.code(model, result.header).size
  claim every candidate in 0..candidate_count {
    result.size <= job.code(model, @header(candidate)).size
  }

  count = count_candidates(model, job.channel)
  @make_room(job.count)
  @predict(model, job, count)
  @find_errors(job, count, Rounding(model.extra_bits))
  prove every candidate in 0..count { @has_errors(model, job, candidate) }
  levels.estimate(edit @trials[..count], job.count, job.level)
  best = @fewest_bits(job, count)

  header = @header(best)
  Choice { header, size: header.size() + @trials[best].bits, candidate: best }
}

spec fn Search.size(self, job: Job, candidate: Int) -> Int {
  require 0 <= candidate < most_candidates, job.count <= @trials[candidate].errors.size

  @header(candidate).size() + levels.bits_for(@trials[candidate].errors[..job.count], job.level)
}

// Settles as few trials as it takes to be sure which is the shortest.
inline fn Search.fewest_bits(edit self, job: Job, candidate_count: Size) -> Size {
  proved require 0 < candidate_count <= most_candidates, @fitter.has_sizes()
  proved require every candidate in 0..candidate_count {
    @trials[candidate].is_estimated(job.count, job.level)
  }

  claim identical(@fitter, old @fitter)
    and @differences == old @differences
    and @predictions == old @predictions
  claim levels.have_same_errors(@trials, old @trials)
  claim every candidate in 0..candidate_count { job.count <= @trials[candidate].errors.size }
  claim result < candidate_count and @trials[result].is_settled(job.count, job.level)
  claim every candidate in 0..candidate_count { @size(job, result) <= @size(job, candidate) }

  var sizes = [0; most_candidates]
  for candidate in 0..candidate_count {
    invariant every done in 0..candidate {
      sizes[done] == @header(done).size() + @trials[done].bits
    }

    sizes[candidate] = plan.header_size(
      source_of(candidate),
      if is_bare(candidate) { Adjustment {}.size() } else { @fitter.sizes[lane_of(candidate)] },
      @times(candidate),
    ) + @trials[candidate].bits
  }

  // No candidate takes fewer bits than its size here says. So once the least of those is exact, no
  // other can do better.
  loop {
    invariant every candidate in 0..candidate_count {
      @trials[candidate].is_estimated(job.count, job.level)
        and sizes[candidate] == (old self).header(candidate).size() + @trials[candidate].bits
    }

    best = least(sizes[..candidate_count])
    if @trials[best].is_exact { return best }
    sizes[best] -= @trials[best].bits
    @trials[best].settle(job.count, job.level)
    sizes[best] += @trials[best].bits
  }
}

// Where the first of the least sizes is.
inline fn least(sizes: [Int]) -> Size {
  require sizes.size > 0

  claim result < sizes.size
  claim every other in 0..sizes.size { sizes[result] <= sizes[other] }

  var best: Size = 0, least_size = sizes[0]
  for at in 1..sizes.size {
    invariant best < at and least_size == sizes[best]

    // It's the least so far.
    invariant every other in 0..at { sizes[best] <= sizes[other] }

    best = if sizes[at] < least_size { at } else { best }
    least_size = min(least_size, sizes[at])
  }

  best
}

// Replays each source, and adjusts its first candidate to fit.
simd fn Search.predict(edit self, model: Model, job: Job, candidate_count: Size) {
  proved require candidate_count <= most_candidates

  claim @fitter.has_sizes()
  claim every candidate in 0..candidate_count { @has_predicted(model, job, candidate) }

  (count, extra_bits) = (job.count, model.extra_bits)
  edit points = @points[..]
  for at in 0..=count by rows.width {
    row = rows.load(job.samples, at)
    rows.store(edit points, at, rows.of(k => row[k] <<% extra_bits))
  }

  for candidate in 0..candidate_count {
    invariant every done in 0..candidate { is_replayed(@predictions[done], model, job, done) }

    if is_bare(candidate) {
      @predictions[candidate][..count + 2].copy_from(@predictions[candidate - 1][..count + 2])
    } else {
      model.replay(
        job.channel,
        source_of(candidate),
        job.cycle,
        count,
        edit @predictions[candidate],
      )
    }
  }

  @fitter.start(@points, count)
  for lane in 0..candidate_count / candidates_per_lane {
    @fitter.add(lane, @predictions[proposed_in(lane)], @points)
  }

  @fitter.fit(1 << extra_bits)
  for candidate in 0..candidate_count {
    invariant every done in 0..candidate { @has_predicted(model, job, done) }

    @adjustment(candidate).apply(edit @predictions[candidate], count)
  }
}

spec fn is_replayed(points: [i32], model: Model, job: Job, candidate: Int) -> Bool {
  0 <= candidate < most_candidates
    and job.count + 2 <= points.size
    and points[..job.count + 2]
      == model.replayed(job.channel, source_of(candidate), job.cycle, job.count)
}

inline fn Search.header(self, candidate: Size) -> CycleHeader {
  require candidate < most_candidates

  claim never panics

  CycleHeader {
    source: source_of(candidate),
    adjustment: @adjustment(candidate),
    differences: @times(candidate),
  }
}

inline fn Search.adjustment(self, candidate: Size) -> Adjustment {
  require candidate < most_candidates

  if is_bare(candidate) { Adjustment {} } else { @fitter.adjustment(lane_of(candidate)) }
}

// How many times its errors are differenced.
inline fn Search.times(self, candidate: Size) -> Differences {
  require candidate < most_candidates

  if is_bare(candidate) { 0 } else { @differences[lane_of(candidate)] }
}

inline fn errors_at(
  samples: [i32],
  predicted: [i32],
  at: Size,
  rounding: Rounding,
) -> [i32; rows.width] {
  (actual, points) = (rows.load(samples, at), rows.load(predicted, at))
  rows.of(k => actual[k] -% rounding.nearest(points[k]))
}

// Works out each candidate's errors. A proposal's are differenced as many times as makes them
// smallest.
simd fn Search.find_errors(edit self, job: Job, candidate_count: Size, rounding: Rounding) {
  proved require candidate_count <= most_candidates

  claim identical(@fitter, old @fitter) and @predictions == old @predictions
  claim every candidate in 0..candidate_count {
    @has_differenced(job, rounding.extra_bits, candidate)
  }

  @differences = best_differences(job, @predictions[..candidate_count], rounding)
  for candidate in 0..candidate_count {
    invariant @trials.size == most_candidates
    invariant every done in 0..candidate { @has_differenced(job, rounding.extra_bits, done) }

    predicted = @predictions[candidate][..]
    times = @times(candidate)
    edit errors = @trials[candidate].errors[..]
    match times {
      0 => find_errors_with(0, job.samples, job.count, predicted, rounding, edit errors)
      1 => find_errors_with(1, job.samples, job.count, predicted, rounding, edit errors)
      else => find_errors_with(2, job.samples, job.count, predicted, rounding, edit errors)
    }
  }
}

spec fn Search.has_differenced(
  self,
  job: Job,
  extra_bits: model.ExtraBits,
  candidate: Int,
) -> Bool {
  0 <= candidate < min(min(@predictions.size, @trials.size), most_candidates)
    and job.count <= @predictions[candidate].size
    and levels.is_padded(@trials[candidate].errors, job.count)
    and @trials[candidate].errors[..job.count] == plan.errors_for(
      job.samples[..job.count],
      @predictions[candidate][..job.count],
      extra_bits,
      @times(candidate),
    )
}

inline fn best_differences(
  job: Job,
  predictions: [List<i32>],
  rounding: Rounding,
) -> [Times; rows.width] {
  // There's a row for each source, and one of zeros for all the lanes that are left over.
  var gains = [[[F32(0); rows.width]; most_sources + 1]; 2]
  for lane in 0..predictions.size / candidates_per_lane {
    (gains[0][lane], gains[1][lane]) = sample_gains(job, predictions[proposed_in(lane)], rounding)
  }

  once = rows.totals_of_16(r => gains[0][min(r, most_sources)], (a, b) => a + b)
  twice = rows.totals_of_16(r => gains[1][min(r, most_sources)], (a, b) => a + b)
  rows.of<Times>(k => if twice[k] > max(once[k], 0.0) { i32(2) } else { i32(once[k] > 0.0) })
}

// How much smaller the errors get if they're differenced once, and if twice, summed in each lane.
// In a long cycle, every fourth row is enough to tell.
inline fn sample_gains(
  job: Job,
  predicted: [i32],
  rounding: Rounding,
) -> ([F32; rows.width], [F32; rows.width]) {
  var once = [F32(0); rows.width], twice = [F32(0); rows.width]
  if job.count >= 8 * rows.width {
    for at in 2 * rows.width..job.count - rows.width by 4 * rows.width {
      // The row before isn't at hand, so two lanes are left out.
      errors = errors_at(job.samples, predicted, at, rounding)
      add_gains(errors, errors, k => k >= 2, edit once, edit twice)
    }
  } else {
    var earlier = [i32(0); rows.width]
    for at in 0..job.count by rows.width {
      (errors, left) = (errors_at(job.samples, predicted, at, rounding), i32(job.count - at))
      add_gains(earlier, errors, k => i32(k) < left, edit once, edit twice)
      earlier = errors
    }
  }

  (once, twice)
}

inline fn add_gains(
  earlier: [i32; rows.width],
  errors: [i32; rows.width],
  counts: fn(Int) -> Bool,
  edit once: [F32; rows.width],
  edit twice: [F32; rows.width],
) {
  (first, second) = (plan.differenced(earlier, errors, 1), plan.differenced(earlier, errors, 2))
  for k in 0..rows.width {
    plain = F32(errors[k]).abs()
    once[k] += if counts(k) { plain - F32(first[k]).abs() } else { 0.0 }
    twice[k] += if counts(k) { plain - F32(second[k]).abs() } else { 0.0 }
  }
}

// The last group is filled out with zeros.
inline fn find_errors_with(
  differences: Differences,
  samples: [i32],
  count: Size,
  predicted: [i32],
  rounding: Rounding,
  edit errors: [u32],
) {
  require count <= samples.size, count <= predicted.size

  claim errors.size == old errors.size and count + group_size <= errors.size
  claim errors[..count]
    == plan.errors_for(samples[..count], predicted[..count], rounding.extra_bits, differences)
  claim every i in count..count + group_size { errors[i] == 0 }

  spec (sent, points, extra_bits) = (samples[..count], predicted[..count], rounding.extra_bits)
  var earlier = [i32(0); rows.width]
  for at in 0..count by rows.width {
    invariant at >= count
      or (earlier[14] == plan.change_at(sent, points, extra_bits, 0, at - 2)
        and earlier[15] == plan.change_at(sent, points, extra_bits, 0, at - 1))
    invariant every i in 0..min(at, count) {
      errors[i] == zigzag(plan.change_at(sent, points, extra_bits, differences, i))
    }

    row = errors_at(samples, predicted, at, rounding)
    prove every k in 0..min(rows.width, count - at) {
      row[k] == plan.change_at(sent, points, extra_bits, 0, at + k)
    }

    changes = plan.differenced(earlier, row, differences)
    prove every k in 0..min(rows.width, count - at) {
      changes[k] == plan.change_at(sent, points, extra_bits, differences, at + k)
    } by {
      unfold plan.change_at(sent, points, extra_bits, differences, at + k) 3
    }

    rows.store(edit errors, at, rows.of(k => zigzag(changes[k])))
    earlier = row
  }

  errors[count..count + group_size].fill(0)
}
