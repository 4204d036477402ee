import math { tau }
import random
import ./cycle { ticks_per_sample }
import ./layout
import ./plain

// A supply with 64.3 samples in each cycle, whose cycles are coded as they're made.
type Bench { model: Model, cycle: Cycle, noise: random.Rng, search: Search = Search.new() }

fn Bench.new(is_reversed: Bool = false, extra_bits: model.ExtraBits = 4) -> Bench {
  cycle = Cycle { start: 0, length: 643 * ticks_per_sample / 10 }
  Bench { model: Model.new(extra_bits, is_reversed), cycle, noise: random.new(1) }
}

// Each load has a different harmonic.
fn Bench.samples(edit self, load: Int, lag: Int) -> List<i32> {
  List.filled_by(@cycle.sample_count(), i => {
    angle = tau * (F64(@cycle.lead() + i * ticks_per_sample) / F64(@cycle.length) - F64(lag) / 3.0)
    value = 9000.0 * angle.sin() + 3000.0 * (F64(load) * angle).sin() + 2.0 * @noise.normal()
    i32(value.to_int() else panic("it's small"))
  })
}

fn padded<T: Plain>(items: [T], filler: T) -> List<T> {
  (copy items) + List.filled(rows.room_for(0), filler)
}

// Codes the cycle from one source alone, with nothing skipped, and returns how many bits it writes.
fn plain_size(model: Model, job: Job, source: Source) -> Int {
  points = job.samples.map(sample => sample <<% model.extra_bits)
  var predicted = List.filled(rows.room_for(job.count), i32(0)), fitter = Fitter.new()
  model.replay(job.channel, source, job.cycle, job.count, edit predicted)
  fitter.start(points, job.count)
  fitter.add(0, predicted, points)
  fitter.fit(1 << model.extra_bits)
  fitter.adjustment(0).apply(edit predicted, job.count)

  (differences, _) = errors_of(job.samples[..job.count], predicted[..job.count], model.extra_bits)
  rounding = Rounding(model.extra_bits)
  var signed = List.filled_by(job.count, i => job.samples[i] -% rounding.nearest(predicted[i]))
  for _ in 0..differences {
    for i in reverse 1..job.count { signed[i] = signed[i] -% signed[i - 1] }
  }

  errors = signed.map(error => zigzag(error))
  var level: Level = job.level, out = Writer.new()
  CycleHeader { source, adjustment: fitter.adjustment(0), differences }.write(edit out)
  rice.write(edit out, errors, plain.settled(errors, job.level).0, edit level)
  out.position()
}

// How many bits the cycle takes from a source just as it is, with no adjustment or differences.
fn bare_size(model: Model, job: Job, source: Source) -> Int {
  var replayed = List.filled(rows.room_for(job.count), i32(0))
  model.replay(job.channel, source, job.cycle, job.count, edit replayed)
  rounding = Rounding(model.extra_bits)
  errors =
    List.filled_by(job.count, i => zigzag(job.samples[i] -% rounding.nearest(replayed[i + 1])))
  var level: Level = job.level, out = Writer.new()
  CycleHeader { source, adjustment: Adjustment {}, differences: 0 }.write(edit out)
  rice.write(edit out, errors, plain.settled(errors, job.level).0, edit level)
  out.position()
}

// Also checks the choice against what every source really writes.
fn Bench.code_samples(edit self, channel: Channel, samples: [i32], start: Level = 3) -> Choice {
  with_room = padded(samples, 77)
  job = Job { channel, cycle: @cycle, samples: with_room, count: samples.size, level: start }
  var out = Writer.new(), level: Level = start
  choice = @search.code(@model, job, edit out, edit level)
  expect out.position() == choice.size
  chosen = choice.header.source
  expect min(plain_size(@model, job, chosen), bare_size(@model, job, chosen)) == choice.size

  var sources: List<Source> = [:previous, :neighbor(1), :neighbor(2)]
  for rank in 0..@model.shape_count(channel) { sources.push(:shape(rank)) }
  for source in sources {
    expect choice.size <= plain_size(@model, job, source)
    expect choice.size <= bare_size(@model, job, source)
  }

  predicted = @search.prediction(choice.candidate)
  @model.learn(channel, choice.header.source, @cycle, job.count, with_room, predicted)
  choice
}

fn Bench.code(edit self, channel: Channel, load: Int, lag: Int = 0) -> Choice {
  samples = @samples(load, lag)
  @code_samples(channel, samples)
}

// Codes some cycles of the first current, and returns the last one's choice.
fn Bench.run(edit self, load: Int, cycles: Int) -> Choice {
  choice = @code(3, load)
  @cycle = @cycle.next(@cycle.length)
  if cycles == 1 { choice } else { @run(load, cycles - 1) }
}

test "a load that comes back is predicted from its shape, at once" {
  var bench = Bench.new()
  _ = bench.run(3, 6)
  steady = bench.run(5, 6)
  back = bench.run(3, 1)
  expect back.header.source is :shape(rank) and rank > 0
  expect steady.size < 5 * 64 and back.size < 6 * 64
}

test "a load that's new to a phase is predicted from the neighbor that has it" {
  is_reversed = each(false, true)
  var bench = Bench.new(is_reversed)
  _ = bench.code(3, 5)
  second = bench.code(4, 5, lag: if is_reversed { 2 } else { 1 })
  expect second.header.source == :neighbor(2)
  expect second.size < 7 * 64
}

test "the previous cycle is used when the mean of earlier ones is out of date" {
  var bench = Bench.new()
  _ = bench.run(3, 6)
  var samples = bench.samples(3, 0)
  for i, edit sample in samples { sample += i32(4 * (i % 4)) }
  _ = bench.code_samples(3, samples)
  expect bench.code_samples(3, samples).header.source == :previous
}

test "no source writes fewer bits than the choice, through switches, spikes, outages and junk" (
  seed: u32,
) {
  var rng = random.new(seed), bench = Bench.new(rng.chance(0.5)), load = 3
  samples_each = [12, 19, 64, 127, 255, 256, 300][rng.below(7)]
  bench.cycle.length = samples_each * ticks_per_sample + rng.below(ticks_per_sample)
  for _ in 0..14 {
    if rng.chance(0.5) { load = rng.below(8) }
    for channel in 3..3 + 1 + rng.below(2) {
      var samples = bench.samples(load, channel - 3)
      at = rng.below(samples.size)
      match rng.below(8) {
        0 => samples[at] = 32_767
        1 => samples[at..].fill(0)
        2 => samples.fill(0)
        3 => for edit sample in samples[at..] { sample = i32.wrap(rng.below(1 << 32)) >> (at % 32) }
        else => {}
      }

      _ = bench.code_samples(channel, samples, rng.below(33))
    }

    bench.cycle = bench.cycle.next(bench.cycle.length)
  }
}

// Makes a 16-bit sample into a wider one, with noise in the new bits.
fn widened(sample: i32, bits: Int, edit rng: random.Rng) -> i32 {
  (sample <<% (bits - 16)) +% i32(rng.below(1 << (bits - 16)))
}

test "no source writes fewer bits than the choice, on every channel and at every sample size" (
  seed: u32,
  is_reversed: Bool,
  extra_bits: model.ExtraBits,
  bits: layout.Bits,
) {
  var rng = random.new(seed), bench = Bench.new(is_reversed, extra_bits)
  bench.cycle.length = (12 << 16) + rng.below(90 << 16)
  for _ in 0..4 {
    for channel in 0..6 {
      var samples = bench.samples(rng.below(3), channel % 3)
      for edit sample in samples { sample = widened(sample, bits, edit rng) }
      if rng.chance(0.3) {
        samples[rng.below(samples.size)] = i32((1 << (bits - 1)) - 1)
      }

      _ = bench.code_samples(
        channel,
        samples[..if rng.chance(0.1) { 1 + rng.below(12) } else { samples.size }],
        rng.below(33),
      )
    }

    bench.cycle = bench.cycle.next(bench.cycle.length)
  }
}

test "no source writes fewer bits than the choice, in cycles of many batches" {
  (length, bits) = each((513, 16), (1_280, 24), (4_097, 32), (cycle.longest - 1, 16))
  var rng = random.new(length), bench = Bench.new()
  bench.cycle.length = length * ticks_per_sample + 40_000
  for load in [3, 5, 3] {
    var samples = bench.samples(load, 0)
    for edit sample in samples { sample = widened(sample, bits, edit rng) }
    for _ in 0..load - 3 {
      samples[rng.below(samples.size)] = i32((1 << (bits - 1)) - 1)
    }

    _ = bench.code_samples(0, samples, rng.below(33))
    bench.cycle = bench.cycle.next(bench.cycle.length)
  }
}

// Differences the errors as many times as the packer would.
fn errors_of(samples: [i32], predicted: [i32], extra: model.ExtraBits) -> (Differences, List<u32>) {
  with_room = padded(samples, 77)
  job = Job {
    channel: 0,
    cycle: Bench.new().cycle,
    samples: with_room,
    count: samples.size,
    level: 0,
  }

  var search = Search.new()
  search.make_room(job.count)
  search.predictions[0][..job.count].copy_from(predicted)
  search.find_errors(job, candidates_per_lane, Rounding(extra))
  (search.differences[0], copy search.trials[0].errors[..job.count])
}

test "any samples are restored from any prediction" (
  pairs: List<(i32, i32)>,
  extra: model.ExtraBits,
) {
  samples = pairs.map(pair => pair.0)
  predicted = pairs.map(pair => pair.1)
  (differences, errors) = errors_of(samples, predicted, extra)
  var codes = padded(errors, 7), restored = padded(predicted, 0)
  header = CycleHeader { source: :previous, adjustment: Adjustment {}, differences }
  header.restore(padded(predicted, 7), pairs.size, extra, edit codes, edit restored)
  expect restored[..pairs.size] == samples
}

test "smooth errors are differenced" {
  expect errors_of([3, -3, 3, -3], [0; 4], 0) == (0, [6, 5, 6, 5])
  expect errors_of([9, 9, 9, 9], [0; 4], 0) == (1, [18, 0, 0, 0])
  expect errors_of([9, 18, 27, 36], [0; 4], 0) == (2, [18, 0, 0, 0])
}
