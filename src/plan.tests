import math { tau }
import random
import ./cycle { ticks_per_sample }

// A supply with 64.3 samples in each cycle, whose cycles are coded as they're made.
type Bench { model: Model, cycle: Cycle, noise: random.Rng }

fn Bench.new(is_reversed: Bool = false) -> Bench {
  cycle = Cycle { start: 0, length: 643 * ticks_per_sample / 10 }
  Bench { model: Model.new(4, is_reversed), cycle, noise: random.new(1) }
}

// Each load has a different harmonic.
fn Bench.points(edit self, load: Int, lag: Int) -> List<i32> {
  samples = List.filled_by(@cycle.sample_count(), i => {
    angle = tau * (F64(@cycle.lead() + i * ticks_per_sample) / F64(@cycle.length) - F64(lag) / 3.0)
    value = 9000.0 * angle.sin() + 3000.0 * (F64(load) * angle).sin() + 2.0 * @noise.normal()
    i32(value.to_int() else panic("it's small"))
  })

  samples.map(sample => sample << 4)
}

fn padded<T: Plain>(items: [T], filler: T) -> List<T> {
  (copy items) + List.filled(rows.room_for(0), filler)
}

fn Bench.learn(edit self, channel: Channel, points: [i32], plan: Plan) {
  samples = padded(points.map(point => point >> 4), 77)
  @model.learn(channel, plan.header.source, @cycle, points.size, samples, plan.predicted)
}

fn written_size(plan: Plan, start: Level) -> Int {
  var out = Writer.new(), level: Level = start
  plan.write(edit out, edit level)
  out.position()
}

// Also checks the choice against what every source really writes.
fn Bench.code(edit self, channel: Channel, load: Int, lag: Int = 0) -> Plan {
  points = @points(load, lag)
  job = Job { channel, cycle: @cycle, points, level: 3 }
  chosen = choose(@model, job)
  for number in 0..3 + library.capacity {
    source = numbered_source(u32(number)) else panic("the library has room for it")
    if source is :shape(rank) and rank >= @model.shape_count(channel) { continue }
    expect written_size(chosen, 3) <= written_size(with_source(@model, job, source), 3)
  }

  expect written_size(chosen, 3) == chosen.size
  @learn(channel, points, chosen)
  chosen
}

// Codes some cycles of the first current, and returns the last one's plan.
fn Bench.run(edit self, load: Int, cycles: Int) -> Plan {
  plan = @code(3, load)
  @cycle = @cycle.next(@cycle.length)
  if cycles == 1 { plan } else { @run(load, cycles - 1) }
}

test "a load that comes back is predicted from its shape, at once" {
  var bench = Bench.new()
  _ = bench.run(3, 6)
  steady = bench.run(5, 6)
  back = bench.run(3, 1)
  expect back.header.source is :shape(rank) and rank > 0
  expect steady.size < 5 * 64 and back.size < 6 * 64
}

test "a load that's new to a phase is predicted from the neighbor that has it" {
  is_reversed = each(false, true)
  var bench = Bench.new(is_reversed)
  _ = bench.code(3, 5)
  second = bench.code(4, 5, lag: if is_reversed { 2 } else { 1 })
  expect second.header.source == :neighbor(2)
  expect second.size < 7 * 64
}

test "the previous cycle is used when the mean of earlier ones is out of date" {
  var bench = Bench.new()
  _ = bench.run(3, 6)
  var points = bench.points(3, 0)
  for i, edit point in points { point += i32(16 * 4 * (i % 4)) }
  job = Job { channel: 3, cycle: bench.cycle, points, level: 3 }
  plan = choose(bench.model, job)
  bench.learn(3, points, plan)
  expect choose(bench.model, job).header.source == :previous
}

test "any samples are restored from any prediction" (pairs: List<(i32, i32)>, extra: ExtraBits) {
  samples = pairs.map(pair => pair.0 >> extra)
  predicted = pairs.map(pair => pair.1)
  (differences, errors) = errors_of(samples.map(sample => sample << extra), predicted, extra)
  if pairs.is_empty() { return }

  var codes = padded(errors, 7), again = padded(predicted, 0), restored = padded(predicted, 0)
  header = Header { source: :previous, adjustment: Adjustment {}, differences }
  header.restore(
    [0] + padded(predicted, 7),
    pairs.size,
    extra,
    edit codes,
    edit again,
    edit restored,
  )
  expect restored[..pairs.size] == samples
}

test "smooth errors are differenced" {
  expect errors_of([3, -3, 3, -3], [0; 4], 0) == (0, [6, 5, 6, 5])
  expect errors_of([9, 9, 9, 9], [0; 4], 0) == (1, [18, 0, 0, 0])
  expect errors_of([9, 18, 27, 36], [0; 4], 0) == (2, [18, 0, 0, 0])
}

test "a header reads back, unless its shape is missing" (header: Header, shape_count: u8) {
  var out = Writer.new(), level: Level = 0
  Plan { header, predicted: [], errors: [], size: 0 }.write(edit out, edit level)
  bytes = out.finish()
  var input = Reader { bytes }
  if header.source is :shape(rank) and rank >= shape_count {
    expect read_header(edit input, shape_count) fails Malformed {}
  } else {
    found = read_header(edit input, shape_count)
    expect found.source == header.source and found.differences == header.differences
    expect input.position == header.size()
  }
}
