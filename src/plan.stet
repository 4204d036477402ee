// How one channel's cycle is coded. Its header is:
//
//   number       the source: 0 for the library's first shape, 1 for the previous cycle, 2 and 3 for
//                the neighbors, and from 4 on for the other shapes
//   adjustment   as in adjustment.stet
//   number       how many times the errors are differenced, from 0 to 2
//
// The errors follow, as in rice.stet.
import ./bits { Malformed, Reader, Writer }
import ./adjustment { Adjustment }
import ./cycle { Cycle }
import ./layout { Channel }
import ./library { Rank }
import ./model { ExtraBits, Model, Rounding, Source }
import ./numbers { unzigzag, zigzag }
import ./rice { Level }
import ./rows

// Differences shrink errors that change smoothly, as they do when a load switches in mid-cycle.
type Differences = Int where 0 <= it <= 2

pub data Header { source: Source, adjustment: Adjustment, differences: Differences }

// `size` is how many bits the header and the errors take.
pub data Plan { header: Header, predicted: List<i32>, errors: List<u32>, size: Int }

// A channel's cycle that's waiting to be coded, with the level at which its last one ended.
pub data Job { channel: Channel, cycle: Cycle, points: [i32], level: Level }

// Codes the cycle from every source, and returns the plan that takes the fewest bits.
pub fn choose(model: Model, job: Job) -> Plan {
  claim result == with_source(model, job, result.header.source)
  claim result.size <= with_source(model, job, :previous).size
  claim result.size <= with_source(model, job, :neighbor(1)).size
  claim result.size <= with_source(model, job, :neighbor(2)).size
  claim every rank in 0..model.shape_count(job.channel) {
    result.size <= with_source(model, job, :shape(rank)).size
  }

  var best = with_source(model, job, :previous)
  best = smaller(best, with_source(model, job, :neighbor(1)))
  best = smaller(best, with_source(model, job, :neighbor(2)))
  for rank in 0..model.shape_count(job.channel) {
    best = smaller(best, with_source(model, job, :shape(rank)))
  }

  best
}

fn smaller(take first: Plan, take second: Plan) -> Plan {
  if second.size < first.size { second } else { first }
}

simd fn with_source(model: Model, job: Job, source: Source) -> Plan {
  count = job.points.size
  var replayed = List.filled(rows.room_for(count), i32(0)), predicted = copy replayed
  model.replay(job.channel, source, job.cycle, count, edit replayed)
  fitted = adjustment.fit(replayed[..count + 2], job.points, 1 << model.extra_bits)
  fitted.apply(replayed, count, (at, row) => rows.store(edit predicted, at, row))
  (differences, errors) = errors_of(job.points, predicted[..count], model.extra_bits)
  header = Header { source, adjustment: fitted, differences }
  size = header.size() + rice.size(errors, job.level)
  Plan { header, predicted, errors, size }
}

// Differences the errors as many times as makes them smallest. All the arithmetic wraps, so it can
// be undone whatever the samples are.
simd fn errors_of(
  points: [i32],
  predicted: [i32],
  extra_bits: ExtraBits,
) -> (Differences, List<u32>) {
  require points.size == predicted.size

  // Two zeros stand for the errors before the first.
  count = points.size
  var plain = List.filled(count + 2, i32(0))
  for i in 0..count {
    plain[i + 2] = (points[i] >> extra_bits) -% Rounding(extra_bits).nearest(predicted[i])
  }

  var total = 0, once = 0, twice = 0
  for i in 0..count {
    total = total +% Int(zigzag(differenced(plain, i, 0)))
    once = once +% Int(zigzag(differenced(plain, i, 1)))
    twice = twice +% Int(zigzag(differenced(plain, i, 2)))
  }

  var errors = List.filled(count, u32(0))
  if total <= once and total <= twice {
    for i in 0..count { errors[i] = zigzag(differenced(plain, i, 0)) }
    (0, errors)
  } else if once <= twice {
    for i in 0..count { errors[i] = zigzag(differenced(plain, i, 1)) }
    (1, errors)
  } else {
    for i in 0..count { errors[i] = zigzag(differenced(plain, i, 2)) }
    (2, errors)
  }
}

inline fn differenced(plain: [i32], at: Size, times: Differences) -> i32 {
  require at + 2 < plain.size

  match times {
    0 => plain[at + 2]
    1 => plain[at + 2] -% plain[at + 1]
    else => (plain[at + 2] -% plain[at + 1]) -% (plain[at + 1] -% plain[at])
  }
}

// Turns the errors back into `count` samples, and leaves their prediction in `predicted`.
pub simd fn Header.restore(
  self,
  replayed: [i32],
  count: Size,
  extra_bits: ExtraBits,
  edit errors: [u32],
  edit predicted: [i32],
  edit samples: [i32],
) {
  for _ in 0..@differences {
    var total = i32(0)
    for at in 0..count by rows.width {
      row = rows.load(errors, at)
      sums = rows.running_sums(rows.of(k => unzigzag(row[k])))
      rows.store(edit errors, at, rows.of(k => zigzag(total +% sums[k])))
      total = total +% sums[rows.width - 1]
    }
  }

  rounding = Rounding(extra_bits)
  @adjustment.apply(replayed, count, (at, points) => {
    rows.store(edit predicted, at, points)
    row = rows.load(errors, at)
    rows.store(edit samples, at, rows.of(k => unzigzag(row[k]) +% rounding.nearest(points[k])))
  })
}

fn source_number(source: Source) -> u32 {
  match source {
    :shape(0) => 0
    :previous => 1
    :neighbor(on) => u32(1 + on)
    :shape(rank) => u32(3 + rank)
  }
}

fn numbered_source(number: u32) -> Source? {
  claim if result is some(source) { source_number(source) == number }

  match number {
    0 => :shape(0)
    1 => :previous
    2 | 3 => :neighbor(number - 1)
    else => :shape(try Rank.of(number - 3))
  }
}

fn Header.size(self) -> Int {
  numbers.size(source_number(@source)) + @adjustment.size() + numbers.size(u32(@differences))
}

pub fn Plan.write(self, edit out: Writer, edit level: Level) {
  numbers.write(edit out, source_number(@header.source))
  @header.adjustment.write(edit out)
  numbers.write(edit out, u32(@header.differences))
  rice.write(edit out, @errors, edit level)
}

pub fn read_header(edit input: Reader, shape_count: Size) -> Header {
  // A file can't name a shape that the library doesn't have.
  claim if succeeds and result.source is :shape(rank) { rank < shape_count }

  source = numbered_source(numbers.read(edit input)) else fail Malformed {}
  if source is :shape(rank) and rank >= shape_count { fail Malformed {} }
  fitted = adjustment.read(edit input)
  differences = Differences.of(numbers.read(edit input)) else fail Malformed {}
  Header { source, adjustment: fitted, differences }
}
