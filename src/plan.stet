// How one channel's cycle is coded. Its header is:
//
//   number       the source: 0 for the library's first shape, 1 for the previous cycle, 2 and 3 for
//                the neighbors, and from 4 on for the other shapes
//   adjustment   as in adjustment.stet
//   number       how many times the errors are differenced, from 0 to 2
//
// The errors follow, as in rice.stet.
import ./bits { Malformed, Reader, Writer, has }
import ./adjustment { Adjustment }
import ./library { Rank }
import ./model { ExtraBits, Rounding, Source }
import ./numbers { unzigzag, zigzag }
import ./rows

// Differences shrink errors that change smoothly, as they do when a load switches in mid-cycle.
pub type Differences = Int where 0 <= it <= 2

pub data CycleHeader { source: Source, adjustment: Adjustment, differences: Differences }

// How far off each point is, once that's been differenced `times` times. There's no error before
// the first.
pub spec fn change_at(
  samples: [i32],
  predicted: [i32],
  extra_bits: ExtraBits,
  times: Int,
  i: Int,
) -> i32 {
  decreases times

  if not 0 <= i < min(samples.size, predicted.size) { return 0 }
  if times <= 0 {
    return samples[i] -% Rounding(extra_bits).nearest(predicted[i])
  }

  change_at(samples, predicted, extra_bits, times - 1, i)
    -% change_at(samples, predicted, extra_bits, times - 1, i - 1)
}

// What's written for these samples.
pub spec fn errors_for(
  samples: [i32],
  predicted: [i32],
  extra_bits: ExtraBits,
  times: Int,
) -> [u32] {
  opaque

  claim result.size == samples.size
  claim every i in 0..samples.size {
    result[i] == zigzag(change_at(samples, predicted, extra_bits, times, i))
  }

  range_list(0, samples.size).map(i => zigzag(change_at(samples, predicted, extra_bits, times, i)))
}

// Replaces each error with its change from the one before, `times` times over. `earlier` has the
// row before.
pub inline fn differenced(
  earlier: [i32; rows.width],
  errors: [i32; rows.width],
  times: Differences,
) -> [i32; rows.width] {
  (back_one, back_two) = (rows.delayed(earlier, errors, 1), rows.delayed(earlier, errors, 2))
  rows.of(k => match times {
    0 => errors[k]
    1 => errors[k] -% back_one[k]
    else => (errors[k] -% back_one[k]) -% (back_one[k] -% back_two[k])
  })
}

// Turns the errors of a prediction back into `count` samples. All the arithmetic wraps, so that
// works whatever the samples are.
pub simd fn CycleHeader.restore(
  self,
  predicted: [i32],
  count: Size,
  extra_bits: ExtraBits,
  edit errors: [u32],
  edit samples: [i32],
) {
  require count + rows.width <= min(predicted.size, min(errors.size, samples.size))

  claim never panics
  claim terminates
  claim errors.size == old errors.size and samples.size == old samples.size
  claim every sent: List<i32> {
    if (old errors)[..count] == errors_for(sent, predicted[..count], extra_bits, @differences) {
      samples[..count] == sent
    }
  }

  spec points = predicted[..count]
  for undone in 0..@differences {
    invariant every sent: List<i32> {
      if (old errors)[..count] == errors_for(sent, points, extra_bits, @differences) {
        errors[..count] == errors_for(sent, points, extra_bits, @differences - undone)
      }
    }

    spec before = errors
    add_up(edit errors, count)
    prove every sent: List<i32> {
      if before[..count] == errors_for(sent, points, extra_bits, @differences - undone) {
        errors[..count] == errors_for(sent, points, extra_bits, @differences - undone - 1)
      }
    } by {
      sums_undo_changes(sent, points, extra_bits, @differences - undone, before, count)
    }
  }

  rounding = Rounding(extra_bits)
  for at in 0..count by rows.width {
    invariant every i in 0..min(at, count) {
      samples[i] == unzigzag(errors[i]) +% rounding.nearest(predicted[i])
    }

    (row, guesses) = (rows.load(errors, at), rows.load(predicted, at))
    rows.store(edit samples, at, rows.of(k => unzigzag(row[k]) +% rounding.nearest(guesses[k])))
  }
}

// The sum of the first `count` errors.
spec fn total_of(errors: [u32], count: Int) -> i32 {
  if 0 < count <= errors.size {
    total_of(errors, count - 1) +% unzigzag(errors[count - 1])
  } else {
    0
  }
}

// Replaces each error with the sum of all those up to it.
inline fn add_up(edit errors: [u32], count: Size) {
  claim errors.size == old errors.size and count <= errors.size
  claim every i in 0..count { errors[i] == zigzag(total_of(old errors, i + 1)) }

  var total = i32(0)
  for at in 0..count by rows.width {
    invariant errors.size == old errors.size
      and at <= errors.size
      and total == total_of(old errors, at)
    invariant every i in 0..at { errors[i] == zigzag(total_of(old errors, i + 1)) }
    invariant every i in at..errors.size { errors[i] == (old errors)[i] }

    row = rows.load(errors, at)
    sums = rows.running_sums(rows.of(k => unzigzag(row[k])))
    proof sums_are_totals(old errors, at, sums, rows.width)
    rows.store(edit errors, at, rows.of(k => zigzag(total +% sums[k])))
    total = total +% sums[rows.width - 1]
  }
}

proof fn sums_are_totals(errors: [u32], at: Int, sums: [i32; rows.width], count: Int) {
  require 0 <= at <= errors.size - rows.width,
    0 <= count <= rows.width,
    sums[0] == unzigzag(errors[at])
  require every k in 1..rows.width { sums[k] == sums[k - 1] +% unzigzag(errors[at + k]) }

  claim every k in 0..count {
    total_of(errors, at) +% sums[k] == total_of(errors, at + k + 1)
  }

  if count > 0 { sums_are_totals(errors, at, sums, count - 1) }
}

proof fn sums_undo_changes(
  sent: [i32],
  predicted: [i32],
  extra_bits: ExtraBits,
  times: Int,
  changes: [u32],
  count: Int,
) {
  require times > 0, 0 <= count <= sent.size <= changes.size, predicted.size == sent.size
  require changes[..sent.size] == errors_for(sent, predicted, extra_bits, times)

  claim every i in -1..count {
    total_of(changes, i + 1) == change_at(sent, predicted, extra_bits, times - 1, i)
  }

  if count > 0 {
    sums_undo_changes(sent, predicted, extra_bits, times, changes, count - 1)
    prove unzigzag(changes[count - 1]) == change_at(sent, predicted, extra_bits, times, count - 1)
  }
}

inline fn source_number(source: Source) -> u32 {
  match source {
    :shape(0) => 0
    :previous => 1
    :neighbor(on) => u32(1 + on)
    :shape(rank) => u32(3 + rank)
  }
}

fn numbered_source(number: u32) -> Source? {
  claim if result is some(source) { source_number(source) == number }

  match number {
    0 => :shape(0)
    1 => :previous
    2 | 3 => :neighbor(number - 1)
    else => :shape(try Rank.of(number - 3))
  }
}

// How many bits `write` takes, given how many the adjustment does.
pub inline fn header_size(source: Source, adjustment_size: Int, differences: Differences) -> Int {
  numbers.size(source_number(source)) + adjustment_size + numbers.size(u32(differences))
}

pub inline fn CycleHeader.size(self) -> Int {
  header_size(@source, @adjustment.size(), @differences)
}

pub spec fn CycleHeader.code(self) -> [Int] {
  claim result.size == @size()

  numbers.code(source_number(@source)) + @adjustment.code() + numbers.code(u32(@differences))
}

pub fn CycleHeader.write(self, edit out: Writer) {
  claim out.written() == (old out).written() + @code()

  numbers.write(edit out, source_number(@source))
  @adjustment.write(edit out)
  numbers.write(edit out, u32(@differences))
}

pub spec fn CycleHeader.is_like(self, other: CycleHeader) -> Bool {
  @source == other.source
    and @adjustment.is_like(other.adjustment)
    and @differences == other.differences
}

spec fn CycleHeader.is_laid_out(self, bytes: [u8], start: Int) -> Bool {
  after_source = start + numbers.size(source_number(@source))
  has(bytes, start, numbers.code(source_number(@source)))
    and has(bytes, after_source, @adjustment.code())
    and has(bytes, after_source + @adjustment.size(), numbers.code(u32(@differences)))
}

pub fn read_header(edit input: Reader, shape_count: Size) -> CycleHeader {
  // A file can't name a shape that the library doesn't have.
  claim if succeeds and result.source is :shape(rank) { rank < shape_count }
  claim never panics
  claim terminates

  // It reads back what `write` wrote.
  claim input.bytes == old input.bytes
  claim every sent: CycleHeader {
    if has(input.bytes, old input.position, sent.code())
        and not (sent.source is :shape(rank) and rank >= shape_count) {
      succeeds and result.is_like(sent) and input.position == old input.position + sent.size()
    }
  }

  spec (bytes, start) = (input.bytes, input.position)
  prove every sent: CycleHeader {
    if has(bytes, start, sent.code()) { sent.is_laid_out(bytes, start) }
  }

  source = numbered_source(numbers.read(edit input)) else fail Malformed {}
  if source is :shape(rank) and rank >= shape_count { fail Malformed {} }
  fitted = adjustment.read(edit input)
  differences = Differences.of(numbers.read(edit input)) else fail Malformed {}
  CycleHeader { source, adjustment: fitted, differences }
}
