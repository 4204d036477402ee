// How one channel's cycle is coded. Its header is:
//
//   number       the source: 0 for the library's first shape, 1 for the previous cycle, 2 and 3 for
//                the neighbors, and from 4 on for the other shapes
//   adjustment   as in adjustment.stet
//   number       how many times the errors are differenced, from 0 to 2
//
// The errors follow, as in rice.stet.
import ./bits { Malformed, Reader, Writer, has }
import ./adjustment { Adjustment }
import ./library { Rank }
import ./model { ExtraBits, Rounding, Source }
import ./numbers { unzigzag, zigzag }
import ./rows

// Differences shrink errors that change smoothly, as they do when a load switches in mid-cycle.
pub type Differences = Int where 0 <= it <= 2

pub data Header { source: Source, adjustment: Adjustment, differences: Differences }

// Replaces each error with its change from the one before, `times` times over. `earlier` has the
// row before.
pub inline fn differenced(
  earlier: [i32; rows.width],
  errors: [i32; rows.width],
  times: Differences,
) -> [i32; rows.width] {
  (back_one, back_two) = (rows.delayed(earlier, errors, 1), rows.delayed(earlier, errors, 2))
  rows.of(k => match times {
    0 => errors[k]
    1 => errors[k] -% back_one[k]
    else => (errors[k] -% back_one[k]) -% (back_one[k] -% back_two[k])
  })
}

// Turns the errors of a prediction back into `count` samples. All the arithmetic wraps, so that
// works whatever the samples are.
pub simd fn Header.restore(
  self,
  predicted: [i32],
  count: Size,
  extra_bits: ExtraBits,
  edit errors: [u32],
  edit samples: [i32],
) {
  for _ in 0..@differences {
    var total = i32(0)
    for at in 0..count by rows.width {
      row = rows.load(errors, at)
      sums = rows.running_sums(rows.of(k => unzigzag(row[k])))
      rows.store(edit errors, at, rows.of(k => zigzag(total +% sums[k])))
      total = total +% sums[rows.width - 1]
    }
  }

  rounding = Rounding(extra_bits)
  for at in 0..count by rows.width {
    (row, points) = (rows.load(errors, at), rows.load(predicted, at))
    rows.store(edit samples, at, rows.of(k => unzigzag(row[k]) +% rounding.nearest(points[k])))
  }
}

inline fn source_number(source: Source) -> u32 {
  match source {
    :shape(0) => 0
    :previous => 1
    :neighbor(on) => u32(1 + on)
    :shape(rank) => u32(3 + rank)
  }
}

fn numbered_source(number: u32) -> Source? {
  claim if result is some(source) { source_number(source) == number }

  match number {
    0 => :shape(0)
    1 => :previous
    2 | 3 => :neighbor(number - 1)
    else => :shape(try Rank.of(number - 3))
  }
}

// How many bits `write` takes, given how many the adjustment does.
pub inline fn header_size(source: Source, adjustment_size: Int, differences: Differences) -> Int {
  numbers.size(source_number(source)) + adjustment_size + numbers.size(u32(differences))
}

pub inline fn Header.size(self) -> Int { header_size(@source, @adjustment.size(), @differences) }

pub spec fn Header.code(self) -> [Int] {
  claim result.size == @size()

  numbers.code(source_number(@source)) + @adjustment.code() + numbers.code(u32(@differences))
}

pub fn Header.write(self, edit out: Writer) {
  claim out.written() == (old out).written() + @code()

  numbers.write(edit out, source_number(@source))
  @adjustment.write(edit out)
  numbers.write(edit out, u32(@differences))
}

pub spec fn Header.is_like(self, other: Header) -> Bool {
  @source == other.source
    and @adjustment.is_like(other.adjustment)
    and @differences == other.differences
}

spec fn Header.is_laid_out(self, bytes: [u8], start: Int) -> Bool {
  after_source = start + numbers.size(source_number(@source))
  has(bytes, start, numbers.code(source_number(@source)))
    and has(bytes, after_source, @adjustment.code())
    and has(bytes, after_source + @adjustment.size(), numbers.code(u32(@differences)))
}

pub fn read_header(edit input: Reader, shape_count: Size) -> Header {
  // A file can't name a shape that the library doesn't have.
  claim if succeeds and result.source is :shape(rank) { rank < shape_count }

  // It reads back what `write` wrote.
  claim input.bytes == old input.bytes
  claim every sent: Header {
    if has(input.bytes, old input.position, sent.code())
        and not (sent.source is :shape(rank) and rank >= shape_count) {
      succeeds and result.is_like(sent) and input.position == old input.position + sent.size()
    }
  }

  spec (bytes, start) = (input.bytes, input.position)
  prove every sent: Header {
    if has(bytes, start, sent.code()) { sent.is_laid_out(bytes, start) }
  } by {
    (first, second) = (numbers.code(source_number(sent.source)), sent.adjustment.code())
    bits.has_both(bytes, start, first + second, numbers.code(u32(sent.differences)))
    bits.has_both(bytes, start, first, second)
  }

  source = numbered_source(numbers.read(edit input)) else fail Malformed {}
  if source is :shape(rank) and rank >= shape_count { fail Malformed {} }
  fitted = adjustment.read(edit input)
  differences = Differences.of(numbers.read(edit input)) else fail Malformed {}
  Header { source, adjustment: fitted, differences }
}
