// Small corrections that bring a replayed shape into line with the cycle that it predicts.
//
// The packer finds them in fit.stet. They're written to the file as integers, and both ends apply
// them in integers.
import cursor/low_bits { number_at }
import ./bits { Malformed, Reader, Writer, field, has }
import ./numbers
import ./rows

part proofs/adjustment

// The terms, in order:
//   gain     a multiple of the shape, for a dip or a change of load
//   shift    a multiple of its slope, which moves it in time
//   swell    a gain that changes through the cycle, for flicker or a fading inrush
//   stretch  a shift that changes through the cycle, for a shape from another frequency
//   offset   a constant, in points
pub const term_count = 5

// Factors have this many bits after the point, and the ramp, which runs from -1 to 1, has that
// many.
pub const factor_bits = 24
const ramp_bits = 20

// Each term counts steps, which double with the coarseness. A noisy cycle can't use fine ones.
type Coarseness = Int where 0 <= it < 32
const coarseness_bits = 5

pub data Adjustment { terms: [i32; term_count] = [0; term_count], coarseness: Coarseness = 0 }

inline fn Adjustment.is_none(self) -> Bool {
  (@terms[0] | @terms[1] | @terms[2] | @terms[3] | @terms[4]) == 0
}

// How many bits `write` takes.
pub inline fn Adjustment.size(self) -> Int {
  var size = 1 + coarseness_bits
  for term in 0..term_count { size += numbers.signed_size(@terms[term]) }
  if @is_none() { 1 } else { size }
}

// The bits of the first `count` terms.
spec fn Adjustment.terms_code(self, count: Int) -> [Int] {
  require 0 <= count <= term_count

  if count == 0 {
    []
  } else {
    @terms_code(count - 1) + numbers.code(numbers.zigzag(@terms[count - 1]))
  }
}

pub spec fn Adjustment.code(self) -> [Int] {
  opaque

  claim result.size == @size() by { unfold @terms_code(term_count) 6 }

  if @is_none() { return field(0, 1) }
  field(1, 1) + field(u64(@coarseness), coarseness_bits) + @terms_code(term_count)
}

pub fn Adjustment.write(self, edit out: Writer) {
  claim out.written() == (old out).written() + @code()

  out.put(u64(Int(not @is_none())), 1)
  if @is_none() { return }
  out.put(u64(@coarseness), coarseness_bits)
  spec before = out.written()
  for i, term in @terms {
    invariant out.written() == before + @terms_code(i)

    numbers.write_signed(edit out, term)
  }
}

// The coarseness isn't written if there are no terms, and then it makes no difference.
pub spec fn Adjustment.is_like(self, other: Adjustment) -> Bool {
  @terms == other.terms and (@coarseness == other.coarseness or @is_none())
}

pub fn read(edit input: Reader) -> Adjustment {
  claim input.bytes == old input.bytes
  claim every sent: Adjustment {
    if has(input.bytes, old input.position, sent.code()) {
      succeeds and result.is_like(sent) and input.position == old input.position + sent.size()
    }
  }

  spec (bytes, start) = (input.bytes, input.position)
  prove every sent: Adjustment {
    if has(bytes, start, sent.code()) { sent.is_laid_out(bytes, start) }
  } by {
    code_is_laid_out(sent, bytes, start)
  }

  if input.unsigned(1) == 0 { return Adjustment {} }
  var adjustment = Adjustment { coarseness: input.unsigned(coarseness_bits) }
  for i in 0..term_count {
    invariant input.bytes == bytes
    invariant every sent: Adjustment {
      if has(bytes, start, sent.code()) {
        input.position == start + 6 + sent.terms_code(i).size
          and adjustment.coarseness == sent.coarseness
          and every done in 0..i { adjustment.terms[done] == sent.terms[done] }
      }
    }

    adjustment.terms[i] = numbers.read_signed(edit input)
  }

  adjustment
}

// The size of each term's step, as a power of two. A long cycle has gentler slopes, so its steps in
// time are larger.
inline fn step_bits(coarseness: Coarseness, count: Size) -> [Int; term_count] {
  in_time = min(coarseness + time_bits(count), 31)
  [coarseness, in_time, coarseness, in_time, offset_step_bits]
}

pub inline fn time_bits(count: Size) -> Int { (count / 32).bit_width() }

pub const offset_step_bits = 4

// `a` times a point plus `b` times its slope.
spec fn blended(replayed: [i32], i: Int, a: i32, b: i32) -> Int {
  opaque

  claim -(1 << 39) <= result < 1 << 39
  claim if a == 0 and b == 0 { result == 0 }

  if not 0 <= i < replayed.size - 2 { return 0 }
  ((Int(a) * Int(replayed[i + 1])) +% (Int(b) * Int(replayed[i + 2] -% replayed[i]))) >> factor_bits
}

// The terms, once they've been multiplied by their steps.
data Factors { gain: i32, shift: i32, swell: i32, stretch: i32, offset: i32 }

inline fn Adjustment.factors(self, count: Size) -> Factors {
  steps = step_bits(@coarseness, count)
  Factors {
    gain: @terms[0] <<% steps[0],
    shift: @terms[1] <<% steps[1],
    swell: @terms[2] <<% steps[2],
    stretch: @terms[3] <<% steps[3],
    offset: @terms[4] <<% steps[4],
  }
}

spec fn Factors.point_at(self, replayed: [i32], i: Int) -> i32 {
  opaque
  if not 0 <= i < replayed.size - 2 { return 0 }
  ramp = i32.wrap(i * ((2 << ramp_bits) / (replayed.size - 2)) - (1 << ramp_bits))
  changing = (Int(i32.wrap(blended(replayed, i, @swell, @stretch))) * Int(ramp)) >> ramp_bits
  replayed[i + 1] +% @offset +% i32.wrap(blended(replayed, i, @gain, @shift) + changing)
}

// What `apply` makes of a replayed shape.
pub spec fn Adjustment.applied(self, replayed: [i32], count: Size) -> [i32] {
  opaque

  claim result.size == count
  claim every i in 0..count { result[i] == @factors(count).point_at(replayed, i) }

  range_list(0, count).map(i => @factors(count).point_at(replayed, i))
}

// Replaces a replayed shape with the prediction for `count` samples.
// The shape has an extra point at each end, for the slopes, and room after those. Any prediction
// is lossless as long as both ends make the same one, so whatever overflows here wraps.
pub simd fn Adjustment.apply(self, edit replayed: [i32], count: Size) {
  require count > 0, count + rows.width + 2 <= replayed.size

  claim never panics
  claim terminates
  claim replayed.size == old replayed.size
  claim replayed[..count] == @applied((old replayed)[..count + 2], count)

  // Most cycles need only some of the terms, so those have quicker loops.
  factors = @factors(count)
  if (factors.gain | factors.shift | factors.swell | factors.stretch) == 0 {
    factors.apply_offset(edit replayed, count)
  } else if (factors.swell | factors.stretch) == 0 {
    factors.apply_steady(edit replayed, count)
  } else {
    factors.apply_all(edit replayed, count)
  }
}

// Whether the points before `done` have been replaced, and the later ones are as they were.
spec fn Factors.has_applied(self, now: [i32], before: [i32], count: Int, done: Int) -> Bool {
  now.size == before.size
    and 0 <= count <= now.size - 2
    and done >= 0
    and (every i in 0..min(done, count) { now[i] == @point_at(before[..count + 2], i) })
    and every i in done..now.size { now[i] == before[i] }
}

inline fn Factors.apply_offset(self, edit replayed: [i32], count: Size) {
  proved require 0 < count <= replayed.size - 2, @gain == 0, @shift == 0, @swell == 0, @stretch == 0

  claim replayed.size == old replayed.size
  claim every i in 0..count { replayed[i] == @point_at((old replayed)[..count + 2], i) }

  for at in 0..count by rows.width {
    invariant @has_applied(replayed, old replayed, count, at)

    points = rows.load(replayed, at + 1)
    row = rows.of(k => points[k] +% @offset)
    prove every i in at..min(at + rows.width, count) {
      row[i - at] == @point_at((old replayed)[..count + 2], i)
    } by {
      unfold @point_at((old replayed)[..count + 2], i)
    }

    rows.store(edit replayed, at, row)
  }
}

inline fn Factors.apply_steady(self, edit replayed: [i32], count: Size) {
  proved require 0 < count <= replayed.size - 2, @swell == 0, @stretch == 0

  claim replayed.size == old replayed.size
  claim every i in 0..count { replayed[i] == @point_at((old replayed)[..count + 2], i) }

  for at in 0..count by rows.width {
    invariant @has_applied(replayed, old replayed, count, at)

    row = @steady_row(replayed, at)
    prove every i in at..min(at + rows.width, count) {
      row[i - at] == @point_at((old replayed)[..count + 2], i)
    } by {
      unfold @point_at((old replayed)[..count + 2], i)
      blend_is_local(replayed, (old replayed)[..count + 2], i, @gain, @shift)
    }

    rows.store(edit replayed, at, row)
  }
}

inline fn Factors.steady_row(self, replayed: [i32], at: Size) -> [i32; rows.width] {
  claim at + rows.width + 2 <= replayed.size
  claim every k in 0..rows.width {
    result[k]
      == replayed[at + k + 1] +% @offset +% i32.wrap(blended(replayed, at + k, @gain, @shift))
  }

  (even, odd) = blend(replayed, at, @gain, @shift)
  (points, change) = (rows.load(replayed, at + 1), rows.woven(even, odd))
  rows.of(k => points[k] +% @offset +% change[k])
}

inline fn Factors.apply_all(self, edit replayed: [i32], count: Size) {
  proved require 0 < count <= replayed.size - 2

  claim replayed.size == old replayed.size
  claim every i in 0..count { replayed[i] == @point_at((old replayed)[..count + 2], i) }

  ramp_step = i32((2 << ramp_bits) / count)
  var ramp = rows.of(k => i32(k) *% ramp_step -% (1 << ramp_bits))
  for at in 0..count by rows.width {
    invariant @has_applied(replayed, old replayed, count, at)
    invariant every k in 0..rows.width { ramp[k] == (at + k) * ramp_step - (1 << ramp_bits) }

    row = @full_row(replayed, at, ramp)
    prove every i in at..min(at + rows.width, count) {
      row[i - at] == @point_at((old replayed)[..count + 2], i)
    } by {
      unfold @point_at((old replayed)[..count + 2], i)
      prove ramp[i - at] == i32.wrap(i * ((2 << ramp_bits) / count) - (1 << ramp_bits))
      blend_is_local(replayed, (old replayed)[..count + 2], i, @gain, @shift)
      blend_is_local(replayed, (old replayed)[..count + 2], i, @swell, @stretch)
    }

    rows.store(edit replayed, at, row)
    prove 0 <= at * ramp_step <= 2 << ramp_bits
    for k in 0..rows.width { ramp[k] = ramp[k] +% rows.width *% ramp_step }
  }
}

inline fn Factors.full_row(
  self,
  replayed: [i32],
  at: Size,
  ramp: [i32; rows.width],
) -> [i32; rows.width] {
  claim at + rows.width + 2 <= replayed.size
  claim every k in 0..rows.width {
    changing =
      (Int(i32.wrap(blended(replayed, at + k, @swell, @stretch))) * Int(ramp[k])) >> ramp_bits
    result[k]
      == replayed[at + k + 1]
        +% @offset
        +% i32.wrap(blended(replayed, at + k, @gain, @shift) + changing)
  }

  var (even, odd) = blend(replayed, at, @gain, @shift)
  (even_change, odd_change) = blend(replayed, at, @swell, @stretch)
  for k in 0..8 {
    even[k] += (Int(i32.wrap(even_change[k])) * Int(ramp[2 * k])) >> ramp_bits
  }

  for k in 0..8 {
    odd[k] += (Int(i32.wrap(odd_change[k])) * Int(ramp[2 * k + 1])) >> ramp_bits
  }

  (points, change) = (rows.load(replayed, at + 1), rows.woven(even, odd))
  rows.of(k => points[k] +% @offset +% change[k])
}

// Blends a row of points with their slopes, for the even lanes and for the odd ones.
inline fn blend(replayed: [i32], at: Size, a: i32, b: i32) -> ([Int; 8], [Int; 8]) {
  claim at + rows.width + 2 <= replayed.size
  claim every k in 0..8 {
    result.0[k] == blended(replayed, at + 2 * k, a, b)
      and result.1[k] == blended(replayed, at + 2 * k + 1, a, b)
  } by {
    unfold blended(replayed, at + 2 * k, a, b)
    unfold blended(replayed, at + 2 * k + 1, a, b)
  }

  window = replayed[at..at + rows.width + 2]
  (earlier, points, later) = (rows.load(window, 0), rows.load(window, 1), rows.load(window, 2))
  slopes = rows.of(k => later[k] -% earlier[k])
  var even = [0; 8], odd = [0; 8]
  for k in 0..8 {
    even[k] = ((Int(a) * Int(points[2 * k])) +% (Int(b) * Int(slopes[2 * k]))) >> factor_bits
  }

  for k in 0..8 {
    odd[k] = ((Int(a) * Int(later[2 * k])) +% (Int(b) * Int(slopes[2 * k + 1]))) >> factor_bits
  }

  (even, odd)
}
