// Small corrections that bring a replayed shape into line with the cycle that it predicts.
//
// The packer finds them in fit.stet. They're written to the file as integers, and both ends apply
// them in integers.
import cursor/low_bits { number_at }
import ./bits { Malformed, Reader, Writer, field, has }
import ./numbers
import ./rows

part proofs/adjustment

// The terms, in order:
//   gain     a multiple of the shape, for a dip or a change of load
//   shift    a multiple of its slope, which moves it in time
//   swell    a gain that changes through the cycle, for flicker or a fading inrush
//   stretch  a shift that changes through the cycle, for a shape from another frequency
//   offset   a constant, in points
pub const term_count = 5

// Factors have this many bits after the point, and the ramp, which runs from -1 to 1, has that
// many.
pub const factor_bits = 24
const ramp_bits = 20

// Each term counts steps, which double with the coarseness. A noisy cycle can't use fine ones.
type Coarseness = Int where 0 <= it < 32
const coarseness_bits = 5

pub data Adjustment { terms: [i32; term_count] = [0; term_count], coarseness: Coarseness = 0 }

inline fn Adjustment.is_none(self) -> Bool {
  (@terms[0] | @terms[1] | @terms[2] | @terms[3] | @terms[4]) == 0
}

// How many bits `write` takes.
pub inline fn Adjustment.size(self) -> Int {
  var size = 1 + coarseness_bits
  for term in 0..term_count { size += numbers.signed_size(@terms[term]) }
  if @is_none() { 1 } else { size }
}

// The bits of the first `count` terms.
spec fn Adjustment.terms_code(self, count: Int) -> [Int] {
  require 0 <= count <= term_count

  if count == 0 {
    []
  } else {
    @terms_code(count - 1) + numbers.code(numbers.zigzag(@terms[count - 1]))
  }
}

pub spec fn Adjustment.code(self) -> [Int] {
  opaque

  claim result.size == @size() by { unfold @terms_code(term_count) 6 }

  if @is_none() { return field(0, 1) }
  field(1, 1) + field(u64(@coarseness), coarseness_bits) + @terms_code(term_count)
}

pub fn Adjustment.write(self, edit out: Writer) {
  claim out.written() == (old out).written() + @code()

  out.put(u64(Int(not @is_none())), 1)
  if @is_none() { return }
  out.put(u64(@coarseness), coarseness_bits)
  spec before = out.written()
  for i, term in @terms {
    invariant out.written() == before + @terms_code(i)

    numbers.write_signed(edit out, term)
  }
}

// The coarseness isn't written if there are no terms, and then it makes no difference.
pub spec fn Adjustment.is_like(self, other: Adjustment) -> Bool {
  @terms == other.terms and (@coarseness == other.coarseness or @is_none())
}

pub fn read(edit input: Reader) -> Adjustment {
  claim input.bytes == old input.bytes
  claim every sent: Adjustment {
    if has(input.bytes, old input.position, sent.code()) {
      succeeds and result.is_like(sent) and input.position == old input.position + sent.size()
    }
  }

  spec (bytes, start) = (input.bytes, input.position)
  prove every sent: Adjustment {
    if has(bytes, start, sent.code()) { sent.is_laid_out(bytes, start) }
  } by {
    code_is_laid_out(sent, bytes, start)
  }

  if input.unsigned(1) == 0 { return Adjustment {} }
  var adjustment = Adjustment { coarseness: input.unsigned(coarseness_bits) }
  for i in 0..term_count {
    invariant input.bytes == bytes
    invariant every sent: Adjustment {
      if has(bytes, start, sent.code()) {
        input.position == start + 6 + sent.terms_code(i).size
          and adjustment.coarseness == sent.coarseness
          and every done in 0..i { adjustment.terms[done] == sent.terms[done] }
      }
    }

    adjustment.terms[i] = numbers.read_signed(edit input)
  }

  adjustment
}

// The size of each term's step, as a power of two. A long cycle has gentler slopes, so its steps in
// time are larger.
inline fn step_bits(coarseness: Coarseness, count: Size) -> [Int; term_count] {
  in_time = min(coarseness + time_bits(count), 31)
  [coarseness, in_time, coarseness, in_time, offset_step_bits]
}

pub inline fn time_bits(count: Size) -> Int { (count / 32).bit_width() }

pub const offset_step_bits = 4

// Replaces a replayed shape with the prediction for `count` samples.
// The shape has an extra point at each end, for the slopes, and room after those. Any prediction
// is lossless as long as both ends make the same one, so whatever overflows here wraps.
pub simd fn Adjustment.apply(self, edit replayed: [i32], count: Size) {
  require count > 0

  steps = step_bits(@coarseness, count)
  gain = @terms[0] <<% steps[0]
  shift = @terms[1] <<% steps[1]
  swell = @terms[2] <<% steps[2]
  stretch = @terms[3] <<% steps[3]
  offset = @terms[4] <<% steps[4]

  // Most cycles need only some of the terms, so those have quicker loops.
  if (gain | shift | swell | stretch) == 0 {
    for at in 0..count by rows.width {
      points = rows.load(replayed, at + 1)
      rows.store(edit replayed, at, rows.of(k => points[k] +% offset))
    }
  } else if (swell | stretch) == 0 {
    for at in 0..count by rows.width {
      near = neighborhood(replayed, at)
      (even, odd) = near.blend(gain, shift)
      change = rows.woven(even, odd)
      rows.store(edit replayed, at, rows.of(k => near.points[k] +% offset +% change[k]))
    }
  } else {
    ramp_step = i32((2 << ramp_bits) / count)
    var ramp = rows.of(k => i32(k) *% ramp_step -% (1 << ramp_bits))
    for at in 0..count by rows.width {
      near = neighborhood(replayed, at)
      var (even, odd) = near.blend(gain, shift)
      (even_change, odd_change) = near.blend(swell, stretch)
      for k in 0..8 {
        even[k] += (Int(i32.wrap(even_change[k])) * Int(ramp[2 * k])) >> ramp_bits
      }

      for k in 0..8 {
        odd[k] += (Int(i32.wrap(odd_change[k])) * Int(ramp[2 * k + 1])) >> ramp_bits
      }

      change = rows.woven(even, odd)
      rows.store(edit replayed, at, rows.of(k => near.points[k] +% offset +% change[k]))
      for k in 0..rows.width { ramp[k] = ramp[k] +% rows.width *% ramp_step }
    }
  }
}

// A row of points, the point after each, and the slope at each.
data Neighborhood { points: [i32; rows.width], later: [i32; rows.width], slopes: [i32; rows.width] }

inline fn neighborhood(replayed: [i32], at: Size) -> Neighborhood {
  window = replayed[at..at + rows.width + 2]
  (earlier, later) = (rows.load(window, 0), rows.load(window, 2))
  Neighborhood { points: rows.load(window, 1), later, slopes: rows.of(k => later[k] -% earlier[k]) }
}

// `a` times each point plus `b` times its slope, for the even lanes and for the odd ones.
inline fn Neighborhood.blend(self, a: i32, b: i32) -> ([Int; 8], [Int; 8]) {
  var even = [0; 8], odd = [0; 8]
  for k in 0..8 {
    even[k] = ((Int(a) * Int(@points[2 * k])) +% (Int(b) * Int(@slopes[2 * k]))) >> factor_bits
  }

  for k in 0..8 {
    odd[k] = ((Int(a) * Int(@later[2 * k])) +% (Int(b) * Int(@slopes[2 * k + 1]))) >> factor_bits
  }

  (even, odd)
}
