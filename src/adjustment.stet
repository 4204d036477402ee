// Small corrections that bring a replayed shape into line with the cycle that it predicts.
//
// The packer finds them by least squares, in floats. That's only a proposal: they're written to the
// file as integers, and both ends apply them in integers.
import ./bits { Malformed, Reader, Writer }
import ./numbers
import ./rows

// The terms, in order:
//   gain     a multiple of the shape, for a dip or a change of load
//   shift    a multiple of its slope, which moves it in time
//   swell    a gain that changes through the cycle, for flicker or a fading inrush
//   stretch  a shift that changes through the cycle, for a shape from another frequency
//   offset   a constant, in points
const term_count = 5

// Factors have this many bits after the point, and the ramp, which runs from -1 to 1, has that
// many.
const factor_bits = 24
const ramp_bits = 20

// Each term counts steps, which double with the coarseness. A noisy cycle can't use fine ones.
type Coarseness = Int where 0 <= it < 32
const coarseness_bits = 5

pub data Adjustment { terms: [i32; term_count] = [0; term_count], coarseness: Coarseness = 0 }

inline fn Adjustment.is_none(self) -> Bool {
  (@terms[0] | @terms[1] | @terms[2] | @terms[3] | @terms[4]) == 0
}

// How many bits `write` takes.
pub fn Adjustment.size(self) -> Int {
  if @is_none() {
    1
  } else {
    1 + coarseness_bits + @terms.sum(term => numbers.signed_size(term))
  }
}

pub fn Adjustment.write(self, edit out: Writer) {
  out.put(u64(Int(not @is_none())), 1)
  if @is_none() { return }
  out.put(u64(@coarseness), coarseness_bits)
  for term in @terms { numbers.write_signed(edit out, term) }
}

pub fn read(edit input: Reader) -> Adjustment {
  if input.unsigned(1) == 0 { return Adjustment {} }
  var adjustment = Adjustment { coarseness: input.unsigned(coarseness_bits) }
  for edit term in adjustment.terms { term = numbers.read_signed(edit input) }
  adjustment
}

// The size of each term's step, as a power of two. A long cycle has gentler slopes, so its steps in
// time are larger.
inline fn step_bits(coarseness: Coarseness, count: Size) -> [Int; term_count] {
  in_time = min(coarseness + (count / 32).bit_width(), 31)
  [coarseness, in_time, coarseness, in_time, offset_step_bits]
}

const offset_step_bits = 4

// Passes `use` each row of the prediction for `count` samples, with the number of its first.
// `replayed` has an extra point at each end, for the slopes, and room after those. Any prediction
// is lossless as long as both ends make the same one, so whatever overflows here wraps.
pub inline fn Adjustment.apply(
  self,
  replayed: [i32],
  count: Size,
  use: fn(Size, [i32; rows.width]),
) {
  require count > 0

  steps = step_bits(@coarseness, count)
  gain = @terms[0] <<% steps[0]
  shift = @terms[1] <<% steps[1]
  swell = @terms[2] <<% steps[2]
  stretch = @terms[3] <<% steps[3]
  offset = @terms[4] <<% steps[4]

  // Most cycles need only some of the terms, so those have quicker loops.
  if (gain | shift | swell | stretch) == 0 {
    for at in 0..count by rows.width {
      points = rows.load(replayed, at + 1)
      use(at, rows.of(k => points[k] +% offset))
    }
  } else if (swell | stretch) == 0 {
    for at in 0..count by rows.width {
      near = neighborhood(replayed, at)
      (even, odd) = near.blend(gain, shift)
      change = rows.woven(even, odd)
      use(at, rows.of(k => near.points[k] +% offset +% change[k]))
    }
  } else {
    ramp_step = i32((2 << ramp_bits) / count)
    var ramp = rows.of(k => i32(k) *% ramp_step -% (1 << ramp_bits))
    for at in 0..count by rows.width {
      near = neighborhood(replayed, at)
      var (even, odd) = near.blend(gain, shift)
      (even_change, odd_change) = near.blend(swell, stretch)
      for k in 0..8 {
        even[k] += (Int(i32.wrap(even_change[k])) * Int(ramp[2 * k])) >> ramp_bits
      }

      for k in 0..8 {
        odd[k] += (Int(i32.wrap(odd_change[k])) * Int(ramp[2 * k + 1])) >> ramp_bits
      }

      change = rows.woven(even, odd)
      use(at, rows.of(k => near.points[k] +% offset +% change[k]))
      for k in 0..rows.width { ramp[k] = ramp[k] +% rows.width *% ramp_step }
    }
  }
}

// A row of points, the point after each, and the slope at each.
data Neighborhood { points: [i32; rows.width], later: [i32; rows.width], slopes: [i32; rows.width] }

inline fn neighborhood(replayed: [i32], at: Size) -> Neighborhood {
  window = replayed[at..at + rows.width + 2]
  (earlier, later) = (rows.load(window, 0), rows.load(window, 2))
  Neighborhood { points: rows.load(window, 1), later, slopes: rows.of(k => later[k] -% earlier[k]) }
}

// `a` times each point plus `b` times its slope, for the even lanes and for the odd ones.
inline fn Neighborhood.blend(self, a: i32, b: i32) -> ([Int; 8], [Int; 8]) {
  var even = [0; 8], odd = [0; 8]
  for k in 0..8 {
    even[k] = ((Int(a) * Int(@points[2 * k])) +% (Int(b) * Int(@slopes[2 * k]))) >> factor_bits
  }

  for k in 0..8 {
    odd[k] = ((Int(a) * Int(@later[2 * k])) +% (Int(b) * Int(@slopes[2 * k + 1]))) >> factor_bits
  }

  (even, odd)
}

// The sums of the products of each pair of terms, with the error that they're to explain as a last
// term. Only the upper triangle is filled.
type Products = [[F64; term_count + 1]; term_count + 1]

// Proposes the adjustment that best turns `replayed` into `actual`, whose points are whole
// multiples of `unit`.
pub fn fit(replayed: [i32], actual: [i32], unit: Int) -> Adjustment {
  require replayed.size == actual.size + 2, actual.size > 0

  products = sum_products(replayed, actual)
  (factors, unexplained) = solve(products)
  noise = max(unexplained / F64(actual.size), F64(unit * unit) / 12.0)

  // With this step, rounding a term adds about one sample's worth of noise to the whole cycle.
  gain_step = (12.0 * noise / (products[0][0] + 1.0)).sqrt() * F64(1 << factor_bits)
  coarseness = gain_step.to_int_clamped(1, 1 << (factor_bits - 2)).bit_width() - 1

  var adjustment = Adjustment { coarseness }
  for term, bits in step_bits(coarseness, actual.size) {
    // A term that explains only a few samples' worth of noise saves less than it takes to write.
    if factors[term] * factors[term] * products[term][term] < 6.0 * noise { continue }
    one = if term == term_count - 1 { 1.0 } else { F64(1 << factor_bits) }
    steps = (factors[term] * one / F64(1 << bits)).round()
    adjustment.terms[term] = i32(steps.to_int_clamped(i32.min_value(), i32.max_value()))
  }

  adjustment
}

const lanes = 4

// The last few samples, which don't fill a vector, are left out of the fit.
simd fn sum_products(replayed: [i32], actual: [i32]) -> Products {
  require replayed.size == actual.size + 2

  ramp_step = 2.0 / F64(actual.size)
  var sums = [[0.0; lanes]; 21], ramp = [0.0; lanes]
  for k in 0..lanes { ramp[k] = F64(k) * ramp_step - 1.0 }
  for row in 0..actual.size / lanes {
    at = row * lanes
    var values = [[1.0; lanes]; term_count + 1]
    for k in 0..lanes {
      values[0][k] = F64(replayed[at + k + 1])
      values[1][k] = F64(replayed[at + k + 2] -% replayed[at + k])
      values[2][k] = values[0][k] * ramp[k]
      values[3][k] = values[1][k] * ramp[k]
      values[5][k] = F64(actual[at + k] -% replayed[at + k + 1])
      ramp[k] += F64(lanes) * ramp_step
    }

    for a in 0..term_count + 1 {
      for b in 0..term_count + 1 {
        if b > a { continue }
        for k in 0..lanes {
          sums[a * (a + 1) / 2 + b][k] =
            values[a][k].mul_add(values[b][k], sums[a * (a + 1) / 2 + b][k])
        }
      }
    }
  }

  var products: Products = [[0.0; term_count + 1]; term_count + 1]
  for a in 0..term_count + 1 {
    for b in 0..term_count + 1 {
      if b > a { continue }
      pair = sums[a * (a + 1) / 2 + b]
      products[b][a] = (pair[0] + pair[1]) + (pair[2] + pair[3])
    }
  }

  products
}

// Solves the normal equations by elimination, and also returns the squared error that's left. A
// term that says nothing beyond the earlier ones, as in an outage, is left at zero.
fn solve(products: Products) -> ([F64; term_count], F64) {
  var rows = products, inverses = [0.0; term_count]
  for pivot in 0..term_count {
    if rows[pivot][pivot] <= 1e-6 * products[pivot][pivot] { continue }
    inverses[pivot] = 1.0 / rows[pivot][pivot]
    for a in pivot + 1..term_count + 1 {
      share = rows[pivot][a] * inverses[pivot]
      for b in a..term_count + 1 { rows[a][b] -= share * rows[pivot][b] }
    }
  }

  var factors = [0.0; term_count]
  for term in reverse 0..term_count {
    var rest = rows[term][term_count]
    for later in term + 1..term_count { rest -= rows[term][later] * factors[later] }
    factors[term] = rest * inverses[term]
  }

  (factors, rows[term_count][term_count])
}
