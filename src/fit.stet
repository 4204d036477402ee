// Finds, for several sources at once, the adjustment that best turns each into the actual cycle.
//
// It's a least-squares fit in floats, so it's only a proposal, and only the packer runs it. The
// terms change slowly, so they're fitted to a cycle's outline, which is its sum over each of 16
// segments. That averages the noise about as well as fitting every sample would. Each source then
// has a lane of its own, and they're all solved together.
import ./adjustment { Adjustment, factor_bits, offset_step_bits, term_count }
import ./cycle
import ./rows { Lane }

const segments = rows.width

type Coarseness = i32 where 0 <= it < 32
type Floats = [F32; rows.width]

// All that depends only on how many samples a cycle has. Lanes are segments here.
type Segments {
  count: Size,
  starts: [u16; segments + 1],
  sizes: [i32; segments],
  // The ramp at each one's middle, and how much its rise within one matters to two of the terms.
  ramps: Floats,
  swell_rises: Floats,
  stretch_rises: Floats,
}

simd fn Segments.new(count: Size) -> Segments {
  require 0 < count <= cycle.longest

  // A few samples beyond a row for each segment aren't worth a second row.
  span = if count / segments == rows.width { segments * rows.width } else { count }
  var starts = [u16(0); segments + 1]
  for j in 0..=segments { starts[j] = u16(j * span / segments) }

  sizes = rows.of(j => i32(starts[j + 1]) - i32(starts[j]))
  squares = rows.of(j => F32(sizes[j]) * F32(sizes[j]))
  step = 2.0 / F32(count)
  Segments {
    count,
    starts,
    sizes,
    ramps: rows.of(j => (F32(starts[j]) + (F32(sizes[j]) - 1.0) / 2.0) * step - 1.0),
    swell_rises: rows.of(j => step * (squares[j] - 1.0) / 24.0),
    stretch_rises: rows.of(j => step * (squares[j] - 1.0) / (squares[j] + 2.0)),
  }
}

// Sums `row`, which gives a number for each of the samples from the one that it's passed.
inline fn Segments.outline(self, row: fn(Size) -> [i32; rows.width]) -> Floats {
  if @starts[segments] <= segments * rows.width {
    return rows.totals_of_16(j => floats(row(@starts[j]), @sizes[j]), (a, b) => a + b)
  }

  var partial = [[F32(0); rows.width]; segments]
  for j in 0..segments {
    for at in Int(@starts[j])..Int(@starts[j + 1]) by rows.width {
      more = floats(row(at), i32(@starts[j + 1] - at))
      for k in 0..rows.width { partial[j][k] += more[k] }
    }
  }

  rows.totals_of_16(j => partial[j], (a, b) => a + b)
}

// The row's first `count` numbers, and then zeros.
inline fn floats(row: [i32; rows.width], count: i32) -> Floats {
  rows.of(k => F32(if i32(k) < count { row[k] } else { 0 }))
}

pub type Fitter {
  cut: Segments = Segments.new(1),
  // The outline of the actual cycle, and for each source the outline of its error.
  actual: Floats = [0.0; segments],
  errors: [Floats; rows.width] = [[0.0; segments]; rows.width],
  // Each source's value at each edge of a segment. The sum of its slopes is the rise between two.
  edges: [[i32; rows.width]; segments + 1] = [[0; rows.width]; segments + 1],
  // The answers.
  terms: [[i32; rows.width]; term_count] = [[0; rows.width]; term_count],
  coarseness: [Coarseness; rows.width] = [0; rows.width],
  // How many bits each adjustment takes.
  pub readonly sizes: [i32; rows.width] = [0; rows.width],
}

pub fn Fitter.new() -> Fitter { Fitter {} }

// Starts on a cycle of `count` points, which have room after them.
pub simd fn Fitter.start(edit self, actual: [i32], count: Size) {
  if count != @cut.count { @cut = Segments.new(count) }
  @actual = @cut.outline(at => rows.load(actual, at))
}

// Takes in a source. `replayed` has an extra point at each end, and room after those.
pub simd fn Fitter.add(edit self, lane: Lane, replayed: [i32], actual: [i32]) {
  @errors[lane] = @cut.outline(at => {
    (points, guesses) = (rows.load(actual, at), rows.load(replayed, at + 1))
    rows.of(k => points[k] -% guesses[k])
  })

  for j in 0..=segments {
    at = Int(@cut.starts[j])
    @edges[j][lane] = i32((Int(replayed[at]) + Int(replayed[at + 1])) >> 1)
  }
}

// The sums of the products of each pair of terms, with the error that they're to explain as a last
// term. `pair` says where each is.
type Products = [Floats; (term_count + 1) * (term_count + 2) / 2]

inline fn pair(earlier: Int, later: Int) -> Int { later * (later + 1) / 2 + earlier }

inline fn Fitter.products(self) -> Products {
  errors = rows.transposed(@errors)
  var sums: Products = [[0.0; rows.width]; 21]
  for j in 0..segments {
    (size, ramp) = (F32(@cut.sizes[j]), @cut.ramps[j])
    (start, end) = (rows.of(k => F32(@edges[j][k])), rows.of(k => F32(@edges[j + 1][k])))
    point = rows.of(k => @actual[j] - errors[j][k])
    slope = rows.of(k => 2.0 * (end[k] - start[k]))
    bend = rows.of(k => size.mul_add(start[k] + end[k], -2.0 * point[k]))
    values = [
      point,
      slope,
      rows.of(k => ramp.mul_add(point[k], @cut.swell_rises[j] * slope[k])),
      rows.of(k => ramp.mul_add(slope[k], @cut.stretch_rises[j] * bend[k])),
      [size; rows.width],
      errors[j],
    ]

    for b in 0..=term_count {
      for a in 0..=term_count {
        if a > b { continue }
        for k in 0..rows.width {
          sums[pair(a, b)][k] = values[a][k].mul_add(values[b][k], sums[pair(a, b)][k])
        }
      }
    }
  }

  sums
}

// What's below this share of a sum may be only the rounding of the floats.
const rounding = 1e-5

// Solves the normal equations by elimination, and also returns the squared error that's left. A
// term that says nothing beyond the earlier ones, as in an outage, is left at zero.
inline fn solve(products: Products) -> ([Floats; term_count], Floats) {
  var left = copy products, inverses = [[F32(0); rows.width]; term_count]
  for pivot in 0..term_count {
    (now, first) = (left[pair(pivot, pivot)], products[pair(pivot, pivot)])
    inverses[pivot] = rows.of(k => if now[k] > rounding * first[k] { 1.0 / now[k] } else { 0.0 })
    for a in 0..=term_count {
      if a <= pivot { continue }
      share = rows.of(k => -left[pair(pivot, a)][k] * inverses[pivot][k])
      for b in 0..=term_count {
        if b < a { continue }
        left[pair(a, b)] =
          rows.of(k => share[k].mul_add(left[pair(pivot, b)][k], left[pair(a, b)][k]))
      }
    }
  }

  var factors = [[F32(0); rows.width]; term_count]
  for back in 0..term_count {
    term = term_count - 1 - back
    var rest = left[pair(term, term_count)]
    for later in 0..term_count {
      if later <= term { continue }
      rest = rows.of(k => rest[k] - left[pair(term, later)][k] * factors[later][k])
    }

    factors[term] = rows.of(k => rest[k] * inverses[term][k])
  }

  last = pair(term_count, term_count)
  (factors, rows.of(k => left[last][k] - rounding * products[last][k]))
}

// Fits every source that has been added. The actual points are whole multiples of `unit`.
pub simd fn Fitter.fit(edit self, unit: Int) {
  claim @has_sizes()

  products = @products()
  (factors, unexplained) = solve(products)

  // This is the noise in a segment's sum.
  per_freedom = 1.0 / F32(max(min(@cut.count, segments) - term_count, 1))
  least = F32(unit * unit) / 12.0 * F32(max(@cut.count / segments, 1))
  noise = rows.of(k => max(unexplained[k] * per_freedom, least))

  // With this step, rounding a term adds about one sample's worth of noise to the whole cycle.
  coarseness = rows.of(k => {
    step = (12.0 * noise[k] / (products[0][k] + 1.0)).sqrt() * F32(1 << factor_bits)
    i32(31 - u32(step.to_int_clamped(1, 1 << (factor_bits - 2))).leading_zeros())
  })

  for k in 0..rows.width { @coarseness[k] = coarseness[k] }
  longer = i32(adjustment.time_bits(@cut.count))
  per_gain = rows.of(k => power_of_two(factor_bits -% coarseness[k]))
  per_time = rows.of(k => power_of_two(factor_bits -% min(coarseness[k] +% longer, 31)))
  per_step = [per_gain, per_time, per_gain, per_time, [power_of_two(-offset_step_bits); rows.width]]
  for term in 0..term_count {
    @terms[term] = rows.of(k => {
      // A term that explains only a few samples' worth of noise saves less than it takes to write.
      factor = factors[term][k]
      is_slight = factor * factor * products[pair(term, term)][k] < 6.0 * noise[k]
      steps = if is_slight { 0.0 } else { factor * per_step[term][k] }
      i32(steps.round().to_int_clamped(-(1 << 30), 1 << 30))
    })
  }

  @count_sizes()
}

pub spec fn Fitter.has_sizes(self) -> Bool {
  every lane in 0..rows.width { @sizes[lane] == @adjustment(lane).size() }
}

inline fn Fitter.count_sizes(edit self) {
  claim @has_sizes()

  terms = @terms
  @sizes = rows.of(k => {
    i32(
      Adjustment { terms: [terms[0][k], terms[1][k], terms[2][k], terms[3][k], terms[4][k]] }.size()
    )
  })
}

inline fn power_of_two(exponent: i32) -> F32 { F32.from_bits(u32.wrap(127 +% exponent) <<% 23) }

pub inline fn Fitter.adjustment(self, lane: Lane) -> Adjustment {
  var terms = [i32(0); term_count]
  for term in 0..term_count { terms[term] = @terms[term][lane] }
  Adjustment { terms, coarseness: @coarseness[lane] }
}
