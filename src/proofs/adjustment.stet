part of adjustment

spec fn Adjustment.has_terms(self, bytes: [u8], start: Int, count: Int) -> Bool {
  require 0 <= count <= term_count

  every i in 0..count {
    has(bytes, start + @terms_code(i).size, numbers.code(numbers.zigzag(@terms[i])))
  }
}

// Where each of an adjustment's fields is.
spec fn Adjustment.is_laid_out(self, bytes: [u8], start: Int) -> Bool {
  start + @size() <= 8 * bytes.size
    and number_at(bytes, start, 1) == Int(not @is_none())
    and (@is_none()
      or (number_at(bytes, start + 1, 5) == @coarseness
        and @size() == 6 + @terms_code(term_count).size
        and @has_terms(bytes, start + 6, term_count)))
}

proof fn terms_are_laid_out(sent: Adjustment, bytes: [u8], start: Int, count: Int) {
  require 0 <= count <= term_count, has(bytes, start, sent.terms_code(count))

  claim sent.has_terms(bytes, start, count)

  if count > 0 { terms_are_laid_out(sent, bytes, start, count - 1) }
}

proof fn code_is_laid_out(sent: Adjustment, bytes: [u8], start: Int) {
  require has(bytes, start, sent.code())

  claim sent.is_laid_out(bytes, start)

  unfold sent.code()
  if sent.is_none() {} else {
    coarseness = field(u64(sent.coarseness), 5)
    bits.has_both(bytes, start, field(1, 1) + coarseness, sent.terms_code(term_count))
    bits.has_both(bytes, start, field(1, 1), coarseness)
    bits.field_is_number(bytes, start + 1, u64(sent.coarseness), 5)
    terms_are_laid_out(sent, bytes, start + 6, term_count)
  }
}

proof fn blend_is_local(points: [i32], others: [i32], i: Int, a: i32, b: i32) {
  require 0 <= i < min(points.size, others.size) - 2
  require points[i] == others[i], points[i + 1] == others[i + 1], points[i + 2] == others[i + 2]

  claim blended(points, i, a, b) == blended(others, i, a, b)
}

pub proof fn like_ones_apply_alike(
  one: Adjustment,
  other: Adjustment,
  replayed: [i32],
  count: Size,
) {
  require one.is_like(other)

  claim one.applied(replayed, count) == other.applied(replayed, count)

  prove one.factors(count) == other.factors(count)
}
