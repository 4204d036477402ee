// Rows of 16 numbers, which the compiler keeps in vector registers.
//
// The hot loops work on whole rows, with no second loop for the last few items. So their lists have
// room after the items that count, and what's left in that room means nothing.

pub const width = 16

pub type Lane = Int where 0 <= it < width

// The size of a list that has room for a whole row at any of `count` items, or just after them.
pub inline fn room_for(count: Size) -> Size { count + 2 * width }

pub inline fn of<T: Plain>(item: fn(Lane) -> T) -> [T; width] {
  var row = [item(0); width]
  for k in 0..width { row[k] = item(k) }
  row
}

pub inline fn load<T: Plain>(items: [T], at: Size) -> [T; width] {
  claim at + width <= items.size
  claim every k in 0..width { identical(result[k], items[at + k]) }

  window = items[at..at + width]
  of(k => window[k])
}

pub inline fn store<T: Plain>(edit items: [T], at: Size, row: [T; width]) {
  claim at + width <= items.size
  claim every i in 0..items.size {
    identical(items[i], if at <= i < at + width { row[i - at] } else { (old items)[i] })
  }

  edit window = items[at..at + width]
  for k in 0..width { window[k] = row[k] }
}

// The two rows end to end.
pub inline fn joined<T: Plain>(first: [T; width], second: [T; width]) -> [T; 2 * width] {
  var both = [first[0]; 2 * width]
  for k in 0..width { both[k] = first[k] }
  for k in 0..width { both[width + k] = second[k] }
  both
}

// Adds up each two items that are side by side: the first row's, and then the second's.
inline fn add_pairs<T: Plain>(
  first: [T; width],
  second: [T; width],
  add: fn(T, T) -> T,
) -> [T; width] {
  both = joined(first, second)
  of(k => add(both[2 * k], both[2 * k + 1]))
}

// The sum of each of four rows.
pub inline fn totals_of_4<T: Plain>(row: fn(Int) -> [T; width], add: fn(T, T) -> T) -> [T; 4] {
  quarters = add_pairs(add_pairs(row(0), row(1), add), add_pairs(row(2), row(3), add), add)
  halves = add_pairs(quarters, quarters, add)
  var totals = [halves[0]; 4]
  for k in 0..4 { totals[k] = add(halves[2 * k], halves[2 * k + 1]) }
  totals
}

// Leaves two partial sums for each of eight rows.
inline fn half_totals<T: Plain>(row: fn(Int) -> [T; width], add: fn(T, T) -> T) -> [T; width] {
  first = add_pairs(add_pairs(row(0), row(1), add), add_pairs(row(2), row(3), add), add)
  second = add_pairs(add_pairs(row(4), row(5), add), add_pairs(row(6), row(7), add), add)
  add_pairs(first, second, add)
}

// The sum of each of eight rows, in much less time than adding them up one by one.
pub inline fn totals_of_8<T: Plain>(row: fn(Int) -> [T; width], add: fn(T, T) -> T) -> [T; 8] {
  halves = half_totals(row, add)
  var totals = [halves[0]; 8]
  for k in 0..8 { totals[k] = add(halves[2 * k], halves[2 * k + 1]) }
  totals
}

pub inline fn totals_of_16<T: Plain>(row: fn(Int) -> [T; width], add: fn(T, T) -> T) -> [T; width] {
  add_pairs(half_totals(row, add), half_totals(r => row(8 + r), add), add)
}

// Swaps rows and lanes, by dealing the items out to two piles four times.
pub inline fn transposed<T: Plain>(square: [[T; width]; width]) -> [[T; width]; width] {
  dealt(dealt(dealt(dealt(square))))
}

inline fn dealt<T: Plain>(square: [[T; width]; width]) -> [[T; width]; width] {
  var piles = copy square
  for r in 0..width / 2 {
    both = joined(square[2 * r], square[2 * r + 1])
    for pile in 0..2 { piles[pile * width / 2 + r] = of(k => both[2 * k + pile]) }
  }

  piles
}

// Each lane gets the item `distance` before it, and the first ones get the last of `earlier`.
pub inline fn delayed<T: Plain>(
  earlier: [T; width],
  row: [T; width],
  distance: Lane,
) -> [T; width] {
  claim every k in 0..width {
    identical(
      result[k],
      if k < distance { earlier[width + k - distance] } else { row[k - distance] },
    )
  }

  both = joined(earlier, row)
  of(k => both[width + k - distance])
}

// Products of 32-bit numbers need 64 bits, so they're worked out for the even lanes and the odd
// lanes apart. This keeps the low 32 bits of each, and puts the lanes back in order.
pub inline fn woven(even: [Int; width / 2], odd: [Int; width / 2]) -> [i32; width] {
  claim every k in 0..width / 2 {
    result[2 * k] == i32.wrap(even[k]) and result[2 * k + 1] == i32.wrap(odd[k])
  }

  var row = [i32(0); width]
  for k in 0..width / 2 {
    row[2 * k] = i32.wrap(even[k])
    row[2 * k + 1] = i32.wrap(odd[k])
  }

  row
}

// The row that starts at item `at`, with zeros for items from `count` on.
pub inline fn before_end<T: Plain>(row: [T; width], at: Size, count: Size, zero: T) -> [T; width] {
  left = i32.wrap(count - at)
  of(k => if i32(k) < left { row[k] } else { zero })
}

// Each lane's sum with all the lanes before it.
pub inline fn running_sums(row: [i32; width]) -> [i32; width] {
  claim result[0] == row[0]
  claim every k in 1..width { result[k] == result[k - 1] +% row[k] } by { cases k }

  add_earlier(add_earlier(add_earlier(add_earlier(row, 1), 2), 4), 8)
}

inline fn add_earlier(row: [i32; width], distance: Lane) -> [i32; width] {
  earlier = delayed([i32(0); width], row, distance)
  of(k => row[k] +% earlier[k])
}
