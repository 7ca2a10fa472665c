part of nearby

spec fn is_near_in_row(sketch: Sketch, is_marked: [Bool], column: Int, y: Int) -> Bool {
  any a in column - reach..=column + reach { is_marked_at(sketch, is_marked, a, y) }
}

// Of the rows above `y`, the last with a mark near this column reaches down to `bottom`.
spec fn is_bottom(sketch: Sketch, is_marked: [Bool], column: Int, y: Int, bottom: Int) -> Bool {
  -1 <= bottom < y + reach
    and (bottom == -1 or is_near_in_row(sketch, is_marked, column, bottom - reach))
    and every b in 0..y {
      b + reach <= bottom or not is_near_in_row(sketch, is_marked, column, b)
    }
}

// The same for the marks to the left of `x` in one row.
spec fn is_right(sketch: Sketch, is_marked: [Bool], x: Int, y: Int, right: Int) -> Bool {
  -1 <= right < x + reach
    and (right == -1 or is_marked_at(sketch, is_marked, right - reach, y))
    and every a in 0..x {
      a + reach <= right or not is_marked_at(sketch, is_marked, a, y)
    }
}
