part of sketch

spec fn is_row_clear(ink: [List<Bool>], x: Int, y: Int, b: Int, clearance: Int) -> Bool {
  every a: Int {
    if is_wall(ink, a, b) { squared(a - x) + squared(b - y) >= clearance }
  }
}

proof fn farther_is_larger(near: Int, far: Int) {
  require 0 <= near and (far >= near or far <= -near)
  claim squared(far) >= squared(near)
}

// The wall that's nearest along row b is the nearest of that row's walls as the crow flies.
proof fn nearest_in_row(ink: [List<Bool>], x: Int, y: Int, b: Int, aside: Int) {
  require 0 <= x < longest_side and -longest_side <= b <= 2 * longest_side
  require if 0 <= b < ink.size { is_distance(ink[b], x, aside) } else { aside == 0 }
  claim is_row_clear(ink, x, y, b, squared(aside) + squared(b - y))
  claim aside == horizon or has_wall_at(ink, x, y, squared(aside) + squared(b - y))

  prove every a: Int {
    if is_wall(ink, a, b) { squared(a - x) >= squared(aside) }
  } by {
    farther_is_larger(aside, a - x)
  }

  prove aside == horizon or is_wall(ink, x - aside, b) or is_wall(ink, x + aside, b)
}

proof fn far_rows_are_clear(ink: [List<Bool>], x: Int, y: Int, rows_away: Int, clearance: Int) {
  require rows_away >= 0 and squared(rows_away) >= clearance
  require every b in y - rows_away + 1..y + rows_away { is_row_clear(ink, x, y, b, clearance) }
  claim has_no_wall_within(ink, x, y, clearance)

  prove every b: Int { is_row_clear(ink, x, y, b, clearance) } by {
    if b <= y - rows_away or b >= y + rows_away { farther_is_larger(rows_away, b - y) }
  }
}
