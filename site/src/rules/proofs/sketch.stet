part of sketch

spec fn is_row_clear(ink: [List<Bool>], x: Int, y: Int, b: Int, clearance: Int) -> Bool {
  every a: Int {
    if is_wall(ink, a, b) { squared(a - x) + squared(b - y) >= clearance }
  }
}

// The wall that's nearest along row b is the nearest of that row's walls as the crow flies.
proof fn nearest_in_row(ink: [List<Bool>], x: Int, y: Int, b: Int, aside: Int) {
  require 0 <= x < longest_side and -longest_side <= b <= 2 * longest_side
  require if 0 <= b < ink.size { is_distance(ink[b], x, aside) } else { aside == 0 }
  claim is_row_clear(ink, x, y, b, squared(aside) + squared(b - y))
  claim aside == horizon or has_wall_at(ink, x, y, squared(aside) + squared(b - y))
}

proof fn far_rows_are_clear(ink: [List<Bool>], x: Int, y: Int, rows_away: Int, clearance: Int) {
  require rows_away >= 0 and squared(rows_away) >= clearance
  require every b in y - rows_away + 1..y + rows_away { is_row_clear(ink, x, y, b, clearance) }
  claim has_no_wall_within(ink, x, y, clearance)
}

pub proof fn has_clearance_on_paper(sketch: Sketch, spot: Int) {
  require 0 <= spot < sketch.size()

  spec (x, y) = (spot % sketch.width, spot / sketch.width)
  claim (sketch.clearance[spot] > 0) == not sketch.ink[y][x]

  prove is_wall(sketch.ink, x, y) == sketch.ink[y][x]
}

proof fn widens(before: Sketch, after: Sketch, spot: Int) {
  require before.width == after.width
    and before.height == after.height
    and 0 <= spot < before.size()
  require every y, row in after.ink {
    every x, is_ink in row { before.ink[y][x] or not is_ink }
  }

  claim after.clearance[spot] >= before.clearance[spot]

  // Any wall that's left was there before, so the nearest is no nearer.
  prove every x: Int {
    every y: Int {
      if is_wall(after.ink, x, y) { is_wall(before.ink, x, y) }
    }
  }
}

spec fn differ_only_in(before: [List<Bool>], after: [List<Bool>], bounds: Bounds) -> Bool {
  before.size == after.size and every y, row in after {
    row.size == before[y].size
      and every x, is_ink in row { is_ink == before[y][x] or bounds.has(x, y) }
  }
}

// A change that's beyond the horizon makes no difference.
proof fn keeps_its_clearance(
  before: [List<Bool>],
  after: [List<Bool>],
  changed: Bounds,
  x: Int,
  y: Int,
  clearance: Int,
) {
  require differ_only_in(before, after, changed)
  require is_clearance(before, x, y, clearance) and clearance <= horizon * horizon
  require not (changed.left - horizon <= x <= changed.right + horizon
    and changed.top - horizon <= y <= changed.bottom + horizon)
  claim is_clearance(after, x, y, clearance)

  prove every a: Int {
    every b: Int {
      is_wall(before, a, b) == is_wall(after, a, b)
        or squared(a - x) + squared(b - y) > horizon * horizon
    }
  }
}
