import ./scan { Bounds }
import ./stick { Stick, clearance_for, longest_stick }

part proofs/sketch

// Ink that's farther away than this can't be in the way of any stick, so it isn't looked for.
const horizon = longest_stick / 2 + 1

pub const longest_side = 2000

pub type Side = Int where 1 <= it <= longest_side

// A line drawing, and how much elbow room each of its pixels has. Nothing can edit one.
// Pixels are numbered row by row from the top left, and such a number is called a spot.
pub type Sketch {
  pub readonly width: Side,
  pub readonly height: Side,
  pub readonly ink: List<List<Bool>>,
  pub readonly clearance: List<u16>,
}
  claim @ink.size == @height and every row in @ink { row.size == @width }
  claim @clearance.size == @width * @height
  claim every clearance in @clearance { clearance <= horizon * horizon }
  claim every spot in 0..@clearance.size {
    is_clearance(@ink, spot % @width, spot / @width, @clearance[spot])
  }

pub fn Sketch.new(width: Side, height: Side, take ink: List<List<Bool>>) -> Sketch {
  require ink.size == height and ink.all(row => row.size == width)
  claim result.ink == ink and result.width == width and result.height == height

  across = ink.map(row => distances_along(row))
  clearance = List.filled_by(width * height, spot => {
    clearance_at(ink, across, spot % width, spot / width)
  })

  Sketch { width, height, ink, clearance }
}

// The same as a new sketch with this ink, and far quicker if little of that has changed.
pub fn Sketch.redrawn(self, take ink: List<List<Bool>>) -> Sketch {
  require ink.size == @height and ink.all(row => row.size == @width)
  claim result.ink == ink and result.width == @width and result.height == @height

  changed = differences(@ink, ink)
  across = ink.map(row => distances_along(row))
  clearance = List.filled_by(@size(), spot => {
    (x, y) = (spot % @width, spot / @width)
    if changed.left - horizon <= x <= changed.right + horizon
        and changed.top - horizon <= y <= changed.bottom + horizon {
      return clearance_at(ink, across, x, y)
    }

    proof keeps_its_clearance(@ink, ink, changed, x, y, @clearance[spot])
    @clearance[spot]
  })

  Sketch { width: @width, height: @height, ink, clearance }
}

fn differences(before: [List<Bool>], after: [List<Bool>]) -> Bounds {
  proved require before.size == after.size and every y, row in after { row.size == before[y].size }
  claim differ_only_in(before, after, result)

  var found = Bounds { left: longest_side, top: longest_side, right: -1, bottom: -1 }
  for y, row in after {
    for x, is_ink in row {
      if is_ink == before[y][x] { continue }
      found = Bounds {
        left: min(found.left, x),
        top: min(found.top, y),
        right: max(found.right, x),
        bottom: max(found.bottom, y),
      }
    }
  }

  found
}

// A copy that has paper at the marked spots.
pub fn Sketch.rubbed_out(self, is_marked: [Bool]) -> Sketch {
  claim result.width == @width and result.height == @height
  claim every spot in 0..@size() {
    (result.clearance[spot] > 0) == (@clearance[spot] > 0 or is_marked.get(spot) == true)
      and result.clearance[spot] >= @clearance[spot]
  }

  ink = List.filled_by(@height, y => {
    List.filled_by(@width, x => @ink[y][x] and not is_marked[y * @width + x])
  })

  // Most of the time would go on the spots that are far from any ink, and they still are.
  across = ink.map(row => distances_along(row))
  clearance = List.filled_by(@size(), spot => {
    if @clearance[spot] == horizon * horizon { return @clearance[spot] }
    clearance_at(ink, across, spot % @width, spot / @width)
  })

  floor = Sketch { width: @width, height: @height, ink, clearance }
  prove every spot in 0..@size() {
    (floor.clearance[spot] > 0) == (@clearance[spot] > 0 or is_marked.get(spot) == true)
      and floor.clearance[spot] >= @clearance[spot]
  } by {
    // Taking ink away narrows nothing.
    widens(self, floor, spot)
    has_clearance_on_paper(self, spot)
    has_clearance_on_paper(floor, spot)
  }

  floor
}

pub fn Sketch.size(self) -> Size { @clearance.size }

pub fn Sketch.is_paper(self, spot: Int) -> Bool {
  claim result == not @ink[spot / @width][spot % @width]

  clearance = @clearance[spot]
  proof has_clearance_on_paper(self, spot)
  clearance > 0
}

pub fn Sketch.squared_distance(self, from: Int, to: Int) -> Int {
  across = from % @width - to % @width
  down = from / @width - to / @width
  across * across + down * down
}

// Whether the stick can turn all the way round on this spot without touching a line.
pub fn Sketch.fits(self, stick: Stick, spot: Int) -> Bool {
  require 0 <= spot < @size()
  claim result == every x: Int {
    every y: Int {
      if is_wall(@ink, x, y) {
        4 * (squared(x - spot % @width) + squared(y - spot / @width)) > stick * stick
      }
    }
  }

  @clearance[spot] >= clearance_for(stick)
}

spec fn squared(n: Int) -> Int { n * n }

// The edge of the page is a wall too, so a line that stops just short of it leaves only a gap.
spec fn is_wall_in(row: [Bool], x: Int) -> Bool { x < 0 or x >= row.size or row[x] }

spec fn is_wall(ink: [List<Bool>], x: Int, y: Int) -> Bool {
  y < 0 or y >= ink.size or is_wall_in(ink[y], x)
}

// No wall is nearer than this, and one is just this near, unless it's beyond the horizon.
spec fn is_clearance(ink: [List<Bool>], x: Int, y: Int, clearance: Int) -> Bool {
  has_no_wall_within(ink, x, y, clearance)
    and (clearance == horizon * horizon or has_wall_at(ink, x, y, clearance))
}

spec fn has_no_wall_within(ink: [List<Bool>], x: Int, y: Int, clearance: Int) -> Bool {
  every a: Int {
    every b: Int {
      if is_wall(ink, a, b) { squared(a - x) + squared(b - y) >= clearance }
    }
  }
}

spec fn has_wall_at(ink: [List<Bool>], x: Int, y: Int, clearance: Int) -> Bool {
  any a: Int {
    any b: Int {
      is_wall(ink, a, b) and squared(a - x) + squared(b - y) == clearance
    }
  }
}

spec fn is_distance(row: [Bool], x: Int, distance: Int) -> Bool {
  0 <= distance <= horizon
    and (every a in x - distance + 1..x + distance { not is_wall_in(row, a) })
    and (distance == horizon or is_wall_in(row, x - distance) or is_wall_in(row, x + distance))
}

// How far each pixel is from the nearest wall in its own row.
fn distances_along(row: [Bool]) -> List<u8> {
  claim result.size == row.size
  claim every x in 0..row.size { is_distance(row, x, result[x]) }

  var distances = List<u8>(), wall_before = -1, wall_after = -1
  for x in 0..row.size {
    invariant wall_before < x and is_wall_in(row, wall_before)
    invariant every a in wall_before + 1..x { not is_wall_in(row, a) }
    invariant every a in x..wall_after { not is_wall_in(row, a) }

    while wall_after < x or (wall_after < row.size and not row[wall_after]) { wall_after += 1 }

    if row[x] { wall_before = x }
    distances.push(u8(min(min(x - wall_before, wall_after - x), horizon)))
  }

  distances
}

// Looks at the rows above and below, until they're too far away to hold a nearer wall.
fn clearance_at(ink: [List<Bool>], across: [List<u8>], x: Int, y: Int) -> u16 {
  proved require across.size == ink.size <= longest_side and 0 <= y < ink.size and x < longest_side
  proved require every b in 0..ink.size {
    0 <= x < across[b].size and is_distance(ink[b], x, across[b][x])
  }

  claim is_clearance(ink, x, y, result) and result <= horizon * horizon

  var nearest = horizon * horizon, rows_away = 0
  while rows_away * rows_away < nearest {
    // The rows that have been looked at have no wall nearer than `nearest`, and have one that near.
    invariant every b in y - rows_away + 1..y + rows_away { is_row_clear(ink, x, y, b, nearest) }
    invariant nearest == horizon * horizon or has_wall_at(ink, x, y, nearest)

    above: Int = if y - rows_away < 0 { 0 } else { across[y - rows_away][x] }
    below: Int = if y + rows_away >= across.size { 0 } else { across[y + rows_away][x] }
    proof nearest_in_row(ink, x, y, y - rows_away, above)
    proof nearest_in_row(ink, x, y, y + rows_away, below)
    aside = min(above, below)
    nearest = min(nearest, aside * aside + rows_away * rows_away)
    rows_away += 1
  }

  // The rows that haven't been looked at are too far away to matter.
  proof far_rows_are_clear(ink, x, y, rows_away, nearest)
  u16(nearest)
}
