// Lays fences over a picture and its grid. While the rooms are found, each spot that a fence runs
// over is solid ink. That's on copies, and the tracing then gives back the paper that was covered.
import ./fence { Fence }
import ./hatching { reach }
import ./lines { walls_off_lines }
import ./patches { grown }
import ./point { Point }
import ./scaling { under_middle, under_middles }
import ./scan { Scan }
import ./sketch { Side, Sketch }
import ./walking { Direction, step }
import ./walls { find_walls }

pub type Fencing {
  // Whether a fence runs over each spot. It's empty if there are no fences.
  pub readonly is_fence: List<Bool> = [],
  // The picture's paper in those spots, and the part of it that's not on a stroke itself.
  pub readonly covered: List<Int> = [],
  pub readonly verges: List<Int> = [],
  // The spots at which the fences start and stop.
  ends: List<Int> = [],
}

pub fn no_fences() -> Fencing { Fencing {} }

// `width` and `height` are the grid's.
pub fn Fencing.new(fences: [Fence], scan: Scan, width: Side, height: Side) -> Fencing {
  if fences.is_empty() { return no_fences() }
  (columns, rows) = (under_middles(scan.width, width), under_middles(scan.height, height))
  var is_fence = List.filled(width * height, false), strokes = Set<Int>(), ends = List<Int>()
  for fence in fences {
    pixels = fence.pixels(scale_of(scan, width, height))
    for i, (x, y) in pixels {
      if not (0 <= x < scan.width and 0 <= y < scan.height) { continue }
      spot = rows[y] * width + columns[x]
      is_fence[spot] = true
      strokes.add(y * scan.width + x)
      if i == 0 or i == pixels.size - 1 { ends.push(spot) }
    }
  }

  covered = paper_in(is_fence, scan, width, height)
  Fencing { is_fence, verges: covered.filter(pixel => not strokes.has(pixel)), covered, ends }
}

// How many of the picture's pixels there are to a spot, across and down.
pub fn scale_of(scan: Scan, width: Side, height: Side) -> Point {
  Point { x: F64(scan.width) / F64(width), y: F64(scan.height) / F64(height) }
}

fn paper_in(is_marked: [Bool], scan: Scan, width: Side, height: Side) -> List<Int> {
  columns = under_middles(scan.width, width)
  marked_in_row = List.filled_by(height, row => under_marks(is_marked, row * width, columns))
  var pixels = List<Int>()
  for y, row in under_middles(scan.height, height) {
    for x in marked_in_row[row] {
      if not scan.is_ink_at(x, y) { pixels.push(y * scan.width + x) }
    }
  }

  pixels
}

// The picture's columns that are in a marked spot, in the row of the grid that begins at `start`.
fn under_marks(is_marked: [Bool], start: Int, columns: [i32]) -> List<Int> {
  var found = List<Int>()
  for x, column in columns {
    if is_marked[start + column] { found.push(x) }
  }

  found
}

// The picture that the rooms are found on.
pub fn Fencing.over(self, take scan: Scan) -> Scan { scan.inked(@covered) }

// `bold` is the picture scaled to the grid, and neither it nor `scan` has the fences yet.
pub fn Fencing.walls(self, take bold: Scan, take scan: Scan) -> List<List<Bool>> {
  var spots = List<Int>()
  for spot, is_fence in @is_fence {
    if is_fence { spots.push(spot) }
  }

  width = bold.width
  var walls = find_walls(bold.inked(spots), @over(scan))

  // A very short fence may have been taken for dust.
  for spot in spots { walls[spot / width][spot % width] = true }

  walls
}

// The spots that no patch may have, if there are any fences. A patch takes in the inside of its
// outline, and would get round a fence that stops there, so the cut goes on through that ink.
pub fn Fencing.cuts(self, sketch: Sketch, has_sealed: [Bool], is_open: [Bool]) -> List<Bool> {
  var is_cut = @is_fence
  if @ends.is_empty() { return is_cut }
  is_close = grown(sketch, has_sealed)
  is_outside = List.filled_by(sketch.size(), spot => is_open[spot] or not is_close[spot])
  for end in @ends {
    ways = [0, 1, 2, 3].filter_map(toward => way_out(sketch, has_sealed, is_outside, end, toward))
    for spot in ways.min_by(way => way.size) else [] { is_cut[spot] = true }
  }

  is_cut
}

// The ink between a fence's end and the outside of a patch, if there's nothing else that way.
fn way_out(
  sketch: Sketch,
  has_sealed: [Bool],
  is_outside: [Bool],
  end: Int,
  direction: Direction,
) -> List<Int>? {
  var way = List<Int>(), spot = end
  while way.size <= 2 * reach {
    next = step(sketch, spot, direction)
    if has_sealed[next] { return none }
    if next == spot or is_outside[next] { return way }
    way.push(next)
    spot = next
  }

  none
}
