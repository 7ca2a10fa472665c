// Lays fences over a picture and its grid. While the rooms are found, each spot that a fence runs
// over is solid ink. That's on copies, and the tracing then gives back the paper that was covered.
import ./fence { Fence }
import ./lines { walls_off_lines }
import ./point { Point }
import ./scaling { under_middle, under_middles }
import ./scan { Scan }
import ./sketch { Side }
import ./walls { find_walls }

pub type Fencing {
  // Whether a fence runs over each spot. It's empty if there are no fences.
  pub readonly is_fence: List<Bool> = [],
  // The picture's paper in those spots, and the pixels that the strokes themselves run over.
  pub readonly covered: List<Int> = [],
  pub readonly strokes: Set<Int> = Set(),
}

pub fn no_fences() -> Fencing { Fencing {} }

// `width` and `height` are the grid's.
pub fn Fencing.new(fences: [Fence], scan: Scan, width: Side, height: Side) -> Fencing {
  if fences.is_empty() { return no_fences() }
  (columns, rows) = (under_middles(scan.width, width), under_middles(scan.height, height))
  var is_fence = List.filled(width * height, false), strokes = Set<Int>()
  for fence in fences {
    for (x, y) in fence.pixels(scale_of(scan, width, height)) {
      if not (0 <= x < scan.width and 0 <= y < scan.height) { continue }
      is_fence[rows[y] * width + columns[x]] = true
      strokes.add(y * scan.width + x)
    }
  }

  Fencing { covered: paper_in(is_fence, scan, width, height), is_fence, strokes }
}

// How many of the picture's pixels there are to a spot, across and down.
pub fn scale_of(scan: Scan, width: Side, height: Side) -> Point {
  Point { x: F64(scan.width) / F64(width), y: F64(scan.height) / F64(height) }
}

fn paper_in(is_marked: [Bool], scan: Scan, width: Side, height: Side) -> List<Int> {
  var pixels = List<Int>()
  columns = under_middles(scan.width, width)
  for y, row in under_middles(scan.height, height) {
    marks = is_marked[row * width..][..width]
    if not marks.has(true) { continue }
    for x, column in columns {
      if marks[column] and not scan.is_ink_at(x, y) { pixels.push(y * scan.width + x) }
    }
  }

  pixels
}

// The picture that the rooms are found on.
pub fn Fencing.over(self, take scan: Scan) -> Scan { scan.inked(@covered) }

// `bold` is the picture scaled to the grid, and neither it nor `scan` has the fences yet.
pub fn Fencing.walls(self, take bold: Scan, take scan: Scan) -> List<List<Bool>> {
  var spots = List<Int>()
  for spot, is_fence in @is_fence {
    if is_fence { spots.push(spot) }
  }

  width = bold.width
  var walls = find_walls(bold.inked(spots), @over(scan))

  // A very short fence may have been taken for dust.
  for spot in spots { walls[spot / width][spot % width] = true }

  walls
}
