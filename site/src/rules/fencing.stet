// Lays fences over a picture and its grid. While the rooms are found, each spot that a fence runs
// over is solid ink. That's on copies, and the tracing then gives back the paper that was covered.
import ./fence { Fence }
import ./lines { walls_off_lines }
import ./nearby { grown, reach }
import ./scaling { under_middle, under_middles }
import ./scan { Scan }
import ./sketch { Side, Sketch }
import ./walking { Direction, step }
import ./walls { find_walls }

pub type Fencing {
  // Whether a fence runs over each spot, if there are any fences.
  is_fence: List<Bool>? = none,
  // The picture's paper in those spots, and the part of it that's not on a stroke itself.
  pub readonly covered: List<Int> = [],
  pub readonly verges: List<Int> = [],
  // The spots at which the fences start and stop.
  ends: List<Int> = [],
}

pub fn no_fences() -> Fencing { Fencing {} }

// The spots that the fences run over, in the form that the claims below take.
pub spec fn Fencing.marks(self) -> [Bool] { @is_fence else [] }

// `width` and `height` are the grid's.
pub fn Fencing.new(fences: [Fence], scan: Scan, width: Side, height: Side) -> Fencing {
  claim every fence in fences {
    if fence.pixels(scan.pixels_per_spot(width, height)) returns pixels {
      are_marked(result.marks(), scan, width, height, pixels)
    }
  }

  claim lists_paper(result.covered, result.marks(), scan, width, height, scan.height)
  claim if fences.is_empty() { identical(result, no_fences()) }

  if fences.is_empty() { return no_fences() }
  (columns, rows) = (under_middles(scan.width, width), under_middles(scan.height, height))
  var is_fence = List.filled(width * height, false), strokes = Set<Int>(), ends = List<Int>()
  for fence in fences {
    pixels = fence.pixels(scan.pixels_per_spot(width, height))
    for i, (x, y) in pixels {
      invariant are_marked(is_fence, scan, width, height, pixels[..i])

      if not (0 <= x < scan.width and 0 <= y < scan.height) { continue }
      spot = rows[y] * width + columns[x]
      is_fence[spot] = true
      strokes.add(y * scan.width + x)
      if i == 0 or i == pixels.size - 1 { ends.push(spot) }
    }
  }

  covered = paper_in(is_fence, scan, width, height)
  Fencing { is_fence, verges: covered.filter(pixel => not strokes.has(pixel)), covered, ends }
}

// The pixel is on the page, and in a marked spot.
pub spec fn is_under_mark(
  is_marked: [Bool],
  scan: Scan,
  width: Int,
  height: Int,
  x: Int,
  y: Int,
) -> Bool {
  spot = under_middle(y, scan.height, height) * width + under_middle(x, scan.width, width)
  scan.has_pixel(x, y) and is_marked.get(spot) == true
}

pub spec fn are_marked(
  is_marked: [Bool],
  scan: Scan,
  width: Int,
  height: Int,
  pixels: [(Int, Int)],
) -> Bool {
  every pixel in pixels {
    is_under_mark(is_marked, scan, width, height, pixel.0, pixel.1)
      or not scan.has_pixel(pixel.0, pixel.1)
  }
}

// The list has all the paper in marked spots, in the rows above `end`.
pub spec fn lists_paper(
  pixels: [Int],
  is_marked: [Bool],
  scan: Scan,
  width: Int,
  height: Int,
  end: Int,
) -> Bool {
  every y in 0..end {
    every x in 0..scan.width {
      if is_under_mark(is_marked, scan, width, height, x, y) {
        scan.has_ink(x, y) or pixels.has(y * scan.width + x)
      }
    }
  }
}

fn paper_in(is_marked: [Bool], scan: Scan, width: Side, height: Side) -> List<Int> {
  claim lists_paper(result, is_marked, scan, width, height, scan.height)

  columns = under_middles(scan.width, width)
  marked_in_row = List.filled_by(height, row => under_marks(is_marked, row * width, columns))
  var pixels = List<Int>()
  for y, row in under_middles(scan.height, height) {
    for done, x in marked_in_row[row] {
      invariant lists_paper(pixels, is_marked, scan, width, height, y)
      invariant every a in marked_in_row[row][..done] {
        scan.has_ink(a, y) or pixels.has(y * scan.width + a)
      }

      if not scan.is_ink_at(x, y) { pixels.push(y * scan.width + x) }
    }
  }

  pixels
}

// The picture's columns that are in a marked spot, in the row of the grid that begins at `start`.
fn under_marks(is_marked: [Bool], start: Int, columns: [i32]) -> List<Int> {
  claim every x, column in columns { result.has(x) or is_marked.get(start + column) != true }

  var found = List<Int>()
  for x, column in columns {
    if is_marked[start + column] { found.push(x) }
  }

  found
}

// The picture that the rooms are found on.
pub fn Fencing.over(self, take scan: Scan) -> Scan { scan.inked(@covered) }

// `bold` is the picture scaled to the grid, and neither it nor `scan` has the fences yet.
pub fn Fencing.walls(self, take bold: Scan, take scan: Scan) -> List<List<Bool>> {
  claim result.size == old bold.height and every row in result { row.size == old bold.width }
  claim if @over(old scan) returns fenced {
    walls_off_lines(result, fenced, old bold.width, old bold.height)
  }

  // A fence is never dust.
  claim every y, row in result {
    every x, is_wall in row { is_wall or @marks().get(y * row.size + x) != true }
  }

  is_fence = @is_fence else return find_walls(bold, @over(scan))
  var spots = List<Int>()
  for spot, is_marked in is_fence {
    invariant every passed in 0..spot { spots.has(passed) or not is_fence[passed] }

    if is_marked { spots.push(spot) }
  }

  width = bold.width
  var walls = find_walls(bold.inked(spots), @over(scan))

  // A very short fence may have been taken for dust.
  spec found = walls
  for done, spot in spots {
    invariant walls.size == found.size and every y, row in walls {
      row.size == width
        and every x, is_wall in row { is_wall == (found[y][x] or spots[..done].has(y * width + x)) }
    }

    walls[spot / width][spot % width] = true
  }

  walls
}

// The spots that no patch may have, if there are any fences. A patch takes in the inside of its
// outline, and would get round a fence that stops there, so the cut goes on through that ink.
pub fn Fencing.cuts(self, sketch: Sketch, has_sealed: [Bool], is_open: [Bool]) -> List<Bool>? {
  require has_sealed.size == sketch.size()
  claim every spot, is_fence in @marks() { result?.get(spot) == true or not is_fence }
  claim if identical(self, no_fences()) { result is none }

  var is_cut = try @is_fence
  if @ends.is_empty() { return is_cut }
  is_close = grown(sketch, has_sealed)
  is_outside = List.filled_by(sketch.size(), spot => is_open[spot] or not is_close[spot])
  for end in @ends {
    ways = [0, 1, 2, 3].filter_map(toward => way_out(sketch, has_sealed, is_outside, end, toward))
    for spot in ways.min_by(way => way.size) else [] { is_cut[spot] = true }
  }

  is_cut
}

// The ink between a fence's end and the outside of a patch, if there's nothing else that way.
fn way_out(
  sketch: Sketch,
  has_sealed: [Bool],
  is_outside: [Bool],
  end: Int,
  direction: Direction,
) -> List<Int>? {
  var way = List<Int>(), spot = end
  while way.size <= 2 * reach {
    next = step(sketch, spot, direction)
    if has_sealed[next] { return none }
    if next == spot or is_outside[next] { return way }
    way.push(next)
    spot = next
  }

  none
}
