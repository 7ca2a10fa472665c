// What it means for a picture's ink to be a line, and for the grid to have all its lines. Nothing
// here runs: walls.stet is proved to follow it.
import ./scaling { under_middle }
import ./scan { Bounds, Scan }

// How many of the scan's pixels there are across a spot, rounded up.
pub spec fn side_of_spot(scan: Scan, width: Int, height: Int) -> Int {
  max(scan.width, scan.height).ceil_div(max(max(width, height), 1))
}

// Dust fits in a spot, and has no other ink within half of one.
pub spec fn is_dust(scan: Scan, side: Int, speck: Bounds) -> Bool {
  side > 1 and scan.is_speck(speck, side, side.ceil_div(2))
}

// Any other ink is part of a line.
pub spec fn is_line(scan: Scan, side: Int, x: Int, y: Int) -> Bool {
  scan.has_ink(x, y)
    and every speck: Bounds { not (speck.has(x, y) and is_dust(scan, side, speck)) }
}

// The harm: dust never takes part of a stroke that's too long for a spot, however fine it is.
pub proof fn stroke_is_a_line(scan: Scan, side: Int, stroke: [(Int, Int)], first: Int, last: Int) {
  require is_stroke(scan, stroke) and 0 <= first < stroke.size and 0 <= last < stroke.size
  require stroke[last].0 - stroke[first].0 >= side or stroke[last].1 - stroke[first].1 >= side
  claim every pixel in stroke { is_line(scan, side, pixel.0, pixel.1) }

  prove every speck: Bounds {
    every pixel in stroke {
      not (speck.has(pixel.0, pixel.1) and is_dust(scan, side, speck))
    }
  } by {
    prove every i in 0..stroke.size {
      if is_dust(scan, side, speck) {
        speck.has(stroke[i].0, stroke[i].1) == speck.has(stroke[0].0, stroke[0].1)
      }
    }
  }
}

// Each pixel is ink, and touches the last, if only at a corner.
pub spec fn is_stroke(scan: Scan, stroke: [(Int, Int)]) -> Bool {
  every i, pixel in stroke {
    before = stroke[max(i - 1, 0)]
    scan.has_pixel(pixel.0, pixel.1)
      and scan.has_ink(pixel.0, pixel.1)
      and (pixel.0 - before.0).abs() <= 1
      and (pixel.1 - before.1).abs() <= 1
  }
}

// No step between two spots of paper crosses a line, from the middle of one to that of the other.
pub spec fn walls_off_lines(walls: [List<Bool>], scan: Scan, width: Int, height: Int) -> Bool {
  side = side_of_spot(scan, width, height)
  walls.size == height and (every row in walls { row.size == width }) and every y in 0..height {
    every x in 0..width {
      (column, row) = (under_middle(x, width, scan.width), under_middle(y, height, scan.height))
      walls[y][x]
        or ((x == 0
            or walls[y][x - 1]
            or every a in under_middle(x - 1, width, scan.width)..=column {
              not is_line(scan, side, a, row)
            })
          and (y == 0
            or walls[y - 1][x]
            or every b in under_middle(y - 1, height, scan.height)..=row {
              not is_line(scan, side, column, b)
            }))
    }
  }
}
