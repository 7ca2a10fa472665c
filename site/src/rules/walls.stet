// Puts a picture's lines on the dog's grid, and leaves its dust off.
import ./scaling { under_middles }
import ./scan { Bounds, Scan }
import ./sketch { Side }

// A speck with no other ink within this many spots is no part of a dotted line.
const lone_reach = 5

// `bold` is the picture scaled to the grid, and `scan` is at least as large.
pub fn find_walls(take bold: Scan, take scan: Scan) -> List<List<Bool>> {
  spot_side = max(scan.width, scan.height).ceil_div(max(bold.width, bold.height))
  dust = if spot_side > 1 { scan.specks(spot_side, spot_side.ceil_div(2)) } else { [] }
  (columns, rows) = (under_middles(scan.width, bold.width), under_middles(scan.height, bold.height))
  for speck in dust {
    if scan.speck_at(speck.left, speck.top, spot_side, lone_reach * spot_side) is none { continue }
    bold.rub_out(Bounds {
      left: columns[speck.left],
      top: rows[speck.top],
      right: columns[speck.right],
      bottom: rows[speck.bottom],
    })
  }

  for speck in dust { scan.rub_out(speck) }
  with_fine_lines(bold.rows(), scan, bold.width, bold.height)
}

// `bold` is the ink that still shows once the picture is scaled to the grid. The result has that,
// and a wall wherever a step from the middle of one spot to the next would cross the scan's ink.
// The fringe of a bold line is in the way of no such step, so it doesn't narrow a gap.
pub fn with_fine_lines(
  bold: List<List<Bool>>,
  scan: Scan,
  width: Side,
  height: Side,
) -> List<List<Bool>> {
  require bold.size == height and bold.all(row => row.size == width)
  claim has_all_of(result, bold)
  claim every y in 0..height {
    every x in 0..width {
      is_reached_over_paper(
        result,
        scan,
        under_middles(width, scan.width),
        under_middles(height, scan.height),
        x,
        y,
      )
    }
  }

  (columns, rows) = (under_middles(width, scan.width), under_middles(height, scan.height))
  var walls = bold
  for y in 0..height {
    for x in 0..width {
      invariant has_all_of(walls, bold)
      invariant every b in 0..y {
        every a in 0..width { is_reached_over_paper(walls, scan, columns, rows, a, b) }
      }

      invariant every a in 0..x { is_reached_over_paper(walls, scan, columns, rows, a, y) }

      if bold[y][x] { continue }
      if x > 0
          and not bold[y][x - 1]
          and scan.first_ink_across(rows[y], columns[x - 1], columns[x]) is some(at) {
        walls[y][nearer(columns, x, at)] = true
      }

      if y > 0
          and not bold[y - 1][x]
          and scan.first_ink_down(columns[x], rows[y - 1], rows[y]) is some(at) {
        walls[nearer(rows, y, at)][x] = true
      }
    }
  }

  walls
}

// This index or the one before, whichever has its middle nearer to the pixel.
fn nearer(middles: [i32], index: Int, pixel: Int) -> Int {
  if 2 * pixel < middles[index - 1] + middles[index] { index - 1 } else { index }
}

spec fn has_all_of(walls: [List<Bool>], bold: [List<Bool>]) -> Bool {
  walls.size == bold.size and every y in 0..bold.size {
    walls[y].size == bold[y].size and every x in 0..bold[y].size {
      if bold[y][x] { walls[y][x] }
    }
  }
}

// A step to this spot from the left, or from above, is either walled off or crosses no ink.
spec fn is_reached_over_paper(
  walls: [List<Bool>],
  scan: Scan,
  columns: [i32],
  rows: [i32],
  x: Int,
  y: Int,
) -> Bool {
  require walls.size == rows.size and walls.all(row => row.size == columns.size)
  require 0 <= x < columns.size and 0 <= y < rows.size

  walls[y][x]
    or ((x == 0
        or walls[y][x - 1]
        or every a in columns[x - 1]..=columns[x] { not scan.has_ink(a, rows[y]) })
      and (y == 0
        or walls[y - 1][x]
        or every b in rows[y - 1]..=rows[y] { not scan.has_ink(columns[x], b) }))
}
