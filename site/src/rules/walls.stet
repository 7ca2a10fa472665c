// Puts a picture's lines on the dog's grid, and leaves its dust off.
import ./lines { is_dust, is_line, side_of_spot, walls_off_lines }
import ./scaling { under_middle, under_middles }
import ./scan { Bounds, Scan }
import ./sketch { Side }

part proofs/walls

// A speck with no other ink within this many spots is no part of a dotted line.
const lone_reach = 5

// `bold` is the picture scaled to the grid, and `scan` is at least as large.
pub fn find_walls(take bold: Scan, take scan: Scan) -> List<List<Bool>> {
  spec width = old bold.width
  spec height = old bold.height
  claim result.size == height and every row in result { row.size == width }
  claim walls_off_lines(result, old scan, width, height)

  // What shows on the grid stays there, unless it's a lone speck.
  claim every y, row in result {
    every x, is_wall in row {
      is_wall or not (old bold).has_ink(x, y) or has_lone_speck(old scan, width, height, x, y)
    }
  }

  // Nothing else is a wall, unless a step from it would cross ink.
  claim every y, row in result {
    every x, is_wall in row {
      not is_wall or (old bold).has_ink(x, y) or is_beside_ink(old scan, width, height, x, y)
    }
  }

  spot_side = max(scan.width, scan.height).ceil_div(max(bold.width, bold.height))
  prove spot_side == side_of_spot(scan, width, height)
  dust = if spot_side > 1 { scan.specks(spot_side, spot_side.ceil_div(2)) } else { [] }
  (columns, rows) = (under_middles(scan.width, bold.width), under_middles(scan.height, bold.height))
  for speck in dust {
    invariant lacks_only_specks(bold, old bold, scan)

    if scan.speck_at(speck.left, speck.top, spot_side, lone_reach * spot_side) is none { continue }
    bold.rub_out(Bounds {
      left: columns[speck.left],
      top: rows[speck.top],
      right: columns[speck.right],
      bottom: rows[speck.bottom],
    })
  }

  for speck in dust {
    invariant lacks_only_dust(scan, old scan, spot_side)

    scan.rub_out(speck)
  }

  with_fine_lines(bold.rows(), scan, bold.width, bold.height)
}

// The spot has part of a speck of dust, and there's no other ink within `lone_reach` of that.
spec fn has_lone_speck(scan: Scan, width: Int, height: Int, x: Int, y: Int) -> Bool {
  side = side_of_spot(scan, width, height)
  any speck: Bounds {
    is_dust(scan, side, speck)
      and under_middle(speck.left, scan.width, width)
        <= x
        <= under_middle(speck.right, scan.width, width)
      and under_middle(speck.top, scan.height, height)
        <= y
        <= under_middle(speck.bottom, scan.height, height)
      and any lone: Bounds {
        lone.has(speck.left, speck.top) and scan.is_speck(lone, side, lone_reach * side)
      }
  }
}

// There's ink in line with the spot's middle, and no nearer to the middle of another.
spec fn is_beside_ink(scan: Scan, width: Int, height: Int, x: Int, y: Int) -> Bool {
  (column, row) = (under_middle(x, width, scan.width), under_middle(y, height, scan.height))
  (any a in 0..scan.width { scan.has_ink(a, row) and is_nearest(a, x, width, scan.width) })
    or any b in 0..scan.height {
      scan.has_ink(column, b) and is_nearest(b, y, height, scan.height)
    }
}

spec fn is_nearest(pixel: Int, spot: Int, spots: Int, pixels: Int) -> Bool {
  middle = under_middle(spot, spots, pixels)
  (spot > 0 and under_middle(spot - 1, spots, pixels) + middle <= 2 * pixel <= 2 * middle)
    or (spot < spots - 1
      and 2 * middle <= 2 * pixel < middle + under_middle(spot + 1, spots, pixels))
}

// `bold` is the ink that still shows once the picture is scaled to the grid. The result has that,
// and a wall wherever a step from the middle of one spot to the next would cross the scan's ink.
// The fringe of a bold line is in the way of no such step, so it doesn't narrow a gap.
pub fn with_fine_lines(
  bold: List<List<Bool>>,
  scan: Scan,
  width: Side,
  height: Side,
) -> List<List<Bool>> {
  require bold.size == height and bold.all(row => row.size == width)
  claim has_all_of(result, bold) and adds_only_ink(result, bold, scan, width, height)
  claim every y in 0..height {
    every x in 0..width {
      is_reached_over_paper(
        result,
        scan,
        under_middles(width, scan.width),
        under_middles(height, scan.height),
        x,
        y,
      )
    }
  }

  (columns, rows) = (under_middles(width, scan.width), under_middles(height, scan.height))
  var walls = bold
  for y in 0..height {
    for x in 0..width {
      invariant has_all_of(walls, bold) and adds_only_ink(walls, bold, scan, width, height)
      invariant every b in 0..y {
        every a in 0..width { is_reached_over_paper(walls, scan, columns, rows, a, b) }
      }

      invariant every a in 0..x { is_reached_over_paper(walls, scan, columns, rows, a, y) }

      if bold[y][x] { continue }
      if x > 0
          and not bold[y][x - 1]
          and scan.first_ink_across(rows[y], columns[x - 1], columns[x]) is some(at) {
        walls[y][nearer(columns, x, at)] = true
      }

      if y > 0
          and not bold[y - 1][x]
          and scan.first_ink_down(columns[x], rows[y - 1], rows[y]) is some(at) {
        walls[nearer(rows, y, at)][x] = true
      }
    }
  }

  walls
}

// This index or the one before, whichever has its middle nearer to the pixel.
fn nearer(middles: [i32], index: Int, pixel: Int) -> Int {
  if 2 * pixel < middles[index - 1] + middles[index] { index - 1 } else { index }
}

spec fn has_all_of(walls: [List<Bool>], bold: [List<Bool>]) -> Bool {
  walls.size == bold.size and every y in 0..bold.size {
    walls[y].size == bold[y].size and every x in 0..bold[y].size {
      if bold[y][x] { walls[y][x] }
    }
  }
}

spec fn adds_only_ink(
  walls: [List<Bool>],
  bold: [List<Bool>],
  scan: Scan,
  width: Int,
  height: Int,
) -> Bool {
  require has_all_of(walls, bold)

  every y, row in walls {
    every x, is_wall in row {
      not is_wall or bold[y][x] or is_beside_ink(scan, width, height, x, y)
    }
  }
}

// A step to this spot from the left, or from above, is either walled off or crosses no ink.
spec fn is_reached_over_paper(
  walls: [List<Bool>],
  scan: Scan,
  columns: [i32],
  rows: [i32],
  x: Int,
  y: Int,
) -> Bool {
  require walls.size == rows.size and walls.all(row => row.size == columns.size)
  require 0 <= x < columns.size and 0 <= y < rows.size

  walls[y][x]
    or ((x == 0
        or walls[y][x - 1]
        or every a in columns[x - 1]..=columns[x] { not scan.has_ink(a, rows[y]) })
      and (y == 0
        or walls[y - 1][x]
        or every b in rows[y - 1]..=rows[y] { not scan.has_ink(columns[x], b) }))
}
