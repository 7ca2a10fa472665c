import ./footing { put_back }
import ./layer { Dab, paint }
import ./plan { Plan }
import ./samples { Coordinate, drawn, scanned }
import ./walls { with_fine_lines }

const red = 0xff0000

// Fills the room at a pixel of a 120 by 120 picture, none of whose lines shows on the grid.
fn filled(grid: Int, x: Int, y: Int, is_ink: fn(Int, Int) -> Bool) -> List<i32> {
  scan = scanned(120, 120, is_ink)
  sketch =
    Sketch(grid, grid, with_fine_lines(drawn(grid, grid, (_, _) => false).ink, scan, grid, grid))
  dab = Dab { spot: y * grid / 120 * grid + x * grid / 120, color: red }
  Tracing(scan, sketch).layer(paint(Plan(Frozen.of(sketch), 8), [dab]), 120, 120)
}

type Grid = Int where 20 <= it <= 120

test "the paper beside a line of any slant has its own side's color" (
  grid: Grid,
  slant: u8,
  shift: u8,
) {
  angle = F64(slant) / 255.0 * 6.2832
  (sine, cosine, offset) = (angle.sin(), angle.cos(), F64(shift) / 25.0)

  // The thinnest line that has no break. It's below 0 on one side, and 1 or more on the other.
  across = List.filled_by(120 * 120, pixel => {
    (F64(pixel % 120 - 60) * cosine + F64(pixel / 120 - 60) * sine + offset)
      / max(sine.abs(), cosine.abs())
  })

  (x, y) =
    ((60.0 + 35.0 * cosine).to_int_clamped(0, 119), (60.0 + 35.0 * sine).to_int_clamped(0, 119))
  for pixel, color in filled(grid, x, y, (a, b) => 0.0 <= across[b * 120 + a] < 1.001) {
    if across[pixel] < 0.0 { expect color == blank }
    if across[pixel] >= 1.001 { expect color == red }
  }
}

test "a crack that's narrower than a spot has the color of the room that it opens into" (
  grid: Grid,
) {
  is_inside = List.filled_by(
    120 * 120,
    pixel => pixel % 120 < 40 or (pixel / 120 == 61 and pixel % 120 < 100),
  )
  layer = filled(grid, 20, 60, (x, y) => {
    pixel = y * 120 + x
    not is_inside[pixel]
      and x > 0
      and [pixel - 1, pixel - 120, pixel + 120].any(next => is_inside.get(next) == true)
  })

  for pixel, is_in in is_inside {
    if is_in { expect layer[pixel] == red }
  }

  expect layer[59 * 120 + 80] == blank and layer[63 * 120 + 80] == blank
}

test "color runs under a line to its middle" (grid: Grid) {
  for pixel, color in filled(grid, 20, 60, (x, _) => 57 <= x <= 62) {
    expect color == if pixel % 120 < 60 { red } else { blank }
  }
}

test "an old dab stays on its own side of a new wall, and is dropped if it's sealed in" {
  // The spots are 4 pixels wide, with their middles at 2, 6, 10 and so on.
  scan = scanned(120, 120, (x, _) => [21, 43, 66, 89, 99].has(x))
  sketch = Sketch(30, 30, with_fine_lines(drawn(30, 30, (_, _) => false).ink, scan, 30, 30))
  tracing = Tracing(scan, sketch)
  columns = [2, 4, 5, 10, 16, 22, 23].map(column => {
    put_back(tracing, sketch, Dab { spot: 15 * 30 + column, color: red }).map(dab => dab.spot % 30)
  })

  expect columns == [some(2), some(4), some(7), some(8), some(18), none, none]
}

test "a page with no rooms is blank" {
  expect filled(30, 60, 60, (_, _) => true).all(color => color == blank)
}

test "a page of any shape can be traced" (
  width: Coordinate,
  height: Coordinate,
  wider: Coordinate,
  taller: Coordinate,
) {
  scan = scanned(width + wider + 1, height + taller + 1, (_, _) => true)
  sketch = drawn(width + 1, height + 1, (_, _) => true)
  expect Tracing(scan, sketch).layer([], 3, 3).all(color => color == blank)
}
