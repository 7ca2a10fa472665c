import ./samples { Coordinate, drawn, scanned }

// Each spot of the 10 by 10 grid is 4 by 4 pixels.
fn walls_of(is_bold: fn(Int, Int) -> Bool, is_ink: fn(Int, Int) -> Bool) -> List<List<Bool>> {
  with_fine_lines(drawn(10, 10, is_bold).ink, scanned(40, 40, is_ink), 10, 10)
}

test "a fine line is a wall one spot thick, and its break is as wide as it was" (at: Coordinate) {
  line = at + 8
  expect walls_of((_, _) => false, (x, y) => x == line and not (12 <= y < 24))
    == drawn(10, 10, (x, y) => x == line / 4 and not (3 <= y < 6)).ink
  expect walls_of((_, _) => false, (x, y) => y == line and not (12 <= x < 24))
    == drawn(10, 10, (x, y) => y == line / 4 and not (3 <= x < 6)).ink
}

test "the fringe of a bold line doesn't thicken it" {
  expect walls_of((x, _) => 4 <= x <= 5, (x, _) => 15 <= x <= 24)
    == drawn(10, 10, (x, _) => 4 <= x <= 5).ink
}

test "a speck that shows on the grid is a wall only if it has company, or is too large for dust" {
  lone = scanned(20, 20, (x, y) => x == 10 and y == 10)
  expect find_walls(lone, scanned(80, 80, (x, y) => x / 4 == 10 and y / 4 == 10))
    .all(row => not row.has(true))
  expect find_walls(lone, scanned(80, 80, (x, y) => 40 <= x <= 44 and y / 4 == 10))[10][10]
  dotted = scanned(20, 20, (x, y) => x % 5 == 0 and y == 10)
  expect find_walls(dotted, scanned(80, 80, (x, y) => x / 4 % 5 == 0 and y / 4 == 10))
    == dotted.rows()
}

test "a speck has company if there's other ink within five spots" {
  lone = scanned(20, 20, (x, y) => x == 10 and y == 10)
  walls = [63, 64].map(line => {
    find_walls(lone, scanned(80, 80, (x, y) => x == line or (x / 4 == 10 and y / 4 == 10)))[10][10]
  })

  expect walls == [true, false]
}

test "a picture that's no larger than the grid has no dust" {
  dot = scanned(20, 20, (x, y) => x == 10 and y == 10)
  expect find_walls(dot, dot) == dot.rows()
}
