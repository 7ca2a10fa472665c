import ./samples { Coordinate, pictured, scanned }

fn ink_count(scan: Scan) -> Int {
  List.filled_by(scan.width * scan.height, pixel => scan.is_ink(pixel)).count(is_ink => is_ink)
}

fn left_after_dusting(is_ink: fn(Int, Int) -> Bool) -> Int {
  var scan = scanned(40, 40, is_ink)
  for speck in scan.specks(5, 3) { scan.rub_out(speck) }
  ink_count(scan)
}

test "a pixel of ink is never lost when a picture is shrunk" (x: Coordinate, y: Coordinate) {
  var scanner = Scanner(24, 24, 7, 5)
  for left in [0, 12] {
    scanner.read_tile(left, 0, 12, 24, pictured(12, 24, (a, b) => left + a == x and b == y))
  }

  (with_pencil, without_pencil) = scanner.finish()
  for scan in [with_pencil, without_pencil] {
    expect ink_count(scan) == 1
    expect scan.is_ink_at((2 * x + 1) * 7 / 48, (2 * y + 1) * 5 / 48)
  }
}

test "ink is judged against the paper at the picture's own size" {
  // Shrunk, this would be a page of even grey.
  var scanner = Scanner(4, 1, 2, 1)
  greys: List<u8> = [255, 182, 183, 255]
  scanner.read_tile(0, 0, 4, 1, greys.flat_map(grey => [grey, grey, grey, 255]))
  (scan, _) = scanner.finish()
  expect scan.is_ink(0) and not scan.is_ink(1)
}

test "a lone speck of any shape is dust, if it fits in the square" (
  left: Coordinate,
  top: Coordinate,
  shape: u32,
) {
  expect left_after_dusting((x, y) => {
    0 <= x - left < 5 and 0 <= y - top < 5 and (shape >> ((y - top) * 5 + x - left)) & 1 == 1
  }) == 0
}

test "a stroke that's a pixel too long for the square isn't dust, whichever way it runs" {
  (across, down) = each((1, 0), (0, 1), (1, 1), (-1, 1))
  expect left_after_dusting((x, y) => {
    [0, 1, 2, 3, 4, 5].any(step => x == 20 + step * across and y == 20 + step * down)
  }) == 6
}

test "dots make a line if they're within reach of each other" {
  expect left_after_dusting((x, y) => y == 20 and x % 3 == 0) == 14
  expect left_after_dusting((x, y) => y == 20 and x % 4 == 0) == 0
}

test "a speck near a line goes, and the line stays" {
  expect left_after_dusting((x, y) => x == 20 or (x == 24 and y == 9)) == 40
}

test "a small picture is enlarged a pixel at a time" {
  scan = scanned(2, 2, (x, y) => x == 1 and y == 0).enlarged(4, 6)
  expect scan.greys == scanned(4, 6, (x, y) => x >= 2 and y < 3).greys
}
