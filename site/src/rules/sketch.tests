import ./samples { Line, drawn, ruled }

test "clearance is the squared distance to the nearest ink or edge" (lines: List<Line>) {
  sketch = ruled(lines)
  for spot in 0..sketch.size() by 7 {
    (x, y) = (spot % 24, spot / 24)
    var nearest = min(min(x + 1, 24 - x), min(y + 1, 20 - y)).pow(2)
    for b, row in sketch.ink {
      for a, is_ink in row {
        if is_ink { nearest = min(nearest, (a - x).pow(2) + (b - y).pow(2)) }
      }
    }

    expect sketch.clearance[spot] == nearest
  }
}

test "a stick fits in a gap of its own length, and not in a narrower one" {
  sketch = drawn(41, 41, (x, y) => x == 20 and not (15 <= y <= 25))
  middle = 20 * 41 + 20
  expect sketch.fits(11, middle)
  expect not sketch.fits(12, middle)
}

test "the longest stick fits in the middle of an empty page" {
  sketch = drawn(100, 100, (_, _) => false)
  expect sketch.fits(longest_stick, 50 * 100 + 50)
  expect not sketch.fits(longest_stick, 50 * 100 + 39)
}

test "a sketch that's redrawn is the same as a new one" (before: (u8, u8), after: (u8, u8)) {
  [first, second] = [before, after].map(((left, top)) => {
    samples.drawn(150, 130, (x, y) => (x == left and y == top) or (x == 70 and y == 60))
  }) else panic("there are two")

  expect first.redrawn(second.ink).clearance == second.clearance
}
