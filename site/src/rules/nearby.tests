import ./samples { Coordinate, ruled }

test "a mark grows to a square, which stops at the page's edges" (
  marks: List<(Coordinate, Coordinate)>,
) {
  is_marked = List.filled_by(24 * 20, spot => marks.has((spot % 24, spot / 24)))
  for spot, is_reached in grown(ruled([]), is_marked) {
    expect is_reached == marks.any(((x, y)) => {
      y < 20 and (x - spot % 24).abs() <= 3 and (y - spot / 24).abs() <= 3
    })
  }
}
