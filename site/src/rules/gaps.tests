import ./samples { drawn, two_rooms }
import ./sketch { Sketch }

fn gaps_of(take sketch: Sketch, stick: Int) -> List<Gap> {
  find_gaps(Plan(Frozen.of(sketch), stick))
}

test "a gap is found from one end of the line to the other" {
  [gap] = gaps_of(two_rooms(9), 12) else panic("there's one gap")
  expect gap.width() == 9.0
  expect gap.middle().distance_to(Point { x: 40.5, y: 19.5 }) <= 1.0
}

test "a wall has no gap to show if it's whole, or if the stick goes through" {
  expect gaps_of(two_rooms(0), 12).is_empty()
  expect gaps_of(two_rooms(13), 12).is_empty()
}

test "two gaps in one wall are told apart" {
  sketch = drawn(80, 50, (x, y) => x == 40 and not (5 <= y < 10 or 30 <= y < 37))
  expect gaps_of(sketch, 12).map(gap => gap.width()) == [5.0, 7.0]
}
