// Looks at the few spots round a spot.
import ./sketch { Sketch }

part proofs/nearby

// How many spots away is still near. The rule for patches goes by this, so a stroke that's up to
// twice as thick is part of the hatching on each side of it.
pub const reach = 3

pub spec fn is_marked_at(sketch: Sketch, is_marked: [Bool], x: Int, y: Int) -> Bool {
  0 <= x < sketch.width and 0 <= y < sketch.height and is_marked.get(y * sketch.width + x) == true
}

// Some marked spot is within reach, both across and down.
pub spec fn is_near(sketch: Sketch, is_marked: [Bool], x: Int, y: Int) -> Bool {
  any b in y - reach..=y + reach {
    any a in x - reach..=x + reach { is_marked_at(sketch, is_marked, a, b) }
  }
}

// The steps across and down to each spot within reach, nearest first.
const surroundings: List<(Int, Int)> = {
  span = 2 * reach + 1
  List
    .filled_by(span * span, at => (at % span - reach, at / span - reach))
    .sorted_by(((across, down)) => across * across + down * down)
}

// The nearest spot within reach that's wanted, which may be this one.
pub fn nearest_in_reach(sketch: Sketch, spot: Int, is_wanted: fn(Int) -> Bool) -> Int? {
  for (across, down) in surroundings {
    (x, y) = (spot % sketch.width + across, spot / sketch.width + down)
    if 0 <= x < sketch.width and 0 <= y < sketch.height and is_wanted(y * sketch.width + x) {
      return y * sketch.width + x
    }
  }

  none
}

// Whether each spot has a marked one within reach, both across and down.
pub fn grown(sketch: Sketch, is_marked: [Bool]) -> List<Bool> {
  proved require is_marked.size == sketch.size()
  claim result.size == sketch.size()
  claim every spot, is_reached in result {
    is_reached == is_near(sketch, is_marked, spot % sketch.width, spot / sketch.width)
  }

  (width, height) = (sketch.width, sketch.height)
  var is_reached = List.filled(sketch.size(), false)

  // The search runs `reach` ahead, both ways. For each column, this is the last row that a mark
  // which has been seen so far reaches.
  var bottoms = List.filled(width, -1)
  for y in 0..height + reach {
    // The rows that no unseen mark can reach have their answers.
    invariant is_grown_to(sketch, is_marked, is_reached, 0, y - reach)

    var right = -1
    for x in 0..width + reach {
      invariant is_right(sketch, is_marked, x, y, right)
      invariant bottoms.size == width and every column, bottom in bottoms {
        is_bottom(sketch, is_marked, column, if column < x - reach { y + 1 } else { y }, bottom)
      }

      invariant is_grown_to(sketch, is_marked, is_reached, x - reach, y - reach)

      if x < width and y < height and is_marked[y * width + x] { right = x + reach }
      (column, row) = (x - reach, y - reach)
      if column < 0 { continue }
      if column <= right { bottoms[column] = y + reach }
      if 0 <= row <= bottoms[column] { is_reached[row * width + column] = true }
    }
  }

  is_reached
}

// The answers are right up to this place in the rows, and false from there on.
pub spec fn is_grown_to(
  sketch: Sketch,
  is_marked: [Bool],
  is_reached: [Bool],
  column: Int,
  row: Int,
) -> Bool {
  is_reached.size == sketch.size() and every spot, answer in is_reached {
    (x, y) = (spot % sketch.width, spot / sketch.width)
    answer == ((y < row or (y == row and x < column)) and is_near(sketch, is_marked, x, y))
  }
}
