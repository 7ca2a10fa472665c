// What it means for the dog to get from one spot to another.
import ./sketch { Sketch }

// Right, left, down and up. The dog takes no diagonal steps, which could slip through a thin line.
pub type Direction = Int where 0 <= it < 4

// The next spot in a direction. At the edge of the page it's the same spot.
pub fn step(sketch: Sketch, spot: Int, direction: Direction) -> Int {
  proved require 0 <= spot < sketch.size()
  claim 0 <= result < sketch.size()
  claim result == spot or are_side_by_side(sketch.width, spot, result)

  width = sketch.width
  match direction {
    0 => if spot % width < width - 1 { spot + 1 } else { spot }
    1 => if spot % width > 0 { spot - 1 } else { spot }
    2 => if spot + width < sketch.size() { spot + width } else { spot }
    else => if spot >= width { spot - width } else { spot }
  }
}

pub spec fn are_side_by_side(width: Int, a: Int, b: Int) -> Bool {
  require width > 0

  (a % width - b % width).abs() + (a / width - b / width).abs() == 1
}

// No step between two spots that have this much clearance leads into the set or out of it.
pub spec fn is_fenced(sketch: Sketch, clearance: Int, inside: Set<Int>) -> Bool {
  every a in 0..sketch.size() {
    every b in 0..sketch.size() {
      if are_side_by_side(sketch.width, a, b)
          and sketch.clearance[a] >= clearance
          and sketch.clearance[b] >= clearance {
        inside.has(a) == inside.has(b)
      }
    }
  }
}

// There's a way between two spots just when no fence has one inside it and the other outside.
pub spec fn can_walk(sketch: Sketch, clearance: Int, from: Int, to: Int) -> Bool {
  every inside: Set<Int> {
    if is_fenced(sketch, clearance, inside) { inside.has(from) == inside.has(to) }
  }
}
