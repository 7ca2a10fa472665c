// What it means for the dog to get from one spot to another.
import ./sketch { Sketch }

// Right, left, down and up. The dog takes no diagonal steps, which could slip through a thin line.
pub type Direction = Int where 0 <= it < 4

// All paper has this much clearance, so a walk that needs no more is stopped only by a line.
pub const any_paper = 1

// The spot has paper all round it, even at its corners. Each room is started from such a spot.
pub spec fn is_wide(sketch: Sketch, spot: Int) -> Bool {
  0 <= spot < sketch.size() and sketch.clearance[spot] >= 3
}

// The next spot in a direction. At the edge of the page it's the same spot.
pub fn step(sketch: Sketch, spot: Size, direction: Direction) -> Int {
  claim if spot < sketch.size() {
    0 <= result < sketch.size() and (result == spot or are_side_by_side(sketch.width, spot, result))
  }

  width = sketch.width
  match direction {
    0 => if spot % width < width - 1 { spot + 1 } else { spot }
    1 => if spot % width > 0 { spot - 1 } else { spot }
    2 => if spot < sketch.size() - width { spot + width } else { spot }
    else => if spot >= width { spot - width } else { spot }
  }
}

pub spec fn are_side_by_side(width: Int, a: Int, b: Int) -> Bool {
  opaque

  require width > 0

  (a % width - b % width).abs() + (a / width - b / width).abs() == 1
}

// Whether the dog can go straight from one spot to the other, with a stick that needs this much
// clearance.
pub spec fn can_step(sketch: Sketch, clearance: Int, a: Int, b: Int) -> Bool {
  0 <= a < sketch.size()
    and 0 <= b < sketch.size()
    and are_side_by_side(sketch.width, a, b)
    and sketch.clearance[a] >= clearance
    and sketch.clearance[b] >= clearance
}

// A set of spots is an enclosure if no step leads into it or out of it.
pub spec fn is_enclosure(sketch: Sketch, clearance: Int, inside: [Bool]) -> Bool {
  inside.size == sketch.size() and every a in 0..inside.size {
    every b in 0..inside.size {
      if can_step(sketch, clearance, a, b) { inside[a] == inside[b] }
    }
  }
}

// There's a way between two spots just when no enclosure has one inside it and the other outside.
pub spec fn can_walk(sketch: Sketch, clearance: Int, from: Int, to: Int) -> Bool {
  opaque

  0 <= from < sketch.size() and 0 <= to < sketch.size() and every inside: List<Bool> {
    if is_enclosure(sketch, clearance, inside) { inside[from] == inside[to] }
  }
}

// These two show that the definition allows any walk that's made a step at a time.
pub proof fn stands_still(sketch: Sketch, clearance: Int, spot: Int) {
  require 0 <= spot < sketch.size()
  claim can_walk(sketch, clearance, spot, spot)
}

pub proof fn walks_on(sketch: Sketch, clearance: Int, from: Int, spot: Int, next: Int) {
  require can_walk(sketch, clearance, from, spot) and can_step(sketch, clearance, spot, next)
  claim can_walk(sketch, clearance, from, next)
}

// Nothing can enclose a dog that may go under the lines.
pub proof fn has_no_enclosure(sketch: Sketch, inside: [Bool], spot: Int) {
  require is_enclosure(sketch, 0, inside) and 0 <= spot < sketch.size()
  claim inside[spot] == inside[0]

  if spot > 0 {
    spec before = if spot % sketch.width > 0 { spot - 1 } else { spot - sketch.width }
    has_no_enclosure(sketch, inside, before)
  }
}

pub proof fn has_four_steps(sketch: Sketch, spot: Size) {
  require spot < sketch.size()
  claim every next in 0..sketch.size() {
    if are_side_by_side(sketch.width, spot, next) {
      next == step(sketch, spot, 0)
        or next == step(sketch, spot, 1)
        or next == step(sketch, spot, 2)
        or next == step(sketch, spot, 3)
    }
  }
}
