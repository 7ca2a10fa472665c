// What it means for hatching to be a patch. Nothing here runs: patches.stet is proved to follow it.
// A spot is off limits to a patch if it's a room's paper, or a fence cuts through it.
import ./nearby { is_marked_at, is_near, reach }
import ./sketch { Sketch }
import ./walking { are_side_by_side }

// Hatching is a patch if it fills a square of this side somewhere. A lone sliver is too narrow.
pub const least_side = 8

// The spot isn't off limits, and there's sealed paper near everything that's near it.
pub spec fn is_hatched(
  sketch: Sketch,
  has_sealed: [Bool],
  is_off_limits: [Bool],
  x: Int,
  y: Int,
) -> Bool {
  0 <= x < sketch.width
    and 0 <= y < sketch.height
    and not is_marked_at(sketch, is_off_limits, x, y)
    and every b in y - reach..=y + reach {
      every a in x - reach..=x + reach {
        if 0 <= a < sketch.width and 0 <= b < sketch.height { is_near(sketch, has_sealed, a, b) }
      }
    }
}

// The spot is the bottom right corner of a square that's all hatched.
pub spec fn is_corner(
  sketch: Sketch,
  has_sealed: [Bool],
  is_off_limits: [Bool],
  spot: Int,
) -> Bool {
  (x, y) = (spot % sketch.width, spot / sketch.width)
  0 <= spot < sketch.size() and every b in y - least_side + 1..=y {
    every a in x - least_side + 1..=x { is_hatched(sketch, has_sealed, is_off_limits, a, b) }
  }
}

// A patch goes on over sealed paper, and over the ink that's near it.
pub spec fn is_part(sketch: Sketch, has_sealed: [Bool], is_off_limits: [Bool], spot: Int) -> Bool {
  0 <= spot < sketch.size()
    and has_sealed.size == is_off_limits.size == sketch.size()
    and (has_sealed[spot]
      or (not is_off_limits[spot]
        and is_near(sketch, has_sealed, spot % sketch.width, spot / sketch.width)))
}

pub spec fn do_touch(
  sketch: Sketch,
  has_sealed: [Bool],
  is_off_limits: [Bool],
  a: Int,
  b: Int,
) -> Bool {
  are_side_by_side(sketch.width, a, b)
    and is_part(sketch, has_sealed, is_off_limits, a)
    and is_part(sketch, has_sealed, is_off_limits, b)
}

// There's a chain of touching parts between the two. As for `can_walk`, that's so just when no
// enclosure divides them.
pub spec fn are_linked(
  sketch: Sketch,
  has_sealed: [Bool],
  is_off_limits: [Bool],
  from: Int,
  to: Int,
) -> Bool {
  opaque

  0 <= from < sketch.size() and 0 <= to < sketch.size() and every inside: List<Bool> {
    if inside.size == sketch.size() and every a in 0..inside.size {
      every b in 0..inside.size {
        if do_touch(sketch, has_sealed, is_off_limits, a, b) { inside[a] == inside[b] }
      }
    } {
      inside[from] == inside[to]
    }
  }
}

pub proof fn links_to_itself(sketch: Sketch, has_sealed: [Bool], is_off_limits: [Bool], spot: Int) {
  require 0 <= spot < sketch.size()
  claim are_linked(sketch, has_sealed, is_off_limits, spot, spot)
}

pub proof fn links_on(
  sketch: Sketch,
  has_sealed: [Bool],
  is_off_limits: [Bool],
  from: Int,
  spot: Int,
  next: Int,
) {
  require are_linked(sketch, has_sealed, is_off_limits, from, spot)
    and do_touch(sketch, has_sealed, is_off_limits, spot, next)
  claim are_linked(sketch, has_sealed, is_off_limits, from, next)
}
