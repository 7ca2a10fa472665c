part of patches

// The column has just this many marks in a row, counting up from the row above `y`.
spec fn is_height(sketch: Sketch, is_marked: [Bool], x: Int, y: Int, height: Int) -> Bool {
  0 <= height <= y
    and not is_marked_at(sketch, is_marked, x, y - height - 1)
    and every b in y - height..y { is_marked_at(sketch, is_marked, x, b) }
}

spec fn ends_square(sketch: Sketch, is_marked: [Bool], x: Int, y: Int) -> Bool {
  every b in y - least_side + 1..=y {
    every a in x - least_side + 1..=x { is_marked_at(sketch, is_marked, a, b) }
  }
}

// These are all the corners that come before `end`.
spec fn lists_corners(sketch: Sketch, is_marked: [Bool], corners: [i32], end: Int) -> Bool {
  (every spot in corners {
    0 <= spot < end and ends_square(sketch, is_marked, spot % sketch.width, spot / sketch.width)
  })
    and every spot in 0..end {
      if ends_square(sketch, is_marked, spot % sketch.width, spot / sketch.width) {
        any corner in corners { corner == spot }
      }
    }
}

// The other patches are whole, and so is this one but for the spots from `done` on.
spec fn is_spreading(
  sketch: Sketch,
  has_sealed: [Bool],
  is_off_limits: [Bool],
  patch_of: [i32],
  sources: [i32],
  patch: Int,
  found: [i32],
  done: Int,
) -> Bool {
  (every spot in found {
    sources.get(spot) is some(source) and patch_of.get(source) is some(its) and its == patch
  })
    and every a in 0..sources.size {
      every b in 0..sources.size {
        if sources[a] != nobody and do_touch(sketch, has_sealed, is_off_limits, a, b) {
          if sources[b] == nobody {
            any place in done..found.size { found.get(place) is some(spot) and spot == a }
          } else {
            patch_of.get(sources[a]) == patch_of.get(sources[b])
          }
        }
      }
    }
}

proof fn finds_corners(
  sketch: Sketch,
  has_sealed: [Bool],
  is_off_limits: [Bool],
  is_close: [Bool],
  is_outside: [Bool],
  is_hatched: [Bool],
  corners: [i32],
) {
  require has_sealed.size == is_off_limits.size == is_hatched.size == sketch.size()
  require is_grown_to(sketch, has_sealed, is_close, 0, sketch.height)
  require is_grown_to(sketch, is_close.map(it => not it), is_outside, 0, sketch.height)
  require every spot, answer in is_hatched {
    answer == (not is_off_limits[spot] and not is_outside[spot])
  }

  require lists_corners(sketch, is_hatched, corners, sketch.size())
  claim every spot in corners {
    is_corner(sketch, has_sealed, is_off_limits, spot)
      and is_part(sketch, has_sealed, is_off_limits, spot)
      and not is_off_limits[spot]
  }

  claim every spot in 0..sketch.size() {
    if is_corner(sketch, has_sealed, is_off_limits, spot) {
      any corner in corners { corner == spot }
    }
  }

  spec is_far = is_close.map(it => not it)
  prove every x: Int {
    every y: Int {
      is_marked_at(sketch, is_far, x, y)
        == (0 <= x < sketch.width
          and 0 <= y < sketch.height
          and not is_near(sketch, has_sealed, x, y))
    }
  }

  prove every x: Int {
    every y: Int {
      is_marked_at(sketch, is_hatched, x, y)
        == hatching.is_hatched(sketch, has_sealed, is_off_limits, x, y)
    }
  }
}
