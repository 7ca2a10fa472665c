// What it means for two of a picture's pixels to be on the same side of every line. Nothing here
// runs: tracing.stet is proved to follow it.
import ./lines { is_line }
import ./scaling { under_middle }
import ./scan { Scan }
import ./sketch { Sketch }
import ./walking { is_wide }

// With this for the size of dust, all ink is a line.
pub const no_dust = 1

// The spot that a pixel is in, for a picture of this size.
pub spec fn spot_under(sketch: Sketch, width: Int, height: Int, x: Int, y: Int) -> Int {
  claim if 0 <= x < width and 0 <= y < height { 0 <= result < sketch.size() }

  under_middle(y, height, sketch.height) * sketch.width + under_middle(x, width, sketch.width)
}

// Ink in a wide spot isn't in the way. It crosses no step of the grid, so it's only a fleck.
pub spec fn is_clear(scan: Scan, sketch: Sketch, dust: Int, x: Int, y: Int) -> Bool {
  scan.has_pixel(x, y)
    and (not is_line(scan, dust, x, y)
      or is_wide(sketch, spot_under(sketch, scan.width, scan.height, x, y)))
}

// A set of pixels is outlined if no step over clear paper leads into it or out of it.
pub spec fn is_outlined(scan: Scan, sketch: Sketch, dust: Int, inside: [List<Bool>]) -> Bool {
  inside.size == scan.height
    and (every row in inside { row.size == scan.width })
    and every y in 0..scan.height {
      every x in 0..scan.width {
        if is_clear(scan, sketch, dust, x, y) {
          (not is_clear(scan, sketch, dust, x + 1, y) or inside[y][x + 1] == inside[y][x])
            and (not is_clear(scan, sketch, dust, x, y + 1) or inside[y + 1][x] == inside[y][x])
        }
      }
    }
}

// No outline has one of the pixels inside it and the other outside, so a paint bucket would get
// from one to the other.
pub spec fn are_joined(
  scan: Scan,
  sketch: Sketch,
  dust: Int,
  x: Int,
  y: Int,
  a: Int,
  b: Int,
) -> Bool {
  opaque

  scan.has_pixel(x, y) and scan.has_pixel(a, b) and every inside: List<List<Bool>> {
    if is_outlined(scan, sketch, dust, inside) { inside[y][x] == inside[b][a] }
  }
}

// The spot is wide, and the pixel is joined to some pixel in it.
pub spec fn leads_to(scan: Scan, sketch: Sketch, x: Int, y: Int, spot: Int) -> Bool {
  is_wide(sketch, spot) and any b in 0..scan.height {
    any a in 0..scan.width {
      spot_under(sketch, scan.width, scan.height, a, b) == spot
        and are_joined(scan, sketch, no_dust, a, b, x, y)
    }
  }
}

pub spec fn leads_to_room(scan: Scan, sketch: Sketch, x: Int, y: Int) -> Bool {
  any spot in 0..sketch.size() { leads_to(scan, sketch, x, y, spot) }
}

pub proof fn outline_has_all_that_leads_in(scan: Scan, sketch: Sketch, inside: [List<Bool>]) {
  require is_outlined(scan, sketch, no_dust, inside)
  require every y in 0..scan.height {
    every x in 0..scan.width {
      if is_wide(sketch, spot_under(sketch, scan.width, scan.height, x, y)) { inside[y][x] }
    }
  }

  claim every y in 0..scan.height {
    every x in 0..scan.width {
      if leads_to_room(scan, sketch, x, y) { inside[y][x] }
    }
  }
}

pub spec fn is_sealed(scan: Scan, sketch: Sketch, x: Int, y: Int) -> Bool {
  scan.has_pixel(x, y)
    and not scan.has_ink(x, y)
    and not is_wide(sketch, spot_under(sketch, scan.width, scan.height, x, y))
    and not leads_to_room(scan, sketch, x, y)
}

// Whether each spot has any sealed paper.
pub spec fn sealed_spots(scan: Scan, sketch: Sketch) -> [Bool] {
  range_list(0, sketch.size()).map(spot => has_sealed_paper(scan, sketch, spot))
}

pub spec fn has_sealed_paper(scan: Scan, sketch: Sketch, spot: Int) -> Bool {
  any y in 0..scan.height {
    any x in 0..scan.width {
      spot_under(sketch, scan.width, scan.height, x, y) == spot and is_sealed(scan, sketch, x, y)
    }
  }
}

// The pixel under a spot's middle.
pub spec fn middle_x(sketch: Sketch, width: Int, spot: Int) -> Int {
  under_middle(spot % sketch.width, sketch.width, width)
}

pub spec fn middle_y(sketch: Sketch, height: Int, spot: Int) -> Int {
  under_middle(spot / sketch.width, sketch.height, height)
}

pub spec fn has_sealed_middle(scan: Scan, sketch: Sketch, spot: Int) -> Bool {
  is_sealed(scan, sketch, middle_x(sketch, scan.width, spot), middle_y(sketch, scan.height, spot))
}

// The spot's middle is paper that's joined to some room.
pub spec fn has_open_middle(scan: Scan, sketch: Sketch, spot: Int) -> Bool {
  (x, y) = (middle_x(sketch, scan.width, spot), middle_y(sketch, scan.height, spot))
  not scan.has_ink(x, y) and leads_to_room(scan, sketch, x, y)
}

// The spot's middle leads to the other. If it's on ink, a pixel within half a spot of it does.
pub spec fn looks_onto(scan: Scan, sketch: Sketch, spot: Int, other: Int) -> Bool {
  (x, y) = (middle_x(sketch, scan.width, spot), middle_y(sketch, scan.height, spot))
  reach = if scan.has_ink(x, y) {
    min(scan.width / sketch.width, scan.height / sketch.height) / 2
  } else {
    0
  }

  any b in y - reach..=y + reach {
    any a in x - reach..=x + reach { leads_to(scan, sketch, a, b, other) }
  }
}

pub proof fn has_its_middle(sketch: Sketch, width: Int, height: Int, spot: Int) {
  require width >= sketch.width and height >= sketch.height and 0 <= spot < sketch.size()

  spec x = middle_x(sketch, width, spot)
  spec y = middle_y(sketch, height, spot)
  claim 0 <= x < width and 0 <= y < height and spot_under(sketch, width, height, x, y) == spot

  scaling.comes_back(spot % sketch.width, sketch.width, width)
  scaling.comes_back(spot / sketch.width, sketch.height, height)
}

pub proof fn leads_to_its_own(scan: Scan, sketch: Sketch, x: Int, y: Int) {
  spec spot = spot_under(sketch, scan.width, scan.height, x, y)

  require scan.has_pixel(x, y) and is_wide(sketch, spot)

  claim leads_to(scan, sketch, x, y, spot)
}
