// Finds the patches of close hatching. No speck or sliver in one is wide enough to be a room, so
// they make one room together.
import ./race { nobody }
import ./sketch { Sketch }
import ./walking { are_side_by_side, step }

// A stroke that's up to twice this many spots thick is part of the hatching on each side of it.
const reach = 3

// Hatching is a patch if it fills a square of this side somewhere. A lone sliver is too narrow.
const least_side = 8

pub type Patches {
  // A spot of each.
  pub readonly starts: List<Int>,
  // For each spot, an index into `starts`, or `nobody`.
  pub readonly patch_of: List<i32>,
  // For each spot, the one of a patch whose color its sealed paper takes, or `nobody`.
  pub readonly sources: List<i32>,
  // The sketch with the hatching of its patches rubbed out.
  pub readonly floor: Frozen<Sketch>,
}
  claim @patch_of.size == @floor.size()
  claim every patch in @patch_of { patch == nobody or 0 <= patch < @starts.size }

// Whether the floor is this sketch's, with no wall added, and none missing outside a patch.
pub fn Patches.are_for(self, sketch: Sketch) -> Bool {
  claim result
    == (@floor.width == sketch.width
      and @floor.size() == sketch.size()
      and every spot, clearance in sketch.clearance {
        @floor.clearance[spot] >= clearance
          and (clearance > 0 or @floor.clearance[spot] == 0 or @patch_of[spot] != nobody)
      })

  if @floor.width != sketch.width or @floor.size() != sketch.size() { return false }
  for spot, clearance in sketch.clearance {
    if @floor.clearance[spot] < clearance { return false }
    if clearance == 0 and @floor.is_paper(spot) and @patch_of[spot] == nobody { return false }
  }

  true
}

// The floor is the sketch, less any ink of a patch that has no paper beside it but that patch's.
pub spec fn Patches.has_floor_of(self, sketch: Sketch) -> Bool {
  @floor.width == sketch.width
    and @floor.size() == sketch.size()
    and every spot in 0..sketch.size() {
      @floor.clearance[spot] >= sketch.clearance[spot]
        and (@floor.clearance[spot] > 0)
          == (sketch.clearance[spot] > 0 or is_inner(sketch, @patch_of, spot))
    }
}

pub spec fn is_inner(sketch: Sketch, patch_of: [i32], spot: Int) -> Bool {
  0 <= spot < patch_of.size == sketch.size()
    and patch_of[spot] != nobody
    and every next in 0..sketch.size() {
      if are_side_by_side(sketch.width, spot, next) and sketch.clearance[next] > 0 {
        patch_of[next] == patch_of[spot]
      }
    }
}

// `has_sealed` marks the spots where the picture has some paper that isn't joined to any room, and
// `is_open` the grid's paper that is. Beside a fine line, a spot can be both.
pub fn find_patches(sketch: Sketch, has_sealed: [Bool], is_open: [Bool]) -> Patches? {
  require has_sealed.size == sketch.size() and is_open.size == sketch.size()
  claim if result is some(patches) { patches.has_floor_of(sketch) }

  // Growing the sealed paper and shrinking it again fills in the strokes between.
  is_near = grown(sketch, has_sealed)
  is_outside = grown(sketch, is_near.map(it => not it))
  is_hatched = List.filled_by(sketch.size(), spot => not is_open[spot] and not is_outside[spot])

  var starts = List<Int>()
  var patch_of = List.filled(sketch.size(), i32(nobody)), sources = patch_of
  for start in square_corners(sketch, is_hatched) {
    if patch_of[start] != nobody { continue }
    var found: List<i32> = [start], done = 0
    sources[start] = start
    while found.get(done) is some(spot) {
      done += 1
      if not is_open[spot] { patch_of[spot] = i32(starts.size) }
      for direction in 0..4 {
        next = step(sketch, spot, direction)
        is_part = has_sealed[next] or (is_near[next] and not is_open[next])
        if not is_part or sources[next] != nobody { continue }

        // An open spot stays its room's, so its sealed paper takes the color of one nearby.
        sources[next] = if is_open[next] { sources[spot] } else { i32(next) }
        found.push(i32(next))
      }
    }

    starts.push(start)
  }

  if starts.is_empty() { return none }
  floor = sketch.rubbed_out(floor_spots(sketch, patch_of))
  Patches { starts, patch_of, sources, floor: Frozen.of(floor) }
}

// Whether each spot has a marked one within reach, both across and down.
fn grown(sketch: Sketch, is_marked: [Bool]) -> List<Bool> {
  (width, height) = (sketch.width, sketch.height)
  var is_reached = List.filled(sketch.size(), false)

  // The search runs `reach` ahead, both ways. For each column, this is the last row that a mark
  // which has been seen so far reaches.
  var bottoms = List.filled(width, -1)
  for y in 0..height + reach {
    var right = -1
    for x in 0..width + reach {
      if x < width and y < height and is_marked[y * width + x] { right = x + reach }
      (column, row) = (x - reach, y - reach)
      if column < 0 { continue }
      if column <= right { bottoms[column] = y + reach }
      if 0 <= row <= bottoms[column] { is_reached[row * width + column] = true }
    }
  }

  is_reached
}

// The bottom right corner of each square of `least_side` that's all hatched.
fn square_corners(sketch: Sketch, is_hatched: [Bool]) -> List<i32> {
  var corners = List<i32>(), heights = List.filled(sketch.width, 0)
  for y in 0..sketch.height {
    var run = 0
    for x, edit height in heights {
      spot = y * sketch.width + x
      height = if is_hatched[spot] { height + 1 } else { 0 }
      run = if height >= least_side { run + 1 } else { 0 }
      if run >= least_side { corners.push(i32(spot)) }
    }
  }

  corners
}

// The hatching to rub out. A wall that has other paper beside it stays, so no other room widens.
fn floor_spots(sketch: Sketch, patch_of: [i32]) -> List<Bool> {
  proved require patch_of.size == sketch.size()
  claim result.size == sketch.size()
  claim every spot, is_rubbed_out in result { is_rubbed_out == is_inner(sketch, patch_of, spot) }

  List.filled_by(
    sketch.size(),
    spot => patch_of[spot] != nobody and not borders_other_paper(sketch, patch_of, spot),
  )
}

fn borders_other_paper(sketch: Sketch, patch_of: [i32], spot: Size) -> Bool {
  proved require spot < patch_of.size == sketch.size() and patch_of[spot] != nobody
  claim result == not is_inner(sketch, patch_of, spot)

  for direction in 0..4 {
    next = step(sketch, spot, direction)
    if patch_of[next] != patch_of[spot] and sketch.is_paper(next) { return true }
  }

  proof walking.has_four_steps(sketch, spot)
  false
}
