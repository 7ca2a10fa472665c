// Finds the patches of close hatching. No speck or sliver in one is wide enough to be a room, so
// they make one room together.
import ./hatching { are_linked, do_touch, is_corner, is_part, least_side }
import ./nearby { grown, is_grown_to, is_marked_at, is_near }
import ./race { keeps_owners, nobody }
import ./sketch { Sketch }
import ./walking { are_side_by_side, step }

part proofs/patches

pub type Patches {
  // A spot of each.
  pub readonly starts: List<Int>,
  // For each spot, an index into `starts`, or `nobody`.
  pub readonly patch_of: List<i32>,
  // For each spot, the one of a patch whose color its sealed paper takes, or `nobody`.
  pub readonly sources: List<i32>,
  // The sketch with the hatching of its patches rubbed out.
  pub readonly floor: Frozen<Sketch>,
}
  claim @patch_of.size == @sources.size == @floor.size()
  claim every source in @sources { source >= nobody }
  claim every patch in @patch_of { patch == nobody or 0 <= patch < @starts.size }

// Whether the floor is this sketch's, with no wall added, and none missing outside a patch.
pub fn Patches.are_for(self, sketch: Sketch) -> Bool {
  claim result
    == (@floor.width == sketch.width
      and @floor.height == sketch.height
      and every spot, clearance in sketch.clearance {
        @floor.clearance[spot] >= clearance
          and (clearance > 0 or @floor.clearance[spot] == 0 or @patch_of[spot] != nobody)
      })

  if @floor.width != sketch.width or @floor.height != sketch.height { return false }
  for spot, clearance in sketch.clearance {
    if @floor.clearance[spot] < clearance { return false }
    if clearance == 0 and @floor.is_paper(spot) and @patch_of[spot] == nobody { return false }
  }

  true
}

// The floor is the sketch, less any ink of a patch that has no paper beside it but that patch's.
pub spec fn Patches.has_floor_of(self, sketch: Sketch) -> Bool {
  @floor.width == sketch.width
    and @floor.height == sketch.height
    and every spot in 0..sketch.size() {
      @floor.clearance[spot] >= sketch.clearance[spot]
        and (@floor.clearance[spot] > 0)
          == (sketch.clearance[spot] > 0 or is_inner(sketch, @patch_of, spot))
    }
}

pub spec fn is_inner(sketch: Sketch, patch_of: [i32], spot: Int) -> Bool {
  0 <= spot < patch_of.size == sketch.size()
    and patch_of[spot] != nobody
    and every next in 0..sketch.size() {
      if are_side_by_side(sketch.width, spot, next) and sketch.clearance[next] > 0 {
        patch_of[next] == patch_of[spot]
      }
    }
}

// `has_sealed` marks the spots where the picture has some paper that isn't joined to any room.
// `is_off_limits` marks those that no patch may take: the grid's paper that is joined to one, and
// the fences. Beside a fine line, a spot can be both.
pub fn find_patches(sketch: Sketch, has_sealed: [Bool], is_off_limits: [Bool]) -> Patches? {
  require has_sealed.size == sketch.size() and is_off_limits.size == sketch.size()
  claim are_the_patches(result, sketch, has_sealed, is_off_limits)

  // Growing the sealed paper and shrinking it again fills in the strokes between.
  is_close = grown(sketch, has_sealed)
  is_outside = grown(sketch, is_close.map(it => not it))
  is_hatched =
    List.filled_by(sketch.size(), spot => not is_off_limits[spot] and not is_outside[spot])

  corners = square_corners(sketch, is_hatched)
  proof finds_corners(sketch, has_sealed, is_off_limits, is_close, is_outside, is_hatched, corners)

  var starts = List<Int>()
  var patch_of = List.filled(sketch.size(), i32(nobody)), sources = patch_of
  for tried, start in corners {
    invariant is_linked_up(sketch, has_sealed, is_off_limits, starts, patch_of, sources)
    invariant every corner in corners[..tried] { patch_of[corner] != nobody }

    if patch_of[start] != nobody { continue }
    starts.push(start)
    spread_patch(edit patch_of, edit sources, starts, sketch, has_sealed, is_off_limits, is_close)
  }

  if starts.is_empty() { return none }
  floor = sketch.rubbed_out(floor_spots(sketch, patch_of))
  Patches { starts, patch_of, sources, floor: Frozen.of(floor) }
}

// Every square of hatching is in a patch, and every patch starts from one. A patch has all that's
// linked to its start, and nothing else.
pub spec fn are_the_patches(
  found: Patches?,
  sketch: Sketch,
  has_sealed: [Bool],
  is_off_limits: [Bool],
) -> Bool {
  patches = found else return every spot in 0..sketch.size() {
    not is_corner(sketch, has_sealed, is_off_limits, spot)
  }

  patches.has_floor_of(sketch)
    and (every spot, patch in patches.patch_of {
      patch != nobody or not is_corner(sketch, has_sealed, is_off_limits, spot)
    })
    and (every patch, start in patches.starts {
      is_corner(sketch, has_sealed, is_off_limits, start) and patches.patch_of[start] == patch
    })
    and is_linked_up(
      sketch, has_sealed, is_off_limits, patches.starts, patches.patch_of, patches.sources,
    )
    and is_whole(sketch, has_sealed, is_off_limits, patches.patch_of, patches.sources)
}

// Each spot with a source is linked to the start of that source's patch. It's in the patch itself,
// unless it's off limits.
pub spec fn is_linked_up(
  sketch: Sketch,
  has_sealed: [Bool],
  is_off_limits: [Bool],
  starts: [Int],
  patch_of: [i32],
  sources: [i32],
) -> Bool {
  patch_of.size == sources.size == is_off_limits.size == sketch.size()
    and every spot, source in sources {
      if source == nobody {
        patch_of[spot] == nobody
      } else {
        0 <= source < patch_of.size
          and 0 <= patch_of[source] < starts.size
          and is_part(sketch, has_sealed, is_off_limits, spot)
          and are_linked(sketch, has_sealed, is_off_limits, starts[patch_of[source]], spot)
          and if is_off_limits[spot] { patch_of[spot] == nobody } else { source == spot }
      }
    }
}

// Parts that touch have their sources in the same patch.
pub spec fn is_whole(
  sketch: Sketch,
  has_sealed: [Bool],
  is_off_limits: [Bool],
  patch_of: [i32],
  sources: [i32],
) -> Bool {
  every a in 0..sources.size {
    every b in 0..sources.size {
      if sources[a] != nobody and do_touch(sketch, has_sealed, is_off_limits, a, b) {
        sources[b] != nobody and patch_of.get(sources[a]) == patch_of.get(sources[b])
      }
    }
  }
}

// Gives the newest patch all that's linked to its start.
fn spread_patch(
  edit patch_of: List<i32>,
  edit sources: List<i32>,
  starts: [Int],
  sketch: Sketch,
  has_sealed: [Bool],
  is_off_limits: [Bool],
  is_close: [Bool],
) {
  proved require has_sealed.size == sketch.size()
    and is_grown_to(sketch, has_sealed, is_close, 0, sketch.height)
  proved require starts.size > 0
    and is_linked_up(sketch, has_sealed, is_off_limits, starts, patch_of, sources)
  proved require is_whole(sketch, has_sealed, is_off_limits, patch_of, sources)
  proved require starts.last() is some(last)
    and is_part(sketch, has_sealed, is_off_limits, last)
    and not is_off_limits[last]
    and patch_of[last] == nobody
  claim is_linked_up(sketch, has_sealed, is_off_limits, starts, patch_of, sources)
  claim is_whole(sketch, has_sealed, is_off_limits, patch_of, sources)
  claim keeps_owners(old patch_of, patch_of)
    and patch_of[starts[starts.size - 1]] == starts.size - 1

  patch = i32(starts.size - 1)
  start = i32(starts[patch])
  var found: List<i32> = [start], done = 0
  sources[start] = start
  patch_of[start] = patch
  proof hatching.links_to_itself(sketch, has_sealed, is_off_limits, start)
  while found.get(done) is some(spot) {
    invariant 0 <= done <= found.size
      and keeps_owners(old patch_of, patch_of)
      and patch_of[start] == patch
    invariant is_linked_up(sketch, has_sealed, is_off_limits, starts, patch_of, sources)
    invariant is_spreading(sketch, has_sealed, is_off_limits, patch_of, sources, patch, found, done)

    for direction in 0..4 {
      invariant 0 <= done < found.size
        and found[done] == spot
        and keeps_owners(old patch_of, patch_of)
        and patch_of[start] == patch
      invariant is_linked_up(sketch, has_sealed, is_off_limits, starts, patch_of, sources)
      invariant is_spreading(
        sketch, has_sealed, is_off_limits, patch_of, sources, patch, found, done,
      )
      invariant every tried in 0..direction {
        sources[step(sketch, spot, tried)] != nobody
          or not is_part(sketch, has_sealed, is_off_limits, step(sketch, spot, tried))
      }

      next = step(sketch, spot, direction)
      belongs = has_sealed[next] or (is_close[next] and not is_off_limits[next])
      if not belongs or sources[next] != nobody { continue }
      proof hatching.links_on(sketch, has_sealed, is_off_limits, start, spot, next)

      // The patch can't take this spot, so its sealed paper has the color of one nearby.
      if is_off_limits[next] {
        sources[next] = sources[spot]
      } else {
        sources[next] = i32(next)
        patch_of[next] = patch
      }

      found.push(i32(next))
    }

    proof walking.has_four_steps(sketch, spot)
    done += 1
  }
}

// The bottom right corner of each square of `least_side` that's all hatched.
fn square_corners(sketch: Sketch, is_hatched: [Bool]) -> List<i32> {
  proved require is_hatched.size == sketch.size()
  claim lists_corners(sketch, is_hatched, result, sketch.size())

  var corners = List<i32>(), heights = List.filled(sketch.width, 0)
  for y in 0..sketch.height {
    var run = 0
    for x in 0..sketch.width {
      invariant heights.size == sketch.width and every a, height in heights {
        is_height(sketch, is_hatched, a, if a < x { y + 1 } else { y }, height)
      }

      invariant 0 <= run <= x and (run == x or heights[x - run - 1] < least_side)
      invariant every a in x - run..x { heights[a] >= least_side }
      invariant lists_corners(sketch, is_hatched, corners, y * sketch.width + x)

      spot = y * sketch.width + x
      heights[x] = if is_hatched[spot] { heights[x] + 1 } else { 0 }
      run = if heights[x] >= least_side { run + 1 } else { 0 }
      prove (run >= least_side) == ends_square(sketch, is_hatched, x, y)
      if run >= least_side { corners.push(i32(spot)) }
    }
  }

  corners
}

// The hatching to rub out. A wall that has other paper beside it stays, so no other room widens.
fn floor_spots(sketch: Sketch, patch_of: [i32]) -> List<Bool> {
  proved require patch_of.size == sketch.size()
  claim result.size == sketch.size()
  claim every spot, is_rubbed_out in result { is_rubbed_out == is_inner(sketch, patch_of, spot) }

  List.filled_by(
    sketch.size(),
    spot => patch_of[spot] != nobody and not borders_other_paper(sketch, patch_of, spot),
  )
}

fn borders_other_paper(sketch: Sketch, patch_of: [i32], spot: Size) -> Bool {
  proved require spot < patch_of.size == sketch.size() and patch_of[spot] != nobody
  claim result == not is_inner(sketch, patch_of, spot)

  for direction in 0..4 {
    next = step(sketch, spot, direction)
    if patch_of[next] != patch_of[spot] and sketch.is_paper(next) { return true }
  }

  proof walking.has_four_steps(sketch, spot)
  false
}
