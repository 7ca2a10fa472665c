part of tracing

// What's only worked out if there are fences.
pub type Fenced {
  // Whether a fence keeps the patches off each spot.
  is_cut: List<Bool>,
  // What each spot's middle is joined to, once the paper under the fences has its colors.
  joined: List<i32>,
}

// Gives the paper under the fences the colors on each side of them.
fn trace_fences(
  edit spots: List<i32>,
  edit shore: List<i32>,
  width: Span,
  height: Span,
  fencing: Fencing,
  patches: Patches?,
) {
  proved require is_rim(spots, width, shore)
  claim is_rim(spots, width, shore) and has_filled_in(old spots, spots, patches)

  // The strokes are left for last, so that the colors meet on them and not along the spots' edges.
  uncover(edit spots, edit shore, width, fencing.verges)
  uncover(edit spots, edit shore, width, fencing.covered)
  if patches is some(found) {
    fill_covered_cells(edit spots, edit shore, width, height, fencing.covered, found)
  }
}

// Gives back some paper that the fences have covered, and spreads the colors beside it over that.
fn uncover(edit spots: List<i32>, edit shore: List<i32>, width: Span, pixels: [Int]) {
  proved require is_rim(spots, width, shore)
  claim is_rim(spots, width, shore) and has_filled_in(old spots, spots, none)

  var front = List<i32>()
  steps = strides(width)
  for pixel in pixels {
    at = row_start(width, pixel / width) + pixel % width
    if spots[at] != ink { continue }
    spots[at] = paper
    for stride in steps {
      if spots[at + stride] >= 0 { front.push(i32(at + stride)) }
    }
  }

  spread_from(edit spots, edit shore, width, front)
}

// Spreads from just a part of the shore, since all of it may be far longer.
fn spread_from(edit spots: List<i32>, edit shore: List<i32>, width: Span, take front: List<i32>) {
  proved require is_rim(spots, width, shore) and have_spots(spots, front)
  claim is_rim(spots, width, shore) and has_filled_in(old spots, spots, none)

  shore.append(spread(edit spots, width, front))
}

// A fence can cover a whole cell of cross-hatching, which no color then gets to over paper. It has
// that of the patch beside it, or it could show the room behind the outline.
fn fill_covered_cells(
  edit spots: List<i32>,
  edit shore: List<i32>,
  width: Span,
  height: Span,
  pixels: [Int],
  patches: Patches,
) {
  proved require is_rim(spots, width, shore)
  claim is_rim(spots, width, shore) and has_filled_in(old spots, spots, patches)

  var front = List<i32>()
  grid = patches.floor
  (columns, rows) = (under_middles(width, grid.width), under_middles(height, grid.height))
  for pixel in pixels {
    (x, y) = (pixel % width, pixel / width)
    at = row_start(width, y) + x
    if spots[at] != paper { continue }
    spot = rows[y] * grid.width + columns[x]
    source = nearest_in_reach(grid, spot, near => patches.patch_of[near] != nobody) else continue
    spots[at] = i32(source)
    front.push(i32(at))
  }

  shore.extend(front)
  spread_from(edit spots, edit shore, width, front)
}
