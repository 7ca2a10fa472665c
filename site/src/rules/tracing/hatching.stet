part of tracing

// Finds the patches among the paper that no color has got to, and gives that paper their spots.
// Also returns the spots that any fences keep them off.
fn trace_patches(
  edit spots: List<i32>,
  edit shore: List<i32>,
  scan: Scan,
  sketch: Sketch,
  joined: [i32],
  fencing: Fencing,
) -> (Patches?, List<Bool>?) {
  proved require scan.width >= sketch.width and scan.height >= sketch.height
  proved require is_traced(scan, sketch, spots) and joined.size == sketch.size()
  proved require has_spread(spots, scan.width, shore, false, [], [])
  claim are_the_patches(
    result.0,
    sketch,
    sealed_spots(scan, sketch),
    off_limits(open_spots(sketch, joined), result.1),
  )
  claim is_filled_to(old spots, spots, sketch, result.0, scan.width, scan.height, 0, scan.height)
  claim is_rim(spots, scan.width, shore)
  claim every spot, is_fence in fencing.marks() { result.1?.get(spot) == true or not is_fence }
  claim if identical(fencing, no_fences()) { result.1 is none }

  has_sealed = with_sealed_paper(spots, scan.width, scan.height, sketch)
  proof finds_sealed_spots(scan, sketch, spots, has_sealed)
  is_open = List.filled_by(sketch.size(), spot => sketch.is_paper(spot) and joined[spot] >= 0)
  is_cut = fencing.cuts(sketch, has_sealed, is_open)
  is_off_limits = List.filled_by(sketch.size(), spot => is_open[spot] or is_cut?.get(spot) == true)
  patches = find_patches(sketch, has_sealed, is_off_limits)
  if patches is some(found) {
    fill_patches(edit spots, edit shore, scan.width, scan.height, found)
    proof leaves_no_paper_beside_patch(scan, sketch, found, is_off_limits, old spots, spots)
  }

  (patches, is_cut)
}

// Whether each spot has a pixel that's still `paper`, though the rooms' colors have spread.
fn with_sealed_paper(spots: [i32], width: Span, height: Span, sketch: Sketch) -> List<Bool> {
  claim is_marked_to(spots, width, height, sketch, result, 0, height)

  var has_sealed = List.filled(sketch.size(), false)
  columns = under_middles(width, sketch.width)
  for y, row in under_middles(height, sketch.height) {
    invariant is_marked_to(spots, width, height, sketch, has_sealed, 0, y)

    pixels = spots[row_start(width, y)..][..width]
    if not pixels.has(paper) { continue }
    for x, column in columns {
      invariant is_marked_to(spots, width, height, sketch, has_sealed, x, y)

      if pixels[x] == paper { has_sealed[row * sketch.width + column] = true }
    }
  }

  has_sealed
}

// Gives a spot to the sealed paper of each patch. Those pixels of it that are next to ink join
// the shore.
fn fill_patches(
  edit spots: List<i32>,
  edit shore: List<i32>,
  width: Span,
  height: Span,
  patches: Patches,
) {
  proved require spots.size == (width + 2) * (height + 2) and have_spots(spots, shore)
  claim is_filled_to(old spots, spots, patches.floor, patches, width, height, 0, height)
  claim is_new_shore(old spots, spots, width, shore)
  claim every pixel in old shore { is_among(shore, pixel) }

  (columns, steps) = (under_middles(width, patches.floor.width), strides(width))
  for y, row in under_middles(height, patches.floor.height) {
    invariant is_filled_to(old spots, spots, patches.floor, patches, width, height, 0, y)
    invariant is_new_shore(old spots, spots, width, shore)

    start = row_start(width, y)
    if not spots[start..start + width].has(paper) { continue }
    sources = patches.sources[row * patches.floor.width..]
    for x, column in columns {
      pixel = start + x
      if spots[pixel] != paper or sources[column] == nobody { continue }
      spots[pixel] = sources[column]
      if steps.any(stride => spots[pixel + stride] == ink) { shore.push(i32(pixel)) }
    }
  }
}
