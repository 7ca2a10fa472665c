part of tracing

// Takes the color of each wide spot as far as the paper goes. Returns each pixel's spot, and the
// shore.
fn trace_paper(scan: Scan, sketch: Sketch) -> (List<i32>, List<i32>) {
  claim is_traced(scan, sketch, result.0)
  claim has_spread(result.0, scan.width, result.1, false, [], [])

  var spots = seeded(scan, sketch)
  spec seeds = spots
  shore = spread(edit spots, scan.width, rim(spots, scan.width))
  proof traces_the_paper(scan, sketch, seeds, spots, shore)
  (spots, shore)
}

// Gives the pixels of each wide spot that spot.
fn seeded(scan: Scan, sketch: Sketch) -> List<i32> {
  claim is_seeded_to(scan, sketch, result, 0, scan.height)

  (width, height) = (scan.width, scan.height)
  var spots = List.filled((width + 2) * (height + 2), i32(margin))

  // Every room has a spot that's this wide. Such a spot is ringed with paper, so no line between
  // two rooms runs through it, and its pixels can keep its color.
  least_clearance = clearance_for(nook_width(1))
  columns = under_middles(width, sketch.width)
  for y, row in under_middles(height, sketch.height) {
    start = row_start(width, y)
    for x, column in columns {
      invariant is_seeded_to(scan, sketch, spots, x, y)

      spot = row * sketch.width + column
      spots[start + x] = if sketch.clearance[spot] >= least_clearance {
        i32(spot)
      } else if scan.is_ink_at(x, y) {
        ink
      } else {
        paper
      }
    }
  }

  spots
}

// 1 for each pixel that has a spot.
fn with_spots(spots: [i32]) -> List<u8> {
  claim result.size == spots.size
    and every pixel, spot in spots { (result[pixel] == 1) == (spot >= 0) }

  var marks = List.filled(spots.size, u8(1))
  for pixel, spot in spots {
    if spot < 0 { marks[pixel] = 0 }
  }

  marks
}

// For each spot of the grid, the one that its middle is joined to by paper, or `paper` or `ink`.
fn join_spots(spots: [i32], scan: Scan, sketch: Sketch) -> List<i32> {
  proved require scan.width >= sketch.width and scan.height >= sketch.height
  proved require is_traced(scan, sketch, spots)
  claim is_joined_up(scan, sketch, result)
  claim is_enclosure(sketch, any_paper, open_spots(sketch, result))

  var joined = at_middles(spots, scan.width, scan.height, sketch)
  spec middles = joined
  join_past_dust(edit joined, sketch)
  proof joins_up(scan, sketch, spots, middles, joined)
  joined
}

// What each spot has at its middle, or just off it if that's on a fine line.
fn at_middles(spots: [i32], width: Span, height: Span, sketch: Sketch) -> List<i32> {
  proved require width >= sketch.width and height >= sketch.height
  claim result.size == sketch.size()
  claim every spot, found in result { is_at_middle(spots, width, height, sketch, spot, found) }

  (columns, rows) = (under_middles(sketch.width, width), under_middles(sketch.height, height))
  reach = min(width / sketch.width, height / sketch.height) / 2
  List.filled_by(sketch.size(), spot => {
    middle = row_start(width, rows[spot / sketch.width]) + columns[spot % sketch.width]
    found = spots[middle]
    if found != ink { return found }
    across = max(spots[middle - reach], spots[middle + reach])
    down = max(spots[middle - (width + 2) * reach], spots[middle + (width + 2) * reach])
    max(found, max(across, down))
  })
}

// Dust can hide the middle of a spot of paper, which is then joined to whatever its neighbors are.
fn join_past_dust(edit joined: List<i32>, sketch: Sketch) {
  proved require joined.size == sketch.size()
  claim has_walked(sketch, old joined, joined)
  claim is_waiting_on(sketch, joined, [], -1)

  var waiting = List<i32>()
  for spot, to in joined {
    invariant every other in 0..spot {
      joined[other] >= 0 or sketch.clearance[other] == 0 or is_among(waiting, other)
    }

    if to < 0 and sketch.is_paper(spot) { waiting.push(i32(spot)) }
  }

  while waiting.pop() is some(spot) {
    invariant has_walked(sketch, old joined, joined) and are_paper(sketch, waiting)
    invariant is_waiting_on(sketch, joined, waiting, -1)

    if joined[spot] >= 0 { continue }
    from = joined_neighbor(joined, sketch, spot) else continue
    proof walks_past(sketch, old joined, joined, from, spot)
    joined[spot] = joined[from]
    for direction in 0..4 {
      invariant every tried in 0..direction {
        other = step(sketch, spot, tried)
        joined[other] >= 0 or sketch.clearance[other] == 0 or is_among(waiting, other)
      }

      next = step(sketch, spot, direction)
      if joined[next] < 0 and sketch.is_paper(next) { waiting.push(i32(next)) }
    }

    proof walking.has_four_steps(sketch, spot)
  }
}

fn joined_neighbor(joined: [i32], sketch: Sketch, spot: Size) -> Int? {
  proved require spot < joined.size == sketch.size()
    and joined[spot] < 0
    and sketch.clearance[spot] > 0
  claim if result is some(next) {
    walking.can_step(sketch, any_paper, next, spot) and joined[next] >= 0
  }

  claim result is not none or every next, to in joined {
    to < 0 or not walking.can_step(sketch, any_paper, spot, next)
  }

  for direction in 0..4 {
    next = step(sketch, spot, direction)
    if joined[next] >= 0 and sketch.is_paper(next) { return next }
  }

  proof walking.has_four_steps(sketch, spot)
  none
}
