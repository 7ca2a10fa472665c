part of tracing

// Where a place in `spots` is on the picture. In the margin it's just off it.
spec fn column_of(width: Span, pixel: Int) -> Int { pixel % (width + 2) - 1 }

spec fn row_of(width: Span, pixel: Int) -> Int { pixel / (width + 2) - 1 }

spec fn are_neighbors(width: Span, a: Int, b: Int) -> Bool {
  b == a + 1 or b == a - 1 or b == a + width + 2 or b == a - width - 2
}

proof fn has_place(width: Span, height: Span, x: Int, y: Int) {
  require -1 <= x <= width and -1 <= y <= height

  spec pixel = place(width, x, y)
  claim 0 <= pixel < (width + 2) * (height + 2)
  claim column_of(width, pixel) == x and row_of(width, pixel) == y
}

// What a pixel holds before any color has spread.
spec fn seed(scan: Scan, sketch: Sketch, x: Int, y: Int) -> Int {
  if not scan.has_pixel(x, y) { return margin }
  spot = spot_under(sketch, scan.width, scan.height, x, y)
  if is_wide(sketch, spot) { spot } else if scan.has_ink(x, y) { ink } else { paper }
}

spec fn is_seeded_to(scan: Scan, sketch: Sketch, spots: [i32], column: Int, row: Int) -> Bool {
  spots.size == (scan.width + 2) * (scan.height + 2) and every pixel, spot in spots {
    (x, y) = (column_of(scan.width, pixel), row_of(scan.width, pixel))
    spot == if y < row or (y == row and x < column) { seed(scan, sketch, x, y) } else { margin }
  }
}

spec fn is_free(spot: Int, is_under_ink: Bool) -> Bool {
  spot == paper or (spot == ink and is_under_ink)
}

spec fn is_among(pixels: [i32], pixel: Int) -> Bool {
  any other in pixels { other == pixel }
}

spec fn have_spots(spots: [i32], pixels: [i32]) -> Bool {
  every pixel in pixels { 0 <= pixel < spots.size and spots[pixel] >= 0 }
}

// The front has every pixel from which a color could go on.
spec fn is_rim(spots: [i32], width: Span, front: [i32]) -> Bool {
  have_spots(spots, front) and every a in 0..spots.size {
    every b in 0..spots.size {
      if spots[a] >= 0 and are_neighbors(width, a, b) and is_free(spots[b], true) {
        is_among(front, a)
      }
    }
  }
}

// The pixel has handed its spot on to this neighbor if it could, and is on the shore if that's ink.
spec fn has_tried(spots: [i32], shore: [i32], is_under_ink: Bool, pixel: Int, next: Int) -> Bool {
  if 0 <= next < spots.size {
    not is_free(spots[next], is_under_ink) and (spots[next] != ink or is_among(shore, pixel))
  }
}

spec fn has_spread(
  spots: [i32],
  width: Span,
  shore: [i32],
  is_under_ink: Bool,
  front: [i32],
  next_front: [i32],
) -> Bool {
  have_spots(spots, shore)
    and have_spots(spots, front)
    and have_spots(spots, next_front)
    and every a in 0..spots.size {
      every b in 0..spots.size {
        if spots[a] >= 0 and are_neighbors(width, a, b) {
          has_tried(spots, shore, is_under_ink, a, b)
            or is_among(front, a)
            or is_among(next_front, a)
        }
      }
    }
}

// The same for just the pixels that have got a spot since, which holds whatever the front was.
spec fn has_gone_on(
  before: [i32],
  spots: [i32],
  width: Span,
  shore: [i32],
  is_under_ink: Bool,
  front: [i32],
  next_front: [i32],
) -> Bool {
  before.size == spots.size and every a in 0..spots.size {
    every b in 0..spots.size {
      if spots[a] != before[a] and are_neighbors(width, a, b) {
        has_tried(spots, shore, is_under_ink, a, b) or is_among(front, a) or is_among(next_front, a)
      }
    }
  }
}

// Only free pixels have changed, and any spot that they've got is a patch's or was there before.
spec fn has_filled_in(before: [i32], after: [i32], found: Patches?) -> Bool {
  before.size == after.size and every pixel, spot in after {
    spot == before[pixel]
      or (is_free(before[pixel], true)
        and (spot == paper or (spot >= 0 and (is_in_patch(found, spot) or is_among(before, spot)))))
  }
}

spec fn is_dammed(spots: [i32], width: Span, inside: [Bool]) -> Bool {
  inside.size == spots.size and every a in 0..spots.size {
    every b in 0..spots.size {
      if are_neighbors(width, a, b) and spots[a] >= paper and spots[b] >= paper {
        inside[a] == inside[b]
      }
    }
  }
}

// This is `are_joined`, for places in `spots`.
spec fn can_flow(spots: [i32], width: Span, from: Int, to: Int) -> Bool {
  opaque

  0 <= from < spots.size and 0 <= to < spots.size and every inside: List<Bool> {
    if is_dammed(spots, width, inside) { inside[from] == inside[to] }
  }
}

// Only free pixels have changed, and each spot has come from a pixel that had it before.
spec fn has_flowed(before: [i32], after: [i32], width: Span, is_under_ink: Bool) -> Bool {
  before.size == after.size and every pixel, spot in after {
    spot == before[pixel]
      or (is_free(before[pixel], is_under_ink)
        and spot >= 0
        and comes_from(before, width, is_under_ink, pixel, spot))
  }
}

spec fn comes_from(before: [i32], width: Span, is_under_ink: Bool, pixel: Int, spot: Int) -> Bool {
  any from in 0..before.size {
    before[from] == spot and (is_under_ink or can_flow(before, width, from, pixel))
  }
}

// A pixel has a spot just if it leads to a room, and then that's a spot that it leads to.
spec fn is_traced(scan: Scan, sketch: Sketch, spots: [i32]) -> Bool {
  spots.size == (scan.width + 2) * (scan.height + 2) and every pixel, spot in spots {
    (x, y) = (column_of(scan.width, pixel), row_of(scan.width, pixel))
    if seed(scan, sketch, x, y) == paper and leads_to_room(scan, sketch, x, y) {
      leads_to(scan, sketch, x, y, spot)
    } else {
      spot == seed(scan, sketch, x, y)
    }
  }
}

proof fn neighbors_touch(width: Span, height: Span, a: Int, b: Int) {
  require a >= 0
    and are_neighbors(width, a, b)
    and 0 <= column_of(width, a) < width
    and row_of(width, a) >= 0
  claim (column_of(width, a) - column_of(width, b)).abs()
      + (row_of(width, a) - row_of(width, b)).abs()
    == 1
}

proof fn clear_is_seeded(scan: Scan, sketch: Sketch, x: Int, y: Int) {
  claim is_clear(scan, sketch, no_dust, x, y) == (seed(scan, sketch, x, y) >= paper)
}

// Any outline is a dam.
proof fn flow_joins(scan: Scan, sketch: Sketch, seeds: [i32], from: Int, to: Int) {
  spec width = scan.width

  require is_seeded_to(scan, sketch, seeds, 0, scan.height) and can_flow(seeds, width, from, to)
  require 0 <= from < seeds.size
    and 0 <= to < seeds.size
    and seeds[from] >= paper
    and seeds[to] >= paper

  claim are_joined(
    scan,
    sketch,
    no_dust,
    column_of(width, from),
    row_of(width, from),
    column_of(width, to),
    row_of(width, to),
  )

  prove every inside: List<List<Bool>> {
    if is_outlined(scan, sketch, no_dust, inside) {
      inside[row_of(width, from)][column_of(width, from)]
        == inside[row_of(width, to)][column_of(width, to)]
    }
  } by {
    spec dammed = range_list(0, seeds.size).map(pixel => {
      (x, y) = (column_of(width, pixel), row_of(width, pixel))
      scan.has_pixel(x, y) and inside[y][x]
    })

    prove every a in 0..seeds.size {
      every b in 0..seeds.size {
        if are_neighbors(width, a, b) and seeds[a] >= paper and seeds[b] >= paper {
          dammed[a] == dammed[b]
        }
      }
    } by {
      neighbors_touch(width, scan.height, a, b)
      clear_is_seeded(scan, sketch, column_of(width, a), row_of(width, a))
      clear_is_seeded(scan, sketch, column_of(width, b), row_of(width, b))
    }

    prove is_dammed(seeds, width, dammed)
  }
}

// Once the colors have stopped, the pixels that have one make an outline.
proof fn reaches_all_that_is_joined(
  scan: Scan,
  sketch: Sketch,
  seeds: [i32],
  spots: [i32],
  shore: [i32],
) {
  spec width = scan.width

  require is_seeded_to(scan, sketch, seeds, 0, scan.height)
    and has_flowed(seeds, spots, width, false)
  require has_spread(spots, width, shore, false, [], [])

  claim every y in 0..scan.height {
    every x in 0..width {
      if leads_to_room(scan, sketch, x, y) {
        spots.get(place(width, x, y)) is some(spot) and spot >= 0
      }
    }
  }

  prove every y in 0..scan.height {
    every x in 0..width {
      seeds.get(place(width, x, y)) is some(spot) and spot == seed(scan, sketch, x, y)
    }
  }

  spec inside = range_list(0, scan.height).map(
    y => range_list(0, width).map(x => spots.get(place(width, x, y)) is some(spot) and spot >= 0)
  )
  prove every y in 0..scan.height {
    every x in 0..width {
      if is_clear(scan, sketch, no_dust, x, y) {
        (not is_clear(scan, sketch, no_dust, x + 1, y) or inside[y][x + 1] == inside[y][x])
          and (not is_clear(scan, sketch, no_dust, x, y + 1) or inside[y + 1][x] == inside[y][x])
      }
    }
  } by {
    prove are_neighbors(width, place(width, x, y), place(width, x + 1, y))
    clear_is_seeded(scan, sketch, x, y)
    clear_is_seeded(scan, sketch, x + 1, y)
    clear_is_seeded(scan, sketch, x, y + 1)
  }

  sides.outline_has_all_that_leads_in(scan, sketch, inside)
}

proof fn traces_the_paper(scan: Scan, sketch: Sketch, seeds: [i32], spots: [i32], shore: [i32]) {
  spec width = scan.width

  require is_seeded_to(scan, sketch, seeds, 0, scan.height)
    and has_flowed(seeds, spots, width, false)
  require has_spread(spots, width, shore, false, [], [])

  claim is_traced(scan, sketch, spots)

  reaches_all_that_is_joined(scan, sketch, seeds, spots, shore)
  prove every pixel, spot in spots {
    if spot != seeds[pixel] {
      leads_to(scan, sketch, column_of(width, pixel), row_of(width, pixel), spot)
    }
  } by {
    prove every from in 0..seeds.size {
      if seeds[from] == spot and can_flow(seeds, width, from, pixel) {
        leads_to(scan, sketch, column_of(width, pixel), row_of(width, pixel), spot)
      }
    } by {
      flow_joins(scan, sketch, seeds, from, pixel)
    }
  }
}

spec fn is_drawn_to(
  tracing: Tracing,
  flats: [i32],
  width: Span,
  height: Span,
  layer: [i32],
  column: Int,
  row: Int,
) -> Bool {
  layer.size == width * height and every pixel, color in layer {
    (x, y) = (pixel % width, pixel / width)
    color
      == if y < row or (y == row and x < column) {
        tracing.color_at(flats, width, height, x, y)
      } else {
        blank
      }
  }
}

spec fn is_marked_to(
  spots: [i32],
  width: Span,
  height: Span,
  sketch: Sketch,
  has_sealed: [Bool],
  column: Int,
  row: Int,
) -> Bool {
  has_sealed.size == sketch.size() and every spot, is_marked in has_sealed {
    is_marked == any y in 0..height {
      any x in 0..width {
        (y < row or (y == row and x < column))
          and spot_under(sketch, width, height, x, y) == spot
          and spot_in(spots, width, x, y) == paper
      }
    }
  }
}

proof fn finds_sealed_spots(scan: Scan, sketch: Sketch, spots: [i32], has_sealed: [Bool]) {
  require is_traced(scan, sketch, spots)
  require is_marked_to(spots, scan.width, scan.height, sketch, has_sealed, 0, scan.height)
  claim has_sealed == sealed_spots(scan, sketch)

  prove every y in 0..scan.height {
    every x in 0..scan.width {
      (spot_in(spots, scan.width, x, y) == paper) == is_sealed(scan, sketch, x, y)
    }
  }

  prove every spot, is_marked in has_sealed {
    is_marked == sides.has_sealed_paper(scan, sketch, spot)
  }
}

spec fn is_filled_to(
  before: [i32],
  after: [i32],
  grid: Sketch,
  found: Patches?,
  width: Span,
  height: Span,
  column: Int,
  row: Int,
) -> Bool {
  before.size == after.size and every pixel, spot in after {
    (x, y) = (column_of(width, pixel), row_of(width, pixel))
    is_done = 0 <= x < width and y >= 0 and (y < row or (y == row and x < column))
    source = source_of(found, spot_under(grid, width, height, x, y))
    if is_done and before[pixel] == paper and source != nobody {
      spot == source
    } else {
      spot == before[pixel]
    }
  }
}

// The shore has each pixel that has been filled and is next to ink.
spec fn is_new_shore(before: [i32], after: [i32], width: Span, shore: [i32]) -> Bool {
  before.size == after.size and have_spots(after, shore) and every a in 0..after.size {
    every b in 0..after.size {
      if after[a] != before[a] and are_neighbors(width, a, b) and after[b] == ink {
        is_among(shore, a)
      }
    }
  }
}

proof fn spots_touch(sketch: Sketch, width: Span, height: Span, x: Int, y: Int, a: Int, b: Int) {
  require width >= sketch.width and height >= sketch.height
  require 0 <= x < width and 0 <= y < height and 0 <= a < width and 0 <= b < height
  require (x - a).abs() + (y - b).abs() == 1

  spec one = spot_under(sketch, width, height, x, y)
  spec other = spot_under(sketch, width, height, a, b)
  claim one == other or walking.are_side_by_side(sketch.width, one, other)

  scaling.skips_none(min(x, a), width, sketch.width)
  prove one % sketch.width == under_middle(x, width, sketch.width)
    and one / sketch.width == under_middle(y, height, sketch.height)
}

// Sealed paper that touches a patch's is in the patch too.
proof fn leaves_no_paper_beside_patch(
  scan: Scan,
  sketch: Sketch,
  patches: Patches,
  is_off_limits: [Bool],
  traced: [i32],
  filled: [i32],
) {
  spec width = scan.width

  require width >= sketch.width and scan.height >= sketch.height and is_traced(scan, sketch, traced)
  require are_the_patches(patches, sketch, sealed_spots(scan, sketch), is_off_limits)
  require is_filled_to(traced, filled, sketch, patches, width, scan.height, 0, scan.height)

  claim every a in 0..filled.size {
    every b in 0..filled.size {
      if filled[a] != traced[a] and are_neighbors(width, a, b) { filled[b] != paper }
    }
  }

  prove every a in 0..filled.size {
    every b in 0..filled.size {
      if filled[a] != traced[a] and are_neighbors(width, a, b) and traced[b] == paper {
        filled[b] != paper
      }
    }
  } by {
    spec (x, y, next_x, next_y) =
      (column_of(width, a), row_of(width, a), column_of(width, b), row_of(width, b))
    spec one = spot_under(sketch, width, scan.height, x, y)
    spec other = spot_under(sketch, width, scan.height, next_x, next_y)
    prove is_sealed(scan, sketch, x, y) and is_sealed(scan, sketch, next_x, next_y)
    neighbors_touch(width, scan.height, a, b)
    spots_touch(sketch, width, scan.height, x, y, next_x, next_y)
    prove one == other or do_touch(sketch, sealed_spots(scan, sketch), is_off_limits, one, other)
  }
}

proof fn keeps_its_rules(
  scan: Scan,
  sketch: Sketch,
  found: Patches?,
  is_off_limits: [Bool],
  traced: [i32],
  filled: [i32],
  uncovered: [i32],
  spots: [i32],
  shore: [i32],
) {
  spec width = scan.width

  require is_traced(scan, sketch, traced)
    and are_the_patches(found, sketch, sealed_spots(scan, sketch), is_off_limits)
  require is_filled_to(traced, filled, sketch, found, width, scan.height, 0, scan.height)
  require has_filled_in(filled, uncovered, found)
  require has_flowed(uncovered, spots, width, true)
    and has_spread(spots, width, shore, true, [], [])

  claim every y in 0..scan.height {
    every x in 0..width {
      keeps_to_its_side(scan, sketch, x, y, spot_in(spots, width, x, y))
    }
  } by {
    has_place(width, scan.height, x, y)
  }

  claim every y in 0..scan.height {
    every x in 0..width {
      keeps_to_its_patch(scan, sketch, found, x, y, spot_in(spots, width, x, y))
    }
  } by {
    has_place(width, scan.height, x, y)
  }

  claim every y in 0..scan.height {
    every x in 0..width {
      (spot_in(spots, width, x, y) >= 0) == (spot_in(spots, width, 0, 0) >= 0)
    }
  }

  shows_only_rooms(scan, sketch, found, is_off_limits, traced, filled, uncovered, spots)
  leaves_no_hole(scan, sketch, traced, spots, shore)
}

proof fn shows_only_rooms(
  scan: Scan,
  sketch: Sketch,
  found: Patches?,
  is_off_limits: [Bool],
  traced: [i32],
  filled: [i32],
  uncovered: [i32],
  spots: [i32],
) {
  require is_traced(scan, sketch, traced)
    and are_the_patches(found, sketch, sealed_spots(scan, sketch), is_off_limits)
  require is_filled_to(traced, filled, sketch, found, scan.width, scan.height, 0, scan.height)
  require has_filled_in(filled, uncovered, found) and has_flowed(uncovered, spots, scan.width, true)
  claim every spot in spots { is_shown(sketch, found, spot) }
  claim every pixel, spot in spots { (spot <= margin) == (traced[pixel] <= margin) }

  prove every spot in filled { is_shown(sketch, found, spot) }
}

proof fn leaves_no_hole(scan: Scan, sketch: Sketch, traced: [i32], spots: [i32], shore: [i32]) {
  spec width = scan.width

  require is_traced(scan, sketch, traced) and has_spread(spots, width, shore, true, [], [])
  require spots.size == traced.size
    and every pixel, spot in spots { (spot <= margin) == (traced[pixel] <= margin) }

  claim every y in 0..scan.height {
    every x in 0..width {
      (spot_in(spots, width, x, y) >= 0) == (spot_in(spots, width, 0, 0) >= 0)
    }
  }

  prove every y in 0..scan.height {
    every x in 0..width {
      (spot_in(spots, width, x, y) >= 0) == (spot_in(spots, width, 0, 0) >= 0)
    }
  } by {
    is_like_the_corner(spots, width, scan.height, shore, x, y)
  }
}

proof fn is_like_the_corner(spots: [i32], width: Span, height: Span, shore: [i32], x: Int, y: Int) {
  require has_spread(spots, width, shore, true, [], []) and 0 <= x < width and 0 <= y < height
  require every b in 0..height {
    every a in 0..width { spot_in(spots, width, a, b) > margin }
  }

  claim (spot_in(spots, width, x, y) >= 0) == (spot_in(spots, width, 0, 0) >= 0)
  decreases x + y

  if x + y > 0 {
    spec (a, b) = if x > 0 { (x - 1, y) } else { (x, y - 1) }
    is_like_the_corner(spots, width, height, shore, a, b)
  }
}

spec fn is_at_middle(
  spots: [i32],
  width: Span,
  height: Span,
  sketch: Sketch,
  spot: Int,
  found: Int,
) -> Bool {
  (x, y) = (middle_x(sketch, width, spot), middle_y(sketch, height, spot))
  reach = min(width / sketch.width, height / sketch.height) / 2
  found == spot_in(spots, width, x, y)
    or (spot_in(spots, width, x, y) == ink
      and (found == spot_in(spots, width, x - reach, y)
        or found == spot_in(spots, width, x + reach, y)
        or found == spot_in(spots, width, x, y - reach)
        or found == spot_in(spots, width, x, y + reach)))
}

spec fn are_paper(sketch: Sketch, spots: [i32]) -> Bool {
  every spot in spots { 0 <= spot < sketch.size() and sketch.clearance[spot] > 0 }
}

// Each spot that has been joined since has the join of one that it can walk to.
spec fn has_walked(sketch: Sketch, before: [i32], after: [i32]) -> Bool {
  before.size == after.size == sketch.size() and every spot, to in after {
    to == before[spot]
      or (before[spot] < 0
        and to >= 0
        and sketch.clearance[spot] > 0
        and walks_from(sketch, before, spot, to))
  }
}

spec fn walks_from(sketch: Sketch, before: [i32], spot: Int, to: Int) -> Bool {
  any from in 0..before.size {
    before[from] == to and can_walk(sketch, any_paper, from, spot)
  }
}

// Paper that's next to any joined paper but `latest` is joined too, or waiting to be.
spec fn is_waiting_on(sketch: Sketch, joined: [i32], waiting: [i32], latest: Int) -> Bool {
  every a, to in joined {
    every b in 0..joined.size {
      if to >= 0 and a != latest and walking.can_step(sketch, any_paper, a, b) {
        joined[b] >= 0 or is_among(waiting, b)
      }
    }
  }
}

proof fn walks_past(sketch: Sketch, before: [i32], after: [i32], from: Int, spot: Int) {
  require has_walked(sketch, before, after) and walking.can_step(sketch, any_paper, from, spot)
  claim walks_from(sketch, before, spot, after[from])
}

proof fn reads_pixel(scan: Scan, sketch: Sketch, spots: [i32], x: Int, y: Int) {
  require is_traced(scan, sketch, spots) and -1 <= x <= scan.width and -1 <= y <= scan.height

  spec spot = spot_in(spots, scan.width, x, y)
  claim spot < 0 or leads_to(scan, sketch, x, y, spot)
  claim (spot == paper) == is_sealed(scan, sketch, x, y)
  claim spot != ink or scan.has_ink(x, y)
  claim if scan.has_pixel(x, y)
      and is_wide(sketch, spot_under(sketch, scan.width, scan.height, x, y)) {
    spot >= 0
  }

  claim if not scan.has_ink(x, y) and scan.has_pixel(x, y) and leads_to_room(scan, sketch, x, y) {
    spot >= 0
  }

  has_place(scan.width, scan.height, x, y)
}

proof fn reads_middle(scan: Scan, sketch: Sketch, spots: [i32], spot: Int, to: Int) {
  require scan.width >= sketch.width and scan.height >= sketch.height and 0 <= spot < sketch.size()
  require is_traced(scan, sketch, spots)
    and is_at_middle(spots, scan.width, scan.height, sketch, spot, to)
  claim to < 0 or looks_onto(scan, sketch, spot, to)
  claim to >= 0 or (not is_wide(sketch, spot) and not has_open_middle(scan, sketch, spot))
  claim to == paper or not has_sealed_middle(scan, sketch, spot)

  spec (x, y) = (middle_x(sketch, scan.width, spot), middle_y(sketch, scan.height, spot))
  spec reach = min(scan.width / sketch.width, scan.height / sketch.height) / 2
  scaling.comes_back(spot % sketch.width, sketch.width, scan.width)
  scaling.comes_back(spot / sketch.width, sketch.height, scan.height)
  reads_pixel(scan, sketch, spots, x, y)
  reads_pixel(scan, sketch, spots, x - reach, y)
  reads_pixel(scan, sketch, spots, x + reach, y)
  reads_pixel(scan, sketch, spots, x, y - reach)
  reads_pixel(scan, sketch, spots, x, y + reach)
}

proof fn joins_up(scan: Scan, sketch: Sketch, spots: [i32], middles: [i32], joined: [i32]) {
  require scan.width >= sketch.width
    and scan.height >= sketch.height
    and is_traced(scan, sketch, spots)
  require every spot, to in middles {
    is_at_middle(spots, scan.width, scan.height, sketch, spot, to)
  }

  require has_walked(sketch, middles, joined) and is_waiting_on(sketch, joined, [], -1)
  claim is_joined_up(scan, sketch, joined)
  claim is_enclosure(sketch, any_paper, open_spots(sketch, joined))

  prove every spot, to in middles {
    (to < 0 or looks_onto(scan, sketch, spot, to))
      and (to >= 0 or (not is_wide(sketch, spot) and not has_open_middle(scan, sketch, spot)))
      and (to == paper or not has_sealed_middle(scan, sketch, spot))
  } by {
    reads_middle(scan, sketch, spots, spot, to)
  }
}

proof fn finds_open_pixels(scan: Scan, sketch: Sketch, spots: [i32], marks: [u8]) {
  require is_traced(scan, sketch, spots) and marks.size == spots.size
  require every pixel, spot in spots { (marks[pixel] == 1) == (spot >= 0) }
  claim marks_open_pixels(scan, sketch, marks)
}
