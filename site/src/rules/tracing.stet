// Which spot of the dog's grid each of the picture's pixels takes its color from. A spot that a
// fine line runs through has paper on both sides, so its own color won't do for all of its pixels.
import ./fencing { Fencing, no_fences }
import ./hatching { do_touch }
import ./layer { blank }
import ./patches { Patches, are_the_patches, find_patches, nearest_in_reach }
import ./plan { nook_width }
import ./race { nobody }
import ./scaling { Span, under_middle, under_middles }
import ./scan { Scan }
import ./sides {
  are_joined, has_open_middle, has_sealed_middle, is_clear, is_outlined, is_sealed, leads_to,
  leads_to_room, looks_onto, middle_x, middle_y, no_dust, sealed_spots, spot_under,
}
import ./sketch { Sketch }
import ./stick { clearance_for }
import ./walking { any_paper, can_walk, is_enclosure, is_wide, step }

part proofs/tracing

// What a pixel holds until it has a spot. One that never gets one is on a page with no rooms.
const paper = -1
const ink = -2
const margin = -3

// What's only worked out if there are fences.
pub type Fenced {
  // Whether a fence keeps the patches off each spot.
  is_cut: List<Bool>,
  // What each spot's middle is joined to, once the paper under the fences has its colors.
  joined: List<i32>,
}

// `spots` has a margin of one pixel all round, so that a step needn't look out for the page's edge.
pub type Tracing {
  pub readonly width: Span,
  pub readonly height: Span,
  spots: List<i32>,
  // 1 for each of those that was traced over paper from a room, and not under a line or a fence. A
  // browser takes over a second to make and pass on this many Bools.
  open_pixels: List<u8>,
  // For each spot of the grid, the one that its middle is joined to by paper, or `paper` or `ink`.
  joined: List<i32>,
  pub readonly patches: Patches?,
  pub readonly fenced: Fenced?,
  // What it was traced from.
  pub readonly scan: ProofOnly<Scan>,
  pub readonly sketch: ProofOnly<Sketch>,
}
  claim @width == @scan.width >= @sketch.width and @height == @scan.height >= @sketch.height
  claim @spots.size == (@width + 2) * (@height + 2)
  // Paper that's joined to any room takes its color from a spot that it's joined to. In a wide spot
  // it's that one.
  claim every y in 0..@height {
    every x in 0..@width {
      keeps_to_its_side(@scan, @sketch, x, y, spot_in(@spots, @width, x, y))
    }
  }
  claim marks_open_pixels(@scan, @sketch, @open_pixels)
  // The grid's paper is open just where it's joined to a room, on the picture or over the grid.
  claim is_joined_up(@scan, @sketch, @joined)
  claim is_enclosure(@sketch, any_paper, open_spots(@sketch, @joined))
  // The patches are those that the picture's sealed paper makes, and that paper has their color.
  claim are_the_patches(
    @patches,
    @sketch,
    sealed_spots(@scan, @sketch),
    off_limits(open_spots(@sketch, @joined), @fenced?.is_cut),
  )
  claim every y in 0..@height {
    every x in 0..@width {
      keeps_to_its_patch(@scan, @sketch, @patches, x, y, spot_in(@spots, @width, x, y))
    }
  }
  // The colors meet under the lines, so either every pixel has a spot or none has.
  claim every y in 0..@height {
    every x in 0..@width {
      (spot_in(@spots, @width, x, y) >= 0) == (spot_in(@spots, @width, 0, 0) >= 0)
    }
  }

// `sketch` has a wall wherever the scan has a line, and both already have the fences on them.
pub fn Tracing.new(scan: Scan, sketch: Sketch, fencing: Fencing = no_fences()) -> Tracing {
  require scan.width >= sketch.width and scan.height >= sketch.height
  claim identical(result.scan, scan) and identical(result.sketch, sketch)
  claim every spot, is_fence in fencing.marks() { result.is_cut_at(spot) or not is_fence }
  claim if identical(fencing, no_fences()) { result.fenced is none }

  (width, height) = (scan.width, scan.height)
  var spots = seeded(scan, sketch)
  spec seeds = spots

  // From there each color goes as far as the paper does, and only then under the lines.
  var shore = spread(edit spots, width, rim(spots, width))
  proof traces_the_paper(scan, sketch, seeds, spots, shore)
  spec traced = spots
  open_pixels = with_spots(spots)
  proof finds_open_pixels(scan, sketch, spots, open_pixels)
  var joined = at_middles(spots, width, height, sketch)
  spec middles = joined
  join_past_dust(edit joined, sketch)
  proof joins_up(scan, sketch, spots, middles, joined)
  is_open = List.filled_by(sketch.size(), spot => sketch.is_paper(spot) and joined[spot] >= 0)
  has_sealed = with_sealed_paper(spots, width, height, sketch)
  proof finds_sealed_spots(scan, sketch, spots, has_sealed)
  is_cut = fencing.cuts(sketch, has_sealed, is_open)
  is_off_limits = List.filled_by(sketch.size(), spot => is_open[spot] or is_cut?.get(spot) == true)
  prove is_off_limits == off_limits(open_spots(sketch, joined), is_cut)
  patches = find_patches(sketch, has_sealed, is_off_limits)
  if patches is some(found) {
    fill_patches(edit spots, edit shore, width, height, found)
    proof leaves_no_paper_beside_patch(scan, sketch, found, is_off_limits, traced, spots)
  }

  // The paper under the fences comes before the lines, so no color gets to it from behind one.
  spec filled = spots
  var fenced: Fenced? = none
  if is_cut is some(cuts) {
    spread_under_fences(edit spots, edit shore, width, height, fencing, patches)
    fenced = Fenced { is_cut: cuts, joined: at_middles(spots, width, height, sketch) }
  }

  spec uncovered = spots
  last_shore = spread(edit spots, width, shore, is_under_ink: true)
  proof keeps_its_rules(
    scan, sketch, patches, is_off_limits, traced, filled, uncovered, spots, last_shore,
  )
  Tracing {
    width,
    height,
    spots,
    open_pixels,
    joined,
    patches,
    fenced,
    scan: proof_only(scan),
    sketch: proof_only(sketch),
  }
}

// Gives the pixels of each wide spot that spot.
fn seeded(scan: Scan, sketch: Sketch) -> List<i32> {
  claim is_seeded_to(scan, sketch, result, 0, scan.height)

  (width, height) = (scan.width, scan.height)
  var spots = List.filled((width + 2) * (height + 2), i32(margin))

  // Every room has a spot that's this wide. Such a spot is ringed with paper, so no line between
  // two rooms runs through it, and its pixels can keep its color.
  least_clearance = clearance_for(nook_width(1))
  columns = under_middles(width, sketch.width)
  for y, row in under_middles(height, sketch.height) {
    start = row_start(width, y)
    for x, column in columns {
      invariant is_seeded_to(scan, sketch, spots, x, y)

      spot = row * sketch.width + column
      spots[start + x] = if sketch.clearance[spot] >= least_clearance {
        i32(spot)
      } else if scan.is_ink_at(x, y) {
        ink
      } else {
        paper
      }
    }
  }

  spots
}

fn row_start(width: Span, y: Int) -> Int { (y + 1) * (width + 2) + 1 }

fn strides(width: Span) -> [i32; 4] { [1, -1, i32(width + 2), -i32(width + 2)] }

// The pixels that have a spot, and are next to one that hasn't.
fn rim(spots: [i32], width: Span) -> List<i32> {
  claim is_rim(spots, width, result)

  var found = List<i32>()
  steps = strides(width)
  for pixel, spot in spots {
    invariant have_spots(spots, found)
    invariant every a in 0..spots.size {
      every b in 0..pixel {
        if spots[a] >= 0 and are_neighbors(width, a, b) and is_free(spots[b], true) {
          is_among(found, a)
        }
      }
    }

    if spot >= 0 or spot == margin { continue }
    for stride in steps {
      if spots[pixel + stride] >= 0 { found.push(i32(pixel + stride)) }
    }
  }

  found
}

// Each pixel of the front hands its spot on to its free neighbors, and they to theirs. Returns the
// pixels at which ink was in the way.
fn spread(
  edit spots: List<i32>,
  width: Span,
  take front: List<i32>,
  is_under_ink: Bool = false,
) -> List<i32> {
  proved require have_spots(spots, front)
  spec was_rim = is_rim(old spots, width, old front)
  claim has_flowed(old spots, spots, width, is_under_ink) and have_spots(spots, result)
  claim if was_rim { has_spread(spots, width, result, is_under_ink, [], []) }
  claim has_gone_on(old spots, spots, width, result, is_under_ink, [], [])

  var shore = List<i32>(), next_front = List<i32>()
  steps = strides(width)
  while not front.is_empty() {
    for done, pixel in front {
      invariant if was_rim {
        has_spread(spots, width, shore, is_under_ink, front[done..], next_front)
      }

      for tried, stride in steps {
        invariant have_spots(spots, front)
          and have_spots(spots, shore)
          and have_spots(spots, next_front)
        invariant if was_rim {
          has_spread(spots, width, shore, is_under_ink, front[done..], next_front)
        }

        invariant has_gone_on(
          old spots,
          spots,
          width,
          shore,
          is_under_ink,
          front[done..],
          next_front,
        )
        invariant every i in 0..tried {
          has_tried(spots, shore, is_under_ink, pixel, pixel + steps[i])
        }

        next = pixel + stride
        if spots[next] == paper or (spots[next] == ink and is_under_ink) {
          spots[next] = spots[pixel]
          next_front.push(next)
        } else if spots[next] == ink {
          shore.push(pixel)
        }
      }
    }

    front.clear()
    front = replace(edit next_front, front)
  }

  shore
}

// 1 for each pixel that has a spot.
fn with_spots(spots: [i32]) -> List<u8> {
  claim result.size == spots.size
    and every pixel, spot in spots { (result[pixel] == 1) == (spot >= 0) }

  var marks = List.filled(spots.size, u8(1))
  for pixel, spot in spots {
    if spot < 0 { marks[pixel] = 0 }
  }

  marks
}

// What each spot has at its middle, or just off it if that's on a fine line.
fn at_middles(spots: [i32], width: Span, height: Span, sketch: Sketch) -> List<i32> {
  proved require width >= sketch.width and height >= sketch.height
  claim result.size == sketch.size()
  claim every spot, found in result { is_at_middle(spots, width, height, sketch, spot, found) }

  (columns, rows) = (under_middles(sketch.width, width), under_middles(sketch.height, height))
  reach = min(width / sketch.width, height / sketch.height) / 2
  List.filled_by(sketch.size(), spot => {
    middle = row_start(width, rows[spot / sketch.width]) + columns[spot % sketch.width]
    found = spots[middle]
    if found != ink { return found }
    across = max(spots[middle - reach], spots[middle + reach])
    down = max(spots[middle - (width + 2) * reach], spots[middle + (width + 2) * reach])
    max(found, max(across, down))
  })
}

// Dust can hide the middle of a spot of paper, which is then joined to whatever its neighbors are.
fn join_past_dust(edit joined: List<i32>, sketch: Sketch) {
  proved require joined.size == sketch.size()
  claim has_walked(sketch, old joined, joined)
  claim is_waiting_on(sketch, joined, [], -1)

  var waiting = List<i32>()
  for spot, to in joined {
    invariant every other in 0..spot {
      joined[other] >= 0 or sketch.clearance[other] == 0 or is_among(waiting, other)
    }

    if to < 0 and sketch.is_paper(spot) { waiting.push(i32(spot)) }
  }

  while waiting.pop() is some(spot) {
    invariant has_walked(sketch, old joined, joined) and are_paper(sketch, waiting)
    invariant is_waiting_on(sketch, joined, waiting, -1)

    if joined[spot] >= 0 { continue }
    from = joined_neighbor(joined, sketch, spot) else continue
    proof walks_past(sketch, old joined, joined, from, spot)
    joined[spot] = joined[from]
    for direction in 0..4 {
      invariant every tried in 0..direction {
        other = step(sketch, spot, tried)
        joined[other] >= 0 or sketch.clearance[other] == 0 or is_among(waiting, other)
      }

      next = step(sketch, spot, direction)
      if joined[next] < 0 and sketch.is_paper(next) { waiting.push(i32(next)) }
    }

    proof walking.has_four_steps(sketch, spot)
  }
}

fn joined_neighbor(joined: [i32], sketch: Sketch, spot: Size) -> Int? {
  proved require spot < joined.size == sketch.size()
    and joined[spot] < 0
    and sketch.clearance[spot] > 0
  claim if result is some(next) {
    walking.can_step(sketch, any_paper, next, spot) and joined[next] >= 0
  }

  claim result is not none or every next, to in joined {
    to < 0 or not walking.can_step(sketch, any_paper, spot, next)
  }

  for direction in 0..4 {
    next = step(sketch, spot, direction)
    if joined[next] >= 0 and sketch.is_paper(next) { return next }
  }

  proof walking.has_four_steps(sketch, spot)
  none
}

// Whether each spot has a pixel that's still `paper`, though the rooms' colors have spread.
fn with_sealed_paper(spots: [i32], width: Span, height: Span, sketch: Sketch) -> List<Bool> {
  claim is_marked_to(spots, width, height, sketch, result, 0, height)

  var has_sealed = List.filled(sketch.size(), false)
  columns = under_middles(width, sketch.width)
  for y, row in under_middles(height, sketch.height) {
    invariant is_marked_to(spots, width, height, sketch, has_sealed, 0, y)

    pixels = spots[row_start(width, y)..][..width]
    if not pixels.has(paper) { continue }
    for x, column in columns {
      invariant is_marked_to(spots, width, height, sketch, has_sealed, x, y)

      if pixels[x] == paper { has_sealed[row * sketch.width + column] = true }
    }
  }

  has_sealed
}

// Gives a spot to the sealed paper of each patch. Those pixels of it that are next to ink join
// the shore.
fn fill_patches(
  edit spots: List<i32>,
  edit shore: List<i32>,
  width: Span,
  height: Span,
  patches: Patches,
) {
  proved require spots.size == (width + 2) * (height + 2) and have_spots(spots, shore)
  claim is_filled_to(old spots, spots, patches.floor, patches, width, height, 0, height)
  claim is_new_shore(old spots, spots, width, shore)
  claim every pixel in old shore { is_among(shore, pixel) }

  (columns, steps) = (under_middles(width, patches.floor.width), strides(width))
  for y, row in under_middles(height, patches.floor.height) {
    invariant is_filled_to(old spots, spots, patches.floor, patches, width, height, 0, y)
    invariant is_new_shore(old spots, spots, width, shore)

    start = row_start(width, y)
    if not spots[start..start + width].has(paper) { continue }
    sources = patches.sources[row * patches.floor.width..]
    for x, column in columns {
      pixel = start + x
      if spots[pixel] != paper or sources[column] == nobody { continue }
      spots[pixel] = sources[column]
      if steps.any(stride => spots[pixel + stride] == ink) { shore.push(i32(pixel)) }
    }
  }
}

fn spread_under_fences(
  edit spots: List<i32>,
  edit shore: List<i32>,
  width: Span,
  height: Span,
  fencing: Fencing,
  patches: Patches?,
) {
  proved require is_rim(spots, width, shore)
  claim is_rim(spots, width, shore) and has_filled_in(old spots, spots, patches)

  // The strokes are left for last, so that the colors meet on them and not along the spots' edges.
  uncover(edit spots, edit shore, width, fencing.verges)
  uncover(edit spots, edit shore, width, fencing.covered)
  if patches is some(found) {
    fill_covered_cells(edit spots, edit shore, width, height, fencing.covered, found)
  }
}

// Gives back some paper that the fences have covered, and spreads the colors beside it over that.
fn uncover(edit spots: List<i32>, edit shore: List<i32>, width: Span, pixels: [Int]) {
  proved require is_rim(spots, width, shore)
  claim is_rim(spots, width, shore) and has_filled_in(old spots, spots, none)

  var front = List<i32>()
  steps = strides(width)
  for pixel in pixels {
    at = row_start(width, pixel / width) + pixel % width
    if spots[at] != ink { continue }
    spots[at] = paper
    for stride in steps {
      if spots[at + stride] >= 0 { front.push(i32(at + stride)) }
    }
  }

  spread_from(edit spots, edit shore, width, front)
}

// Spreads from just a part of the shore, since all of it may be far longer.
fn spread_from(edit spots: List<i32>, edit shore: List<i32>, width: Span, take front: List<i32>) {
  proved require is_rim(spots, width, shore) and have_spots(spots, front)
  claim is_rim(spots, width, shore) and has_filled_in(old spots, spots, none)

  shore.append(spread(edit spots, width, front))
}

// A fence can cover a whole cell of cross-hatching, which no color then gets to over paper. It has
// that of the patch beside it, or it could show the room behind the outline.
fn fill_covered_cells(
  edit spots: List<i32>,
  edit shore: List<i32>,
  width: Span,
  height: Span,
  pixels: [Int],
  patches: Patches,
) {
  proved require is_rim(spots, width, shore)
  claim is_rim(spots, width, shore) and has_filled_in(old spots, spots, patches)

  var front = List<i32>()
  grid = patches.floor
  (columns, rows) = (under_middles(width, grid.width), under_middles(height, grid.height))
  for pixel in pixels {
    (x, y) = (pixel % width, pixel / width)
    at = row_start(width, y) + x
    if spots[at] != paper { continue }
    spot = rows[y] * grid.width + columns[x]
    source = nearest_in_reach(grid, spot, near => patches.patch_of[near] != nobody) else continue
    spots[at] = i32(source)
    front.push(i32(at))
  }

  shore.extend(front)
  spread_from(edit spots, edit shore, width, front)
}

pub fn Tracing.is_inside_patch(self, spot: Int) -> Bool {
  @patches is some(patches) and patches.patch_of[spot] != nobody and patches.floor.is_paper(spot)
}

pub fn Tracing.is_cut_at(self, spot: Int) -> Bool {
  @fenced is some(fenced) and fenced.is_cut.get(spot) == true
}

// What a spot has at its middle: paper that's joined to a wide spot, paper that isn't, or ink.
pub type Ground = joined_to(Size) | sealed | inked

pub fn Tracing.ground_at(self, spot: Int) -> Ground { ground_of(@joined[spot]) }

// The same, once the paper under any fences has its colors.
pub fn Tracing.ground_under_fences(self, spot: Int) -> Ground {
  if @fenced is some(fenced) { ground_of(fenced.joined[spot]) } else { @ground_at(spot) }
}

fn ground_of(traced: Int) -> Ground {
  if traced >= 0 { :joined_to(traced) } else if traced == paper { :sealed } else { :inked }
}

// The spot whose color a pixel shows, if it's paper that's joined to a room.
pub fn Tracing.shown_on_paper(self, x: Int, y: Int) -> Int? {
  require 0 <= x < @width and 0 <= y < @height
  claim if not @scan.has_ink(x, y) and leads_to_room(@scan, @sketch, x, y) {
    result == @spot_at(x, y)
  }

  // The harm: it's never a spot that's behind a line.
  claim if result is some(spot) { leads_to(@scan, @sketch, x, y, spot) }

  pixel = row_start(@width, y) + x
  if @open_pixels[pixel] == 1 { @spots[pixel] } else { none }
}

// The spot whose color any pixel shows. It's negative on a page with no rooms.
pub fn Tracing.shown_at(self, x: Int, y: Int) -> Int {
  claim result == @spot_at(x, y)

  @spots[row_start(@width, y) + x]
}

// The spot is paper on the grid, and the picture joins it to some room.
pub spec fn Tracing.is_open(self, spot: Int) -> Bool {
  open_spots(@sketch, @joined).get(spot) == true
}

pub spec fn Tracing.is_on_floor_of_patch(self, spot: Int) -> Bool {
  is_in_patch(@patches, spot) and @patches is some(patches) and patches.floor.clearance[spot] > 0
}

// The layer of color at any size, from `flats`, which has a color for each spot.
pub fn Tracing.layer(self, flats: [i32], width: Span, height: Span) -> List<i32> {
  claim result.size == width * height
  claim every color in result { color == blank or flats.has(color) }

  // Each pixel has the color of the spot that the scan's pixel under its middle was traced to.
  claim every pixel, color in result {
    color == @color_at(flats, width, height, pixel % width, pixel / width)
  }

  var layer = List.filled(width * height, i32(blank))
  columns = under_middles(width, @width)
  for y, row in under_middles(height, @height) {
    spots = @spots[row_start(@width, row)..]
    for x, column in columns {
      invariant is_drawn_to(self, flats, width, height, layer, x, y)

      if spots[column] >= 0 { layer[y * width + x] = flats[spots[column]] }
    }
  }

  layer
}

pub spec fn Tracing.color_at(self, flats: [i32], width: Int, height: Int, x: Int, y: Int) -> Int {
  flats.get(@spot_at(under_middle(x, width, @width), under_middle(y, height, @height))) else blank
}

// Each spot is joined to one that it looks onto, or else that some paper which it can walk to does.
pub spec fn is_joined_up(scan: Scan, sketch: Sketch, joined: [i32]) -> Bool {
  joined.size == sketch.size() and every spot, to in joined {
    if to >= 0 {
      looks_onto(scan, sketch, spot, to)
        or (sketch.clearance[spot] > 0 and any from in 0..joined.size {
          can_walk(sketch, any_paper, from, spot) and looks_onto(scan, sketch, from, to)
        })
    } else {
      not is_wide(sketch, spot)
        and not has_open_middle(scan, sketch, spot)
        and (to == paper or not has_sealed_middle(scan, sketch, spot))
    }
  }
}

pub spec fn open_spots(sketch: Sketch, joined: [i32]) -> [Bool] {
  range_list(0, sketch.size())
    .map(spot => sketch.clearance[spot] > 0 and joined.get(spot) is some(to) and to >= 0)
}

// Any ink in a wide spot is only a fleck.
pub spec fn marks_open_pixels(scan: Scan, sketch: Sketch, marks: [u8]) -> Bool {
  every y in 0..scan.height {
    every x in 0..scan.width {
      (marks.get(place(scan.width, x, y)) == 1)
        == (is_wide(sketch, spot_under(sketch, scan.width, scan.height, x, y))
          or (not scan.has_ink(x, y) and leads_to_room(scan, sketch, x, y)))
    }
  }
}

// A fence is no more a stroke of hatching than a room's paper is.
pub spec fn off_limits(is_open: [Bool], is_cut: List<Bool>?) -> [Bool] {
  range_list(0, is_open.size).map(spot => is_open[spot] or is_cut?.get(spot) == true)
}

// Sealed paper in a patch has the patch's color. No pixel has that of any other narrow spot.
pub spec fn keeps_to_its_patch(
  scan: Scan,
  sketch: Sketch,
  found: Patches?,
  x: Int,
  y: Int,
  spot: Int,
) -> Bool {
  source = source_of(found, spot_under(sketch, scan.width, scan.height, x, y))
  (if source != nobody and is_sealed(scan, sketch, x, y) { spot == source })
    and is_shown(sketch, found, spot)
}

pub spec fn source_of(found: Patches?, spot: Int) -> Int {
  patches = found else return nobody
  patches.sources.get(spot) else nobody
}

pub spec fn is_in_patch(found: Patches?, spot: Int) -> Bool {
  found is some(patches) and patches.patch_of.get(spot) is some(patch) and patch != nobody
}

pub spec fn is_shown(sketch: Sketch, found: Patches?, spot: Int) -> Bool {
  spot < 0 or is_wide(sketch, spot) or is_in_patch(found, spot)
}

pub spec fn keeps_to_its_side(scan: Scan, sketch: Sketch, x: Int, y: Int, spot: Int) -> Bool {
  own = spot_under(sketch, scan.width, scan.height, x, y)
  if is_wide(sketch, own) { return spot == own }
  if not scan.has_ink(x, y) and leads_to_room(scan, sketch, x, y) {
    leads_to(scan, sketch, x, y, spot)
  }
}

pub spec fn spot_in(spots: [i32], width: Int, x: Int, y: Int) -> Int {
  spots.get(place(width, x, y)) else margin
}

// The spot whose color a pixel of the scan shows. It's negative if there's none.
pub spec fn Tracing.spot_at(self, x: Int, y: Int) -> Int { spot_in(@spots, @width, x, y) }

pub spec fn place(width: Int, x: Int, y: Int) -> Int { (y + 1) * (width + 2) + 1 + x }
