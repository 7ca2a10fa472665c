// Which spot of the dog's grid each of the picture's pixels takes its color from. A spot that a
// fine line runs through has paper on both sides, so its own color won't do for all of its pixels.
import ./fencing { Fencing, no_fences }
import ./hatching { do_touch }
import ./layer { blank }
import ./nearby { nearest_in_reach }
import ./patches { Patches, are_the_patches, find_patches }
import ./plan { nook_width }
import ./race { nobody }
import ./scaling { Span, under_middle, under_middles }
import ./scan { Scan }
import ./sides {
  are_joined, has_open_middle, has_sealed_middle, is_clear, is_outlined, is_sealed, leads_to,
  leads_to_room, looks_onto, middle_x, middle_y, no_dust, sealed_spots, spot_under,
}
import ./sketch { Sketch }
import ./stick { clearance_for }
import ./walking { any_paper, can_walk, is_enclosure, is_wide, step }

part tracing/spread, tracing/paper, tracing/hatching, tracing/fences, proofs/tracing

// What a pixel holds until it has a spot. One that never gets one is on a page with no rooms.
const paper = -1
const ink = -2
const margin = -3

// `spots` has a margin of one pixel all round, so that a step needn't look out for the page's edge.
pub type Tracing {
  pub readonly width: Span,
  pub readonly height: Span,
  spots: List<i32>,
  // 1 for each of those that was traced over paper from a room, and not under a line or a fence. A
  // browser takes over a second to make and pass on this many Bools.
  open_pixels: List<u8>,
  // For each spot of the grid, the one that its middle is joined to by paper, or `paper` or `ink`.
  joined: List<i32>,
  pub readonly patches: Patches?,
  pub readonly fenced: Fenced?,
  // What it was traced from.
  pub readonly scan: ProofOnly<Scan>,
  pub readonly sketch: ProofOnly<Sketch>,
}
  claim @width == @scan.width >= @sketch.width and @height == @scan.height >= @sketch.height
  claim @spots.size == (@width + 2) * (@height + 2)
  // Paper that's joined to any room takes its color from a spot that it's joined to. In a wide spot
  // it's that one.
  claim every y in 0..@height {
    every x in 0..@width {
      keeps_to_its_side(@scan, @sketch, x, y, spot_in(@spots, @width, x, y))
    }
  }
  claim marks_open_pixels(@scan, @sketch, @open_pixels)
  // The grid's paper is open just where it's joined to a room, on the picture or over the grid.
  claim is_joined_up(@scan, @sketch, @joined)
  claim is_enclosure(@sketch, any_paper, open_spots(@sketch, @joined))
  // The patches are those that the picture's sealed paper makes, and that paper has their color.
  claim are_the_patches(
    @patches,
    @sketch,
    sealed_spots(@scan, @sketch),
    off_limits(open_spots(@sketch, @joined), @fenced?.is_cut),
  )
  claim every y in 0..@height {
    every x in 0..@width {
      keeps_to_its_patch(@scan, @sketch, @patches, x, y, spot_in(@spots, @width, x, y))
    }
  }
  // The colors meet under the lines, so either every pixel has a spot or none has.
  claim every y in 0..@height {
    every x in 0..@width {
      (spot_in(@spots, @width, x, y) >= 0) == (spot_in(@spots, @width, 0, 0) >= 0)
    }
  }

// The colors spread over the open paper, then the patches, then the paper under the fences, and
// last under the lines. `sketch` has a wall wherever the scan has a line, and both already have the
// fences.
pub fn Tracing.new(scan: Scan, sketch: Sketch, fencing: Fencing = no_fences()) -> Tracing {
  require scan.width >= sketch.width and scan.height >= sketch.height
  claim identical(result.scan, scan) and identical(result.sketch, sketch)
  claim every spot, is_fence in fencing.marks() { result.is_cut_at(spot) or not is_fence }
  claim if identical(fencing, no_fences()) { result.fenced is none }

  var (spots, shore) = trace_paper(scan, sketch)
  spec traced = spots
  open_pixels = with_spots(spots)
  proof finds_open_pixels(scan, sketch, spots, open_pixels)
  joined = join_spots(spots, scan, sketch)

  (patches, is_cut) = trace_patches(edit spots, edit shore, scan, sketch, joined, fencing)
  spec filled = spots

  // The paper under the fences comes before the lines, so no color gets to it from behind one.
  var fenced: Fenced? = none
  if is_cut is some(cuts) {
    trace_fences(edit spots, edit shore, scan.width, scan.height, fencing, patches)
    fenced = Fenced { is_cut: cuts, joined: at_middles(spots, scan.width, scan.height, sketch) }
  }

  spec uncovered = spots
  last_shore = spread(edit spots, scan.width, shore, is_under_ink: true)
  spec is_off_limits = off_limits(open_spots(sketch, joined), is_cut)
  proof keeps_its_rules(
    scan, sketch, patches, is_off_limits, traced, filled, uncovered, spots, last_shore,
  )
  Tracing {
    width: scan.width,
    height: scan.height,
    spots,
    open_pixels,
    joined,
    patches,
    fenced,
    scan: proof_only(scan),
    sketch: proof_only(sketch),
  }
}

pub fn Tracing.is_inside_patch(self, spot: Int) -> Bool {
  @patches is some(patches) and patches.patch_of[spot] != nobody and patches.floor.is_paper(spot)
}

pub fn Tracing.is_cut_at(self, spot: Int) -> Bool {
  @fenced is some(fenced) and fenced.is_cut.get(spot) == true
}

// What a spot has at its middle: paper that's joined to a wide spot, paper that isn't, or ink.
pub type Ground = joined_to(Size) | sealed | inked

pub fn Tracing.ground_at(self, spot: Int) -> Ground { ground_of(@joined[spot]) }

// The same, once the paper under any fences has its colors.
pub fn Tracing.ground_under_fences(self, spot: Int) -> Ground {
  if @fenced is some(fenced) { ground_of(fenced.joined[spot]) } else { @ground_at(spot) }
}

fn ground_of(traced: Int) -> Ground {
  if traced >= 0 { :joined_to(traced) } else if traced == paper { :sealed } else { :inked }
}

// The spot whose color a pixel shows, if it's paper that's joined to a room.
pub fn Tracing.shown_on_paper(self, x: Int, y: Int) -> Int? {
  require 0 <= x < @width and 0 <= y < @height
  claim if not @scan.has_ink(x, y) and leads_to_room(@scan, @sketch, x, y) {
    result == @spot_at(x, y)
  }

  // The harm: it's never a spot that's behind a line.
  claim if result is some(spot) { leads_to(@scan, @sketch, x, y, spot) }

  pixel = row_start(@width, y) + x
  if @open_pixels[pixel] == 1 { @spots[pixel] } else { none }
}

// The spot whose color any pixel shows. It's negative on a page with no rooms.
pub fn Tracing.shown_at(self, x: Int, y: Int) -> Int {
  claim result == @spot_at(x, y)

  @spots[row_start(@width, y) + x]
}

// The spot is paper on the grid, and the picture joins it to some room.
pub spec fn Tracing.is_open(self, spot: Int) -> Bool {
  open_spots(@sketch, @joined).get(spot) == true
}

pub spec fn Tracing.is_on_floor_of_patch(self, spot: Int) -> Bool {
  is_in_patch(@patches, spot) and @patches is some(patches) and patches.floor.clearance[spot] > 0
}

// The layer of color at any size, from `flats`, which has a color for each spot.
pub fn Tracing.layer(self, flats: [i32], width: Span, height: Span) -> List<i32> {
  claim result.size == width * height
  claim every color in result { color == blank or flats.has(color) }

  // Each pixel has the color of the spot that the scan's pixel under its middle was traced to.
  claim every pixel, color in result {
    color == @color_at(flats, width, height, pixel % width, pixel / width)
  }

  var layer = List.filled(width * height, i32(blank))
  columns = under_middles(width, @width)
  for y, row in under_middles(height, @height) {
    spots = @spots[row_start(@width, row)..]
    for x, column in columns {
      invariant is_drawn_to(self, flats, width, height, layer, x, y)

      if spots[column] >= 0 { layer[y * width + x] = flats[spots[column]] }
    }
  }

  layer
}

pub spec fn Tracing.color_at(self, flats: [i32], width: Int, height: Int, x: Int, y: Int) -> Int {
  flats.get(@spot_at(under_middle(x, width, @width), under_middle(y, height, @height))) else blank
}

// Each spot is joined to one that it looks onto, or else that some paper which it can walk to does.
pub spec fn is_joined_up(scan: Scan, sketch: Sketch, joined: [i32]) -> Bool {
  joined.size == sketch.size() and every spot, to in joined {
    if to >= 0 {
      looks_onto(scan, sketch, spot, to)
        or (sketch.clearance[spot] > 0 and any from in 0..joined.size {
          can_walk(sketch, any_paper, from, spot) and looks_onto(scan, sketch, from, to)
        })
    } else {
      not is_wide(sketch, spot)
        and not has_open_middle(scan, sketch, spot)
        and (to == paper or not has_sealed_middle(scan, sketch, spot))
    }
  }
}

pub spec fn open_spots(sketch: Sketch, joined: [i32]) -> [Bool] {
  range_list(0, sketch.size())
    .map(spot => sketch.clearance[spot] > 0 and joined.get(spot) is some(to) and to >= 0)
}

// Any ink in a wide spot is only a fleck.
pub spec fn marks_open_pixels(scan: Scan, sketch: Sketch, marks: [u8]) -> Bool {
  every y in 0..scan.height {
    every x in 0..scan.width {
      (marks.get(place(scan.width, x, y)) == 1)
        == (is_wide(sketch, spot_under(sketch, scan.width, scan.height, x, y))
          or (not scan.has_ink(x, y) and leads_to_room(scan, sketch, x, y)))
    }
  }
}

// A fence is no more a stroke of hatching than a room's paper is.
pub spec fn off_limits(is_open: [Bool], is_cut: List<Bool>?) -> [Bool] {
  range_list(0, is_open.size).map(spot => is_open[spot] or is_cut?.get(spot) == true)
}

// Sealed paper in a patch has the patch's color. No pixel has that of any other narrow spot.
pub spec fn keeps_to_its_patch(
  scan: Scan,
  sketch: Sketch,
  found: Patches?,
  x: Int,
  y: Int,
  spot: Int,
) -> Bool {
  source = source_of(found, spot_under(sketch, scan.width, scan.height, x, y))
  (if source != nobody and is_sealed(scan, sketch, x, y) { spot == source })
    and is_shown(sketch, found, spot)
}

pub spec fn source_of(found: Patches?, spot: Int) -> Int {
  patches = found else return nobody
  patches.sources.get(spot) else nobody
}

pub spec fn is_in_patch(found: Patches?, spot: Int) -> Bool {
  found is some(patches) and patches.patch_of.get(spot) is some(patch) and patch != nobody
}

pub spec fn is_shown(sketch: Sketch, found: Patches?, spot: Int) -> Bool {
  spot < 0 or is_wide(sketch, spot) or is_in_patch(found, spot)
}

pub spec fn keeps_to_its_side(scan: Scan, sketch: Sketch, x: Int, y: Int, spot: Int) -> Bool {
  own = spot_under(sketch, scan.width, scan.height, x, y)
  if is_wide(sketch, own) { return spot == own }
  if not scan.has_ink(x, y) and leads_to_room(scan, sketch, x, y) {
    leads_to(scan, sketch, x, y, spot)
  }
}

pub spec fn spot_in(spots: [i32], width: Int, x: Int, y: Int) -> Int {
  spots.get(place(width, x, y)) else margin
}

// The spot whose color a pixel of the scan shows. It's negative if there's none.
pub spec fn Tracing.spot_at(self, x: Int, y: Int) -> Int { spot_in(@spots, @width, x, y) }

pub spec fn place(width: Int, x: Int, y: Int) -> Int { (y + 1) * (width + 2) + 1 + x }
