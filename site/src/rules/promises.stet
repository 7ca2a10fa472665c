// The page's promises about the picture itself, which follow from the claims of its steps.
import ./color { Color }
import ./fence { Fence }
import ./fencing { Fencing }
import ./footing { put_back }
import ./layer { Dab, blank, paint }
import ./lines { side_of_spot, walls_off_lines }
import ./plan { Plan }
import ./race { nobody }
import ./scaling { under_middle }
import ./scan { Scan }
import ./scribble { dabs_for }
import ./sides {
  are_joined, is_clear, is_outlined, is_sealed, leads_to, leads_to_room, middle_x, middle_y,
  no_dust, spot_under,
}
import ./sketch { Sketch, has_clearance_on_paper }
import ./stick { Stick }
import ./stroke { as_shown, means }
import ./tracing { Tracing, is_in_patch }
import ./walking { any_paper, can_walk, is_wide }

part proofs/promises

// The steps by which a picture is opened. The page takes the same ones in its workers, and the
// tests of the rules call this. The slider has no stick of 0.
pub fn open_picture(bold: Scan, scan: Scan, stick: Stick, fences: [Fence] = []) -> (Tracing, Plan) {
  require stick > 0
  claim is_opened(result.0, result.1)
  claim if fences.is_empty() { identical(result.0.scan, scan) and result.0.fenced is none }

  // Every line is still there, and each fence is one more, so the promises below hold for both.
  claim result.0.scan.width == scan.width and result.0.scan.height == scan.height
  claim every y in 0..scan.height {
    every x in 0..scan.width { result.0.scan.has_ink(x, y) or not scan.has_ink(x, y) }
  }

  claim every fence in fences {
    if fence.pixels(scan.pixels_per_spot(bold.width, bold.height)) returns pixels {
      every pixel in pixels {
        if scan.has_pixel(pixel.0, pixel.1) { is_barred(result.0, result.1, pixel.0, pixel.1) }
      }
    }
  }

  fencing = Fencing(fences, scan, bold.width, bold.height)
  sketch = Frozen.of(Sketch(bold.width, bold.height, fencing.walls(bold, scan)))
  tracing = Tracing(fencing.over(scan), sketch, fencing: fencing)
  var plan = Plan(sketch, stick)
  if tracing.patches is some(patches) { plan.add_patches(patches) }
  (tracing, plan)
}

pub spec fn is_opened(tracing: Tracing, plan: Plan) -> Bool {
  walls_off_lines(tracing.sketch.ink, tracing.scan, tracing.sketch.width, tracing.sketch.height)
    and identical(plan.sketch, tracing.sketch)
    and plan.has_patches(tracing.patches)
    and plan.stick > 0
}

// The pixel is ink, and its spot is a wall that's in no patch, and so is in every dog's way.
pub spec fn is_barred(tracing: Tracing, plan: Plan, x: Int, y: Int) -> Bool {
  spot = spot_under(plan.sketch, tracing.scan.width, tracing.scan.height, x, y)
  tracing.scan.has_ink(x, y)
    and plan.sketch.clearance.get(spot) == 0
    and plan.floor.clearance.get(spot) == 0
    and not is_in_patch(tracing.patches, spot)
}

// The pixel is paper that's joined to some room.
pub spec fn is_open_paper(tracing: Tracing, x: Int, y: Int) -> Bool {
  tracing.scan.has_pixel(x, y)
    and not tracing.scan.has_ink(x, y)
    and leads_to_room(tracing.scan, tracing.sketch, x, y)
}

// Color never crosses an unbroken line. A room's paper only shows the color of a dab that a paint
// bucket could get to from there, unless the dab is on a spare spot. `dabs_stay_put` shows that a
// scribble leaves no such dab outside a patch, and `patch_is_its_own_room` that one in a patch
// doesn't show here.
pub proof fn color_keeps_to_its_side(tracing: Tracing, plan: Plan, dabs: [Dab], x: Int, y: Int) {
  spec scan = tracing.scan
  spec sketch = tracing.sketch

  require is_opened(tracing, plan) and is_open_paper(tracing, x, y)

  claim if paint(plan, dabs) returns flats {
    flats.get(tracing.spot_at(x, y)) is some(color)
      and (color == blank or any dab in dabs {
        dab.color == color
          and plan.room_of.get(dab.spot) == plan.room_of.get(tracing.spot_at(x, y))
          and (plan.is_spare[dab.spot] or is_on_same_side(scan, sketch, dab.spot, x, y))
      })
  }

  open_paper_shows_a_wide_spot(tracing, x, y)
  prove not plan.is_spare[tracing.spot_at(x, y)]
  prove every spot in 0..sketch.size() {
    if can_walk(sketch, any_paper, spot, tracing.spot_at(x, y)) {
      is_on_same_side(scan, sketch, spot, x, y)
    }
  } by {
    walk_joins(scan, sketch, spot, tracing.spot_at(x, y), x, y)
  }
}

// Only dust lies between the spot's middle and the pixel.
pub spec fn is_on_same_side(scan: Scan, sketch: Sketch, spot: Int, x: Int, y: Int) -> Bool {
  dust = side_of_spot(scan, sketch.width, sketch.height)
  are_joined(
    scan,
    sketch,
    dust,
    middle_x(sketch, scan.width, spot),
    middle_y(sketch, scan.height, spot),
    x,
    y,
  )
}

// Coloring a patch colors all its sealed paper, and none of the paper of any other room.
pub proof fn patch_is_its_own_room(tracing: Tracing, plan: Plan, x: Int, y: Int) {
  spec own = spot_under(tracing.sketch, tracing.scan.width, tracing.scan.height, x, y)
  spec shown = plan.room_of.get(tracing.spot_at(x, y))

  require is_opened(tracing, plan)

  claim if tracing.patches is some(patches) {
    first = plan.rooms.size - patches.starts.size
    (if is_open_paper(tracing, x, y) { shown is some(room) and 0 <= room < first })
      and if is_sealed(tracing.scan, tracing.sketch, x, y) and patches.sources[own] != nobody {
        shown is some(room) and room == first + patches.patch_of[patches.sources[own]]
      }
  }

  patches_are_spare(tracing, plan)
  if is_open_paper(tracing, x, y) { open_paper_shows_a_wide_spot(tracing, x, y) }
}

// If the page has a room, every pixel shows the color of one, so coloring them all leaves no hole.
pub proof fn every_pixel_is_in_a_room(tracing: Tracing, plan: Plan, wide: Int, x: Int, y: Int) {
  require is_opened(tracing, plan) and is_wide(plan.sketch, wide) and tracing.scan.has_pixel(x, y)
  claim plan.room_of.get(tracing.spot_at(x, y)) is some(room) and room != nobody

  shows_everywhere(tracing, wide)
}

// A scribble's dabs are on a room's own paper or in a patch, and are just where they were when the
// picture is opened again.
pub proof fn dabs_stay_put(tracing: Tracing, plan: Plan, wide: Int, trail: [Int], color: Color) {
  require is_opened(tracing, plan) and is_wide(plan.sketch, wide)
  require every spot in trail { 0 <= spot < plan.sketch.size() }
  claim if as_shown(tracing, plan, trail) returns shown {
    if dabs_for(plan, shown, color) returns dabs {
      every dab in dabs {
        (not plan.is_spare[dab.spot] or is_in_patch(tracing.patches, dab.spot))
          and if put_back(tracing, plan.sketch, dab) returns kept { kept == dab }
      }
    }
  }

  patches_are_spare(tracing, plan)
  shows_everywhere(tracing, wide)
  prove every spot in 0..plan.sketch.size() {
    every meant: Int {
      if means(tracing, plan, spot, meant) and scribble.is_on_paper(plan, meant) {
        is_fit_for_dab(tracing, plan, meant)
      }
    }
  } by {
    sides.has_its_middle(plan.sketch, tracing.scan.width, tracing.scan.height, spot)
  }

  prove every spot in 0..plan.sketch.size() {
    if is_fit_for_dab(tracing, plan, spot) and scribble.is_on_paper(plan, spot) {
      tracing.is_open(spot) or tracing.is_on_floor_of_patch(spot)
    }
  }

  prove every a in 0..plan.sketch.size() {
    every b in 0..plan.sketch.size() {
      if is_fit_for_dab(tracing, plan, a)
          and plan.room_of[a] == plan.room_of[b]
          and (plan.is_spare[a] or can_walk(plan.sketch, any_paper, a, b)) {
        is_fit_for_dab(tracing, plan, b)
      }
    }
  }
}
