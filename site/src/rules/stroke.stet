// How a stroke of the pointer becomes dabs.
import ./color { Color }
import ./footing { can_hold_dab, stand_in_for, step_aside }
import ./layer { Dab }
import ./plan { Plan }
import ./point { Point, points_along }
import ./race { nobody }
import ./scaling { under_middles }
import ./scan { Scan }
import ./scribble { dabs_for }
import ./sides { has_open_middle, has_sealed_middle, leads_to, middle_x, middle_y }
import ./sketch { Sketch }
import ./slips { less_slips }
import ./tracing { Tracing, is_in_patch, keeps_to_its_side }

part proofs/stroke

// The dabs that a stroke leaves. `ink` is the picture without its blue pencil.
pub fn dabs_along(
  tracing: Tracing,
  plan: Plan,
  ink: Scan,
  stroke: [Point],
  color: Color,
) -> List<Dab> {
  // The stroke means the rooms whose colors show under it.
  claim before as_shown(_, _, trail) {
    last trail_of(_, _, drawn) returned spots and spots == trail and identical(drawn, stroke)
  }

  claim before dabs_for(_, trail, chosen) {
    chosen == color and last as_shown returned shown and shown == trail
  }

  claim before less_slips(_, _, made) { last dabs_for returned dabs and dabs == made }
  claim last less_slips returned dabs and dabs == result

  trail = trail_of(tracing, plan.sketch, stroke)
  shown = as_shown(tracing, plan, trail)
  made = dabs_for(plan, shown, color)
  less_slips(plan, ink, made)
}

// The spots that a stroke runs over. Between fine strokes a spot can be a wall, or another room's,
// so a point that's on a room's paper has the spot whose color shows there.
fn trail_of(tracing: Tracing, grid: Sketch, stroke: [Point]) -> List<Int> {
  (across, down) = (F64(tracing.width) / F64(grid.width), F64(tracing.height) / F64(grid.height))
  var trail = List<Int>(), last = (nobody, nobody)
  for point in points_along(stroke) {
    spot = point.spot(grid.width, grid.height) else continue
    x = (point.x * across).to_int_clamped(0, tracing.width - 1)
    y = (point.y * down).to_int_clamped(0, tracing.height - 1)
    meant = tracing.shown_on_paper(x, y) else spot
    if (spot, meant) != last { trail.push(meant) }
    last = (spot, meant)
  }

  trail
}

// The grid can seal off paper that the picture leaves open, as in hatching, and then has it in
// whichever room is nearest. A scribble there means the room whose color it shows. One that's all
// under fences means a side of them, but any other has only slipped onto one.
pub fn as_shown(tracing: Tracing, plan: Plan, trail: [Int]) -> List<Int> {
  claim result.size == trail.size
  claim if identical(plan.sketch, tracing.sketch) {
    every i, spot in trail { means(tracing, plan, spot, result[i]) }
  }

  grid = plan.floor
  columns = under_middles(grid.width, tracing.width)
  rows = under_middles(grid.height, tracing.height)
  has_paper = trail.any(spot => grid.is_paper(spot))
  trail.map(spot => {
    proof reads_middle_of(tracing, spot)
    shown = tracing.shown_at(columns[spot % grid.width], rows[spot / grid.width])
    if tracing.is_cut_at(spot) and not has_paper {
      return step_aside(tracing, plan, spot) else stand_in_for(tracing, plan, shown) else spot
    }

    if not plan.is_spare[spot] or not grid.is_paper(spot) { return spot }
    if tracing.is_inside_patch(spot) and tracing.ground_at(spot) is not :joined_to(_) {
      return spot
    }

    if shown >= 0 { shown } else { spot }
  })
}

// Only spare paper means another spot, and then it's the one that its middle shows. A patch's own
// sealed paper never does. A spot under a fence may mean any that can hold a dab.
pub spec fn means(tracing: Tracing, plan: Plan, spot: Int, meant: Int) -> Bool {
  (scan, sketch) = (tracing.scan, tracing.sketch)
  (x, y) = (middle_x(sketch, tracing.width, spot), middle_y(sketch, tracing.height, spot))
  if tracing.is_cut_at(spot) and plan.floor.clearance.get(spot) == 0 {
    return meant == spot or can_hold_dab(tracing, plan, meant)
  }

  if plan.is_spare.get(spot) != true or plan.floor.clearance[spot] == 0 { return meant == spot }
  if has_open_middle(scan, sketch, spot) {
    return meant == tracing.spot_at(x, y) and leads_to(scan, sketch, x, y, meant)
  }

  if is_in_patch(tracing.patches, spot) and has_sealed_middle(scan, sketch, spot) {
    return meant == spot
  }

  if tracing.spot_at(x, y) < 0 { return meant == spot }
  meant == tracing.spot_at(x, y) or (meant == spot and is_in_patch(tracing.patches, spot))
}
