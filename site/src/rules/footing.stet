// Where a dab counts from, if a wall is now in its way. Fences and blue pencil come and go, so the
// dabs that are kept never move for them, and each is where it was when a fence comes down, or the
// pencil is ignored again. Only `put_back` moves a dab for good.
import ./layer { Dab }
import ./nearby { nearest_in_reach }
import ./plan { Plan }
import ./race { nobody }
import ./scaling { under_middles }
import ./scan { Scan }
import ./scribble
import ./sides { has_open_middle, has_sealed_middle, looks_onto }
import ./sketch { Sketch }
import ./tracing { Tracing }

// For each spot whose dabs count from another, that spot, or `nobody` if they don't count at all.
pub type Footing { moves: Map<Int, Int> = Map() }

// Every dab counts from its own spot.
pub fn undisturbed() -> Footing { Footing {} }

// `on_pencil` has the spots of any dabs that blue pencil now covers.
pub fn Footing.new(
  tracing: Tracing,
  plan: Plan,
  dabs: [Dab],
  on_pencil: Set<Int> = Set(),
) -> Footing {
  // A dab only counts from paper. One that's in a room or a patch always counts, and for that one.
  claim every dab in dabs {
    may_count_from(tracing, plan, dab.spot, result.of(dab)?.spot)
  }

  // One that's on the pencil counts for no room, unless it's in a patch.
  claim every dab in dabs {
    if on_pencil.has(dab.spot) {
      can_hold_dab(tracing, plan, dab.spot) or result.of(dab) is none
    }
  }

  var moves = Map<Int, Int>()
  for done, dab in dabs {
    invariant every spot, to in moves { may_count_from(tracing, plan, spot, Size.of(to)) }
    invariant every seen in dabs[..done] {
      moves.has(seen.spot) or may_count_from(tracing, plan, seen.spot, seen.spot)
    }

    invariant every seen in dabs[..done] {
      if on_pencil.has(seen.spot) {
        can_hold_dab(tracing, plan, seen.spot) or moves.get(seen.spot) == nobody
      }
    }

    // Pencil can be broad, and then the nearest paper may be behind an inked line.
    is_buried = on_pencil.has(dab.spot) and not can_hold_dab(tracing, plan, dab.spot)
    spot = if is_buried { nobody } else { step_aside(tracing, plan, dab.spot) else nobody }
    if spot != dab.spot { moves[dab.spot] = spot }
  }

  Footing { moves }
}

// The spots of the dabs that have blue pencil at their middle.
pub fn spots_on_pencil(
  with_pencil: Scan,
  without_pencil: Scan,
  grid: Sketch,
  dabs: [Dab],
) -> Set<Int> {
  columns = under_middles(grid.width, with_pencil.width)
  rows = under_middles(grid.height, with_pencil.height)
  var spots = Set<Int>()
  for dab in dabs {
    (x, y) = (columns[dab.spot % grid.width], rows[dab.spot / grid.width])
    if with_pencil.is_ink_at(x, y) and not without_pencil.is_ink_at(x, y) { spots.add(dab.spot) }
  }

  spots
}

pub spec fn may_count_from(tracing: Tracing, plan: Plan, spot: Int, counted: Int?) -> Bool {
  from = counted else return not can_hold_dab(tracing, plan, spot)
  scribble.is_on_paper(plan, from)
    and if can_hold_dab(tracing, plan, spot) { plan.room_of[from] == plan.room_of[spot] }
}

pub fn Footing.of(self, dab: Dab) -> Dab? {
  claim if result is some(counted) { counted.color == dab.color }
  claim if identical(self, undisturbed()) { result == dab }

  Dab { spot: try Size.of(@moves.get(dab.spot) else dab.spot), color: dab.color }
}

pub fn Footing.all(self, dabs: [Dab]) -> List<Dab> { dabs.filter_map(dab => @of(dab)) }

// The spot is a room's own paper, or the floor of a patch.
pub fn can_hold_dab(tracing: Tracing, plan: Plan, spot: Int) -> Bool {
  plan.room_of.get(spot) is some(room)
    and room != nobody
    and plan.floor.is_paper(spot)
    and (not plan.is_spare[spot] or tracing.is_inside_patch(spot))
}

// A spot that can hold a dab, on the same side of the lines as this one. There's none if the fences
// have left no room on that side.
pub fn step_aside(tracing: Tracing, plan: Plan, spot: Int) -> Int? {
  claim if result is some(aside) { can_hold_dab(tracing, plan, aside) }
  claim if can_hold_dab(tracing, plan, spot) { result == spot }

  if can_hold_dab(tracing, plan, spot) { return spot }
  stand_in_for(tracing, plan, try side_of(tracing, plan.floor, spot))
}

// The spot whose color belongs on this one's side of the lines.
fn side_of(tracing: Tracing, grid: Sketch, spot: Int) -> Int? {
  ground = tracing.ground_under_fences(spot)
  if ground is :joined_to(side) { return side }
  if ground is :sealed and not tracing.is_cut_at(spot) { return none }

  // What's left is on a stroke of hatching, which may no longer be a patch. If it's now lone
  // specks, any room nearby is behind their outline.
  if nearest_in_reach(grid, spot, near => tracing.is_inside_patch(near)) is some(near) {
    return near
  }

  speck = nearest_in_reach(grid, spot, near => tracing.ground_under_fences(near) is :sealed)
  if speck is not none { return none }
  open = nearest_in_reach(grid, spot, near => tracing.ground_under_fences(near) is :joined_to(_))
  if tracing.ground_under_fences(try open) is :joined_to(side) { side } else { none }
}

// The paper at the edge of a patch can show a spot that's a wall, where no dab can go.
pub fn stand_in_for(tracing: Tracing, plan: Plan, shown: Int) -> Int? {
  claim if result is some(spot) { can_hold_dab(tracing, plan, spot) }

  if can_hold_dab(tracing, plan, shown) { return shown }
  room = try plan.room_of.get(shown)

  // The patch's heart may be behind an outline that runs through it.
  beside = nearest_in_reach(plan.floor, shown, near => {
    plan.room_of[near] == room and can_hold_dab(tracing, plan, near)
  })

  spot = beside else (try plan.rooms.get(room)).heart
  if can_hold_dab(tracing, plan, spot) { spot } else { none }
}

// A coloring that was kept before fine lines were seen may have a dab on what's now a wall. That
// goes to the side of the line that it was put on. One that's now sealed in a lone sliver is
// dropped, since it would color the room outside.
pub fn put_back(tracing: Tracing, sketch: Sketch, dab: Dab) -> Dab? {
  claim if result is some(kept) { kept.color == dab.color }
  claim if identical(sketch, tracing.sketch) { may_become(tracing, dab.spot, result?.spot) }

  if tracing.is_inside_patch(dab.spot) { return dab }
  match tracing.ground_at(dab.spot) {
    :sealed => none
    :joined_to(_) | :inked if sketch.is_paper(dab.spot) => dab
    :joined_to(spot) => Dab { spot, color: dab.color }
    :inked => none
  }
}

// A dab stays on open paper and in a patch. One on a wall goes to a spot that it looks onto,
// and none is dropped if its middle is joined to a room.
pub spec fn may_become(tracing: Tracing, spot: Int, kept: Int?) -> Bool {
  (scan, sketch) = (tracing.scan, tracing.sketch)
  is_paper = 0 <= spot < sketch.size() and sketch.clearance[spot] > 0
  if tracing.is_open(spot) or tracing.is_on_floor_of_patch(spot) { return kept == spot }
  other = kept else return not has_open_middle(scan, sketch, spot)
  if is_paper {
    other == spot and not has_sealed_middle(scan, sketch, spot)
  } else {
    looks_onto(scan, sketch, spot, other)
  }
}
