// Where the dabs count from while fences or blue pencil are in their way. The dabs that are kept
// never move, so each is where it was when a fence comes down, or the pencil is ignored again.
import ./layer { Dab }
import ./plan { Plan }
import ./race { nobody }
import ./scaling { under_middles }
import ./scan { Scan }
import ./scribble
import ./sketch { Sketch }
import ./tracing { Tracing }

// For each spot whose dabs count from another, that spot, or `nobody` if they don't count at all.
pub type Footing { moves: Map<Int, Int> = Map() }

// Every dab counts from its own spot.
pub fn undisturbed() -> Footing { Footing {} }

// `on_pencil` has the spots of any dabs that blue pencil now covers.
pub fn Footing.new(
  tracing: Tracing,
  plan: Plan,
  dabs: [Dab],
  on_pencil: Set<Int> = Set(),
) -> Footing {
  // A dab only counts from paper. One that's in a room or a patch always counts, and for that one.
  claim every dab in dabs {
    may_count_from(tracing, plan, dab.spot, result.of(dab)?.spot)
  }

  // One that's on the pencil counts for no room, unless it's in a patch.
  claim every dab in dabs {
    if on_pencil.has(dab.spot) {
      tracing.can_hold_dab(plan, dab.spot) or result.of(dab) is none
    }
  }

  var moves = Map<Int, Int>()
  for done, dab in dabs {
    invariant every spot, to in moves { may_count_from(tracing, plan, spot, Size.of(to)) }
    invariant every seen in dabs[..done] {
      moves.has(seen.spot) or may_count_from(tracing, plan, seen.spot, seen.spot)
    }

    invariant every seen in dabs[..done] {
      if on_pencil.has(seen.spot) {
        tracing.can_hold_dab(plan, seen.spot) or moves.get(seen.spot) == nobody
      }
    }

    // Pencil can be broad, and then the nearest paper may be behind an inked line.
    is_buried = on_pencil.has(dab.spot) and not tracing.can_hold_dab(plan, dab.spot)
    spot = if is_buried { nobody } else { tracing.step_aside(plan, dab.spot) else nobody }
    if spot != dab.spot { moves[dab.spot] = spot }
  }

  Footing { moves }
}

// The spots of the dabs that have blue pencil at their middle.
pub fn spots_on_pencil(
  with_pencil: Scan,
  without_pencil: Scan,
  grid: Sketch,
  dabs: [Dab],
) -> Set<Int> {
  columns = under_middles(grid.width, with_pencil.width)
  rows = under_middles(grid.height, with_pencil.height)
  var spots = Set<Int>()
  for dab in dabs {
    (x, y) = (columns[dab.spot % grid.width], rows[dab.spot / grid.width])
    if with_pencil.is_ink_at(x, y) and not without_pencil.is_ink_at(x, y) { spots.add(dab.spot) }
  }

  spots
}

pub spec fn may_count_from(tracing: Tracing, plan: Plan, spot: Int, counted: Int?) -> Bool {
  from = counted else return not tracing.can_hold_dab(plan, spot)
  scribble.is_on_paper(plan, from)
    and if tracing.can_hold_dab(plan, spot) { plan.room_of[from] == plan.room_of[spot] }
}

pub fn Footing.of(self, dab: Dab) -> Dab? {
  claim if result is some(counted) { counted.color == dab.color }
  claim if identical(self, undisturbed()) { result == dab }

  Dab { spot: try Size.of(@moves.get(dab.spot) else dab.spot), color: dab.color }
}

pub fn Footing.all(self, dabs: [Dab]) -> List<Dab> { dabs.filter_map(dab => @of(dab)) }
