// Where the dabs count from while fences are in their way. The dabs that are kept never move, so
// each is where it was when a fence comes down.
import ./layer { Dab }
import ./plan { Plan }
import ./race { nobody }
import ./scribble { nearest_roomy_spot }
import ./tracing { Tracing }

// For each spot whose dabs count from another, that spot, or `nobody` if they don't count at all.
pub type Footing { moves: Map<Int, Int> = Map() }

// Every dab counts from its own spot.
pub fn undisturbed() -> Footing { Footing {} }

pub fn Footing.new(tracing: Tracing, plan: Plan, dabs: [Dab]) -> Footing {
  var moves = Map<Int, Int>()
  for dab in dabs {
    spot = start_for(tracing, plan, dab.spot) else nobody
    if spot != dab.spot { moves[dab.spot] = spot }
  }

  Footing { moves }
}

pub fn Footing.of(self, dab: Dab) -> Dab? {
  Dab { spot: try Size.of(@moves.get(dab.spot) else dab.spot), color: dab.color }
}

pub fn Footing.all(self, dabs: [Dab]) -> List<Dab> { dabs.filter_map(dab => @of(dab)) }

// A dog whose stick is caught on a fence would lose every race, so it walks out as from a corner.
fn start_for(tracing: Tracing, plan: Plan, spot: Int) -> Int? {
  aside = try tracing.step_aside(plan, spot)
  is_caught = not plan.is_roomy(aside) and is_by_fence(tracing, plan, aside)
  if is_caught { nearest_roomy_spot(plan, aside) } else { aside }
}

// Whether the stick would touch a fence.
fn is_by_fence(tracing: Tracing, plan: Plan, spot: Int) -> Bool {
  (grid, radius) = (plan.sketch, plan.stick / 2)
  (column, row) = (spot % grid.width, spot / grid.width)
  for y in max(row - radius, 0)..min(row + radius + 1, grid.height) {
    for x in max(column - radius, 0)..min(column + radius + 1, grid.width) {
      other = y * grid.width + x
      if tracing.is_cut_at(other)
          and 4 * grid.squared_distance(spot, other) <= plan.stick * plan.stick {
        return true
      }
    }
  }

  false
}
