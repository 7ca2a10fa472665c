// Finds the gaps that hold color back, which are where two rooms meet on bare paper.
import ./plan { Plan }
import ./point { Point, middle_of }
import ./walking { step }

// `sides` are two spots next to each other in the middle of the gap, one in each room.
pub data Gap { from: Point, to: Point, sides: (Int, Int) }

pub fn Gap.middle(self) -> Point { @from.toward(@to, 0.5) }

pub fn Gap.width(self) -> F64 { @from.distance_to(@to) + 1.0 }

pub fn find_gaps(plan: Plan) -> List<Gap> {
  across = thresholds(plan)
  var seen = Set<Int>(), gaps = List<Gap>()
  for first, _ in across {
    if seen.has(first) { continue }
    spots = joined_to(plan, across, first, edit seen)
    one_end = farthest(plan, spots, first)
    widest = spots.max_by(spot => plan.sketch.clearance[spot]) else first
    gaps.push(Gap {
      from: middle_of(one_end, plan.sketch.width),
      to: middle_of(farthest(plan, spots, one_end), plan.sketch.width),
      sides: (widest, across.get(widest) else panic("a gap is made of thresholds")),
    })
  }

  gaps
}

// Each spot of paper that's next to the paper of a later room, with that neighbor.
fn thresholds(plan: Plan) -> Map<Int, Int> {
  var across = Map<Int, Int>()
  for spot, room in plan.room_of {
    if not plan.sketch.is_paper(spot) { continue }
    for direction in 0..4 {
      next = step(plan.sketch, spot, direction)
      if plan.room_of[next] > room and plan.sketch.is_paper(next) { across[spot] = next }
    }
  }

  across
}

// The run of thresholds that this one is part of.
fn joined_to(plan: Plan, across: Map<Int, Int>, first: Int, edit seen: Set<Int>) -> List<Int> {
  var spots: List<Int> = [first], done = 0
  seen.add(first)
  while spots.get(done) is some(spot) {
    done += 1
    for next in around(plan, spot) {
      if across.has(next) and not seen.has(next) and plan.room_of[next] == plan.room_of[first] {
        seen.add(next)
        spots.push(next)
      }
    }
  }

  spots
}

// A spot's eight neighbors, and itself.
fn around(plan: Plan, spot: Int) -> List<Int> {
  row = [spot, step(plan.sketch, spot, 0), step(plan.sketch, spot, 1)]
  row.flat_map(at => [at, step(plan.sketch, at, 2), step(plan.sketch, at, 3)])
}

fn farthest(plan: Plan, spots: [Int], from: Int) -> Int {
  spots.max_by(spot => plan.sketch.squared_distance(from, spot)) else from
}
