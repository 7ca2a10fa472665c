// Decides which rooms a rough scribble means, and what it does to the dabs that are there.
import ./color { Color }
import ./layer { Dab }
import ./plan { Plan }

// A scribble is kept as dabs about this many pixels apart.
const dab_spacing = 6

pub type Tool = fill | share | wipe

// The dabs for a scribble that ran over these spots. It means each room that it got well inside,
// so a slip just over a line doesn't count. The room that has most of it always counts.
pub fn dabs_for(plan: Plan, trail: [Int], color: Color) -> List<Dab> {
  var spots = List<Int>(), counts = Map<i32, Int>()
  for spot in trail.filter(spot => plan.is_roomy(spot)) {
    edit count = counts.get_or_insert(plan.room_of[spot], 0)
    if count % dab_spacing == 0 { spots.push(spot) }
    count += 1
  }

  var meant = trail.filter(spot => is_well_inside(plan, spot))
  if spot_in_main_room(plan, trail) is some(spot) { meant.push(spot) }
  for spot in meant {
    if counts.has(plan.room_of[spot]) { continue }
    counts[plan.room_of[spot]] = 1
    spots.push(nearest_roomy_spot(plan, spot))
  }

  spots.map(spot => Dab { spot, color })
}

// A small room has little floor where the stick fits, so halfway to its heart is far enough.
fn is_well_inside(plan: Plan, spot: Int) -> Bool {
  room = plan.rooms.get(plan.room_of[spot]) else return false
  4 * Int(plan.sketch.clearance[spot]) >= plan.sketch.clearance[room.heart]
}

fn spot_in_main_room(plan: Plan, trail: [Int]) -> Int? {
  on_paper = trail.filter(spot => plan.sketch.is_paper(spot) and plan.room_of[spot] >= 0)
  var counts = List.filled(plan.rooms.size, 0)
  for spot in on_paper { counts[plan.room_of[spot]] += 1 }
  on_paper.max_by(spot => counts[plan.room_of[spot]])
}

// The dog can't start in a corner, since its stick wouldn't fit there.
fn nearest_roomy_spot(plan: Plan, corner: Int) -> Int {
  room = plan.room_of[corner]
  var nearest = corner, least = Int.max_value()
  for spot, owner in plan.room_of {
    if owner != room or not plan.is_roomy(spot) { continue }
    distance = plan.sketch.squared_distance(corner, spot)
    if distance < least { (nearest, least) = (spot, distance) }
  }

  nearest
}

pub fn rooms_with(plan: Plan, dabs: [Dab]) -> Set<i32> {
  Set.of(dabs.map(dab => plan.room_of[dab.spot]))
}

// All the dabs there are, once a tool has been used to make some fresh ones.
pub fn apply(plan: Plan, dabs: [Dab], tool: Tool, fresh: [Dab]) -> List<Dab> {
  rooms = rooms_with(plan, fresh)
  elsewhere = dabs.filter(dab => not rooms.has(plan.room_of[dab.spot]))
  match tool {
    :fill => elsewhere + fresh
    :share => dabs + fresh
    :wipe => elsewhere
  }
}
