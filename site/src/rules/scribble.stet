// Decides which rooms a rough scribble means, and what it does to the dabs that are there.
import ./color { Color }
import ./footing { Footing, undisturbed }
import ./layer { Dab, has_any_dab, is_in_the_open }
import ./plan { Plan }
import ./walking { any_paper, can_walk, step }

// A scribble is kept as dabs about this many pixels apart.
const dab_spacing = 6

pub type Tool = fill | share | wipe

// The dabs for a scribble that ran over these spots. In each room that it means, they stay on the
// trail where the stick fits, or all along it in a patch. If that leaves none, they're walked out.
pub fn dabs_for(plan: Plan, trail: [Int], color: Color) -> List<Dab> {
  claim every dab in result { dab.color == color and is_touched(plan, trail, dab.spot) }

  // The harm: a scribble is never lost. Each room that it ran through in the open gets a dab, and
  // so does some room, if it touched any paper at all.
  claim every spot in trail {
    if is_in_the_open(plan, spot) { has_any_dab(plan, result, plan.room_of[spot]) }
  }

  claim every spot in trail {
    if is_on_paper(plan, spot) { not result.is_empty() }
  }

  meant = meant_spots(plan, trail)

  // An outline can run through a patch, so there the dabs stay just where the scribble went.
  patches = patches_among(plan, meant)
  prove every room in patches { room >= 0 }
  in_place = trail.filter(spot => {
    plan.is_roomy(spot) or (plan.floor.is_paper(spot) and patches.has(plan.room_of[spot]))
  })

  var spots = spaced_out(plan, in_place), served = Set.of(spots.map(spot => plan.room_of[spot]))
  for done, spot in meant {
    invariant every chosen in spots { is_touched(plan, trail, chosen) }
    invariant every room in served { has_spot_in(plan, spots, room) }
    invariant every passed in trail {
      if is_in_the_open(plan, passed) { served.has(plan.room_of[passed]) }
    }

    invariant done == 0 or not spots.is_empty()

    if served.add(plan.room_of[spot]) { spots.append(walked_out(plan, trail, spot)) }
  }

  dabs = spots.map(spot => Dab { spot, color })
  prove every room in served { has_any_dab(plan, dabs, room) }
  dabs
}

// The spots that show which rooms a scribble means. Those are the ones that it got well inside, so
// a slip just over a line doesn't count, and always the one that has most of it.
fn meant_spots(plan: Plan, trail: [Int]) -> List<Int> {
  claim every spot in result { trail.has(spot) and is_on_paper(plan, spot) }
  claim not result.is_empty() or every spot in trail { not is_on_paper(plan, spot) }

  var meant = trail.filter(spot => plan.is_roomy(spot) or is_well_inside(plan, spot))
  if spot_in_main_room(plan, trail) is some(spot) { meant.push(spot) }

  meant
}

// The first of the spots in each room, and one in every few after that.
fn spaced_out(plan: Plan, spots: [Int]) -> List<Int> {
  claim every spot in result { spots.has(spot) }
  claim every spot in spots { has_spot_in(plan, result, plan.room_of[spot]) }

  var chosen = List<Int>(), counts = Map<i32, Int>()
  for spot in spots {
    edit count = counts.get_or_insert(plan.room_of[spot], 0)
    if count % dab_spacing == 0 { chosen.push(spot) }
    count += 1
  }

  chosen
}

fn patches_among(plan: Plan, spots: [Int]) -> Set<i32> {
  claim every room in result {
    any spot in spots { plan.room_of[spot] == room }
  }

  Set.of(spots.filter(spot => plan.is_spare[spot]).map(spot => plan.room_of[spot]))
}

// The spot is paper, and the trail runs over paper in the same room. There's no line between them,
// unless that part of the trail is sealed off, as in a patch.
pub spec fn is_touched(plan: Plan, trail: [Int], spot: Int) -> Bool {
  is_on_paper(plan, spot) and any passed in trail {
    is_on_paper(plan, passed)
      and plan.room_of[passed] == plan.room_of[spot]
      and (plan.is_spare[passed] or can_walk(plan.sketch, any_paper, passed, spot))
  }
}

pub spec fn is_on_paper(plan: Plan, spot: Int) -> Bool {
  0 <= spot < plan.room_of.size and plan.floor.clearance[spot] > 0 and plan.room_of[spot] >= 0
}

spec fn has_spot_in(plan: Plan, spots: [Int], room: Int) -> Bool {
  any spot in spots {
    plan.room_of.get(spot) is some(its_room) and its_room == room
  }
}

// A small room has little floor where the stick fits, so halfway to its heart is far enough.
fn is_well_inside(plan: Plan, spot: Int) -> Bool {
  claim if result { is_on_paper(plan, spot) }

  room = plan.rooms.get(plan.room_of[spot]) else return false
  plan.floor.is_paper(spot)
    and 4 * Int(plan.floor.clearance[spot]) >= plan.floor.clearance[room.heart]
}

fn spot_in_main_room(plan: Plan, trail: [Int]) -> Int? {
  claim if result is some(spot) { trail.has(spot) and is_on_paper(plan, spot) }
  claim result is not none or every spot in trail { not is_on_paper(plan, spot) }

  on_paper = trail.filter(spot => plan.floor.is_paper(spot) and plan.room_of[spot] >= 0)
  var counts = List.filled(plan.rooms.size, 0)
  for spot in on_paper { counts[plan.room_of[spot]] += 1 }
  on_paper.max_by(spot => counts[plan.room_of[spot]])
}

// The spots for a room where the stick fits nowhere on the trail. They follow it along the wall,
// and are no closer together than they are to the trail, so a long arm isn't searched over and
// over.
fn walked_out(plan: Plan, trail: [Int], first: Int) -> List<Int> {
  proved require is_on_paper(plan, first) and trail.has(first)
  claim every spot in result { is_touched(plan, trail, spot) }
  claim result.size > 0 and plan.room_of[result[0]] == plan.room_of[first]

  var from = first, to = nearest_roomy_spot(plan, first), spots: List<Int> = [to]
  for spot in trail {
    if plan.room_of[spot] != plan.room_of[first] or not plan.floor.is_paper(spot) { continue }
    apart = max(dab_spacing * dab_spacing, plan.floor.squared_distance(from, to))
    if plan.floor.squared_distance(from, spot) < apart { continue }
    from = spot
    to = nearest_roomy_spot(plan, spot)
    spots.push(to)
  }

  spots
}

// A dab that was left in a corner could be in another room once the stick has changed, so it goes
// to where the stick fits. That's found by walking, since as the crow flies the nearest such spot
// may be behind the corner's wall.
fn nearest_roomy_spot(plan: Plan, corner: Int) -> Int {
  proved require is_on_paper(plan, corner)
  claim may_start_for(plan, corner, result)

  var found: List<Int> = [corner], seen = Set.of(found), done = 0
  while found.get(done) is some(spot) {
    invariant every reached in found { may_start_for(plan, corner, reached) }

    if plan.is_roomy(spot) { return spot }
    done += 1
    for direction in 0..4 {
      next = step(plan.floor, spot, direction)
      if seen.has(next) or not plan.floor.is_paper(next) { continue }
      if plan.room_of[next] != plan.room_of[corner] or plan.is_spare[next] { continue }
      seen.add(next)
      found.push(next)
    }
  }

  corner
}

// The spot is paper in the corner's room, and not in a sealed pocket, where a dab wouldn't be kept.
pub spec fn may_start_for(plan: Plan, corner: Int, spot: Int) -> Bool {
  is_on_paper(plan, corner)
    and is_on_paper(plan, spot)
    and plan.room_of[spot] == plan.room_of[corner]
    and (plan.is_spare[corner] or not plan.is_spare[spot])
}

pub fn rooms_with(plan: Plan, dabs: [Dab]) -> Set<i32> {
  Set.of(dabs.map(dab => plan.room_of[dab.spot]))
}

// Whether any of `dabs` is in a room with a fresh one.
pub fn meets_any(plan: Plan, dabs: [Dab], fresh: [Dab]) -> Bool {
  rooms = rooms_with(plan, fresh)
  dabs.any(dab => rooms.has(plan.room_of[dab.spot]))
}

// All the dabs there are, once a tool has been used to make some fresh ones.
pub fn apply(
  plan: Plan,
  dabs: [Dab],
  tool: Tool,
  fresh: [Dab],
  footing: Footing = undisturbed(),
) -> List<Dab> {
  // The rooms that weren't scribbled in keep their dabs, and gain none.
  claim every dab in result { dabs.has(dab) or (fresh.has(dab) and tool != :wipe) }
  claim every dab in dabs {
    result.has(dab) or (tool != :share and shares_room(plan, fresh, footing.of(dab)))
  }

  // Those that were have the fresh ones, and lose the old ones unless they're shared.
  claim tool == :wipe or every dab in fresh { result.has(dab) }
  claim tool == :share or every dab in result {
    (tool == :fill and fresh.has(dab)) or not shares_room(plan, fresh, footing.of(dab))
  }

  rooms = rooms_with(plan, fresh)
  elsewhere =
    dabs.filter(dab => not (footing.of(dab) is some(it) and rooms.has(plan.room_of[it.spot])))
  match tool {
    :fill => elsewhere + fresh
    :share => dabs + fresh
    :wipe => elsewhere
  }
}

pub spec fn shares_room(plan: Plan, dabs: [Dab], counted: Dab?) -> Bool {
  dab = counted else return false
  any other in dabs { plan.room_of.get(other.spot) == plan.room_of.get(dab.spot) }
}
