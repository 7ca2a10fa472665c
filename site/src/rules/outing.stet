// A scribble's race, timed so that it can be watched, with a dog at the front in each room. It only
// shows the coloring, which has been settled before it starts.
import ./color { Color }
import ./gaps { Gap }
import ./layer { Dab, blank }
import ./plan { Plan }
import ./point { Point, middle_of }
import ./race { Race, Tick, nobody }
import ./stick { clearance_for, sticks_after }

// More dogs than this would only hide the picture, so just the widest rooms get one.
const most_dogs = 10

const narrowest_bonk = 6.0
const steps_between_waypoints = 30

// The dogs stay this many seconds after the last pixel is colored.
const lingering = 0.6

// By this many seconds in, the first `reached` spots are colored, with a stick of this length.
data Beat { time: F64, reached: Int, stick: F64 }

pub data Waypoint { time: F64, point: Point }

// A dog runs from the scribble to a gap, which stops its stick. In a room with no gaps, it runs to
// the far end.
pub data Dog { color: Color, stick: F64, route: List<Waypoint>, gap: Gap? }

pub type Outing { pub readonly order: List<i32>, pub readonly dogs: List<Dog>, beats: List<Beat> }

// `flats` is the layer as the fresh dabs have left it.
pub fn Outing.new(plan: Plan, gaps: [Gap], fresh: [Dab], flats: [i32]) -> Outing {
  race = run_out(plan, fresh, flats)
  beats = timed(race.ticks)
  var places = List.filled(race.owners.size, i32(0))
  for place, spot in race.order { places[spot] = i32(place) }

  var widest_first = goals(plan, gaps, race, places).values(), dogs = List<Dog>()
  widest_first.sort_by(
    goal => -Int(plan.floor.clearance[plan.rooms[plan.room_of[goal.spot]].heart])
  )
  widest_first.truncate(most_dogs)
  for goal in widest_first {
    room = plan.rooms[plan.room_of[goal.spot]]
    route = trail_to(race, goal.spot).map(spot => Waypoint {
      time: time_at(beats, places[spot]),
      point: middle_of(spot, plan.sketch.width),
    })

    color = fresh[race.owners[goal.spot]].color
    dogs.push(Dog { color, stick: F64(room.stick), route, gap: goal.gap })
  }

  Outing { order: race.order, dogs, beats }
}

// Spreads from each dab over as much of its room as has one color: first with the whole stick, then
// with shorter ones, and last under the lines.
fn run_out(plan: Plan, dabs: [Dab], flats: [i32]) -> Race {
  var colors = List.filled(plan.rooms.size, i32(blank)), zones = plan.room_of
  for dab in dabs { colors[zones[dab.spot]] = flats[dab.spot] }
  for spot, edit zone in zones {
    if zone != nobody and flats[spot] != colors[zone] { zone = nobody }
  }

  var race = Race.lined_up(zones, dabs.map(dab => Int(dab.spot)))
  race.run_round(plan.floor, clearance_for(plan.stick))
  for stick in sticks_after(plan.stick) { race.run_round(plan.floor, clearance_for(stick)) }
  race.run_round(plan.floor, 0)
  race
}

pub fn Outing.duration(self) -> F64 { (@beats.last()?.time else 0.0) + lingering }

// How many spots of `order` have been colored.
pub fn Outing.reached_at(self, time: F64) -> Int { @beat_at(time)?.reached else 0 }

pub fn Outing.stick_at(self, time: F64) -> F64? { @beat_at(time)?.stick }

fn Outing.beat_at(self, time: F64) -> Beat? {
  @beats.get(@beats.partition_point(beat => beat.time <= time) - 1)
}

fn time_at(beats: [Beat], place: Int) -> F64 {
  beats.get(beats.partition_point(beat => beat.reached <= place))?.time else 0.0
}

// The first round is the one to watch. The rounds that tidy the corners are quick.
fn timed(ticks: [Tick]) -> List<Beat> {
  var beats = List<Beat>(), rest = ticks
  while rest.first() is some(first) {
    count = rest.partition_point(tick => tick.clearance == first.clearance)
    start = beats.last()?.time else 0.0
    seconds = if beats.is_empty() {
      0.55 + F64(count) / 750.0
    } else {
      min(0.05 + F64(count) / 700.0, 0.25)
    }

    stick = 2.0 * F64(first.clearance).sqrt()
    for i, tick in rest[..count] {
      beats.push(Beat {
        time: start + seconds * F64(i + 1) / F64(count),
        reached: tick.reached,
        stick,
      })
    }

    rest = rest[count..]
  }

  beats
}

data Goal { spot: Int, gap: Gap? = none }

// Where each room's dog is to run: to the last gap that its color gets to, if there's any.
fn goals(plan: Plan, gaps: [Gap], race: Race, places: [i32]) -> Map<i32, Goal> {
  var found = Map<i32, Goal>()
  for gap in gaps.filter(gap => gap.width() >= narrowest_bonk) {
    for side in [gap.sides.0, gap.sides.1] {
      if race.owners[side] == nobody { continue }
      spot = doorstep(plan, race, side)
      edit goal = found.get_or_insert(plan.room_of[spot], Goal { spot, gap })
      if places[spot] > places[goal.spot] { goal = Goal { spot, gap } }
    }
  }

  var has_goal = List.filled_by(plan.rooms.size, room => found.has(i32(room)))
  for _, spot in reverse race.order {
    room = plan.room_of[spot]
    if has_goal[room] or not plan.is_roomy(spot) { continue }
    found[room] = Goal { spot }
    has_goal[room] = true
  }

  found
}

// The last spot on the way to this one where the room's stick fitted.
fn doorstep(plan: Plan, race: Race, side: Int) -> Int {
  var spot = side
  while not plan.is_roomy(spot) and race.came_from[spot] != nobody { spot = race.came_from[spot] }
  spot
}

// Spots along the way that the color took, from its dab to the goal.
fn trail_to(race: Race, goal: Int) -> List<Int> {
  var trail = List<Int>(), spot = goal, steps = 0
  while race.came_from[spot] != nobody {
    if steps % steps_between_waypoints == 0 { trail.push(spot) }
    spot = race.came_from[spot]
    steps += 1
  }

  trail.push(spot)
  trail.reversed()
}

pub fn Dog.arrival(self) -> F64 { @route.last()?.time else 0.0 }

pub fn Dog.point_at(self, time: F64) -> Point {
  ahead = @route.partition_point(waypoint => waypoint.time <= time)
  from = @route[max(ahead - 1, 0)]
  to = @route.get(ahead) else return from.point
  if ahead == 0 { return to.point }
  from.point.toward(to.point, (time - from.time) / (to.time - from.time))
}

// In degrees clockwise from the right. It looks ahead, so it turns smoothly, and ends up facing
// its gap.
pub fn Dog.heading_at(self, time: F64) -> F64 {
  glance = 0.12
  from = @point_at(min(time, @arrival()) - glance)
  to = if @gap is some(gap) and time + glance >= @arrival() {
    gap.middle()
  } else {
    @point_at(time + glance)
  }

  from.degrees_to(to)
}
