// Several runners spread over a sketch at one speed, and each spot goes to the first to reach it.
import ./sketch { Sketch }
import ./walking { can_walk, step }

pub const nobody = -1

// By the end of a tick, the first `reached` spots of the race's order had been taken.
pub data Tick { reached: Int, clearance: Int }

pub type Race {
  // A runner never leaves the zone that it starts in.
  pub readonly zones: List<i32>,
  pub readonly owners: List<i32>,
  pub readonly came_from: List<i32>,
  pub readonly order: List<i32> = [],
  pub readonly ticks: List<Tick> = [],
  // The spot that each one's ripple spread from. Timing a ripple from there keeps it round.
  origins: List<i32>,
  // Taken spots from which a shorter stick might go on.
  edge: List<i32> = [],
}

pub fn Race.new(take zones: List<i32>) -> Race {
  empty = List.filled(zones.size, i32(nobody))
  Race { zones, owners: empty, came_from: empty, origins: empty }
}

// Puts a runner on a spot, unless that's taken. It sets off in the next round.
pub fn Race.enter(edit self, spot: Int, runner: i32) {
  if @owners[spot] != nobody { return }
  @owners[spot] = runner
  @order.push(i32(spot))
  @edge.push(i32(spot))
}

// Every runner spreads as far as it can over the spots that have this much clearance.
pub fn Race.run_round(edit self, sketch: Sketch, clearance: Int) {
  @spread(sketch, clearance, replace(edit @edge, []))
}

// A late runner spreads from a free spot, while the others stand still.
pub fn Race.run_alone(edit self, sketch: Sketch, clearance: Int, spot: Int, runner: i32) {
  @owners[spot] = runner
  @order.push(i32(spot))
  @spread(sketch, clearance, [i32(spot)])
}

fn Race.spread(edit self, sketch: Sketch, clearance: Int, starts: [i32]) {
  var front = List<i32>(), time = 0
  for spot in starts {
    @origins[spot] = spot
    if sketch.clearance[spot] >= clearance { front.push(spot) } else { @edge.push(spot) }
  }

  while not front.is_empty() {
    time += 1
    var next_front = List<i32>()
    for spot in front { @advance(sketch, clearance, time, spot, edit next_front) }
    front = next_front
    @ticks.push(Tick { reached: @order.size, clearance })
  }
}

// Takes those of a spot's neighbors that its ripple has got to.
fn Race.advance(
  edit self,
  sketch: Sketch,
  clearance: Int,
  time: Int,
  spot: i32,
  edit front: List<i32>,
) {
  var is_waiting = false, is_blocked = false
  for direction in 0..4 {
    next = step(sketch, spot, direction)
    if @owners[next] != nobody or @zones[next] != @zones[spot] { continue }
    if sketch.clearance[next] < clearance {
      is_blocked = true
    } else if is_within_ripple(sketch, @origins[spot], next, time) {
      @owners[next] = @owners[spot]
      @origins[next] = @origins[spot]
      @came_from[next] = spot
      @order.push(i32(next))
      front.push(i32(next))
    } else {
      is_waiting = true
    }
  }

  if is_waiting { front.push(spot) } else if is_blocked { @edge.push(spot) }
}

// A diagonal takes two steps, so a round ripple can grow by only 1/√2 of a pixel in a tick.
fn is_within_ripple(sketch: Sketch, origin: Int, spot: Int, time: Int) -> Bool {
  2 * sketch.squared_distance(origin, spot) <= time * time
}
