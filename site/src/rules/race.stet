// Several runners spread over a sketch at one speed, and each spot goes to the first to reach it.
import ./sketch { Sketch }
import ./walking { are_side_by_side, can_step, can_walk, step }

part proofs/race

pub const nobody = -1

// By the end of a tick, the first `reached` spots of the race's order had been taken.
pub data Tick { reached: Int, clearance: Int }

pub type Race {
  pub readonly zones: List<i32>,
  // Runners are numbered as they enter, and these are the spots where they did.
  pub readonly starts: List<Int> = [],
  pub readonly owners: List<i32>,
  pub readonly came_from: List<i32>,
  pub readonly order: List<i32> = [],
  pub readonly ticks: List<Tick> = [],
  // The spot that each one's ripple spread from. Timing a ripple from there keeps it round.
  origins: List<i32>,
  // Taken spots from which a shorter stick might go on.
  edge: List<i32> = [],
}
  claim @owners.size == @zones.size == @origins.size
  claim every spot in @starts { 0 <= spot < @zones.size }
  claim every spot in @edge { is_taken(@owners, spot) }
  // A runner never leaves the zone that it starts in.
  claim every spot, owner in @owners {
    owner == nobody or (0 <= owner < @starts.size and @zones[@starts[owner]] == @zones[spot])
  }

pub spec fn is_taken(owners: [i32], spot: Int) -> Bool {
  0 <= spot < owners.size and owners[spot] != nobody
}

// Whoever reached a spot first still has it.
pub spec fn keeps_owners(before: [i32], after: [i32]) -> Bool {
  before.size == after.size and every spot in 0..before.size {
    if before[spot] != nobody { after[spot] == before[spot] }
  }
}

// The stick fits on each spot that has been taken since.
pub spec fn has_room_for(sketch: Sketch, clearance: Int, before: [i32], after: [i32]) -> Bool {
  before.size == after.size == sketch.size()
    and every spot, owner in after { owner == before[spot] or sketch.clearance[spot] >= clearance }
}

// Each runner could have walked to all that it has.
pub spec fn is_walked(sketch: Sketch, clearance: Int, starts: [Int], owners: [i32]) -> Bool {
  every spot, owner in owners {
    if 0 <= owner < starts.size { can_walk(sketch, clearance, starts[owner], spot) }
  }
}

// Nothing that's a step away from the spot, in its zone, is still free.
pub spec fn is_settled(
  sketch: Sketch,
  clearance: Int,
  zones: [i32],
  owners: [i32],
  spot: Int,
) -> Bool {
  every next in 0..zones.size {
    if can_step(sketch, clearance, spot, next)
        and 0 <= spot < zones.size
        and zones[next] == zones[spot] {
      is_taken(owners, next)
    }
  }
}

// No runner could take another step with this stick.
pub spec fn Race.is_over(self, sketch: Sketch, clearance: Int) -> Bool {
  every spot, owner in @owners {
    if owner != nobody { is_settled(sketch, clearance, @zones, @owners, spot) }
  }
}

// The race has forgotten no spot from which a shorter stick might go on.
pub spec fn Race.has_whole_edge(self, sketch: Sketch) -> Bool {
  every spot, owner in @owners {
    if owner != nobody {
      is_among(@edge, spot) or is_settled(sketch, 0, @zones, @owners, spot)
    }
  }
}

// No runner has set off yet.
pub spec fn Race.is_at_start(self) -> Bool {
  (every start in @starts { is_taken(@owners, start) }) and every spot, owner in @owners {
    owner == nobody or (@starts[owner] == spot and is_among(@edge, spot))
  }
}

// If some runner had a way to a spot, the one that got it was hardly any farther off.
pub spec fn Race.is_fair(self, sketch: Sketch, clearance: Int) -> Bool {
  every way: List<Int> {
    if is_way(sketch, clearance, @zones, way) and @starts.has(way[0]) {
      spot = way[way.size - 1]
      is_taken(@owners, spot) and is_in_reach(sketch, @starts[@owners[spot]], spot, way.size - 1)
    }
  }
}

// Each spot of a way is a step from the last, and in the same zone.
pub spec fn is_way(sketch: Sketch, clearance: Int, zones: [i32], way: [Int]) -> Bool {
  zones.size == sketch.size()
    and way.size > 0
    and 0 <= way[0] < zones.size
    and every i in 1..way.size {
      can_step(sketch, clearance, way[i - 1], way[i]) and zones[way[i]] == zones[way[0]]
    }
}

// Whether two spots are within √2 times this many steps, as the crow flies.
pub spec fn is_in_reach(sketch: Sketch, a: Int, b: Int, steps: Int) -> Bool {
  has_rippled_to(sketch.width, a, b, 2 * steps)
}

pub spec fn has_rippled_to(width: Int, origin: Int, spot: Int, time: Int) -> Bool {
  opaque

  require width > 0

  (across, down) = (origin % width - spot % width, origin / width - spot / width)
  2 * (across * across + down * down) <= time * time
}

pub fn Race.new(take zones: List<i32>) -> Race {
  claim result.zones == zones and result.starts.is_empty() and result.is_at_start()

  empty = List.filled(zones.size, i32(nobody))
  Race { zones, owners: empty, came_from: empty, origins: empty }
}

// A race with a runner on each of these spots.
pub fn Race.lined_up(take zones: List<i32>, starts: [Int]) -> Race {
  claim result.zones == old zones and result.starts == starts and result.is_at_start()

  var race = Race(zones)
  for spot in starts { race.enter(spot) }

  race
}

// Puts a runner on a spot, from which it sets off in the next round. If the spot is taken, the
// runner gets nothing.
pub fn Race.enter(edit self, spot: Int) {
  claim @zones == old @zones and @starts == old @starts + [spot]
  claim keeps_owners(old @owners, @owners)
  claim if (old self).is_at_start() { @is_at_start() }

  if @owners[spot] == nobody {
    @owners[spot] = i32(@starts.size)
    @order.push(i32(spot))
    @edge.push(i32(spot))
  }

  @starts.push(spot)
}

// Every runner spreads as far as it can over the spots that have this much clearance.
pub fn Race.run_round(edit self, sketch: Sketch, clearance: Int) {
  require sketch.size() == @zones.size
  claim @zones == old @zones and @starts == old @starts and keeps_owners(old @owners, @owners)
  claim if is_walked(sketch, clearance, @starts, old @owners) {
    is_walked(sketch, clearance, @starts, @owners)
  }

  claim has_room_for(sketch, clearance, old @owners, @owners)
  claim if (old self).has_whole_edge(sketch) {
    @has_whole_edge(sketch) and @is_over(sketch, clearance)
  }

  claim if (old self).is_at_start() { @is_fair(sketch, clearance) }

  @spread(sketch, clearance, replace(edit @edge, []))
}

// Gives some spots to other zones, so that the runners beside them can go on in the next round.
pub fn Race.rezone(edit self, sketch: Sketch, zones: [i32]) {
  require sketch.size() == @zones.size == zones.size
  proved require every spot, owner in @owners { owner == nobody or zones[spot] == @zones[spot] }
  proved require every start in @starts { zones[start] == @zones[start] }
  claim @zones == zones and @starts == old @starts and @owners == old @owners

  for spot, zone in zones {
    if zone == @zones[spot] { continue }
    for direction in 0..4 {
      next = step(sketch, spot, direction)
      if @owners[next] != nobody { @edge.push(i32(next)) }
    }
  }

  @zones = zones
}

// A late runner spreads from a free spot, while the others stand still.
pub fn Race.run_alone(edit self, sketch: Sketch, clearance: Int, start: Int) {
  require sketch.size() == @zones.size and @owners[start] == nobody
  claim @zones == old @zones and @starts == old @starts + [start]
  claim keeps_owners(old @owners, @owners) and @owners[start] == old @starts.size
  claim if is_walked(sketch, clearance, old @starts, old @owners) {
    is_walked(sketch, clearance, @starts, @owners)
  }

  claim every spot, owner in @owners {
    if owner != (old @owners)[spot] {
      owner == old @starts.size and is_settled(sketch, clearance, @zones, @owners, spot)
    }
  }

  claim every spot, owner in @owners {
    owner == (old @owners)[spot] or spot == start or sketch.clearance[spot] >= clearance
  }

  claim if (old self).has_whole_edge(sketch) { @has_whole_edge(sketch) }
  claim if (old self).is_over(sketch, clearance) { @is_over(sketch, clearance) }

  @owners[start] = i32(@starts.size)
  @starts.push(start)
  @order.push(i32(start))
  @spread(sketch, clearance, [i32(start)])
}

fn Race.spread(edit self, sketch: Sketch, clearance: Int, from: [i32]) {
  proved require sketch.size() == @zones.size and every spot in from { is_taken(@owners, spot) }
  spec is_first_round = sets_off_from(old self, from)
  claim has_spread(sketch, clearance, old self, self, from, [])
  claim if is_first_round { @is_fair(sketch, clearance) }

  var front = List<i32>(), time = 0
  for done, spot in from {
    invariant every other in from[..done] { @origins[other] == other }

    @origins[spot] = spot
    if sketch.clearance[spot] >= clearance { front.push(spot) } else { @edge.push(spot) }
  }

  // When each spot was taken.
  spec var times = @owners.map(_ => 0)
  while not front.is_empty() {
    invariant has_spread(sketch, clearance, old self, self, from, front)

    spec before = self
    spec last_front = front
    spec earlier = times
    time += 1
    front = @tick(sketch, clearance, time, front)
    spec times = range_list(0, @owners.size)
      .map(spot => if before.owners[spot] == nobody { time } else { earlier[spot] })
    prove if is_first_round { is_on_time(sketch, clearance, self, times, time) } by {
      stays_on_time(sketch, clearance, before, self, last_front, earlier, times, time)
    }
  }

  prove if is_first_round { @is_fair(sketch, clearance) } by {
    timely_race_is_fair(sketch, clearance, self, times, time)
  }
}

// Returns the next front.
fn Race.tick(edit self, sketch: Sketch, clearance: Int, time: Int, front: [i32]) -> List<i32> {
  proved require sketch.size() == @zones.size and is_front(sketch, clearance, @owners, front)
  claim has_spread(sketch, clearance, old self, self, front, result)

  // All the ripples have one speed. None takes a spot early, and none leaves one for later.
  claim is_not_early(sketch, time, old self, self)
  claim every spot in front { is_not_late(sketch, clearance, time, self, spot) }

  var next_front = List<i32>()
  for done, spot in front {
    invariant has_spread(sketch, clearance, old self, self, front[..done], next_front)

    @advance(sketch, clearance, time, spot, edit next_front)
  }

  @ticks.push(Tick { reached: @order.size, clearance })
  next_front
}

// Takes those of a spot's neighbors that its ripple has got to.
fn Race.advance(
  edit self,
  sketch: Sketch,
  clearance: Int,
  time: Int,
  spot: i32,
  edit front: List<i32>,
) {
  proved require sketch.size() == @zones.size and is_front(sketch, clearance, @owners, front)
  proved require is_taken(@owners, spot) and sketch.clearance[spot] >= clearance
  claim has_grown(sketch, clearance, old self, self) and is_front(sketch, clearance, @owners, front)
  claim every other in old front { front.has(other) }
  claim every other in front { (old front).has(other) or @owners[other] == @owners[spot] }
  claim every other, owner in @owners {
    if owner != (old @owners)[other] { owner == @owners[spot] and is_among(front, other) }
  }

  claim front.has(spot) or is_settled(sketch, clearance, @zones, @owners, spot)
  claim front.has(spot) or is_among(@edge, spot) or is_settled(sketch, 0, @zones, @owners, spot)

  claim is_not_early(sketch, time, old self, self)
  claim is_not_late(sketch, clearance, time, self, spot)

  var is_waiting = false, is_blocked = false
  for direction in 0..4 {
    invariant has_grown(sketch, clearance, old self, self)
      and is_front(sketch, clearance, @owners, front)

    invariant is_waiting or every tried in 0..direction {
      is_shut(sketch, clearance, self, spot, step(sketch, spot, tried))
    }

    invariant is_waiting
      or is_blocked
      or every tried in 0..direction { is_shut(sketch, 0, self, spot, step(sketch, spot, tried)) }

    invariant every tried in 0..direction {
      is_shut(sketch, clearance, self, spot, step(sketch, spot, tried))
        or not has_rippled_to(sketch.width, @origins[spot], step(sketch, spot, tried), time)
    }

    next = step(sketch, spot, direction)
    if @owners[next] != nobody or @zones[next] != @zones[spot] { continue }
    if sketch.clearance[next] < clearance {
      is_blocked = true
    } else if is_within_ripple(sketch, @origins[spot], next, time) {
      @take_spot(sketch, clearance, spot, next)
      front.push(i32(next))
    } else {
      is_waiting = true
    }
  }

  proof walking.has_four_steps(sketch, spot)
  if is_waiting { front.push(spot) } else if is_blocked { @edge.push(spot) }
}

fn Race.take_spot(edit self, sketch: Sketch, clearance: Int, from: i32, spot: Int) {
  proved require sketch.size() == @zones.size and can_step(sketch, clearance, from, spot)
  proved require is_taken(@owners, from)
    and @owners[spot] == nobody
    and @zones[spot] == @zones[from]
  claim has_grown(sketch, clearance, old self, self)
  claim every other, owner in @owners {
    owner == (old @owners)[if other == spot { Int(from) } else { other }]
  }

  claim every other, origin in @origins {
    origin == (old @origins)[if other == spot { Int(from) } else { other }]
  }

  @owners[spot] = @owners[from]
  @origins[spot] = @origins[from]
  @came_from[spot] = from
  @order.push(i32(spot))
}

// A diagonal takes two steps, so a round ripple can grow by only 1/√2 of a pixel in a tick.
fn is_within_ripple(sketch: Sketch, origin: Int, spot: Int, time: Int) -> Bool {
  claim result == has_rippled_to(sketch.width, origin, spot, time)

  2 * sketch.squared_distance(origin, spot) <= time * time
}
