part of race

spec fn is_among(spots: [i32], spot: Int) -> Bool {
  any other in spots { other == spot }
}

spec fn is_front(sketch: Sketch, clearance: Int, owners: [i32], front: [i32]) -> Bool {
  owners.size == sketch.size() and every spot in front {
    is_taken(owners, spot) and sketch.clearance[spot] >= clearance
  }
}

spec fn is_shut(sketch: Sketch, clearance: Int, race: Race, spot: Int, next: Int) -> Bool {
  require 0 <= spot < race.zones.size
    and 0 <= next < race.zones.size
    and sketch.size() == race.zones.size

  race.owners[next] != nobody
    or race.zones[next] != race.zones[spot]
    or sketch.clearance[next] < clearance
}

// The runners have only gained spots, and only by walking.
spec fn has_grown(sketch: Sketch, clearance: Int, before: Race, after: Race) -> Bool {
  after.zones == before.zones
    and after.starts == before.starts
    and keeps_owners(before.owners, after.owners)
    and has_room_for(sketch, clearance, before.owners, after.owners)
    and (every spot in before.edge { is_among(after.edge, spot) })
    and if is_walked(sketch, clearance, before.starts, before.owners) {
      is_walked(sketch, clearance, after.starts, after.owners)
    }
}

// They've grown from the spots in `from`, and whatever is still to be done is in `front`.
spec fn has_spread(
  sketch: Sketch,
  clearance: Int,
  before: Race,
  after: Race,
  from: [i32],
  front: [i32],
) -> Bool {
  has_grown(sketch, clearance, before, after)
    and is_front(sketch, clearance, after.owners, front)
    and (every spot, owner in after.owners {
      if owner != before.owners[spot] or is_among(from, spot) {
        is_among(front, spot)
          or (is_settled(sketch, clearance, after.zones, after.owners, spot)
            and (is_among(after.edge, spot)
              or is_settled(sketch, 0, after.zones, after.owners, spot)))
      }
    })
    and (every spot, owner in after.owners {
      if owner != before.owners[spot] or is_among(front, spot) {
        any source in from {
          is_taken(before.owners, source) and before.owners[source] == owner
        }
      }
    })
}

spec fn sets_off_from(race: Race, from: [i32]) -> Bool {
  (every start in race.starts { is_taken(race.owners, start) })
    and every spot, owner in race.owners {
      owner == nobody or (race.starts[owner] == spot and is_among(from, spot))
    }
}

spec fn ripples_from_starts(race: Race) -> Bool {
  every spot, owner in race.owners { owner == nobody or race.origins[spot] == race.starts[owner] }
}

// Each spot that has been taken since is one that its ripple has got to.
spec fn is_not_early(sketch: Sketch, time: Int, before: Race, after: Race) -> Bool {
  before.owners.size == after.owners.size
    and (if ripples_from_starts(before) { ripples_from_starts(after) })
    and every spot, owner in after.owners {
      if before.owners[spot] != nobody {
        after.origins[spot] == before.origins[spot]
      } else {
        owner == nobody or has_rippled_to(sketch.width, after.origins[spot], spot, time)
      }
    }
}

// No neighbor that the spot's ripple has got to is still free.
spec fn is_not_late(sketch: Sketch, clearance: Int, time: Int, race: Race, spot: Int) -> Bool {
  0 <= spot < race.zones.size and every next in 0..race.zones.size {
    if can_step(sketch, clearance, spot, next)
        and race.zones[next] == race.zones[spot]
        and has_rippled_to(sketch.width, race.origins[spot], next, time) {
      race.owners[next] != nobody
    }
  }
}

// No spot was taken before its ripple got there, or more than two ticks after its neighbor.
spec fn is_on_time(sketch: Sketch, clearance: Int, race: Race, times: [Int], now: Int) -> Bool {
  times.size == race.owners.size == sketch.size()
    and ripples_from_starts(race)
    and (every start in race.starts { race.owners[start] != nobody and times[start] == 0 })
    and (every spot, owner in race.owners {
      owner == nobody
        or (0 <= times[spot] <= now
          and has_rippled_to(sketch.width, race.origins[spot], spot, times[spot]))
    })
    and every a in 0..times.size {
      every b in 0..times.size {
        if race.owners[a] != nobody
            and can_step(sketch, clearance, a, b)
            and race.zones[a] == race.zones[b] {
          if race.owners[b] == nobody { now < times[a] + 2 } else { times[b] <= times[a] + 2 }
        }
      }
    }
}

proof fn ripple_grows(width: Int, origin: Int, spot: Int, time: Int, later: Int) {
  require width > 0 and 0 <= time <= later and has_rippled_to(width, origin, spot, time)
  claim has_rippled_to(width, origin, spot, later)
}

proof fn ripple_steps(width: Int, origin: Int, a: Int, b: Int, time: Int) {
  require width > 0 and time >= 0 and has_rippled_to(width, origin, a, time)
  require are_side_by_side(width, a, b)
  claim has_rippled_to(width, origin, b, time + 2)

  prove (origin % width - a % width).abs() <= time and (origin / width - a / width).abs() <= time
}

proof fn stays_on_time(
  sketch: Sketch,
  clearance: Int,
  before: Race,
  after: Race,
  front: [i32],
  earlier: [Int],
  times: [Int],
  now: Int,
) {
  require now >= 1 and is_on_time(sketch, clearance, before, earlier, now - 1)
  require has_grown(sketch, clearance, before, after) and is_not_early(sketch, now, before, after)
  require every spot, owner in before.owners {
    owner == nobody
      or is_among(front, spot)
      or is_settled(sketch, clearance, before.zones, before.owners, spot)
  }

  require every spot in front { is_not_late(sketch, clearance, now, after, spot) }
  require times.size == earlier.size and every spot, time in times {
    time == if before.owners[spot] == nobody { now } else { earlier[spot] }
  }

  claim is_on_time(sketch, clearance, after, times, now)

  prove every a in 0..times.size {
    every b in 0..times.size {
      if before.owners[a] != nobody
          and can_step(sketch, clearance, a, b)
          and before.zones[a] == before.zones[b]
          and now == earlier[a] + 2 {
        after.owners[b] != nobody
      }
    }
  } by {
    ripple_steps(sketch.width, before.origins[a], a, b, earlier[a])
  }
}

proof fn timely_race_is_fair(sketch: Sketch, clearance: Int, race: Race, times: [Int], now: Int) {
  require is_on_time(sketch, clearance, race, times, now) and race.is_over(sketch, clearance)
  claim race.is_fair(sketch, clearance)

  prove every way: List<Int> {
    if is_way(sketch, clearance, race.zones, way) and race.starts.has(way[0]) {
      spot = way[way.size - 1]
      is_taken(race.owners, spot)
        and is_in_reach(sketch, race.starts[race.owners[spot]], spot, way.size - 1)
    }
  } by {
    keeps_pace(sketch, clearance, race, times, now, way, way.size - 1)
    spec spot = way[way.size - 1]
    ripple_grows(sketch.width, race.origins[spot], spot, times[spot], 2 * (way.size - 1))
  }
}

proof fn keeps_pace(
  sketch: Sketch,
  clearance: Int,
  race: Race,
  times: [Int],
  now: Int,
  way: [Int],
  steps: Int,
) {
  require is_on_time(sketch, clearance, race, times, now) and race.is_over(sketch, clearance)
  require is_way(sketch, clearance, race.zones, way)
    and race.starts.has(way[0])
    and 0 <= steps < way.size
  claim is_taken(race.owners, way[steps]) and times[way[steps]] <= 2 * steps

  if steps > 0 {
    keeps_pace(sketch, clearance, race, times, now, way, steps - 1)
  }
}
