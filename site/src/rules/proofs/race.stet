part of race

spec fn is_among(spots: [i32], spot: Int) -> Bool {
  any other in spots { other == spot }
}

spec fn is_front(sketch: Sketch, clearance: Int, owners: [i32], front: [i32]) -> Bool {
  owners.size == sketch.size() and every spot in front {
    is_taken(owners, spot) and sketch.clearance[spot] >= clearance
  }
}

spec fn is_shut(sketch: Sketch, clearance: Int, race: Race, spot: Int, next: Int) -> Bool {
  require 0 <= spot < race.zones.size
    and 0 <= next < race.zones.size
    and sketch.size() == race.zones.size

  race.owners[next] != nobody
    or race.zones[next] != race.zones[spot]
    or sketch.clearance[next] < clearance
}

// The runners have only gained spots, and only by walking.
spec fn has_grown(sketch: Sketch, clearance: Int, before: Race, after: Race) -> Bool {
  after.zones == before.zones
    and after.starts == before.starts
    and keeps_owners(before.owners, after.owners)
    and has_room_for(sketch, clearance, before.owners, after.owners)
    and (every spot in before.edge { is_among(after.edge, spot) })
    and if is_walked(sketch, clearance, before.starts, before.owners) {
      is_walked(sketch, clearance, after.starts, after.owners)
    }
}

// They've grown from the spots in `from`, and whatever is still to be done is in `front`.
spec fn has_spread(
  sketch: Sketch,
  clearance: Int,
  before: Race,
  after: Race,
  from: [i32],
  front: [i32],
) -> Bool {
  has_grown(sketch, clearance, before, after)
    and is_front(sketch, clearance, after.owners, front)
    and (every spot, owner in after.owners {
      if owner != before.owners[spot] or is_among(from, spot) {
        is_among(front, spot)
          or (is_settled(sketch, clearance, after.zones, after.owners, spot)
            and (is_among(after.edge, spot)
              or is_settled(sketch, 0, after.zones, after.owners, spot)))
      }
    })
    and (every spot, owner in after.owners {
      if owner != before.owners[spot] or is_among(front, spot) {
        any source in from {
          is_taken(before.owners, source) and before.owners[source] == owner
        }
      }
    })
}
