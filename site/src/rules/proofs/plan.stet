part of plan

spec fn is_under_way(sketch: Sketch, race: Race, rooms: [Room], stick: Stick) -> Bool {
  race.zones.size == sketch.size()
    and (every zone in race.zones { zone == 0 })
    and race.starts.size == rooms.size
    and race.has_whole_edge(sketch)
    and (every start in race.starts { is_taken(race.owners, start) })
    and (every spot, owner in race.owners { owner == nobody or sketch.is_paper(spot) })
    and is_walked(sketch, clearance_for(stick), race.starts, race.owners)
}

spec fn starts_wide(sketch: Sketch, race: Race) -> Bool {
  every runner, start in race.starts { is_wide(sketch, start) and race.owners[start] == runner }
}

spec fn is_queued(queue: Queue, sketch: Sketch, spot: Int) -> Bool {
  0 <= spot < sketch.size()
    and queue.by_clearance.get(min(Int(sketch.clearance[spot]), queue.most)) is some(spots)
    and any other in spots { other == spot }
}

spec fn has_free_spots(queue: Queue, sketch: Sketch, owners: [i32]) -> Bool {
  is_sorted_out(queue, sketch) and every spot, owner in owners {
    if owner == nobody { is_queued(queue, sketch, spot) }
  }
}

// No spot is listed as wider than it is.
spec fn is_sorted_out(queue: Queue, sketch: Sketch) -> Bool {
  queue.most >= 1 and every clearance, spots in queue.by_clearance {
    every spot in spots {
      0 <= spot < sketch.size() and sketch.clearance[spot] >= clearance
    }
  }
}

// No step with the stick leads out of a room.
spec fn is_closed(sketch: Sketch, owners: [i32], stick: Stick) -> Bool {
  every a in 0..owners.size {
    every b in 0..owners.size {
      if owners[a] != nobody and can_step(sketch, clearance_for(stick), a, b) {
        owners[b] == owners[a]
      }
    }
  }
}

// Wherever a stick could be carried, so can a shorter one.
proof fn shortens(sketch: Sketch, race: Race, stick: Stick, shorter: Stick) {
  require shorter <= stick and is_walked(sketch, clearance_for(stick), race.starts, race.owners)
  claim is_walked(sketch, clearance_for(shorter), race.starts, race.owners)
}

// A new room can't be a step away from an old one, or the old one would have taken that spot.
proof fn stays_closed(sketch: Sketch, stick: Stick, before: [i32], race: Race, room: Int) {
  require keeps_owners(before, race.owners) and every zone in race.zones { zone == 0 }
  require every spot, owner in race.owners {
    if owner != before[spot] {
      owner == room and is_settled(sketch, clearance_for(stick), race.zones, race.owners, spot)
    }
  }

  claim if is_closed(sketch, before, stick) { is_closed(sketch, race.owners, stick) }
}

// Two spots of one room are joined by way of its start.
proof fn walked_rooms_have_no_leak(sketch: Sketch, race: Race, stick: Stick, width: Stick) {
  require race.owners.size == sketch.size()
    and is_walked(sketch, clearance_for(stick), race.starts, race.owners)
  require every spot in 0..sketch.size() {
    if sketch.fits(width, spot) { race.owners[spot] != nobody }
  }

  claim has_no_leak(sketch, race.owners, stick, width)

  prove every a, owner in race.owners {
    every b in 0..race.owners.size {
      if owner != nobody and race.owners[b] == owner {
        can_walk(sketch, clearance_for(stick), a, b)
      }
    }
  }
}

// A closed room is an enclosure, so no walk leaves it.
proof fn closed_rooms_are_whole(sketch: Sketch, owners: [i32], stick: Stick) {
  require is_closed(sketch, owners, stick) and has_no_leak(sketch, owners, stick, room_width(stick))
  claim has_whole_rooms(sketch, owners, stick)

  prove every a in 0..owners.size {
    if owners[a] != nobody {
      every b in 0..owners.size {
        if can_walk(sketch, clearance_for(stick), a, b) { owners[b] == owners[a] }
      }
    }
  } by {
    spec inside = owners.map(owner => owner == owners[a])
    prove walking.is_enclosure(sketch, clearance_for(stick), inside)
  }
}

// Once the shortest stick has been everywhere, the spots that are taken make an enclosure.
proof fn rooms_cross_no_line(sketch: Sketch, race: Race, is_spare: [Bool]) {
  require race.zones.size == sketch.size() and every zone in race.zones { zone == 0 }
  require is_walked(sketch, any_paper, race.starts, race.owners) and race.is_over(sketch, any_paper)
  require every spot, owner in race.owners { owner == nobody or sketch.is_paper(spot) }
  require is_spare == race.owners.map(owner => owner == nobody)
  claim crosses_no_line(sketch, race.owners, is_spare)

  prove walking.is_enclosure(sketch, any_paper, is_spare)
}

proof fn takes_every_spot(sketch: Sketch, race: Race) {
  require race.zones.size == sketch.size() and every zone in race.zones { zone == 0 }
  require race.is_over(sketch, 0)
  claim every a in race.owners {
    every b in race.owners { (a == nobody) == (b == nobody) }
  }

  spec inside = race.owners.map(owner => owner == nobody)
  prove every spot in 0..inside.size { inside[spot] == inside[0] } by {
    walking.has_no_enclosure(sketch, inside, spot)
  }
}

// Whatever becomes of the spare spots, the rooms still keep their rules.
proof fn spares_the_rooms(
  sketch: Sketch,
  before: [i32],
  after: [i32],
  is_spare: [Bool],
  stick: Stick,
) {
  require spares_no_room(sketch, is_spare, stick) and before.size == after.size == is_spare.size
  require every spot, room in after { is_spare[spot] or room == before[spot] }
  claim if has_no_leak(sketch, before, stick, room_width(stick)) {
    has_no_leak(sketch, after, stick, room_width(stick))
  }

  claim every shorter in 1..stick {
    if has_no_leak(sketch, before, shorter, nook_width(shorter)) {
      has_no_leak(sketch, after, shorter, nook_width(shorter))
    }
  }

  prove every shorter in 1..stick {
    every spot, room in after {
      if sketch.fits(nook_width(shorter), spot) { room == before[spot] }
    }
  }
}
