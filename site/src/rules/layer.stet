// The layer of flat color that lies under a sketch. It's worked out from the rooms and the dabs,
// so it can be made again for another stick, and it has no way to touch the lines.
import json { Json }
import ./color { Color }
import ./necks { rooms_less_necks }
import ./plan { Plan, room_width }
import ./race { Race, is_in_reach, is_way, nobody }
import ./stick { clearance_for }
import ./walking { any_paper, can_walk }

// One point of a scribble.
pub data Dab { spot: Size, color: Color }
pub Dab is Json

// A pixel of the layer is one Color, or this.
pub const blank = -1

pub fn paint(plan: Plan, dabs: [Dab]) -> List<i32> {
  claim result.size == plan.room_of.size

  // A pixel has the color of a dab in its own room, and is blank only if that room has none.
  claim every spot, color in result {
    if color == blank {
      plan.room_of[spot] == nobody or not has_any_dab(plan, dabs, plan.room_of[spot])
    } else {
      has_dab(plan, dabs, plan.room_of[spot], color)
    }
  }

  // The harm: color never turns up out in the open where its dog couldn't have carried the stick.
  // A dab that's in a corner counts for the room that has the corner.
  claim every spot, color in result {
    if color != blank and is_in_the_open(plan, spot) {
      any dab in dabs {
        dab.color == color
          and if is_in_the_open(plan, dab.spot) {
            can_walk(plan.sketch, clearance_for(plan.stick), dab.spot, spot)
          } else {
            plan.room_of.get(dab.spot) == plan.room_of[spot]
          }
      }
    }
  }

  // Nor does it cross an unbroken line, even into the strip beside a wall.
  claim every spot, color in result {
    if color != blank and not plan.is_spare[spot] {
      any dab in dabs {
        dab.color == color
          and plan.room_of.get(dab.spot) == plan.room_of[spot]
          and (plan.is_spare[dab.spot] or can_walk(plan.sketch, any_paper, dab.spot, spot))
      }
    }
  }

  // In a room with several colors, no dab loses a spot to one that's much farther from it.
  claim every dab in dabs { holds_its_ground(plan, dabs, result, dab) }

  var colors = List.filled(plan.rooms.size, i32(blank))
  var is_shared = List.filled(plan.rooms.size, false)
  for done, dab in dabs {
    invariant every room, color in colors {
      if color == blank {
        not has_any_dab(plan, dabs[..done], room)
      } else {
        has_dab(plan, dabs, room, color)
      }
    }

    invariant every seen in dabs[..done] {
      its_room = plan.room_of[seen.spot]
      its_room == nobody or is_shared[its_room] or colors[its_room] == seen.color
    }

    room = plan.room_of[dab.spot]
    if room == nobody { continue }
    if colors[room] != blank and colors[room] != dab.color { is_shared[room] = true }
    colors[room] = i32(dab.color)
  }

  var layer = plan.room_of.map(room => if room == nobody { i32(blank) } else { colors[room] })
  rivals =
    dabs.filter(dab => plan.room_of[dab.spot] != nobody and is_shared[plan.room_of[dab.spot]])

  // The newest dab enters the race first, so it wins a tie.
  if not rivals.is_empty() { settle(edit layer, plan, rivals.reversed()) }
  prove every dab in dabs { holds_its_ground(plan, dabs, layer, dab) } by {
    spec room = plan.room_of[dab.spot]
    if room != nobody and is_shared[room] {
      prove rivals.reversed().has(dab)
      prove holds_its_ground(plan, rivals.reversed(), layer, dab)
      prove every rival in rivals.reversed() { dabs.has(rival) }
    } else {
      prove every spot, color in layer {
        room == nobody or plan.room_of[spot] != room or color == dab.color
      }
    }
  }

  layer
}

pub spec fn has_any_dab(plan: Plan, dabs: [Dab], room: Int) -> Bool {
  any dab in dabs {
    plan.room_of.get(dab.spot) is some(its_room) and its_room == room
  }
}

pub spec fn has_dab(plan: Plan, dabs: [Dab], room: Int, color: Int) -> Bool {
  any dab in dabs {
    dab.color == color and plan.room_of.get(dab.spot) is some(its_room) and its_room == room
  }
}

pub spec fn is_in_the_open(plan: Plan, spot: Int) -> Bool {
  0 <= spot < plan.sketch.size() and plan.sketch.fits(room_width(plan.stick), spot)
}

// Wherever the stick can be carried from this dab in its room, the layer has the dab's color, or
// that of a rival within √2 times as many steps.
pub spec fn holds_its_ground(plan: Plan, dabs: [Dab], layer: [i32], dab: Dab) -> Bool {
  layer.size == plan.room_of.size and every way: List<Int> {
    if is_way(plan.floor, clearance_for(plan.stick), plan.room_of, way)
        and way[0] == dab.spot
        and plan.room_of[dab.spot] != nobody {
      spot = way[way.size - 1]
      layer[spot] == dab.color or any rival in dabs {
        rival.color == layer[spot]
          and plan.room_of.get(rival.spot) == plan.room_of[spot]
          and is_in_reach(plan.floor, rival.spot, spot, way.size - 1)
      }
    }
  }
}

// Where a room has several colors, each spot gets the one that reaches it first.
fn settle(edit layer: List<i32>, plan: Plan, rivals: [Dab]) {
  proved require layer.size == plan.room_of.size
  proved require every dab in rivals { plan.room_of.get(dab.spot) != nobody }
  claim layer.size == old layer.size
  claim every spot, color in layer {
    color == (old layer)[spot] or has_dab(plan, rivals, plan.room_of[spot], color)
  }

  claim every dab in rivals { holds_its_ground(plan, rivals, layer, dab) }

  race = race_from(plan, rivals)
  for spot, winner in race.owners {
    if winner != nobody { layer[spot] = i32(rivals[winner].color) }
  }
}

// All the dabs set off at once, whether or not the stick fits where they are. They spread over the
// paper of their rooms, then through the necks, and last under the lines. The runners are numbered
// as the dabs are.
fn race_from(plan: Plan, dabs: [Dab]) -> Race {
  proved require every dab in dabs { plan.room_of.get(dab.spot) != nobody }
  claim result.zones == plan.room_of and result.starts.size == dabs.size
  claim every runner, dab in dabs { result.starts[runner] == dab.spot }
  claim result.is_fair(plan.floor, clearance_for(plan.stick))

  starts = dabs.map(dab => Int(dab.spot))
  var race = Race.lined_up(rooms_less_necks(plan, starts), starts)
  race.run_round(plan.floor, any_paper)
  race.rezone(plan.floor, plan.room_of)
  race.run_round(plan.floor, any_paper)
  race.run_round(plan.floor, 0)
  race
}

// Red, green, blue and opacity for each pixel, as a canvas holds them.
pub fn to_bytes(layer: [i32]) -> List<u8> {
  claim result.size == 4 * layer.size
  claim every spot, color in layer { shows(result, spot, color) }

  var bytes = List.filled(layer.size * 4, u8(0))
  for spot, color in layer { put_pixel(edit bytes, spot, color) }

  bytes
}

// A pixel is either clear or solid, and so is never a mix of two colors.
pub spec fn shows(bytes: [u8], spot: Int, color: Int) -> Bool {
  at = 4 * spot
  0 <= at < bytes.size - 3
    and if color == blank {
      bytes[at + 3] == 0
    } else {
      bytes[at + 3] == 255
        and if 0 <= color <= 0xffffff {
          bytes[at] * 0x10000 + bytes[at + 1] * 0x100 + bytes[at + 2] == color
        }
    }
}

pub fn put_pixel(edit bytes: [u8], spot: Int, paint: i32) {
  claim shows(bytes, spot, paint)
  claim every at, byte in bytes { at / 4 == spot or byte == (old bytes)[at] }

  color = if paint == blank { 0 } else { paint }
  bytes[spot * 4] = u8.wrap(color / 0x10000)
  bytes[spot * 4 + 1] = u8.wrap(color / 0x100)
  bytes[spot * 4 + 2] = u8.wrap(color)
  bytes[spot * 4 + 3] = if paint == blank { 0 } else { 255 }
}
