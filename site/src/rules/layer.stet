// The layer of flat color that lies under a sketch. It's worked out from the rooms and the dabs,
// so it can be made again for another stick, and it has no way to touch the lines.
import ./color { Color }
import ./plan { Plan }
import ./race { Race, nobody }
import ./stick { clearance_for }

// One point of a scribble.
pub data Dab { spot: Size, color: Color }

// A pixel of the layer is one Color, or this.
pub const blank = -1

pub fn paint(plan: Plan, dabs: [Dab]) -> List<i32> {
  var colors = List.filled(plan.rooms.size, i32(blank))
  var is_shared = List.filled(plan.rooms.size, false)
  for dab in dabs {
    room = plan.room_of[dab.spot]
    if room == nobody { continue }
    if colors[room] != blank and colors[room] != dab.color { is_shared[room] = true }
    colors[room] = i32(dab.color)
  }

  var layer = plan.room_of.map(room => if room == nobody { i32(blank) } else { colors[room] })
  rivals =
    dabs.filter(dab => plan.room_of[dab.spot] != nobody and is_shared[plan.room_of[dab.spot]])

  // The newest dab enters the race first, so it wins a tie.
  if not rivals.is_empty() { settle(edit layer, plan, rivals.reversed()) }
  layer
}

// Where a room has several colors, each spot gets the one that reaches it first.
fn settle(edit layer: List<i32>, plan: Plan, rivals: [Dab]) {
  race = race_from(plan, rivals)
  for spot, winner in race.owners {
    if winner != nobody { layer[spot] = i32(rivals[winner].color) }
  }
}

// Spreads from each dab over its own room: first with the whole stick, then with shorter ones, and
// last under the lines. The runners are numbered as the dabs are.
pub fn race_from(plan: Plan, dabs: [Dab]) -> Race {
  var race = Race(plan.room_of)
  for dab in dabs { race.enter(dab.spot) }
  race.run_round(plan.sketch, clearance_for(plan.stick))
  for stick in plan.shorter_sticks { race.run_round(plan.sketch, clearance_for(stick)) }
  race.run_round(plan.sketch, 0)
  race
}

// Red, green, blue and opacity for each pixel, as a canvas holds them.
pub fn to_bytes(layer: [i32]) -> List<u8> {
  var bytes = List.filled(layer.size * 4, u8(0))
  for spot, paint in layer { put_pixel(edit bytes, spot, paint) }
  bytes
}

// A pixel is either solid or clear, and so is never a mix of two colors.
pub fn put_pixel(edit bytes: [u8], spot: Int, paint: i32) {
  color = if paint == blank { 0 } else { paint }
  bytes[spot * 4] = u8.wrap(color / 0x10000)
  bytes[spot * 4 + 1] = u8.wrap(color / 0x100)
  bytes[spot * 4 + 2] = u8.wrap(color)
  bytes[spot * 4 + 3] = if paint == blank { 0 } else { 255 }
}
