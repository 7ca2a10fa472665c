// Finds what the stick closes inside a room that colors share. A neck is a line of spots across a
// gap that's too narrow for the stick, and that either has a way round it or leads to a pocket.
// The strips by the walls and the corners have none, so a bare room is the same at any stick.
import ./plan { Plan, room_width }
import ./race { nobody }
import ./stick { Stick, longest_fit, longest_stick }

// The steps across and down to a spot's neighbors, in a ring. The even ones are at its sides.
const across = [1, 1, 0, -1, -1, -1, 0, 1]
const down = [0, 1, 1, 1, 0, -1, -1, -1]

// With a bit for each place in the ring, these are the four at the sides.
const at_sides: u8 = 0b0101_0101

// Each spot's room, or `nobody` for a neck. Only the rooms that have a start are looked at.
pub fn rooms_less_necks(plan: Plan, starts: [Int]) -> List<i32> {
  claim result.size == plan.room_of.size
  claim every spot, room in result {
    room == plan.room_of[spot]
      or (room == nobody and not plan.floor.fits(plan.stick, spot) and not starts.has(spot))
  }

  var is_wanted = List.filled(plan.rooms.size, false), rooms = plan.room_of
  for spot in starts {
    if rooms[spot] != nobody { is_wanted[rooms[spot]] = true }
  }

  for spot in find_necks(plan, is_wanted) {
    if not plan.floor.fits(plan.stick, spot) { rooms[spot] = nobody }
  }

  for spot in starts { rooms[spot] = plan.room_of[spot] }

  rooms
}

// Opens each room up from its middle, with shorter and shorter sticks. Where it would meet itself,
// the last spots stay shut.
fn find_necks(plan: Plan, is_wanted: [Bool]) -> List<i32> {
  var is_open = List.filled(plan.room_of.size, false)

  // The other spots, by the longest stick that fits on them.
  var by_stick = List.filled(longest_stick + 1, List<i32>())
  for spot, room in plan.room_of {
    if room == nobody or not is_wanted[room] or not plan.floor.is_paper(spot) { continue }
    if plan.floor.fits(room_width(plan.rooms[room].stick), spot) {
      is_open[spot] = true
    } else {
      by_stick[longest_fit(plan.floor.clearance[spot])].push(i32(spot))
    }
  }

  for stick in reverse 1..room_width(plan.stick) {
    open_up(edit is_open, plan, stick, by_stick[stick])

    // A pocket that would be a room at this stick keeps its color in when the stick is longer.
    for spot in by_stick[room_width(stick)] {
      if not is_open[spot] and open_neighbors(is_open, plan, spot) == 0 {
        var front = List<i32>()
        open_spot(edit is_open, edit front, plan, stick, spot)
        open_up(edit is_open, plan, stick, front)
      }
    }
  }

  by_stick.flat_map(spots => spots.filter(spot => not is_open[spot]))
}

// Opens those of these spots that it can, and goes on from them as far as the stick fits.
fn open_up(edit is_open: List<Bool>, plan: Plan, stick: Stick, take front: List<i32>) {
  var done = 0
  while front.get(done) is some(spot) {
    done += 1
    if is_open[spot] { continue }
    ring = open_neighbors(is_open, plan, spot)
    if ring & at_sides != 0 and (not joins_two_sides(ring) or plan.is_roomy(spot)) {
      open_spot(edit is_open, edit front, plan, stick, spot)
    }
  }
}

fn open_spot(edit is_open: List<Bool>, edit front: List<i32>, plan: Plan, stick: Stick, spot: Int) {
  is_open[spot] = true
  for_neighbors(plan, spot, (_, next) => {
    if not is_open[next] and plan.floor.fits(stick, next) { front.push(i32(next)) }
  })
}

// A bit for each place in the ring.
fn open_neighbors(is_open: [Bool], plan: Plan, spot: Int) -> u8 {
  var ring: u8 = 0
  for_neighbors(plan, spot, (place, next) => if is_open[next] { ring |= 1 << place })
  ring
}

// Only those in the same room count.
fn for_neighbors(plan: Plan, spot: Int, visit: fn(Int, Int)) {
  (width, height) = (plan.floor.width, plan.floor.height)
  (column, row) = (spot % width, spot / width)
  for place in 0..8 {
    (x, y) = (column + across[place], row + down[place])
    if 0 <= x < width and 0 <= y < height and plan.room_of[y * width + x] == plan.room_of[spot] {
      visit(place, y * width + x)
    }
  }
}

// Whether a spot's open sides are in more than one run round it. A run ends at each open side that
// doesn't go on round the corner to the next.
fn joins_two_sides(ring: u8) -> Bool {
  goes_on = ring.rotate_right(1) & ring.rotate_right(2)
  (ring & ~goes_on & at_sides).count_ones() > 1
}

expect [0b0000_0001, 0b0000_0111, 0b1100_0001, 0b1111_1111].all(
  ring => not joins_two_sides(u8(ring))
)

expect [0b0001_0001, 0b0000_0101, 0b0111_0111].all(ring => joins_two_sides(u8(ring)))
