// Divides a sketch into rooms, whether or not anyone has scribbled in them. A room with no color
// still holds its own corners and its half of each doorway, which is what keeps the shorter sticks
// from carrying a neighbor's color in.
import ./race { Race, nobody }
import ./sketch { Sketch }
import ./stick { Stick, clearance_for, longest_stick, sticks_after }

// `stick` is the longest that was carried round the room, and `heart` is its widest spot.
pub data Room { heart: Int, stick: Stick }

pub type Plan {
  pub readonly sketch: Frozen<Sketch>,
  pub readonly stick: Stick,
  pub readonly rooms: List<Room>,
  // For each spot, an index into `rooms`. They're all `nobody` if the sketch has no rooms.
  pub readonly room_of: List<i32>,
}

pub fn Plan.new(sketch: Frozen<Sketch>, stick: Stick) -> Plan {
  var race = Race(List.filled(sketch.size(), i32(0))), rooms = List<Room>()
  open_rooms(edit race, edit rooms, sketch, stick, room_width(stick))
  for shorter in sticks_after(stick) {
    race.run_round(sketch, clearance_for(shorter))
    open_rooms(edit race, edit rooms, sketch, shorter, nook_width(shorter))
  }

  // Rooms meet under the middle of each line, so that no white shows beside it. This round also
  // takes the specks of paper that are too small to be rooms.
  race.run_round(sketch, 0)
  find_hearts(edit rooms, race.owners, sketch)
  Plan { sketch, stick, rooms, room_of: race.owners }
}

// Whether a spot is out in the open part of its room, and not by a wall or in a corner.
pub fn Plan.is_roomy(self, spot: Int) -> Bool {
  room = @room_of[spot]
  room != nobody and @sketch.fits(@rooms[room].stick, spot)
}

// A room holds the stick with a pixel to spare at each end. Without that margin, a stray pixel
// where the stick only just fits would be a room, and would leave a fleck of white.
pub fn room_width(stick: Stick) -> Stick { min(stick + 2, longest_stick) }

// A pocket that a stick can't get into is a room of its own if it's this wide inside. One that's
// hardly wider than its way in is only a corner, and is left for a shorter stick.
fn nook_width(stick: Stick) -> Stick { min(stick * 5 / 4 + 2, longest_stick) }

// Starts a room at each free spot that's `width` wide, and carries the stick all round it.
fn open_rooms(edit race: Race, edit rooms: List<Room>, sketch: Sketch, stick: Stick, width: Stick) {
  for spot in 0..sketch.size() {
    if race.owners[spot] == nobody and sketch.fits(width, spot) {
      race.run_alone(sketch, clearance_for(stick), spot)
      rooms.push(Room { heart: spot, stick })
    }
  }
}

fn find_hearts(edit rooms: List<Room>, room_of: [i32], sketch: Sketch) {
  for spot, room in room_of {
    if room != nobody and sketch.clearance[spot] > sketch.clearance[rooms[room].heart] {
      rooms[room].heart = spot
    }
  }
}
