// Divides a sketch into rooms, whether or not anyone has scribbled in them. A room with no color
// still holds its own corners and its half of each doorway, which is what keeps the shorter sticks
// from carrying a neighbor's color in.
import ./patches { Patches }
import ./race { Race, is_settled, is_taken, is_walked, keeps_owners, nobody }
import ./sketch { Sketch }
import ./stick { Stick, clearance_for, longest_stick }
import ./walking { any_paper, can_step, can_walk, is_wide }

part proofs/plan

// `stick` is the longest that was carried round the room, and `heart` is its widest spot.
pub data Room { heart: Int, stick: Stick }

pub type Plan {
  pub readonly sketch: Frozen<Sketch>,
  // The sketch as scribbles and dogs meet it, which is with no hatching in its patches.
  pub readonly floor: Frozen<Sketch>,
  pub readonly stick: Stick,
  pub readonly rooms: List<Room>,
  // For each spot, an index into `rooms`. They're all `nobody` if the sketch has no rooms.
  pub readonly room_of: List<i32>,
  // Whether each spot is one that no room reached over paper. A patch may only take those.
  pub readonly is_spare: List<Bool>,
}
  claim @room_of.size == @sketch.size() == @floor.size() == @is_spare.size
  claim every room in @room_of { room == nobody or 0 <= room < @rooms.size }
  claim every room in @rooms { room.stick <= @stick }
  // The floor has no wall that the sketch hasn't.
  claim @floor.width == @sketch.width and @floor.height == @sketch.height
  claim every spot, clearance in @sketch.clearance { @floor.clearance[spot] >= clearance }
  // No room goes on through a gap that's too narrow for the stick.
  claim has_no_leak(@sketch, @room_of, @stick, room_width(@stick))
  // Nor are two nooks joined if there's any shorter stick that can't get between them.
  claim every shorter in 1..@stick { has_no_leak(@sketch, @room_of, shorter, nook_width(shorter)) }
  // A room does go on wherever the stick can be carried.
  claim has_whole_rooms(@sketch, @room_of, @stick)
  // Nothing is spare that's wide enough for a room, or that the stick can be carried to.
  claim spares_no_room(@sketch, @is_spare, @stick)
  // No room goes on past an unbroken line, even into the narrowest strip.
  claim crosses_no_line(@sketch, @room_of, @is_spare)
  // Paper is a room's own only if the room has a wide spot.
  claim @stick == 0 or every spot, is_spare in @is_spare {
    is_spare or has_wide_spot(@sketch, @room_of, @is_spare, @room_of[spot])
  }
  // Unless lines have sealed off the whole page, every spot is in a room.
  claim every is_spare in @is_spare {
    is_spare or every room in @room_of { room != nobody }
  }

// Every spot that's `width` wide is in a room, and two such spots are in the same one only if the
// stick can be carried from one to the other.
pub spec fn has_no_leak(sketch: Sketch, room_of: [i32], stick: Stick, width: Stick) -> Bool {
  room_of.size == sketch.size() and every a in 0..room_of.size {
    if sketch.fits(width, a) {
      room_of[a] != nobody and every b in 0..room_of.size {
        if sketch.fits(width, b) and room_of[a] == room_of[b] {
          can_walk(sketch, clearance_for(stick), a, b)
        }
      }
    }
  }
}

pub spec fn has_whole_rooms(sketch: Sketch, room_of: [i32], stick: Stick) -> Bool {
  room_of.size == sketch.size() and every a in 0..room_of.size {
    every b in 0..room_of.size {
      if sketch.fits(room_width(stick), a) and can_walk(sketch, clearance_for(stick), a, b) {
        room_of[a] == room_of[b]
      }
    }
  }
}

pub spec fn spares_no_room(sketch: Sketch, is_spare: [Bool], stick: Stick) -> Bool {
  is_spare.size == sketch.size() and every b in 0..is_spare.size {
    if is_spare[b] {
      not sketch.fits(min(room_width(stick), nook_width(1)), b) and every a in 0..is_spare.size {
        not (sketch.fits(room_width(stick), a) and can_walk(sketch, clearance_for(stick), a, b))
      }
    }
  }
}

// Ink is spare, and so is any paper that lines have sealed off from every room. The rest of a room
// is joined up by paper.
pub spec fn crosses_no_line(sketch: Sketch, room_of: [i32], is_spare: [Bool]) -> Bool {
  room_of.size == is_spare.size == sketch.size() and every a in 0..room_of.size {
    if not is_spare[a] {
      sketch.clearance[a] >= any_paper and room_of[a] != nobody and every b in 0..room_of.size {
        if is_spare[b] {
          not can_walk(sketch, any_paper, a, b)
        } else {
          room_of[a] != room_of[b] or can_walk(sketch, any_paper, a, b)
        }
      }
    }
  }
}

pub spec fn has_wide_spot(sketch: Sketch, room_of: [i32], is_spare: [Bool], room: Int) -> Bool {
  any spot, its_room in room_of {
    its_room == room and is_wide(sketch, spot) and is_spare.get(spot) == false
  }
}

// The last rooms are these patches. Each has the spare spots of its patch, and no others.
pub spec fn Plan.has_patches(self, found: Patches?) -> Bool {
  patches = found else return identical(@floor, @sketch)
  first = @rooms.size - patches.starts.size
  identical(@floor, patches.floor) and first >= 0 and every spot, patch in patches.patch_of {
    if patch != nobody and @is_spare[spot] {
      @room_of[spot] == first + patch
    } else {
      @room_of[spot] < first
    }
  }
}

pub fn Plan.new(sketch: Frozen<Sketch>, stick: Stick) -> Plan {
  claim identical(result.sketch, sketch) and result.stick == stick and result.has_patches(none)

  var race = Race(List.filled(sketch.size(), i32(0))), rooms = List<Room>()
  var queue = Queue(sketch, room_width(stick))
  open_rooms(edit race, edit rooms, edit queue, sketch, stick, room_width(stick))
  proof closed_rooms_are_whole(sketch, race.owners, stick)
  spec first = race.owners

  // No length is skipped, so whether a pocket is a room doesn't depend on which came first.
  for shorter in reverse 1..stick {
    invariant is_under_way(sketch, race, rooms, shorter)
    invariant keeps_owners(first, race.owners)
    invariant has_free_spots(queue, sketch, race.owners)
    invariant race.is_over(sketch, clearance_for(shorter))
    invariant stick == 0 or (queue.most >= 3 and starts_wide(sketch, race))
    invariant every tried in shorter..stick {
      has_no_leak(sketch, race.owners, tried, nook_width(tried))
    }

    proof shortens(sketch, race, shorter + 1, shorter)
    race.run_round(sketch, clearance_for(shorter))
    open_rooms(edit race, edit rooms, edit queue, sketch, shorter, nook_width(shorter))
  }

  is_spare = race.owners.map(owner => owner == nobody)
  proof rooms_cross_no_line(sketch, race, is_spare)

  // Rooms meet under the middle of each line, so that no white shows beside it. This round also
  // takes the specks of paper that are too small to be rooms.
  race.run_round(sketch, 0)
  proof takes_every_spot(sketch, race)
  find_hearts(edit rooms, race.owners, sketch)
  Plan { sketch, floor: sketch, stick, rooms, room_of: race.owners, is_spare }
}

// Makes each patch one more room.
pub fn Plan.add_patches(edit self, patches: Patches) {
  require patches.are_for(@sketch)
  claim identical(@sketch, old @sketch) and @stick == old @stick and @is_spare == old @is_spare
  claim @has_patches(patches)
  claim @rooms.size == old @rooms.size + patches.starts.size
  claim every spot, patch in patches.patch_of {
    @room_of[spot]
      == if patch != nobody and @is_spare[spot] {
        old @rooms.size + patch
      } else {
        (old @room_of)[spot]
      }
  }

  first = @rooms.size
  @floor = patches.floor
  @rooms.append(patches.starts.map(start => Room { heart: start, stick: @stick }))
  for spot, patch in patches.patch_of {
    if patch != nobody and @is_spare[spot] { @room_of[spot] = i32(first + patch) }
  }

  proof spares_the_rooms(@sketch, old @room_of, @room_of, @is_spare, @stick)

  // A narrow patch gets the stick that a narrow room would.
  find_hearts(edit @rooms, @room_of, @floor)
  for edit room in @rooms[first..] {
    while room.stick > 1 and not @floor.fits(nook_width(room.stick), room.heart) { room.stick -= 1 }
  }
}

// Whether a spot is out in the open part of its room, and not by a wall or in a corner.
pub fn Plan.is_roomy(self, spot: Int) -> Bool {
  claim if @sketch.fits(room_width(@stick), spot) { result }

  room = @room_of[spot]
  room != nobody and @floor.fits(@rooms[room].stick, spot)
}

// A room holds the stick with a pixel to spare at each end. Without that margin, a stray pixel
// where the stick only just fits would be a room, and would leave a fleck of white.
pub fn room_width(stick: Stick) -> Stick {
  claim stick <= result <= stick + 2

  min(stick + 2, longest_stick)
}

// A pocket that a stick can't get into is a room of its own if it's this wide inside. One that's
// hardly wider than its way in is only a corner, and is left for a shorter stick.
pub fn nook_width(stick: Stick) -> Stick {
  claim stick <= result and 4 * (result - 2) <= 5 * stick

  min(stick * 5 / 4 + 2, longest_stick)
}

// The spots that haven't yet been tried as the start of a room, so that no round has to search the
// whole sketch. They're listed by clearance, and any that's over `most` counts as that.
type Queue { most: Size, by_clearance: List<List<i32>> }

fn Queue.new(sketch: Sketch, width: Stick) -> Queue {
  claim every spot in 0..sketch.size() { is_queued(result, sketch, spot) }
  claim is_sorted_out(result, sketch) and result.most == clearance_for(width)

  var queue = Queue {
    most: clearance_for(width),
    by_clearance: List.filled(clearance_for(width) + 1, []),
  }

  for spot, clearance in sketch.clearance {
    queue.by_clearance[min(Int(clearance), queue.most)].push(i32(spot))
  }

  queue
}

// Starts a room at each free spot that's `width` wide, and carries the stick all round it.
fn open_rooms(
  edit race: Race,
  edit rooms: List<Room>,
  edit queue: Queue,
  sketch: Sketch,
  stick: Stick,
  width: Stick,
) {
  proved require stick <= width and is_under_way(sketch, race, rooms, stick)
  proved require has_free_spots(queue, sketch, race.owners)
  claim if width >= 3 and queue.most >= 3 and starts_wide(sketch, old race) {
    starts_wide(sketch, race)
  }

  claim queue.most == old queue.most
  claim every room in rooms { room.stick == stick or (old rooms).has(room) }
  claim is_under_way(sketch, race, rooms, stick) and keeps_owners((old race).owners, race.owners)
  claim has_free_spots(queue, sketch, race.owners)
  claim has_no_leak(sketch, race.owners, stick, width)
  claim if (old rooms).is_empty() { is_closed(sketch, race.owners, stick) }
  claim if (old race).is_over(sketch, clearance_for(stick)) {
    race.is_over(sketch, clearance_for(stick))
  }

  while queue.by_clearance.size > min(clearance_for(width), queue.most) {
    invariant has_free_spots(queue, sketch, race.owners)

    widest = queue.by_clearance.pop() else panic("the queue isn't empty")
    spec earlier = race.owners
    for done, spot in widest {
      invariant keeps_owners(earlier, race.owners) and is_under_way(sketch, race, rooms, stick)
      invariant if width >= 3 and queue.most >= 3 and starts_wide(sketch, old race) {
        starts_wide(sketch, race)
      }

      invariant every tried in widest[..done] { is_taken(race.owners, tried) }

      if race.owners[spot] == nobody {
        spec before = race.owners
        prove sketch.clearance[spot] >= 1
        race.run_alone(sketch, clearance_for(stick), spot)
        proof stays_closed(sketch, stick, before, race, rooms.size)
        rooms.push(Room { heart: spot, stick })
      }
    }
  }

  proof walked_rooms_have_no_leak(sketch, race, stick, width)
}

fn find_hearts(edit rooms: List<Room>, room_of: [i32], sketch: Sketch) {
  claim rooms.size == old rooms.size
  claim every index, room in rooms { room.stick == (old rooms)[index].stick }

  for spot, room in room_of {
    if room != nobody and sketch.clearance[spot] > sketch.clearance[rooms[room].heart] {
      rooms[room].heart = spot
    }
  }
}
