import ./samples { Line, drawn, ruled, two_rooms }

type ShortStick = Int where 4 <= it <= 30

fn room_at(plan: Plan, x: Int, y: Int) -> Int { plan.room_of[y * plan.sketch.width + x] }

test "rooms meet in the wall, wherever its gap is, if that's narrower than the stick" (
  stick: ShortStick,
  gap: u8,
  top: u8,
) {
  width = Int(gap) % stick
  plan = Plan(Frozen.of(two_rooms(width, gap_top: Int(top) % (51 - width))), stick)
  expect plan.rooms.size == 2
  for spot, room in plan.room_of {
    if spot % 80 < 39 { expect room == 0 }
    if spot % 80 > 41 { expect room == 1 }
  }
}

test "no room strays past a thin, slanting wall by more than two pixels" (
  length: ShortStick,
  gap: u8,
  slant: u8,
) {
  angle = F64(slant) / 255.0 * 3.1416
  (half_gap, sine, cosine) = (F64(Int(gap) % (length - 2)) / 2.0, angle.sin(), angle.cos())
  sketch = drawn(100, 100, (x, y) => {
    (across, along) = turned(x, y, sine, cosine)
    across.abs() <= 1.0 and along.abs() >= half_gap
  })

  plan = Plan(Frozen.of(sketch), length)
  var sides = Map<i32, Bool>()
  for spot, room in plan.room_of {
    (across, _) = turned(spot % 100, spot / 100, sine, cosine)
    if across.abs() > 3.0 {
      expect sides.get_or_insert(room, across > 0.0) == (across > 0.0)
    }
  }
}

fn turned(x: Int, y: Int, sine: F64, cosine: F64) -> (F64, F64) {
  (F64(x - 50) * cosine + F64(y - 50) * sine, F64(y - 50) * cosine - F64(x - 50) * sine)
}

test "a passage between two rooms is split where their shorter sticks meet" {
  sketch = drawn(120, 40, (x, y) => 30 <= x < 80 and not (17 <= y < 23))
  plan = Plan(Frozen.of(sketch), 20)
  expect plan.rooms.size == 2
  expect room_at(plan, 54, 20) == room_at(plan, 10, 20)
  expect room_at(plan, 55, 20) == room_at(plan, 100, 20)
}

test "a gap that's wider than the stick joins two rooms" {
  expect Plan(Frozen.of(two_rooms(13)), 12).rooms.size == 1
}

test "a box that's too small for the stick is still a room, though it has a gap" {
  sketch = drawn(100, 60, (x, y) => {
    is_outline = max((x - 80).abs(), (y - 30).abs()) == 10
    is_outline and not (x == 70 and 27 <= y <= 33)
  })

  plan = Plan(Frozen.of(sketch), 40)
  box = room_at(plan, 80, 30)
  for spot, room in plan.room_of {
    from_middle = max((spot % 100 - 80).abs(), (spot / 100 - 30).abs())
    if from_middle != 10 { expect (room == box) == (from_middle < 10) }
  }
}

type PocketWidth = Int where 3 <= it <= 25

test "a pocket is a room if it's clearly wider than its way in, however long the stick is" (
  size: PocketWidth,
  gap: u8,
  excess: u8,
) {
  // A square pocket in a solid block, with a passage from the left. Odd widths are measured
  // exactly.
  width = size / 2 * 2 + 1
  way_in = Int(gap) % (width / 2) * 2 + 1
  sketch = drawn(130, 84, (x, y) => {
    is_pocket = max((x - 110).abs(), (y - 40).abs()) <= width / 2
    x > 84 and not is_pocket and not (x < 110 and (y - 40).abs() <= way_in / 2)
  })

  plan = Plan(Frozen.of(sketch), width + Int(excess) % (77 - width))
  stopped_stick = way_in + 1
  expect (room_at(plan, 110, 40) != room_at(plan, 40, 40)) == (width >= stopped_stick * 5 / 4 + 2)
}

test "a room's narrow arm stays its own, though a neighbor is just through a gap" {
  // The right room has an arm along the top, 20 high, which ends at a wall with a gap of 14.
  sketch = drawn(200, 60, (x, y) => {
    (x == 60 and not (3 <= y < 17)) or (y == 20 and 60 <= x <= 140) or (x == 140 and y >= 20)
  })

  plan = Plan(Frozen.of(sketch), 36)
  expect room_at(plan, 62, 10) == room_at(plan, 170, 30)
  expect room_at(plan, 58, 10) == room_at(plan, 30, 30)
}

test "a sharp corner belongs to its room, all the way to the tip" {
  sketch = drawn(200, 60, (x, y) => y > x / 4)
  plan = Plan(Frozen.of(sketch), 30)
  expect plan.rooms.size == 1
  expect plan.room_of.all(room => room == 0)
}

test "a speck of paper inside a line isn't a room" {
  sketch = drawn(60, 40, (x, y) => 28 <= x <= 32 and not (x == 30 and y == 20))
  expect Plan(Frozen.of(sketch), 12).rooms.size == 2
}

test "a stray pixel where the stick only just fits isn't a room" (length: ShortStick, slope: u8) {
  // A long wedge, at a slant, has a thin ridge of such pixels where it's as wide as the stick.
  lean = Int(slope) % 20 + 1
  sketch = drawn(160, 120, (x, y) => y * 40 < x * lean or y * 40 > x * (lean + 9))
  expect Plan(Frozen.of(sketch), length).rooms.size == 1
}

test "a page of solid ink has no rooms" {
  plan = Plan(Frozen.of(drawn(9, 9, (_, _) => true)), 12)
  expect plan.rooms.is_empty() and plan.room_of.all(room => room == nobody)
}

test "if there are any rooms, every pixel is in one" (lines: List<Line>, stick: ShortStick) {
  plan = Plan(Frozen.of(ruled(lines)), stick)
  expect plan.rooms.is_empty() or plan.room_of.all(room => 0 <= room < plan.rooms.size)
  for index, room in plan.rooms {
    expect plan.room_of[room.heart] == index and plan.is_roomy(room.heart)
  }
}
