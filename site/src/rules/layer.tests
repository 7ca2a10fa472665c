import ./samples { Coordinate, drawn, two_rooms }
import ./sketch { Sketch }

const red = 0xff0000
const blue = 0x0000ff

fn dab_at(x: Int, y: Int, color: Color) -> Dab { Dab { spot: y * 80 + x, color } }

test "a dab colors its room up to the middle of the wall, and leaves the next room blank" {
  layer = paint(Plan(Frozen.of(two_rooms(11)), 12), [dab_at(10, 10, red)])
  for spot, color in layer {
    if spot % 80 < 40 { expect color == red }
    if spot % 80 > 40 { expect color == blank }
  }
}

test "color goes through a gap that the stick fits" {
  expect paint(Plan(Frozen.of(two_rooms(13)), 12), [dab_at(10, 10, red)]).all(color => color == red)
}

test "two colors in one room meet halfway between their dabs" {
  plan = Plan(Frozen.of(drawn(80, 50, (_, _) => false)), 12)
  for spot, color in paint(plan, [dab_at(10, 25, red), dab_at(51, 25, blue)]) {
    expect color == if spot % 80 <= 30 { red } else { blue }
  }
}

test "in a bare room, each spot has the color of the nearest dab, to within two pixels" (
  places: List<(Coordinate, Coordinate)>,
) {
  plan = Plan(Frozen.of(drawn(80, 50, (_, _) => false)), 2)
  dabs = List.filled_by(places.size, i => dab_at(3 * places[i].0 + 5, 2 * places[i].1 + 2, i))
  for spot, color in paint(plan, dabs) {
    distances =
      dabs.map(dab => F64(dab.spot % 80 - spot % 80).hypot(F64(dab.spot / 80 - spot / 80)))
    if distances.min() is some(least) { expect distances[color] <= least + 2.0 }
  }
}

type ChosenStick = Int where 2 <= it <= 76

// A room with nothing in it, at any slant. Each number is a share of its range.
data BareRoom { shape: Shape, slant: u8, width: u8 }

type Shape = box | oval | wedge

// It's from 6 to 70 across.
fn BareRoom.sketch(self) -> Sketch {
  (angle, half) = (F64(@slant) / 40.0, 3.0 + F64(@width) / 8.0)
  drawn(120, 120, (x, y) => {
    (right, down) = (F64(x - 60), F64(y - 60))
    along = (right * angle.cos() + down * angle.sin()) / 46.0
    across = (down * angle.cos() - right * angle.sin()).abs() / half
    match @shape {
      :box => max(along.abs(), across) > 1.0
      :oval => along.hypot(across) > 1.0
      :wedge => along > 1.0 or 2.0 * across > along + 1.0
    }
  })
}

// The dabs can be on any paper that a stick of 2 fits on, since the stick may have been that short.
test "in a bare room of any width, the nearest dab wins at any stick" (
  room: BareRoom,
  stick: ChosenStick,
  first: u16,
  others: (u16, u16?, u16?),
) {
  plan = Plan(Frozen.of(room.sketch()), stick)
  own = plan.room_of[60 * 120 + 60]
  floor = List
    .filled_by(120 * 120, spot => spot)
    .filter(
      spot => plan.room_of[spot] == own and not plan.is_spare[spot] and plan.floor.fits(2, spot)
    )
  places = [some(first), some(others.0), others.1, others.2].filter_map(it => it)
  dabs = List.filled_by(places.size, i => Dab {
    spot: floor[Int(places[i]) * 7919 % floor.size],
    color: i,
  })

  layer = paint(plan, dabs)
  for spot in floor {
    distances = dabs.map(dab => F64(plan.floor.squared_distance(dab.spot, spot)).sqrt())
    expect (spot, distances.all(it => distances[layer[spot]] <= it + 2.0)) == (spot, true)
  }
}

// A wall down the middle, which has a gap of 7 near its top and stops well short of the bottom.
fn open_plan_house() -> Sketch {
  drawn(80, 80, (x, y) => x == 40 and y < 55 and not (12 <= y < 19))
}

test "in a shared room, a color only takes a gap that the stick fits, even from beside a wall" {
  (stick, behind) = each((6, red), (8, blue), (20, blue))
  red_dab = each(dab_at(28, 15, red), dab_at(38, 8, red), dab_at(30, 1, red))
  layer = paint(Plan(Frozen.of(open_plan_house()), stick), [red_dab, dab_at(68, 40, blue)])
  expect layer[15 * 80 + 35] == red and layer[15 * 80 + 46] == behind
}

test "a longer stick doesn't let a pocket's color out into the room that it has become part of" {
  // A box that's 14 wide inside, with a break of 12 in its top.
  sketch = Frozen.of(drawn(80, 80, (x, y) => {
    10 <= x <= 70
      and 50 <= y <= 65
      and (x == 10 or x == 70 or y == 65 or (y == 50 and not (20 <= x < 32)))
  }))

  dabs = [dab_at(70, 20, red), dab_at(26, 57, blue)]
  for (stick, rooms) in [(12, 2), (20, 1)] {
    plan = Plan(sketch, stick)
    layer = paint(plan, dabs)
    expect Set.of(dabs.map(dab => plan.room_of[dab.spot])).size == rooms
    expect (stick, layer[40 * 80 + 26], layer[57 * 80 + 60]) == (stick, i32(red), i32(blue))
  }
}

test "a shared room doesn't spill into the next" {
  layer = paint(Plan(Frozen.of(two_rooms(11)), 12), [dab_at(20, 10, red), dab_at(20, 39, blue)])
  expect layer[0] == red and layer[49 * 80] == blue
  for spot, color in layer {
    if spot % 80 < 40 { expect color != blank }
    if spot % 80 > 40 { expect color == blank }
  }
}

test "of two dabs on one spot, the newer wins" {
  layer = paint(Plan(Frozen.of(two_rooms(0)), 12), [dab_at(20, 20, red), dab_at(20, 20, blue)])
  expect layer[0] == blue and not layer.has(red)
}

test "a dab on a page with no rooms colors nothing" {
  plan = Plan(Frozen.of(drawn(80, 2, (_, _) => true)), 12)
  expect paint(plan, [dab_at(1, 1, red)]).all(color => color == blank)
}

expect to_bytes([0x123456, blank, 0]) == [0x12, 0x34, 0x56, 255, 0, 0, 0, 0, 0, 0, 0, 255]
