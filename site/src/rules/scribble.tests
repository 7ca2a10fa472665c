import ./layer { blank, paint }
import ./samples { drawn, two_rooms }

const red = 0xff0000
const blue = 0x0000ff

fn house() -> Plan { Plan(Frozen.of(two_rooms(8)), 12) }

fn along_row(y: Int, from: Int, to: Int) -> List<Int> {
  List.filled_by(to - from + 1, i => y * 80 + from + i)
}

// The colors of the page's top left, bottom left and top right corners.
fn corners(plan: Plan, dabs: [Dab]) -> [i32; 3] {
  layer = paint(plan, dabs)
  [layer[0], layer[49 * 80], layer[79]]
}

test "a slip just over a line doesn't color the next room, but a stroke right into it does" {
  plan = house()
  expect corners(plan, dabs_for(plan, along_row(35, 10, 47), red)) == [red, red, blank]
  expect corners(plan, dabs_for(plan, along_row(35, 10, 48), red)) == [red, red, red]
}

test "a stroke across a small room colors it, even off its middle" {
  box = drawn(80, 50, (x, y) => max((x - 40).abs(), (y - 25).abs()) == 8)
  plan = Plan(Frozen.of(box), 12)
  expect paint(plan, dabs_for(plan, along_row(21, 10, 70), red))[25 * 80 + 40] == red
  expect paint(plan, dabs_for(plan, along_row(20, 10, 70), red))[25 * 80 + 40] == blank
}

test "a tap in a corner starts the dog at the nearest spot where the stick fits" {
  expect dabs_for(house(), [79], red) == [Dab { spot: 6 * 80 + 73, color: red }]
}

test "a tap in a corner doesn't start the dog in a sealed pocket, though that's nearer" {
  // A passage runs right from the room, and ends beside a pocket in the shape of a plus.
  sketch = drawn(80, 50, (x, y) => {
    x >= 30 and not (y == 20 and x < 50) and (x - 53).abs() + (y - 20).abs() > 1
  })

  dabs = dabs_for(Plan(Frozen.of(sketch), 2), [20 * 80 + 49], red)
  expect dabs == [Dab { spot: 20 * 80 + 29, color: red }]
}

test "a tap in the tip of a leaky shape still colors that shape once the stick is longer" {
  // A wedge that points right, with a gap of 13 in its left side.
  wedge = Frozen.of(drawn(120, 90, (x, y) => {
    from_edge = (100 - x) / 4 - (y - 45).abs()
    (20 <= x <= 100 and from_edge == 0) or (x == 20 and from_edge >= 0 and (y - 45).abs() > 6)
  }))

  (tip, middle, outside) = (45 * 120 + 92, 45 * 120 + 40, 5 * 120 + 110)
  dabs = dabs_for(Plan(wedge, 10), [tip], red)
  layer = paint(Plan(wedge, 16), dabs)
  expect [layer[tip], layer[middle], layer[outside]] == [red, red, blank]
}

type LeakyStick = Int where 2 <= it <= 12

test "a tap's dab is on the tap's side of an outline, though a gap makes one room of both sides" (
  stick: LeakyStick,
  slant: u8,
  taper: u8,
) {
  // A wedge at any angle, with a gap in the middle of its base.
  angle = F64(slant) / 40.0
  (sine, cosine, spread) = (angle.sin(), angle.cos(), 0.25 + F64(taper) / 1000.0)
  places = List.filled_by(100 * 100, spot => {
    (right, down) = (F64(spot % 100 - 50), F64(spot / 100 - 50))
    (right * cosine + down * sine + 20.0, down * cosine - right * sine)
  })

  depths = places.map(((along, aside)) => min(along, (60.0 - along) * spread - aside.abs()))
  from_gap = places.map(((along, aside)) => along.hypot(aside))
  sketch =
    drawn(100, 100, (x, y) => depths[y * 100 + x].abs() < 0.8 and from_gap[y * 100 + x] > 8.0)
  plan = Plan(Frozen.of(sketch), stick)

  // In the gap itself, either side will do.
  for spot, depth in depths {
    if depth.abs() > 3.0 or from_gap[spot] < 16.0 or plan.is_spare[spot] { continue }
    sides = dabs_for(plan, [spot], red).map(dab => depths[dab.spot] > 0.0)
    expect (spot, sides) == (spot, [depth > 0.0])
  }
}

test "a scribble that hugs a wall means the room that has most of it" {
  plan = house()
  expect corners(plan, dabs_for(plan, along_row(35, 37, 45), red)) == [blank, blank, red]
}

type ChosenStick = Int where 2 <= it <= 76

test "a stroke along a wall keeps its whole length of a shared room, whatever the stick was" (
  stick: ChosenStick,
  width: u8,
  is_backward: Bool,
) {
  // The room is from 10 to 137 across, and blue is just beyond the red stroke's end.
  height = 10 + Int(width) / 2
  plan = Plan(Frozen.of(drawn(400, height, (_, _) => false)), stick)
  trail = List.filled_by(200, x => 400 + 50 + if is_backward { 199 - x } else { x })
  dabs = dabs_for(plan, trail, red) + dabs_for(plan, [400 + 330], blue)
  layer = paint(plan, dabs)
  expect trail.all(spot => layer[spot] == red) and layer[400 + 330] == blue
}

test "a scribble that's all on a line, or has no spots, means nothing" {
  expect dabs_for(house(), along_row(35, 39, 41), red) == []
  expect dabs_for(house(), [], red) == []
}

test "fill replaces a room's color, share splits the room, and wipe clears it" {
  plan = house()
  before = dabs_for(plan, along_row(10, 10, 70), red)
  fresh = dabs_for(plan, along_row(40, 10, 30), blue)
  expect corners(plan, apply(plan, before, :fill, fresh)) == [blue, blue, red]
  expect corners(plan, apply(plan, before, :share, fresh)) == [red, blue, red]
  expect corners(plan, apply(plan, before, :wipe, fresh)) == [blank, blank, red]
}
