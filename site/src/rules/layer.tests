import ./samples { Coordinate, drawn, two_rooms }

const red = 0xff0000
const blue = 0x0000ff

fn dab_at(x: Int, y: Int, color: Color) -> Dab { Dab { spot: y * 80 + x, color } }

test "a dab colors its room up to the middle of the wall, and leaves the next room blank" {
  layer = paint(Plan(Frozen.of(two_rooms(11)), 12), [dab_at(10, 10, red)])
  for spot, color in layer {
    if spot % 80 < 40 { expect color == red }
    if spot % 80 > 40 { expect color == blank }
  }
}

test "color goes through a gap that the stick fits" {
  expect paint(Plan(Frozen.of(two_rooms(13)), 12), [dab_at(10, 10, red)]).all(color => color == red)
}

test "two colors in one room meet halfway between their dabs" {
  plan = Plan(Frozen.of(drawn(80, 50, (_, _) => false)), 12)
  for spot, color in paint(plan, [dab_at(10, 25, red), dab_at(51, 25, blue)]) {
    expect color == if spot % 80 <= 30 { red } else { blue }
  }
}

test "in a bare room, each spot has the color of the nearest dab, to within two pixels" (
  places: List<(Coordinate, Coordinate)>,
) {
  plan = Plan(Frozen.of(drawn(80, 50, (_, _) => false)), 2)
  dabs = List.filled_by(places.size, i => dab_at(3 * places[i].0 + 5, 2 * places[i].1 + 2, i))
  for spot, color in paint(plan, dabs) {
    distances =
      dabs.map(dab => F64(dab.spot % 80 - spot % 80).hypot(F64(dab.spot / 80 - spot / 80)))
    if distances.min() is some(least) { expect distances[color] <= least + 2.0 }
  }
}

test "a shared room doesn't spill into the next" {
  layer = paint(Plan(Frozen.of(two_rooms(11)), 12), [dab_at(20, 10, red), dab_at(20, 39, blue)])
  expect layer[0] == red and layer[49 * 80] == blue
  for spot, color in layer {
    if spot % 80 < 40 { expect color != blank }
    if spot % 80 > 40 { expect color == blank }
  }
}

test "of two dabs on one spot, the newer wins" {
  layer = paint(Plan(Frozen.of(two_rooms(0)), 12), [dab_at(20, 20, red), dab_at(20, 20, blue)])
  expect layer[0] == blue and not layer.has(red)
}

test "a dab on a page with no rooms colors nothing" {
  plan = Plan(Frozen.of(drawn(80, 2, (_, _) => true)), 12)
  expect paint(plan, [dab_at(1, 1, red)]).all(color => color == blank)
}

expect to_bytes([0x123456, blank, 0]) == [0x12, 0x34, 0x56, 255, 0, 0, 0, 0, 0, 0, 0, 255]
