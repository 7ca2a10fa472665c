import ./gaps { find_gaps }
import ./layer { blank, paint }
import ./samples { two_rooms }

const dab = Dab { spot: 40 * 80 + 8, color: 0xff0000 }

fn outing_in(plan: Plan) -> Outing { Outing(plan, find_gaps(plan), [dab], paint(plan, [dab])) }

test "an outing ends with every pixel of the room shown, the roomy ones first" {
  plan = Plan(Frozen.of(two_rooms(9)), 12)
  outing = outing_in(plan)
  expect outing.reached_at(0.0) == 0
  expect outing.reached_at(outing.duration()) == paint(plan, [dab]).count(color => color != blank)
  expect outing.order == outing.order.sorted_by(spot => not plan.is_roomy(spot))
  expect outing.stick_at(0.3)?.round() == 12.0 and outing.stick_at(outing.duration()) == 0.0
}

test "the dog runs from the dab to the gap, and only where its stick fits" {
  plan = Plan(Frozen.of(two_rooms(9)), 12)
  [dog] = outing_in(plan).dogs else panic("one room has one dog")
  expect dog.point_at(0.0) == Point { x: 8.5, y: 40.5 }
  expect dog.point_at(99.0).distance_to(Point { x: 40.5, y: 19.5 }) < 7.0
  expect dog.heading_at(99.0).abs() < 60.0
  for waypoint in dog.route {
    expect plan.sketch.fits(12, waypoint.point.spot(80, 50) else panic("it's on the page"))
  }
}

test "in a room with no gaps, the dog runs to the far corner" {
  [dog] = outing_in(Plan(Frozen.of(two_rooms(0)), 12)).dogs else panic("one room has one dog")
  expect dog.gap is none

  // The spots that one tick reaches are in no special order, and differ by up to a pixel.
  expect dog.point_at(99.0).distance_to(Point { x: 32.5, y: 6.5 }) <= 1.0
}

test "an older dab that shares the room gets no dog, and its part isn't run over" {
  plan = Plan(Frozen.of(two_rooms(9)), 12)
  rival = Dab { spot: 19 * 80 + 30, color: 0x0000ff }
  flats = paint(plan, [rival, dab])
  outing = Outing(plan, find_gaps(plan), [dab], flats)
  expect outing.dogs.map(dog => dog.color) == [0xff0000]
  expect outing.order.size == flats.count(color => color == dab.color)
  expect outing.order.all(spot => flats[spot] == dab.color)
}
