import ./samples { Coordinate, Line, drawn, ruled }

fn open_race(sketch: Sketch) -> Race { Race(List.filled(sketch.size(), i32(0))) }

test "on an open page, each spot goes to the nearer runner, to within a pixel" (
  ax: Coordinate,
  ay: Coordinate,
  bx: Coordinate,
  by: Coordinate,
) {
  sketch = drawn(24, 24, (_, _) => false)
  starts = [ay * 24 + ax, by * 24 + bx]
  var race = open_race(sketch)
  for start in starts { race.enter(start) }
  race.run_round(sketch, 1)
  for spot, winner in race.owners {
    distances = starts.map(start => F64(sketch.squared_distance(start, spot)).sqrt())
    expect distances[winner] <= distances[1 - winner] + 1.0
  }
}

test "a runner that has to go round a wall loses to one that's farther as the crow flies" {
  sketch = drawn(40, 40, (x, y) => x == 10 and y < 35)
  var race = open_race(sketch)
  race.enter(9)
  race.enter(39)
  race.run_round(sketch, 1)
  expect race.owners[11] == 1
  expect race.owners[39 * 40 + 11] == 0
}

test "a runner stays in its zone" {
  sketch = drawn(4, 1, (_, _) => false)
  var race = Race([5, 5, 6, 5])
  race.enter(0)
  race.run_round(sketch, 1)
  expect race.owners == [0, 0, -1, -1]
}

// Marks whatever is next to a marked spot, over and over.
fn slowly_reached(sketch: Sketch, start: Int, clearance: Int) -> List<Bool> {
  var reached = List.filled_by(sketch.size(), spot => spot == start), has_grown = true
  while has_grown {
    has_grown = false
    for spot in 0..sketch.size() {
      if not reached[spot] or sketch.clearance[spot] < clearance { continue }
      (x, y) = (spot % 24, spot / 24)
      for (a, b) in [(x - 1, y), (x + 1, y), (x, y - 1), (x, y + 1)] {
        next = b * 24 + a
        if 0 <= a < 24
            and 0 <= b < 20
            and not reached[next]
            and sketch.clearance[next] >= clearance {
          reached[next] = true
          has_grown = true
        }
      }
    }
  }

  reached
}

test "after each round, a runner has just what it can walk to" (lines: List<Line>, start: u16) {
  sketch = ruled(lines)
  spot = Int(start) % sketch.size()
  var race = open_race(sketch)
  race.enter(spot)
  for clearance in [10, 5, 1, 0] {
    race.run_round(sketch, clearance)
    expect race.owners.map(owner => owner == 0) == slowly_reached(sketch, spot, clearance)
  }

  expect race.order.sorted() == List.filled_by(sketch.size(), each_spot => i32(each_spot))
}
