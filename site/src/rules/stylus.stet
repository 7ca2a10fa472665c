import ./point { Point }

// The stroke that's being drawn, which follows just the pointer that began it.
pub type Stylus { pointer: Int? = none, pub readonly points: List<Point> = [] }

pub fn Stylus.new() -> Stylus { Stylus {} }

pub fn Stylus.is_down(self) -> Bool { @pointer is not none }

pub fn Stylus.follows(self, pointer: Int) -> Bool { @pointer == pointer }

// A pen or a mouse takes over a stroke that's under way, since that may be a resting palm's.
pub fn Stylus.press(edit self, pointer: Int, point: Point, is_finger: Bool = false) {
  claim if is_finger and old @is_down() { identical(self, old self) } else { @pointer == pointer }

  if is_finger and @is_down() { return }
  self = Stylus { pointer, points: [point] }
}

pub fn Stylus.move(edit self, pointer: Int, point: Point) {
  claim old @pointer == pointer or identical(self, old self)

  if @pointer == pointer { @points.push(point) }
}

// Returns the stroke, if this pointer was drawing one.
pub fn Stylus.lift(edit self, pointer: Int) -> List<Point>? {
  claim old @pointer == pointer or (result is none and identical(self, old self))

  if @pointer != pointer { return none }
  @pointer = none
  replace(edit @points, [])
}

pub fn Stylus.cancel(edit self) { self = Stylus {} }

test "another pointer neither adds to a stroke nor ends it" {
  (start, end) = (Point { x: 1.0, y: 1.0 }, Point { x: 2.0, y: 2.0 })
  var stylus = Stylus()
  stylus.press(1, start)
  stylus.move(2, Point { x: 9.0, y: 9.0 })
  expect stylus.lift(2) is none
  stylus.move(1, end)
  expect stylus.lift(1) == [start, end]
  expect stylus.lift(1) is none and stylus.points.is_empty()
}
