import json { Json }
import math { pi }

// A position on a sketch, in its pixels. It may be off the page.
pub data Point { x: F64, y: F64 }
pub Point is Json

pub fn Point.distance_to(self, other: Point) -> F64 { (other.x - @x).hypot(other.y - @y) }

// The distance to the nearest point of a straight line, which stops at these ends.
pub fn Point.distance_to_line(self, from: Point, to: Point) -> F64 {
  (across, down) = (to.x - from.x, to.y - from.y)
  squared_length = across * across + down * down
  if squared_length == 0.0 { return @distance_to(from) }
  share = ((@x - from.x) * across + (@y - from.y) * down) / squared_length
  @distance_to(from.toward(to, share.clamp(0.0, 1.0)))
}

pub fn Point.degrees_to(self, other: Point) -> F64 {
  (other.y - @y).atan2(other.x - @x) * 180.0 / pi
}

pub fn Point.toward(self, other: Point, share: F64) -> Point {
  Point { x: @x + (other.x - @x) * share, y: @y + (other.y - @y) * share }
}

pub fn Point.spot(self, width: Int, height: Int) -> Int? {
  (column, row) = (try @x.floor().to_int(), try @y.floor().to_int())
  if 0 <= column < width and 0 <= row < height { row * width + column } else { none }
}

pub fn middle_of(spot: Int, width: Int) -> Point {
  Point { x: F64(spot % width) + 0.5, y: F64(spot / width) + 0.5 }
}

// The points that a stroke runs over, a pixel apart however fast it was drawn.
pub fn points_along(stroke: [Point]) -> List<Point> {
  var points = List<Point>()
  for i, to in stroke {
    from = stroke[max(i - 1, 0)]
    steps = from.distance_to(to).ceil().to_int_clamped(1, 100_000)
    for step in 1..=steps { points.push(from.toward(to, F64(step) / F64(steps))) }
  }

  points
}

// The spots that those are in.
pub fn spots_along(stroke: [Point], width: Int, height: Int) -> List<Int> {
  var spots = List<Int>()
  for point in points_along(stroke) {
    spot = point.spot(width, height) else continue
    if spots.last() != spot { spots.push(spot) }
  }

  spots
}

// A stroke as an SVG path. It starts with a tiny line, since a canvas draws nothing for one point.
pub fn path_through(stroke: [Point]) -> Text {
  places = stroke.map(point => "{point.x.to_fixed(1)} {point.y.to_fixed(1)}")
  "M{places.first() else return ""} h.01 L{places.join(" ")}"
}
