// A border that's drawn by hand. It's part of the coloring, and no part of the line drawing.
import json { Json }
import ./point { Point }

// A tap takes down a fence that's within this many screen pixels.
const tap_reach = 8

// Distances are measured in this many parts of a screen pixel, so that rounding can't break a tie.
const parts = 100

// No pointer gets this many pixels off a page.
const far = 1_000_000

pub data Fence { points: List<Point> }
pub Fence is Json

// The finest unbroken line along the fence, on a picture that has `scale` pixels to a spot. Some of
// its pixels may be off the page.
pub fn Fence.pixels(self, scale: Point) -> List<(Int, Int)> {
  claim is_unbroken(result)
  claim every point in @points { result.has(pixel_under(point, scale)) }

  var pixels: List<(Int, Int)> = [pixel_under(@points.first() else return [], scale)]
  for point in @points { draw_to(edit pixels, pixel_under(point, scale)) }

  pixels
}

// Each pixel touches the last, if only at a corner.
pub spec fn is_unbroken(pixels: [(Int, Int)]) -> Bool {
  every i in 1..pixels.size {
    (pixels[i].0 - pixels[i - 1].0).abs() <= 1 and (pixels[i].1 - pixels[i - 1].1).abs() <= 1
  }
}

pub fn pixel_under(point: Point, scale: Point) -> (Int, Int) {
  (
    (point.x * scale.x).floor().to_int_clamped(-far, far),
    (point.y * scale.y).floor().to_int_clamped(-far, far),
  )
}

// Goes straight on from the last pixel, by Bresenham's method.
fn draw_to(edit pixels: List<(Int, Int)>, end: (Int, Int)) {
  require not pixels.is_empty()
  claim pixels.last() == end and every pixel in old pixels { pixels.has(pixel) }
  claim if is_unbroken(old pixels) { is_unbroken(pixels) }

  var (x, y) = pixels[pixels.size - 1]
  (across, down) = ((end.0 - x).abs(), (end.1 - y).abs())
  var error = across - down
  while (x, y) != end {
    (goes_across, goes_down) = (2 * error >= -down, 2 * error <= across)
    if goes_across {
      x += (end.0 - x).clamp(-1, 1)
      error -= down
    }

    if goes_down {
      y += (end.1 - y).clamp(-1, 1)
      error += across
    }

    pixels.push((x, y))
  }
}

// Which fence a tap takes down, where a spot is `magnification` screen pixels across. The fences
// are in the order that they were put up.
pub fn tapped(fences: [Fence], tap: Point, magnification: F64) -> Int? {
  nearest(fences.map(fence => fence.screen_distance(tap, magnification)))
}

// The least distance that's in reach, and the last of those that tie.
fn nearest(distances: [Int]) -> Int? {
  claim (result is none) == every distance in distances { distance > 800 }
  claim if result is some(chosen) {
    0 <= chosen < distances.size and every other, distance in distances {
      distance > distances[chosen] or (distance == distances[chosen] and other <= chosen)
    }
  }

  least = try distances.min()
  if least > tap_reach * parts { return none }
  distances.find_last_where(distance => distance == least)
}

fn Fence.screen_distance(self, tap: Point, magnification: F64) -> Int {
  var least = Int.max_value()
  for i, to in @points {
    distance = tap.distance_to_line(@points[max(i - 1, 0)], to) * magnification
    least = min(least, (distance * F64(parts)).round().to_int_clamped(0, Int.max_value()))
  }

  least
}
