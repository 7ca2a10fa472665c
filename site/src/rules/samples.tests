// Small sketches that the tests of the rules share.
import ./fence { Fence }
import ./point { Point }
import ./scaling { under_middles }
import ./scan { Scan }
import ./sketch { Sketch }

pub fn drawn(width: Int, height: Int, is_ink: fn(Int, Int) -> Bool) -> Sketch {
  Sketch(width, height, List.filled_by(height, y => List.filled_by(width, x => is_ink(x, y))))
}

// A picture in black and white, as a canvas holds it.
pub fn pictured(width: Int, height: Int, is_ink: fn(Int, Int) -> Bool) -> List<u8> {
  List.filled_by(width * height * 4, at => {
    if at % 4 < 3 and is_ink(at / 4 % width, at / 4 / width) { 0 } else { 255 }
  })
}

pub fn scanned(width: Int, height: Int, is_ink: fn(Int, Int) -> Bool) -> Scan {
  Scan(pictured(width, height, is_ink), width, height)
}

pub fn scaled_to(scan: Scan, width: Int, height: Int) -> Scan {
  var light = List.filled(width * height, 0), counts = copy light
  columns = under_middles(scan.width, width)
  for y, row in under_middles(scan.height, height) {
    for x, column in columns {
      counts[row * width + column] += 1
      if not scan.is_ink_at(x, y) { light[row * width + column] += 255 }
    }
  }

  Scan(List.filled_by(4 * light.size, at => u8(light[at / 4] / counts[at / 4])), width, height)
}

// For a generated number that stands for a share of a range.
pub fn between(low: F64, high: F64, share: u8) -> F64 { low + (high - low) * F64(share) / 255.0 }

pub type Coordinate = Int where 0 <= it < 24

// A level or an upright line, of which a few make a sketch with rooms and gaps.
pub data Line { x: Coordinate, y: Coordinate, length: Coordinate, is_upright: Bool }

pub fn ruled(lines: [Line]) -> Sketch {
  drawn(24, 20, (x, y) => lines.any(line => {
    if line.is_upright {
      x == line.x and line.y <= y <= line.y + line.length
    } else {
      y == line.y and line.x <= x <= line.x + line.length
    }
  }))
}

// An 80 by 50 page, with a wall down the columns 39 to 41 that has a gap in it.
pub fn two_rooms(gap: Int, gap_top: Int = 15) -> Sketch {
  drawn(80, 50, (x, y) => 39 <= x <= 41 and not (gap_top <= y < gap_top + gap))
}

pub fn fence_through(points: [(F64, F64)]) -> Fence {
  Fence { points: points.map(((x, y)) => Point { x, y }) }
}
