// A picture's ink, pixel by pixel. Scaling the picture to the dog's grid would fade its fine lines.
import ./ink { always_paper, grey_of, ink_limit }
import ./pencil { filtered_grey }
import ./point { Point }
import ./scaling { Span, under_middles }

const white = 255
const black = 0

pub type Scan { pub readonly width: Span, pub readonly height: Span, greys: List<u8>, limit: u8 }
  claim @greys.size == @width * @height and @limit > black

// A picture that's small enough to be read as one tile.
pub fn Scan.new(bytes: [u8], width: Span, height: Span, ignores_pencil: Bool = false) -> Scan {
  require bytes.size == 4 * width * height
  claim result.width == width and result.height == height

  var scanner = Scanner(width, height, width, height)
  scanner.read_tile(0, 0, width, height, bytes)
  (with_pencil, without_pencil) = scanner.finish()
  if ignores_pencil { without_pencil } else { with_pencil }
}

// Across and down, for a grid of this size.
pub fn Scan.pixels_per_spot(self, grid_width: Int, grid_height: Int) -> Point {
  Point { x: F64(@width) / F64(grid_width), y: F64(@height) / F64(grid_height) }
}

// Pixels are numbered row by row from the top left.
pub fn Scan.is_ink(self, pixel: Int) -> Bool { @greys[pixel] < @limit }

pub fn Scan.is_ink_at(self, x: Int, y: Int) -> Bool {
  claim result == @has_ink(x, y)

  @is_ink(y * @width + x)
}

pub fn Scan.rows(self) -> List<List<Bool>> {
  claim result.size == @height and every y, row in result {
    row.size == @width and every x, is_ink in row { is_ink == @has_ink(x, y) }
  }

  List.filled_by(@height, y => List.filled_by(@width, x => @is_ink_at(x, y)))
}

pub spec fn Scan.has_ink(self, x: Int, y: Int) -> Bool {
  0 <= y * @width + x < @greys.size and @greys[y * @width + x] < @limit
}

pub spec fn Scan.has_pixel(self, x: Int, y: Int) -> Bool { 0 <= x < @width and 0 <= y < @height }

pub fn Scan.first_ink_across(self, y: Int, from: Int, to: Int) -> Int? {
  claim if result is some(x) { from <= x <= to and @has_ink(x, y) }
  claim (result is none) == every x in from..=to { not @has_ink(x, y) }

  for x in from..=to {
    if @is_ink_at(x, y) { return x }
  }

  none
}

pub fn Scan.first_ink_down(self, x: Int, from: Int, to: Int) -> Int? {
  claim if result is some(y) { from <= y <= to and @has_ink(x, y) }
  claim (result is none) == every y in from..=to { not @has_ink(x, y) }

  for y in from..=to {
    if @is_ink_at(x, y) { return y }
  }

  none
}

// Reads a picture a tile at a time. If the scan is to be smaller than the picture, each of its
// pixels is the darkest of those that it stands for, so that no line is lost.
pub type Scanner {
  width: Span,
  height: Span,
  // Where each of the picture's columns and rows goes.
  columns: List<i32>,
  rows: List<i32>,
  greys: List<u8>,
  // The same while blue pencil is ignored.
  filtered: List<u8>,
  counts: [Int; 256] = [0; 256],
}
  claim @greys.size == @filtered.size == @width * @height
  claim every pixel, grey in @greys { @filtered[pixel] >= grey }

pub fn Scanner.new(
  picture_width: Size,
  picture_height: Size,
  width: Span,
  height: Span,
) -> Scanner {
  require width <= picture_width and height <= picture_height

  Scanner {
    width,
    height,
    columns: under_middles(picture_width, width),
    rows: under_middles(picture_height, height),
    greys: List.filled(width * height, u8(white)),
    filtered: List.filled(width * height, u8(white)),
  }
}

// `bytes` has red, green, blue and opacity for each pixel of a tile that's nowhere clear.
pub fn Scanner.read_tile(edit self, left: Int, top: Int, width: Span, height: Span, bytes: [u8]) {
  for y in 0..height {
    row_start = @rows[top + y] * @width
    row = bytes[y * width * 4..(y + 1) * width * 4]
    for x, column in @columns[left..left + width] {
      (red, green, blue) = (row[x * 4], row[x * 4 + 1], row[x * 4 + 2])
      grey = grey_of(red, green, blue)
      @counts[grey] += 1
      if grey >= always_paper { continue }
      pixel = row_start + column
      @greys[pixel] = min(@greys[pixel], grey)
      @filtered[pixel] = min(@filtered[pixel], filtered_grey(red, green, blue))
    }
  }
}

// The picture with its blue pencil, and without. Both judge ink against the same paper.
pub fn Scanner.finish(take self) -> (Scan, Scan) {
  // Ignoring the pencil puts up no wall.
  claim result.0.width == result.1.width == old @width
    and result.0.height == result.1.height == old @height
  claim every y in 0..result.0.height {
    every x in 0..result.0.width { result.0.has_ink(x, y) or not result.1.has_ink(x, y) }
  }

  (width, height, limit) = (@width, @height, u8(ink_limit(@counts)))
  with_pencil = Scan { width, height, limit, greys: take @greys }
  (with_pencil, Scan { width, height, limit, greys: take @filtered })
}

pub fn Scan.enlarged(take self, width: Span, height: Span) -> Scan {
  require width >= @width and height >= @height

  if width == @width and height == @height { return self }
  (columns, rows) = (under_middles(width, @width), under_middles(height, @height))
  greys =
    List.filled_by(width * height, at => @greys[rows[at / width] * @width + columns[at % width]])
  Scan { width, height, greys, limit: @limit }
}

pub fn Scan.inked(take self, pixels: [Int]) -> Scan {
  claim result.width == old @width and result.height == old @height
  claim every y in 0..result.height {
    every x in 0..result.width {
      result.has_ink(x, y) == ((old self).has_ink(x, y) or pixels.has(y * result.width + x))
    }
  }

  claim if pixels.is_empty() { identical(result, old self) }

  for pixel in pixels { @greys[pixel] = black }

  self
}

// Each of its four edges is part of it.
pub data Bounds { left: Int, top: Int, right: Int, bottom: Int }

pub spec fn Bounds.has(self, x: Int, y: Int) -> Bool {
  @left <= x <= @right and @top <= y <= @bottom
}

pub fn Scan.rub_out(edit self, bounds: Bounds) {
  require bounds.left >= 0 and bounds.right < @width
  claim @width == old @width and @height == old @height
  claim every y in 0..@height {
    every x in 0..@width {
      @has_ink(x, y) == ((old self).has_ink(x, y) and not bounds.has(x, y))
    }
  }

  for y in bounds.top..bounds.bottom + 1 {
    invariant is_rubbed_out_to(old self, @greys, bounds, bounds.left, y)

    for x in bounds.left..bounds.right + 1 { @greys[y * @width + x] = white }
  }
}

spec fn is_rubbed_out_to(before: Scan, greys: [u8], bounds: Bounds, column: Int, row: Int) -> Bool {
  greys.size == before.greys.size and every pixel, grey in greys {
    (x, y) = (pixel % before.width, pixel / before.width)
    grey
      == if bounds.has(x, y) and (y < row or (y == row and x < column)) {
        white
      } else {
        before.greys[pixel]
      }
  }
}

// The bounds are on the page, and fit in a square of this side.
pub spec fn Scan.is_small(self, bounds: Bounds, side: Int) -> Bool {
  @has_pixel(bounds.left, bounds.top)
    and @has_pixel(bounds.right, bounds.bottom)
    and 0 <= bounds.right - bounds.left < side
    and 0 <= bounds.bottom - bounds.top < side
}

// They also have all the ink that's within `reach` of them.
pub spec fn Scan.is_speck(self, bounds: Bounds, side: Int, reach: Int) -> Bool {
  @is_small(bounds, side) and every y in bounds.top - reach..=bounds.bottom + reach {
    every x in bounds.left - reach..=bounds.right + reach {
      if @has_pixel(x, y) and @has_ink(x, y) { bounds.has(x, y) }
    }
  }
}

// Each bit of ink that fits in a square of this side, and has no other ink within `reach`.
pub fn Scan.specks(self, side: Span, reach: Span) -> List<Bounds> {
  claim every speck in result { @is_speck(speck, side, reach) }

  var found = List<Bounds>()
  for pixel in 0..@width * @height {
    if not @is_ink(pixel) { continue }

    // Only a speck's first pixel has to be tried.
    (x, y) = (pixel % @width, pixel / @width)
    if (x > 0 and @is_ink(pixel - 1)) or (y > 0 and @is_ink(pixel - @width)) { continue }
    if @speck_at(x, y, side, reach) is some(speck) { found.push(speck) }
  }

  found
}

// Takes in the ink that's near this pixel, and the ink near that, until there's no more or too
// much.
pub fn Scan.speck_at(self, x: Int, y: Int, side: Span, reach: Span) -> Bounds? {
  proved require @has_pixel(x, y)
  claim if result is some(speck) { speck.has(x, y) and @is_speck(speck, side, reach) }

  var speck = Bounds { left: x, top: y, right: x, bottom: y }
  loop {
    before = speck
    for row in max(before.top - reach, 0)..min(before.bottom + reach + 1, @height) {
      invariant speck.has(x, y) and @is_small(speck, side)
      invariant every b in max(before.top - reach, 0)..row {
        every a in max(before.left - reach, 0)..min(before.right + reach + 1, @width) {
          speck.has(a, b) or not @has_ink(a, b)
        }
      }

      for column in max(before.left - reach, 0)..min(before.right + reach + 1, @width) {
        if not @is_ink_at(column, row) { continue }
        speck = Bounds {
          left: min(speck.left, column),
          top: min(speck.top, row),
          right: max(speck.right, column),
          bottom: max(speck.bottom, row),
        }

        if speck.right - speck.left >= side or speck.bottom - speck.top >= side { return none }
      }
    }

    if speck == before { return speck }
  }
}
