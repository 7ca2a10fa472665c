// A picture's ink, pixel by pixel. Scaling the picture to the dog's grid would fade its fine lines.
import ./ink { grey_at, ink_limit }
import ./scaling { Span, under_middles }

const white = 255

pub type Scan { pub readonly width: Span, pub readonly height: Span, greys: List<u8>, limit: u8 }

// A picture that's small enough to be read as one tile.
pub fn Scan.new(bytes: [u8], width: Span, height: Span) -> Scan {
  var scanner = Scanner(width, height, width, height)
  scanner.read_tile(0, 0, width, height, bytes)
  scanner.finish()
}

// Pixels are numbered row by row from the top left.
pub fn Scan.is_ink(self, pixel: Int) -> Bool { @greys[pixel] < @limit }

pub fn Scan.is_ink_at(self, x: Int, y: Int) -> Bool { @is_ink(y * @width + x) }

pub fn Scan.rows(self) -> List<List<Bool>> {
  List.filled_by(@height, y => List.filled_by(@width, x => @is_ink_at(x, y)))
}

pub spec fn Scan.has_ink(self, x: Int, y: Int) -> Bool {
  0 <= y * @width + x < @greys.size and @greys[y * @width + x] < @limit
}

pub fn Scan.first_ink_across(self, y: Int, from: Int, to: Int) -> Int? {
  claim (result is none) == every x in from..=to { not @has_ink(x, y) }

  for x in from..=to {
    if @is_ink_at(x, y) { return x }
  }

  none
}

pub fn Scan.first_ink_down(self, x: Int, from: Int, to: Int) -> Int? {
  claim (result is none) == every y in from..=to { not @has_ink(x, y) }

  for y in from..=to {
    if @is_ink_at(x, y) { return y }
  }

  none
}

// Reads a picture a tile at a time. If the scan is to be smaller than the picture, each of its
// pixels is the darkest of those that it stands for, so that no line is lost.
pub type Scanner {
  width: Span,
  height: Span,
  // Where each of the picture's columns and rows goes.
  columns: List<i32>,
  rows: List<i32>,
  greys: List<u8>,
  counts: [Int; 256] = [0; 256],
}

pub fn Scanner.new(
  picture_width: Size,
  picture_height: Size,
  width: Span,
  height: Span,
) -> Scanner {
  require width <= picture_width and height <= picture_height

  Scanner {
    width,
    height,
    columns: under_middles(picture_width, width),
    rows: under_middles(picture_height, height),
    greys: List.filled(width * height, u8(white)),
  }
}

// `bytes` has four for each pixel of a tile that's nowhere clear.
pub fn Scanner.read_tile(edit self, left: Int, top: Int, width: Span, height: Span, bytes: [u8]) {
  for y in 0..height {
    row_start = @rows[top + y] * @width
    row = bytes[y * width * 4..(y + 1) * width * 4]
    for x, column in @columns[left..left + width] {
      grey = grey_at(row, x)
      @counts[grey] += 1
      if grey < @greys[row_start + column] { @greys[row_start + column] = grey }
    }
  }
}

pub fn Scanner.finish(take self) -> Scan {
  Scan { width: @width, height: @height, limit: u8(ink_limit(@counts)), greys: take @greys }
}

pub fn Scan.enlarged(take self, width: Span, height: Span) -> Scan {
  require width >= @width and height >= @height

  if width == @width and height == @height { return self }
  (columns, rows) = (under_middles(width, @width), under_middles(height, @height))
  greys =
    List.filled_by(width * height, at => @greys[rows[at / width] * @width + columns[at % width]])
  Scan { width, height, greys, limit: @limit }
}

// Each of its four edges is part of it.
pub data Bounds { left: Int, top: Int, right: Int, bottom: Int }

pub fn Scan.rub_out(edit self, bounds: Bounds) {
  for y in bounds.top..=bounds.bottom {
    for x in bounds.left..=bounds.right { @greys[y * @width + x] = white }
  }
}

// Each bit of ink that fits in a square of this side, and has no other ink within `reach`.
pub fn Scan.specks(self, side: Span, reach: Span) -> List<Bounds> {
  var found = List<Bounds>()
  for pixel in 0..@width * @height {
    if not @is_ink(pixel) { continue }

    // Only a speck's first pixel has to be tried.
    (x, y) = (pixel % @width, pixel / @width)
    if (x > 0 and @is_ink(pixel - 1)) or (y > 0 and @is_ink(pixel - @width)) { continue }
    if @speck_at(x, y, side, reach) is some(speck) { found.push(speck) }
  }

  found
}

// Takes in the ink that's near this pixel, and the ink near that, until there's no more or too
// much.
pub fn Scan.speck_at(self, x: Int, y: Int, side: Span, reach: Span) -> Bounds? {
  var speck = Bounds { left: x, top: y, right: x, bottom: y }
  loop {
    before = speck
    for row in max(before.top - reach, 0)..min(before.bottom + reach + 1, @height) {
      for column in max(before.left - reach, 0)..min(before.right + reach + 1, @width) {
        if not @is_ink_at(column, row) { continue }
        speck = Bounds {
          left: min(speck.left, column),
          top: min(speck.top, row),
          right: max(speck.right, column),
          bottom: max(speck.bottom, row),
        }

        if speck.right - speck.left >= side or speck.bottom - speck.top >= side { return none }
      }
    }

    if speck == before { return speck }
  }
}
