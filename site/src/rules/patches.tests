// These take a picture all the way to its color layer. Places are measured in spots from the
// middle of the page.
import ./footing { put_back }
import ./layer { Dab, blank }
import ./pictures { Aim, Picture, square_picture }
import ./point { Point }
import ./samples { between }
import ./scan { Scan }
import ./scribble { apply }
import ./stick { Stick }

const red = 0xff0000
const blue = 0x0000ff

// The side of the grid.
const side = 60

// How many of the picture's pixels there are across a spot.
type Scale = Int where 1 <= it <= 4

type ChosenStick = Int where 2 <= it <= 76

fn opened(scale: Scale, stick: Stick, is_ink: fn(Point) -> Bool) -> Picture {
  square_picture(side, side * scale, stick, is_ink, origin: side / 2)
}

// Whether there's no paper within three spots. Fine strokes can run together like that.
fn is_solid_at(page: Picture, x: Int, y: Int) -> Bool {
  scale = page.scan.width / side
  (left, top, span) = ((x + side / 2 - 3) * scale, (y + side / 2 - 3) * scale, 7 * scale)
  List
    .filled_by(span * span, at => page.scan.is_ink_at(left + at % span, top + at / span))
    .all(it => it)
}

// Close hatching in a round or a square outline. Each number is a share of its range.
data Shading { is_round: Bool, is_crossed: Bool, slant: u8, stroke: u8, gap: u8, outline: u8 }

fn Shading.radius_at(self, at: Point) -> F64 {
  if @is_round { at.x.hypot(at.y) } else { max(at.x.abs(), at.y.abs()) }
}

// The outline begins 18 spots from the middle. No stroke or gap is too fine to be drawn unbroken.
fn Shading.is_ink(self, scale: Scale, at: Point) -> Bool {
  finest = 1.01 / F64(scale)
  if @radius_at(at) >= 18.0 {
    return @radius_at(at) < 18.0 + between(finest, 4.0, @outline)
  }

  (stroke, gap) = (between(finest, 3.0, @stroke), between(finest, 1.9, @gap))
  angle = between(0.0, 3.1416, @slant)
  (across, along) =
    (at.x * angle.cos() + at.y * angle.sin(), at.y * angle.cos() - at.x * angle.sin())
  (across + 100.0) % (stroke + gap) < stroke
    or (@is_crossed and (along + 100.0) % (stroke + gap) < stroke)
}

fn Shading.flecks(self, page: Picture, dabs: [Dab], inside: Int, outside: Int) -> List<Point> {
  page.flecks(dabs, (at, color) => color == if @radius_at(at) < 18.0 { inside } else { outside })
}

type Offset = Int where -10 <= it <= 10

test "a shape that's hatched all over is one room, which a tap anywhere in it colors" (
  shading: Shading,
  scale: Scale,
  stick: ChosenStick,
  x: Offset,
  y: Offset,
) {
  page = opened(scale, stick, at => shading.is_ink(scale, at))

  // A long stick cuts the sky into several rooms.
  var sky = List<Dab>()
  for spot in 0..side * side {
    at = Point { x: F64(spot % side - side / 2) + 0.5, y: F64(spot / side - side / 2) + 0.5 }
    if shading.radius_at(at) > 23.0 { sky.push(Dab { spot, color: blue }) }
  }

  expect shading.flecks(page, sky, blank, blue) == []
  tapped = page.tap(x, y, red)
  filled = apply(page.plan, sky, :fill, tapped)
  expect shading.flecks(page, filled, if is_solid_at(page, x, y) { blank } else { red }, blue) == []
  expect filled.all(dab => put_back(page.tracing, page.plan.sketch, dab) == dab)
  expect shading.flecks(page, apply(page.plan, filled, :wipe, tapped), blank, blue) == []
}

test "a tap on a thick stroke near the outline colors the patch" {
  shading = Shading {
    is_round: true,
    is_crossed: true,
    slant: 139,
    stroke: 229,
    gap: 132,
    outline: 0,
  }

  page = opened(1, 2, at => shading.is_ink(1, at))
  expect shading.flecks(page, page.tap(10, 9, red), red, blank) == []
}

test "a tap on a blot of solid ink in a patch colors nothing" {
  shading = Shading {
    is_round: false,
    is_crossed: true,
    slant: 188,
    stroke: 101,
    gap: 0,
    outline: 0,
  }

  page = opened(1, 2, at => shading.is_ink(1, at))
  expect is_solid_at(page, 0, -2) and page.tap(0, -2, red).is_empty()
}

test "hatching that's open to a room fills from it, and no tap there colors the sky" (
  scale: Scale,
  slant: u8,
  stroke: u8,
  gap: u8,
) {
  // The strokes run out from a bare band, which is square to them.
  shading = Shading { is_round: true, is_crossed: false, slant, stroke, gap, outline: 0 }
  angle = between(0.0, 3.1416, slant)
  page = opened(scale, 8, at => {
    is_bare = (at.y * angle.cos() - at.x * angle.sin()).abs() < 6.0 and shading.radius_at(at) < 18.0
    shading.is_ink(scale, at) and not is_bare
  })

  width = side * scale
  layer = page.layer(apply(page.plan, page.tap(-24, -24, blue), :fill, page.tap(0, 0, red)))
  for pixel in bucket(page.scan, width / 2 * width + width / 2) {
    expect layer[pixel] == red
    (x, y) = (pixel % width, pixel / width)
    if x % scale != scale / 2 or y % scale != scale / 2 { continue }
    for dab in Aim.all.flat_map(aim => page.tap_spot(y / scale * side + x / scale, aim, red)) {
      expect page.plan.room_of[dab.spot] != page.plan.room_of[page.spot_at(-24, -24)]
    }
  }
}

// The pixels that a paint bucket would fill, in a shape that's clear of the page's edge.
fn bucket(scan: Scan, start: Int) -> Set<Int> {
  var filled = Set.of([start]), waiting: List<Int> = [start]
  while waiting.pop() is some(pixel) {
    for next in [pixel - 1, pixel + 1, pixel - scan.width, pixel + scan.width] {
      if scan.is_ink(next) or filled.has(next) { continue }
      filled.add(next)
      waiting.push(next)
    }
  }

  filled
}

test "a doubled outline is never a patch, whatever its shape and its strokes" (
  shading: Shading,
  scale: Scale,
) {
  angle = between(0.0, 3.1416, shading.slant)
  (inner, outer) = (between(1.5, 6.0, shading.stroke), between(1.5, 6.0, shading.outline))
  gap = between(0.2, 5.0, shading.gap)
  page = opened(scale, 36, at => {
    turned = Point {
      x: at.x * angle.cos() + at.y * angle.sin(),
      y: at.y * angle.cos() - at.x * angle.sin(),
    }

    out = shading.radius_at(turned) - 13.0
    -inner <= out < 0.0 or gap <= out < gap + outer
  })

  expect page.patch_count() == 0
}

// A black page, with slits that are one spot wide in these columns.
fn slit(columns: [Int], length: Int) -> Picture {
  opened(1, 36, at => not (0.0 < at.y < F64(length) and columns.any(x => F64(x) + 0.5 == at.x)))
}

test "a patch is at least 8 across both ways, and its strokes are at most 6 thick" {
  expect slit([0, 3, 7], 8).patch_count() == 1
  expect slit([0, 3, 6], 20).patch_count() == 0
  expect slit([0, 3, 7], 7).patch_count() == 0
  expect slit([-9, -2, 5, 12], 20).patch_count() == 1
  expect slit([-9, -2, 6, 13], 20).patch_count() == 2
  expect slit([-9, -1, 7, 15], 20).patch_count() == 0
}

// Cross-hatching with cells of 2 by 2 spots.
fn is_mesh(at: Point) -> Bool { (at.x + 30.0) % 3.0 < 1.0 or (at.y + 30.0) % 3.0 < 1.0 }

fn is_in_box(at: Point, left: F64, right: F64) -> Bool {
  left < at.x < right and -12.0 < at.y < 13.0
}

test "hatched shapes that don't touch are two rooms, and the sky runs between them" (scale: Scale) {
  page =
    opened(scale, 4, at => is_mesh(at) and (is_in_box(at, -21.0, -2.0) or is_in_box(at, 0.0, 19.0)))
  dabs = apply(page.plan, page.tap(0, -20, blue), :fill, page.tap(-10, 0, red))
  expect page.plan.rooms.size == 3
  expect page.flecks(dabs, (at, color) => {
    if is_in_box(at, -21.0, -2.0) { return color == red }
    color == if is_in_box(at, 0.0, 19.0) { blank } else { blue }
  }) == []
}

test "a patch with a narrow waist is one room" (stick: ChosenStick, scale: Scale) {
  page = opened(scale, stick, at => is_mesh(at) or (at.x.abs() < 8.0 and not (0.0 < at.y < 3.0)))
  expect page.plan.rooms.size == 1
  expect page.flecks(page.tap(-20, 0, red), (_, color) => color == red) == []
}

test "a cell that's wide enough stays a room, in the middle of a patch" (stick: ChosenStick) {
  page = opened(1, stick, at => is_mesh(at) and not (1.0 < at.x < 6.0 and 1.0 < at.y < 6.0))
  expect page.plan.rooms.size == 2
  expect page.flecks(page.tap(-20, 0, red), (at, color) => {
    color == if 1.0 < at.x < 6.0 and 1.0 < at.y < 6.0 { blank } else { red }
  }) == []
}

test "two colors share a patch halfway between them, and don't run along its slivers" {
  page = opened(1, 8, at => (at.y + 30.0) % 3.0 < 1.0)
  dabs = apply(page.plan, page.tap(-15, 1, red), :share, page.tap(14, 1, blue))
  expect page.flecks(dabs, (at, color) => color == if at.x < 0.0 { red } else { blue }) == []
}

test "a slip over the edge of a patch doesn't count, either way" {
  for (from, to, left, right) in [(-25, 4, red, blank), (-25, 12, red, red), (-4, 25, blank, red)] {
    page = opened(1, 20, at => at.x > 0.0 and is_mesh(at))
    flats = page.flats(page.drag([(from, 0), (to, 0)], red))
    expect (flats[page.spot_at(-15, 0)], flats[page.spot_at(15, 0)]) == (i32(left), i32(right))
  }
}

test "an old dab on the outline of a patch stays on its own side" {
  // The outline is the last pixel of column 29, and the middle of that column is outside it.
  page = opened(4, 8, at => -0.25 < at.x < 0.0 or (at.x > 0.0 and (at.y + 30.0) % 2.0 < 0.5))
  kept = put_back(page.tracing, page.plan.sketch, Dab { spot: page.spot_at(-1, 1), color: blue })
  expect kept.map(dab => page.plan.room_of[dab.spot]) == page.plan.room_of[page.spot_at(-15, 0)]
}
