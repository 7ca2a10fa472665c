// These take a picture with fences all the way to its color layer.
import ./footing { Footing }
import ./gaps { find_gaps }
import ./layer { Dab, blank }
import ./nearby { nearest_in_reach }
import ./pictures { Picture, square_picture }
import ./point { Point }
import ./samples { between, fence_through }
import ./scribble { apply }
import ./stick { Stick }

const red = 0xff0000
const blue = 0x0000ff

// The side of the grid.
const side = 60

// From the size of the grid to over four times that, and seldom a whole multiple.
type PictureSide = Int where side <= it <= 250

type ChosenStick = Int where 2 <= it <= 76

fn opened(size: PictureSide, stick: Stick, fences: [Fence], is_ink: fn(Point) -> Bool) -> Picture {
  square_picture(side, size, stick, is_ink, fences: fences)
}

// It runs through the middle of the page, and off it at both ends.
fn slanting(angle: F64) -> Fence {
  fence_through(
    [-70.0, 70.0].map(along => (30.2 + along * angle.cos(), 30.2 + along * angle.sin()))
  )
}

fn right_of(angle: F64, at: Point) -> F64 {
  (at.y - 30.2) * angle.cos() - (at.x - 30.2) * angle.sin()
}

// One color on each side of `slanting`.
fn tap_both_sides(page: Picture, angle: F64) -> List<Dab> {
  [(8.0, red), (-8.0, blue)].flat_map(((aside, color)) => {
    x = (30.0 - aside * angle.sin()).to_int_clamped(0, side)
    page.tap(x, (30.0 + aside * angle.cos()).to_int_clamped(0, side), color)
  })
}

test "a fence at any slant makes two rooms at any stick, whose colors meet on its stroke" (
  size: PictureSide,
  stick: ChosenStick,
  slant: u8,
) {
  angle = F64(slant) / 40.0
  page = opened(size, stick, [slanting(angle)], _ => false)
  expect page.plan.rooms.size == 2 and find_gaps(page.plan).is_empty()
  leeway = 1.7 * F64(side) / F64(size)
  expect page.flecks(tap_both_sides(page, angle), (at, color) => {
    (color == red and right_of(angle, at) > -leeway)
      or (color == blue and right_of(angle, at) < leeway)
  }) == []
}

fn is_outline(at: Point, thickness: F64) -> Bool {
  20.0 <= max((at.x - 30.0).abs(), (at.y - 30.0).abs()) < 20.0 + thickness
}

fn is_in_box(at: Point) -> Bool { max((at.x - 30.0).abs(), (at.y - 30.0).abs()) < 20.0 }

fn is_open_box(at: Point) -> Bool {
  is_outline(at, 2.0) and not (at.y < 30.0 and 20.0 < at.x < 40.0)
}

test "the space between a fence's end and a line is a gap like any other" (size: PictureSide) {
  short = [fence_through([(23.5, 9.0), (41.0, 9.0)])]
  for (stick, outside) in [(2, red), (6, blank), (76, blank)] {
    page = opened(size, stick, short, at => is_open_box(at))
    expect (stick, page.flats(page.tap(30, 30, red))[3 * side + 3]) == (stick, i32(outside))
  }
}

test "the shortest fence is still a wall, and not dust" (size: PictureSide) {
  page = opened(size, 8, [fence_through([(30.5, 20.5), (30.5, 20.5)])], _ => false)
  expect page.plan.sketch.clearance.count(clearance => clearance == 0) == 1
  expect page.flecks(page.tap(5, 5, red), (_, color) => color == red) == []
}

test "fences that hug a hairline let no color through it" (size: PictureSide, offsets: (u8, u8)) {
  fences = [offsets.0, offsets.1].map(offset => {
    y = 9.0 + F64(offset) / 100.0
    fence_through([(15.0, y), (45.0, y + 0.4)])
  })

  page = opened(size, 8, fences, at => is_outline(at, 1.01 * F64(side) / F64(size)))
  dabs = page.tap(30, 30, red) + page.tap(4, 4, blue)
  expect page.flecks(dabs, (at, color) => color == if is_in_box(at) { red } else { blue }) == []
}

// Close hatching, of which each number is a share of its range.
data Hatching { is_crossed: Bool, slant: u8, stroke: u8, gap: u8 }

// No stroke or gap is too fine to be drawn unbroken, and no gap can be rounded up to a room. The
// outline is 4 thick.
fn Hatching.is_ink(self, size: Int, at: Point) -> Bool {
  if not is_in_box(at) { return is_outline(at, 4.0) }
  finest = 1.01 * F64(side) / F64(size)
  stroke = between(finest, 2.0, @stroke)
  apart = stroke + between(finest, 1.5, @gap)
  angle = F64(@slant) / 80.0
  (right_of(angle, at) + 100.0) % apart < stroke
    or (@is_crossed and (right_of(angle + 1.5708, at) + 100.0) % apart < stroke)
}

const upright = Hatching { is_crossed: false, slant: 126, stroke: 0, gap: 128 }

fn hatched(size: PictureSide, hatching: Hatching, fences: [Fence]) -> Picture {
  opened(size, 8, fences, at => hatching.is_ink(size, at))
}

test "a fence right across a patch makes two rooms, whose colors meet on it" (
  size: PictureSide,
  hatching: Hatching,
  slant: u8,
) {
  expect_two_halves(size, hatching, F64(slant) / 40.0)
}

test "a cell of hatching that's all under a fence doesn't show the room behind the outline" {
  expect_two_halves(151, Hatching { is_crossed: true, slant: 223, stroke: 252, gap: 95 }, 2.325)
}

fn expect_two_halves(size: PictureSide, hatching: Hatching, angle: F64) {
  page = hatched(size, hatching, [slanting(angle)])
  expect page.patch_count() == 2
  expect page.flecks(tap_both_sides(page, angle), (at, color) => {
    if not is_in_box(at) { return color == blank }
    (color == red and right_of(angle, at) > -2.0) or (color == blue and right_of(angle, at) < 2.0)
  }) == []
}

test "a fence splits a patch if it gets to the outline, and not if it stops inside" (
  size: PictureSide,
  hatching: Hatching,
) {
  for (end, count) in [(30.0, 1), (42.0, 1), (50.1, 2), (52.0, 2)] {
    page = hatched(size, hatching, [fence_through([(9.9, 30.5), (end, 30.5)])])
    expect (end, page.patch_count()) == (end, count)
  }
}

test "a piece that's too small for a patch is no room, and has the color from across the fence" {
  page = hatched(side, upright, [fence_through([(0.0, 16.5), (60.0, 16.5)])])
  expect page.patch_count() == 1
  expect page.flecks(page.tap(30, 35, red), (at, color) => (color == red) == is_in_box(at)) == []
}

// A hatched box that has no top.
fn comb(size: PictureSide, fences: [Fence]) -> Picture {
  opened(size, 8, fences, at => at.y > 11.0 and upright.is_ink(size, at))
}

fn comb_lid() -> Fence { fence_through([(5.0, 12.5), (55.0, 12.5)]) }

test "a fence can close off hatching, which is then a patch" (size: PictureSide) {
  expect comb(size, []).patch_count() == 0
  expect comb(size, [comb_lid()]).patch_count() == 1
}

test "fences are never hatching, however close together" (size: PictureSide, apart: u8) {
  rungs = List.filled_by(10, i => {
    y = 15.5 + F64(i) * (1.0 + F64(apart) / 128.0)
    fence_through([(5.0, y), (55.0, y)])
  })

  page = opened(size, 8, rungs, at => is_outline(at, 1.5))
  expect page.patch_count() == 0
}

// Whether the box is red on just one side of `slanting`, and nothing else is.
fn has_one_red_half(page: Picture, dabs: [Dab], angle: F64) -> Bool {
  [1.0, -1.0].any(sign => {
    page
      .flecks(dabs, (at, color) => {
        aside = sign * right_of(angle, at)
        if is_in_box(at) {
          aside.abs() < 2.0 or (color == red) == (aside > 0.0)
        } else {
          color == blank
        }
      })
      .is_empty()
  })
}

test "a dab or a tap that's under a fence counts for one side, in a bare room or a patch" (
  size: PictureSide,
  shading: Hatching?,
  slant: u8,
) {
  angle = F64(slant) / 40.0
  page = opened(size, 8, [slanting(angle)], at => {
    shading.map(hatching => hatching.is_ink(size, at)) else is_outline(at, 4.0)
  })

  spot = nearest_in_reach(page.plan.sketch, 30 * side + 30, near => page.tracing.is_cut_at(near))
    else panic("the fence runs through the middle")
  expect has_one_red_half(page, [Dab { spot, color: red }], angle)
  expect has_one_red_half(page, page.tap(spot % side, spot / side, red), angle)
}

test "a fence that's too small to hold a room leaves the color of a dab inside it" (
  size: PictureSide,
) {
  ring = fence_through([(29.5, 29.5), (32.5, 29.5), (32.5, 32.5), (29.5, 32.5), (29.5, 29.5)])
  page = opened(size, 8, [ring], at => is_outline(at, 2.0))
  dabs = [Dab { spot: 30 * side + 30, color: red }]
  expect page.flecks(dabs, (at, color) => (color == red) == is_in_box(at)) == []
}

test "a dab in a room that a fence has cut to slivers doesn't color the room outside" {
  page = opened(side, 2, [fence_through([(0.0, 30.5), (60.0, 30.5)])], at => {
    2.5 < max((at.x - 30.5).abs(), (at.y - 30.5).abs()) < 3.5
  })

  expect page.flats([Dab { spot: 30 * side + 30, color: red }]).all(color => color == blank)
}

test "Fill replaces a dab that's under a fence only from the side that it counts for" {
  page = opened(side, 8, [slanting(0.0)], _ => false)
  under = Dab { spot: 30 * side + 30, color: red }
  footing = Footing(page.tracing, page.plan, [under])
  for y in [10, 50] {
    dabs = apply(page.plan, [under], :fill, page.tap(30, y, blue), footing: footing)
    expect dabs.has(under) == (page.flats([under])[y * side + 30] == blank)
  }
}

test "a dab that a fence has crowded still wins its share of a room" {
  page = opened(side, 12, [fence_through([(0.0, 10.5), (60.0, 10.5)])], _ => false)
  flats = page.flats([
    Dab { spot: 12 * side + 30, color: red },
    Dab { spot: 50 * side + 30, color: blue },
  ])
  expect [5, 30, 40].map(y => flats[y * side + 30]) == [blank, red, blue]
}

test "a scribble that slips onto a fence doesn't color the far side, even with a short stick" {
  page = opened(side, 2, [slanting(0.0)], _ => false)
  for from in [27, 33] {
    dabs = page.drag([(30, from), (30, 30)], red)
    expect Set.of(dabs.map(dab => page.plan.room_of[dab.spot])).size == 1
  }
}

test "a tap in a patch that a fence made still counts when the fence has come down" (
  size: PictureSide,
) {
  (closed, open) = (comb(size, [comb_lid()]), comb(size, []))
  for x in 28..34 {
    expect open.flecks(open.counted(closed.tap(x, 30, red)), (_, color) => color == red) == []
  }
}
