// Takes generated doodles all the way to their color layer.
import random
import ./fence { Fence }
import ./footing { Footing, can_hold_dab, put_back, spots_on_pencil }
import ./layer { Dab, blank }
import ./pack { dabs_for_the_rest }
import ./pictures { Aim, Picture }
import ./race { nobody }
import ./samples { fence_through, scanned }
import ./stick { Stick }
import ./walking { step }

const red = 0xff0000

const grid_width = 44
const grid_height = 36

type ChosenStick = Int where 2 <= it <= 20

// From the size of the grid to over four times that, and seldom a whole multiple.
type PictureWidth = Int where grid_width <= it <= 190

fn doodle(seed: u32, width: PictureWidth, stick: Stick, fences: [Fence] = []) -> Picture {
  opened(doodled(seed, width, height_for(width)), width, stick, fences)
}

fn height_for(width: PictureWidth) -> Int { width * grid_height / grid_width }

fn opened(ink: [Bool], width: PictureWidth, stick: Stick, fences: [Fence]) -> Picture {
  scan = scanned(width, height_for(width), (x, y) => ink[y * width + x])
  Picture(scan, grid_width, grid_height, stick, fences: fences)
}

// Strokes, rings, hatched boxes and specks, which cross each other anyhow.
fn doodled(seed: u32, width: Int, height: Int) -> List<Bool> {
  var rng = random.new(Int(seed)), ink = List.filled(width * height, false)
  spot = F64(width) / F64(grid_width)
  for _ in 0..rng.below(14) + 2 {
    (kind, angle) = (rng.below(7), rng.float() * 3.1416)
    (x, y) = (rng.float() * F64(width), rng.float() * F64(height))
    (size, nib) = ((2.0 + 14.0 * rng.float()) * spot, 1.0 + rng.float() * rng.float() * 2.0 * spot)
    (apart, sine, cosine) = (nib + (0.5 + 3.0 * rng.float()) * spot, angle.sin(), angle.cos())
    for pixel, edit is_ink in ink {
      (right, down) = (F64(pixel % width) - x, F64(pixel / width) - y)
      (across, along) = (right * cosine + down * sine, down * cosine - right * sine)
      is_boxed = max(across.abs(), along.abs()) < size
      is_ruled = (across + 1000.0) % apart < nib
      is_ink = is_ink or match kind {
        0 | 1 => 0.0 <= across < nib
        2 => 0.0 <= across < nib and along.abs() < 2.0 * size
        3 => size <= across.hypot(along) < size + nib
        4 => is_boxed and is_ruled
        5 => is_boxed and (is_ruled or (along + 1000.0) % apart < nib)
        else => is_boxed and is_ruled and (along + 1000.0) % apart < nib
      }
    }
  }

  ink
}

// The dabs of a tap in the spot, each way that it can be aimed.
fn taps_in(page: Picture, spot: Int) -> List<Dab> {
  Aim.all.flat_map(aim => page.tap_spot(spot, aim, red))
}

fn middle(page: Picture, spot: Int) -> Int {
  (2 * (spot / grid_width) + 1) * page.scan.height / (2 * grid_height) * page.scan.width
    + (2 * (spot % grid_width) + 1) * page.scan.width / (2 * grid_width)
}

test "whatever a tap colors is still colored when the picture is opened again" (
  seed: u32,
  width: PictureWidth,
  stick: ChosenStick,
) {
  page = doodle(seed, width, stick)
  plan = page.plan
  for spot in 0..plan.room_of.size {
    for dab in taps_in(page, spot) {
      expect (spot, put_back(page.tracing, page.plan.sketch, dab)) == (spot, some(dab))
    }
  }
}

test "the pack colors every room, and its dabs are kept" (
  seed: u32,
  width: PictureWidth,
  stick: ChosenStick,
) {
  page = doodle(seed, width, stick)
  plan = page.plan
  dabs = dabs_for_the_rest(plan, [], none)
  expect dabs.map(dab => Int(plan.room_of[dab.spot]))
    == List.filled_by(plan.rooms.size, room => room)
  expect dabs.all(dab => put_back(page.tracing, page.plan.sketch, dab) == dab)
  expect plan.rooms.is_empty() or not page.layer(dabs).has(blank)
}

test "a tap on paper that the grid has sealed off means the room whose color shows there" (
  seed: u32,
  width: PictureWidth,
  stick: ChosenStick,
) {
  page = doodle(seed, width, stick)
  plan = page.plan
  shown = page.shown(plan.room_of)
  for spot in 0..plan.room_of.size {
    if not plan.is_spare[spot] or page.scan.is_ink(middle(page, spot)) { continue }
    for dab in taps_in(page, spot) {
      expect (spot, plan.room_of[dab.spot]) == (spot, shown[middle(page, spot)])
    }
  }
}

// The spots of the rooms' own paper that are in a patch, or beside a wall that it has rubbed out.
fn spots_lost_to_patches(page: Picture) -> List<Int> {
  patches = page.tracing.patches else return []
  plan = page.plan
  List.filled_by(plan.room_of.size, spot => spot).filter(spot => {
    is_widened = [0, 1, 2, 3].any(direction => {
      next = step(page.plan.sketch, spot, direction)
      plan.floor.is_paper(next) != page.plan.sketch.is_paper(next)
    })

    not plan.is_spare[spot] and (patches.patch_of[spot] != nobody or is_widened)
  })
}

test "a patch takes none of a room's paper, and none of its walls" (
  seed: u32,
  width: PictureWidth,
) {
  expect spots_lost_to_patches(doodle(seed, width, 8)) == []
}

test "a spot with dust on its middle is still its room's, though a patch is near" {
  page = doodle(0, 78, 8)
  spot = 14 * grid_width + 5
  expect page.plan.sketch.is_paper(spot) and page.scan.is_ink(middle(page, spot))
  expect page.tracing.patches is not none and spots_lost_to_patches(page) == []
}

// What a paint bucket makes of the picture. Each pixel of paper gets the number of the first one
// that it's joined to.
fn bucket_regions(page: Picture) -> List<Int> {
  (width, height) = (page.scan.width, page.scan.height)
  var regions = List.filled(width * height, nobody)
  for first in 0..regions.size {
    var waiting: List<(Int, Int)> = [(first % width, first / width)]
    while waiting.pop() is some((x, y)) {
      if not (0 <= x < width and 0 <= y < height) { continue }
      if page.scan.is_ink_at(x, y) or regions[y * width + x] != nobody { continue }
      regions[y * width + x] = first
      waiting.extend([(x - 1, y), (x + 1, y), (x, y - 1), (x, y + 1)])
    }
  }

  regions
}

test "a tap on any pixel of paper that's open to a room colors that pixel" (
  seed: u32,
  width: PictureWidth,
  stick: ChosenStick,
) {
  page = doodle(seed, width, stick)
  regions = bucket_regions(page)
  with_rooms = regions_with_rooms(page, regions)
  shown = page.shown(page.plan.room_of)
  for pixel in Int(seed % 7)..regions.size by 7 {
    if not with_rooms.has(regions[pixel]) { continue }
    rooms = page.scribble([page.place_of(pixel)], red).map(dab => page.plan.room_of[dab.spot])
    expect (pixel, rooms) == (pixel, [shown[pixel]])
  }
}

test "rooms that a paint bucket keeps apart share no color, even after a change of stick" (
  seed: u32,
  width: PictureWidth,
  stick: ChosenStick,
  next_stick: ChosenStick,
) {
  page = doodle(seed, width, stick)
  regions = bucket_regions(page)

  next = doodle(seed, width, next_stick)
  for aim in Aim.all {
    // Each tap has the number of its region for a color.
    var dabs = List<Dab>(), tapped = Set<Int>()
    for spot, is_spare in page.plan.is_spare {
      region = regions[middle(page, spot)]
      if is_spare or region == nobody { continue }
      dabs.append(page.tap_spot(spot, aim, region))
      tapped.add(region)
    }

    for pixel, color in next.layer(dabs) {
      if tapped.has(regions[pixel]) { expect color == regions[pixel] or color == blank }
    }

    for pixel, color in page.layer(dabs) {
      if tapped.has(regions[pixel]) { expect color == regions[pixel] }
    }
  }
}

// A few fences, which bend and may run off the page.
fn fenced_doodle(seed: u32, width: PictureWidth, stick: Stick) -> Picture {
  var rng = random.new(Int(seed) + 1), fences = List<Fence>()
  for _ in 0..rng.below(4) + 1 {
    var points = List<(F64, F64)>()
    for _ in 0..rng.below(3) + 2 {
      points.push((rng.float() * 54.0 - 5.0, rng.float() * 46.0 - 5.0))
    }

    fences.push(fence_through(points))
  }

  doodle(seed, width, stick, fences: fences)
}

test "no tap under a fence is refused" (seed: u32, width: PictureWidth, stick: ChosenStick) {
  page = fenced_doodle(seed, width, stick)
  for spot in 0..page.plan.room_of.size {
    if not page.tracing.is_cut_at(spot) { continue }
    for aim in Aim.all {
      expect (spot, page.tap_spot(spot, aim, red).is_empty()) == (spot, page.plan.rooms.is_empty())
    }
  }
}

test "no fence makes a dab count behind a line, or loses one that still has a room on its side" (
  seed: u32,
  width: PictureWidth,
  stick: ChosenStick,
) {
  (before, after) = (doodle(seed, width, stick), fenced_doodle(seed, width, stick))
  regions = bucket_regions(before)
  with_rooms = regions_with_rooms(after, regions)
  for spot, is_spare in before.plan.is_spare {
    region = regions[middle(before, spot)]
    if is_spare or region == nobody { continue }
    dab = Dab { spot, color: red }
    counted = Footing(after.tracing, after.plan, [dab]).of(dab) else {
      expect (spot, with_rooms.has(region)) == (spot, false)
      continue
    }

    // A patch can take in what a fence has sealed off beside it.
    if after.plan.is_spare[counted.spot] { continue }
    expect (spot, [region, nobody].has(regions[middle(after, counted.spot)])) == (spot, true)
  }
}

fn regions_with_rooms(page: Picture, regions: [Int]) -> Set<Int> {
  var found = Set<Int>()
  for spot, is_spare in page.plan.is_spare {
    if not is_spare and regions[middle(page, spot)] != nobody {
      found.add(regions[middle(page, spot)])
    }
  }

  found
}

test "fences let no color through a line" (seed: u32, width: PictureWidth, stick: ChosenStick) {
  (before, after) = (doodle(seed, width, stick), fenced_doodle(seed, width, stick))
  regions = bucket_regions(before)
  with_rooms = regions_with_rooms(after, regions)

  // Each spot of a room's own paper has the number of its region for a color.
  shown = after.shown(List.filled_by(after.plan.room_of.size, spot => {
    i32(if after.plan.is_spare[spot] { nobody } else { regions[middle(after, spot)] })
  }))

  for pixel, region in regions {
    if with_rooms.has(region) {
      expect (pixel, [region, nobody].has(shown[pixel])) == (pixel, true)
    }
  }
}

test "the pack colors every room that fences have made" (
  seed: u32,
  width: PictureWidth,
  stick: ChosenStick,
) {
  page = fenced_doodle(seed, width, stick)
  dabs = dabs_for_the_rest(page.plan, [], none)
  expect page.plan.rooms.is_empty() or not page.layer(dabs).has(blank)
}

// A doodle that's inked over another in blue pencil, with the pencil and without it.
fn over_pencil(seed: u32, width: PictureWidth, stick: Stick) -> (Picture, Picture) {
  ink = doodled(seed, width, height_for(width))
  pencil = doodled(seed +% 1, width, height_for(width))
  both = List.filled_by(ink.size, pixel => ink[pixel] or pencil[pixel])
  on = opened(ink, width, stick, [])
  (opened(both, width, stick, []).under(on), on)
}

test "no turn of the switch makes a dab count behind an inked line" (
  seed: u32,
  width: PictureWidth,
  stick: ChosenStick,
) {
  (off, on) = over_pencil(seed, width, stick)
  regions = bucket_regions(on)
  for (before, after) in [(on, off), (off, on)] {
    for spot in 0..before.plan.room_of.size {
      region = regions[middle(on, spot)]
      if region == nobody or not before.plan.is_roomy(spot) { continue }
      if not can_hold_dab(before.tracing, before.plan, spot) { continue }
      dabs = [Dab { spot, color: red }]
      on_pencil = spots_on_pencil(after.scan, on.scan, after.plan.sketch, dabs)
      counted =
        Footing(after.tracing, after.plan, dabs, on_pencil: on_pencil).of(dabs[0]) else continue

      // A patch has the paper on both sides of its strokes.
      if after.plan.is_spare[counted.spot] { continue }
      expect (spot, [region, nobody].has(regions[middle(on, counted.spot)])) == (spot, true)
    }
  }
}

test "a tap in a patch counts on its own side of the ink, once the pencil is ignored" (
  seed: u32,
  width: PictureWidth,
  stick: ChosenStick,
) {
  (off, on) = over_pencil(seed, width, stick)
  regions = bucket_regions(on)
  for spot, is_spare in off.plan.is_spare {
    region = regions[middle(on, spot)]
    if region == nobody or not is_spare or not can_hold_dab(off.tracing, off.plan, spot) {
      continue
    }

    dabs = taps_in(off, spot).filter(dab => off.plan.room_of[dab.spot] == off.plan.room_of[spot])
    for counted in on.counted(dabs) {
      if on.plan.is_spare[counted.spot] { continue }
      expect (spot, [region, nobody].has(regions[middle(on, counted.spot)])) == (spot, true)
    }
  }
}

test "a dab on broad pencil beside an inked line colors nothing, and one off the pencil counts" {
  lines = List.filled_by(grid_width * grid_height, spot => spot % grid_width == 20)
  both = List.filled_by(lines.size, spot => 20 <= spot % grid_width <= 30)
  (off, on) = (opened(both, grid_width, 2, []), opened(lines, grid_width, 2, []))
  (buried, clear) = (on.tap(22, 10, red), on.tap(35, 10, red))
  dabs = buried + clear
  on_pencil = spots_on_pencil(off.scan, on.scan, off.plan.sketch, dabs)
  expect dabs.size == 2
  expect Footing(off.tracing, off.plan, dabs, on_pencil: on_pencil).all(dabs) == clear
}
