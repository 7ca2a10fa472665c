// An inked line can run through a patch of pencil hatching, where no room shows that a scribble has
// only slipped over it. A dab that's left there would color the far side once the pencil is
// ignored, so the slips are found on the ink itself. `scale` is its pixels to a spot.
import math { pi }
import ./layer { Dab, has_any_dab }
import ./nearby { reach }
import ./plan { Plan }
import ./point { Point, middle_of, spots_along }
import ./scan { Scan }
import ./scribble { rooms_with }
import ./stick { longest_stick }

// No paper in a patch is this many spots from its hatching, or it would be a room.
const widest_cell = 2

// A scribble's dabs, less any in a patch that only slipped over a line. `ink` has no pencil.
pub fn less_slips(plan: Plan, ink: Scan, dabs: [Dab]) -> List<Dab> {
  claim every dab in result { dabs.has(dab) }

  // The harm: no room loses its scribble, and none but a patch loses any of it.
  claim every dab in dabs { has_any_dab(plan, result, plan.room_of[dab.spot]) }
  claim every dab in dabs { plan.is_spare[dab.spot] or result.has(dab) }

  var kept = List<Dab>()
  rooms = rooms_with(plan, dabs)
  for room in rooms {
    invariant every dab in dabs {
      _rest.has(plan.room_of[dab.spot])
        or (has_any_dab(plan, kept, plan.room_of[dab.spot])
          and (plan.is_spare[dab.spot] or kept.has(dab)))
    }

    in_room = dabs.filter(dab => plan.room_of[dab.spot] == room)
    is_patch = in_room.all(dab => plan.is_spare[dab.spot])
    meant = if is_patch { meant_in_patch(plan, ink, in_room) } else { in_room }
    prove meant.size > 0 and plan.room_of[meant[0].spot] == room
    kept.extend(meant)
  }

  kept
}

// The longest stretch between two lines always counts, as the room with most of a scribble does.
fn meant_in_patch(plan: Plan, ink: Scan, dabs: [Dab]) -> List<Dab> {
  claim every dab in result { dabs.has(dab) }
  claim result.is_empty() == dabs.is_empty()

  scale = ink.pixels_per_spot(plan.floor.width, plan.floor.height)
  places = dabs.map(dab => middle_of(dab.spot, plan.floor.width))

  // If the hatching is inked, the patch is one room whichever way the switch is.
  if not places.any(place => has_no_ink_within(ink, scale, place, widest_cell)) { return dabs }

  // The stick fits this far from a line, or else that's halfway to the heart of the widest room.
  well_inside = min(plan.stick / 2, longest_stick / 4)
  stretches = split_at_lines(ink, scale, places)
  longest = stretches.max_by(((from, to)) => to - from) else panic("there's a dab")
  var meant = List<Dab>()
  for done, (from, to) in stretches {
    invariant not meant.is_empty() or not stretches[..done].has(longest)

    is_slip = places[from..to].all(place => is_by_line(ink, scale, place, well_inside))
    if not is_slip or from == longest.0 { meant.extend(dabs[from..to]) }
  }

  meant
}

// Where each stretch of the places starts and stops, that has no ink from one to the next.
fn split_at_lines(ink: Scan, scale: Point, places: [Point]) -> List<(Int, Int)> {
  claim every stretch in result { 0 <= stretch.0 < stretch.1 <= places.size }

  var stretches = List<(Int, Int)>(), from = 0
  for to in 1..=places.size {
    if to < places.size and not crosses_ink(ink, scale, places[to - 1..=to]) { continue }
    stretches.push((from, to))
    from = to
  }

  stretches
}

// The way is two pixels wide, or it could pass between the corners of a slanting hairline.
fn crosses_ink(ink: Scan, scale: Point, way: [Point]) -> Bool {
  in_pixels = way.map(place => Point { x: place.x * scale.x, y: place.y * scale.y })
  spots_along(in_pixels, ink.width, ink.height).any(pixel => {
    ink.is_ink(pixel) or (pixel % ink.width > 0 and ink.is_ink(pixel - 1))
  })
}

// The place is close to a line, and there's paper beside it that's twice as far from any. So it's
// less than halfway to the heart of its room, which is how scribble.stet tells a slip. A depth is a
// distance from the nearest ink.
fn is_by_line(ink: Scan, scale: Point, place: Point, well_inside: Int) -> Bool {
  if has_no_ink_within(ink, scale, place, well_inside) { return false }
  var depth = 0
  while has_no_ink_within(ink, scale, place, depth + 1) { depth += 1 }

  // Right on a line, twice the depth is nothing, and any cell of inked hatching would have that.
  deeper = max(2 * depth, reach)

  // A stride straight out from the line ends `reach` deeper than it needs to. That's to spare for
  // the nearest of eight directions, which is seldom straight out.
  stride = F64(deeper + reach - depth)
  List.filled_by(8, eighth => F64(eighth) * pi / 4.0).any(angle => {
    beside = Point { x: place.x + stride * angle.cos(), y: place.y + stride * angle.sin() }
    has_no_ink_within(ink, scale, beside, deeper)
  })
}

fn has_no_ink_within(ink: Scan, scale: Point, place: Point, spots: Int) -> Bool {
  (x, y, radius) = (place.x * scale.x, place.y * scale.y, F64(spots) * scale.x)
  for row in (y - radius).to_int_clamped(0, ink.height)..(y + radius).ceil()
      .to_int_clamped(0, ink.height) {
    down = F64(row) + 0.5 - y
    across = max(radius * radius - down * down, 0.0).sqrt()
    (from, to) =
      ((x - across).to_int_clamped(0, ink.width), (x + across).to_int_clamped(-1, ink.width - 1))
    if ink.first_ink_across(row, from, to) is not none { return false }
  }

  true
}
