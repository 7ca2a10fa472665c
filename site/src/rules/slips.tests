// An inked line at any slant runs through a shadow that's hatched in blue pencil. Positions are in
// spots, along the line and out from it.
import ./layer { blank }
import ./pictures { Picture, square_picture }
import ./samples { between }

const red = 0xff0000

// The side of the grid.
const side = 130

type Scale = Int where 1 <= it <= 3
type ChosenStick = Int where 12 <= it <= 40

// Each number is a share of its range.
data Shadow { scale: Scale, stick: ChosenStick, slant: u8, line: u8, rim: u8 }

fn Shadow.place(self, along: F64, out: F64) -> Point {
  angle = F64(@slant) / 40.0
  Point { x: along * angle.cos() - out * angle.sin(), y: along * angle.sin() + out * angle.cos() }
}

// The shadow reaches from 12 to 40 on the near side of the line, and 40 on the far side.
fn Shadow.open(self, has_pencil: Bool, limb: F64?) -> Picture {
  (angle, half) = (F64(@slant) / 40.0, between(0.6, 2.0, @line))
  square_picture(side, side * @scale, @stick, origin: side / 2, at => {
    (along, out) =
      (at.x * angle.cos() + at.y * angle.sin(), at.y * angle.cos() - at.x * angle.sin())
    is_shaded = along.abs() < 45.0 and -between(12.0, 40.0, @rim) < out < 40.0
    is_mesh = (at.x + 65.0) % 3.0 < 1.0 or (at.y + 65.0) % 3.0 < 1.0
    out.abs() < half
      or (limb is some(width) and (out - width).abs() < half)
      or (has_pencil and is_shaded and is_mesh)
  })
}

// Whether each of these places out from the line is colored, if the switch is turned on before the
// scribble, and if it's turned on after.
fn Shadow.colored(
  self,
  stroke: [(F64, F64)],
  outs: [F64] = [-20.0, 20.0],
  limb: F64? = none,
) -> List<List<Bool>> {
  on = @open(false, limb)
  off = @open(true, limb).under(on)
  points = stroke.map(((along, out)) => @place(along, out))
  [on.scribble(points, red), off.scribble(points, red)].map(dabs => {
    flats = on.flats(on.counted(dabs))
    outs.map(out => flats[on.spot_under(@place(0.0, out))] != blank)
  })
}

fn either_way(near: Bool, far: Bool) -> List<List<Bool>> { [[near, far], [near, far]] }

test "a tap in a shadow colors its own side of the line" (shadow: Shadow, along: u8, out: u8) {
  for sign in [-1.0, 1.0] {
    tap = (between(-35.0, 35.0, along), sign * between(3.5, 8.0, out))
    expect shadow.colored([tap]) == either_way(sign < 0.0, sign > 0.0)
  }
}

test "a scribble that slips over the line colors only its own side" (
  shadow: Shadow,
  out: u8,
  slip: u8,
) {
  // It's no slip if the stick fits there, or if it's halfway to the heart of the far side.
  farthest = min(F64(shadow.stick) / 2.0 - 1.0, 14.0)
  (near, far) = (-between(4.0, 8.0, out), between(0.0, farthest, slip))
  stroke = [(-35.0, near), (25.0, near), (27.0, far), (29.0, near)]
  expect shadow.colored(stroke) == either_way(true, false)
}

test "a scribble that goes well over the line colors both sides" (shadow: Shadow, out: u8) {
  near = -between(4.0, 8.0, out)
  expect shadow.colored([(-35.0, near), (20.0, near), (20.0, 32.0)]) == either_way(true, true)
}

test "a scribble right across a narrow limb colors it too" (shadow: Shadow, width: u8) {
  limb = between(18.0, 24.0, width)
  stroke = [(-35.0, -6.0), (20.0, -6.0), (20.0, limb + 3.0)]
  expect shadow.colored(stroke, outs: [-20.0, limb / 2.0], limb: limb) == either_way(true, true)
}
