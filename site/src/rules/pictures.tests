// An opened picture, which the tests of the rules scribble on and read back.
import ./color { Color }
import ./fence { Fence }
import ./footing { Footing }
import ./layer { Dab, paint }
import ./plan { Plan }
import ./point { Point }
import ./promises { open_picture }
import ./samples { scaled_to, scanned }
import ./scan { Scan }
import ./scribble { dabs_for }
import ./stick { Stick }
import ./stroke { as_shown, dabs_along }
import ./tracing { Tracing }

// Places on it are measured in spots, from `origin` spots across and down.
pub data Picture {
  // Neither scan has the fences on it.
  scan: Scan,
  scan_without_pencil: Scan,
  plan: Plan,
  tracing: Tracing,
  is_fenced: Bool,
  origin: Int = 0,
}

// `width` and `height` are the grid's.
pub fn Picture.new(
  scan: Scan,
  width: Int,
  height: Int,
  stick: Stick,
  fences: [Fence] = [],
) -> Picture {
  (tracing, plan) = open_picture(scaled_to(scan, width, height), scan, stick, fences: fences)
  Picture { scan, scan_without_pencil: scan, plan, tracing, is_fenced: not fences.is_empty() }
}

// It's `side` spots and `size` pixels across. `is_ink` is given the middle of each pixel.
pub fn square_picture(
  side: Int,
  size: Int,
  stick: Stick,
  is_ink: fn(Point) -> Bool,
  fences: [Fence] = [],
  origin: Int = 0,
) -> Picture {
  scan = scanned(size, size, (x, y) => {
    is_ink(Point {
      x: in_spots(x, size, side) - F64(origin),
      y: in_spots(y, size, side) - F64(origin),
    })
  })

  Picture { ..Picture(scan, side, side, stick, fences: fences), origin }
}

// How far along a side of the page a pixel's middle is.
fn in_spots(pixel: Int, pixel_count: Int, spot_count: Int) -> F64 {
  (F64(pixel) + 0.5) * F64(spot_count) / F64(pixel_count)
}

// The same picture with the switch off, where `inked` has it on.
pub fn Picture.under(take self, inked: Picture) -> Picture {
  Picture { ..self, scan_without_pencil: inked.scan }
}

pub fn Picture.place_of(self, pixel: Int) -> Point {
  Point {
    x: in_spots(pixel % @scan.width, @scan.width, @plan.sketch.width) - F64(@origin),
    y: in_spots(pixel / @scan.width, @scan.height, @plan.sketch.height) - F64(@origin),
  }
}

pub fn Picture.spot_at(self, x: Int, y: Int) -> Int {
  (y + @origin) * @plan.sketch.width + x + @origin
}

pub fn Picture.spot_under(self, at: Point) -> Int {
  @on_grid(at).spot(@plan.sketch.width, @plan.sketch.height) else panic("it's on the page")
}

fn Picture.on_grid(self, at: Point) -> Point {
  Point { x: at.x + F64(@origin), y: at.y + F64(@origin) }
}

pub fn Picture.patch_count(self) -> Int { @tracing.patches?.starts.size else 0 }

// This calls what the page does for a stroke.
pub fn Picture.scribble(self, stroke: [Point], color: Color) -> List<Dab> {
  dabs_along(@tracing, @plan, @scan_without_pencil, stroke.map(at => @on_grid(at)), color)
}

// A scribble through the middles of these spots.
pub fn Picture.drag(self, spots: [(Int, Int)], color: Color) -> List<Dab> {
  @scribble(spots.map(((x, y)) => Point { x: F64(x) + 0.5, y: F64(y) + 0.5 }), color)
}

pub fn Picture.tap(self, x: Int, y: Int, color: Color) -> List<Dab> { @drag([(x, y)], color) }

// A tap on open paper goes by that very pixel, and any other goes by its spot. A spot's middle has
// only one of those, so `by_spot` skips the pixel, to stand for a tap elsewhere in the spot.
pub type Aim = at_middle | by_spot

pub fn Picture.tap_spot(self, spot: Int, aim: Aim, color: Color) -> List<Dab> {
  width = @plan.sketch.width
  match aim {
    :at_middle => @tap(spot % width - @origin, spot / width - @origin, color)
    :by_spot => dabs_for(@plan, as_shown(@tracing, @plan, [spot]), color)
  }
}

// The dabs as they count once the walls have changed.
pub fn Picture.counted(self, dabs: [Dab]) -> List<Dab> { Footing(@tracing, @plan, dabs).all(dabs) }

// The color of each spot. As on the page, the dabs step aside only if they may have to.
pub fn Picture.flats(self, dabs: [Dab]) -> List<i32> {
  if @is_fenced { paint(@plan, @counted(dabs)) } else { paint(@plan, dabs) }
}

// What each pixel shows, if the spots have these colors.
pub fn Picture.shown(self, flats: [i32]) -> List<i32> {
  @tracing.layer(flats, @scan.width, @scan.height)
}

pub fn Picture.layer(self, dabs: [Dab]) -> List<i32> { @shown(@flats(dabs)) }

// The places of the paper whose color isn't right.
pub fn Picture.flecks(self, dabs: [Dab], is_right: fn(Point, Int) -> Bool) -> List<Point> {
  var found = List<Point>()
  for pixel, color in @layer(dabs) {
    at = @place_of(pixel)
    if not @scan.is_ink(pixel) and not is_right(at, color) { found.push(at) }
  }

  found
}
