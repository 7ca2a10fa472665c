// The page's own sketches are lists of shapes, from back to front, on a sheet of this size.
import ../rules/color { Color }

pub const sheet_width = 1200
pub const sheet_height = 900

// A shape hides what's behind it if it has a color. That color isn't drawn: it's only what the dogs
// choose when they're left to finish. `gap` is the length of the breaks in its outline.
pub data Shape { path: Text, color: Color? = none, gap: Int = 0, is_solid: Bool = false }

pub fn patch(color: Color, path: Str, gap: Int = 14) -> Shape { Shape { path, color, gap } }

pub fn line(path: Str) -> Shape { Shape { path } }

pub fn solid(path: Str) -> Shape { Shape { path, is_solid: true } }

pub fn backdrop(color: Color) -> Shape { patch(color, "M-20 -20 H1220 V920 H-20Z") }

pub fn oval(x: Int, y: Int, across: Int, down: Int) -> Text {
  "M{x - across} {y} a{across} {down} 0 1 1 {2 * across} 0 a{across} {down} 0 1 1 {-2 * across} 0Z"
}

pub fn circle(x: Int, y: Int, radius: Int) -> Text { oval(x, y, radius, radius) }

// A cloud or a bush, which bulges between each point and the next. The points go clockwise.
pub fn puff(points: [(Int, Int)]) -> Text {
  (first_x, first_y) = points[0]
  var path = "M{first_x} {first_y}"
  for i, (x, y) in points {
    (next_x, next_y) = points[(i + 1) % points.size]
    radius = (F64(next_x - x).hypot(F64(next_y - y)) * 0.58).to_fixed(0)
    path.add(" A{radius} {radius} 0 0 1 {next_x} {next_y}")
  }

  path
}

pub fn cloud(x: Int, y: Int) -> Shape {
  patch(
    0xf3f8ff,
    "M{x} {y} c-48 0 -52 -62 -2 -66 c4 -56 84 -66 106 -22 c34 -26 82 -4 78 32 c48 0 46 56 0 56Z",
    gap: 24,
  )
}
