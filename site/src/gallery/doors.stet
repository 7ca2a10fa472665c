// Six kennels, each marked with the width of its door, for trying sticks on.
import ../rules/color { Color }
import ./shapes { Shape, backdrop, line, oval, patch }

// The figures 1 to 6, each drawn from its own top left corner.
const figures: List<Text> = [
  "m8 12 l14 -12 v56",
  "m2 12 c4 -18 34 -14 30 6 c-2 12 -20 24 -30 38 h32",
  "m2 6 c24 -18 42 18 12 20 c32 2 20 42 -14 26",
  "m26 56 v-56 l-26 38 h36",
  "m30 0 h-24 l-3 24 c38 -12 38 46 -2 28",
  "m28 0 c-30 4 -34 56 -10 56 c22 0 20 -44 -15 -24",
]

const walls: List<Color> = [0xff9ec4, 0xffd23f, 0x9bd8f2, 0xb08be8, 0xfff1d6, 0xff8a5c]

// A line's round ends take this much out of a gap.
const line_width = 4

pub fn doors() -> List<Shape> {
  var shapes: List<Shape> = [backdrop(0xb4dd6b)]
  for index, color in walls {
    (x, y) = (230 + index % 3 * 370, 70 + index / 3 * 410)
    shapes.extend(kennel(x, y, (index + 1) * 10, color))
    shapes.push(line("M{x - 42} {y + 170} {figures[index]} {oval(x + 24, y + 198, 16, 28)}"))
  }

  shapes
}

// `x` and `y` are the peak of its roof.
fn kennel(x: Int, y: Int, door: Int, color: Color) -> List<Shape> {
  post = (door + line_width) / 2
  [
    patch(
      color,
      "M{x - post} {y + 330} H{x - 120} V{y + 130} L{x} {y + 30} L{x + 120} {y + 130} V{y + 330} H{x + post}",
      gap: 0,
    ),
    patch(0xe5484d, "M{x} {y} l156 130 l-26 32 l-130 -108 l-130 108 l-26 -32Z", gap: 0),
  ]
}
