// Draws a list of shapes as a line drawing with breaks in it.
import browser
import ../canvases { new_sheet }
import ../rules/color { to_css }
import ./shapes { Shape, sheet_height, sheet_width }

const ink = "#241c1a"

// `scale` is how many of the canvas's pixels there are across each of the sheet's.
pub fn inked(shapes: [Shape], scale: F64) -> OffscreenCanvas {
  pen = new_sheet(F64(sheet_width) * scale, F64(sheet_height) * scale)
  pen.scale(scale, scale)
  pen.line_cap = :round
  pen.line_join = :round
  pen.line_width = 3.4
  pen.stroke_style = ink
  for index, shape in shapes {
    path = Path2D(shape.path)
    pen.fill_style = if shape.is_solid { ink } else { "white" }
    if shape.is_solid or shape.color is not none { pen.fill(path) }
    pen.set_line_dash(dashes(shape.gap, index))
    outline(pen, path)
  }

  pen.canvas
}

// Going over a line twice, a little apart, makes it thick and thin as a nib would.
fn outline(pen: OffscreenCanvasRenderingContext2D, path: Path2D) {
  pen.stroke(path)
  pen.translate(1.2, 1.0)
  pen.stroke(path)
  pen.translate(-1.2, -1.0)
}

// The lengths of line and gap in turn. They differ from shape to shape, so as not to look dashed.
fn dashes(gap: Int, index: Int) -> List<Int> {
  if gap == 0 { return [] }
  [90 + index * 37 % 70, gap, 230 + index * 53 % 130, gap * 3 / 4, 170 + index * 29 % 90, gap]
}

// The same shapes with no lines, each in its suggested color.
pub fn colored(shapes: [Shape]) -> OffscreenCanvas {
  pen = new_sheet(F64(sheet_width), F64(sheet_height))
  for shape in shapes {
    pen.fill_style = to_css(shape.color else continue)
    pen.fill(Path2D(shape.path))
  }

  pen.canvas
}
