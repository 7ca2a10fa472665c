// Saves the work as a PNG, at the drawing's own size.
import browser
import widgets/toasts
import ./artwork { Artwork }
import ./canvases { Pen, new_pen, new_sheet }
import ./rules/layer { to_bytes }
import ./studio

pub type Content = whole_picture | colors_only

pub action save(content: Content) {
  skip if running

  await until studio.is_ready
  drawing = studio.drawing else return
  flats = studio.flats else return
  (pen, name) = match content {
    :whole_picture => (whole_picture(drawing, flats), "{drawing.title} colored.png")
    :colors_only => (colors_only(drawing, flats), "{drawing.title} flats.png")
  }

  png = await pen.canvas.convert_to_blob() catch _ {
    return toasts.show("This browser couldn't make a picture that large.", kind: :error)
  }

  Files.download(File([png], name, type: "image/png"))
}

fn colors_only(drawing: Artwork, flats: [i32]) -> Pen {
  grid = new_pen(F64(drawing.width), F64(drawing.height))
  grid.put_image_data(
    ImageData(Uint8ClampedArray(to_bytes(flats)), drawing.width, drawing.height),
    0,
    0,
  )
  (width, height) = (F64(drawing.lines.width), F64(drawing.lines.height))
  pen = new_pen(width, height)

  // Smoothing would mix the colors along their borders.
  pen.image_smoothing_enabled = false
  pen.draw_image(grid.canvas, 0, 0, width, height)
  pen
}

fn whole_picture(drawing: Artwork, flats: [i32]) -> Pen {
  pen = new_sheet(F64(drawing.lines.width), F64(drawing.lines.height))
  pen.draw_image(colors_only(drawing, flats).canvas, 0, 0)
  pen.global_composite_operation = :multiply
  pen.draw_image(drawing.lines, 0, 0)
  pen
}
