// Saves the work as a PNG, at the drawing's own size.
import browser
import widgets/toasts
import ./artwork { Artwork }
import ./canvases { Pen, new_pen, new_sheet }
import ./rules/layer { to_bytes }
import ./studio

const strip_height = 256

pub type Content = whole_picture | colors_only

pub fn save(content: Content) {
  await until studio.is_ready
  drawing = studio.drawing else return
  flats = studio.layer_at(drawing.lines.width, drawing.lines.height) else return
  (pen, name) = match content {
    :whole_picture => (whole_picture(drawing, flats), "{drawing.title} colored.png")
    :colors_only => (colors_only(drawing, flats), "{drawing.title} flats.png")
  }

  png = await pen.canvas.convert_to_blob() catch _ {
    return toasts.show("This browser couldn't make a picture that large.", kind: :error)
  }

  Files.download(File([png], name, type: "image/png"))
}

fn colors_only(drawing: Artwork, flats: [i32]) -> Pen {
  (width, height) = (drawing.lines.width, drawing.lines.height)
  pen = new_pen(F64(width), F64(height))

  // A strip at a time, since the bytes of a whole page would be copied twice over.
  for top in 0..height by strip_height {
    bottom = min(top + strip_height, height)
    bytes = to_bytes(flats[top * width..bottom * width])
    pen.put_image_data(ImageData(Uint8ClampedArray(bytes), width, bottom - top), 0, top)
  }

  pen
}

fn whole_picture(drawing: Artwork, flats: [i32]) -> Pen {
  pen = new_sheet(F64(drawing.lines.width), F64(drawing.lines.height))
  pen.draw_image(colors_only(drawing, flats).canvas, 0, 0)
  pen.global_composite_operation = :multiply
  drawing.lines.draw_with(pen)
  pen
}
