// A picture's own pixels. Its canvas is private and has no pen, so it can be copied but not
// changed.
import browser
import ./canvases { Pen, bytes_of, new_pen, show, shrunk }
import ./rules/scaling { longest_picture }

pub type LineArt { pub readonly width: Int, pub readonly height: Int, canvas: OffscreenCanvas }

pub fn LineArt.new(picture: ImageBitmap) -> LineArt {
  (width, height) = shrunk(picture.width, picture.height, longest_picture)
  pen = new_pen(F64(width), F64(height))
  pen.image_smoothing_quality = :high
  pen.draw_image(picture, 0, 0, width, height)
  LineArt { width, height, canvas: pen.canvas }
}

pub fn LineArt.bytes_at(self, width: Int, height: Int) -> List<u8> {
  bytes_of(@canvas, width, height)
}

pub fn LineArt.show_on(self, screen: HTMLCanvasElement, longest: Int) {
  show(screen, @canvas, longest)
}

pub fn LineArt.draw_with(self, pen: Pen) { pen.draw_image(@canvas, 0, 0) }
