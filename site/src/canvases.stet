import browser

pub type Pen = OffscreenCanvasRenderingContext2D

// A pen on a new, clear canvas that isn't part of the page.
pub fn new_pen(width: F64, height: F64) -> Pen {
  OffscreenCanvas(width, height).get_context("2d") else panic("a new canvas has a 2D context")
}

// The same on white paper.
pub fn new_sheet(width: F64, height: F64) -> Pen {
  pen = new_pen(width, height)
  pen.fill_style = "white"
  pen.fill_rect(0, 0, width, height)
  pen
}

// Red, green, blue and opacity for each pixel of a picture, once it's scaled onto white paper.
pub fn bytes_of(picture: OffscreenCanvas, width: Int, height: Int) -> List<u8> {
  pen = new_sheet(F64(width), F64(height))
  pen.image_smoothing_quality = :high
  pen.draw_image(picture, 0, 0, width, height)
  pen.get_image_data(0, 0, width, height).data.list()
}

pub fn pen_of(canvas: HTMLCanvasElement, is_read_back: Bool = false) -> CanvasRenderingContext2D {
  canvas.get_context("2d", will_read_frequently: is_read_back)
    else panic("the page's canvases are all 2D")
}

// Makes a canvas of the page a copy of the picture, shrunk if it has a side over `longest`.
pub fn show(canvas: HTMLCanvasElement, picture: OffscreenCanvas, longest: Int) {
  (width, height) = shrunk(picture.width, picture.height, longest)
  canvas.width = width
  canvas.height = height
  pen = pen_of(canvas)
  pen.image_smoothing_quality = :high
  pen.draw_image(picture, 0, 0, width, height)
}

// A size of the same shape that has no side longer than `longest`.
pub fn shrunk(width: Int, height: Int, longest: Int) -> (Int, Int) {
  side = max(max(width, height), longest)
  (max(width * longest / side, 1), max(height * longest / side, 1))
}
