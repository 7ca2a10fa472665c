import browser
import ./canvases { shrunk }
import ./gallery/catalog { Sample, shapes_of }
import ./gallery/inking { colored, inked }
import ./gallery/shapes { sheet_height, sheet_width }
import ./line_art { LineArt }
import ./rules/scaling { longest_picture }
import ./rules/scan { Scan, Scanner }
import ./rules/sketch { Side, longest_side }

// A picture is scaled to a grid with this many pixels. With more the dog would be slow to start,
// and with fewer it would be huge.
const fewest_spots = 1_000_000
const most_spots = 2_000_000

// A picture is read in squares of this side, since it may be too large for one canvas.
const tile_side = 1024

// A drawing to color. `lines` is the picture itself. The dog works on a grid of `width` by
// `height`, which may be coarser.
pub data Artwork {
  key: Text,
  title: Text,
  lines: LineArt,
  scan: Frozen<Scan>,
  scan_without_pencil: Frozen<Scan>,
  width: Side,
  height: Side,
  // A picture of the colors that the dogs choose when they're left to finish.
  suggestions: OffscreenCanvas? = none,
}

pub fn Artwork.scan_for(self, ignores_pencil: Bool) -> Frozen<Scan> {
  if ignores_pencil { @scan_without_pencil } else { @scan }
}

pub fn from_sample(sample: Sample) -> Artwork {
  shapes = shapes_of(sample)
  bitmap = inked(shapes, 2.0).transfer_to_image_bitmap()
  (scan, scan_without_pencil) = scans_of(bitmap, sheet_width, sheet_height)
  Artwork {
    key: sample.name,
    title: sample.title,
    lines: LineArt(bitmap),
    scan,
    scan_without_pencil,
    width: sheet_width,
    height: sheet_height,
    suggestions: colored(shapes),
  }
}

// It's none if the browser can't read the file as a picture.
pub fn from_file(key: Str, file: File) -> Artwork? {
  bitmap = await window.create_image_bitmap(file) catch _ { return none }
  lines = LineArt(bitmap)
  (width, height) = grid_for(lines.width, lines.height)
  (scan, scan_without_pencil) = scans_of(bitmap, width, height)
  bitmap.close()
  Artwork {
    key,
    title: title_of(Files.name(file)),
    lines,
    scan,
    scan_without_pencil,
    width,
    height,
  }
}

// The scans with blue pencil and without. They're of the size that's saved, or of the grid's if
// that's larger.
fn scans_of(
  picture: ImageBitmap,
  grid_width: Int,
  grid_height: Int,
) -> (Frozen<Scan>, Frozen<Scan>) {
  (width, height) = shrunk(picture.width, picture.height, longest_picture)
  var scanner = Scanner(picture.width, picture.height, width, height)
  pen = OffscreenCanvas(tile_side, tile_side).get_context("2d", will_read_frequently: true)
    else panic("a new canvas has a 2D context")
  pen.fill_style = "white"
  for top in 0..picture.height by tile_side {
    for left in 0..picture.width by tile_side {
      (across, down) = (min(picture.width - left, tile_side), min(picture.height - top, tile_side))
      pen.fill_rect(0, 0, across, down)
      pen.draw_image(picture, -left, -top)
      scanner.read_tile(left, top, across, down, pen.get_image_data(0, 0, across, down).data.list())
    }
  }

  (with_pencil, without_pencil) = scanner.finish()
  (columns, rows) = (max(width, grid_width), max(height, grid_height))
  (
    Frozen.of(with_pencil.enlarged(columns, rows)),
    Frozen.of(without_pencil.enlarged(columns, rows)),
  )
}

pub fn title_of(file_name: Str) -> Text {
  (stem, _) = file_name.cut_last('.')
  if stem.is_blank() { "Sketch" } else { stem }
}

fn grid_for(width: Int, height: Int) -> (Int, Int) {
  spots = width * height
  scale = (F64(spots.clamp(fewest_spots, most_spots)) / F64(spots)).sqrt()
  shrunk(
    (F64(width) * scale).round().to_int_clamped(1, Int.max_value()),
    (F64(height) * scale).round().to_int_clamped(1, Int.max_value()),
    longest_side,
  )
}

expect grid_for(1200, 900) == (1200, 900)
expect grid_for(4000, 8000) == (1000, 2000)
expect grid_for(1, 1) == (1000, 1000)
expect grid_for(8000, 1) == (2000, 1)
expect title_of("page.3.png") == "page.3" and title_of(".png") == "Sketch"
