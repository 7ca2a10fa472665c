import browser
import ./canvases { new_pen, shrunk }
import ./gallery/catalog { Sample, shapes_of }
import ./gallery/inking { colored, inked }
import ./gallery/shapes { sheet_height, sheet_width }
import ./rules/sketch { Side, longest_side }

// Browsers refuse a canvas that's much larger than this across.
const longest_picture = 8192

// A picture is scaled to a grid with this many pixels. With more the dog would be slow to start,
// and with fewer it would be huge.
const fewest_spots = 1_000_000
const most_spots = 2_000_000

// A drawing to color. `lines` is the picture itself, which is only ever read. The dog works on a
// grid of `width` by `height`, which may be coarser.
pub data Artwork {
  key: Text,
  title: Text,
  lines: OffscreenCanvas,
  width: Side,
  height: Side,
  // A picture of the colors that the dogs choose when they're left to finish.
  suggestions: OffscreenCanvas? = none,
}

pub fn from_sample(sample: Sample) -> Artwork {
  shapes = shapes_of(sample)
  Artwork {
    key: sample.name,
    title: sample.title,
    lines: inked(shapes, 2.0),
    width: sheet_width,
    height: sheet_height,
    suggestions: colored(shapes),
  }
}

// It's none if the browser can't read the file as a picture.
pub fn from_file(key: Str, file: File) -> Artwork? {
  bitmap = await window.create_image_bitmap(file) catch _ { return none }
  (full_width, full_height) = shrunk(bitmap.width, bitmap.height, longest_picture)
  pen = new_pen(F64(full_width), F64(full_height))
  pen.draw_image(bitmap, 0, 0, full_width, full_height)
  bitmap.close()
  (width, height) = grid_for(full_width, full_height)
  Artwork { key, title: title_of(Files.name(file)), lines: pen.canvas, width, height }
}

pub fn title_of(file_name: Str) -> Text {
  (stem, _) = file_name.cut_last('.')
  if stem.is_blank() { "Sketch" } else { stem }
}

fn grid_for(width: Int, height: Int) -> (Int, Int) {
  spots = width * height
  scale = (F64(spots.clamp(fewest_spots, most_spots)) / F64(spots)).sqrt()
  shrunk(
    (F64(width) * scale).round().to_int_clamped(1, Int.max_value()),
    (F64(height) * scale).round().to_int_clamped(1, Int.max_value()),
    longest_side,
  )
}

expect grid_for(1200, 900) == (1200, 900)
expect grid_for(4000, 8000) == (1000, 2000)
expect grid_for(1, 1) == (1000, 1000)
expect grid_for(8000, 1) == (2000, 1)
expect title_of("page.3.png") == "page.3" and title_of(".png") == "Sketch"
