import browser
import ./gallery/inking { inked }
import ./gallery/shapes { Shape, sheet_height, sheet_width }
import ./rules/sketch { Side }

// A drawing to color. `lines` is the picture itself, which is only ever read. The dog works on a
// grid of `width` by `height`, which may be coarser.
pub data Artwork { key: Text, title: Text, lines: OffscreenCanvas, width: Side, height: Side }

pub fn from_shapes(key: Str, title: Str, shapes: [Shape]) -> Artwork {
  Artwork { key, title, lines: inked(shapes, 2.0), width: sheet_width, height: sheet_height }
}
