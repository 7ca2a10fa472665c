import browser
import ./gallery/catalog { Sample, shapes_of }
import ./gallery/inking { colored, inked }
import ./gallery/shapes { sheet_height, sheet_width }
import ./rules/sketch { Side }

// A drawing to color. `lines` is the picture itself, which is only ever read. The dog works on a
// grid of `width` by `height`, which may be coarser.
pub data Artwork {
  key: Text,
  title: Text,
  lines: OffscreenCanvas,
  width: Side,
  height: Side,
  // A picture of the colors that the dogs choose when they're left to finish.
  suggestions: OffscreenCanvas? = none,
}

pub fn from_sample(sample: Sample) -> Artwork {
  shapes = shapes_of(sample)
  Artwork {
    key: sample.name,
    title: sample.title,
    lines: inked(shapes, 2.0),
    width: sheet_width,
    height: sheet_height,
    suggestions: colored(shapes),
  }
}
