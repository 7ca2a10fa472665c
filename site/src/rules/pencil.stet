// Tells blue pencil from ink, as a blue filter would. The pencil is nearly as bright as paper in
// its blue part, and ink that's drawn over it darkens that as much as it would darken paper.
import ./ink { always_paper, grey_of }

// The hues of blue pencil, in degrees. Cyan is 180, and pure blue is 240.
const greenest_hue = 190
const reddest_hue = 225

// A blue that's any redder than this gets no allowance for being dull, since navy on pencil is one.
const reddest_dull_hue = 215

// How bright a pixel is while blue pencil is ignored.
pub fn filtered_grey(red: u8, green: u8, blue: u8) -> u8 {
  // The switch makes nothing darker, and leaves every color but blue as it was.
  claim result >= grey_of(red, green, blue)
  claim red < green < blue or result == grey_of(red, green, blue)

  // The harm: a pixel that's dark in every part is ink, whatever pencil it was drawn over. A dull
  // blue's red is at least 2/5 of its blue, so an eighth of the difference adds at most 3/40.
  claim 40 * result <= 43 * max(red, max(green, blue))

  if not is_blue(red, green, blue, reddest_hue) { return grey_of(red, green, blue) }

  // A JPEG dulls the pencil along a stroke's edges, which takes from its blue and adds to its red.
  is_dull = 5 * Int(red) >= 2 * Int(blue) and is_blue(red, green, blue, reddest_dull_hue)
  if is_dull { u8(min(Int(blue) + (blue - red) / 8, 255)) } else { blue }
}

// Where blue is the strongest part and red the weakest, the hue is 240 - 60 * rise / spread.
fn is_blue(red: u8, green: u8, blue: u8, reddest: Int) -> Bool {
  (spread, rise) = (Int(blue) - red, Int(green) - red)
  spread > 0 and (240 - reddest) * spread <= 60 * rise <= (240 - greenest_hue) * spread
}

// One part of a color that's laid on white. `share` is in 255ths.
spec fn on_white(level: Int, share: Int) -> Int {
  (level * share + 255 * (255 - share) + 127) / 255
}

// The harm: no soft edge of a stroke in these pencils is left as ink.
pub proof fn pencil_is_paper(red: u8, green: u8, blue: u8, share: u8) {
  spec laid = (Int(red), Int(green), Int(blue))

  require laid == (on_white(0xa4, share), on_white(0xdd, share), on_white(0xed, share))
    or laid == (on_white(0x7f, share), on_white(0xb8, share), on_white(0xe6, share))
    or laid == (on_white(0x5a, share), on_white(0xa0, share), on_white(0xe0, share))
    or laid == (on_white(0x4a, share), on_white(0x90, share), on_white(0xd9, share))

  claim filtered_grey(red, green, blue) >= always_paper
}
