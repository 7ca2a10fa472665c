// Tells blue pencil from ink, as a blue filter would. The pencil is nearly as bright as paper in
// its blue part, and ink that's drawn over it darkens that as much as it would darken paper.
import ./ink { grey_of }

// The hues of blue pencil, in degrees. Cyan is 180, and pure blue is 240.
const greenest_hue = 190
const reddest_hue = 225

// How bright a pixel is while blue pencil is ignored.
pub fn filtered_grey(red: u8, green: u8, blue: u8) -> u8 {
  if is_blue(red, green, blue) { blue } else { grey_of(red, green, blue) }
}

// Where blue is the strongest part and red the weakest, the hue is 240 - 60 * rise / spread.
fn is_blue(red: u8, green: u8, blue: u8) -> Bool {
  (spread, rise) = (Int(blue) - red, Int(green) - red)
  spread > 0 and (240 - reddest_hue) * spread <= 60 * rise <= (240 - greenest_hue) * spread
}
