// Tells the lines of a picture from its paper.

// A pixel is ink if it's darker than this many hundredths of the paper's brightness.
const ink_percent = 72

// `bytes` has red, green, blue and opacity for each pixel of a picture that's nowhere clear.
pub fn grey_at(bytes: [u8], spot: Int) -> u8 {
  u8((3 * Int(bytes[spot * 4]) + 6 * Int(bytes[spot * 4 + 1]) + bytes[spot * 4 + 2]) / 10)
}

// Any grey below this is ink, on a page that has so many pixels of each grey.
pub fn ink_limit(counts: [Int; 256]) -> Int {
  // Even on a page that's all black, black isn't paper.
  max(paper_brightness(counts) * ink_percent / 100, 40)
}

// A scan's paper is seldom white, so it's taken to be as bright as the brightest tenth of the page.
fn paper_brightness(counts: [Int; 256]) -> Int {
  total = counts.sum()
  var brighter = 0
  for grey in reverse 0..256 {
    brighter += counts[grey]
    if brighter * 10 >= total { return grey }
  }

  0
}
