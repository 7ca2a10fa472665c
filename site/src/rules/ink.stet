// Tells the lines of a picture from its paper.

// A pixel is ink if it's darker than this many hundredths of the paper's brightness.
const ink_percent = 72

// This grey is paper on any page, and so is any lighter one.
pub const always_paper = 255 * ink_percent / 100

pub fn grey_of(red: u8, green: u8, blue: u8) -> u8 {
  u8((3 * Int(red) + 6 * Int(green) + blue) / 10)
}

// Any grey below this is ink, on a page that has so many pixels of each grey.
pub fn ink_limit(counts: [Int; 256]) -> Int {
  claim result <= always_paper

  // Even on a page that's all black, black isn't paper.
  max(paper_brightness(counts) * ink_percent / 100, 40)
}

// A scan's paper is seldom white, so it's taken to be as bright as the brightest tenth of the page.
fn paper_brightness(counts: [Int; 256]) -> Int {
  total = counts.sum()
  var brighter = 0
  for grey in reverse 0..256 {
    brighter += counts[grey]
    if brighter * 10 >= total { return grey }
  }

  0
}
