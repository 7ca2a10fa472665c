// Tells the lines of a picture from its paper.

// A pixel is ink if it's darker than this many hundredths of the paper's brightness.
const ink_percent = 72

// `bytes` has red, green, blue and opacity for each pixel of a picture that's nowhere clear.
pub fn find_ink(bytes: [u8], width: Size, height: Size) -> List<List<Bool>> {
  greys = List.filled_by(width * height, spot => grey_at(bytes, spot))

  // Even on a page that's all black, black isn't paper.
  limit = max(paper_brightness(greys) * ink_percent / 100, 40)
  List.filled_by(height, y => List.filled_by(width, x => greys[y * width + x] < limit))
}

fn grey_at(bytes: [u8], spot: Int) -> u8 {
  u8((3 * Int(bytes[spot * 4]) + 6 * Int(bytes[spot * 4 + 1]) + bytes[spot * 4 + 2]) / 10)
}

// A scan's paper is seldom white, so it's taken to be as bright as the brightest tenth of the page.
fn paper_brightness(greys: [u8]) -> Int {
  var counts = [0; 256], brighter = 0
  for grey in greys { counts[grey] += 1 }
  for grey in reverse 0..256 {
    brighter += counts[grey]
    if brighter * 10 >= greys.size { return grey }
  }

  0
}
