import ./color { Color }
import ./scan { Scan, Scanner }

const white = 0xffffff
const pencils: List<Color> = [0xa4dded, 0x7fb8e6, 0x5aa0e0, 0x4a90d9]

fn parts(color: Color) -> [u8; 3] { [u8(color >> 16), u8.wrap(color >> 8), u8.wrap(color)] }

fn row_of(colors: [Color]) -> List<u8> { colors.flat_map(color => concat([parts(color), [255]])) }

// `share` is in hundredths.
fn laid_on(under: Color, over: Color, share: Int) -> Color {
  (below, above) = (parts(under), parts(over))
  mixed = [0, 1, 2].map(i => (Int(below[i]) * (100 - share) + Int(above[i]) * share + 50) / 100)
  mixed[0] << 16 | mixed[1] << 8 | mixed[2]
}

// Whether a mark is ink with the switch off, and with it on.
fn is_ink(mark: Color, paper: Color = white) -> (Bool, Bool) {
  bytes = row_of([mark, paper])
  (Scan(bytes, 2, 1).is_ink(0), Scan(bytes, 2, 1, ignores_pencil: true).is_ink(0))
}

expect pencils.map(it => is_ink(it))
  == [(false, false), (true, false), (true, false), (true, false)]

test "pencil is paper however lightly it's laid on, on white, grey or cream" {
  (pencil, paper) = (pencils[each(0..4)], each(white, 0xc8c8c8, 0xfff5dc))
  for share in 0..=100 {
    expect (share, is_ink(laid_on(paper, pencil, share), paper: paper).1) == (share, false)
  }
}

// A JPEG keeps a pixel's brightness, and mixes its color with that of the paper beside it.
fn dulled(color: Color, share: Int) -> Color {
  [red, green, blue] = parts(color)
  laid_on(Int(grey_of(red, green, blue)) * 0x010101, color, share)
}

test "pencil is paper though a JPEG has taken nearly half of its color" {
  pencil = pencils[each(0..4)]
  for share in 55..=100 {
    expect (share, is_ink(dulled(pencil, share)).1) == (share, false)
  }
}

test "a stroke that's ink on white paper is ink on top of the pencil" {
  (pencil, pen) = (pencils[each(0..4)], each(0x000000, 0x808080, 0xd9534f))
  for share in 0..=100 {
    if is_ink(laid_on(white, pen, share)).0 {
      expect (share, is_ink(laid_on(pencil, pen, share)).1) == (share, true)
    }
  }
}

// Any fainter, and the mix may be a middle blue itself.
expect pencils.all(pencil => is_ink(laid_on(pencil, 0x1a237e, 50)).1)

test "other colors and dark blues are ink either way" {
  mark = each(0xd9534f, 0x808080, 0x3f9e5a, 0x8a2be2, 0x20c0c0, 0x000080, 0x4682b4, 0x0000ff)
  expect is_ink(mark) == (true, true)
}

// README.md's rule, for white paper.
fn is_pencil(color: Color) -> Bool {
  (red, green, blue) = (F64(color >> 16), F64(color >> 8 & 255), F64(color & 255))
  if blue < max(red, green) or blue == min(red, green) { return false }
  hue = 240.0 + 60.0 * (red - green) / (blue - min(red, green))
  allowance = if hue <= 215.0 and 5.0 * red >= 2.0 * blue { (blue - red) / 8.0 } else { 0.0 }
  190.0 <= hue <= 225.0 and blue + allowance >= 183.0
}

test "the switch takes away just the ink that the rule calls pencil" (red: u8, blue: u8) {
  for green in 0..256 {
    mark = Int(red) << 16 | green << 8 | blue
    is_dark = 3 * Int(red) + 6 * green + blue < 1830
    expect (mark, is_ink(mark)) == (mark, (is_dark, is_dark and not is_pencil(mark)))
  }
}

test "pencil beside a pale line doesn't hide it when the picture is shrunk" {
  var scanner = Scanner(6, 1, 3, 1)
  scanner.read_tile(0, 0, 6, 1, row_of([0x4a90d9, 0xb0b0b0, 0x4a90d9, white, white, white]))
  (with_pencil, without_pencil) = scanner.finish()
  expect with_pencil.rows() == [[true, true, false]]
  expect without_pencil.rows() == [[true, false, false]]
}
