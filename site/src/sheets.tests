// Pictures for the page tests to open. Positions are in the picture's own pixels.
import test_tabs { BrowserTab }
import ./rules/color { Color }
import ./steps { drop_picture, open_page }

// Each of its four edges is part of it.
pub data Block {
  left: Int,
  top: Int,
  right: Int,
  bottom: Int,
  is_ink: Bool = true,
  color: Color = 0,
}

// A white page, on which the blocks are inked or erased in turn.
pub data Sheet { width: Int, height: Int, blocks: List<Block> }

pub fn outline(left: Int, top: Int, right: Int, bottom: Int, thickness: Int) -> List<Block> {
  [
    Block { left, top, right, bottom: top + thickness - 1 },
    Block { left, top: bottom - thickness + 1, right, bottom },
    Block { left, top, right: left + thickness - 1, bottom },
    Block { left: right - thickness + 1, top, right, bottom },
  ]
}

// It has a bit for each pixel, or four if there's any color, and starts from the bottom row.
fn Sheet.to_bmp(self) -> List<u8> {
  var palette: List<Color> = [0xffffff, 0]
  for block in @blocks {
    if not palette.has(block.color) { palette.push(block.color) }
  }

  depth = if palette.size > 2 { 4 } else { 1 }
  (start, stride) = (54 + 4 * palette.size, (@width * depth).ceil_div(32) * 4)
  var bmp = concat(["BM"])
  for field in [start + stride * @height, 0, start, 40, @width, @height, depth << 16 | 1] {
    bmp.put_le32(u32(field))
  }

  for field in [0, 0, 0, 0, palette.size, 0] { bmp.put_le32(u32(field)) }
  for color in palette { bmp.put_le32(u32(color)) }
  bmp.grow_by(stride * @height, 0)
  for block in @blocks {
    index = if block.is_ink { palette.find(block.color) else panic("it was added") } else { 0 }
    for y in block.top..=block.bottom {
      for x in block.left..=block.right {
        edit byte = bmp[start + (@height - 1 - y) * stride + x * depth / 8]
        shift = 8 - depth - x * depth % 8
        byte = (byte & ~u8(((1 << depth) - 1) << shift)) | u8(index << shift)
      }
    }
  }

  bmp
}

pub fn Sheet.open(self) -> BrowserTab {
  tab = open_page()
  drop_picture(tab, "scan", "bmp", @to_bmp())
  tab
}

// A small picture on grey paper, with a wall down its middle that has a small gap.
pub fn drop_scan(tab: BrowserTab) {
  blocks: List<Block> = [
    Block { left: 0, top: 0, right: 119, bottom: 89, color: 0xc8c8c8 },
    Block { left: 59, top: 0, right: 60, bottom: 43, color: 0x1e1e1e },
    Block { left: 59, top: 46, right: 60, bottom: 89, color: 0x1e1e1e },
  ]

  drop_picture(tab, "page 1", "bmp", Sheet { width: 120, height: 90, blocks }.to_bmp())
}

// The middle of a pixel, as the shared steps count positions.
pub fn Sheet.place(self, x: Int, y: Int) -> (F64, F64) {
  ((F64(x) + 0.5) / F64(@width) * 1200.0, (F64(y) + 0.5) / F64(@height) * 900.0)
}
