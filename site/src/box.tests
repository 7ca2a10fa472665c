// A box on a picture that's 1000 by 1000, and the steps for working on any picture of that size.
// Positions are in its pixels.
import test_tabs { BrowserTab, css }
import ./rules/color { Color }
import ./sheets { Block, Sheet, outline }
import ./steps { flats_at, scribble }

pub const red = "ff0000"
pub const green = "00ff00"
pub const blue = "0000ff"

pub const pencil = 0x5aa0e0
pub const switch = "Ignore blue pencil"

pub fn square_sheet(blocks: [Block]) -> Sheet { Sheet { width: 1000, height: 1000, blocks } }

pub fn box() -> List<Block> { outline(200, 200, 800, 800, 4) }

// The marks are drawn on top of the box.
pub fn open_box(marks: [Block]) -> BrowserTab { square_sheet(box() + marks).open() }

// A cross inside the box.
pub fn guides(color: Color = pencil) -> List<Block> {
  [
    Block { left: 498, top: 204, right: 501, bottom: 796, color },
    Block { left: 204, top: 498, right: 796, bottom: 501, color },
  ]
}

pub fn places(points: [(Int, Int)]) -> List<(F64, F64)> {
  points.map(((x, y)) => square_sheet([]).place(x, y))
}

pub fn fill(tab: BrowserTab, color: Str, x: Int, y: Int) {
  tab.type("Any color", "#{color}")
  scribble(tab, places([(x, y)]))
}

pub fn use_tool(tab: BrowserTab, tool: Str, points: [(Int, Int)]) {
  tab.click(tool)
  scribble(tab, places(points))
}

pub fn colors(tab: BrowserTab, points: [(Int, Int)]) -> List<Text> { flats_at(tab, places(points)) }

pub fn rooms(tab: BrowserTab) -> Int {
  tab.attribute(css("progress"), "max")?.to_int() else panic("the rooms are counted")
}
