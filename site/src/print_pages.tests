// Pages of the sizes that comics are inked at. Positions are in the picture's own pixels.
import test_tabs { BrowserTab, css, wait }
import ./sheets { Block, Sheet, outline }
import ./steps { click_and_settle, flat_at, flats_at, release_dog, scribble, settle, slide_stick }

with test_tabs

const biscuit = "e8a95b"
const cobalt = "4a7fe0"
const tomato = "e5484d"
const green = "00ff00"

fn boxed(width: Int, height: Int, thickness: Int) -> Sheet {
  Sheet { width, height, blocks: outline(500, 500, 1500, 1500, thickness) }
}

test "a closed box holds its color at any stick, however fine its line is" {
  set_time_limit(5m)
  (sheet, x, y) = each(
    (boxed(4961, 7016, 2), 3000, 5000),
    (boxed(2480, 3508, 1), 2000, 3000),
    (boxed(6600, 10200, 2), 3000, 5000),
  )

  tab = sheet.open()
  scribble(tab, [sheet.place(1000, 1000)])
  for stick in [2, 36, 76] {
    slide_stick(tab, stick)
    expect tab.texts(css(".progress h2")) == ["1 of 2 rooms colored"]
    expect flat_at(tab, sheet.place(1000, 1000)) == biscuit
    expect flat_at(tab, sheet.place(x, y)) == "blank"
  }
}

test "a break in a fine line is a gap like any other" {
  set_time_limit(2m)
  var sheet = boxed(4961, 7016, 2)
  sheet.blocks.push(Block { left: 950, top: 500, right: 1049, bottom: 501, is_ink: false })
  tab = sheet.open()
  scribble(tab, [sheet.place(1000, 1000)])
  expect flat_at(tab, sheet.place(1000, 520)) == biscuit
  expect flat_at(tab, sheet.place(1000, 480)) == "blank"
  expect flat_at(tab, sheet.place(3000, 5000)) == "blank"
  slide_stick(tab, 16)
  expect tab.texts(css(".progress h2")) == ["All colored in. Good dog!"]
  expect flat_at(tab, sheet.place(3000, 5000)) == biscuit
}

test "specks of dust don't cut up the rooms" {
  set_time_limit(2m)
  var sheet = boxed(4961, 7016, 2)
  for y in 80..7016 by 80 {
    for x in 80..4961 by 80 {
      sheet.blocks.push(Block { left: x, top: y, right: x, bottom: y })
    }
  }

  tab = sheet.open()
  scribble(tab, [sheet.place(1000, 1000)])
  expect tab.texts(css(".progress h2")) == ["1 of 2 rooms colored"]
}

test "a kept coloring opens with each color where it was put, even right beside a fine line" {
  set_time_limit(2m)
  var sheet = boxed(4961, 7016, 2)
  sheet.blocks.extend(outline(2000, 500, 3000, 1500, 2))
  tab = sheet.open()

  // On the grid of 1189 by 1682, the first box's line runs through column 120, whose middle is
  // inside it. The other dab is in the middle of the second box.
  dabs =
    "[\{\"spot\":{240 * 1189 + 120},\"color\":255},\{\"spot\":{240 * 1189 + 600},\"color\":65280}]"
  key = tab.stored(:local, "last-opened") else panic("the scan is open")
  tab.store_file("colorings/{key}", "\{\"stick\":36,\"dabs\":{dabs}}".bytes)
  tab.reload()
  settle(tab)
  places = [sheet.place(1000, 1000), sheet.place(2500, 1000), sheet.place(3000, 5000)]
  expect flats_at(tab, places) == ["0000ff", "00ff00", "blank"]
}

test "a lock of hair with a break in its side is a room at every stick from 16 up" {
  set_time_limit(5m)
  var sheet = Sheet { width: 1000, height: 1000, blocks: outline(297, 497, 702, 522, 3) }
  sheet.blocks.push(Block { left: 500, top: 497, right: 513, bottom: 499, is_ink: false })
  (sky, left, right) = (sheet.place(100, 100), sheet.place(350, 510), sheet.place(650, 510))
  tab = sheet.open()
  tab.click("Cobalt")
  scribble(tab, [sky])
  for stick in 16..=76 by 2 {
    slide_stick(tab, stick)
    expect (stick, flats_at(tab, [sky, left, right])) == (stick, ["4a7fe0", "blank", "blank"])
  }

  slide_stick(tab, 36)
  tab.click("Tomato")
  scribble(tab, [left])
  expect flats_at(tab, [sky, left, right]) == ["4a7fe0", "e5484d", "e5484d"]
}

// A box whose right quarter is cross-hatched.
fn shaded_box() -> Sheet {
  var blocks = outline(300, 300, 699, 699, 3)
  for x in 600..=699 by 3 {
    blocks.push(Block { left: x, top: 300, right: x, bottom: 699 })
  }

  for y in 300..=699 by 3 {
    blocks.push(Block { left: 600, top: y, right: 699, bottom: y })
  }

  Sheet { width: 1000, height: 1000, blocks }
}

// Opens the shaded box, and colors the sky and the lit part of the box.
fn open_shaded_box() -> (Sheet, BrowserTab) {
  sheet = shaded_box()
  tab = sheet.open()
  tab.click("Cobalt")
  scribble(tab, [sheet.place(100, 100)])
  tab.click("Tomato")
  scribble(tab, [sheet.place(400, 500)])
  (sheet, tab)
}

// The colors of the sky, the lit part, and each side of the shadow.
fn Sheet.shading(self, tab: BrowserTab) -> List<Text> {
  flats_at(tab, [@place(100, 100), @place(400, 500), @place(610, 500), @place(691, 500)])
}

test "a cross-hatched shadow is one blank room at any stick" {
  set_time_limit(2m)
  (sheet, tab) = open_shaded_box()
  for stick in [2, 36, 76] {
    slide_stick(tab, stick)
    expect sheet.shading(tab) == [cobalt, tomato, "blank", "blank"]
    expect tab.texts(css(".progress h2")) == ["2 of 3 rooms colored"]
  }
}

test "a tap colors a shadow and nothing else, and a tap on a stroke wipes it" {
  set_time_limit(2m)
  (sheet, tab) = open_shaded_box()
  tab.type("Any color", "#{green}")
  scribble(tab, [sheet.place(670, 500)])
  expect sheet.shading(tab) == [cobalt, tomato, green, green]
  tab.reload()
  settle(tab)
  expect sheet.shading(tab) == [cobalt, tomato, green, green]
  tab.click("Wipe")
  scribble(tab, [sheet.place(651, 501)])
  expect sheet.shading(tab) == [cobalt, tomato, "blank", "blank"]
  expect tab.texts(css(".progress h2")) == ["2 of 3 rooms colored"]
}

test "one scribble colors a shape and its shadow, and one undo takes both back" {
  set_time_limit(2m)
  (sheet, tab) = open_shaded_box()
  tab.type("Any color", "#{green}")
  scribble(tab, [sheet.place(520, 500), sheet.place(680, 500)])
  expect sheet.shading(tab) == [cobalt, green, green, green]
  click_and_settle(tab, "Undo")
  expect sheet.shading(tab) == [cobalt, tomato, "blank", "blank"]
  expect tab.texts(css(".progress h2")) == ["2 of 3 rooms colored"]
}

test "a dog runs through a shadow, whose strokes don't stop its stick or show as gaps" {
  set_time_limit(2m)
  (sheet, tab) = open_shaded_box()
  tab.click("Show the gaps it can't get through")
  expect tab.attribute(css(".gaps"), "d") == ""
  tab.set_reduced_motion(false)
  tab.type("Any color", "#{green}")
  release_dog(tab, [sheet.place(650, 340)])
  wait(600ms)
  expect tab.count(css(".runner")) == 1 and tab.count(css(".ring.stuck")) == 0
  expect flats_at(tab, [sheet.place(650, 370), sheet.place(650, 690)]) == [green, "blank"]
  settle(tab)
  expect sheet.shading(tab) == [cobalt, tomato, green, green]
}

test "the pack gives a shadow one color" {
  set_time_limit(2m)
  (sheet, tab) = open_shaded_box()
  click_and_settle(tab, "Let the pack finish")
  shade = flat_at(tab, sheet.place(610, 500))
  expect not ["blank", cobalt, tomato].has(shade)
  expect sheet.shading(tab) == [cobalt, tomato, shade, shade]
}

test "a lone sliver, a lone speck and solid ink aren't rooms" {
  set_time_limit(2m)
  var blocks = outline(297, 497, 702, 504, 3) + outline(200, 200, 207, 207, 3)
  blocks.push(Block { left: 750, top: 750, right: 899, bottom: 899 })
  sheet = Sheet { width: 1000, height: 1000, blocks }
  tab = sheet.open()
  expect tab.texts(css(".progress h2")) == ["0 of 1 room colored"]
  tab.click("Cobalt")
  scribble(tab, [sheet.place(100, 100)])
  expect flats_at(tab, [sheet.place(350, 500), sheet.place(203, 203)]) == [cobalt, cobalt]
}
