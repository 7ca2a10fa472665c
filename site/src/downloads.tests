import test_tabs { BrowserTab, TestColor, becomes_true, css }
import ./steps { drop_picture, on_screen, open_page, release_dog, scribble, settle, sky, sun }

with test_tabs

const nose = (470.0, 545.0)
const biscuit = TestColor { r: 0xe8, g: 0xa9, b: 0x5b, a: 255 }

// Saves a picture, and opens it as a sketch, which is how a test gets to see its pixels.
fn save_and_open(tab: BrowserTab, item: Str, name: Str) {
  tab.click("Save")
  tab.click(item)
  expect becomes_true(10s, () => tab.downloads().size == 1)
  png = tab.downloads()[0]
  expect png.name == "{name}.png"
  expect png.body.be32(16) == 2400 and png.body.be32(20) == 1800
  drop_picture(tab, name, "png", png.body)
}

fn pixel_at(tab: BrowserTab, at: (F64, F64)) -> TestColor {
  (x, y) = on_screen(tab, at)
  tab.color_at(css("#lines"), x, y)
}

test "the color layer has no lines, runs on under them, and is clear where it's blank" {
  set_time_limit(2m)
  tab = open_page()
  scribble(tab, [sun])
  scribble(tab, [(435.0, 570.0), (505.0, 570.0)])
  save_and_open(tab, "Just the color layer", "Garden flats")
  expect pixel_at(tab, sun) == biscuit and pixel_at(tab, nose) == biscuit
  expect pixel_at(tab, sky).a == 0

  // On a screen this fine the picture isn't shrunk, and each pixel at the sun's edge can be read.
  tab.resize(1400, 900, pixel_ratio: 3.0)
  settle(tab)
  expect tab.attribute(css("#lines"), "width") == "2400"
  edge = List.filled_by(24, i => pixel_at(tab, (1100.25 + F64(i) / 2.0, 150.0)).a)
  expect Set.of(edge) == Set.of([0, 255])
}

test "the whole picture has the lines over the color, on white" {
  set_time_limit(2m)
  tab = open_page()
  scribble(tab, [sun])
  save_and_open(tab, "The whole picture", "Garden colored")
  expect pixel_at(tab, sun) == biscuit
  expect pixel_at(tab, nose) == TestColor { r: 0x24, g: 0x1c, b: 0x1a, a: 255 }
  expect pixel_at(tab, sky) == TestColor { r: 255, g: 255, b: 255, a: 255 }
}

test "a saved picture has a scribble that was still waiting for the rooms" {
  set_time_limit(2m)
  tab = open_page()
  tab.type("Stick length", "40")
  release_dog(tab, [sun])
  save_and_open(tab, "The whole picture", "Garden colored")
  expect pixel_at(tab, sun) == biscuit
}
