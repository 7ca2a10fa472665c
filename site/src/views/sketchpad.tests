import test_tabs { BrowserTab, becomes_true, css }
import ../steps { flats_at, on_screen, open_page, scribble, settle }

with test_tabs

fn open_pad(tab: BrowserTab) {
  tab.click("Sketches")
  tab.click("Draw your own")
}

fn draw(tab: BrowserTab, points: [(F64, F64)]) {
  tab.point_at(css("#pad"), points[0].0, points[0].1)
  tab.pointer_down()
  for (x, y) in points[1..] { tab.point_at(css("#pad"), x, y) }
  tab.pointer_up()
}

test "a box that's drawn with a gap holds its color, and a dot stays a dot" {
  set_time_limit(2m)
  tab = open_page()
  open_pad(tab)
  expect tab.is_disabled("Color it in")
  draw(tab, [(330.0, 200.0), (700.0, 200.0), (700.0, 600.0), (300.0, 600.0), (300.0, 200.0)])
  draw(tab, [(900.0, 300.0)])
  draw(tab, [(500.0, 100.0), (500.0, 800.0)])
  tab.click("Undo a line")
  tab.click("Color it in")
  expect becomes_true(10s, () => tab.name_of(css("#lines")) == "My sketch")
  settle(tab)
  (dot_x, dot_y) = on_screen(tab, (900.5, 300.5))
  expect tab.color_at(css("#lines"), dot_x, dot_y).r < 128
  scribble(tab, [(400.0, 400.0)])
  expect flats_at(tab, [(690.0, 590.0), (710.0, 590.0), (315.0, 190.0)])
    == ["e8a95b", "blank", "blank"]
  open_pad(tab)
  expect tab.name_of(css("#pad")) == "A sketch of 0 lines"
}

test "closing the pad by mistake loses nothing" {
  set_time_limit(2m)
  tab = open_page()
  open_pad(tab)
  draw(tab, [(100.0, 100.0), (500.0, 500.0)])
  tab.press("escape")
  open_pad(tab)
  expect tab.name_of(css("#pad")) == "A sketch of 1 line"
}

test "the lines on the pad are still there after a reload" {
  set_time_limit(2m)
  tab = open_page()
  open_pad(tab)
  draw(tab, [(100.0, 100.0), (500.0, 500.0)])
  draw(tab, [(200.0, 100.0), (600.0, 500.0)])
  tab.reload()
  settle(tab)
  open_pad(tab)
  expect tab.name_of(css("#pad")) == "A sketch of 2 lines"
}

test "the pad can still be drawn on when the browser has no room to keep its lines" {
  set_time_limit(2m)
  tab = open_page()
  tab.set_storage_full(true)
  open_pad(tab)
  draw(tab, [(100.0, 100.0), (500.0, 500.0)])
  draw(tab, [(200.0, 100.0), (600.0, 500.0)])
  expect tab.name_of(css("#pad")) == "A sketch of 2 lines"
}

test "a finger that brushes the pad doesn't take away the line that's being drawn" {
  set_time_limit(2m)
  tab = open_page()
  open_pad(tab)
  tab.finger_down(css("#pad"), 100.0, 100.0)
  tab.finger_move(css("#pad"), 300.0, 100.0)
  line = tab.attribute(css("#pad path:last-child"), "d")
  tab.finger_down(css("#pad"), 500.0, 400.0, finger: 2)
  tab.finger_up(finger: 2)
  tab.finger_up()
  expect tab.attribute(css("#pad path:first-child"), "d") == line
}
