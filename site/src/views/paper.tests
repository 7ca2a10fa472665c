import test_tabs { BrowserTab, css }
import ../steps {
  click_and_settle, cloud, flats_at, on_screen, open_page, roof, settle, sky, start_scribble, sun,
}

with test_tabs

test "a pinch zooms and colors nothing, and a scribble then lands on what's under it" {
  set_time_limit(2m)
  tab = open_page()
  (x, y) = on_screen(tab, sun)
  tab.finger_down(css("#paper"), x - 20.0, y)
  tab.finger_down(css("#paper"), x + 20.0, y, finger: 2)
  tab.finger_move(css("#paper"), x - 70.0, y)
  tab.finger_move(css("#paper"), x + 70.0, y, finger: 2)
  tab.finger_up()
  tab.finger_up(finger: 2)
  settle(tab)
  expect tab.is_disabled("Undo") and tab.texts(css("#zoom")) != ["100%"]

  sheet = tab.bounding_box(css(".sheet"))
  frame = tab.bounding_box(css("#paper"))
  expect (sheet.x + sheet.width * sun.0 / 1200.0 - (frame.x + x)).abs() < 10.0
  expect (sheet.y + sheet.height * sun.1 / 900.0 - (frame.y + y)).abs() < 10.0

  // The sun is still between the fingers. It's now over three times as wide, and covers what was
  // sky.
  steps.scribble(tab, [(880.0, 150.0)])
  tab.click("Zoom out")
  click_and_settle(tab, "Zoom out")
  expect tab.texts(css("#zoom")) == ["100%"]
  expect flats_at(tab, [sun, sky]) == ["e8a95b", "blank"]
}

test "the arrow keys and Enter color a room" {
  set_time_limit(2m)
  tab = open_page()
  tab.focus(css("#paper"))
  for _ in 0..5 { tab.press("shift+up") }
  tab.press("right")
  expect tab.attribute(css(".ring"), "cx") == "610" and tab.attribute(css(".ring"), "cy") == "150"
  tab.press("enter")
  settle(tab)
  expect flats_at(tab, [cloud, sky]) == ["e8a95b", "blank"]
}

test "zoomed in, the arrow keys can aim at a room that's only three pixels wide" {
  set_time_limit(2m)
  tab = open_page()
  while tab.is_enabled("Zoom in") { tab.click("Zoom in") }
  tab.focus(css("#paper"))
  tab.press("right")
  tab.press("down")
  expect tab.attribute(css(".ring"), "cx") == "601.25"
  expect tab.attribute(css(".ring"), "cy") == "451.25"
}

test "an arrow key moves as far across the screen at any zoom" {
  set_time_limit(2m)
  tab = open_page()
  tab.focus(css("#paper"))
  tab.press("left")
  for scale in [1.0, 2.0, 4.0, 8.0] {
    for (key, stride) in [("right", 10.0), ("shift+right", 60.0)] {
      before = ring_x(tab)
      tab.press_in(css("#paper"), key)
      expect (ring_x(tab) - before) * scale == stride
    }

    if scale < 8.0 { tab.click("Zoom in") }
  }
}

fn ring_x(tab: BrowserTab) -> F64 {
  tab.attribute(css(".ring"), "cx")?.to_float() else panic("the ring is showing")
}

test "Escape drops a scribble, and one that runs off the page still counts" {
  set_time_limit(2m)
  tab = open_page()
  start_scribble(tab, [roof])
  tab.press("escape")
  tab.pointer_up()
  steps.scribble(tab, [sky, (760.0, -40.0)])
  expect flats_at(tab, [roof, sky]) == ["blank", "e8a95b"]
}
