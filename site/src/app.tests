import test_tabs { BrowserTab, TestColor, css }
import ./steps {
  cloud, flat_at, flats_at, lawn, leaves, on_screen, open_page, roof, scribble, settle, sky, sun,
}

with test_tabs

test "a scribble fills the sky, and doesn't leak through the gaps round it" {
  set_time_limit(2m)
  tab = open_page()
  tab.click("Cobalt")
  scribble(tab, [(700.0, 240.0), (800.0, 280.0)])
  expect flats_at(tab, [sky, (3.0, 3.0), (1196.0, 300.0)]) == ["4a7fe0", "4a7fe0", "4a7fe0"]
  expect flats_at(tab, [sun, cloud, leaves, roof, lawn]).all(flat => flat == "blank")
}

test "one stroke colors each room that it crosses, and a second recolors just its own" {
  set_time_limit(2m)
  tab = open_page()
  tab.click("Lilac")
  scribble(tab, [cloud, sun])
  tab.type("Any color", "#123456")
  expect tab.texts(css("#color-name")) == ["#123456"]
  scribble(tab, [sun])
  expect flats_at(tab, [cloud, sky, sun, roof]) == ["b08be8", "b08be8", "123456", "blank"]
}

// A row of the line layer that crosses the dog's face.
fn line_samples(tab: BrowserTab) -> List<TestColor> {
  List.filled_by(20, i => {
    (x, y) = on_screen(tab, (400.0 + F64(i) * 7.0, 545.0))
    tab.color_at(css("#lines"), x, y)
  })
}

test "coloring leaves the lines as they were" {
  set_time_limit(2m)
  tab = open_page()
  before = line_samples(tab)
  expect before.any(pixel => pixel.r < 60) and before.any(pixel => pixel.r == 255)
  scribble(tab, [(300.0, 572.0), (640.0, 572.0), (470.0, 460.0)])
  expect flat_at(tab, (432.0, 565.0)) == "e8a95b"
  expect line_samples(tab) == before
}

test "a touch that's interrupted colors nothing, and the next one works" {
  set_time_limit(2m)
  tab = open_page()
  (x, y) = on_screen(tab, sun)
  tab.finger_down(css("#paper"), x, y)
  expect tab.count(css(".scribble")) == 1
  tab.cancel_touch()
  settle(tab)
  expect flat_at(tab, sun) == "blank" and tab.count(css(".scribble")) == 0
  tab.finger_down(css("#paper"), x, y)
  tab.finger_up()
  settle(tab)
  expect flat_at(tab, sun) == "e8a95b"
}

test "the help lists the keys, and the page fits a phone" {
  set_time_limit(2m)
  tab = open_page()
  tab.click("How it works")
  expect tab.has_text(css("dl.shortcuts"), "Show or hide the gaps")
  tab.click("Close")
  tab.resize(360, 740)
  expect not tab.overflows_horizontally(css("html"))
  expect tab.bounding_box(css("#paper")).width > 320.0
}

test "a mixed color can be picked again for as long as it's in the picture" {
  set_time_limit(2m)
  tab = open_page()
  tab.type("Any color", "#123456")
  scribble(tab, [sun])
  tab.click("Lilac")
  scribble(tab, [cloud])
  expect tab.count(css(".mixed button")) == 1
  tab.click("#123456")
  scribble(tab, [roof])
  expect flat_at(tab, roof) == "123456"
  tab.click("Wipe all")
  expect tab.count(css(".mixed button")) == 0
}

test "the page stands up to being used at random" {
  set_time_limit(5m)
  open_page().run_random_steps(40)
}
