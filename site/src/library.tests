import test_tabs { css }
import ./steps {
  click_and_settle, flat_at, flats_at, open_page, pick_sketch, roof, scribble, settle, sky,
  slide_stick, sun,
}

with test_tabs

test "each sketch keeps its own colors and stick, even after a reload" {
  set_time_limit(2m)
  tab = open_page()
  scribble(tab, [sun])
  scribble(tab, [roof])
  click_and_settle(tab, "Undo")
  pick_sketch(tab, "Harbor")
  slide_stick(tab, 44)
  scribble(tab, [sky])
  tab.reload()
  settle(tab)
  expect tab.name_of(css("#lines")) == "Harbor"
  expect tab.value("Stick length") == "44" and flat_at(tab, sky) == "e8a95b"
  pick_sketch(tab, "Garden")
  expect tab.value("Stick length") == "36"
  expect flats_at(tab, [sun, roof, sky]) == ["e8a95b", "blank", "blank"]
}

test "two tabs add to one picture, and neither can undo the other's work" {
  set_time_limit(2m)
  first = open_page()
  second = open_page()
  scribble(first, [sun])
  settle(second)
  scribble(second, [roof])
  settle(first)
  for tab in [first, second] { expect flats_at(tab, [sun, roof]) == ["e8a95b", "e8a95b"] }
  expect first.is_disabled("Undo")
}

test "a saved dab that's off the page is dropped" {
  set_time_limit(2m)
  tab = open_page()
  saved = `{"stick":36,"dabs":[{"spot":99999999,"color":1},{"spot":181040,"color":255}]}`
  tab.store_file("colorings/garden", saved.bytes)
  tab.reload()
  settle(tab)
  expect flats_at(tab, [sun, sky]) == ["0000ff", "blank"]
}
