import test_tabs { BrowserTab, becomes_true, css, open_blank_tab, wait }
import ./sheets { drop_scan }
import ./steps { click_and_settle, flats_at, settle, sky }

with test_tabs

const door = (900.0, 690.0)

fn first_visit() -> BrowserTab {
  tab = open_blank_tab()
  tab.set_reduced_motion(true)
  tab.set_frame_rate(5)
  tab.visit("/")
  expect becomes_true(10s, () => tab.count(css(".scribble")) == 1)
  tab
}

test "a first visit shows two scribbles, and a later one doesn't" {
  set_time_limit(2m)
  tab = first_visit()
  wait(3s)
  expect flats_at(tab, [sky, door]) == ["9bd8f2", "5a3a35"]
  click_and_settle(tab, "Wipe all")
  tab.reload()
  settle(tab)
  wait(3s)
  expect flats_at(tab, [sky, door]) == ["blank", "blank"]
}

test "the demo stops as soon as the visitor does anything" {
  set_time_limit(2m)
  tab = first_visit()
  tab.click("Tomato")
  wait(3s)
  expect tab.count(css(".scribble")) == 0 and flats_at(tab, [sky, door]) == ["blank", "blank"]
}

test "the demo doesn't scribble on a picture that's dropped while it plays" {
  set_time_limit(2m)
  tab = first_visit()
  drop_scan(tab)
  wait(3s)
  settle(tab)
  expect tab.texts(css(".progress h2")) == ["0 of 2 rooms colored"]
}
