import test_tabs { BrowserTab, becomes_true, css, wait }
import ./steps { flat_at, flats_at, open_page, release_dog, settle, sky, sun }

with test_tabs

const far_sky = (40.0, 440.0)
const corner = (3.0, 3.0)

fn stick_ends(tab: BrowserTab) -> List<Text?> {
  ["y1", "y2"].map(end => tab.attribute(css(".runner .stick-edge"), end))
}

test "color spreads out from the scribble, and the corners come after the dog has bumped a gap" {
  set_time_limit(2m)
  tab = open_page(has_motion: true)
  release_dog(tab, [sky])
  wait(800ms)
  expect tab.count(css(".runner")) == 1
  expect stick_ends(tab) == [some("-18"), some("18")]
  expect flats_at(tab, [sky, far_sky]) == ["e8a95b", "blank"]
  expect becomes_true(5s, () => tab.count(css(".bonk")) == 1)
  expect flat_at(tab, corner) == "blank"
  expect becomes_true(2s, () => stick_ends(tab) == [some("-4"), some("4")])
  settle(tab)
  expect flats_at(tab, [far_sky, corner]) == ["e8a95b", "e8a95b"]
  expect tab.count(css(".runner")) == 0
}

test "several dogs can be out at once, and a room ends up in its latest color" {
  set_time_limit(2m)
  tab = open_page(has_motion: true)
  release_dog(tab, [sky])
  tab.click("Lilac")
  release_dog(tab, [sun])
  wait(400ms)
  release_dog(tab, [far_sky])
  expect tab.count(css(".runner")) == 3
  settle(tab)
  expect flats_at(tab, [sky, far_sky, corner, sun]).all(flat => flat == "b08be8")
}

test "with reduced motion, the color is there at once" {
  tab = open_page(has_motion: false)
  release_dog(tab, [sky])
  wait(250ms)
  expect flat_at(tab, corner) == "e8a95b" and tab.count(css(".runner")) == 0
}

test "the pack is ten dogs, and isn't praised until it has finished" {
  set_time_limit(2m)
  tab = open_page(has_motion: true)
  tab.click("Let the pack finish")
  expect tab.count(css(".runner")) == 10 and tab.is_visible("Nearly there…")
  settle(tab)
  expect tab.is_visible("All colored in. Good dog!")
}

test "color spreads on an enlarged sheet too, and survives a zoom in the middle of the run" {
  set_time_limit(2m)
  tab = open_page(has_motion: true)
  tab.click("Zoom in")
  settle(tab)
  expect tab.attribute(css("#flats"), "width") != "1200"

  // At twice the size, this is where the sky's point is.
  release_dog(tab, [(920.0, 70.0)])
  wait(800ms)
  tab.click("Zoom out")
  wait(200ms)
  expect tab.count(css(".runner")) == 1
  expect flats_at(tab, [sky, corner]) == ["e8a95b", "blank"]
  settle(tab)
  expect flats_at(tab, [sky, corner, sun]) == ["e8a95b", "e8a95b", "blank"]
}
