import test_tabs { becomes_true, css }
import ../steps {
  click_and_settle, flat_at, flats_at, open_page, pick_sketch, roof, scribble, sky, slide_stick,
  sun,
}

with test_tabs

// Inside the kennels whose doors are 10, 20, 30, 40, 50 and 60 wide.
const kennels: List<(F64, F64)> = [
  (230.0, 350.0), (600.0, 350.0), (970.0, 350.0), (230.0, 760.0), (600.0, 760.0), (970.0, 760.0),
]

test "the lawn's color gets into just the kennels whose doors are wider than the stick" {
  set_time_limit(2m)
  tab = open_page()
  pick_sketch(tab, "Six doors")
  scribble(tab, [(415.0, 440.0)])
  for (stick, shut_out) in [(36, 3), (18, 1), (22, 2), (62, 6)] {
    slide_stick(tab, stick)
    expect flats_at(tab, kennels)
      == List<Text>.filled_by(6, i => if i < shut_out { "blank" } else { "e8a95b" })
  }
}

test "the first picture in README.md comes out as it says" {
  set_time_limit(2m)
  (leaf, tomato) = ("3f9e5a", "e5484d")
  middle = (600.0, 450.0)
  tab = open_page()
  pick_sketch(tab, "Six doors")
  expect tab.is_visible("0 of 19 rooms colored")
  tab.click("Leaf")
  scribble(tab, [middle])
  expect flats_at(tab, kennels) == ["blank", "blank", "blank", leaf, leaf, leaf]
  tab.click("Tomato")
  scribble(tab, [(230.0, 390.0)])
  expect tab.is_visible("2 of 19 rooms colored") and flat_at(tab, middle) == leaf
  slide_stick(tab, 26)
  expect flats_at(tab, kennels) == [tomato, "blank", leaf, leaf, leaf, leaf]
  click_and_settle(tab, "Let the pack finish")
  expect tab.is_visible("All colored in. Good dog!")
  tab.click("Save")
  tab.click("Just the color layer")
  expect becomes_true(10s, () => tab.downloads().size == 1)
  png = tab.downloads()[0]
  expect png.name == "Six doors flats.png"
  expect png.body.be32(16) == 2400 and png.body.be32(20) == 1800
}

test "the page counts the rooms and the gaps" {
  set_time_limit(2m)
  tab = open_page()
  pick_sketch(tab, "Six doors")

  // The lawn, three shut kennels, six roofs, the holes in six 0s, a 4 and a 6, and the pocket in
  // the middle of the 20, which has two ways in.
  expect tab.texts(css(".progress h2")) == ["0 of 19 rooms colored"]
  scribble(tab, [kennels[0], (415.0, 350.0)])
  expect tab.texts(css(".progress h2")) == ["2 of 19 rooms colored"]
  tab.click("Show the gaps it can't get through")
  expect (tab.attribute(css(".gaps"), "d") else "").bytes.count(byte => byte == 'M') == 5
}

test "the pack colors only what's left, and one undo takes it back" {
  set_time_limit(2m)
  tab = open_page()
  scribble(tab, [sun])
  click_and_settle(tab, "Let the pack finish")
  expect flats_at(tab, [sun, sky, roof]) == ["e8a95b", "9bd8f2", "e5484d"]
  expect tab.is_visible("All colored in. Good dog!") and tab.is_disabled("Let the pack finish")
  click_and_settle(tab, "Undo")
  expect flats_at(tab, [sun, sky]) == ["e8a95b", "blank"]
}

test "picking the sketch that's open changes nothing, and another starts with nothing to undo" {
  set_time_limit(2m)
  tab = open_page()
  scribble(tab, [sky])
  pick_sketch(tab, "Garden")
  expect flat_at(tab, sky) == "e8a95b" and tab.is_enabled("Undo")
  pick_sketch(tab, "Harbor")
  expect flat_at(tab, sky) == "blank" and tab.is_disabled("Undo")
}
