import test_tabs { becomes_true, css }
import ./sheets { drop_scan }
import ./steps {
  click_and_settle, flat_at, flats_at, open_page, pick_sketch, release_dog, roof, scribble, settle,
  sky, slide_stick, sun,
}

with test_tabs

test "each sketch keeps its own colors and stick, even after a reload" {
  set_time_limit(2m)
  tab = open_page()
  scribble(tab, [sun])
  scribble(tab, [roof])
  click_and_settle(tab, "Undo")
  pick_sketch(tab, "Harbor")
  slide_stick(tab, 44)
  scribble(tab, [sky])
  tab.click("Undo")
  click_and_settle(tab, "Redo")
  tab.reload()
  settle(tab)
  expect tab.name_of(css("#lines")) == "Harbor"
  expect tab.value("Stick length") == "44" and flat_at(tab, sky) == "e8a95b"
  pick_sketch(tab, "Garden")
  expect tab.value("Stick length") == "36"
  expect flats_at(tab, [sun, roof, sky]) == ["e8a95b", "blank", "blank"]
}

test "two tabs add to one picture, and neither can undo the other's work" {
  set_time_limit(2m)
  first = open_page()
  second = open_page()
  scribble(first, [sun])
  settle(second)
  scribble(second, [roof])
  settle(first)
  for tab in [first, second] { expect flats_at(tab, [sun, roof]) == ["e8a95b", "e8a95b"] }
  expect first.is_disabled("Undo")
  drop_scan(first)
  second.click("Sketches")
  expect becomes_true(5s, () => second.is_visible("Remove page 1"))
}

test "a saved dab that's off the page is dropped" {
  set_time_limit(2m)
  tab = open_page()
  saved = `{"stick":36,"dabs":[{"spot":99999999,"color":1},{"spot":181040,"color":255}]}`
  tab.store_file("colorings/garden", saved.bytes)
  tab.reload()
  settle(tab)
  expect flats_at(tab, [sun, sky]) == ["0000ff", "blank"]
}

const halves: List<(F64, F64)> = [(570.0, 450.0), (630.0, 450.0)]

test "a scan of one's own can be colored, and is still there after a reload" {
  set_time_limit(2m)
  tab = open_page()
  drop_scan(tab)
  scribble(tab, [(200.0, 200.0)])
  tab.reload()
  settle(tab)
  expect tab.name_of(css("#lines")) == "page 1" and tab.is_visible("1 of 2 rooms colored")
  expect flats_at(tab, halves) == ["e8a95b", "blank"]
}

test "a scribble and a stick that are still being worked out don't follow you to another sketch" {
  set_time_limit(2m)
  tab = open_page()
  drop_scan(tab)
  tab.type("Stick length", "6")
  release_dog(tab, [sun])
  pick_sketch(tab, "Garden")
  expect tab.value("Stick length") == "36" and tab.is_disabled("Wipe all")
  scribble(tab, [sun])
  expect flats_at(tab, [sun, sky]) == ["e8a95b", "blank"]
}

test "a sketch is removed only after a yes, and the page goes back to the garden" {
  set_time_limit(2m)
  tab = open_page()
  drop_scan(tab)
  tab.click("Sketches")
  tab.click("Remove page 1")
  click_and_settle(tab, "Cancel")
  expect tab.texts(css(".tile")) == ["Garden", "Harbor", "Moon shot", "Six doors", "page 1"]
  tab.click("Remove page 1")
  click_and_settle(tab, "Remove")
  expect tab.count(css(".tile")) == 4
  click_and_settle(tab, "Close")
  expect tab.name_of(css("#lines")) == "Garden"
}

test "a sketch that's removed in another tab is closed in this one, and no other sketch is" {
  set_time_limit(3m)
  (before, after) = each(("page 1", "Garden"), ("Harbor", "Harbor"))
  first = open_page()
  drop_scan(first)
  pick_sketch(first, before)
  second = open_page()
  second.click("Sketches")
  second.click("Remove page 1")
  click_and_settle(second, "Remove")
  settle(first)
  expect first.name_of(css("#lines")) == after
  expect first.is_visible("page 1 has been removed.") == (before != after)
}

test "a file that isn't a picture is refused, and the work in hand stays" {
  set_time_limit(2m)
  tab = open_page()
  scribble(tab, [sun])
  tab.add_file("notes.png", "image/png", "Buy more sticks".bytes)
  tab.click("Sketches")
  tab.type(css("input[type=file]"), "notes.png")
  settle(tab)
  expect tab.is_visible("notes.png couldn't be read as a picture. Try a PNG or a JPEG.")
  expect flat_at(tab, sun) == "e8a95b"
}

test "with no room to store it, a sketch can still be colored, and the page says so" {
  set_time_limit(2m)
  tab = open_page()
  tab.set_storage_full(true)
  drop_scan(tab)
  expect tab.has_text(css("body"), "couldn't keep the sketch")
  scribble(tab, [(200.0, 200.0)])
  expect flats_at(tab, halves) == ["e8a95b", "blank"]
}
