import test_tabs { BrowserTab, css, wait }
import ./box { colors, fill, green, guides, open_box, red, rooms, switch, use_tool }
import ./sheets { Block }
import ./steps {
  click_and_settle, flat_at, flats_at, open_page, point_at, roof, scribble, slide_stick, settle,
  sky, sun,
}

with test_tabs

const biscuit = "e8a95b"

test "a short stick leaks through the gaps, and undo takes back the whole change of stick" {
  set_time_limit(2m)
  tab = open_page()
  scribble(tab, [sky])
  tab.type("Stick length", "20")
  slide_stick(tab, 6)
  expect tab.texts(css("#stick-length")) == ["6 pixels"]
  expect flats_at(tab, [sky, sun]) == [biscuit, biscuit]
  click_and_settle(tab, "Undo")
  expect tab.value("Stick length") == "36" and flats_at(tab, [sky, sun]) == [biscuit, "blank"]
}

// The switch, the stick and the number of rooms.
fn setup(tab: BrowserTab) -> (Bool, Text, Int) {
  (tab.is_checked(switch), tab.value("Stick length"), rooms(tab))
}

test "a run of sticks is one step to undo, and a fence or a turn of the switch ends the run" {
  set_time_limit(4m)
  tab = open_box(guides())
  for stick in [40, 44] { slide_stick(tab, stick) }
  use_tool(tab, "Fence", [(190, 350), (810, 350)])
  for stick in [50, 60] { slide_stick(tab, stick) }
  click_and_settle(tab, switch)
  expect setup(tab) == (true, "60", 3)
  for (stick, count) in [(60, 7), (44, 7), (44, 5), (36, 5)] {
    click_and_settle(tab, "Undo")
    expect setup(tab) == (false, "{stick}", count)
  }

  expect tab.is_disabled("Undo")
}

test "a scribble that's made just after the stick changes uses the new stick" {
  set_time_limit(2m)
  tab = open_page()
  scribble(tab, [sun])
  tab.click("Lilac")
  tab.type("Stick length", "6")
  steps.release_dog(tab, [sky])
  settle(tab)
  expect flat_at(tab, sun) == "b08be8"
}

test "undo takes back a scribble that's still waiting for the rooms, and not the step before it" {
  set_time_limit(2m)
  tab = open_page()
  tab.type("Stick length", "40")
  steps.release_dog(tab, [sun])
  click_and_settle(tab, "Undo")
  expect (tab.value("Stick length"), flat_at(tab, sun)) == ("40", "blank")
}

test "share splits a room halfway between two scribbles, and wipe clears both" {
  set_time_limit(2m)
  tab = open_page()
  scribble(tab, [(700.5, 260.5)])
  tab.click("Lilac")
  tab.click("Share")
  expect tab.attribute(css(".dabs"), "d") == "M700.5 260.5 h.01 L700.5 260.5"
  scribble(tab, [(900.0, 260.0)])
  expect flats_at(tab, [(795.0, 260.0), (805.0, 260.0), sun]) == [biscuit, "b08be8", "blank"]
  tab.press("w")
  scribble(tab, [sky])
  expect flats_at(tab, [(795.0, 260.0), (805.0, 260.0)]) == ["blank", "blank"]
}

test "a gap inside a shared room holds a color back only while the stick won't fit" {
  set_time_limit(3m)
  tab = open_box([
    Block { left: 498, top: 200, right: 501, bottom: 289 },
    Block { left: 498, top: 310, right: 501, bottom: 649 },
  ])

  fill(tab, red, 450, 300)
  tab.click("Share")
  fill(tab, green, 750, 500)
  for (stick, beyond) in [(36, green), (10, red), (36, green)] {
    slide_stick(tab, stick)
    expect rooms(tab) == 2 and colors(tab, [(480, 300), (540, 300)]) == [red, beyond]
  }
}

test "a scribble that does nothing says why, and leaves nothing to undo" {
  set_time_limit(2m)
  tab = open_page()
  scribble(tab, [(470.0, 545.0)])
  expect tab.is_visible("That's on a line. Scribble on the paper beside it.")
  tab.click("Wipe")
  scribble(tab, [sun])
  expect tab.is_visible("There's no color there to wipe off.") and tab.is_disabled("Undo")
  tab.click("Tomato")
  expect tab.attribute("Fill", "aria-pressed") == "true"
}

test "a tap that does nothing says so only once, however often it's made" {
  set_time_limit(2m)
  (tool, place, words) = each(
    ("Fill", (470.0, 545.0), "That's on a line."),
    ("Wipe", sun, "There's no color there"),
    ("Fence", sun, "Drag to put up a fence."),
  )

  tab = open_page()
  tab.click(tool)

  // The first three wait for the rooms together, and the last outlasts the first message.
  tab.type("Stick length", "40")
  for _ in 0..3 { steps.release_dog(tab, [place]) }
  settle(tab)
  for pause in [0s, 3s, 3s] {
    scribble(tab, [place])
    wait(pause)
    expect tab.screen().split_text(words).list().size - 1 == 1
  }
}

const hint_starts = ["That's on a line.", "There's no color there", "Drag to put up a fence."]

fn hints_shown(tab: BrowserTab) -> List<Str> {
  screen = tab.screen()
  hint_starts.filter(words => screen.contains(words))
}

test "each hint replaces the last, and OK takes it away" {
  set_time_limit(2m)
  tab = open_box([])
  for i, (tool, x) in [("Fill", 201), ("Wipe", 500), ("Fence", 500)] {
    use_tool(tab, tool, [(x, 500)])
    expect hints_shown(tab) == [hint_starts[i]]
  }

  click_and_settle(tab, "OK")
  expect hints_shown(tab).is_empty() and tab.is_disabled("Undo")
}

test "undo and redo step through scribbles and Wipe all" {
  set_time_limit(2m)
  tab = open_page()
  scribble(tab, [sun])
  scribble(tab, [roof])
  click_and_settle(tab, "Wipe all")
  expect flats_at(tab, [sun, roof]) == ["blank", "blank"] and tab.is_disabled("Wipe all")
  tab.press("ctrl+z")
  click_and_settle(tab, "Undo")
  expect flats_at(tab, [sun, roof]) == [biscuit, "blank"]
  click_and_settle(tab, "Redo")
  expect flats_at(tab, [sun, roof]) == [biscuit, biscuit]
}

test "undo in the middle of a run calls the dog back, and leaves no color" {
  set_time_limit(2m)
  tab = open_page(has_motion: true)
  steps.release_dog(tab, [sky])
  wait(800ms)
  expect flat_at(tab, sky) == biscuit
  tab.click("Undo")
  expect tab.count(css(".runner")) == 0
  settle(tab)
  expect flat_at(tab, sky) == "blank"
}

test "the ring under the pointer shows where the stick fits" {
  set_time_limit(2m)
  tab = open_page()
  point_at(tab, sun)
  expect tab.attribute(css(".ring"), "r") == "18" and tab.count(css(".ring.stuck")) == 0
  point_at(tab, (1095.0, 150.0))
  expect tab.count(css(".ring.stuck")) == 1
}
