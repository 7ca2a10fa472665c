// Positions are in the pixels of a picture that's 1000 by 1000.
import test_tabs { BrowserTab, css }
import ./box { blue, colors, fill, green, open_box, places, red, rooms, square_sheet, use_tool }
import ./sheets { Block, outline }
import ./steps { click_and_settle, on_screen, open_page, pick_sketch, settle, slide_stick }

with test_tabs

const across_the_gap: List<(Int, Int)> = [(390, 202), (610, 202)]

fn open_gappy_box() -> BrowserTab {
  open_box([Block { left: 400, top: 200, right: 600, bottom: 203, is_ink: false }])
}

fn fences_shown(tab: BrowserTab) -> Int { tab.count(css(".fence")) }

// It's red inside, and blue outside.
fn fenced_box() -> BrowserTab {
  tab = open_gappy_box()
  fill(tab, red, 500, 500)
  use_tool(tab, "Fence", across_the_gap)
  fill(tab, blue, 100, 100)
  tab
}

test "a fence splits a colored room, and the part with no scribble goes blank" {
  set_time_limit(2m)
  tab = open_gappy_box()
  fill(tab, red, 500, 500)
  expect rooms(tab) == 1 and colors(tab, [(100, 100)]) == [red]
  use_tool(tab, "Fence", across_the_gap)
  for stick in [2, 76, 36] {
    slide_stick(tab, stick)
    expect rooms(tab) == 2
    expect colors(tab, [(500, 210), (500, 190), (100, 100)]) == [red, "blank", "blank"]
  }

  fill(tab, blue, 100, 100)
  expect colors(tab, [(500, 199), (500, 205)]) == [blue, red]
}

test "a fence that stops short leaves gaps, which show, and which a short stick gets through" {
  set_time_limit(2m)
  tab = open_gappy_box()
  fill(tab, red, 500, 500)
  use_tool(tab, "Fence", [(410, 202), (590, 202)])
  tab.click("Show the gaps it can't get through")
  for (stick, count, outside, gaps) in [(76, 2, "blank", 2), (36, 2, "blank", 2), (4, 1, red, 0)] {
    slide_stick(tab, stick)
    expect rooms(tab) == count and colors(tab, [(100, 100)]) == [outside]
    expect (tab.attribute(css(".gaps"), "d") else "").bytes.count(byte => byte == 'M') == gaps
  }
}

test "a fence that ends where it began makes a room, which the pack colors too" {
  set_time_limit(2m)
  tab = fenced_box()
  use_tool(tab, "Fence", [(490, 600), (510, 600), (510, 620), (490, 620), (490, 600)])
  expect rooms(tab) == 3 and colors(tab, [(500, 610)]) == ["blank"]
  click_and_settle(tab, "Let the pack finish")
  expect not ["blank", red].has(colors(tab, [(500, 610)])[0])
  fill(tab, green, 500, 610)
  expect colors(tab, [(500, 610), (500, 590)]) == [green, red]
}

test "a patch is split once its fences run right across it" {
  set_time_limit(2m)
  var blocks = outline(300, 400, 700, 600, 3)
  for x in 303..700 by 3 {
    blocks.push(Block { left: x, top: 400, right: x, bottom: 600 })
  }

  tab = square_sheet(blocks).open()
  expect rooms(tab) == 2
  use_tool(tab, "Fence", [(280, 500), (500, 500)])
  expect rooms(tab) == 2
  use_tool(tab, "Fence", [(490, 500), (720, 500)])
  expect rooms(tab) == 3
  fill(tab, green, 401, 450)
  expect colors(tab, [(602, 450), (401, 550), (602, 550), (100, 100)])
    == [green, "blank", "blank", "blank"]
}

test "a fence shows with its tool or the gaps, in every tab, and only on its own sketch" {
  set_time_limit(2m)
  tab = fenced_box()
  expect fences_shown(tab) == 0
  tab.press("e")
  expect fences_shown(tab) == 1
  tab.click("Fill")
  expect fences_shown(tab) == 0
  tab.click("Show the gaps it can't get through")
  expect fences_shown(tab) == 1

  second = open_page()
  second.click("Fence")
  expect fences_shown(second) == 1 and colors(second, [(500, 190), (500, 210)]) == [blue, red]
  use_tool(second, "Fence", [(190, 600), (810, 600)])
  settle(tab)
  expect fences_shown(tab) == 2 and rooms(tab) == 3

  pick_sketch(tab, "Harbor")
  expect fences_shown(tab) == 0
  pick_sketch(tab, "scan")
  expect fences_shown(tab) == 2 and colors(tab, [(500, 210), (500, 700)]) == [red, "blank"]
}

const how_to_fence = "Drag to put up a fence. Tap on one to take it down."

test "a tap on a fence takes it down, a tap elsewhere says how, and each is a step to undo" {
  set_time_limit(2m)
  tab = fenced_box()
  use_tool(tab, "Fence", [(500, 400)])
  expect tab.is_visible(how_to_fence) and fences_shown(tab) == 1
  use_tool(tab, "Fence", [(500, 204)])
  expect fences_shown(tab) == 0 and rooms(tab) == 1
  expect colors(tab, [(500, 500), (100, 100)]) == [red, blue]
  click_and_settle(tab, "Undo")
  expect rooms(tab) == 2 and colors(tab, [(500, 199), (500, 205)]) == [blue, red]
  tab.click("Undo")
  click_and_settle(tab, "Undo")
  expect fences_shown(tab) == 0 and colors(tab, [(500, 500), (100, 100)]) == [red, red]
  click_and_settle(tab, "Redo")
  expect fences_shown(tab) == 1 and colors(tab, [(500, 500), (100, 100)]) == [red, "blank"]
}

test "a tap that's under a fence is kept, and only the fences' own button takes them all down" {
  set_time_limit(2m)
  tab = fenced_box()
  halves: List<(Int, Int)> = [(500, 300), (500, 700)]
  use_tool(tab, "Fence", [(190, 500), (810, 500)])
  split = colors(tab, halves)
  expect rooms(tab) == 3 and split.sorted() == ["blank", red]
  tab.reload()
  settle(tab)
  expect colors(tab, halves) == split and tab.is_visible("2 of 3 rooms colored")
  use_tool(tab, "Fence", [(300, 500)])
  expect colors(tab, halves) == [red, red]
  use_tool(tab, "Wipe", [(500, 202)])
  expect tab.is_visible("1 of 2 rooms colored")
  click_and_settle(tab, "Wipe all")
  expect tab.is_visible("0 of 2 rooms colored")
  click_and_settle(tab, "Take down all the fences")
  expect rooms(tab) == 1
  click_and_settle(tab, "Undo")
  expect rooms(tab) == 2
}

test "a finger puts up a fence, and a tap's reach is in screen pixels at any zoom" {
  set_time_limit(2m)
  tab = open_page()
  tab.click("Fence")
  for _ in 0..each(0, 3) { tab.click("Zoom in") }
  (x, y) = on_screen(tab, (700.0, 300.0))
  tab.finger_down(css("#paper"), x - 50.0, y)
  tab.finger_move(css("#paper"), x + 50.0, y)
  tab.finger_up()
  for (away, left) in [(9.0, 1), (7.0, 0)] {
    tab.finger_down(css("#paper"), x, y + away)
    tab.finger_up()
    settle(tab)
    expect fences_shown(tab) == left
  }
}

fn press_keys(tab: BrowserTab, keys: Str) {
  for key in keys.split(' ') { tab.press_in(css("#paper"), key) }

  settle(tab)
}

test "the keys put up a fence, whatever the mouse does meanwhile, and take it down" {
  set_time_limit(2m)
  tab = open_gappy_box()
  fill(tab, red, 500, 500)
  press_keys(tab, "e shift+up shift+up shift+up shift+up shift+up shift+left shift+left enter")
  steps.point_at(tab, (100.0, 800.0))
  press_keys(tab, "shift+right shift+right shift+right shift+right")
  expect rooms(tab) == 1
  press_keys(tab, "enter")
  expect rooms(tab) == 2 and colors(tab, [(500, 210), (500, 190)]) == [red, "blank"]
  press_keys(tab, "left enter enter")
  expect rooms(tab) == 1 and fences_shown(tab) == 0
}

test "Escape or another tool drops a fence that the keys have begun" {
  set_time_limit(2m)
  tab = open_page()
  for way_out in ["escape", "f e"] {
    press_keys(tab, "e enter shift+right")
    expect fences_shown(tab) == 1
    press_keys(tab, way_out)
    expect fences_shown(tab) == 0 and tab.is_disabled("Undo")
  }
}

test "a tap on hatching that a fence closed off still counts once it's down, and after a reload" {
  set_time_limit(2m)
  var blocks: List<Block> = [Block { left: 300, top: 598, right: 700, bottom: 600 }]
  for x in 300..700 by 6 {
    blocks.push(Block { left: x, top: 400, right: x + 3, bottom: 600 })
  }

  tab = square_sheet(blocks).open()
  use_tool(tab, "Fence", [(280, 410), (720, 410)])

  // This is on a stroke, which is a wall again when the fence is down.
  fill(tab, green, 500, 500)
  expect colors(tab, [(400, 500), (100, 100)]) == [green, "blank"]
  click_and_settle(tab, "Take down all the fences")
  expect colors(tab, [(400, 500), (100, 100)]) == [green, green]
  tab.reload()
  settle(tab)
  expect colors(tab, [(400, 500), (100, 100)]) == [green, green]
}

test "a fence waits its turn behind a scribble, and undo takes them back in that order" {
  set_time_limit(2m)
  tab = open_gappy_box()
  tab.type("Any color", "#{red}")
  tab.type("Stick length", "40")
  steps.release_dog(tab, places([(500, 500)]))
  tab.click("Fence")
  steps.release_dog(tab, places(across_the_gap))
  click_and_settle(tab, "Undo")
  expect fences_shown(tab) == 0 and colors(tab, [(500, 500), (100, 100)]) == [red, red]
}
