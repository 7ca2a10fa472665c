// Positions are in the pixels of a picture that's 1000 by 1000.
import test_tabs { BrowserTab, css }
import ./box {
  blue, box, colors, fill, green, guides, open_box, pencil, places, red, rooms, square_sheet,
  switch, use_tool,
}
import ./sheets { Block }
import ./steps { click_and_settle, open_page, pick_sketch, settle }

with test_tabs

// Whether the switch is on, and how many rooms there are.
fn state(tab: BrowserTab) -> (Bool, Int) { (tab.is_checked(switch), rooms(tab)) }

test "the switch lets color over the guides, and a turn is one step to undo" {
  set_time_limit(2m)
  tab = open_box(guides())
  fill(tab, red, 300, 300)
  expect state(tab) == (false, 5) and colors(tab, [(700, 700)]) == ["blank"]
  click_and_settle(tab, switch)
  expect state(tab) == (true, 2) and colors(tab, [(700, 700), (100, 100)]) == [red, "blank"]
  click_and_settle(tab, "Undo")
  expect state(tab) == (false, 5) and colors(tab, [(300, 300), (700, 700)]) == [red, "blank"]
  click_and_settle(tab, "Redo")
  expect state(tab) == (true, 2) and colors(tab, [(700, 700)]) == [red]

  // The switch still has the focus after it's turned.
  tab.press_in(switch, "ctrl+z")
  settle(tab)
  expect state(tab) == (false, 5)
}

test "the switch is kept with its own sketch, over a reload and in every tab" {
  set_time_limit(4m)
  tab = open_box(guides())
  click_and_settle(tab, switch)
  tab.reload()
  settle(tab)
  second = open_page()
  expect state(tab) == (true, 2) and state(second) == (true, 2)
  pick_sketch(tab, "Harbor")
  expect not tab.is_checked(switch)
  pick_sketch(tab, "scan")
  expect state(tab) == (true, 2)
  click_and_settle(second, switch)
  settle(tab)
  expect state(tab) == (false, 5)
}

test "a coloring that was kept before there was a switch opens with it off" {
  set_time_limit(2m)
  tab = open_box(guides())
  key = tab.stored(:local, "last-opened") else panic("the scan is open")
  tab.store_file("colorings/{key}", `{"stick":36,"dabs":[{"spot":300300,"color":65280}]}`.bytes)
  tab.reload()
  settle(tab)
  expect state(tab) == (false, 5) and colors(tab, [(400, 400), (700, 700)]) == [green, "blank"]
}

test "only blue guides are ignored" {
  set_time_limit(5m)
  (color, rooms_off, rooms_on) =
    each((0x7fb8e6, 5, 2), (0x4a90d9, 5, 2), (0xa4dded, 2, 2), (0xd9534f, 5, 5), (0x808080, 5, 5))
  tab = open_box(guides(color: color))
  expect state(tab) == (false, rooms_off)
  click_and_settle(tab, switch)
  expect state(tab) == (true, rooms_on)
}

test "a dull blue is ignored just if its allowance makes it bright enough" {
  set_time_limit(3m)
  (color, rooms_on) = each((0x7492b0, 2), (0x7391af, 5))
  tab = open_box(guides(color: color))
  expect state(tab) == (false, 5)
  click_and_settle(tab, switch)
  expect state(tab) == (true, rooms_on)
}

test "a tap in a penciled shadow goes with its own side of the ink, and is wiped with it" {
  set_time_limit(3m)
  var mesh = List<Block>()
  for x in 400..=600 by 4 {
    mesh.push(Block { left: x, top: 780, right: x + 1, bottom: 881, color: pencil })
  }

  for y in 780..=880 by 4 {
    mesh.push(Block { left: 400, top: y, right: 601, bottom: y + 1, color: pencil })
  }

  tab = square_sheet(mesh + box()).open()
  points: List<(Int, Int)> = [(500, 500), (502, 786), (502, 870), (100, 100)]
  fill(tab, red, 500, 500)
  fill(tab, blue, 100, 100)
  fill(tab, green, 502, 870)
  expect colors(tab, points) == [red, green, green, blue]
  click_and_settle(tab, switch)
  expect colors(tab, points) == [red, red, green, blue]
  use_tool(tab, "Wipe", [(100, 100)])
  click_and_settle(tab, switch)
  expect tab.is_visible("1 of 3 rooms colored")
  expect colors(tab, points) == [red, "blank", "blank", "blank"]
}

test "colors that the guides kept apart share the room, until the switch is off again" {
  set_time_limit(2m)
  tab = open_box(guides())
  fill(tab, red, 300, 300)
  fill(tab, green, 700, 700)
  click_and_settle(tab, switch)
  expect colors(tab, [(450, 520), (550, 480)]) == [red, green]
  click_and_settle(tab, switch)
  expect colors(tab, [(300, 300), (700, 700), (450, 520), (550, 480)])
    == [red, green, "blank", "blank"]
}

test "a tap on a guide colors nothing while the switch is off, but is kept, even over a reload" {
  set_time_limit(2m)
  tab = open_box(guides())
  click_and_settle(tab, switch)
  fill(tab, red, 500, 300)
  expect colors(tab, [(300, 700), (700, 700)]) == [red, red]
  expect not tab.is_visible("That's on a line. Scribble on the paper beside it.")
  click_and_settle(tab, switch)
  tab.reload()
  settle(tab)
  expect tab.is_visible("0 of 5 rooms colored")
  fill(tab, green, 500, 300)
  expect tab.is_visible("That's on a line. Scribble on the paper beside it.")
  click_and_settle(tab, switch)
  expect colors(tab, [(300, 700), (700, 700)]) == [red, red]
}

test "pencil that closed a gap no longer does, and a fence closes it again" {
  set_time_limit(2m)
  tab = open_box([Block { left: 400, top: 200, right: 600, bottom: 203, color: pencil }])
  fill(tab, red, 500, 500)
  expect state(tab) == (false, 2) and colors(tab, [(100, 100)]) == ["blank"]
  click_and_settle(tab, switch)
  expect state(tab) == (true, 1) and colors(tab, [(100, 100)]) == [red]
  use_tool(tab, "Fence", [(390, 202), (610, 202)])
  expect state(tab) == (true, 2) and colors(tab, [(500, 500), (100, 100)]) == [red, "blank"]
}

test "the gaps that are shown, and the pack, follow the switch" {
  set_time_limit(2m)
  gap = Block { left: 498, top: 340, right: 501, bottom: 349, is_ink: false }
  tab = open_box(guides() + [gap])
  tab.click("Show the gaps it can't get through")
  expect tab.attribute(css(".gaps"), "d") != ""
  click_and_settle(tab, switch)
  expect tab.attribute(css(".gaps"), "d") == ""
  click_and_settle(tab, "Let the pack finish")
  found = colors(tab, [(300, 300), (500, 500), (700, 700)])
  expect found[0] != "blank" and found.all(color => color == found[0])
}

test "two turns wait behind a scribble, and the switch shows each at once" {
  set_time_limit(2m)
  tab = open_box(guides())
  tab.type("Any color", "#{red}")
  tab.type("Stick length", "40")
  steps.release_dog(tab, places([(300, 300)]))
  tab.click(switch)
  expect tab.is_checked(switch) and tab.attribute(css("#paper"), "aria-busy") == "true"
  tab.click(switch)
  settle(tab)
  expect state(tab) == (false, 5)
  click_and_settle(tab, "Undo")
  expect state(tab) == (true, 2) and colors(tab, [(700, 700)]) == [red]
  click_and_settle(tab, "Undo")
  expect state(tab) == (false, 5) and colors(tab, [(300, 300), (700, 700)]) == [red, "blank"]
}
