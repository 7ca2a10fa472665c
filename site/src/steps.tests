// What the page tests share. Their positions are in the pixels of a 1200 by 900 sketch.
import test_tabs { BrowserTab, becomes_true, css, open_blank_tab, wait }

pub const sky = (760.0, 260.0)
pub const sun = (1040.0, 150.0)
pub const cloud = (640.0, 130.0)
pub const leaves = (210.0, 200.0)
pub const roof = (900.0, 350.0)
pub const lawn = (1120.0, 850.0)

// The dogs' runs take a while to play, so a test that doesn't watch them asks for reduced motion.
pub fn open_page(has_motion: Bool = false) -> BrowserTab {
  tab = open_blank_tab()
  tab.set_reduced_motion(not has_motion)
  tab.set_frame_rate(5)
  tab.store(:local, "has-seen-demo", "yes")
  tab.visit("/")
  settle(tab)
  tab
}

// Waits until the page has nothing more to work out or to show.
pub fn settle(tab: BrowserTab) {
  wait(50ms)
  expect becomes_true(20s, () => tab.attribute(css("#paper"), "aria-busy") == "false")
  wait(250ms)
}

pub fn on_screen(tab: BrowserTab, at: (F64, F64)) -> (F64, F64) {
  paper = tab.bounding_box(css("#paper"))
  (at.0 / 1200.0 * paper.width, at.1 / 900.0 * paper.height)
}

pub fn point_at(tab: BrowserTab, at: (F64, F64)) {
  (x, y) = on_screen(tab, at)
  tab.point_at(css("#paper"), x, y)
}

pub fn start_scribble(tab: BrowserTab, points: [(F64, F64)]) {
  point_at(tab, points[0])
  tab.pointer_down()
  for point in points[1..] { point_at(tab, point) }
}

pub fn release_dog(tab: BrowserTab, points: [(F64, F64)]) {
  start_scribble(tab, points)
  tab.pointer_up()
}

pub fn scribble(tab: BrowserTab, points: [(F64, F64)]) {
  release_dog(tab, points)
  settle(tab)
}

// What the color layer has at a point, such as "e5484d" or "blank".
pub fn flat_at(tab: BrowserTab, at: (F64, F64)) -> Text {
  (x, y) = on_screen(tab, at)
  pixel = tab.color_at(css("#flats"), x, y)
  if pixel.a == 0 { return "blank" }
  expect pixel.a == 255
  "{pixel.r.hex(2)}{pixel.g.hex(2)}{pixel.b.hex(2)}"
}

pub fn flats_at(tab: BrowserTab, points: [(F64, F64)]) -> List<Text> {
  points.map(point => flat_at(tab, point))
}

pub fn slide_stick(tab: BrowserTab, length: Int) {
  tab.type("Stick length", "{length}")
  settle(tab)
}

pub fn click_and_settle(tab: BrowserTab, target: Str) {
  tab.click(target)
  settle(tab)
}

pub fn pick_sketch(tab: BrowserTab, title: Str) {
  tab.click("Sketches")
  click_and_settle(tab, title)
}

// Drops a picture on the page, and waits for it to open.
pub fn drop_picture(tab: BrowserTab, title: Str, format: Str, bytes: [u8]) {
  name = "{title}.{format}"
  tab.add_file(name, "image/{format}", bytes)
  tab.drop_files(css("#paper"), [name])
  expect becomes_true(10s, () => tab.name_of(css("#lines")) == title)
  settle(tab)
}
