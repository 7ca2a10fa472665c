// On a first visit, the page makes two scribbles itself, to show what to do.
import ./errands
import ./gallery/catalog { Sample }
import ./playback
import ./rules/color { Color }
import ./rules/point { Point }
import ./studio

const has_seen_demo = "has-seen-demo"

pub var stroke = List<Point>()
pub var color: Color = 0

pub action play() {
  skip if running

  if Storage.get(:local, has_seen_demo) is not none { return }
  await until studio.is_ready
  _ = Storage.set(:local, has_seen_demo, "yes")
  if studio.drawing?.key != Sample.garden.name or not studio.coloring.dabs.is_empty() { return }
  await scribble_at(Point { x: 690.0, y: 250.0 }, 0x9bd8f2)
  await until not playback.is_playing
  await scribble_at(Point { x: 845.0, y: 690.0 }, 0x5a3a35)
}

// The page is the visitor's from the moment that they touch it.
pub fn stop() {
  play.stop()
  @stroke.clear()
}

fn scribble_at(start: Point, with_color: Color) {
  claim before errands.run(_) { studio.drawing?.key == Sample.garden.name }

  @color = with_color
  for i in 0..45 {
    @stroke.push(Point {
      x: start.x + F64(i) * 2.4 + 10.0 * (F64(i) * 0.6).sin(),
      y: start.y - 28.0 * (F64(i) * 0.6).cos(),
    })

    await sleep(20ms)
  }

  drawn = replace(edit @stroke, [])

  // A screen reader can open another sketch without a press or a key.
  if studio.drawing?.key == Sample.garden.name { errands.run(:scribble(drawn, :fill, with_color)) }
}
