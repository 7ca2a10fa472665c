// Finds a drawing's rooms. That can take seconds, so it's done in workers.
import worker
import ./artwork { Artwork }
import ./rules/coloring { Walls }
import ./rules/fencing { Fencing }
import ./rules/gaps { Gap, find_gaps }
import ./rules/lines { walls_off_lines }
import ./rules/plan { Plan }
import ./rules/scan { Scan }
import ./rules/sketch { Side, Sketch }
import ./rules/stick { Stick }
import ./rules/tracing { Tracing }

// All that has been measured of a drawing with these walls. The tracing is the same for any stick.
pub data Survey { walls: Walls, tracing: Frozen<Tracing>, plan: Frozen<Plan>, gaps: List<Gap> }

// Measures the drawing afresh. It's quicker with its sketch from when the walls were different.
pub fn survey(drawing: Artwork, walls: Walls, stick: Stick, earlier: Frozen<Sketch>?) -> Survey {
  (width, height, scan) = (drawing.width, drawing.height, drawing.scan_for(walls.ignores_pencil))
  bytes = drawing.lines.bytes_at(width, height)
  (sketch, fencing) = await in_worker(() => read_sketch(bytes, scan, width, height, walls, earlier))
  (tracing, rooms) = await all(
    () => await in_worker(() => Frozen.of(Tracing(fencing.over(scan), sketch, fencing: fencing))),
    () => await in_worker(() => find_rooms(sketch, stick)),
  )

  put_together(walls, tracing, rooms)
}

// Only the rooms have to be found again for another stick.
pub fn Survey.with_stick(self, stick: Stick) -> Survey {
  sketch = @plan.sketch
  put_together(@walls, @tracing, await in_worker(() => find_rooms(sketch, stick)))
}

// If a worker's script can't be loaded, as when the network has gone, the page does the work
// itself.
fn in_worker<R: Owned + Copy>(work: pure fn() -> R uses nothing) -> R {
  await worker.run(work) else work()
}

fn read_sketch(
  bytes: [u8],
  scan: Scan,
  width: Side,
  height: Side,
  walls: Walls,
  earlier: Frozen<Sketch>?,
) -> (Frozen<Sketch>, Fencing) {
  claim if result.1.over(scan) returns fenced {
    walls_off_lines(result.0.ink, fenced, result.0.width, result.0.height)
  }

  fencing = Fencing(walls.fences, scan, width, height)
  ink = fencing.walls(Scan(bytes, width, height, ignores_pencil: walls.ignores_pencil), scan)
  sketch = if earlier is some(before) { before.redrawn(ink) } else { Sketch(width, height, ink) }
  (Frozen.of(sketch), fencing)
}

// The rooms but for the patches, which have to wait for the tracing.
data Rooms { plan: Plan, gaps: List<Gap> }

fn find_rooms(sketch: Frozen<Sketch>, stick: Stick) -> Rooms {
  plan = Plan(sketch, stick)
  Rooms { gaps: find_gaps(plan), plan }
}

fn put_together(walls: Walls, tracing: Frozen<Tracing>, take rooms: Rooms) -> Survey {
  var Rooms { plan, gaps } = take rooms
  if tracing.patches is some(patches) { plan.add_patches(patches) }

  // Two rooms may have met in a sliver that's now in a patch.
  gaps.retain(gap => plan.room_of[gap.sides.0] != plan.room_of[gap.sides.1])
  Survey { walls, tracing, plan: Frozen.of(plan), gaps }
}
