// The drawing that's open, and what has been done to it.
import storage
import worker
import extra/undo
import ./artwork { Artwork }
import ./canvases { bytes_of }
import ./hints
import ./playback
import ./rules/color { Color }
import ./rules/coloring { Coloring }
import ./rules/fence { Fence, tapped }
import ./rules/fencing { Fencing }
import ./rules/footing { Footing, put_back, spots_on_pencil, undisturbed }
import ./rules/gaps { Gap, find_gaps }
import ./rules/layer { Dab, paint }
import ./rules/lines { walls_off_lines }
import ./rules/outing { Outing }
import ./rules/pack { dabs_for_the_rest }
import ./rules/plan { Plan }
import ./rules/point { Point }
import ./rules/scaling { Span }
import ./rules/scan { Scan }
import ./rules/scribble { Tool, apply, meets_any, rooms_with }
import ./rules/sketch { Side, Sketch }
import ./rules/stick { Stick }
import ./rules/stroke { dabs_along }
import ./rules/tracing { Tracing }

// Each drawing's coloring, by the drawing's key.
live saved = storage.records<Coloring>("colorings", on.outside_change: follow_other_tab())

pub live is_loading = @saved.is_loading

pub var drawing: Artwork? = none

// How many times a drawing has been opened. Its key may be the same as before, with no plan left.
var openings = 0

pub var coloring = Coloring {}
pub var history = undo.History<Coloring>.new(max_steps: 200)

// Whether the latest step was a change of stick. A run of those is undone as one.
var is_trying_sticks = false

// It's none until the drawing has been measured. After the stick, the fences or the switch for blue
// pencil change, it's out of date for a moment.
pub var floor_plan: Frozen<Plan>? = none

// The tracing that goes with the plan, which is the same for any stick, the fences that both
// have, and whether both ignore blue pencil.
var tracing: Frozen<Tracing>? = none
var standing = List<Fence>()
var is_without_pencil = false

// The tracing for the plan that's being made. It's none until it has been traced.
var next_tracing: Frozen<Tracing>? = none

pub var gaps = List<Gap>()

// The plan and the dabs always fit the drawing that's open, whatever was under way when it opened.
tested claim if @drawing is some(current) {
  (if @floor_plan is some(plan) {
    plan.sketch.width == current.width and plan.sketch.height == current.height
  }) and @coloring.dabs.all(dab => dab.spot < current.width * current.height)
}

live is_measured = @floor_plan is not none
  and @standing == @coloring.fences
  and @is_without_pencil == @coloring.ignores_pencil

pub live is_ready = @is_measured and @floor_plan?.stick == @coloring.stick

live footing = if @coloring.has_changed_walls() or not @standing.is_empty() or @is_without_pencil {
  find_footing() else undisturbed()
} else {
  undisturbed()
}

// The dabs as they count, which isn't where they were put if a wall is in their way.
pub live counted = @footing.all(@coloring.dabs)

pub live room_count = @floor_plan?.rooms.size else 0
pub live colored_count = @floor_plan.map(plan => rooms_with(plan, @counted).size) else 0

live flats: Frozen<List<i32>>? = @floor_plan.map(it => Frozen.of(paint(it, @counted)))

fn find_footing() -> Footing? {
  (current, traced, plan) = (try @drawing, try @tracing, try @floor_plan)
  on_pencil = if @coloring.was_colored_without_pencil and not @is_without_pencil {
    spots_on_pencil(current.scan, current.scan_without_pencil, plan.sketch, @coloring.dabs)
  } else {
    Set<Int>()
  }

  Footing(traced, plan, @coloring.dabs, on_pencil: on_pencil)
}

// The color of each pixel, at a size that the drawing is shown or saved at.
pub fn layer_at(width: Span, height: Span) -> List<i32>? {
  claim if result is some(colors) {
    last Tracing.layer(_, _, across, down) returned drawn
      and drawn == colors
      and across == width
      and down == height
  }

  (try @tracing).layer(try @flats, width, height)
}

pub fn open(take chosen: Artwork) {
  if @drawing?.key == chosen.key { return }
  trace_pixels.stop()
  @drawing = chosen
  @openings += 1
  @floor_plan = none
  @tracing = none
  @gaps = []
  start_from(saved_coloring())
}

fn saved_coloring() -> Coloring {
  current = @drawing else return Coloring {}
  (@saved.all.get(current.key) else return Coloring {}).within(current.width * current.height)
}

fn start_from(take earlier: Coloring) {
  playback.stop()
  @coloring = earlier
  @history.clear()
  @is_trying_sticks = false
}

// The history goes, since Undo would otherwise erase the other tab's work.
fn follow_other_tab() {
  theirs = saved_coloring()
  if theirs != @coloring { start_from(theirs) }
}

fn save() {
  if @drawing is some(current) { @saved.set(current.key, @coloring) }
}

// Keeps a change, as a step for Undo. A change of stick that follows another joins its step.
fn take_step(take changed: Coloring, is_stick: Bool = false) {
  if not (is_stick and @is_trying_sticks) { @history.record(@coloring) }
  @is_trying_sticks = is_stick
  @coloring = changed
  save()
}

pub fn set_stick(stick: Stick) {
  if stick == @coloring.stick { return }
  playback.stop()
  take_step(Coloring { ..@coloring, stick }, is_stick: true)
}

fn set_dabs(take dabs: List<Dab>) {
  if dabs != @coloring.dabs { take_step(@coloring.with_dabs(dabs)) }
}

fn change_walls(take changed: Coloring) {
  if changed == @coloring { return }
  playback.stop()
  take_step(changed)
}

pub fn put_up(fence: Fence) { change_walls(@coloring.with_fence(fence)) }

// A spot is `magnification` screen pixels across.
pub fn take_down(tap: Point, magnification: F64) {
  index = tapped(@coloring.fences, tap, magnification)
    else return hints.show("Drag to put up a fence. Tap on one to take it down.")
  change_walls(@coloring.without_fence(index))
}

pub fn take_all_down() { change_walls(Coloring { ..@coloring, fences: [] }) }

pub fn turn_switch(ignores_pencil: Bool) {
  // After a reload, it can be turned before the picture has been read.
  await until @drawing is not none
  change_walls(@coloring.ignoring_pencil(ignores_pencil))
}

pub fn wipe_all() {
  playback.stop()
  set_dabs([])
}

pub fn step_back() {
  playback.stop()
  @is_trying_sticks = false
  if @history.undo(edit @coloring) { save() }
}

pub fn step_forward() {
  playback.stop()
  @is_trying_sticks = false
  if @history.redo(edit @coloring) { save() }
}

task find_rooms {
  restart on @openings, @coloring.stick, @coloring.fences, @coloring.ignores_pencil

  current = @drawing else return
  trace_pixels.stop()
  @next_tracing = @tracing
  if @is_ready { return }

  // The slider may still be moving.
  if @floor_plan is some(last) and last.stick != @coloring.stick { await sleep(120ms) }
  (fences, ignores_pencil) = (@coloring.fences, @coloring.ignores_pencil)
  known = if @is_measured { @floor_plan?.sketch } else { none }
  measured = known else await measure(current, fences, ignores_pencil)
  length = @coloring.stick
  var (plan, found) = await worker.run(() => survey(measured, length)) else survey(measured, length)
  await until @next_tracing is not none
  @tracing = @next_tracing
  @standing = fences
  @is_without_pencil = ignores_pencil
  if @tracing?.patches is some(patches) { plan.add_patches(patches) }

  // Two rooms may have met in a sliver that's now in a patch.
  @gaps = found.filter(gap => plan.room_of[gap.sides.0] != plan.room_of[gap.sides.1])
  @floor_plan = Frozen.of(plan)
}

fn survey(sketch: Frozen<Sketch>, stick: Stick) -> (Plan, List<Gap>) {
  plan = Plan(sketch, stick)
  found = find_gaps(plan)
  (plan, found)
}

fn measure(current: Artwork, fences: List<Fence>, ignores_pencil: Bool) -> Frozen<Sketch> {
  (width, height, scan) = (current.width, current.height, current.scan_for(ignores_pencil))
  bytes = current.lines.bytes_at(width, height)
  earlier = @floor_plan?.sketch
  found =
    await worker.run(() => read_sketch(bytes, scan, width, height, fences, ignores_pencil, earlier))
  (measured, fencing) =
    found else read_sketch(bytes, scan, width, height, fences, ignores_pencil, earlier)
  sketch = Frozen.of(measured)
  trace_pixels(scan, sketch, Frozen.of(fencing), ignores_pencil)
  sketch
}

fn read_sketch(
  bytes: [u8],
  scan: Scan,
  width: Side,
  height: Side,
  fences: [Fence],
  ignores_pencil: Bool,
  earlier: Frozen<Sketch>?,
) -> (Sketch, Fencing) {
  claim if result.1.over(scan) returns fenced {
    walls_off_lines(result.0.ink, fenced, result.0.width, result.0.height)
  }

  fencing = Fencing(fences, scan, width, height)
  walls = fencing.walls(Scan(bytes, width, height, ignores_pencil: ignores_pencil), scan)
  sketch = if earlier is some(before) {
    before.redrawn(walls)
  } else {
    Sketch(width, height, walls)
  }

  (sketch, fencing)
}

fn trace_fenced(scan: Scan, sketch: Sketch, fencing: Fencing) -> Tracing {
  Tracing(fencing.over(scan), sketch, fencing: fencing)
}

// This goes on while the rooms are being found.
action trace_pixels(
  scan: Frozen<Scan>,
  sketch: Frozen<Sketch>,
  fencing: Frozen<Fencing>,
  ignores_pencil: Bool,
) {
  restart if running

  @next_tracing = none
  found = await worker.run(() => trace_fenced(scan, sketch, fencing))
  traced = Frozen.of(found else trace_fenced(scan, sketch, fencing))
  @next_tracing = traced

  // Neither a fence nor the switch may move a dab for good.
  if @coloring.has_changed_walls() or traced.fenced is not none or ignores_pencil { return }
  dabs = @coloring.dabs.filter_map(dab => put_back(traced, sketch, dab))
  if dabs != @coloring.dabs {
    @coloring.dabs = dabs
    save()
  }
}

fn wait_for_rooms() {
  while not @is_ready {
    await until @is_ready

    // The new rooms are painted before a dog runs over them.
    _ = await Window.next_frame()
  }
}

pub fn release_dog(stroke: List<Point>, tool: Tool, color: Color) {
  // The dabs come from this stroke and color, and the tool does the rest.
  claim before dabs_along(_, _, _, drawn, chosen) { identical(drawn, stroke) and chosen == color }
  claim before apply(_, _, used, fresh, _) {
    used == tool and last dabs_along returned dabs and dabs == fresh
  }

  claim before set_dabs(dabs) {
    last apply(_, earlier, _, _, _) returned applied
      and applied == dabs
      and earlier == @coloring.dabs
  }

  await wait_for_rooms()
  current = @drawing else return
  plan = @floor_plan else return
  traced = @tracing else return
  fresh = dabs_along(traced, plan, current.scan_without_pencil, stroke, color)
  if fresh.is_empty() {
    return hints.show("That's on a line. Scribble on the paper beside it.")
  }

  if tool == :wipe and not meets_any(plan, @counted, fresh) {
    return hints.show("There's no color there to wipe off.")
  }

  set_dabs(apply(plan, @coloring.dabs, tool, fresh, footing: @footing))
  show_dogs(plan, fresh)
}

pub fn release_pack() {
  // The pack keeps every dab that's there, and adds only its own.
  claim before set_dabs(dabs) {
    last dabs_for_the_rest returned fresh and dabs == @coloring.dabs + fresh
  }

  await wait_for_rooms()
  current = @drawing else return
  plan = @floor_plan else return
  suggestions = current.suggestions.map(picture => bytes_of(picture, current.width, current.height))
  earlier = @coloring.dabs
  fresh = dabs_for_the_rest(plan, @counted, suggestions)
  set_dabs(earlier + fresh)
  show_dogs(plan, fresh)
}

fn show_dogs(plan: Plan, fresh: [Dab]) {
  if playback.wants_motion() and @flats is some(flats) {
    playback.play(Outing(plan, @gaps, fresh, flats))
  }
}

pub fn forget(key: Str) { @saved.remove(key) }
