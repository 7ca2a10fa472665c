// The drawing that's open, and what has been done to it.
import storage
import extra/undo
import ./artwork { Artwork }
import ./canvases { bytes_of }
import ./hints
import ./playback
import ./rules/color { Color }
import ./rules/coloring { Coloring }
import ./rules/fence { Fence, tapped }
import ./rules/footing { Footing, put_back, spots_on_pencil, undisturbed }
import ./rules/layer { Dab, paint }
import ./rules/outing { Outing }
import ./rules/pack { dabs_for_the_rest }
import ./rules/point { Point }
import ./rules/scaling { Span }
import ./rules/scribble { Tool, apply, meets_any, rooms_with }
import ./rules/stick { Stick }
import ./rules/stroke { dabs_along }
import ./rules/tracing { Tracing }
import ./surveying { Survey }

// Each drawing's coloring, by the drawing's key.
live saved = storage.records<Coloring>("colorings", on.outside_change: follow_other_tab())

pub live is_loading = @saved.is_loading

pub var drawing: Artwork? = none

// How many times a drawing has been opened. Its key may be the same as before, with no plan left.
var openings = 0

pub var coloring = Coloring {}
pub var history = undo.History<Coloring>.new(max_steps: 200)

// Whether the latest step was a change of stick. A run of those is undone as one.
var is_trying_sticks = false

// It's none until the drawing has been measured. After the stick, the fences or the switch for blue
// pencil change, it's out of date for a moment.
pub var survey: Survey? = none

// The plan and the dabs always fit the drawing that's open, whatever was under way when it opened.
tested claim if @drawing is some(current) {
  (if @survey is some(found) {
    found.plan.sketch.width == current.width and found.plan.sketch.height == current.height
  }) and @coloring.dabs.all(dab => dab.spot < current.width * current.height)
}

pub live is_ready = @survey is some(found)
  and found.walls == @coloring.walls()
  and found.plan.stick == @coloring.stick

// Whether a fence or the switch may have put a wall in a dab's way. The rooms that are showing can
// still have walls that the coloring has just lost.
live has_changed_walls =
  @coloring.has_changed_walls() or (@survey is some(found) and not found.walls.are_as_drawn())

live footing = if @has_changed_walls { find_footing() else undisturbed() } else { undisturbed() }

// The dabs as they count, which isn't where they were put if a wall is in their way.
pub live counted = @footing.all(@coloring.dabs)

pub live room_count = @survey?.plan.rooms.size else 0
pub live colored_count = @survey.map(found => rooms_with(found.plan, @counted).size) else 0

live flats: Frozen<List<i32>>? = @survey.map(found => Frozen.of(paint(found.plan, @counted)))

fn find_footing() -> Footing? {
  (current, found) = (try @drawing, try @survey)
  on_pencil = if @coloring.was_colored_without_pencil and not found.walls.ignores_pencil {
    spots_on_pencil(current.scan, current.scan_without_pencil, found.plan.sketch, @coloring.dabs)
  } else {
    Set<Int>()
  }

  Footing(found.tracing, found.plan, @coloring.dabs, on_pencil: on_pencil)
}

// The color of each pixel, at a size that the drawing is shown or saved at.
pub fn layer_at(width: Span, height: Span) -> List<i32>? {
  claim if result is some(colors) {
    last Tracing.layer(_, _, across, down) returned drawn
      and drawn == colors
      and across == width
      and down == height
  }

  (try @survey).tracing.layer(try @flats, width, height)
}

pub fn open(take chosen: Artwork) {
  if @drawing?.key == chosen.key { return }
  @drawing = chosen
  @openings += 1
  @survey = none
  start_from(saved_coloring())
}

fn saved_coloring() -> Coloring {
  current = @drawing else return Coloring {}
  (@saved.all.get(current.key) else return Coloring {}).within(current.width * current.height)
}

fn start_from(take earlier: Coloring) {
  playback.stop()
  @coloring = earlier
  @history.clear()
  @is_trying_sticks = false
}

// The history goes, since Undo would otherwise erase the other tab's work.
fn follow_other_tab() {
  theirs = saved_coloring()
  if theirs != @coloring { start_from(theirs) }
}

fn save() {
  if @drawing is some(current) { @saved.set(current.key, @coloring) }
}

// Keeps a change, as a step for Undo. A change of stick that follows another joins its step.
fn take_step(take changed: Coloring, is_stick: Bool = false) {
  if not (is_stick and @is_trying_sticks) { @history.record(@coloring) }
  @is_trying_sticks = is_stick
  @coloring = changed
  save()
}

pub fn set_stick(stick: Stick) {
  if stick == @coloring.stick { return }
  playback.stop()
  take_step(Coloring { ..@coloring, stick }, is_stick: true)
}

fn set_dabs(take dabs: List<Dab>) {
  if dabs != @coloring.dabs { take_step(@coloring.with_dabs(dabs)) }
}

fn change_walls(take changed: Coloring) {
  if changed == @coloring { return }
  playback.stop()
  take_step(changed)
}

pub fn put_up(fence: Fence) { change_walls(@coloring.with_fence(fence)) }

// A spot is `magnification` screen pixels across.
pub fn take_down(tap: Point, magnification: F64) {
  index = tapped(@coloring.fences, tap, magnification)
    else return hints.show("Drag to put up a fence. Tap on one to take it down.")
  change_walls(@coloring.without_fence(index))
}

pub fn take_all_down() { change_walls(Coloring { ..@coloring, fences: [] }) }

pub fn turn_switch(ignores_pencil: Bool) {
  // After a reload, it can be turned before the picture has been read.
  await until @drawing is not none
  change_walls(@coloring.ignoring_pencil(ignores_pencil))
}

pub fn wipe_all() {
  playback.stop()
  set_dabs([])
}

pub fn step_back() {
  playback.stop()
  @is_trying_sticks = false
  if @history.undo(edit @coloring) { save() }
}

pub fn step_forward() {
  playback.stop()
  @is_trying_sticks = false
  if @history.redo(edit @coloring) { save() }
}

task keep_survey_up_to_date {
  restart on @openings, @coloring.stick, @coloring.walls()

  current = @drawing else return
  if @is_ready { return }
  (walls, stick) = (@coloring.walls(), @coloring.stick)

  // The slider may still be moving.
  if @survey is some(last) and last.plan.stick != stick { await sleep(120ms) }

  if @survey is some(last) and last.walls == walls {
    @survey = await last.with_stick(stick)
  } else {
    @survey = await surveying.survey(current, walls, stick, @survey?.plan.sketch)
    move_old_dabs_off_walls()
  }
}

// This rewrites what's kept, and is no step for Undo.
fn move_old_dabs_off_walls() {
  // Neither a fence nor the switch may move a dab for good.
  if @has_changed_walls { return }
  found = @survey else return
  dabs = @coloring.dabs.filter_map(dab => put_back(found.tracing, found.plan.sketch, dab))
  if dabs != @coloring.dabs {
    @coloring.dabs = dabs
    save()
  }
}

fn wait_for_rooms() {
  while not @is_ready {
    await until @is_ready

    // The new rooms are painted before a dog runs over them.
    _ = await Window.next_frame()
  }
}

pub fn release_dog(stroke: List<Point>, tool: Tool, color: Color) {
  // The dabs come from this stroke and color, and the tool does the rest.
  claim before dabs_along(_, _, _, drawn, chosen) { identical(drawn, stroke) and chosen == color }
  claim before apply(_, _, used, fresh, _) {
    used == tool and last dabs_along returned dabs and dabs == fresh
  }

  claim before set_dabs(dabs) {
    last apply(_, earlier, _, _, _) returned applied
      and applied == dabs
      and earlier == @coloring.dabs
  }

  await wait_for_rooms()
  current = @drawing else return
  found = @survey else return
  fresh = dabs_along(found.tracing, found.plan, current.scan_without_pencil, stroke, color)
  if fresh.is_empty() {
    return hints.show("That's on a line. Scribble on the paper beside it.")
  }

  if tool == :wipe and not meets_any(found.plan, @counted, fresh) {
    return hints.show("There's no color there to wipe off.")
  }

  set_dabs(apply(found.plan, @coloring.dabs, tool, fresh, footing: @footing))
  show_dogs(found, fresh)
}

pub fn release_pack() {
  // The pack keeps every dab that's there, and adds only its own.
  claim before set_dabs(dabs) {
    last dabs_for_the_rest returned fresh and dabs == @coloring.dabs + fresh
  }

  await wait_for_rooms()
  current = @drawing else return
  found = @survey else return
  suggestions = current.suggestions.map(picture => bytes_of(picture, current.width, current.height))
  earlier = @coloring.dabs
  fresh = dabs_for_the_rest(found.plan, @counted, suggestions)
  set_dabs(earlier + fresh)
  show_dogs(found, fresh)
}

fn show_dogs(found: Survey, fresh: [Dab]) {
  if playback.wants_motion() and @flats is some(flats) {
    playback.play(Outing(found.plan, found.gaps, fresh, flats))
  }
}

pub fn forget(key: Str) { @saved.remove(key) }
