// The sheet that people scribble on. One pointer scribbles, and two move and zoom the sheet.
import browser
import extra/gestures
import ../artwork { Artwork }
import ../errands
import ../playback
import ../rules/fence { Fence }
import ../rules/point { Point }
import ../rules/stylus { Stylus }
import ../studio
import ./layers { Layers }
import ./magnifier
import ./overlay { Overlay }
import ./paintbox

// The keys draw a fence as a pointer would, under a number that none has.
const keys = -1

pub view Paper(drawing: Artwork) {
  var stylus = Stylus()
  var pointers = gestures.Pointers.new()

  // Where the mouse is, or where the arrow keys have moved to.
  var cursor: Point? = none

  live zoom = magnifier.in_view
  live size = Point { x: F64(drawing.width), y: F64(drawing.height) }

  task start_whole { magnifier.show_all() }

  task drop_keyed_fence {
    restart on paintbox.tool

    _ = @stylus.lift(keys)
  }

  fn point_of(event: PointerEvent) -> Point { magnifier.point_under(event, @size) }

  fn press(event: PointerEvent) {
    // The right button opens a menu, and then its release may never be heard.
    if event.button > 1 { return }
    @pointers.press(event)
    if event.button == 0 and @pointers.count() == 1 {
      @stylus.press(event.id, point_of(event))
    } else {
      @stylus.cancel()
    }
  }

  fn move(event: PointerEvent) {
    @cursor = if event.touch { none } else { point_of(event) }
    @stylus.move(event.id, point_of(event))
    motion = @pointers.move(event) else return
    if not @stylus.is_down() { magnifier.follow(motion, event.width, event.height) }
  }

  fn lift(event: PointerEvent) {
    is_tap = @pointers.lift(event)
    if @stylus.lift(event.id) is some(stroke) { finish(stroke, is_tap) }
  }

  fn finish(stroke: [Point], is_tap: Bool) {
    errands.run(match paintbox.tool {
      :dog(tool) => :scribble(stroke, tool, paintbox.scribble_color)
      :fence if is_tap => :take_down(stroke[0], magnification())
      :fence => :put_up(Fence { points: stroke })
    })
  }

  // How many screen pixels there are across a spot.
  fn magnification() -> F64 {
    document.element("div#paper").get_bounding_client_rect().width * @zoom.scale / @size.x
  }

  // Until the sheet is enlarged, a plain turn of the wheel is left to scroll the page.
  fn turn_wheel(event: PointerEvent) {
    if @zoom.scale == 1.0 and not (event.ctrl or event.meta) { return }
    event.prevent_default()
    magnifier.follow(gestures.wheel(event), event.width, event.height)
  }

  fn press_key(event: KeyEvent) {
    // The mouse may have moved the cursor since a fence was begun.
    fence_end = if @stylus.follows(keys) { @stylus.points.last() } else { none }
    at = fence_end else @cursor else Point { x: @zoom.x * @size.x, y: @zoom.y * @size.y }
    stride = (if event.shift { 60.0 } else { 10.0 }) / @zoom.scale
    match event.key {
      "ArrowLeft" => move_cursor(at.x - stride, at.y)
      "ArrowRight" => move_cursor(at.x + stride, at.y)
      "ArrowUp" => move_cursor(at.x, at.y - stride)
      "ArrowDown" => move_cursor(at.x, at.y + stride)
      "Enter" | " " if paintbox.tool == :fence => if not event.repeat { start_or_end_fence(at) }
      "Enter" | " " => finish([at], true)
      "Escape" => @stylus.cancel()
      else => return
    }

    event.prevent_default()
  }

  fn start_or_end_fence(at: Point) {
    stroke = @stylus.lift(keys) else return @stylus.press(keys, at)
    finish(stroke, stroke.all(point => point == at))
  }

  fn move_cursor(x: F64, y: F64) {
    to = Point { x: x.clamp(0.0, @size.x - 1.0), y: y.clamp(0.0, @size.y - 1.0) }
    @cursor = to
    @stylus.move(keys, to)
    magnifier.look_at(x / @size.x, y / @size.y)
  }

  <div
    id="paper"
    class="paper"
    role="application"
    tabindex="0"
    aria-label={
      if paintbox.tool == :fence {
        "Drag a fence here, or press Enter, move with the arrow keys and press Enter again"
      } else {
        "Scribble here, or move with the arrow keys and press Enter"
      }
    }
    aria-busy={not studio.is_ready or playback.is_playing}
    style.--shape={@size.x / @size.y}
    on.pointerdown={press(event)}
    on.pointermove={move(event)}
    on.pointerup={lift(event)}
    on.pointercancel={
      @pointers.cancel(event)
      @stylus.cancel()
    }
    on.pointerleave={@cursor = none}
    on.wheel={turn_wheel(event)}
    on.keydown={press_key(event)}
  >
    <div
      class="sheet"
      style.scale={@zoom.scale}
      style.translate="{(0.5 - @zoom.x) * @zoom.scale * 100.0}% {(0.5 - @zoom.y) * @zoom.scale * 100.0}%"
    >
      <Layers drawing={drawing}/>
      <Overlay drawing={drawing} stroke={@stylus.points} cursor={@cursor}/>
    </div>
  </div>
}
