// The sheet that people scribble on. One pointer scribbles, and two move and zoom the sheet.
import extra/gestures { Motion }
import extra/zoomable/buttons { Buttons }
import extra/zoomable/zoom { Extent, Zoom, point_at }
import ../artwork { Artwork }
import ../playback
import ../rules/point { Point }
import ../rules/stylus { Stylus }
import ../studio
import ./layers { Layers }
import ./overlay { Overlay }
import ./paintbox

const most_zoom = 8.0

pub view Paper(drawing: Artwork) {
  var stylus = Stylus()
  var pointers = gestures.Pointers.new()
  var magnified = Zoom.new()

  // Where the mouse is, or where the arrow keys have moved to.
  var cursor: Point? = none

  live size = Point { x: F64(drawing.width), y: F64(drawing.height) }

  fn point_of(event: PointerEvent) -> Point {
    Point {
      x: point_at(event.x, @magnified.x, @magnified.scale, filling(event.width)) * @size.x,
      y: point_at(event.y, @magnified.y, @magnified.scale, filling(event.height)) * @size.y,
    }
  }

  fn follow(motion: Motion, width: F64, height: F64) {
    @magnified.follow(motion, filling(width), filling(height), most_zoom)
  }

  fn zoom_by(scale: F64) {
    follow(Motion { x: @size.x / 2.0, y: @size.y / 2.0, scale }, @size.x, @size.y)
  }

  fn press(event: PointerEvent) {
    // The right button opens a menu, and then its release may never be heard.
    if event.button > 1 { return }
    @pointers.press(event)
    if event.button == 0 and @pointers.count() == 1 {
      @stylus.press(event.id, point_of(event))
    } else {
      @stylus.cancel()
    }
  }

  fn move(event: PointerEvent) {
    @cursor = if event.touch { none } else { point_of(event) }
    @stylus.move(event.id, point_of(event))
    motion = @pointers.move(event) else return
    if not @stylus.is_down() { follow(motion, event.width, event.height) }
  }

  fn lift(event: PointerEvent) {
    @pointers.lift(event)
    if @stylus.lift(event.id) is some(stroke) { scribble(stroke) }
  }

  // Until the sheet is enlarged, a plain turn of the wheel is left to scroll the page.
  fn turn_wheel(event: PointerEvent) {
    if @magnified.scale == 1.0 and not (event.ctrl or event.meta) { return }
    event.prevent_default()
    follow(gestures.wheel(event), event.width, event.height)
  }

  fn press_key(event: KeyEvent) {
    at = @cursor else Point { x: @magnified.x * @size.x, y: @magnified.y * @size.y }
    stride = if event.shift { 60.0 } else { 10.0 }
    match event.key {
      "ArrowLeft" => move_cursor(at.x - stride, at.y)
      "ArrowRight" => move_cursor(at.x + stride, at.y)
      "ArrowUp" => move_cursor(at.x, at.y - stride)
      "ArrowDown" => move_cursor(at.x, at.y + stride)
      "Enter" | " " => scribble([at])
      "Escape" => @stylus.cancel()
      else => return
    }

    event.prevent_default()
  }

  // An enlarged sheet follows the cursor, as far as its edges allow.
  fn move_cursor(x: F64, y: F64) {
    @cursor = Point { x: x.clamp(0.0, @size.x - 1.0), y: y.clamp(0.0, @size.y - 1.0) }
    @magnified = Zoom.new(@magnified.scale, x / @size.x, y / @size.y)
    zoom_by(1.0)
  }

  <div class="easel" style.--shape={@size.x / @size.y}>
    <div
      id="paper"
      class="paper"
      role="application"
      tabindex="0"
      aria-label="Scribble here, or move with the arrow keys and press Enter"
      aria-busy={not studio.is_ready or playback.is_playing}
      on.pointerdown={press(event)}
      on.pointermove={move(event)}
      on.pointerup={lift(event)}
      on.pointercancel={
        @pointers.cancel(event)
        @stylus.cancel()
      }
      on.pointerleave={@cursor = none}
      on.wheel={turn_wheel(event)}
      on.keydown={press_key(event)}
    >
      <div
        class="sheet"
        style.scale={@magnified.scale}
        style.translate="{(0.5 - @magnified.x) * @magnified.scale * 100.0}% {(0.5 - @magnified.y) * @magnified.scale * 100.0}%"
      >
        <Layers drawing={drawing}/>
        <Overlay drawing={drawing} stroke={@stylus.points} cursor={@cursor}/>
      </div>
    </div>
    <Buttons
      can_zoom_in={@magnified.scale < most_zoom}
      can_zoom_out={@magnified.scale > 1.0}
      on.zoom={zoom_by(value)}
    />
  </div>
}

// Before it's enlarged, the sheet just fills its frame.
fn filling(frame: F64) -> Extent { Extent.new(frame, frame) }

fn scribble(stroke: [Point]) {
  studio.release_dog(stroke, paintbox.tool, paintbox.scribble_color)
}
