// The sheet that people scribble on.
import ../artwork { Artwork }
import ../playback
import ../rules/color { for_style }
import ../rules/point { Point, path_through }
import ../studio
import ./dog { Pack }
import ./layers { Layers }
import ./marks { Dabs, Gaps, StickRing }
import ./paintbox
import ./stick_panel

data Stroke { pointer: Int, points: List<Point> }

pub view Paper(drawing: Artwork) {
  var stroke: Stroke? = none
  var hovered: Point? = none

  fn point_of(event: PointerEvent) -> Point {
    Point {
      x: event.x / event.width * F64(drawing.width),
      y: event.y / event.height * F64(drawing.height),
    }
  }

  fn press(event: PointerEvent) {
    if event.button == 0 {
      @stroke = Stroke { pointer: event.id, points: [point_of(event)] }
    }
  }

  fn move(event: PointerEvent) {
    @hovered = if event.touch { none } else { point_of(event) }
    if edit @stroke is some(held) and held.pointer == event.id { held.points.push(point_of(event)) }
  }

  fn lift(event: PointerEvent) {
    if @stroke?.pointer != event.id { return }
    finished = @stroke.take() else return
    studio.release_dog(finished.points, paintbox.tool, paintbox.scribble_color)
  }

  <div
    id="paper"
    class="paper"
    aria-busy={not studio.is_ready or playback.is_playing}
    style.--shape={F64(drawing.width) / F64(drawing.height)}
    on.pointerdown={press(event)}
    on.pointermove={move(event)}
    on.pointerup={lift(event)}
    on.pointercancel={@stroke = none}
    on.pointerleave={@hovered = none}
  >
    <Layers drawing={drawing}/>
    <svg viewBox="0 0 {drawing.width} {drawing.height}" aria-hidden="true">
      if paintbox.tool == :share { <Dabs width={drawing.width}/> }
      if stick_panel.shows_gaps { <Gaps/> }
      if @hovered is some(point) { <StickRing at={point}/> }
      if @stroke is some(held) {
        <path
          class="scribble"
          d={path_through(held.points)}
          stroke="{for_style(paintbox.scribble_color)}"
        />
      }
      <Pack/>
    </svg>
  </div>
}
