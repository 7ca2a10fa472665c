// Guides that are drawn over the sketch, in its coordinates. None of them is part of the picture.
import ../artwork { Artwork }
import ../demo
import ../rules/color { Color, for_style }
import ../rules/point { Point, middle_of, path_through }
import ../studio
import ./dog { Pack }
import ./paintbox
import ./stick_panel

pub view Overlay(drawing: Artwork, stroke: [Point], cursor: Point?) {
  <svg viewBox="0 0 {drawing.width} {drawing.height}" aria-hidden="true">
    if paintbox.tool == :share { <Dabs width={drawing.width}/> }
    if stick_panel.shows_gaps { <Gaps/> }
    if cursor is some(point) { <StickRing at={point}/> }
    if not stroke.is_empty() {
      <Scribble points={stroke} color={paintbox.scribble_color}/>
    }
    if not demo.stroke.is_empty() { <Scribble points={demo.stroke} color={demo.color}/> }
    <Pack/>
  </svg>
}

view Scribble(points: [Point], color: Color) {
  path = path_through(points)

  <path class="scribble-edge" d={path}/>
  <path class="scribble" d={path} stroke="{for_style(color)}"/>
}

// The disc that the stick sweeps, which changes color where it would hit a line.
view StickRing(at: Point) {
  sketch = studio.floor_plan?.floor else return
  spot = at.spot(sketch.width, sketch.height) else return
  stick = studio.coloring.stick

  <circle
    class="ring"
    class.stuck={not sketch.fits(stick, spot)}
    cx={at.x}
    cy={at.y}
    r={F64(stick) / 2.0}
  />
}

view Gaps() {
  <path class="gaps" d={studio.gaps.map(gap => path_through([gap.from, gap.to])).join(" ")}/>
}

// The earlier scribbles, from which a shared room's colors will race.
view Dabs(width: Int) {
  dots = studio.coloring.dabs.map(dab => path_through([middle_of(dab.spot, width)]))

  <path class="dabs" d={dots.join(" ")}/>
}
