// Guides that are drawn over the sketch, in its coordinates. None of them is part of the picture.
import ../artwork { Artwork }
import ../demo
import ../rules/color { Color, for_style }
import ../rules/point { Point, middle_of, path_through }
import ../studio
import ./dog { Pack }
import ./magnifier
import ./paintbox
import ./stick_panel

pub view Overlay(drawing: Artwork, stroke: [Point], cursor: Point?) {
  <svg viewBox="0 0 {drawing.width} {drawing.height}" aria-hidden="true">
    if paintbox.tool == :dog(:share) { <Dabs width={drawing.width}/> }
    if stick_panel.shows_gaps { <Gaps/> }
    if paintbox.tool == :fence or stick_panel.shows_gaps {
      for i, fence in studio.coloring.fences key i { <Railing points={fence.points}/> }
    }
    if cursor is some(point) { <StickRing at={point}/> }
    if not stroke.is_empty() {
      if paintbox.tool == :fence {
        <Railing points={stroke}/>
      } else {
        <Scribble points={stroke} color={paintbox.scribble_color}/>
      }
    }
    if not demo.stroke.is_empty() { <Scribble points={demo.stroke} color={demo.color}/> }
    <Pack/>
  </svg>
}

view Scribble(points: [Point], color: Color) {
  path = path_through(points)

  <path class="scribble-edge" d={path}/>
  <path class="scribble" d={path} stroke="{for_style(color)}"/>
}

// A fence has a dark stripe and a light one, so that it shows on any color. It's as thick at any
// zoom.
view Railing(points: [Point]) {
  path = path_through(points)

  <g class="fence" style.--zoom={magnifier.in_view.scale}>
    <path class="rail" d={path}/>
    <path class="posts" d={path}/>
  </g>
}

// The disc that the stick sweeps, which changes color where it would hit a line.
view StickRing(at: Point) {
  sketch = studio.survey?.plan.floor else return
  spot = at.spot(sketch.width, sketch.height) else return
  stick = studio.coloring.stick

  <circle
    class="ring"
    class.stuck={not sketch.fits(stick, spot)}
    cx={at.x}
    cy={at.y}
    r={F64(stick) / 2.0}
  />
}

view Gaps() {
  gaps = studio.survey?.gaps else []

  <path class="gaps" d={gaps.map(gap => path_through([gap.from, gap.to])).join(" ")}/>
}

// The earlier scribbles, from which a shared room's colors will race.
view Dabs(width: Int) {
  dots = studio.counted.map(dab => path_through([middle_of(dab.spot, width)]))

  <path class="dabs" d={dots.join(" ")}/>
}
