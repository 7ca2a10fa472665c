// The dog, from above.
import ../playback
import ../rules/color { Color, for_style }
import ../rules/gaps { Gap }
import ../rules/outing { Dog }
import ../rules/point { Point }

// Every dog that's out, for an <svg> that has the sketch's coordinates.
pub view Pack() {
  for shown in playback.showing {
    <g class="outing" opacity={min((shown.outing.duration() - shown.time) * 4.0, 1.0)}>
      for i, dog in shown.outing.dogs key i {
        <Runner
          dog={dog}
          time={shown.time}
          stick={shown.outing.stick_at(shown.time) else dog.stick}
        />
      }
    </g>
  }
}

view Runner(dog: Dog, time: F64, stick: F64) {
  at = dog.point_at(time)
  has_arrived = time >= dog.arrival()

  for i, print in dog.route key i {
    if i > 0 and print.time < time < print.time + 0.7 {
      <path
        class="pawprint"
        transform="translate({print.point.x} {print.point.y}) rotate({dog.heading_at(print.time)}) translate(-30 {i % 2 * 14 - 7})"
        d="M-3 0h.1M3 -4h.1M5 0h.1M3 4h.1M-3 -2v4"
      />
    }
  }

  <g class="runner" transform="translate({at.x} {at.y}) rotate({dog.heading_at(time)})">
    <g class.bonking={has_arrived and dog.gap is not none}>
      <Figure
        stick={stick.clamp(min(8.0, dog.stick), dog.stick)}
        size={(dog.stick / 33.0).clamp(0.75, 1.4)}
        color={dog.color}
        is_running={not has_arrived}
      />
    </g>
  </g>
  if has_arrived and time < dog.arrival() + 1.0 and dog.gap is some(gap) {
    <Bonk gap={gap} dog={at}/>
  }
}

// The word goes above or below the gap, on the side away from the dog.
view Bonk(gap: Gap, dog: Point) {
  middle = gap.middle()
  is_below = middle.y > dog.y + 5.0 or middle.y < 70.0

  <g class="bonk">
    <line x1={gap.from.x} y1={gap.from.y} x2={gap.to.x} y2={gap.to.y}/>
    <text x={max(middle.x, 55.0)} y={middle.y + if is_below { 42.0 } else { -28.0 }}>
      "bonk!"
    </text>
  </g>
}

// The dog faces right, with the middle of its stick at the origin. The stick is drawn true to
// length.
pub view Figure(stick: F64, size: F64, color: Color, is_running: Bool) {
  <g class="dog" class.running={is_running}>
    <line class="stick-edge" y1={-stick / 2.0} y2={stick / 2.0}/>
    <line class="stick" y1={1.2 - stick / 2.0} y2={stick / 2.0 - 1.2}/>
    <g transform="scale({size})">
      <ellipse class="leg" cx="-27" cy="-10" rx="6" ry="3.4"/>
      <ellipse class="leg other" cx="-27" cy="10" rx="6" ry="3.4"/>
      <ellipse class="leg other" cx="-49" cy="-9.5" rx="6" ry="3.4"/>
      <ellipse class="leg" cx="-49" cy="9.5" rx="6" ry="3.4"/>
      <path class="tail" d="M-54 -3 Q-66 -5 -74 2 Q-64 4 -54 3Z"/>
      <ellipse cx="-38" rx="19" ry="10"/>
      <path class="patch" d="M-49 -6 q8 -5 13 -1 q3 8 -5 9 q-9 0 -8 -8Z"/>
      <path d="M-18 -9.5 L-23 -10 L-35 0 L-23 10 L-18 9.5Z" fill="{for_style(color)}"/>
      <ellipse cx="-2" rx="9" ry="5.4"/>
      <circle cx="-12" r="9.5"/>
      <path class="ear" d="M-11 -7 Q-15 -17 -25 -13 Q-23 -6 -11 -7Z"/>
      <path class="ear other" d="M-11 7 Q-15 17 -25 13 Q-23 6 -11 7Z"/>
      <path class="features" d="M-8 -3.8h.1M-8 3.8h.1M5.5 -1v2"/>
    </g>
  </g>
}
