// Which part of the sheet is in view.
import extra/gestures { Motion }
import extra/zoomable/buttons { Buttons }
import extra/zoomable/zoom { Extent, Zoom, point_at }
import ../rules/point { Point }

const most_zoom = 8.0

pub var in_view = Zoom.new()

pub fn show_all() { @in_view = Zoom.new() }

// The point of a sheet of this size that's under the pointer.
pub fn point_under(event: PointerEvent, size: Point) -> Point {
  Point {
    x: point_at(event.x, @in_view.x, @in_view.scale, filling(event.width)) * size.x,
    y: point_at(event.y, @in_view.y, @in_view.scale, filling(event.height)) * size.y,
  }
}

pub fn follow(motion: Motion, width: F64, height: F64) {
  @in_view.follow(motion, filling(width), filling(height), most_zoom)
}

// Brings a point as near to the middle as the sheet's edges allow. Each share is from 0 to 1.
pub fn look_at(across: F64, down: F64) {
  @in_view = Zoom.new(@in_view.scale, across, down)
  zoom_by(1.0)
}

// A zoom about the middle comes out the same in a frame of any size.
fn zoom_by(scale: F64) { follow(Motion { x: 50.0, y: 50.0, scale }, 100.0, 100.0) }

// Before it's enlarged, the sheet just fills its frame.
fn filling(frame: F64) -> Extent { Extent.new(frame, frame) }

pub view ZoomPanel() {
  <section>
    <h2>"Zoom " <small id="zoom">"{(@in_view.scale * 100.0).to_fixed(0)}%"</small></h2>
    <Buttons
      can_zoom_in={@in_view.scale < most_zoom}
      can_zoom_out={@in_view.scale > 1.0}
      on.zoom={zoom_by(value)}
    />
  </section>
}
