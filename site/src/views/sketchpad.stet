// A pad for drawing a new sketch. It's apart from the coloring, which never changes any lines.
import browser
import json { Json }
import storage
import widgets/dialog
import widgets/toasts
import ../gallery/inking { inked }
import ../gallery/shapes { line, sheet_height, sheet_width }
import ../library
import ../rules/point { Point, path_through }
import ../rules/stylus { Stylus }

data Pad { paths: List<Text> = [] }
Pad is Json

// This is kept in the browser, so that closing the dialog or the tab by mistake loses nothing.
live pad = storage.slot("pad", Pad {})
live paths = @pad.value.paths

pub view Sketchpad(on.close) {
  var stylus = Stylus()

  action finish() {
    skip if running

    finished = @paths
    png = await inked(finished.map(path => line(path)), 1.0).convert_to_blob() catch _ {
      return toasts.show("This browser couldn't make a picture of it.", kind: :error)
    }

    library.add(File([png], "My sketch.png", type: "image/png"))
    @pad.change(it => it.paths.retain(path => not finished.has(path)))
    await on.close()
  }

  <dialog.Dialog class="sketchpad" aria-label="Draw a sketch" on.close={on.close()}>
    <h2>"Draw a sketch"</h2>
    <p class="muted">"Be as sloppy as you like. The dog doesn't mind small gaps."</p>
    <svg
      id="pad"
      viewBox="0 0 {sheet_width} {sheet_height}"
      role="img"
      aria-label="A sketch of {@paths.size.with_noun("line", "lines")}"
      on.pointerdown={
        if event.button == 0 {
          @stylus.press(event.id, point_of(event), is_finger: event.touch)
        }
      }
      on.pointermove={@stylus.move(event.id, point_of(event))}
      on.pointerup={if @stylus.lift(event.id) is some(stroke) { add_line(path_through(stroke)) }}
      on.pointercancel={_ = @stylus.lift(event.id)}
    >
      <path d={@paths.join(" ")}/>
      <path d={path_through(@stylus.points)}/>
    </svg>
    <footer>
      <button disabled={@paths.is_empty()} on.click={_ = @pad.change(it => it.paths.pop())}>
        "Undo a line"
      </button>
      <button on.click={on.close()}>"Close"</button>
      <button class="primary" disabled={@paths.is_empty()} on.click={finish()}>
        "Color it in"
      </button>
    </footer>
  </dialog.Dialog>
}

fn add_line(path: Text) { @pad.change(it => it.paths.push(path)) }

fn point_of(event: PointerEvent) -> Point {
  Point {
    x: event.x / event.width * F64(sheet_width),
    y: event.y / event.height * F64(sheet_height),
  }
}
