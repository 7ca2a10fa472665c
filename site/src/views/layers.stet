// The two canvases: the flat color, and the lines above it.
import browser
import ../artwork { Artwork }
import ../canvases { pen_of, shrunk }
import ../playback
import ../rules/layer { put_pixel, to_bytes }
import ../studio
import ./magnifier

// In milliseconds. A hidden tab gets no frames, and its dogs wait for it.
const longest_frame = 250.0

// A browser shrinks a canvas roughly, and can lose thin lines. Enlarged, a coarse canvas's color
// would stick out past them. So both are redrawn at about the size at which they're seen.
pub view Layers(drawing: Artwork) {
  var screen_pixels = 1200.0

  live longest_side = (@screen_pixels * magnifier.in_view.scale.ceil()).to_int_clamped(1, 4000)

  fn measure(canvas: HTMLCanvasElement) {
    @screen_pixels = F64(max(canvas.client_width, canvas.client_height)) * window.device_pixel_ratio
  }

  task redraw {
    restart on @longest_side

    await next_draw()
    drawing.lines.show_on(document.element("canvas#lines"), @longest_side)
  }

  <Flats drawing={drawing} longest_side={max(@longest_side, max(drawing.width, drawing.height))}/>
  <canvas
    id="lines"
    role="img"
    aria-label={drawing.title}
    on.mount={ResizeObserver(_ => measure(element)).observe(element)}
  ></canvas>
}

view Flats(drawing: Artwork, longest_side: Int) {
  // These stay as they are while a dog is out, since a change of size wipes the canvas.
  var width = Int(drawing.width)
  var height = Int(drawing.height)

  live layer = studio.layer_at(@width, @height).map(it => Frozen.of(it))

  task repaint {
    run while not playback.is_playing
    restart on @layer, longest_side

    (@width, @height) = shrunk(drawing.scan.width, drawing.scan.height, longest_side)
    await next_draw()
    colors = @layer else return
    flats_pen()
      .put_image_data(ImageData(Uint8ClampedArray(to_bytes(colors)), @width, @height), 0, 0)
  }

  // Each spot is shown as the layer has it now, so an outing that a later one has overtaken doesn't
  // leave an old color behind.
  task spread {
    run while playback.is_playing

    var last_frame = await Window.next_frame()
    (across, down, columns, rows) = (@width, @height, drawing.width, drawing.height)
    pen = flats_pen()
    pixels = pen.get_image_data(0, 0, across, down)
    loop {
      now = await Window.next_frame()
      colors = @layer else return
      reached = playback.advance(min(now - last_frame, longest_frame) / 1000.0)
      last_frame = now
      pixels.data.update((edit bytes) => {
        for spot in reached {
          (column, row) = (spot % columns, spot / columns)
          for y in row * down / rows..(row + 1) * down / rows {
            for x in column * across / columns..(column + 1) * across / columns {
              put_pixel(edit bytes, y * across + x, colors[y * across + x])
            }
          }
        }
      })

      pen.put_image_data(pixels, 0, 0)
    }
  }

  <canvas id="flats" width={@width} height={@height} aria-hidden="true"></canvas>
}

fn flats_pen() -> CanvasRenderingContext2D {
  pen_of(document.element("canvas#flats"), is_read_back: true)
}
