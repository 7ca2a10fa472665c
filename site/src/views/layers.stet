// The two canvases: the flat color, and the lines above it.
import browser
import ../artwork { Artwork }
import ../canvases { pen_of, show }
import ../playback
import ../rules/layer { put_pixel, to_bytes }
import ../studio
import ./magnifier

// In milliseconds. A hidden tab gets no frames, and its dogs wait for it.
const longest_frame = 250.0

pub view Layers(drawing: Artwork) {
  task repaint {
    run while not playback.is_playing
    restart on studio.flats

    await next_draw()
    flats = studio.flats else return
    pixels = ImageData(Uint8ClampedArray(to_bytes(flats)), drawing.width, drawing.height)
    flats_pen().put_image_data(pixels, 0, 0)
  }

  // Each spot is shown as the layer has it now, so an outing that a later one has overtaken doesn't
  // leave an old color behind.
  task spread {
    run while playback.is_playing

    var last_frame = await Window.next_frame()
    pen = flats_pen()
    pixels = pen.get_image_data(0, 0, drawing.width, drawing.height)
    loop {
      now = await Window.next_frame()
      flats = studio.flats else return
      reached = playback.advance(min(now - last_frame, longest_frame) / 1000.0)
      last_frame = now
      pixels.data.update((edit bytes) => {
        for spot in reached { put_pixel(edit bytes, spot, flats[spot]) }
      })

      pen.put_image_data(pixels, 0, 0)
    }
  }

  <canvas id="flats" width={drawing.width} height={drawing.height} aria-hidden="true"></canvas>
  <Lines drawing={drawing}/>
}

// A browser shrinks a canvas roughly, and can lose thin lines. So this one is redrawn at about the
// size at which it's seen.
view Lines(drawing: Artwork) {
  var screen_pixels = 1200.0

  live longest_side = (@screen_pixels * magnifier.in_view.scale.ceil()).to_int_clamped(1, 4000)

  fn measure(canvas: HTMLCanvasElement) {
    @screen_pixels = F64(max(canvas.client_width, canvas.client_height)) * window.device_pixel_ratio
  }

  task redraw {
    restart on @longest_side

    await next_draw()
    show(document.element("canvas#lines"), drawing.lines, @longest_side)
  }

  <canvas
    id="lines"
    role="img"
    aria-label={drawing.title}
    on.mount={ResizeObserver(_ => measure(element)).observe(element)}
  ></canvas>
}

fn flats_pen() -> CanvasRenderingContext2D {
  pen_of(document.element("canvas#flats"), is_read_back: true)
}
