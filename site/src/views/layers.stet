// The two canvases: the flat color, and the lines above it.
import browser
import ../artwork { Artwork }
import ../canvases { pen_of }
import ../rules/layer { to_bytes }
import ../studio

pub view Layers(drawing: Artwork) {
  task repaint {
    restart on studio.flats

    await next_draw()
    flats = studio.flats else return
    canvas = document.element("canvas#flats")
    pixels = ImageData(Uint8ClampedArray(to_bytes(flats)), drawing.width, drawing.height)
    pen_of(canvas).put_image_data(pixels, 0, 0)
  }

  <canvas id="flats" width={drawing.width} height={drawing.height} aria-hidden="true"></canvas>
  <canvas
    id="lines"
    role="img"
    aria-label={drawing.title}
    on.mount={show(element, drawing.lines)}
  ></canvas>
}

fn show(canvas: HTMLCanvasElement, picture: OffscreenCanvas) {
  canvas.width = picture.width
  canvas.height = picture.height
  pen_of(canvas).draw_image(picture, 0, 0)
}
