import browser
import ./canvases { pen_of }
import ./gallery/garden { garden }
import ./gallery/inking { inked }

view Page() {
  <main>
    <canvas
      id="lines"
      width="1200"
      height="900"
      role="img"
      aria-label="A sketch of a dog in a garden"
      on.mount={pen_of(element).draw_image(inked(garden(), 1.0), 0, 0)}
    ></canvas>
  </main>
}
