import browser
import widgets/dialog
import ../canvases { show }
import ../gallery/catalog { Sample, shapes_of }
import ../gallery/inking { inked }
import ../library
import ../studio

pub view Picker(on.close) {
  <dialog.Dialog class="picker" aria-label="Sketches" on.close={on.close()}>
    <h2>"Pick a sketch"</h2>
    <ul class="tiles">
      for sample in Sample.all {
        <li>
          <button
            class="plain tile"
            aria-current={studio.drawing?.key == sample.name}
            on.click={
              library.open(sample.name)
              on.close()
            }
          >
            <canvas
              aria-hidden="true"
              on.mount={show(element, inked(shapes_of(sample), 0.3))}
            ></canvas>
            {sample.title}
          </button>
        </li>
      }
    </ul>
    <footer><button on.click={on.close()}>"Close"</button></footer>
  </dialog.Dialog>
}
