import browser
import icons { Icon }
import uploads
import widgets/dialog
import ../canvases { show }
import ../gallery/catalog { Sample, shapes_of }
import ../gallery/inking { inked }
import ../library
import ../studio

pub view Picker(on.close, on.draw) {
  <dialog.Dialog class="picker" aria-label="Sketches" on.close={on.close()}>
    <h2>"Pick a sketch"</h2>
    <ul class="tiles" tabindex="-1">
      for sample in Sample.all {
        <li>
          <button
            class="plain tile"
            aria-current={studio.drawing?.key == sample.name}
            on.click={
              library.open(sample.name)
              on.close()
            }
          >
            <canvas
              aria-hidden="true"
              on.mount={show(element, inked(shapes_of(sample), 0.5), 360)}
            ></canvas>
            {sample.title}
          </button>
        </li>
      }
      for own in library.own { <OwnTile own={own} on.pick={on.close()}/> }
    </ul>
    <p class="muted">
      "Your own should have dark lines on light or clear paper. They stay in this browser."
    </p>
    <footer>
      <uploads.FileButton
        accept="image/*"
        multiple={false}
        on.files={
          library.add_first(value)
          on.close()
        }
      >
        <Icon name={icons.folder_open}/>"Open a picture"
      </uploads.FileButton>
      <button on.click={on.draw()}><Icon name={icons.pen_line}/>"Draw your own"</button>
      <button on.click={on.close()}>"Close"</button>
    </footer>
  </dialog.Dialog>
}

view OwnTile(own: library.Own, on.pick) {
  <li>
    <button
      class="plain tile"
      aria-current={studio.drawing?.key == own.key}
      on.click={
        library.open(own.key)
        on.pick()
      }
    >
      <img file={own.file} alt=""/>
      {own.title}
    </button>
    <button
      class="icon small remove"
      aria-label="Remove {own.title}"
      on.click={library.ask_to_remove(own)}
    >
      <Icon name={icons.trash_2}/>
    </button>
  </li>
}
