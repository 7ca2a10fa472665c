import icons { Icon }
import widgets/menus
import ../errands
import ../studio
import ./help { Help }
import ./picker { Picker }
import ./sketchpad { Sketchpad }

type Dialog = picker | sketchpad | help

pub view Header() {
  var shown: Dialog? = none

  <header>
    <img src="/dog.svg" alt=""/>
    <hgroup>
      <h1>"The Dog Colors It In"</h1>
      <p>
        "Pick a color and scribble. The dog's stick won't fit through small gaps, so the color stays in."
      </p>
    </hgroup>
    <div class="actions">
      <button
        class="ghost icon"
        aria-label="Undo"
        data-tip="Undo"
        disabled={not studio.history.can_undo()}
        on.click={errands.run(:undo)}
      >
        <Icon name={icons.undo_2}/>
      </button>
      <button
        class="ghost icon"
        aria-label="Redo"
        data-tip="Redo"
        disabled={not studio.history.can_redo()}
        on.click={errands.run(:redo)}
      >
        <Icon name={icons.redo_2}/>
      </button>
      <button
        class="ghost icon"
        aria-label="How it works"
        data-tip="How it works"
        on.click={@shown = :help}
      >
        <Icon name={icons.circle_question_mark}/>
      </button>
      <button on.click={@shown = :picker}>
        <Icon name={icons.images}/>"Sketches"
      </button>
      <SaveMenu/>
    </div>
    if @shown == :picker {
      <Picker on.close={@shown = none} on.draw={@shown = :sketchpad}/>
    }
    if @shown == :sketchpad { <Sketchpad on.close={@shown = none}/> }
    if @shown == :help { <Help on.close={@shown = none}/> }
  </header>
}

view SaveMenu() {
  <menus.Menu class="primary" aria-label="Save">
    view label() {
      <Icon name={icons.download}/>"Save"
    }
    <menus.MenuItem on.click={errands.run(:save(:whole_picture))}>
      "The whole picture"
    </menus.MenuItem>
    <menus.MenuItem on.click={errands.run(:save(:colors_only))}>
      "Just the color layer"
    </menus.MenuItem>
  </menus.Menu>
}
