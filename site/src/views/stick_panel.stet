import ../errands
import ../studio
import ./dog { Figure }
import ./paintbox

pub var shows_gaps = false

pub fn toggle_gaps() { @shows_gaps = not @shows_gaps }

pub view StickPanel() {
  stick = studio.coloring.stick

  <section>
    <h2>"Stick " <small id="stick-length">"{stick} pixels"</small></h2>
    <div class="stick-row">
      <svg viewBox="-82 -40 96 80" aria-hidden="true">
        <Figure
          stick={F64(stick)}
          size={1.0}
          color={paintbox.in_hand}
          is_running={not studio.is_ready}
        />
      </svg>
      <div>
        <input
          type="range"
          aria-label="Stick length"
          min="2"
          max="76"
          step="2"
          value={stick}
          on.input={studio.set_stick(value)}
        />
        <p>"Leaking? Go longer. Stopping short? Go shorter."</p>
      </div>
    </div>
    <label>
      <input type="checkbox" role="switch" checked={edit @shows_gaps}/>
      "Show the gaps it can't get through"
    </label>
    <label>
      <input
        type="checkbox"
        role="switch"
        checked={errands.is_switch_on}
        on.change={errands.turn_switch(checked)}
      />
      "Ignore blue pencil"
    </label>
  </section>
}
