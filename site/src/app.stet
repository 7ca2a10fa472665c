import icons { Icon }
import uploads
import widgets/dialog
import widgets/toasts
import widgets/tooltips
import ./commands
import ./library
import ./studio
import ./views/paintbox { Palette, Tools }
import ./views/paper { Paper }
import ./views/picker { Picker }
import ./views/stick_panel { StickPanel }

task start { library.reopen() }

view Page() {
  <uploads.DropZone
    class="app"
    on.files={library.add_first(value)}
    on.keydown={commands.press(event)}
  >
    <Header/>
    <main class="desk">
      if studio.drawing is some(drawing) { <Paper key={drawing.key} drawing={drawing}/> }
    </main>
    <aside aria-label="Tools">
      <Palette/>
      <Tools/>
      <StickPanel/>
      <Progress/>
    </aside>
    <dialog.ConfirmDialog/>
    <toasts.ToastList/>
    <tooltips.Tooltips/>
  </uploads.DropZone>
}

view Header() {
  var is_picking = false

  <header>
    <h1>"The Dog Colors It In"</h1>
    <div class="actions">
      <button
        class="ghost icon"
        aria-label="Undo"
        data-tip="Undo"
        disabled={not studio.history.can_undo()}
        on.click={studio.step_back()}
      >
        <Icon name={icons.undo_2}/>
      </button>
      <button
        class="ghost icon"
        aria-label="Redo"
        data-tip="Redo"
        disabled={not studio.history.can_redo()}
        on.click={studio.step_forward()}
      >
        <Icon name={icons.redo_2}/>
      </button>
      <button on.click={@is_picking = true}><Icon name={icons.images}/>"Sketches"</button>
    </div>
    if @is_picking { <Picker on.close={@is_picking = false}/> }
  </header>
}

view Progress() {
  (colored, rooms) = (studio.colored_count, studio.room_count)

  <section class="progress">
    <h2 role="status">
      if not studio.is_ready {
        "Sniffing out the rooms…"
      } else if rooms == 0 {
        "There's no room for a dog here."
      } else if colored == rooms {
        "All colored in. Good dog!"
      } else {
        "{colored} of {rooms.with_noun("room", "rooms")} colored"
      }
    </h2>
    <progress aria-label="Rooms colored" value={colored} max={max(rooms, 1)}></progress>
    <div class="row">
      <button disabled={not studio.is_ready or colored == rooms} on.click={studio.release_pack()}>
        <Icon name={icons.dog}/>"Let the pack finish"
      </button>
      <button class="ghost" disabled={studio.coloring.dabs.is_empty()} on.click={studio.wipe_all()}>
        "Wipe all"
      </button>
    </div>
  </section>
}
