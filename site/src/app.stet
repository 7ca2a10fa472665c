import uploads
import widgets/dialog
import widgets/toasts
import widgets/tooltips
import ./commands
import ./demo
import ./downloads
import ./errands
import ./library
import ./studio
import ./views/header { Header }
import ./views/magnifier { ZoomPanel }
import ./views/paintbox { Palette, Tools }
import ./views/paper { Paper }
import ./views/progress { Progress }
import ./views/stick_panel { StickPanel }

// These hold for every handler, action and task.
claim never uses studio.take_step except [studio.set_stick, studio.set_dabs, studio.change_walls]
claim never uses studio.set_dabs except [studio.release_dog, studio.release_pack, studio.wipe_all]

claim never uses studio.change_walls except [
  studio.put_up,
  studio.take_down,
  studio.take_all_down,
  studio.turn_switch,
]

claim before studio.forget(_) { dialog.confirm returned true }
claim before library.erase(_) { dialog.confirm returned true }

// Nothing overtakes an errand that's waiting.
claim never uses studio.release_dog except [errands.run]
claim never uses studio.release_pack except [errands.run]
claim never uses studio.wipe_all except [errands.run]
claim never uses studio.put_up except [errands.run]
claim never uses studio.take_down except [errands.run]
claim never uses studio.take_all_down except [errands.run]
claim never uses studio.turn_switch except [errands.run]
claim never uses studio.step_back except [errands.run]
claim never uses studio.step_forward except [errands.run]
claim never uses downloads.save except [errands.run]

task start {
  library.reopen()
  demo.play()
}

view Page() {
  <uploads.DropZone
    class="app"
    on.files={
      demo.stop()
      library.add_first(value)
    }
    on.pointerdown={demo.stop()}
    on.keydown={
      demo.stop()
      commands.press(event)
    }
  >
    <Header/>
    <main class="desk">
      if studio.drawing is some(drawing) { <Paper key={drawing.key} drawing={drawing}/> }
    </main>
    <aside aria-label="Tools">
      <Palette/>
      <Tools/>
      <StickPanel/>
      <ZoomPanel/>
      <Progress/>
    </aside>
    <dialog.ConfirmDialog/>
    <toasts.ToastList/>
    <tooltips.Tooltips/>
  </uploads.DropZone>
}
