import ./artwork
import ./gallery/garden { garden }
import ./studio
import ./views/paintbox { Palette }
import ./views/paper { Paper }

task start {
  studio.open(artwork.from_shapes("garden", "Garden", garden()))
}

view Page() {
  <div class="app">
    <header>
      <h1>"The Dog Colors It In"</h1>
    </header>
    <main class="desk">
      if studio.drawing is some(drawing) { <Paper key={drawing.key} drawing={drawing}/> }
    </main>
    <aside aria-label="Tools">
      <Palette/>
    </aside>
  </div>
}
