// The outings that are being shown. They never change the coloring, so any can be cut short.
import ./rules/outing { Outing }

pub data Showing { key id: Int, outing: Frozen<Outing>, time: F64 = 0.0 }

pub var showing = List<Showing>()

var next_id = 0

pub live is_playing = not @showing.is_empty()

pub fn play(take outing: Outing) {
  @showing.push(Showing { id: @next_id, outing: Frozen.of(outing) })
  @next_id += 1
}

pub fn stop() { @showing.clear() }

pub fn wants_motion() -> Bool { not Window.matches_media("(prefers-reduced-motion: reduce)") }

// Moves every outing on, and returns the spots that have just been reached.
pub fn advance(seconds: F64) -> List<i32> {
  var reached = List<i32>()
  for edit shown in @showing {
    from = shown.outing.reached_at(shown.time)
    shown.time += seconds
    reached.extend(shown.outing.order[from..shown.outing.reached_at(shown.time)])
  }

  @showing.retain(shown => shown.time < shown.outing.duration())
  reached
}
