import icons { Icon }
import ../errands
import ../playback
import ../studio

pub view Progress() {
  (colored, rooms) = (studio.colored_count, studio.room_count)

  <section class="progress">
    <h2 role="status">
      if not studio.is_ready {
        "Sniffing out the rooms…"
      } else if rooms == 0 {
        "There's no room for a dog here."
      } else if colored == rooms and playback.is_playing {
        "Nearly there…"
      } else if colored == rooms {
        "All colored in. Good dog!"
      } else {
        "{colored} of {rooms.with_noun("room", "rooms")} colored"
      }
    </h2>
    <progress aria-label="Rooms colored" value={colored} max={max(rooms, 1)}></progress>
    <div class="row">
      <button disabled={not studio.is_ready or colored == rooms} on.click={errands.run(:pack)}>
        <Icon name={icons.dog}/>"Let the pack finish"
      </button>
      <button
        class="ghost"
        disabled={studio.coloring.dabs.is_empty()}
        on.click={errands.run(:wipe_all)}
      >
        "Wipe all"
      </button>
    </div>
  </section>
}
