// Says why a tap did nothing. A tap is quick to repeat, so each hint replaces the one before.
import widgets/toasts

var latest = ""
var count = 0

pub fn show(text: Str) {
  @latest = text
  @count += 1
}

task show_latest {
  run while @count > 0
  restart on @count

  // Only a toast with a button goes when its caller is stopped.
  _ = await toasts.show_with_button(@latest, "OK", duration: 5s)
}
