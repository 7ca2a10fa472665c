// Says why a tap did nothing. A tap is quick to repeat, so each hint replaces the one before.
import widgets/toasts

pub action show(text: Text) {
  restart if running

  // Only a toast with a button goes when its caller is stopped.
  _ = await toasts.show_with_button(text, "OK", duration: 5s)
}
