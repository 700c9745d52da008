// The one notice that shows, of a neighbor's stroke or of a refusal.
import widgets/toasts
import ../units { unbroken }

// How many notices there have been.
pub var count = 0

// A notice replaces the last one. A toast only goes with its caller if it has a button, so it's
// given one, which style.css hides.
pub action show(text: Text, kind: toasts.Kind) {
  restart if running

  @count += 1
  _ = await toasts.show_with_button(unbroken(text), "OK", kind: kind, duration: 5s)
}
