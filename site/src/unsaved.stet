// Tells the player what the browser couldn't save. Stet's own notice would cover the result card,
// and doesn't come back once it's dismissed, so every slot has that turned off.
import widgets/toasts

// A notice of 0s stays until it's dismissed. Levels has a lasting one for My levels.
pub table Item | failure: Str                                       | duration: Duration {
  best         | "This browser couldn't save your best."            | 0s
  my_levels    | "This browser couldn't save My levels."            | 10s
  sound        | "This browser couldn't save your choice of sound." | 0s
}

var last_failed: Item? = none

pub fn report(item: Item, has_failed: Bool) {
  if has_failed {
    @last_failed = item
    show(item)
  } else if @last_failed == item {
    show.stop()
  }
}

// Unlike a plain toast, this kind goes when its caller is stopped, so notices never pile up. It
// needs no button but its ×, and style.css hides the empty one.
action show(item: Item) {
  restart if running

  _ = await toasts.show_with_button(item.failure, "", kind: :error, duration: item.duration)
}
