// The levels that the player has saved or been sent, which are kept in the browser.
import storage
import widgets/toasts
import ./levels/made { Design, Made }
import ./levels/shelf { Shelf }

live shelf = storage.slot("my_levels", Shelf {}, shows_notice: false)

pub live all = @shelf.value.levels

// A change that couldn't be saved still holds until the page is closed.
pub live has_failed = @shelf.has_failed

pub const failure = "This browser couldn't save My levels."

pub fn add(made: Made) {
  // Opening a link again needs no save, unless the last one failed.
  if @all.has(made.design) and not @has_failed { return }
  @shelf.change(it => it.add(made))
  report_failure()
}

pub fn remove(design: Design) {
  @shelf.change(it => it.remove(design))
  report_failure()
}

pub fn record(design: Design, turns: Int) {
  @shelf.change(it => it.record(design, turns))
  report_failure()
}

fn report_failure() {
  if @has_failed { toasts.show(failure, kind: :error, duration: 10s) }
}
