// The levels that the player has saved or been sent, which are kept in the browser.
import storage
import widgets/toasts
import ./kept
import ./levels/made { Design, Made, Title }
import ./levels/shelf { Shelf, listed_as }

live shelf = storage.slot("my_levels", Shelf {}, shows_notice: false)

// A game knows its level by the key here, whose title may not be the one that's shown.
pub live all = @shelf.value.levels

// A change that couldn't be saved still holds until the page is closed.
pub live has_failed = @shelf.has_failed

pub const failure = "This browser couldn't save My levels."

// A level that another tab deletes can be finished here, under the title that it last had.
var last_titles = Map<Design, Title>()

task remember_titles {
  restart on @all

  for filed, _ in @all { @last_titles[filed] = title_of(filed) }
}

pub fn title_of(filed: Design) -> Title {
  if @all.get(filed) is some(standing) { return listed_as(filed, standing).title }
  @last_titles.get(filed) else filed.title
}

pub fn lists(design: Design) -> Bool { @shelf.value.find(design) is not none }

// Returns the level as it's filed, which is the one to play.
pub fn add(made: Made) -> Made {
  // Opening a link again needs no save, unless the last one failed.
  if @shelf.value.find(made.design) is some(filed) and not @has_failed {
    return made.retitled(filed.title)
  }

  added = @shelf.change(it => it.add(made))
  report_failure()
  added
}

pub fn is_taken(filed: Design, title: Title) -> Bool { @shelf.value.is_taken(filed, title) }

pub fn rename(filed: Design, title: Title) {
  // Renaming never loses the game in progress, or restarts it, which would save it.
  claim never uses kept.save
  claim never uses kept.forget

  @shelf.change(it => it.rename(filed, title))
  report_failure()
}

pub fn remove(filed: Design) {
  @shelf.change(it => it.remove(filed))
  report_failure()
}

pub fn record(filed: Design, turns: Int) {
  @shelf.change(it => it.record(filed, turns))
  report_failure()
}

fn report_failure() {
  if @has_failed { toasts.show(failure, kind: :error, duration: 10s) }
}
