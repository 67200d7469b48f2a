// The levels that the player has saved or been sent, which are kept in the browser.
import storage
import ./kept
import ./levels/entry { Entry, Playable }
import ./levels/made { Design, Made }
import ./levels/shelf { Listing, Shelf }
import ./levels/title { Title }
import ./unsaved

live shelf = storage.slot("my_levels", Shelf(), shows_notice: false)

pub live entries = @shelf.value.entries()

// A change that couldn't be saved still holds until the page is closed.
pub live has_failed = @shelf.has_failed

// A level that another tab deletes can be finished here, under the title that it last had.
var last_titles = Map<Entry, Title>()

task remember_titles {
  restart on @shelf.value

  for entry in @entries { @last_titles[entry] = title_of(entry) }
}

// This is none once the level has been deleted.
pub fn listing(entry: Entry) -> Listing? { @shelf.value.listing(entry) }

pub fn title_of(entry: Entry) -> Title {
  if listing(entry) is some(listed) { return listed.design.title }
  @last_titles.get(entry) else entry.filed.title
}

pub fn lists(design: Design) -> Bool { @shelf.value.find(design) is not none }

pub fn add(made: Made) -> Playable {
  // Opening a link again needs no save, unless the last one failed.
  if @shelf.value.find(made.design) is some(entry) and not @has_failed {
    return Playable.known_from(made, entry)
  }

  leap = u32(Random.below(1_000_000_000))
  added = @shelf.change(it => Playable.known_from(made, it.add(made, leap)))
  report_failure()
  added
}

pub fn is_taken(entry: Entry, title: Title) -> Bool { @shelf.value.is_taken(entry, title) }

pub fn rename(entry: Entry, title: Title) {
  // Renaming never loses the game in progress, or restarts it, which would save it.
  claim never uses kept.save
  claim never uses kept.forget

  @shelf.change(it => it.rename(entry, title))
  report_failure()
}

pub fn remove(entry: Entry) {
  @shelf.change(it => it.remove(entry))
  report_failure()
}

pub fn record(entry: Entry, turns: Int) {
  @shelf.change(it => it.record(entry, turns))
  report_failure()
}

fn report_failure() { unsaved.report(:my_levels, @has_failed) }
