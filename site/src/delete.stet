// What deleting one of My levels does.
import ./kept
import ./levels/entry { Entry }
import ./my_levels
import ./play
import ./progress

// Its best and its kept game go with it. If it's open, the first level not yet won takes its place.
pub fn delete_level(entry: Entry) {
  my_levels.remove(entry)
  kept.forget(entry)
  if play.course.entry() == entry { play.open_level(progress.first_level_left()) }
}
