// What the player has achieved, which is kept in the browser.
import storage
import ./attempt { Attempt }
import ./course { Course }
import ./editor/editor
import ./levels/level { Level }
import ./levels/levels { levels }
import ./my_levels
import ./rules/score { Bests, stars_for }
import ./unsaved

live bests = storage.slot("bests", Bests {}, shows_notice: false)

pub live total_stars = levels.sum(level => stars_of(level))

pub fn best_of(level: Level) -> Int? { @bests.value.turns.get(level.title) }

pub fn stars_of(level: Level) -> Int {
  best_of(level).map(turns => stars_for(turns, level.par)) else 0
}

pub fn first_level_left() -> Course {
  :numbered(levels.find_where(level => best_of(level) is none) else 0)
}

pub fn record_win(attempt: Attempt) {
  proved require attempt.ending.is_gathered()

  turns = attempt.ending.turns()
  match attempt.course {
    :numbered(index) => record_best(levels[index], turns)
    :made(level) => my_levels.record(level.entry, turns)
    :trial(_, plan) => editor.record_win(plan, attempt.launches)
  }
}

// Any win tries the save again, but only a new best has anything new to lose.
fn record_best(level: Level, turns: Int) {
  before = best_of(level)
  @bests.change(it => it.record(level.title, turns))
  if best_of(level) != before or not @bests.has_failed { unsaved.report(:best, @bests.has_failed) }
}
