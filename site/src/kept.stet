// The game in progress. The browser keeps its launches, which are played again to get it back.
import json { Json }
import ./attempt { Attempt, Replay, replay }
import ./course { Course }
import ./levels/entry { Entry, Playable }
import ./levels/levels { levels }
import ./levels/made { Design }
import ./my_levels
import ./rules/aim { Aim }

const key = "game"

// `level` is the title of one of the twelve. For a made level it's empty, and `made` and `serial`
// are how browsers have its entry stored. Only `kept_of` writes those two, and `entry` reads them.
//
// `turns` and `places` say how it came out. If a level or the physics has changed since, the same
// launches could lead to a game that the player never had, or even to a win.
data Kept {
  level: Text,
  made: Design? = none,
  serial: Int = 0,
  launches: List<Aim>,
  turns: Int,
  places: List<(Int, Int)>,
}

Kept is Json { is_saved = true }

fn Kept.entry(self) -> Entry? { Entry { filed: try @made, serial: @serial } }

fn kept_of(attempt: Attempt) -> Kept {
  game = attempt.ending
  entry = attempt.course.entry()
  points = List.filled_by(game.penguins.size, i => game.point_of(i))
  Kept {
    level: if attempt.course is :numbered(index) { levels[index].title } else { "" },
    made: entry?.filed,
    serial: entry?.serial else 0,
    launches: attempt.launches,
    turns: game.turns(),
    places: points.map(it => (it.x.to_int_clamped(), it.y.to_int_clamped())),
  }
}

// This is none if the game doesn't fit its level.
fn restored(kept: Kept) -> Replay? {
  course: Course = match kept.entry() {
    some(entry) => :made(try Playable.checked(entry))
    none => :numbered(try levels.find_where(level => level.title == kept.level))
  }

  replayed = try replay(course, kept.launches)
  if kept_of(replayed.attempt) == kept { replayed } else { none }
}

// Whatever was kept comes back, and is exactly the same game.
pub proof fn comes_back(attempt: Attempt) {
  require attempt.course is not :trial(_, _)
  claim if kept_of(attempt) returns kept {
    if restored(kept) returns found {
      found is some(back)
        and identical(back.attempt.course, attempt.course)
        and back.attempt.launches == attempt.launches
        and identical(back.attempt.ending, attempt.ending)
    }
  }
}

pub fn save(attempt: Attempt) {
  // The game in progress is waiting behind a trial, which mustn't take its place.
  claim if attempt.course is :trial(_, _) { Storage.set never called }

  if attempt.course is :trial(_, _) { return }
  if Storage.set(:local, key, json.encode(kept_of(attempt))) { return }

  // Otherwise a reload would bring back an earlier game, as if it were this one.
  _ = Storage.set(:local, key, none)
}

// A deleted level's game goes with it.
pub fn forget(entry: Entry) {
  if stored() is some(kept) and kept.entry() == entry { _ = Storage.set(:local, key, none) }
}

fn stored() -> Kept? { json.try_decode<Kept>(try Storage.get(:local, key)) }

pub fn load() -> Replay? {
  kept = try stored()
  if kept.entry() is some(entry) and my_levels.listing(entry) is none { return none }
  restored(kept)
}
