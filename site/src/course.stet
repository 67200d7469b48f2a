// What's being played.
import ./levels/entry { Entry, Playable }
import ./levels/levels { levels }
import ./levels/made { highest_par }
import ./levels/plan { Plan }
import ./my_levels
import ./rules/aim { Aim }

pub type LevelIndex = Int where 0 <= it < levels.size

// A trial is of a draft whose layout is sound.
pub type Course = numbered(LevelIndex) | made(Playable) | trial(title: Text, plan: Plan)

// This is none unless it's a made level.
pub fn Course.entry(self) -> Entry? {
  if self is :made(level) { level.entry } else { none }
}

// A made level's is the one that it has now, which may change during a game.
pub fn Course.title(self) -> Text {
  match self {
    :numbered(index) => levels[index].title
    :made(level) => my_levels.title_of(level.entry)
    :trial(title, _) => title
  }
}

// One of the twelve has its number in front, as in "7. Cold Plunge".
pub fn Course.numbered_title(self) -> Text {
  if self is :numbered(index) { "{index + 1}. {@title()}" } else { @title() }
}

pub fn Course.tip(self) -> Text {
  match self {
    :numbered(index) => levels[index].tip
    :made(_) => "Gather the family on one floe, in as few turns as you can."
    :trial(_, _) =>
      "Gather the family in {highest_par} turns or fewer, and you can save this level."
  }
}

pub fn Course.plan(self) -> Plan {
  match self {
    :numbered(index) => levels[index].plan
    :made(level) => level.entry.filed.plan
    :trial(_, plan) => plan
  }
}

pub fn Course.par(self) -> Int? {
  match self {
    :numbered(index) => levels[index].par
    :made(level) => level.entry.filed.par
    :trial(_, _) => none
  }
}

pub fn Course.hints(self) -> List<Aim> {
  match self {
    :numbered(index) => levels[index].route
    :made(level) => level.entry.filed.hints
    :trial(_, _) => []
  }
}
