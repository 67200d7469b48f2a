// What's being played.
import ./levels/levels { levels }
import ./levels/made { Made, highest_par }
import ./levels/plan { Plan }
import ./levels/shelf { Entry }
import ./my_levels
import ./rules/aim { Aim }

pub type LevelIndex = Int where 0 <= it < levels.size

// A made level is as it's filed in My levels. A trial is of a draft whose layout is sound.
pub type Course =
  | numbered(LevelIndex)
  | made(filed: Made, serial: Int)
  | trial(title: Text, plan: Plan)

// This is none unless it's a made level.
pub fn Course.entry(self) -> Entry? {
  if self is :made(made, serial) { Entry { filed: made.design, serial } } else { none }
}

pub fn Course.name(self) -> Text {
  match self {
    :numbered(index) => levels[index].title
    :made(made, serial) => my_levels.title_of(Entry { filed: made.design, serial })
    :trial(title, _) => title
  }
}

pub fn Course.title(self) -> Text {
  if self is :numbered(index) { "{index + 1}. {@name()}" } else { @name() }
}

pub fn Course.tip(self) -> Text {
  match self {
    :numbered(index) => levels[index].tip
    :made(_, _) => "Gather the family on one floe, in as few turns as you can."
    :trial(_, _) =>
      "Gather the family in {highest_par} turns or fewer, and you can save this level."
  }
}

pub fn Course.plan(self) -> Plan {
  match self {
    :numbered(index) => levels[index].plan
    :made(made, _) => made.design.plan
    :trial(_, plan) => plan
  }
}

pub fn Course.par(self) -> Int? {
  match self {
    :numbered(index) => levels[index].par
    :made(made, _) => made.design.par
    :trial(_, _) => none
  }
}

pub fn Course.hints(self) -> List<Aim> {
  match self {
    :numbered(index) => levels[index].route
    :made(made, _) => made.design.hints
    :trial(_, _) => []
  }
}
