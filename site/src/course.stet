// What's being played.
import ./levels/levels { levels }
import ./levels/made { Design, Made, highest_par }
import ./levels/plan { Plan }
import ./my_levels
import ./rules/aim { Aim }

pub type LevelIndex = Int where 0 <= it < levels.size

// A made level is as it's filed in My levels. A trial is of a draft whose layout is sound.
pub type Course = numbered(LevelIndex) | made(Made) | trial(title: Text, plan: Plan)

pub fn Course.is_made_from(self, design: Design) -> Bool {
  self is :made(made) and made.design == design
}

pub fn Course.name(self) -> Text {
  match self {
    :numbered(index) => levels[index].title
    :made(made) => my_levels.title_of(made.design)
    :trial(title, _) => title
  }
}

pub fn Course.title(self) -> Text {
  if self is :numbered(index) { "{index + 1}. {@name()}" } else { @name() }
}

pub fn Course.tip(self) -> Text {
  match self {
    :numbered(index) => levels[index].tip
    :made(_) => "Gather the family on one floe, in as few turns as you can."
    :trial(_, _) =>
      "Gather the family in {highest_par} turns or fewer, and you can save this level."
  }
}

pub fn Course.plan(self) -> Plan {
  match self {
    :numbered(index) => levels[index].plan
    :made(made) => made.design.plan
    :trial(_, plan) => plan
  }
}

pub fn Course.par(self) -> Int? {
  match self {
    :numbered(index) => levels[index].par
    :made(made) => made.design.par
    :trial(_, _) => none
  }
}

pub fn Course.hints(self) -> List<Aim> {
  match self {
    :numbered(index) => levels[index].route
    :made(made) => made.design.hints
    :trial(_, _) => []
  }
}
