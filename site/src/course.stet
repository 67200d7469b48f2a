// What's being played.
import ./levels/levels { levels }
import ./levels/made { Design, Made }
import ./levels/plan { Plan }
import ./rules/aim { Aim }

pub type LevelIndex = Int where 0 <= it < levels.size

pub type Course = numbered(LevelIndex) | made(Made)

pub fn Course.is_made_from(self, design: Design) -> Bool {
  self is :made(made) and made.design == design
}

pub fn Course.name(self) -> Text {
  match self {
    :numbered(index) => levels[index].title
    :made(made) => made.design.title
  }
}

pub fn Course.title(self) -> Text {
  if self is :numbered(index) { "{index + 1}. {@name()}" } else { @name() }
}

pub fn Course.tip(self) -> Str {
  match self {
    :numbered(index) => levels[index].tip
    :made(_) => "Gather the family on one floe, in as few turns as you can."
  }
}

pub fn Course.plan(self) -> Plan {
  match self {
    :numbered(index) => levels[index].plan
    :made(made) => made.design.plan
  }
}

pub fn Course.par(self) -> Int {
  match self {
    :numbered(index) => levels[index].par
    :made(made) => made.design.par
  }
}

pub fn Course.hints(self) -> List<Aim> {
  match self {
    :numbered(index) => levels[index].route
    :made(made) => made.design.hints
  }
}
