// One try at a level, in whole turns. This is what Undo goes back to.
import ./levels/levels { levels }
import ./rules/aim { Aim }
import ./rules/forecast { forecast }
import ./rules/game { Game }

pub type Attempt {
  pub readonly level_index: Int,
  pub readonly launches: List<Aim> = [],
  pub readonly ending: Game,
}
  // The game is exactly the one that these launches lead to, with none of their turns cut short.
  claim 0 <= @level_index < levels.size
  claim identical(played(levels[@level_index].start(), @launches), some(@ending))
  claim @ending.is_at_rest

// This is none if the game would refuse one of the launches.
spec fn played(start: Game, launches: [Aim]) -> Game? {
  last = launches.last() else return start
  before = try played(start, launches[..launches.size - 1])
  forecast(before, last).map(outlook => outlook.after)
}

pub fn Attempt.new(level_index: Int) -> Attempt {
  Attempt { level_index, ending: levels[level_index].start() }
}

// Returns false, and does nothing, if the game is won or has no such penguin.
pub fn Attempt.launch(edit self, aim: Aim) -> Bool {
  claim result == (not old @ending.is_gathered() and 0 <= aim.penguin < old @ending.penguins.size)
  claim @level_index == old @level_index
  claim if result { @launches == old @launches + [aim] } else { identical(self, old self) }

  if not (0 <= aim.penguin < @ending.penguins.size) { return false }
  outlook = forecast(copy @ending, aim) else return false
  @ending = outlook.after
  @launches.push(aim)
  true
}
