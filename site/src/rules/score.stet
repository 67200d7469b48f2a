// How well a level was played.
import json { Json }

pub const most_stars = 3

// How many turns over par still earn two stars.
const leeway = 2

pub fn stars_for(turns: Int, par: Int) -> Int {
  claim 1 <= result <= 3 and (result == 3) == (turns <= par) and (result >= 2) == (turns <= par + 2)

  if turns <= par { most_stars } else if turns <= par + leeway { 2 } else { 1 }
}

expect [2, 3, 4, 5, 6].map(turns => stars_for(turns, 3)) == [3, 3, 2, 2, 1]

// The fewest turns in which each level has been won, by its title.
pub data Bests { turns: Map<Text, Int> = Map() }
pub Bests is Json

pub fn Bests.record(edit self, level: Str, turns: Int) {
  claim @turns.get(level) == min(turns, (old @turns).get(level) else turns)

  // No best is ever lost or made worse.
  claim every title, before in old @turns { @turns.get(title) is some(after) and after <= before }

  // Nor does a win count for any other level.
  claim every title, after in @turns { title == level or (old @turns).get(title) == after }

  if @turns.get(level) is some(best) and best <= turns { return }
  @turns[level] = turns
}
