// A level that a player has made.
import bytes { Bytes }
import json { Json }
import ../rules/aim { Aim }
import ../rules/forecast { played, turns_to_win }
import ./plan { Plan }
import ./title { Title }
import ./trouble { is_sound, troubles }

pub const highest_par = 20

// What's kept and sent. Two levels are the same exactly when these are equal.
pub data Design { title: Title, plan: Plan, par: Int, hints: List<Aim> }
pub Design is Json, Bytes

pub spec fn wins_in(plan: Plan, launches: [Aim], turns: Int) -> Bool {
  is_sound(plan)
    and launches.size <= 20
    and turns <= 20
    and played(plan.start(), launches) is some(ending)
    and ending.is_gathered()
    and ending.turns() == turns
}

// The par that these launches would set, if they make a level of this layout.
pub fn par_of(plan: Plan, launches: [Aim]) -> Int? {
  claim if result is some(par) { wins_in(plan, launches, par) }
  claim every par: Int {
    if wins_in(plan, launches, par) { result == par }
  }

  // Each launch costs a turn, so a long list needn't be played.
  if launches.size > highest_par or not troubles(plan).is_empty() { return none }
  turns = try turns_to_win(plan.start(), launches)
  if turns <= highest_par { turns } else { none }
}

// Only a design that has been checked can be played, saved or taken from a link.
pub type Made { pub readonly design: Design }
  claim wins_in(@design.plan, @design.hints, @design.par)

pub fn Made.checked(design: Design) -> Made? {
  claim if result is some(made) { identical(made.design, design) }
  claim if wins_in(design.plan, design.hints, design.par) { result is not none }

  if par_of(design.plan, design.hints) == design.par { Made { design } } else { none }
}
