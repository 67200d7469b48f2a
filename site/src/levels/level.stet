// A level, and shorthand for the pieces that one is laid out with.
import ../rules/aim { Aim, Heading, Strength }
import ../rules/family { Member }
import ../rules/game { Game }
import ./plan { Across, Boulder, Compass, Down, Plan, Plate, Stand }

// `route` gathers the family in `par` turns. design/routes.stet searches for such routes.
pub data Level { title: Text, tip: Text, plan: Plan, par: Int, route: List<Aim> }

pub fn Level.start(self) -> Game { @plan.start() }

pub fn plate(x: Across, y: Down, width: Int, height: Int, ridges: [Compass] = []) -> Plate {
  var sides = [false; 8]
  for side in ridges { sides[Int(side)] = true }
  Plate { x, y, width, height, ridges: sides }
}

// `x` and `y` are measured from the floe's center.
pub fn penguin(member: Member, floe: Int, x: Int, y: Int) -> Stand { Stand { member, floe, x, y } }

pub fn rock(x: Across, y: Down, radius: Int) -> Boulder { Boulder { x, y, radius } }

pub fn aim(index: Int, heading: Heading, strength: Strength) -> Aim {
  Aim { penguin: index, heading, strength }
}
