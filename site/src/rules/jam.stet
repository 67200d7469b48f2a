// A current can wedge a crowd of floes into each other. A bump only parts them in a straight line,
// which can't undo that, so they're pried apart, which turns them too.
import ./contact { Contact, deepest_corner, fixed_contacts }
import ./floe { Floe }
import ./lagoon { Lagoon, shore }

// Floes are parted one pair at a time, so they may be left this far inside something.
const hair = 0.4

const passes_per_tick = 8

pub fn is_jammed(lagoon: Lagoon) -> Bool {
  // Without a current nothing goes on pressing, so it's enough to look once the ice is still.
  if lagoon.currents.is_empty() and not lagoon.is_still() { return false }
  for i, floe in lagoon.floes {
    var contacts = fixed_contacts(floe, lagoon.rocks, shore.sides)
    for j, other in lagoon.floes {
      if i != j and deepest_corner(floe, other) is some(contact) { contacts.push(contact) }
    }

    if contacts.any(contact => contact.depth > hair) { return true }
  }

  false
}

// Works on a jam for one tick.
pub fn ease(edit lagoon: Lagoon) {
  for _ in 0..passes_per_tick {
    for i in 0..lagoon.floes.size {
      for j in 0..lagoon.floes.size {
        if i != j {
          lagoon.floes.edit_two(i, j, (floe, other) => pry_apart(edit floe, edit other))
        }
      }
    }

    for edit floe in lagoon.floes {
      for Contact { point, normal, depth } in fixed_contacts(floe, lagoon.rocks, shore.sides) {
        floe.pry(normal * (depth / floe.give_at(point, normal)), point)
      }
    }
  }
}

fn pry_apart(edit floe: Floe, edit other: Floe) {
  Contact { point, normal, depth } = deepest_corner(floe, other) else return
  push = normal * (depth / (floe.give_at(point, normal) + other.give_at(point, normal)))
  floe.pry(push, point)
  other.pry(-push, point)
}
