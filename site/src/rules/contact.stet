// What happens when a floe runs into another, or into something that can't move.
import ./floe { Floe }
import ./geometry { Side, Vector, distance }
import ./momentum { Momentum }

// The share of its closing speed with which ice rebounds.
const bounce = 0.3

pub data Rock { center: Vector, radius: F64 }

// `normal` is the way that the floe has to move by `depth` to get clear.
pub data Contact { point: Vector, normal: Vector, depth: F64 }

// Parts two floes wherever a corner of the first is inside the second.
pub fn bump_floe(edit floe: Floe, edit other: Floe) {
  // Whatever one floe loses, the other gains.
  claim floe.momentum.x + other.momentum.x == old floe.momentum.x + old other.momentum.x
  claim floe.momentum.y + other.momentum.y == old floe.momentum.y + old other.momentum.y

  Contact { point, normal, depth } = deepest_corner(floe, other) else return
  closing = (other.velocity_at(point) - floe.velocity_at(point)).dot(normal)
  if closing > 0.0 {
    push = rebound(normal, closing, floe.give_at(point, normal) + other.give_at(point, normal))
    floe.shove(push, point)
    other.shove(push.opposite(), point)
  }

  share = other.mass / (floe.mass + other.mass)
  floe.shift(normal * (depth * share))
  other.shift(normal * (depth * (share - 1.0)))
}

pub fn deepest_corner(floe: Floe, other: Floe) -> Contact? {
  if distance(floe.center, other.center) > floe.radius + other.radius { return none }
  floe.outline.sides
    .filter_map(side => contact_at(floe.point_of(side.segment.from), other))
    .max_by(contact => contact.depth)
}

fn contact_at(point: Vector, other: Floe) -> Contact? {
  if not other.covers(point) { return none }
  spot = other.spot_of(point)
  side = other.outline.side_nearest_to(spot)
  Contact { point, normal: side.outward.rotate(other.facing), depth: side.depth_of(spot) }
}

pub fn bump_rock(edit floe: Floe, rock: Rock) {
  if rock_contact(floe, rock) is some(contact) { bump_fixed(edit floe, contact) }
}

fn rock_contact(floe: Floe, rock: Rock) -> Contact? {
  if distance(floe.center, rock.center) > floe.radius + rock.radius { return none }
  spot = floe.spot_of(rock.center)
  point = floe.point_of(floe.outline.side_nearest_to(spot).segment.nearest_to(spot))
  depth = rock.radius - distance(point, rock.center)
  normal = (point - rock.center).normalize_or_zero()
  if depth > 0.0 { Contact { point, normal, depth } } else { none }
}

// Keeps a floe on the inner side of a shore.
pub fn bump_shore(edit floe: Floe, shore: Side) {
  if shore_contact(floe, shore) is some(contact) { bump_fixed(edit floe, contact) }
}

fn shore_contact(floe: Floe, shore: Side) -> Contact? {
  if shore.depth_of(floe.center) > floe.radius { return none }
  corners = floe.outline.sides.map(side => floe.point_of(side.segment.from))
  point = corners.min_by(corner => shore.depth_of(corner)) else panic("an outline has corners")
  depth = -shore.depth_of(point)
  if depth > 0.0 { Contact { point, normal: -shore.outward, depth } } else { none }
}

// Everything that a floe is inside, apart from the other floes.
pub fn fixed_contacts(floe: Floe, rocks: [Rock], shores: [Side]) -> List<Contact> {
  rocks.filter_map(rock => rock_contact(floe, rock))
    + shores.filter_map(shore => shore_contact(floe, shore))
}

fn bump_fixed(edit floe: Floe, contact: Contact) {
  Contact { point, normal, depth } = contact
  closing = -floe.velocity_at(point).dot(normal)
  if closing > 0.0 {
    floe.shove(rebound(normal, closing, floe.give_at(point, normal)), point)
  }

  floe.shift(normal * depth)
}

fn rebound(normal: Vector, closing: F64, give: F64) -> Momentum {
  Momentum.nearest_to(normal * ((1.0 + bounce) * closing / give))
}
