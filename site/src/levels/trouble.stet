// What makes a layout unsound, so that it can't be played.
import ../rules/contact { Rock }
import ../rules/family { penguin_radius }
import ../rules/floe { Floe }
import ../rules/geometry { distance }
import ../rules/lagoon { Lagoon, shore }
import ../rules/landing { fits_fully_on_all_floes }
import ../rules/room { overlaps_no_ridge_on_any_floe, penguins_dont_overlap }
import ./plan { Piece, Plan }

pub type Trouble =
  | floe_on_floe(floe: Int, other: Int)
  | floe_on_rock(floe: Int, rock: Int)
  | floe_on_slush(floe: Int)
  | off_ice(penguin: Int)
  | penguin_on_ridge(penguin: Int)
  | penguin_on_penguin(penguin: Int, other: Int)
  | already_together

pub fn Trouble.involves(self, piece: Piece) -> Bool {
  match self {
    :floe_on_floe(floe, other) => piece == :floe(floe) or piece == :floe(other)
    :floe_on_rock(floe, rock) => piece == :floe(floe) or piece == :rock(rock)
    :floe_on_slush(floe) => piece == :floe(floe)
    :off_ice(penguin) | :penguin_on_ridge(penguin) => piece == :penguin(penguin)
    :penguin_on_penguin(penguin, other) => piece == :penguin(penguin) or piece == :penguin(other)
    :already_together => piece is :penguin(_)
  }
}

pub spec fn is_sound(plan: Plan) -> Bool {
  has_clear_ice(plan.lagoon())
    and has_footing(plan, plan.lagoon().floes)
    and any stand in plan.penguins { stand.floe != plan.penguins[0].floe }
}

spec fn has_clear_ice(lagoon: Lagoon) -> Bool {
  every i, floe in lagoon.floes {
    (every j in 0..i { are_apart(lagoon.floes[j], floe) })
      and (every rock in lagoon.rocks { is_clear_of_rock(floe, rock) })
      and is_clear_of_slush(floe)
  }
}

spec fn has_footing(plan: Plan, floes: [Floe]) -> Bool {
  every i in 0..plan.penguins.size {
    is_on_ice(plan, floes, i)
      and fits_fully_on_all_floes(floes, [], plan.point_of(:penguin(i)))
      and fits_beside_earlier_penguins(plan, i)
  }
}

spec fn fits_beside_earlier_penguins(plan: Plan, penguin: Int) -> Bool {
  every i in 0..penguin {
    distance(plan.point_of(:penguin(i)), plan.point_of(:penguin(penguin))) >= 2.0 * penguin_radius
  }
}

pub fn troubles(plan: Plan) -> List<Trouble> {
  claim result.is_empty() == is_sound(plan)
  claim never panics

  lagoon = plan.lagoon()
  var found = ice_troubles(lagoon) + penguin_troubles(plan, lagoon.floes)
  home = plan.penguins[0].floe
  if home is not none and plan.penguins.all(stand => stand.floe == home) {
    found.push(:already_together)
  }

  found
}

fn ice_troubles(lagoon: Lagoon) -> List<Trouble> {
  claim result.is_empty() == has_clear_ice(lagoon)

  var found = List<Trouble>()
  for i, floe in lagoon.floes {
    for j in 0..i {
      if not are_apart(lagoon.floes[j], floe) { found.push(:floe_on_floe(j, i)) }
    }

    for j, rock in lagoon.rocks {
      if not is_clear_of_rock(floe, rock) { found.push(:floe_on_rock(i, j)) }
    }

    if not is_clear_of_slush(floe) { found.push(:floe_on_slush(i)) }
  }

  found
}

fn penguin_troubles(plan: Plan, floes: [Floe]) -> List<Trouble> {
  proved require floes.size == plan.plates.size
  claim result.is_empty() == has_footing(plan, floes)

  var found = List<Trouble>()
  for i in 0..plan.penguins.size {
    if not is_on_ice(plan, floes, i) { found.push(:off_ice(i)) }
    if not overlaps_no_ridge_on_any_floe(floes, plan.point_of(:penguin(i))) {
      found.push(:penguin_on_ridge(i))
    }

    found.append(overlaps_with_earlier_penguins(plan, i))
  }

  found
}

fn overlaps_with_earlier_penguins(plan: Plan, penguin: Int) -> List<Trouble> {
  proved require 0 <= penguin < plan.penguins.size
  claim result.is_empty() == fits_beside_earlier_penguins(plan, penguin)

  var found = List<Trouble>()
  for i in 0..penguin {
    if not penguins_dont_overlap(plan.point_of(:penguin(i)), plan.point_of(:penguin(penguin))) {
      found.push(:penguin_on_penguin(i, penguin))
    }
  }

  found
}

// Two floes can cross with no corner of either inside the other, so this looks for a side that
// parts them. Convex shapes that don't overlap always have one.
fn are_apart(floe: Floe, other: Floe) -> Bool {
  lies_beyond(floe, other) or lies_beyond(other, floe)
}

fn lies_beyond(floe: Floe, other: Floe) -> Bool {
  spots = floe.outline.corners().map(corner => other.spot_of(floe.point_of(corner)))
  other.outline.sides.any(side => spots.all(spot => side.depth_of(spot) <= 0.0))
}

fn is_clear_of_rock(floe: Floe, rock: Rock) -> Bool {
  spot = floe.spot_of(rock.center)
  not floe.covers(rock.center)
    and floe.outline.sides.all(side => side.segment.distance_to(spot) >= rock.radius)
}

fn is_clear_of_slush(floe: Floe) -> Bool {
  floe.outline.corners().all(corner => shore.contains(floe.point_of(corner)))
}

fn is_on_ice(plan: Plan, floes: [Floe], penguin: Int) -> Bool {
  plan.penguins[penguin].floe is some(under)
    and floes[under].covers(plan.point_of(:penguin(penguin)))
}
