// What the editor can do to a plan. The limits are on the plan's type, so no edit gets past them.
import ../rules/family { Member }
import ../rules/geometry { distance }
import ../rules/lagoon { east_shore, middle, south_shore }
import ./plan {
  Boulder, Compass, Piece, Plan, Plate, Stand, at, fewest_floes, fewest_penguins, is_floe_size,
  most_floes, most_rocks,
}
import ./trouble { troubles }

pub type Addition = floe | rock | penguin(Member)

pub type Edit =
  | add(Addition)
  | move(piece: Piece, east: Int, south: Int)
  | remove(Piece)
  | resize(floe: Int, wider: Int, higher: Int)
  | switch_ridge(floe: Int, side: Compass)

const new_floe_size = 180
const new_rock_radius = 40

// The places that are tried for a new piece are this far apart.
const search_step = 40

pub fn allows(plan: Plan, change: Edit) -> Bool {
  match change {
    :add(:floe) => plan.plates.size < most_floes
    :add(:rock) => plan.rocks.size < most_rocks
    :add(:penguin(member)) => plan.penguins.all(stand => stand.member != member)
    :remove(:floe(floe)) => plan.plates.size > fewest_floes
      and plan.penguins.count(stand => stand.floe != floe) >= fewest_penguins
    :remove(:penguin(_)) => plan.penguins.size > fewest_penguins
    :resize(floe, wider, higher) =>
      is_floe_size(plan.plates[floe].width + wider, plan.plates[floe].height + higher)
    :remove(:rock(_)) | :move(_, _, _) | :switch_ridge(_, _) => true
  }
}

// An edit that isn't allowed changes nothing.
pub fn edited(take plan: Plan, change: Edit) -> Plan {
  if not allows(plan, change) { return plan }
  match change {
    :add(addition) => plan = with_clear_place_for(plan, addition)
    :move(piece, east, south) => move(edit plan, piece, east, south)
    :remove(:floe(floe)) => plan = without_floe(plan, floe)
    :remove(:rock(rock)) => _ = plan.rocks.remove(rock)
    :remove(:penguin(penguin)) => _ = plan.penguins.remove(penguin)
    :resize(floe, wider, higher) => {
      plate = plan.plates[floe]
      plan.plates[floe] = Plate {
        ..plate,
        width: plate.width + wider,
        height: plate.height + higher,
      }
    }
    :switch_ridge(floe, side) =>
      plan.plates[floe].ridges[Int(side)] = not plan.plates[floe].ridges[Int(side)]
  }

  seated(plan)
}

// The piece that an addition makes.
pub fn piece_for(plan: Plan, addition: Addition) -> Piece {
  match addition {
    :floe => :floe(plan.plates.size)
    :rock => :rock(plan.rocks.size)
    :penguin(_) => :penguin(plan.penguins.size)
  }
}

// A floe's penguins are placed from its center, so they go along.
// allow(slow-guard): the limits are checked on at most five penguins.
fn move(edit plan: Plan, piece: Piece, east: Int, south: Int) {
  (from_x, from_y) = plan.place_of(piece)
  (x, y) = ((from_x + east).clamp(0, east_shore), (from_y + south).clamp(0, south_shore))
  match piece {
    :floe(i) => plan.plates[i] = Plate { ..plan.plates[i], x, y }
    :rock(i) => plan.rocks[i] = Boulder { ..plan.rocks[i], x, y }
    :penguin(i) => {
      stand = plan.penguins[i]
      plan.penguins[i] = Stand { ..stand, x: stand.x + x - from_x, y: stand.y + y - from_y }
    }
  }
}

fn without_floe(take plan: Plan, floe: Int) -> Plan {
  Plan {
    ..plan,
    plates: plan.plates[..floe] + plan.plates[floe + 1..],
    penguins: plan.penguins
      .filter(stand => stand.floe != floe)
      .map(stand => Stand { ..stand, floe: stand.floe.map(i => if i > floe { i - 1 } else { i }) }),
  }
}

// Gives each penguin the floe that's under it. Where floes overlap it keeps its own, so that
// dragging them apart again leaves everyone where they were.
fn seated(take plan: Plan) -> Plan {
  floes = plan.lagoon().floes
  for i in 0..plan.penguins.size {
    Stand { member, floe, .. } = plan.penguins[i]
    (x, y) = plan.place_of(:penguin(i))
    if floe is some(own) and floes[own].covers(at(x, y)) { continue }
    plan.penguins[i] = match floes.find_last_where(it => it.covers(at(x, y))) {
      some(under) => Stand {
        member,
        floe: under,
        x: x - plan.plates[under].x,
        y: y - plan.plates[under].y,
      }
      none => Stand { member, floe: none, x, y }
    }
  }

  plan
}

// A new piece goes as near the middle as it can without trouble, or else in the very middle.
fn with_clear_place_for(take plan: Plan, addition: Addition) -> Plan {
  piece = piece_for(plan, addition)
  for (x, y) in places {
    // Rocks may overlap, but a new one shouldn't hide another.
    if plan.rocks.any(rock => distance(at(rock.x, rock.y), at(x, y)) < 2.0 * new_rock_radius) {
      continue
    }

    tried = seated(with_piece_at(copy plan, addition, x, y))
    if not troubles(tried).any(trouble => trouble.involves(piece)) { return tried }
  }

  with_piece_at(plan, addition, east_shore / 2, south_shore / 2)
}

const places: List<(Int, Int)> = places_from_middle()

fn places_from_middle() -> List<(Int, Int)> {
  var found = List<(Int, Int)>()
  for x in search_step..east_shore by search_step {
    for y in search_step..south_shore by search_step { found.push((x, y)) }
  }

  found.sorted_by(((x, y)) => distance(at(x, y), middle))
}

fn with_piece_at(take plan: Plan, addition: Addition, x: Int, y: Int) -> Plan {
  match addition {
    :floe => plan.plates.push(Plate { x, y, width: new_floe_size, height: new_floe_size })
    :rock => plan.rocks.push(Boulder { x, y, radius: new_rock_radius })
    :penguin(member) => plan.penguins.push(Stand { member, floe: none, x, y })
  }

  plan
}
