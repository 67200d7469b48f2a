// Random layouts, such as a player could make.
import random { Rng }
import ../rules/family { Member }
import ./plan { Boulder, Plan, Plate, Stand, is_floe_size }
import ./trouble { troubles }

// Most are small, so that many fit.
fn random_plate(edit rng: Rng) -> Plate {
  loop {
    longest = if rng.chance(0.6) { 220 } else { 380 }
    (width, height) = (rng.between(160, longest), rng.between(160, longest))
    if not is_floe_size(width, height) { continue }
    var ridges = [false; 8]
    share = rng.float()
    for side in 0..8 { ridges[side] = rng.chance(share) }
    return Plate { x: rng.between(60, 1140), y: rng.between(60, 620), width, height, ridges }
  }
}

fn random_rock(edit rng: Rng) -> Boulder {
  Boulder { x: rng.between(0, 1200), y: rng.between(0, 680), radius: rng.between(36, 44) }
}

fn random_stand(edit rng: Rng, member: Member, floes: Int) -> Stand {
  Stand { member, floe: rng.below(floes), x: rng.between(-110, 110), y: rng.between(-110, 110) }
}

// It's seldom sound.
pub fn any_plan(edit rng: Rng) -> Plan {
  floes = rng.between(2, 4)
  Plan {
    sky: :day,
    plates: List.filled_by(floes, _ => random_plate(edit rng)),
    rocks: List.filled_by(rng.below(3), _ => random_rock(edit rng)),
    penguins: Member.all[..rng.between(2, 5)].map(member => random_stand(edit rng, member, floes)),
  }
}

// As much as will fit is added, and then the floes are pushed together until they all but touch.
pub fn crowded_plan(edit rng: Rng) -> Plan {
  var plan = any_plan(edit rng)
  while not troubles(plan).is_empty() { plan = any_plan(edit rng) }
  plan.has_current = rng.chance(0.5)
  for _ in 0..80 {
    var next = copy plan
    if plan.plates.size < 8 { next.plates.push(random_plate(edit rng)) }
    if troubles(next).is_empty() { plan = next }
  }

  (x, y) = (rng.between(0, 1200), rng.between(0, 680))
  for step in [64, 32, 32, 16, 8, 4, 2, 1] {
    for i in 0..2 * plan.plates.size {
      var next = copy plan
      edit plate = next.plates[i / 2]
      if i % 2 == 0 {
        plate.x += (x - plate.x).clamp(-step, step)
      } else {
        plate.y += (y - plate.y).clamp(-step, step)
      }

      if troubles(next).is_empty() { plan = next }
    }
  }

  for _ in 0..20 {
    var next = copy plan
    if rng.chance(0.5) {
      if plan.rocks.size < 4 { next.rocks.push(random_rock(edit rng)) }
    } else if plan.penguins.size < 5 {
      next.penguins.push(random_stand(edit rng, Member.all[plan.penguins.size], plan.plates.size))
    }

    if troubles(next).is_empty() { plan = next }
  }

  plan
}
