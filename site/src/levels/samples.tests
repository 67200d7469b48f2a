// Random layouts, such as a player could make.
import random
import random { Rng }
import ../rules/aim as aiming { Aim }
import ../rules/family { Member }
import ./level { aim, penguin, plate, rock }
import ./levels { levels }
import ./made { Design }
import ./plan { Boulder, Compass, Plan, Plate, Stand, is_floe_size }
import ./trouble { troubles }

// Most are small, so that many fit.
fn random_plate(edit rng: Rng) -> Plate {
  loop {
    longest = if rng.chance(0.6) { 220 } else { 380 }
    (width, height) = (rng.between(160, longest), rng.between(160, longest))
    if not is_floe_size(width, height) { continue }
    var ridges = [false; 8]
    share = rng.float()
    for side in 0..8 { ridges[side] = rng.chance(share) }
    return Plate { x: rng.between(60, 1140), y: rng.between(60, 620), width, height, ridges }
  }
}

fn random_rock(edit rng: Rng) -> Boulder {
  Boulder { x: rng.between(0, 1200), y: rng.between(0, 680), radius: rng.between(36, 44) }
}

fn random_stand(edit rng: Rng, member: Member, floes: Int) -> Stand {
  Stand { member, floe: rng.below(floes), x: rng.between(-110, 110), y: rng.between(-110, 110) }
}

// It's seldom sound.
pub fn any_plan(edit rng: Rng) -> Plan {
  floes = rng.between(2, 4)
  Plan {
    sky: :day,
    plates: List.filled_by(floes, _ => random_plate(edit rng)),
    rocks: List.filled_by(rng.below(3), _ => random_rock(edit rng)),
    penguins: Member.all[..rng.between(2, 5)].map(member => random_stand(edit rng, member, floes)),
  }
}

// As much as will fit is added, and then the floes are pushed together until they all but touch.
pub fn crowded_plan(edit rng: Rng) -> Plan {
  var plan = any_plan(edit rng)
  while not troubles(plan).is_empty() { plan = any_plan(edit rng) }
  plan.has_current = rng.chance(0.5)
  for _ in 0..80 {
    var next = copy plan
    if plan.plates.size < 8 { next.plates.push(random_plate(edit rng)) }
    if troubles(next).is_empty() { plan = next }
  }

  (x, y) = (rng.between(0, 1200), rng.between(0, 680))
  for step in [64, 32, 32, 16, 8, 4, 2, 1] {
    for i in 0..2 * plan.plates.size {
      var next = copy plan
      edit plate = next.plates[i / 2]
      if i % 2 == 0 {
        plate.x += (x - plate.x).clamp(-step, step)
      } else {
        plate.y += (y - plate.y).clamp(-step, step)
      }

      if troubles(next).is_empty() { plan = next }
    }
  }

  for _ in 0..20 {
    var next = copy plan
    if rng.chance(0.5) {
      if plan.rocks.size < 4 { next.rocks.push(random_rock(edit rng)) }
    } else if plan.penguins.size < 5 {
      next.penguins.push(random_stand(edit rng, Member.all[plan.penguins.size], plan.plates.size))
    }

    if troubles(next).is_empty() { plan = next }
  }

  plan
}

// The ticket's levels: a copy of First Slide, and one with no ridges where that launch is a swim.
pub const twin = Design { title: "Twin", plan: levels[0].plan, par: 1, hints: [aim(0, 78, 9)] }

pub const ridgeless = Design {
  title: "First Slide",
  plan: Plan { ..twin.plan, plates: [twin.plan.plates[0], plate(750, 320, 340, 320)] },
  par: 2,
  hints: twin.hints,
}

pub const boat = Design {
  title: "Zoë's <b>boat</b> & #1?",
  plan: levels[7].plan,
  par: 5,
  hints: [aim(1, 52, 10), aim(1, 80, 7), aim(2, 142, 10), aim(3, 6, 7), aim(4, 224, 7)],
}

pub const overlapping = Design {
  ..twin,
  plan: Plan { ..twin.plan, plates: twin.plan.plates + [plate(300, 400, 200, 200)] },
}

// It's at every limit. Pip spends 19 turns sliding into her ridge, whose floe is against the shore.
pub const largest = Design {
  title: "🐧".repeat(24),
  plan: Plan {
    sky: :night,
    plates: [plate(700, 340, 270, 240), plate(1030, 320, 340, 320, [:ne, :e, :se])]
      + List.filled_by(
        6,
        i => plate(90 + 170 * (i / 2), 150 + 370 * (i % 2), 160, 160, Compass.all),
      ),
    rocks: List.filled_by(4, i => rock(60 + 100 * i, 340, 44)),
    penguins: twin.plan.penguins
      + [penguin(:bruno, 1, -20, -110), penguin(:otto, 1, -70, -80), penguin(:dot, 1, -60, 110)],
  },
  par: 20,
  hints: List.filled(19, aim(1, 80, 1)) + twin.hints,
}

// These launches in Slow Boat leave Pip leaning into Dot, who's on another floe.
pub const pip_against_dot: List<Aim> = [
  aim(1, 59, 10), aim(2, 195, 10), aim(1, 116, 9), aim(1, 106, 7), aim(3, 344, 10), aim(4, 269, 10),
  aim(0, 119, 2), aim(4, 254, 5), aim(0, 107, 1),
]
