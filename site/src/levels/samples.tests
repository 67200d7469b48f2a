// The made levels and the launches that several tests share.
import ../rules/aim as aiming { Aim }
import ./level { aim, penguin, plate, rock }
import ./levels { levels }
import ./made { Design }
import ./plan { Compass, Plan }

// A copy of First Slide.
pub const twin = Design { title: "Twin", plan: levels[0].plan, par: 1, hints: [aim(0, 78, 9)] }

// With no ridge to stop it, Twin's launch ends in a swim.
pub const ridgeless = Design {
  title: "First Slide",
  plan: Plan { ..twin.plan, plates: [twin.plan.plates[0], plate(750, 320, 340, 320)] },
  par: 2,
  hints: twin.hints,
}

// A copy of Slow Boat, with a title that's awkward in a page or an address.
pub const boat = Design {
  title: "Zoë's <b>boat</b> & #1?",
  plan: levels[7].plan,
  par: 5,
  hints: [aim(1, 52, 10), aim(1, 80, 7), aim(2, 142, 10), aim(3, 6, 7), aim(4, 224, 7)],
}

pub const plain_boat = Design { ..boat, title: "Boat" }

// Its third floe lies on its first.
pub const overlapping = Design {
  ..twin,
  plan: Plan { ..twin.plan, plates: twin.plan.plates + [plate(300, 400, 200, 200)] },
}

// It's at every limit. Pip spends 19 turns sliding into her ridge, whose floe is against the shore.
pub const largest = Design {
  title: "🐧".repeat(24),
  plan: Plan {
    sky: :night,
    plates: [plate(700, 340, 270, 240), plate(1030, 320, 340, 320, [:ne, :e, :se])]
      + List.filled_by(
        6,
        i => plate(90 + 170 * (i / 2), 150 + 370 * (i % 2), 160, 160, Compass.all),
      ),
    rocks: List.filled_by(4, i => rock(60 + 100 * i, 340, 44)),
    penguins: twin.plan.penguins
      + [penguin(:bruno, 1, -20, -110), penguin(:otto, 1, -70, -80), penguin(:dot, 1, -60, 110)],
  },
  par: 20,
  hints: List.filled(19, aim(1, 80, 1)) + twin.hints,
}

// These launches in Slow Boat leave Pip leaning into Dot, who's on another floe.
pub const pip_against_dot: List<Aim> = [
  aim(1, 59, 10), aim(2, 195, 10), aim(1, 116, 9), aim(1, 106, 7), aim(3, 344, 10), aim(4, 269, 10),
  aim(0, 119, 2), aim(4, 254, 5), aim(0, 107, 1),
]
