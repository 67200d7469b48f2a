// Levels about turning ice, rocks and currents.
import ./level { Level, aim, penguin, plate, rock }
import ./plan { Plan }

pub const levels: List<Level> = [revolving_door, stepping_stone, cold_plunge, slow_boat]

const revolving_door = Level {
  title: "Revolving Door",
  tip: "A ridge bars Pip's way in. Hit that floe off center, and it will turn.",
  plan: Plan {
    sky: :dusk,
    plates: [
      plate(330, 350, 250, 240),
      plate(600, 400, 250, 250, [:ne, :e, :se, :s]),
      plate(840, 200, 250, 230),
    ],
    rocks: [rock(1010, 500, 40)],
    penguins: [penguin(:bruno, 0, 30, 0), penguin(:mabel, 1, -30, 55), penguin(:pip, 2, -20, 20)],
  },
  par: 2,
  route: [aim(0, 80, 10), aim(2, 216, 10)],
}

const stepping_stone = Level {
  title: "Stepping Stone",
  tip: "Small floes go furthest when they're hit. Rocks don't budge at all.",
  plan: Plan {
    sky: :dusk,
    plates: [
      plate(320, 130, 190, 190, [:nw, :n]),
      plate(410, 350, 190, 180, [:ne, :e, :se]),
      plate(700, 400, 230, 280, [:se, :s]),
      plate(950, 480, 170, 170, [:ne, :e]),
      plate(170, 300, 210, 200),
    ],
    rocks: [rock(530, 470, 44)],
    penguins: [penguin(:bruno, 4, 0, 0), penguin(:otto, 3, -20, -40), penguin(:dot, 2, -20, -20)],
  },
  par: 3,
  route: [aim(0, 84, 10), aim(1, 288, 10), aim(0, 92, 10)],
}

const cold_plunge = Level {
  title: "Cold Plunge",
  tip: "Otto will have to swim for it. First make sure that the nearest edge is the right one.",
  plan: Plan {
    sky: :dusk,
    plates: [
      plate(180, 340, 220, 210),
      plate(770, 330, 250, 260, [:sw, :w]),
      plate(1040, 440, 200, 200),
    ],
    rocks: [rock(440, 130, 44), rock(480, 560, 36)],
    penguins: [
      penguin(:otto, 0, 30, 0), penguin(:bruno, 2, -20, -10), penguin(:mabel, 1, 30, -70),
      penguin(:dot, 1, -25, -60),
    ],
  },
  par: 3,
  route: [aim(1, 280, 10), aim(0, 90, 10)],
}

const slow_boat = Level {
  title: "Slow Boat",
  tip: "The current carries its floe a little way with every launch. Board it as it passes.",
  plan: Plan {
    sky: :dusk,
    plates: [
      plate(350, 340, 230, 210, [:e]),
      plate(200, 540, 210, 180),
      plate(560, 110, 230, 170),
      plate(770, 560, 220, 180),
      plate(970, 130, 220, 190),
    ],
    has_current: true,
    penguins: [
      penguin(:mabel, 0, 0, 0), penguin(:otto, 1, 10, -10), penguin(:pip, 2, 0, 10),
      penguin(:bruno, 3, -10, 0), penguin(:dot, 4, -20, 10),
    ],
  },
  par: 5,
  route: [aim(1, 52, 10), aim(1, 80, 7), aim(2, 142, 10), aim(3, 6, 7), aim(4, 224, 7)],
}
