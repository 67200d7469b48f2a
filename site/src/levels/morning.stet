// The first levels, each of which teaches one thing.
import ./level { Level, aim, penguin, plate }
import ./plan { Plan }

pub const levels: List<Level> = [first_slide, safe_flippers, chicks_first, the_ferry]

const first_slide = Level {
  title: "First Slide",
  tip: "Gather the family on one floe. Drag from Mabel to the blue ridge, and let go.",
  plan: Plan {
    sky: :day,
    plates: [plate(390, 370, 270, 240), plate(750, 320, 340, 320, [:ne, :e, :se])],
    penguins: [penguin(:mabel, 0, 50, 0), penguin(:pip, 1, 20, 80)],
  },
  par: 1,
  route: [aim(0, 78, 9)],
}

const safe_flippers = Level {
  title: "Safe Flippers",
  tip: "There isn't a ridge in sight, so the penguins will have to catch each other.",
  plan: Plan {
    sky: :day,
    plates: [
      plate(260, 220, 230, 210), plate(480, 320, 200, 180), plate(725, 440, 290, 270),
      plate(950, 250, 230, 220),
    ],
    penguins: [penguin(:mabel, 0, 40, 20), penguin(:otto, 2, -40, -20), penguin(:pip, 3, -20, 20)],
  },
  par: 2,
  route: [aim(0, 114, 7), aim(2, 236, 7)],
}

const chicks_first = Level {
  title: "Chicks First",
  tip: "Pushing off sends a floe backward, and Bruno pushes hard. Who should leave first?",
  plan: Plan {
    sky: :day,
    plates: [plate(410, 310, 230, 220), plate(740, 350, 380, 360, [:ne, :e, :se, :s])],
    penguins: [
      penguin(:bruno, 0, 20, -40), penguin(:pip, 0, 30, 45), penguin(:mabel, 1, 20, -80),
      penguin(:otto, 1, 70, 10), penguin(:dot, 1, -10, 90),
    ],
  },
  par: 2,
  route: [aim(1, 106, 7), aim(0, 104, 10)],
}

const the_ferry = Level {
  title: "The Ferry",
  tip: "That last gap is too wide. But a floe is carried along by whoever hits its ridge.",
  plan: Plan {
    sky: :day,
    plates: [
      plate(270, 450, 260, 250),
      plate(540, 480, 210, 200, [:e, :se]),
      plate(850, 205, 360, 280, [:n, :ne, :e]),
    ],
    penguins: [penguin(:bruno, 0, 30, 0), penguin(:mabel, 2, 30, 40), penguin(:dot, 2, -10, -50)],
  },
  par: 2,
  route: [aim(0, 86, 10), aim(0, 6, 7)],
}
