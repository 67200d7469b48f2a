// The last levels, in which one launch has to open the way for the next.
import ./level { Level, aim, penguin, plate, rock }
import ./plan { Plan }

pub const levels: List<Level> = [pecking_order, open_flippers, nobody_home, the_long_night]

const pecking_order = Level {
  title: "Pecking Order",
  tip: "Three launches will do, if they come in the right order.",
  plan: Plan {
    sky: :night,
    plates: [
      plate(880, 400, 270, 290, [:n, :ne, :e]),
      plate(710, 170, 180, 230, [:w, :nw]),
      plate(460, 280, 290, 260, [:se, :s]),
      plate(180, 250, 170, 180, [:n, :ne]),
      plate(270, 510, 230, 220, [:sw, :w, :nw]),
    ],
    rocks: [rock(460, 530, 40)],
    penguins: [
      penguin(:mabel, 0, 40, 20), penguin(:bruno, 1, 0, -30), penguin(:pip, 4, -30, 20),
      penguin(:dot, 2, -20, -10),
    ],
  },
  par: 3,
  route: [aim(0, 306, 10), aim(3, 48, 4), aim(2, 36, 10)],
}

const open_flippers = Level {
  title: "Open Flippers",
  tip: "Everyone can reach Mabel, once somebody has moved her floe.",
  plan: Plan {
    sky: :night,
    plates: [
      plate(850, 150, 250, 230, [:e, :se]),
      plate(670, 390, 280, 230, [:se, :s]),
      plate(320, 480, 280, 290, [:w, :nw]),
      plate(430, 190, 250, 240),
      plate(170, 250, 220, 200),
      plate(1030, 350, 220, 200, [:e, :se, :s, :sw]),
    ],
    penguins: [
      penguin(:mabel, 1, 20, -10), penguin(:bruno, 0, -10, -30), penguin(:otto, 2, 20, 10),
      penguin(:pip, 4, -10, -20), penguin(:dot, 5, 30, 30),
    ],
  },
  par: 4,
  route: [aim(2, 70, 10), aim(4, 274, 10), aim(3, 102, 7), aim(1, 212, 10)],
}

const nobody_home = Level {
  title: "Nobody Home",
  tip: "Home can be a floe that nobody is standing on yet.",
  plan: Plan {
    sky: :night,
    plates: [
      plate(330, 450, 240, 250, [:s, :sw, :w]),
      plate(440, 180, 220, 220, [:w, :nw]),
      plate(700, 340, 280, 290, [:se, :s]),
      plate(1010, 480, 240, 260, [:nw, :n, :ne, :e]),
      plate(990, 210, 290, 230, [:e, :se]),
    ],
    rocks: [rock(200, 320, 42)],
    penguins: [
      penguin(:mabel, 1, 0, 0), penguin(:bruno, 4, 30, -30), penguin(:pip, 3, 10, -30),
      penguin(:dot, 0, -30, 0),
    ],
  },
  par: 4,
  route: [aim(1, 228, 10), aim(0, 140, 7), aim(3, 94, 10), aim(2, 268, 10)],
}

const the_long_night = Level {
  title: "The Long Night",
  tip: "Five penguins, six floes, and Mabel has the furthest to go.",
  plan: Plan {
    sky: :night,
    plates: [
      plate(840, 350, 200, 180, [:sw, :w, :nw]),
      plate(580, 390, 180, 160, [:s, :sw, :w]),
      plate(370, 300, 210, 260, [:nw, :n]),
      plate(610, 170, 170, 160, [:w, :nw, :n, :ne]),
      plate(160, 480, 170, 160),
      plate(1040, 490, 180, 190, [:e, :se, :s]),
    ],
    rocks: [rock(350, 100, 39), rock(640, 520, 37)],
    penguins: [
      penguin(:mabel, 5, -10, 30), penguin(:bruno, 4, -10, -10), penguin(:otto, 1, 20, 20),
      penguin(:pip, 3, 20, 0), penguin(:dot, 2, -10, 30),
    ],
  },
  par: 5,
  route: [aim(0, 298, 10), aim(1, 52, 10), aim(2, 338, 7), aim(3, 218, 10), aim(0, 270, 7)],
}
