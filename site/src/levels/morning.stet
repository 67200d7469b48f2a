// The first levels, each of which teaches one thing.
import ../rules/aim { Aim }
import ../rules/lagoon { Lagoon }
import ./level { Level, penguin, plate }

pub const levels = [first_slide]

const first_slide = Level {
  title: "First Slide",
  tip: "Drag from Mabel toward the blue ridge behind Pip, and let go.",
  sky: :day,
  lagoon: Lagoon { floes: [plate(390, 370, 270, 240), plate(750, 320, 340, 320, [:ne, :e, :se])] },
  penguins: [penguin(:mabel, 0, 50, 0), penguin(:pip, 1, 20, 80)],
  route: [Aim { penguin: 0, heading: 78, strength: 9 }],
}
