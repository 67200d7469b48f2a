// The penguins, and where they stand.
import ./floe { Floe }
import ./geometry { Vector }

pub const penguin_radius = 17.0

// A heavier penguin slides no faster, but shoves the ice further.
pub table Member | title: Str | mass: F64 {
  mabel          | "Mabel"    | 1000.0
  bruno          | "Bruno"    | 1500.0
  otto           | "Otto"     | 1000.0
  pip            | "Pip"      | 550.0
  dot            | "Dot"      | 550.0
}

// A spot on a floe, which moves and turns with it.
pub data Perch { floe: Int, spot: Vector }

pub fn Perch.point(self, floes: [Floe]) -> Vector { floes[@floe].point_of(@spot) }

// While a penguin is sliding or swimming, its perch is the one that it left.
pub data Penguin { member: Member, perch: Perch }
