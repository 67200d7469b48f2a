// What the player chooses for a launch. It's in whole steps, so that a good one can be repeated.
import json { Json }
import ./family { Member }
import ./geometry { Vector, direction }
import ./momentum { Momentum }

pub const full_strength = 10

// In degrees, as on a compass: 0 is north and 90 is east.
pub type Heading = Int where 0 <= it < 360
pub type Strength = Int where 1 <= it <= full_strength

pub data Aim { penguin: Int, heading: Heading, strength: Strength }
pub Aim is Json

pub fn heading_of(vector: Vector) -> Heading {
  vector.x.atan2(-vector.y).to_degrees().round().to_int_clamped().floor_mod(360)
}

pub fn Aim.direction(self) -> Vector { direction(F64(@heading) - 90.0) }

pub fn Aim.velocity(self) -> Vector { @direction() * (160.0 + 40.0 * F64(@strength)) }

pub fn Aim.push(self, member: Member) -> Momentum { Momentum.nearest_to(@velocity() * member.mass) }

test "a heading can be read back from its direction" {
  heading = each(0..360)
  expect heading_of(Aim { penguin: 0, heading, strength: 1 }.direction()) == heading
}
