// Momentum is counted in whole units, so that "equal and opposite" is exact and can be proved.
import ./geometry { Vector, xy }

pub data Momentum { x: Int = 0, y: Int = 0 }

pub fn Momentum.nearest_to(vector: Vector) -> Momentum {
  Momentum { x: whole(vector.x), y: whole(vector.y) }
}

fn whole(amount: F64) -> Int {
  amount.round().to_int() else panic("a push is never that large")
}

pub fn Momentum.vector(self) -> Vector { xy(F64(@x), F64(@y)) }

pub fn Momentum.opposite(self) -> Momentum { Momentum { x: -@x, y: -@y } }

pub fn Momentum.is_zero(self) -> Bool { @x == 0 and @y == 0 }
