// A slow, plain map of a game, for the referee to measure. It has its own geometry and its own
// sizes on purpose, so that a slip in the rules' versions shows up as a disagreement.
import ../rules/contact { Rock }
import ../rules/floe { Floe }
import ../rules/game { Game }
import ../rules/geometry { Vector, xy }

pub data Line { from: Vector, to: Vector }

// Everything here is in the lagoon's coordinates. `penguins` leaves out the one being measured.
pub data Plate { rim: List<Line>, ridges: List<Line>, penguins: List<Vector> }

pub data Chart { plates: List<Plate>, rocks: List<Rock> }

const far = 1e9

pub fn chart_for(game: Game, penguin: Int) -> Chart {
  var plates = game.lagoon.floes.map(floe => Plate {
    rim: floe.outline.sides.map(side => line_on(floe, side.segment.from, side.segment.to)),
    ridges: floe.ridges.map(ridge => line_on(floe, ridge.from, ridge.to)),
    penguins: [],
  })

  for i, other in game.penguins {
    if i != penguin {
      plates[other.perch.floe].penguins.push(standing_point(game, i))
    }
  }

  Chart { plates, rocks: game.lagoon.rocks }
}

pub fn standing_point(game: Game, penguin: Int) -> Vector {
  perch = game.penguins[penguin].perch
  place(game.lagoon.floes[perch.floe], perch.spot)
}

fn line_on(floe: Floe, from: Vector, to: Vector) -> Line {
  Line { from: place(floe, from), to: place(floe, to) }
}

fn place(floe: Floe, spot: Vector) -> Vector {
  angle = floe.facing.y.atan2(floe.facing.x) + spot.y.atan2(spot.x)
  floe.center + xy(angle.cos(), angle.sin()) * spot.length()
}

pub fn Line.gap_to(self, point: Vector) -> F64 {
  span = @to - @from
  if (point - @from).dot(span) <= 0.0 { return (point - @from).length() }
  if (point - @to).dot(span) >= 0.0 { return (point - @to).length() }
  span.cross(point - @from).abs() / span.length()
}

// Like the other gaps, this is negative for a point that's inside.
pub fn Plate.gap_to(self, point: Vector) -> F64 {
  gap = least(@rim.map(side => side.gap_to(point)))
  is_inside = @rim.all(side => (side.to - side.from).cross(point - side.from) >= 0.0)
  if is_inside { -gap } else { gap }
}

// How far a penguin here is from touching another or a ridge. It's 34 wide, and a ridge is 16.
pub fn Plate.room_at(self, point: Vector) -> F64 {
  least(
    @penguins.map(other => (other - point).length() - 34.0)
      + @ridges.map(ridge => ridge.gap_to(point) - 25.0)
  )
}

pub fn Chart.room_at(self, point: Vector) -> F64 {
  least(@plates.map(plate => plate.room_at(point)))
}

pub fn Chart.gap_to_ice(self, point: Vector) -> F64 {
  least(@plates.map(plate => plate.gap_to(point)))
}

pub fn Chart.gap_to_rock(self, point: Vector) -> F64 {
  least(@rocks.map(rock => (rock.center - point).length() - rock.radius))
}

pub fn gap_to_slush(point: Vector) -> F64 {
  least([point.x, point.y, 1200.0 - point.x, 680.0 - point.y])
}

fn least(gaps: [F64]) -> F64 { gaps.min() else far }
